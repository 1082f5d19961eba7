// Random numbers in the forms that the world uses.
import math { tau }
import random { Rng }
import shading { Vec2, direction, mix, sqrt }

pub fn between(edit rng: Rng, low: F32, high: F32) -> F32 { mix(low, high, F32(rng.float())) }

// Any place within this distance of the middle, each as likely as the next.
pub fn place_within(edit rng: Rng, radius: F32) -> Vec2 {
  angle = between(edit rng, 0, tau)
  direction(angle) * (sqrt(between(edit rng, 0, 1)) * radius)
}
