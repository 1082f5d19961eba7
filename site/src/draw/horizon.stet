// The grass, the trees and the herd, which stand around the rim of the plain against the sky.
import math { tau }
import shading {
  Quad, Rgb, Rgba, Vec2, abs, direction, floor, noise, random, rgb, sin, smoothstep, vec2,
}
import ../plain
import ./light { Light }
import ./shapes { ellipse, limb }

const ink = rgb(0.003, 0.004, 0.012)

pub table Shape | pace: F32 {
  acacia        | 0
  elephant      | 0.006
  giraffe       | 0.006
}

// `angle` is where it stands on the rim when the night begins.
pub data Silhouette { shape: Shape, angle: F32, height: F32 }

pub fn all_silhouettes() -> List<Silhouette> {
  trees = List.filled_by(15, k => {
    Silhouette {
      shape: :acacia,
      angle: (F32(k) + random(k) * 0.8) * tau / 15,
      height: 5 + random(k + 40) * 10,
    }
  })

  trees + [
    Silhouette { shape: :elephant, angle: 3.6, height: 12 },
    Silhouette { shape: :elephant, angle: 3.48, height: 6.5 },
    Silhouette { shape: :elephant, angle: 3.37, height: 10.5 },
    Silhouette { shape: :elephant, angle: 1.6, height: 11 },
    Silhouette { shape: :giraffe, angle: 5.85, height: 16 },
    Silhouette { shape: :giraffe, angle: 5.73, height: 11 },
  ]
}

pub fn Silhouette.quad(self, light: Light) -> Quad {
  up = direction(@angle + @shape.pace * light.time)
  Quad {
    center: up * (plain.radius - 0.3 + @height / 2),
    across: up.perpendicular() * (@height * 0.8),
    down: up * (@height / -2),
  }
}

// Each shape is 1 high, with y running up from its feet, and faces along x.
pub fn Silhouette.color_at(self, uv: Vec2, light: Light) -> Rgba {
  at = vec2((uv.x - 0.5) * 1.6, 1 - uv.y)
  swing = sin(light.time * 13 / @height + @angle * 9)
  outline = match @shape {
    :acacia => acacia(at, @angle * 20)
    :elephant => elephant(at, swing)
    :giraffe => giraffe(at, swing)
  }

  ink.with_alpha(light.coverage(outline * @height))
}

fn acacia(upright: Vec2, seed: F32) -> F32 {
  at = upright + vec2(sin(upright.y * 6 + seed) * 0.05, 0)
  trunk = limb(at, vec2(0, 0), vec2(0, 0.3), 0.04, 0.028)
  left = limb(at, vec2(0, 0.3), vec2(-0.32, 0.8), 0.025, 0.008)
  middle = limb(at, vec2(-0.08, 0.44), vec2(0.12, 0.82), 0.018, 0.008)
  right = limb(at, vec2(0, 0.28), vec2(0.4, 0.64), 0.022, 0.008)
  crown = min(
    ellipse(at - vec2(-0.1, 0.84), vec2(0.5, 0.1)),
    ellipse(at - vec2(0.4, 0.66), vec2(0.25, 0.06)),
  )
  min(min(trunk, middle), min(min(left, right), crown + (noise(at * 20 + seed) - 0.4) * 0.06))
}

fn elephant(at: Vec2, swing: F32) -> F32 {
  body = ellipse(at - vec2(-0.1, 0.55), vec2(0.38, 0.26))
  head = min(
    ellipse(at - vec2(0.35, 0.66), vec2(0.16, 0.17)),
    ellipse(at - vec2(0.22, 0.68), vec2(0.13, 0.18)),
  )
  bend = vec2(0.54, 0.4)
  trunk = min(
    limb(at, vec2(0.44, 0.62), bend, 0.07, 0.045),
    limb(at, bend, vec2(0.56 + swing * 0.08, 0.2), 0.045, 0.025),
  )
  tusk = limb(at, vec2(0.44, 0.52), vec2(0.68, 0.48), 0.02, 0.008)
  tail = limb(at, vec2(-0.46, 0.6), vec2(-0.55, 0.33), 0.015, 0.01)
  min(
    min(min(body, head), min(trunk, tusk)),
    min(tail, legs(at + vec2(0.11, 0), 0.22, 0.08, swing)),
  )
}

fn giraffe(at: Vec2, swing: F32) -> F32 {
  body = limb(at, vec2(-0.11, 0.47), vec2(0.08, 0.52), 0.065, 0.085)
  neck = limb(at, vec2(0.1, 0.55), vec2(0.27, 0.9), 0.05, 0.02)
  head = limb(at, vec2(0.28, 0.91), vec2(0.37, 0.87), 0.028, 0.014)
  horn = limb(at, vec2(0.275, 0.92), vec2(0.26, 0.975), 0.008, 0.008)
  tail = limb(at, vec2(-0.17, 0.48), vec2(-0.22, 0.3), 0.006, 0.009)
  min(min(min(body, neck), min(head, horn)), min(tail, legs(at, 0.115, 0.025, swing * 0.8)))
}

// Four legs, in two pairs that open and close like scissors.
fn legs(at: Vec2, spacing: F32, thickness: F32, swing: F32) -> F32 {
  folded = vec2(abs(abs(at.x) - spacing), at.y)
  limb(folded, vec2(0, 0.46), vec2(abs(swing) * 0.1, 0), thickness, thickness * 0.6)
}

// Lays the fringe of grass over the color of the sand or the sky.
pub fn grass_over(color: Rgb, at: Vec2, light: Light) -> Rgb {
  height = at.length() - plain.radius
  if abs(height) > 5 { return color }

  way = at.normalize_or_zero()
  sway = height * (noise(way * 60) - 0.5 + sin(light.time * 0.9 + way.x * 9) * 0.12) * 2
  along = plain.angle_of(way) / tau * 900 + sway
  tip = (0.3 + noise(way * 16).powi(2) * 2.6) * (0.5 + noise(vec2(floor(along), 0)))
  blade = 1 - abs(along - floor(along) - 0.5) * 2
  rooted = smoothstep(plain.sand_radius - plain.radius - 1, -0.3, height)
  color.mix(ink, light.coverage((height - 0.4 - tip * blade) * 0.6) * rooted)
}
