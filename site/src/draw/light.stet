// The light that falls on the plain. Everything there is shaded by it, so it all looks like one
// place.
import shading { Rgb, Vec2, mix, rgb, saturate, smoothstep }
import ../sky { Sky }

// `shadow` is where the shadow of a point falls for each unit of its height, and `pixel` is the
// width of one pixel in the world's units. Tracks and seedlings dim with `time` only if it `fades`.
pub data Light {
  toward_moon: Vec2,
  moonlight: F32,
  shadow: Vec2,
  time: F32,
  pixel: F32,
  fades: Bool,
}

pub fn Light.new(sky: Sky, time: F32, pixel: F32, fades: Bool = true) -> Light {
  toward_moon = sky.moon.normalize_or_zero()
  length = mix(1.7, 0.7, smoothstep(100, 170, sky.moon.length()))
  shadow = toward_moon * -length
  Light { toward_moon, moonlight: sky.moonlight(), shadow, time, pixel, fades }
}

// The light on a surface that leans this way. A level one has no lean.
pub fn Light.falling_on(self, lean: Vec2) -> Rgb {
  starlight = rgb(0.3, 0.38, 0.72) * (1 - lean.y * 0.3)
  starlight + rgb(1.3, 1.1, 0.75) * (saturate(0.45 + lean.dot(@toward_moon) * 0.7) * @moonlight)
}

// How much of a pixel a shape covers, given the distance to its outline.
pub fn Light.coverage(self, distance: F32) -> F32 { saturate(0.5 - distance / @pixel) }
