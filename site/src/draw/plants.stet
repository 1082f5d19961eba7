// Seedlings from above: a pair of leaves, then a second pair across those, and then perhaps a
// flower.
import math { tau }
import shading { Quad, Rgb, Rgba, Vec2, abs, cos, direction, fract, rgb, sin, smoothstep, vec2 }
import ../seedlings { Seedling, lifetime }
import ./light { Light }
import ./shapes

pub fn quad(seedling: Seedling, light: Light) -> Quad {
  Quad.square(seedling.at, seedling.size + light.pixel)
}

pub fn color_at(seedling: Seedling, at: Vec2, light: Light) -> Rgba {
  age = light.time - seedling.sown
  quirk = fract(seedling.at.x * 17)
  turn = direction(quirk * tau + sin(light.time * 1.3 - seedling.at.x * 0.15) * 0.12)
  own = (at - seedling.at).rotate(turn)
  first = leaves(own, seedling.size * (0.15 + smoothstep(0, 4, age) * 0.85))
  second = leaves(own.perpendicular(), seedling.size * (0.05 + smoothstep(5, 14, age) * 0.7))

  withered = if light.fades { smoothstep(lifetime * 0.4, lifetime, age) } else { 0 }
  green = rgb(0.02, 0.2, 0.11).mix(rgb(0.13, 0.4, 0.11), quirk * 0.5 + light.coverage(second) * 0.5)
  midrib = smoothstep(0.05, 0, min(abs(own.x), abs(own.y))) * smoothstep(0.16, 0.06, light.pixel)
  leaf = green.mix(rgb(0.1, 0.11, 0.08), withered) * (1 + midrib * 0.6)
  lit = leaf * light.falling_on((at - seedling.at) / seedling.size * 0.7)

  bloom = smoothstep(12, 18, age) * smoothstep(1.1, 1.4, seedling.size) * seedling.size * 0.5
  petals = own.length() - bloom * (0.6 + abs(cos(own.y.atan2(own.x + 1e-6) * 2.5)) * 0.4)
  flower = rgb(1, 0.6, 0.08).mix(petal_color(quirk), smoothstep(0.1, 0.22, own.length()))
  both = shapes.over(
    flower,
    light.coverage(petals) * min(bloom * 4, 1),
    lit,
    light.coverage(min(first, second)),
  )
  both.rgb().with_alpha(both.a * (1 - withered))
}

// Two pointed leaves of this length, opposite each other along x.
fn leaves(own: Vec2, length: F32) -> F32 {
  (own.abs() - vec2(0.5, -0.36) * length).length() - 0.616 * length
}

fn petal_color(quirk: F32) -> Rgb {
  rgb(0.9, 0.85, 0.85).mix(rgb(0.9, 0.25, 0.5), fract(quirk * 7))
}
