// The sand, with its dunes and the ripples that the wind has left on them.
import shading { Rgb, Rgba, Vec2, cos, noise, rgb, smoothstep, vec2 }
import ../plain
import ./beetles { color_of }
import ./light { Light }

// `relief` is what the tracks have done to this place, as grooves.stet draws it.
pub fn color_at(at: Vec2, relief: Rgba, light: Light) -> Rgb {
  outward = at / plain.radius
  curve = outward * (outward.length_squared().powi(2) * 0.4)
  lean = dune_lean(at) + ripple_lean(at) + curve + relief.rg() / (1 + relief.rg().length())
  color = rgb(0.045, 0.05, 0.095).mix(rgb(0.075, 0.06, 0.095), noise(at * 0.03 + 4))
  dusk = 1 - smoothstep(0.8, 1.02, outward.length()) * 0.55
  (color * light.falling_on(lean) + gleam(relief)) * (grain(at, light) * dusk)
}

// Freshly pressed sand shines with the light that its beetle steered by. Where many tracks cross,
// the shine levels off.
fn gleam(relief: Rgba) -> Rgb {
  total = relief.b + relief.a
  color = color_of(:moon_follower) * relief.b + color_of(:star_follower) * relief.a
  (color + total * 0.04) * (0.75 / (1 + total * 0.7))
}

fn dune_height(at: Vec2) -> F32 {
  noise(at.rotate(vec2(0.8, 0.6)) * vec2(0.035, 0.018) + noise(at * 0.03) * 0.9)
}

fn dune_lean(at: Vec2) -> Vec2 {
  here = dune_height(at)
  vec2(here - dune_height(at + vec2(1, 0)), here - dune_height(at + vec2(0, 1))) * 5
}

fn ripple_lean(at: Vec2) -> Vec2 {
  downwind = vec2(0.94, -0.34)
  wave = cos(at.dot(downwind) * 2.6 + noise(at * 0.11) * 11 + noise(at * 0.4) * 2.5)
  downwind * (wave * 0.2 * smoothstep(-0.2, 0.9, noise(at * 0.045 + 17)))
}

// The finest grains only show from close by.
fn grain(at: Vec2, light: Light) -> F32 {
  fine = (noise(at.rotate(vec2(15, 9))) - 0.5) * smoothstep(0.15, 0.04, light.pixel)
  1 + (noise(at.rotate(vec2(3, 4))) - 0.5) * 0.12 + fine * 0.5
}
