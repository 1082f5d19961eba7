// Shapes and textures for the shaders. A shape is given as the distance to its outline, which is
// negative inside it.
import shading { Rgb, Rgba, Vec2, noise, saturate, vec2 }

pub fn ellipse(at: Vec2, radii: Vec2) -> F32 { ((at / radii).length() - 1) * min(radii.x, radii.y) }

// A stroke with round ends, whose radius tapers from one end to the other.
pub fn limb(at: Vec2, from: Vec2, to: Vec2, from_radius: F32, to_radius: F32) -> F32 {
  along = saturate((at - from).dot(to - from) / max((to - from).length_squared(), 1e-8))
  (at - from.mix(to, along)).length() - (from_radius + (to_radius - from_radius) * along)
}

// Noise from 0 to 1 with detail at four scales. Each is turned a little, which hides the grid.
pub fn billows(at: Vec2) -> F32 {
  var place = at, weight: F32 = 0.47, sum: F32 = 0
  for _ in 0..4 {
    sum += noise(place) * weight
    place = place.rotate(vec2(1.7, 1.3)) + 7.3
    weight *= 0.58
  }

  sum
}

// One color laid over another, where each covers only part of the pixel.
pub fn over(top: Rgb, top_share: F32, bottom: Rgb, bottom_share: F32) -> Rgba {
  share = top_share + bottom_share * (1 - top_share)
  bottom.mix(top, top_share / max(share, 1e-5)).with_alpha(share)
}
