// Dung, in heaps and in balls.
import shading { Quad, Rgb, Rgba, Vec2, direction, noise, rgb, saturate, smoothstep, sqrt, vec2 }
import ../beetle { Beetle }
import ../dung { Ball }
import ../heaps { Heap }
import ./light { Light }
import ./shapes { billows }

// `rolled` slides the pattern over the ball, which makes it seem to turn.
pub data Sphere { at: Vec2, radius: F32, ahead: Vec2, rolled: F32 }

// A ball swells while it's shaped, and sinks while it's buried.
pub fn sphere_of(ball: Ball, owner: Beetle) -> Sphere {
  radius = F32(ball.grams).cbrt() * 0.29
  showing: F32 = match owner.activity {
    :shaping => 0.2 + owner.progress() * 0.8
    :burying => 1 - owner.progress().powi(2) * 0.95
    else => 1
  }

  Sphere {
    at: owner.at,
    radius: radius * showing,
    ahead: direction(owner.facing),
    rolled: owner.traveled / radius,
  }
}

// At 60 frames a second this allows 3% a frame, which is just more than shaping ever needs.
pub fn Sphere.grow_from(edit self, radius: F32, seconds: F32) {
  @radius = min(@radius, radius * (1 + seconds * 1.8))
}

pub fn Sphere.quad(self, light: Light) -> Quad { Quad.square(@at, @radius * 1.1 + light.pixel) }

pub fn Sphere.covers(self, at: Vec2) -> Bool { (at - @at).length() < @radius }

pub fn Sphere.color_at(self, at: Vec2, light: Light) -> Rgba {
  lean = (at - @at) / @radius
  bulge = sqrt(saturate(1 - lean.length_squared()))
  surface = vec2(lean.dot(@ahead), lean.cross(@ahead)) * (1.5 - bulge * 0.5) - vec2(@rolled, 0)
  crumbs = noise(surface * 3) * 0.6 + noise(surface.rotate(vec2(6, 5))) * 0.4
  color = dung_color(crumbs) * light.falling_on(lean * 1.3) * (0.15 + bulge)
  color.with_alpha(light.coverage((lean.length() - 0.94 - crumbs * 0.12) * @radius))
}

// `height` is above the sand, while the heap is still falling.
pub data Mound { at: Vec2, radius: F32, height: F32 }

pub fn mound_of(heap: Heap, grams: Int) -> Mound {
  height = 1 - saturate(heap.age / heaps.fall_time).powi(2)
  Mound { at: heap.at, radius: heaps.radius_of(grams) * (1 + height * 1.5), height }
}

pub fn Mound.quad(self) -> Quad { Quad.square(@at, @radius * 1.5) }

pub fn Mound.color_at(self, at: Vec2, light: Light) -> Rgba {
  outward = (at - @at) / @radius
  clods = billows(at * 0.75)
  slope =
    vec2(clods - billows((at + vec2(0.15, 0)) * 0.75), clods - billows((at + vec2(0, 0.15)) * 0.75))
  outside = outward.length() - 0.7 - clods * 0.7
  color =
    dung_color(clods) * light.falling_on(outward * 0.6 + slope * 8) * smoothstep(0.2, -0.4, outside)
  color.with_alpha(light.coverage(outside * @radius) * (1 - @height * 0.7))
}

// Dark dung, with paler bits of straw in it.
fn dung_color(straw: F32) -> Rgb {
  rgb(0.1, 0.04, 0.012).mix(rgb(0.42, 0.23, 0.06), smoothstep(0.35, 0.85, straw))
}
