// Which part of the world the window shows. It never shows anything outside the whole picture.
import shading { Camera2d, Vec2, clamp, exp, vec2 }

const closest_zoom: F32 = 14

// `window` is in CSS pixels. The zoom is 1 for the whole picture, and glides toward `wanted_zoom`.
pub type Camera {
  pub window: Vec2,
  pub readonly center: Vec2 = vec2(0, 0),
  zoom: F32 = 1,
  pub readonly wanted_zoom: F32 = 1,
}

pub fn Camera.new(window: Vec2) -> Camera { Camera { window } }

// The size of the whole picture. That has the plain in it, and a good stretch of sky on two sides.
pub fn Camera.whole_size(self) -> Vec2 { @window * @whole_scale() }

fn Camera.whole_scale(self) -> F32 {
  max(236 / min(@window.x, @window.y), 330 / max(@window.x, @window.y))
}

pub fn Camera.view(self) -> Camera2d {
  size = @whole_size() / @zoom
  Camera2d { top_left: @center - size / 2, size }
}

// The place in the world that's under a pixel of the window.
pub fn Camera.place_under(self, pixel: Vec2) -> Vec2 { @center + @unzoomed(pixel) / @zoom }

// The place that would be under a pixel if the whole picture were showing.
pub fn Camera.unzoomed(self, pixel: Vec2) -> Vec2 { (pixel - @window / 2) * @whole_scale() }

// Slides the picture by some pixels, and then magnifies it about the pixel `at`.
pub fn Camera.adjust(edit self, at: Vec2, slide: Vec2, scale: F32) {
  held = @place_under(at - slide)
  @zoom = clamp(@zoom * scale, 1, closest_zoom)
  @wanted_zoom = @zoom
  @look_at(@center + held - @place_under(at))
}

pub fn Camera.glide_to_zoom(edit self, zoom: F32) { @wanted_zoom = clamp(zoom, 1, closest_zoom) }

pub fn Camera.can_zoom_in(self) -> Bool { @wanted_zoom < closest_zoom }

pub fn Camera.step(edit self, subject: Vec2?, seconds: F32) {
  @zoom *= (@wanted_zoom / @zoom).pow(1 - exp(-seconds * 3))
  @look_at(@center.mix(subject else @center, 1 - exp(-seconds * 6)))
}

fn Camera.look_at(edit self, place: Vec2) {
  slack = @whole_size() * (0.5 - 0.5 / @zoom)
  @center = place.min(slack).max(-slack)
}
