// Which part of the world the window shows.
import shading { Camera2d, Vec2, vec2 }

// `window` is in CSS pixels.
pub type Camera { pub window: Vec2 }

pub fn Camera.new(window: Vec2) -> Camera { Camera { window } }

// The size of the whole picture. That has the plain in it, and a good stretch of sky on two sides.
pub fn Camera.whole_size(self) -> Vec2 {
  (short, long) = (min(@window.x, @window.y), max(@window.x, @window.y))
  @window * max(236 / short, 330 / long)
}

pub fn Camera.view(self) -> Camera2d {
  size = @whole_size()
  Camera2d { top_left: size / -2, size }
}

// The place in the world that's under a pixel of the window.
pub fn Camera.place_under(self, pixel: Vec2) -> Vec2 {
  @view().top_left + pixel / @window * @view().size
}
