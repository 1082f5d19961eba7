// The keyboard's pointer, with which every tool works without a mouse.
import shading { Vec2, vec2 }
import ./handling
import ./viewpoint

const step: F32 = 16  // In pixels.

// This may be outside a window that has shrunk since.
var left_at: Vec2? = none

// The pixel that it's on, while it's in use.
pub live pixel = @left_at.map(at => at.min(viewpoint.camera.window).max(vec2(0, 0)))

// It starts in the middle of the window.
fn show() -> Vec2 {
  at = @pixel else (viewpoint.camera.window / 2)
  @left_at = at
  at
}

pub fn hide() { @left_at = none }

pub fn move(way: Vec2) {
  from = show()
  @left_at = from + way * step
  to = show()
  if handling.is_holding { handling.drag(to, to - from) }
}

pub fn tap() {
  at = show()
  handling.press(at)
  handling.finish_tap(at)
}

pub fn toggle_hold() {
  at = show()
  if handling.is_holding { handling.let_go() } else { handling.press(at) }
}
