// The canvas's events, from a mouse or from fingers, which the browser reports in the same way.
import shading { Vec2, vec2 }
import extra/gestures
import ./fingers { Fingers }
import ./handling
import ./pointer
import ./stage
import ./viewpoint

var fingers = Fingers()

fn pixel(x: F64, y: F64) -> Vec2 { vec2(F32(x), F32(y)) }

// A second finger lets go of the sky, and starts a pinch.
pub fn press(event: PointerEvent) {
  if event.button != 0 or not stage.has_begun { return }
  pointer.hide()
  @fingers.press(event)
  if @fingers.count() == 1 { handling.press(pixel(event.x, event.y)) } else { handling.abandon() }
}

pub fn move(event: PointerEvent) {
  motion = @fingers.move(event) else return
  if motion.pointer_count > 1 { return move_camera(motion) }
  handling.drag(pixel(event.x, event.y), pixel(motion.dx, motion.dy))
}

pub fn lift(event: PointerEvent) {
  was_tap = @fingers.lift(event)
  if was_tap { handling.finish_tap(pixel(event.x, event.y)) } else { handling.let_go() }
}

pub fn cancel(event: PointerEvent) {
  handling.abandon()
  @fingers.cancel(event)
}

// A button or a finger that's down does nothing more, until it's pressed again.
pub fn ignore_presses_so_far() { @fingers = Fingers() }

pub fn turn_wheel(event: PointerEvent) {
  if stage.has_begun { move_camera(gestures.wheel(event, always_zooms: true)) }
}

fn move_camera(motion: gestures.Motion) {
  viewpoint.adjust(pixel(motion.x, motion.y), pixel(motion.dx, motion.dy), F32(motion.scale))
}
