// Tells taps, drags and pinches apart as `gestures.Pointers` does, except at the end of a pinch.
// Fingers seldom lift together, so the one that's left gets the slack of a fresh press.
import extra/gestures { Motion, Pointers }

// `latest` has the last event of each finger that's down.
pub type Fingers {
  pointers: Pointers = Pointers(),
  latest: Map<Int, PointerEvent> = Map(),
  has_pinched: Bool = false,
}

pub fn Fingers.new() -> Fingers { Fingers {} }

pub fn Fingers.count(self) -> Size { @pointers.count() }

pub fn Fingers.press(edit self, event: PointerEvent) {
  @pointers.press(event)
  @latest[event.id] = event
  @has_pinched = @count() > 1
}

// Returns none if that finger isn't down, or hasn't yet gone far enough to make a drag.
pub fn Fingers.move(edit self, event: PointerEvent) -> Motion? {
  if @latest.has(event.id) { @latest[event.id] = event }
  @pointers.move(event)
}

// Returns whether it was a tap.
pub fn Fingers.lift(edit self, event: PointerEvent) -> Bool {
  was_tap = @pointers.lift(event) and not @has_pinched
  @take_off(event.id)
  was_tap
}

pub fn Fingers.cancel(edit self, event: PointerEvent) {
  @pointers.cancel(event)
  @take_off(event.id)
}

// A pinch ends when the last finger but one comes off.
fn Fingers.take_off(edit self, id: Int) {
  was_down = @latest.swap_remove(id) is not none
  if was_down and @latest.values() is [left] { @end_pinch(left) }
}

// `Pointers` would take the least slip of the finger that's left for a drag. So it starts over, as
// if that finger had just landed where it now is. `has_pinched` stops that from becoming a tap.
fn Fingers.end_pinch(edit self, left: PointerEvent) {
  @pointers = Pointers()
  @pointers.press(left)
}
