// Tells taps, drags and pinches apart as `gestures.Pointers` does, except at the end of a pinch.
// Fingers seldom lift together, so the one that's left gets the slack of a fresh press.
import extra/gestures { Motion, Pointers }

// `latest` has the last event of each finger that's down.
pub type Fingers {
  pointers: Pointers = Pointers(),
  latest: Map<Int, PointerEvent> = Map(),
  has_pinched: Bool = false,
}

pub fn Fingers.new() -> Fingers { Fingers {} }

pub fn Fingers.count(self) -> Size { @pointers.count() }

pub fn Fingers.press(edit self, event: PointerEvent) {
  @pointers.press(event)
  @latest[event.id] = event
  @has_pinched = @count() > 1
}

// Returns none if that finger isn't down, or hasn't yet gone far enough to make a drag.
pub fn Fingers.move(edit self, event: PointerEvent) -> Motion? {
  if @latest.has(event.id) { @latest[event.id] = event }
  @pointers.move(event)
}

// Returns whether it was a tap.
pub fn Fingers.lift(edit self, event: PointerEvent) -> Bool {
  was_tap = @pointers.lift(event) and not @has_pinched
  @forget(event.id)
  was_tap
}

pub fn Fingers.cancel(edit self, event: PointerEvent) {
  @pointers.cancel(event)
  @forget(event.id)
}

fn Fingers.forget(edit self, id: Int) {
  if @latest.swap_remove(id) is none { return }
  [left] = @latest.values() else return
  @pointers = Pointers()
  @pointers.press(left)
}
