// The beetles take turns in a step, and one may interrupt another before or after its turn. This is
// the proof that the step as a whole still keeps to the rule in course.stet.
import ./beetle { Beetle }
import ./course { Senses, begun, next_with_ball, senses_of, steers_by, takes_turn }
import ./dung { BeetleId }
import ./sky { Sky }

// What deciding does to the beetle that decides.
pub spec fn decides(before: Beetle, after: Beetle) -> Bool {
  if not identical(after.size, before.size) { return false }
  if not course.stays_put(before.at, after.at, after.activity) { return false }
  if before.activity.needs_ball() {
    identical(after, begun(before, next_with_ball(before), after.duration))
  } else if before.activity is :attacking(_) {
    after.activity == :tumbling or identical(after, Beetle {
      ..begun(before, :dancing, after.duration),
      stamina: after.stamina,
    })
  } else {
    after.activity is :resting | :seeking(_) | :shaping | :attacking(_)
  }
}

// All that a beetle can do to another is to draw it into a fight, or to end their fight.
pub spec fn spares_others(id: BeetleId, before: [Beetle], after: [Beetle]) -> Bool {
  id < before.size and before.size == after.size and every k, other in before {
    may_touch = other.activity == :dancing or before[id].activity == :attacking(k)
    k == id or identical(after[k], other) or (may_touch and is_interrupted(other, after[k]))
  }
}

spec fn is_interrupted(before: Beetle, after: Beetle) -> Bool {
  (before.activity, after.activity) is (:dancing, :defending) | (:defending, :dancing | :tumbling)
    and is_restarted(before, after)
}

spec fn is_restarted(before: Beetle, after: Beetle) -> Bool {
  not after.must_decide()
    and identical((after.at, after.size), (before.at, before.size))
    and (after.activity == :tumbling
      or identical(after, begun(before, after.activity, after.duration)))
}

// How a beetle can be when its turn comes. One that has just won a fight may be in another already.
spec fn is_waiting(before: Beetle, now: Beetle) -> Bool {
  identical(now, before)
    or is_interrupted(before, now)
    or (before.activity == :defending and now.activity == :defending and is_restarted(before, now))
}

// The beetles before `next` have had their turn, and the rest are waiting for theirs.
pub spec fn is_partway(next: Int, start: [Beetle], now: [Beetle], sky: Sky, seconds: F32) -> Bool {
  start.size == now.size and every k, beetle in start {
    if k < next {
      steers_by(senses_of(beetle, sky, seconds), beetle, now[k])
    } else {
      is_waiting(beetle, now[k])
    }
  }
}

pub proof fn one_more(
  id: BeetleId,
  start: [Beetle],
  now: [Beetle],
  after: [Beetle],
  sky: Sky,
  seconds: F32,
) {
  require is_partway(id, start, now, sky, seconds) and spares_others(id, now, after)
  require takes_turn(senses_of(now[id], sky, seconds), now[id], after[id])
  require if start[id].activity is :attacking(owner) { start.get(owner)?.activity == :defending }
  claim is_partway(id + 1, start, after, sky, seconds)
  claim identical(now[id], start[id])
    or (start[id].activity is :dancing | :defending and not now[id].must_decide())

  prove identical(now[id].at, start[id].at)

  turn_after_waiting(senses_of(start[id], sky, seconds), start[id], now[id], after[id])
  prove every k in 0..id {
    steers_by(senses_of(start[k], sky, seconds), start[k], after[k])
  } by {
    if not identical(now[k], after[k]) {
      interruption_after_turn(senses_of(start[k], sky, seconds), start[k], now[k], after[k])
    }
  }
}

proof fn turn_after_waiting(senses: Senses, before: Beetle, now: Beetle, after: Beetle) {
  require is_waiting(before, now) and takes_turn(senses, now, after)
  claim steers_by(senses, before, after)
}

// A fight never ends in the step in which it began.
proof fn interruption_after_turn(senses: Senses, before: Beetle, now: Beetle, after: Beetle) {
  require steers_by(senses, before, now) and is_interrupted(now, after)
  require now.activity != :defending or before.activity == :defending
  claim steers_by(senses, before, after)
}
