// What one step may do to a beetle's course. All of this is for claims, and never runs.
import ./beetle { Activity, Beetle }
import ./compass { View }
import ./sky { Sky }

// All that a beetle gets from outside in one step.
pub data Senses { lights: View, clearness: F32, seconds: F32 }

// Each beetle sees the same lights, through the cloud that's over its own head.
pub spec fn senses_of(beetle: Beetle, night_sky: Sky, seconds: F32) -> Senses {
  Senses { lights: night_sky.view(), clearness: night_sky.clouds.clearness(beetle.at), seconds }
}

pub spec fn all_steer_by(night_sky: Sky, before: [Beetle], after: [Beetle], seconds: F32) -> Bool {
  before.size == after.size and every id, beetle in before {
    steers_by(senses_of(beetle, night_sky, seconds), beetle, after[id])
  }
}

// Only `carry_on` turns or moves the beetle, and `place_makes_no_difference` to that. This leaves
// out a beetle with no ball as it chooses a new course, and the loser of a fight as it's thrown.
pub spec fn steers_by(senses: Senses, before: Beetle, after: Beetle) -> Bool {
  opaque

  if before.activity is :attacking(_) | :defending {
    after.activity == :tumbling or holds_course_in_fight(senses, before, after)
  } else if after.activity == :defending {
    is_standing(before) and holds_course_in_fight(senses, before, after)
  } else {
    takes_turn(senses, before, after)
  }
}

// What a beetle does by itself, when no other touches it.
pub spec fn takes_turn(senses: Senses, before: Beetle, after: Beetle) -> Bool {
  opaque

  if not before.must_decide() {
    identical(after, carried_on(before, senses))
  } else if before.activity.needs_ball() {
    var next = begun(before, next_with_ball(before), after.duration)
    if next.activity != :dancing { next.take_bearing(senses.lights, senses.clearness) }
    identical(after, carried_on(next, senses))
  } else if before.activity is :attacking(_) {
    winner = Beetle { ..begun(before, :dancing, after.duration), stamina: after.stamina }
    after.activity == :tumbling or identical(after, carried_on(winner, senses))
  } else {
    after.activity is :resting | :seeking(_) | :shaping | :attacking(_)
  }
}

pub spec fn next_with_ball(beetle: Beetle) -> Activity {
  match beetle.activity {
    :dancing => :rolling
    :rolling if beetle.is_ready_to_dig() => :burying
    :burying => :resting
    else => :dancing
  }
}

// It's on top of its ball, or is about to climb there.
spec fn is_standing(beetle: Beetle) -> Bool {
  beetle.activity == :dancing
    or (beetle.activity.needs_ball()
      and beetle.must_decide()
      and next_with_ball(beetle) == :dancing)
}

// A fight may start or end before the beetle's own turn in the step, after it, or both.
spec fn holds_course_in_fight(senses: Senses, before: Beetle, after: Beetle) -> Bool {
  any ready: Beetle {
    stands_fast(before, ready) and stands_fast(carried_on(ready, senses), after)
  }
}

// It may stop turning, but it's where it was, facing as it did, and with the same memory.
spec fn stands_fast(before: Beetle, after: Beetle) -> Bool {
  stopped = Beetle { ..begun(before, after.activity, after.duration), stamina: after.stamina }
  after.activity is :attacking(_) | :defending | :dancing
    and (identical(after, before) or identical(after, stopped))
}

pub spec fn begun(beetle: Beetle, activity: Activity, duration: F32) -> Beetle {
  Beetle { ..beetle, activity, duration, elapsed: 0, turning: 0, since_glance: 0 }
}

spec fn carried_on(beetle: Beetle, senses: Senses) -> Beetle {
  beetle.after_step(senses.lights, senses.clearness, senses.seconds)
}
