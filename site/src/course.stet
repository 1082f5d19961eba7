// What one step may do to a beetle's course. All of this is for claims, and never runs.
import shading { Vec2 }
import ./beetle { Activity, Beetle }
import ./compass { View }
import ./plain
import ./sky { Sky }

// All that a beetle gets from outside in one step.
pub data Senses { lights: View, clearness: F32, seconds: F32 }

// Each beetle sees the same lights, through the cloud that's over its own head.
pub spec fn senses_of(beetle: Beetle, night_sky: Sky, seconds: F32) -> Senses {
  Senses { lights: night_sky.view(), clearness: night_sky.clouds.clearness(beetle.at), seconds }
}

pub spec fn all_steer_by(night_sky: Sky, before: [Beetle], after: [Beetle], seconds: F32) -> Bool {
  before.size == after.size and every id, beetle in before {
    steers_by(senses_of(beetle, night_sky, seconds), beetle, after[id])
  }
}

// Only `carry_on` turns or moves the beetle, and beetle.stet proves that its place doesn't steer
// that. But a beetle with no ball may face any way as it chooses a new course or takes hold of a
// ball, and so may the loser of a fight as it's thrown.
pub spec fn steers_by(senses: Senses, before: Beetle, after: Beetle) -> Bool {
  opaque

  if before.activity is :attacking(_) | :defending {
    is_thrown(senses, before, after) or holds_course_in_fight(senses, before, after)
  } else if after.activity == :defending {
    is_standing(before) and holds_course_in_fight(senses, before, after)
  } else {
    takes_turn(senses, before, after)
  }
}

// What a beetle does by itself, when no other touches it.
pub spec fn takes_turn(senses: Senses, before: Beetle, after: Beetle) -> Bool {
  opaque

  if not before.must_decide() {
    identical(after, carried_on(before, senses))
  } else if before.activity.needs_ball() {
    identical(after, carried_on(moved_on(before, after.duration, senses), senses))
  } else if before.activity is :attacking(_) {
    winner = Beetle { ..begun(before, :dancing, after.duration), stamina: after.stamina }
    is_thrown(senses, before, after) or identical(after, carried_on(winner, senses))
  } else {
    after.activity is :resting | :seeking(_) | :shaping | :attacking(_)
      and sets_off(senses, before, after)
  }
}

spec fn is_thrown(senses: Senses, before: Beetle, after: Beetle) -> Bool {
  after.activity == :tumbling and sets_off(senses, before, after)
}

// Whichever way it has been turned, it's only one step from where it was.
spec fn sets_off(senses: Senses, before: Beetle, after: Beetle) -> Bool {
  any ready: Beetle {
    identical(ready.size, before.size)
      and stays_put(before.at, ready.at, after.activity)
      and identical(after.at, carried_on(ready, senses).at)
  }
}

// Only a thief is ever put in a new place, as it reaches for a ball that's right beside it.
pub spec fn stays_put(from: Vec2, to: Vec2, next: Activity) -> Bool {
  identical(to, from) or (next is :attacking(_) and not ((to - from).length() > 1.5))
}

// It starts on the next thing that's done with a ball. Only a dance starts with the old memory.
spec fn moved_on(beetle: Beetle, duration: F32, senses: Senses) -> Beetle {
  var next = begun(beetle, next_with_ball(beetle), duration)
  if next.activity != :dancing { next.take_bearing(senses.lights, senses.clearness) }
  next
}

pub spec fn next_with_ball(beetle: Beetle) -> Activity {
  match beetle.activity {
    :dancing => :rolling
    :rolling if beetle.is_ready_to_dig() => :burying
    :burying => :resting
    else => :dancing
  }
}

// It's on top of its ball, or is about to climb there.
spec fn is_standing(beetle: Beetle) -> Bool {
  beetle.activity == :dancing
    or (beetle.activity.needs_ball()
      and beetle.must_decide()
      and next_with_ball(beetle) == :dancing)
}

// A fight may start or end before the beetle's own turn in the step, after it, or both.
spec fn holds_course_in_fight(senses: Senses, before: Beetle, after: Beetle) -> Bool {
  any ready: Beetle {
    stands_fast(before, ready) and stands_fast(carried_on(ready, senses), after)
  }
}

// It may stop turning, but it's where it was, facing as it did, and with the same memory.
spec fn stands_fast(before: Beetle, after: Beetle) -> Bool {
  stopped = Beetle { ..begun(before, after.activity, after.duration), stamina: after.stamina }
  after.activity is :attacking(_) | :defending | :dancing
    and (identical(after, before) or identical(after, stopped))
}

pub spec fn begun(beetle: Beetle, activity: Activity, duration: F32) -> Beetle {
  Beetle { ..beetle, activity, duration, elapsed: 0, turning: 0, since_glance: 0 }
}

spec fn carried_on(beetle: Beetle, senses: Senses) -> Beetle {
  beetle.after_step(senses.lights, senses.clearness, senses.seconds)
}

// ## What that rules out

// Nothing moves a beetle that's digging, or takes it from its work, or makes that any longer.
pub spec fn digs_on(before: Beetle, after: Beetle, seconds: F32) -> Bool {
  if before.activity != :burying or before.elapsed >= before.duration { return true }
  after.activity == :burying
    and identical((after.at, after.duration), (before.at, before.duration))
    and identical(after.elapsed, before.elapsed + seconds)
}

// A beetle that's making off with a ball gets a new memory only as it ends a dance. If it could get
// one at other times, it would forget that the sky had turned, and its track wouldn't bend.
pub proof fn memory_lasts(senses: Senses, before: Beetle, after: Beetle) {
  require steers_by(senses, before, after)

  spec memory = after.compass.remembered
  claim match (before.activity, after.activity) {
    (:dancing, :rolling) => identical(memory, senses.lights.turned(before.facing, senses.clearness))
    (:shaping | :dancing | :rolling | :defending, :shaping | :dancing | :rolling | :defending) =>
      identical(memory, before.compass.remembered)
    else => true
  }
}

// Two beetles with balls are alike but for their place on the sand, and see the same sky. Unless
// one is in a fight, they do the same thing, turn the same way and remember the same.
pub proof fn twins_steer_alike(
  senses: Senses,
  one: Beetle,
  elsewhere: Vec2,
  here: Beetle,
  there: Beetle,
) {
  require steers_by(senses, one, here) and steers_by(senses, Beetle { ..one, at: elsewhere }, there)
  require one.at.length() <= plain.sand_radius and elsewhere.length() <= plain.sand_radius
  require one.activity is :shaping | :dancing | :rolling | :burying
  require here.activity != :defending and there.activity != :defending
  claim here.activity == there.activity and identical(here.compass, there.compass)
  claim identical(here.facing, there.facing) and identical(here.turning, there.turning)

  twin = Beetle { ..one, at: elsewhere }
  if one.must_decide() {
    carry_on_alike(
      senses,
      moved_on(one, here.duration, senses),
      moved_on(twin, there.duration, senses),
    )
  } else {
    carry_on_alike(senses, one, twin)
  }
}

proof fn carry_on_alike(senses: Senses, one: Beetle, twin: Beetle) {
  require identical(twin, Beetle { ..one, at: twin.at, duration: twin.duration })

  spec here = carried_on(one, senses)
  spec there = carried_on(twin, senses)
  claim identical(here.compass, there.compass)
  claim identical(here.facing, there.facing) and identical(here.turning, there.turning)
}

// A confused beetle never rolls on. It climbs on its ball, unless it's ready to bury it.
pub proof fn confusion_stops_it(senses: Senses, before: Beetle, after: Beetle) {
  require steers_by(senses, before, after)
  require before.activity == :rolling and before.compass.doubt > before.patience
  claim if before.is_ready_to_dig() {
    after.activity == :burying
  } else {
    after.activity is :dancing | :defending
  }
}

// Whatever it's doing with a ball, a confused beetle doesn't push it until it has a new bearing.
pub proof fn no_ball_is_pushed_in_confusion(senses: Senses, before: Beetle, after: Beetle) {
  require steers_by(senses, before, after)
  require before.activity.needs_ball() and after.activity.needs_ball()
  require before.compass.doubt > before.patience
  claim after.speed() == 0 or (before.activity, after.activity) is (:dancing, :rolling)
}
