// One beetle: what it's doing, and how it moves. The colony decides what it does next.
import math { tau }
import random { Rng }
import shading { Vec2, direction, modulo, saturate, sin }
import ./chance
import ./compass { Compass, Kind, View }
import ./dung { BeetleId, Grams, HeapId }
import ./plain

pub type Activity =
  | resting         // It's underground.
  | seeking(Prize)  // It's flying toward a smell.
  | shaping
  | dancing  // It stands on its ball, and looks all around the sky.
  | rolling
  | burying
  | attacking(owner: BeetleId)
  | defending
  | tumbling  // It has lost a fight, and been thrown on its back.

pub spec fn Activity.needs_ball(self) -> Bool {
  self is :shaping | :dancing | :rolling | :burying | :defending
}

pub type Prize = heap(HeapId) | ball_of(BeetleId)

// The activity has gone on for `elapsed` of its `duration`, in seconds. `stamina` is how much
// longer the beetle will roll its ball, and `patience` is how much doubt it takes to confuse it.
pub data Beetle {
  at: Vec2,
  facing: F32 = 0,
  turning: F32 = 0,
  since_glance: F32 = 0,
  compass: Compass,
  activity: Activity = :resting,
  elapsed: F32 = 0,
  duration: F32 = 0,
  size: F32 = 1,
  patience: F32 = 1,
  stamina: F32 = 0,
  traveled: F32 = 0,
  sunk: F32 = 1,  // This runs from 0 in the open to 1 underground.
}

// Most beetles are small, and a few are giants.
pub fn Beetle.new(edit rng: Rng) -> Beetle {
  kind: Kind = if rng.chance(0.45) { :moon_follower } else { :star_follower }
  Beetle {
    at: chance.place_within(edit rng, plain.sand_radius),
    compass: Compass(kind),
    duration: chance.between(edit rng, 0, 16),
    size: 0.7 + chance.between(edit rng, 0, 1).powi(5) * 0.75,
    patience: chance.between(edit rng, 0.5, 1.8),
    traveled: chance.between(edit rng, 0, 100),
  }
}

pub fn Beetle.begin(edit self, activity: Activity, duration: F32) {
  (@activity, @elapsed, @duration) = (activity, 0, duration)
  (@turning, @since_glance) = (0, 0)
}

// Whether it's time to do something else. A defender has to wait for the thief to end the fight.
pub fn Beetle.must_decide(self) -> Bool {
  if @activity == :defending { return false }
  @elapsed >= @duration
    or (@activity is :shaping | :rolling and @is_confused())
    or (@activity == :rolling and @is_ready_to_dig())
}

// It digs when it's tired, or when it runs into the grass.
pub fn Beetle.is_ready_to_dig(self) -> Bool { @stamina <= 0 or @at.length() > plain.sand_radius }

// How far through its activity it is, from 0 to 1.
pub fn Beetle.progress(self) -> F32 { saturate(@elapsed / @duration) }

pub fn Beetle.is_confused(self) -> Bool { @compass.doubt > @patience }

// The size of ball that it likes to make.
pub fn Beetle.appetite(self) -> Grams { (@size.powi(3) * 14).to_int_clamped(1, 100) }

pub fn Beetle.speed(self) -> F32 {
  match @activity {
    :seeking(_) => 15
    :shaping => 1.3
    :rolling => 0.9 + @size * 1.1
    :tumbling => 9 * (1 - @progress()).powi(5)
    else => 0
  }
}

// In these, `sky` is the view along the x axis, and `clearness` is how much of it gets through the
// clouds overhead.
pub fn Beetle.sees(self, sky: View, clearness: F32) -> View { sky.turned(@facing, clearness) }

pub fn Beetle.take_bearing(edit self, sky: View, clearness: F32) {
  @compass.take_bearing(@sees(sky, clearness))
}

// Goes on with its activity: it steers by its compass, and moves straight ahead.
pub fn Beetle.carry_on(edit self, sky: View, clearness: F32, seconds: F32) {
  claim @activity == old @activity

  @elapsed += seconds
  if @activity == :rolling { @stamina -= seconds }
  if @activity is :seeking(_) | :shaping | :dancing | :rolling { @glance(sky, clearness, seconds) }
  @facing = modulo(@facing + @turning * seconds, tau)
  if @activity != :burying {
    @at = plain.within(@at + direction(@facing) * (@speed() * seconds), plain.radius)
  }

  @traveled = modulo(@traveled + @speed() * seconds, 1000)
  is_digging = @activity == :resting or (@activity == :burying and @progress() > 0.7)
  @sunk = saturate(@sunk + (if is_digging { seconds } else { -seconds }) * 1.5)
}

// It looks up about ten times a second, and keeps turning at the same rate in between.
fn Beetle.glance(edit self, sky: View, clearness: F32, seconds: F32) {
  @since_glance += seconds
  if @since_glance < 0.09 { return }
  whim = sin(@traveled * 0.7) * 0.7 + sin(@traveled * 0.23) * 0.3
  @turning = @compass.steer(@sees(sky, clearness), whim, @since_glance)
  @since_glance = 0
}

// Pick a beetle up and put it down anywhere else. If it sees the same sky, it turns just as it
// would have, and remembers just the same.
pub proof fn place_makes_no_difference(
  beetle: Beetle,
  elsewhere: Vec2,
  sky: View,
  clearness: F32,
  seconds: F32,
) {
  spec moved = Beetle { ..beetle, at: elsewhere }
  spec here = beetle.after_step(sky, clearness, seconds)
  spec there = moved.after_step(sky, clearness, seconds)
  claim identical(here, Beetle { ..there, at: here.at })
  claim identical(bearing(beetle, sky, clearness), bearing(moved, sky, clearness))
}

pub spec fn Beetle.after_step(self, sky: View, clearness: F32, seconds: F32) -> Beetle {
  opaque

  claim result.activity == @activity and identical(result.duration, @duration)
  claim @activity == :rolling or identical(result.stamina, @stamina)
  claim @activity != :burying or identical(result.at, @at)
  claim identical(result.elapsed, @elapsed + seconds)

  var after = self
  after.carry_on(sky, clearness, seconds)
  after
}

spec fn bearing(beetle: Beetle, sky: View, clearness: F32) -> Compass {
  var after = beetle
  after.take_bearing(sky, clearness)
  after.compass
}
