// When the viewer leaves the sky alone, it goes through moods of its own, each of which engraves a
// different pattern.
import math { tau }
import shading { direction, exp, mix, random, sin, smoothstep, vec2 }
import ./sky { Sky, moon_distance }

// The sky holds still for this many seconds between moods, and for longer after it's been touched.
const lull: F32 = 16
const lull_after_touch: F32 = 40

table Mood | seconds: F32 {
  wheeling | 38
  swaying  | 27
  whirling | 40
  clouding | 20
  lurching | 24
}

// `elapsed` is the time since the mood began, and is negative in the lull before it.
pub type Weather { moods_passed: Size = 0, elapsed: F32 }

pub fn Weather.new(first_lull: F32) -> Weather { Weather { elapsed: -first_lull } }

pub fn Weather.hold_off(edit self) { @elapsed = -lull_after_touch }

pub fn Weather.step(edit self, edit sky: Sky, seconds: F32) {
  @elapsed += seconds
  mood = Mood.all[@moods_passed % Mood.all.size]
  if @elapsed >= mood.seconds { (@moods_passed, @elapsed) = (@moods_passed + 1, -lull) }
  if @elapsed < 0 { return }

  if mood == :clouding {
    front = vec2(
      mix(-200, 170, @elapsed / mood.seconds),
      sin(@elapsed * 0.4 + random(@moods_passed) * tau) * 45,
    )
    sky.clouds.puff(front, 42, seconds * 0.6)
  } else {
    way: F32 = if @moods_passed % 2 == 0 { 1 } else { -1 }
    wheel(edit sky, turn_rate(mood, @elapsed) * way * seconds, seconds)
  }
}

// In radians a second.
fn turn_rate(mood: Mood, elapsed: F32) -> F32 {
  ease = smoothstep(0, 2, elapsed) * smoothstep(0, 2, mood.seconds - elapsed)
  rate: F32 = match mood {
    :wheeling => 0.075
    :swaying => sin(elapsed * tau / 9) * 0.45
    :whirling => exp(-elapsed / 10) * 0.55
    :lurching => smoothstep(0.75, 1, sin((elapsed - 1) * tau / 12)) * 0.75
    :clouding => 0
  }

  rate * ease
}

// Turns the stars and the moon together. The moon also drifts back to a middling height.
fn wheel(edit sky: Sky, angle: F32, seconds: F32) {
  sky.turn(angle)
  distance = mix(sky.moon.length(), moon_distance, seconds * 0.5)
  sky.move_moon(sky.moon.normalize_or_zero().rotate(direction(angle)) * distance)
}
