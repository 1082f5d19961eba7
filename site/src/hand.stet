// What the viewer's pointer does to the sky. Its places are in the world's units.
import shading { Vec2, clamp, exp, mix, smoothstep, vec2 }
import ./plain
import ./sky { Sky, moon_radius }

// A flick leaves the stars spinning no faster than this, which the beetles can just keep up with.
const fastest_coast: F32 = 0.6

pub type Grip = nothing | stars | moon(offset: Vec2)

// `at` is where the pointer is, and `acted_at` is where it was when it last took effect.
pub type Hand {
  pub readonly grip: Grip = :nothing,
  pub at: Vec2 = vec2(0, 0),
  acted_at: Vec2 = vec2(0, 0),
  spin: F32 = 0,
}

pub fn Hand.new() -> Hand { Hand {} }

pub fn Hand.press(edit self, edit sky: Sky, at: Vec2) {
  (@at, @acted_at, @spin) = (at, at, 0)
  if (sky.moon - at).length() < moon_radius * 1.7 {
    @grip = :moon(sky.moon - at)
  } else {
    (@grip, sky.spin) = (:stars, 0)
  }
}

// Call this on each frame, with the time since the last.
pub fn Hand.act(edit self, edit sky: Sky, seconds: F32) {
  match @grip {
    :nothing => {}
    :stars => @turn_stars(edit sky, seconds)
    :moon(offset) => sky.move_moon(@at + offset)
  }

  @acted_at = @at
}

pub fn Hand.release(edit self, edit sky: Sky) {
  @act(edit sky, 0)
  if @grip == :stars { sky.spin = clamp(@spin, -fastest_coast, fastest_coast) }
  @grip = :nothing
}

fn Hand.turn_stars(edit self, edit sky: Sky, seconds: F32) {
  // Near the middle a tiny move is a large angle, so the grip slips there.
  firmness = smoothstep(0, 40, min(@at.length(), @acted_at.length()))
  angle = plain.angle_between(@acted_at, @at) * firmness
  sky.turn(angle)
  if seconds > 0 { @spin = mix(angle / seconds, @spin, exp(-seconds * 12)) }
}
