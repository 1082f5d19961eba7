// A beetle's sense of direction. It turns so as to make the sky look as it remembers it. Nothing
// here knows where the beetle is, or which way it really faces.
import shading { Vec2, abs, clamp, direction, smoothstep, vec2 }

pub const landmark_count = 6

// Turns are in radians a second.
const quickest_turn: F32 = 0.9
const blind_turn: F32 = 1.5

// A memory that's fainter than this is too dim to steer by.
const faintest_memory: F32 = 0.02

// How much heed each kind pays to the moon, and to each landmark among the stars. Either can make
// do with the other's lights when its own are hidden.
pub table Kind  | moon_weight: F32 | star_weight: F32 {
  moon_follower | 1.0              | 0.015
  star_follower | 0.08             | 0.17
}

// The lights as someone sees them. Each vector points toward a light, with x straight ahead, and is
// as long as that light is clear, from 0 to 1.
pub data View { moon: Vec2, stars: [Vec2; landmark_count] }

pub const darkness = View { moon: vec2(0, 0), stars: [vec2(0, 0); landmark_count] }

// The same lights after turning by an angle, and with only a share of their light getting through.
pub fn View.turned(self, angle: F32, clearness: F32 = 1) -> View {
  back = direction(-angle) * clearness
  var stars = @stars
  for edit star in stars { star = star.rotate(back) }
  View { moon: @moon.rotate(back), stars }
}

// `doubt` builds up while the sky doesn't look as it's remembered.
pub type Compass { pub readonly kind: Kind, pub readonly remembered: View, pub readonly doubt: F32 }

pub fn Compass.new(kind: Kind) -> Compass { Compass { kind, remembered: darkness, doubt: 0 } }

pub fn Compass.take_bearing(edit self, seen: View) {
  claim identical(@remembered, seen) and @doubt == 0

  (@remembered, @doubt) = (seen, 0)
}

// Returns how fast to turn. The less the beetle recognizes, the more it gives way to its
// `whim`, which runs from -1 to 1.
pub fn Compass.steer(edit self, seen: View, whim: F32, seconds: F32) -> F32 {
  claim identical(@remembered, old @remembered)

  (drift, likeness) = @compare(seen)
  trust = smoothstep(0.1, 0.4, likeness)
  unease = max(smoothstep(0.75, 0.3, likeness) * 0.35, smoothstep(0.5, 1.5, abs(drift)))
  @doubt += unease * seconds
  correction = clamp(drift * 3, -quickest_turn, quickest_turn)
  correction * trust + whim * blind_turn * (1 - trust)
}

// Returns the angle by which the lights seem to have moved, and how well they match the memory once
// that's allowed for, where 1 is a perfect match. Each light votes for an angle, so lights that are
// dim, or that disagree, give a poor match.
fn Compass.compare(self, seen: View) -> (F32, F32) {
  var votes = vote(@remembered.moon, seen.moon) * @kind.moon_weight
  var expected = @remembered.moon.length_squared() * @kind.moon_weight
  for k, star in @remembered.stars {
    votes += vote(star, seen.stars[k]) * @kind.star_weight
    expected += star.length_squared() * @kind.star_weight
  }

  likeness = votes.length() / max(expected, faintest_memory)
  (if likeness > 0.1 { votes.y.atan2(votes.x) } else { 0 }, likeness)
}

fn vote(then: Vec2, now: Vec2) -> Vec2 { vec2(then.dot(now), then.cross(now)) }
