fn sky_with(moon_angle: F32, star_angle: F32) -> View {
  var stars = darkness.stars
  for k in 0..landmark_count { stars[k] = direction(star_angle + F32(k)) }
  View { moon: direction(moon_angle), stars }
}

// Takes a bearing under one sky, and steers under another for five seconds. Returns how far the
// beetle has turned, and its doubt.
fn after_change(kind: Kind, before: View, after: View) -> (F32, F32) {
  var compass = Compass(kind), facing: F32 = 0
  compass.take_bearing(before)
  for _ in 0..100 {
    facing += compass.steer(after.turned(facing), 1, 0.05) * 0.05
  }

  (facing, compass.doubt)
}

test "under a steady sky a beetle holds its course, whatever its whim" {
  (turn, doubt) = after_change(each(Kind.all), sky_with(1, 2), sky_with(1, 2))
  expect turn.is_near(0, 0.001) and doubt == 0
}

test "when the whole sky turns a little, a beetle turns with it and notices nothing" {
  angle: F32 = each(-0.4, 0.3)
  (turn, doubt) = after_change(each(Kind.all), sky_with(0, 0), sky_with(angle, angle))
  expect turn.is_near(angle, 0.001) and doubt == 0
}

test "when the moon and the stars disagree, each kind follows its own" {
  (before, after) = (sky_with(0, 0), sky_with(0.4, -0.4))
  expect after_change(:moon_follower, before, after).0 > 0.3
  expect after_change(:star_follower, before, after).0 < -0.3
}

test "a sudden swing of the sky is followed, but raises doubt" {
  (turn, doubt) = after_change(each(Kind.all), sky_with(0, 0), sky_with(2.5, 2.5))
  expect turn.is_near(2.5, 0.01) and doubt > 1.5
}

test "in the dark a beetle follows its whim, and doubts" {
  (turn, doubt) = after_change(each(Kind.all), each(sky_with(0, 0), darkness), darkness)
  expect turn > 5 and doubt > 1.5
}

test "with no moon, a moon follower steers by the stars" {
  before = View { ..sky_with(0, 0), moon: vec2(0, 0) }
  (turn, doubt) = after_change(:moon_follower, before, before.turned(-0.3))
  expect turn.is_near(0.3, 0.001) and doubt == 0
}
