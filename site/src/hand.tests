import shading { direction }

// Presses at the first place, and moves to each of the others a tenth of a second apart.
fn drag(edit sky: Sky, path: [Vec2]) {
  var hand = Hand()
  hand.press(edit sky, path[0])
  for at in path[1..] {
    hand.at = at
    hand.act(edit sky, 0.1)
  }

  hand.release(edit sky)
}

test "the stars follow a drag, and coast on if they're let go while moving" {
  var sky = Sky()
  drag(edit sky, List.filled_by(11, k => direction(F32(k) * 0.03) * 130))
  expect sky.angle.is_near(0.3, 0.001) and sky.spin.is_near(0.3, 0.001)
  expect sky.moon == Sky().moon
}

test "a hard flick is tamed, and a touch stops it" {
  var sky = Sky()
  drag(edit sky, [vec2(130, 0), vec2(0, -130)])
  expect sky.spin == -0.6
  drag(edit sky, [vec2(130, 0)])
  expect sky.spin == 0
}

test "a drag through the very middle doesn't jerk the sky" {
  var sky = Sky()
  drag(edit sky, [vec2(-1, 0), vec2(0, 0), vec2(1, 0)])
  expect sky.angle == 0
}

test "the moon is dragged by the place where it was taken, and the stars stay" {
  var sky = Sky()
  drag(edit sky, [Sky().moon + vec2(3, 0), vec2(123, 50)])
  expect sky.moon == vec2(120, 50) and sky.angle == 0
}

test "a moon that's dragged over the plain sets just below the horizon, and can be raised again" {
  var sky = Sky()
  drag(edit sky, [Sky().moon, vec2(20, 0), vec2(0, 0)])
  expect sky.moonlight() == 0
  drag(edit sky, [vec2(101, 0), vec2(140, 0)])
  expect sky.moonlight() == 1
}

test "the moon can't be dragged out of the picture" {
  var sky = Sky()
  sky.fit(vec2(300, 240))
  drag(edit sky, [Sky().moon, vec2(900, -900)])
  expect sky.moon == vec2(141, -111)
}
