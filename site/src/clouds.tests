test "a puff hides the sky where it's put, and nowhere else" {
  at = each(vec2(0, 0), vec2(-150, 40), vec2(300, -330))
  var clouds = Clouds()
  clouds.puff(at, 20, 1)
  expect clouds.clearness(at) == 0
  expect clouds.clearness(at + vec2(30, 0)) == 1 and clouds.clearness(at - vec2(0, 30)) == 1
}

test "a cloud drifts downwind, and clears however thickly it was laid on" {
  var clouds = Clouds()
  clouds.puff(vec2(0, 0), 14, 50)
  clouds.step(12)
  expect clouds.clearness(wind * 12) < 0.1 and clouds.clearness(vec2(0, 0)) == 1
  clouds.step(14)
  expect clouds.clearness(wind * 26) == 1
}

test "in a very wide window, a cloud at the right doesn't also cover the left" {
  var clouds = Clouds()
  clouds.puff(vec2(400, 0), 28, 1)
  expect clouds.clearness(vec2(400, 0)) == 0 and clouds.clearness(vec2(-272, 0)) == 1
}
