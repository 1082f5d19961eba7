test "a puff hides the sky where it's put, and nowhere else" {
  at = each(vec2(0, 0), vec2(-150, 40), vec2(300, -330))
  var clouds = Clouds()
  clouds.puff(at, 20, 1)
  expect clouds.clearness(at) == 0
  expect clouds.clearness(at + vec2(30, 0)) == 1 and clouds.clearness(at - vec2(0, 30)) == 1
}

test "a cloud drifts downwind, and clears however thickly it was laid on" {
  var clouds = Clouds()
  clouds.puff(vec2(0, 0), 14, 50)
  clouds.step(12)
  expect clouds.clearness(wind * 12) < 0.1 and clouds.clearness(vec2(0, 0)) == 1
  clouds.step(14)
  expect clouds.clearness(wind * 26) == 1
}

test "in a very wide window, a cloud at the right doesn't also cover the left" {
  var clouds = Clouds()
  clouds.puff(vec2(400, 0), 28, 1)
  expect clouds.clearness(vec2(400, 0)) == 0 and clouds.clearness(vec2(-272, 0)) == 1
}

test "wherever a puff is put, there's never cloud except where the wind has carried it" (
  place: (i8, i8),
  earlier: u8,
) {
  var clouds = Clouds(), center = vec2(F32(place.0), F32(place.1)) * 5
  clouds.step(F32(earlier))
  clouds.puff(center, 28, 50)
  for _ in 0..7 {
    for k in -150..=150 {
      if k.abs() < 4 { continue }
      expect clouds.clearness(center + vec2(F32(k) * 10, 0)) == 1
      expect clouds.clearness(center + vec2(0, F32(k) * 10)) == 1
    }

    clouds.step(4)
    center += wind * 4
  }
}
