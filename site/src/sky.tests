expect Landmark.all.size == compass.landmark_count

test "turning the sky moves every landmark, and leaves the moon" {
  var sky = Sky()
  before = sky.view()
  sky.turn(0.5)
  after = sky.view()
  for k, star in after.stars {
    expect plain.angle_between(before.stars[k], star).is_near(0.5, 0.001)
  }

  expect after.moon == before.moon
}

test "a spin coasts to a stop" {
  var sky = Sky { ..Sky(), spin: 0.1 }
  for _ in 0..200 { sky.step(0.5) }
  expect sky.angle.is_near(1.6, 0.05) and sky.spin < 0.001
}

test "a moon that has set can't be seen" {
  expect Sky { ..Sky(), moon: vec2(0, 120) }.view().moon == vec2(0, 1)
  expect Sky { ..Sky(), moon: each(vec2(0, 90), vec2(0, 0)) }.view().moon.length() == 0
}

// The size of the picture in a window of any shape, up to six times as long as it's wide.
fn picture(stretch: u8, is_upright: Bool) -> Vec2 {
  long = 330 + F32(stretch) * 4
  if is_upright { vec2(236, long) } else { vec2(long, 236) }
}

test "whatever the window does, the moon stays in the picture, and on the bearing that it was given" (
  bearing: u8,
  distance: u8,
  windows: [(u8, Bool); 3],
) {
  var sky = Sky()
  way = direction(F32(bearing))
  sky.move_moon(way * (1 + F32(distance) * 2))
  for (stretch, is_upright) in windows {
    size = picture(stretch, is_upright)
    sky.fit(size)
    expect plain.angle_between(way, sky.moon).is_near(0, 0.001)
    room = size / 2 - sky.moon.abs()
    expect min(room.x, room.y) > 8.99
  }
}

test "a cloud hides only the light that's behind it" {
  var sky = Sky()
  sky.clouds.puff(sky.place_of(:orion), 20, 1)
  seen = sky.view()
  expect seen.stars[Int(Landmark.orion)].length() == 0
  expect seen.stars.count(star => star.length() > 0.99) == 5 and seen.moon.length() > 0.99
  sky.clouds.puff(sky.moon, 20, 1)
  expect sky.view().moon.length() == 0
}

test "in any window, clouding all the sky that can be seen leaves no light to steer by" (
  angle: u8,
  moon: (i8, i8),
  stretch: u8,
  is_upright: Bool,
) {
  var sky = Sky()
  size = picture(stretch, is_upright)
  sky.fit(size)
  sky.turn(F32(angle))
  sky.move_moon(vec2(F32(moon.0), F32(moon.1)) * 6)
  (columns, rows) = ((size.x / 20).to_int_clamped(1, 100), (size.y / 20).to_int_clamped(1, 100))
  for row in 0..=rows {
    for column in 0..=columns {
      share = vec2(F32(column) / F32(columns), F32(row) / F32(rows))
      sky.clouds.puff((share - 0.5) * size, 28, 1)
    }
  }

  expect sky.view() == compass.darkness
}
