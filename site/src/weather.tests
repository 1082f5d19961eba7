import ./plain

fn run(edit weather: Weather, edit sky: Sky, seconds: Int) {
  for _ in 0..seconds * 10 { weather.step(edit sky, 0.1) }
}

test "after its lull, the sky wheels the stars and the moon together" {
  var weather = Weather(10), sky = Sky()
  run(edit weather, edit sky, 9)
  expect sky.angle == 0
  run(edit weather, edit sky, 8)
  expect sky.angle.is_near(0.45, 0.01)
  expect plain.angle_between(Sky().moon, sky.moon).is_near(sky.angle, 0.001)
}

test "the moon keeps its place among the stars as it wheels past the edge of the picture" {
  var weather = Weather(0), sky = Sky()
  run(edit weather, edit sky, 18)
  expect plain.angle_between(Sky().moon, sky.moon).is_near(sky.angle, 0.001)
}

test "a touch stills the sky for forty seconds" {
  var weather = Weather(0), sky = Sky()
  weather.hold_off()
  run(edit weather, edit sky, 39)
  expect sky.angle == 0 and sky.moon == Sky().moon
  run(edit weather, edit sky, 3)
  expect sky.angle > 0
}

test "every mood comes in its turn, and one of them brings clouds" {
  var weather = Weather(0), sky = Sky()
  run(edit weather, edit sky, 220)
  expect weather.moods_passed == 5 and sky.clouds.vapor.any(vapor => vapor > 0.6)
}
