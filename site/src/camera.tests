test "a window of any shape shows the whole plain, unstretched" {
  window = each(vec2(1440, 900), vec2(390, 800), vec2(700, 700))
  size = Camera(window).view().size
  expect min(size.x, size.y) > 235 and (size.x / size.y).is_near(window.x / window.y, 0.001)
}

test "a pinch keeps the same place under the fingers" {
  var camera = Camera(vec2(660, 472))
  camera.adjust(vec2(440, 200), vec2(10, 4), 4)
  expect camera.place_under(vec2(440, 200)) == vec2(50, -20)
  expect camera.view().size == vec2(82.5, 59)
}

test "the picture can't be dragged or zoomed away" {
  var camera = Camera(vec2(660, 472))
  camera.adjust(vec2(0, 0), vec2(9000, 9000), each(0.01, 2, 1000))
  expect (camera.view().top_left - vec2(-165, -118)).length() < 0.001
}

test "it glides in to a subject, and back out" {
  var camera = Camera(vec2(660, 472))
  camera.glide_to_zoom(8)
  for _ in 0..50 { camera.step(vec2(60, -70), 0.1) }
  expect (camera.center - vec2(60, -70)).length() < 0.01 and camera.zoom.is_near(8, 0.01)
  camera.glide_to_zoom(0)
  for _ in 0..50 { camera.step(none, 0.1) }
  expect camera.center.length() < 0.01 and camera.zoom.is_near(1, 0.01)
}
