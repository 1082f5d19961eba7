import shading { direction }
import ./sky { Landmark }

// Presses at the first place, and moves to each of the others a tenth of a second apart.
fn drag(edit world: World, path: [Vec2], tool: Tool = :sky) {
  camera = Camera(vec2(378, 236))  // Each pixel is one unit.
  var hand = Hand()
  hand.press(world, camera, tool, path[0] + camera.window / 2)
  for at in path[1..] {
    hand.at = at + camera.window / 2
    hand.act(edit world, camera, 0.1)
  }

  if hand.release(edit world, camera) is some(at) { world.drop_in_night(at) }
}

test "the stars follow a drag, and coast on if they're let go while moving" {
  var world = World(0, 1)
  drag(edit world, List.filled_by(11, k => direction(F32(k) * 0.03) * 130))
  expect world.sky.angle.is_near(0.3, 0.001) and world.sky.spin.is_near(0.3, 0.001)
  expect world.sky.moon == Sky().moon
}

test "a hard flick is tamed, and a touch stops it" {
  var world = World(0, 1)
  drag(edit world, [vec2(130, 0), vec2(0, -130)])
  expect world.sky.spin == -0.6
  drag(edit world, [vec2(130, 0)])
  expect world.sky.spin == 0
}

test "a drag through the very middle doesn't jerk the sky" {
  var world = World(0, 1)
  drag(edit world, [vec2(-1, 0), vec2(0, 0), vec2(1, 0)])
  expect world.sky.angle == 0
}

test "the moon is dragged by the place where it was taken, and the stars stay" {
  var world = World(0, 1)
  drag(edit world, [Sky().moon + vec2(3, 0), vec2(123, 50)])
  expect world.sky.moon == vec2(120, 50) and world.sky.angle == 0
}

test "a moon that's dragged over the plain sets just below the horizon, and can be raised again" {
  var world = World(0, 1)
  drag(edit world, [Sky().moon, vec2(20, 0), vec2(0, 0)])
  expect world.sky.moonlight() == 0
  drag(edit world, [vec2(101, 0), vec2(140, 0)])
  expect world.sky.moonlight() == 1
}

test "the moon can't be dragged out of the picture" {
  var world = World(0, 1)
  world.sky.fit(vec2(300, 240))
  drag(edit world, [Sky().moon, vec2(900, -900)])
  expect (world.sky.moon - vec2(111, -111)).length() < 0.001
}

test "a quick wipe leaves an unbroken bank of cloud, and turns nothing" {
  var world = World(0, 1)
  drag(edit world, [vec2(-150, 20), vec2(150, 20)], tool: :clouds)
  for x in -14..=14 {
    expect world.sky.clouds.clearness(vec2(F32(x) * 10, 20)) == 0
  }

  expect world.sky.clouds.clearness(vec2(0, -20)) == 1 and world.sky.angle == 0
}

test "on a phone, wiping the side of the window hides the Milky Way that lies beyond it" {
  var world = World(0, 1)
  world.sky.fit(vec2(236, 484))
  drag(edit world, [vec2(110, -100), vec2(110, 20)], tool: :clouds)
  expect world.sky.view().stars[Int(Landmark.milky_way)].length() == 0
}

test "dung is dropped where it's let go on the sand, and not in the sky" {
  var world = World(0, 1)
  drag(edit world, [vec2(130, 20)], tool: :dung)
  drag(edit world, [vec2(30, 20), vec2(60, 20)], tool: :dung)
  expect world.colony.heaps.map(heap => heap.at) == [vec2(60, 20)]
}

test "a sky that's been touched stays as it was left" {
  var world = World(0, 1)
  world.run_for(55)
  drag(edit world, [vec2(130, 0)])
  left_at = world.sky.angle
  world.run_for(30)
  expect world.sky.angle == left_at > 0
}

test "the first finger of a pinch leaves the world alone, whatever the tool" (pixel: (u8, u8)) {
  camera = Camera(vec2(378, 236))
  var untouched = World(0, 1), hand = Hand()
  untouched.sky.coast(0.3)
  var world = copy untouched
  hand.press(world, camera, each(Tool.all), vec2(F32(pixel.0), F32(pixel.1)))

  // The second finger lands a moment later, and the hand is never released.
  for _ in 0..9 { hand.act(edit world, camera, 1.0 / 60) }
  expect world.sky == untouched.sky and world.weather == untouched.weather
  expect world.colony.ledger.dropped == 0
}

test "a press that's held still stops the stars, or makes a cloud" {
  (camera, tool) = (Camera(vec2(378, 236)), each(Tool.sky, Tool.clouds))
  var world = World(0, 1), hand = Hand()
  world.sky.coast(0.3)
  hand.press(world, camera, tool, camera.window / 2)
  for _ in 0..18 { hand.act(edit world, camera, 1.0 / 60) }
  expect (world.sky.spin == 0) == (tool == :sky)
  expect (world.sky.clouds.clearness(vec2(0, 0)) == 0) == (tool == :clouds)
}

test "a tap of the brush leaves one dab of cloud" {
  var world = World(0, 1)
  drag(edit world, [vec2(0, 0)], tool: :clouds)
  expect world.sky.clouds.clearness(vec2(0, 0)).is_near(0.104, 0.001)
}
