import shading { vec2 }
import ./sky { Sky }

fn setting_out(at: Vec2, facing: F32) -> Beetle {
  var beetle = Beetle { at, facing, compass: Compass(:star_follower), activity: :rolling }
  beetle.take_bearing(Sky().view(), 1)
  beetle
}

// Goes 20 units in ten seconds.
fn walk(edit beetle: Beetle, lights: View, clearness: F32 = 1) {
  for _ in 0..100 { beetle.carry_on(lights, clearness, 0.1) }
}

test "under a clear and steady sky, a beetle goes in a straight line" {
  facing: F32 = each(0.5, 2.0, 4.0)
  var beetle = setting_out(vec2(10, -20), facing)
  walk(edit beetle, Sky().view())
  expect (beetle.at - vec2(10, -20) - direction(facing) * 20).length() < 0.01
}

test "a beetle that's spun around finds its bearing again" {
  var beetle = setting_out(vec2(0, 0), 1)
  beetle.facing = 3.5
  walk(edit beetle, Sky().view())
  expect beetle.facing.is_near(1, 0.001)
}

test "a beetle that's carried aside goes on in parallel, and never returns to its line" {
  var beetle = setting_out(vec2(0, 0), 0.5)
  beetle.at = vec2(0, 30)
  walk(edit beetle, Sky().view())
  expect (beetle.at - vec2(0, 30) - direction(0.5) * 20).length() < 0.01
}

test "if the sky is turned about, a beetle heads back toward the heap that it's fleeing" {
  var beetle = setting_out(vec2(0, 0), 0)
  walk(edit beetle, Sky().view())
  walk(edit beetle, Sky().view().turned(3.1))

  // The hook is 5 wide. Each step turns before it moves, so it takes 6.8 of the way back.
  expect (beetle.at - vec2(6.8, -5)).length() < 0.2 and beetle.is_confused()
}

test "under a cloud, a beetle wanders and gets confused" {
  var beetle = setting_out(vec2(0, 0), 0)
  walk(edit beetle, Sky().view(), clearness: 0)
  expect beetle.at.length() < 17 and beetle.is_confused()
}

test "a hook comes out much the same on a fast screen as on a slow one" {
  var slow = setting_out(vec2(0, 0), 0), fast = setting_out(vec2(0, 0), 0)
  lights = Sky().view().turned(2)
  walk(edit slow, lights)
  for _ in 0..1200 { fast.carry_on(lights, 1, 1.0 / 120) }
  expect (fast.at - slow.at).length() < 0.5 and fast.facing.is_near(slow.facing, 0.001)
}
