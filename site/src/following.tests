import shading { direction, vec2 }
import ./beetle { Activity }
import ./colony { heap_place, in_a_row }
import ./draw/figures { shoot }
import ./draw/light { Light }
import ./stage
import ./world { World }

// ## Taps

test "a tap on the middle of any of the opening scene's rollers follows that very beetle" {
  set_time_limit(4m)
  var scene = Scene { world: stage.opening_scene() }
  rollers = shoot(edit scene.figures, scene.world).places
    .filter((id, _) => scene.world.colony.beetles[id].activity == :rolling)
  expect rollers.size == 876
  expect rollers.count((id, at) => tapped(scene, at) != id) == 0
}

test "in a fight that's clear of other beetles, a tap on either rival follows that one" {
  var scene = Scene { world: World(200, 1) }, taps = 0
  scene.world.run_for(20)
  for _ in 0..200 {
    scene.world.sky.turn(0.2)
    scene.world.step(0.1)
    places = shoot(edit scene.figures, scene.world).places
    for thief, beetle in scene.world.colony.beetles {
      :attacking(owner) = beetle.activity else continue
      if places.count((_, at) => (at - beetle.at).length() < 3) > 2 { continue }
      for rival in [thief, owner] {
        expect tapped(scene, places[rival]) == rival
        taps += 1
      }
    }
  }

  expect taps > 100
}

// What a tap could mean, best first, each with how far off its middle is. First come the beetles
// whose shaders paint this place solid, which legs and wings never are. Then come the owners of the
// balls that lie there, and then those of all the balls.
fn choices_at(scene: Scene, place: Vec2) -> List<List<(F32, BeetleId)>> {
  light = Light(scene.world.sky, 0, 1e-7)
  var choices = List.filled(3, List<(F32, BeetleId)>())
  for id, pose in scene.figures.poses {
    distance = (pose.at - place).length()
    if distance < 2 and pose.color_at(place, light).a > 0.9 { choices[0].push((distance, id)) }
  }

  for id, beetle in scene.world.colony.beetles {
    ball = scene.world.colony.ledger.held[id] else continue
    distance = (beetle.at - place).length()
    if distance < scene.figures.balls[ball.id].sphere.radius { choices[1].push((distance, id)) }
    choices[2].push((distance, id))
  }

  choices
}

// The taps are all around each beetle, just after a jolt, while the picture still lags behind.
test "a tap follows the nearest body that's drawn there, or else ball, or else owner of a ball" (
  seed: u8,
  jolt: i8,
  frames: u8,
) {
  set_time_limit(4m)
  var scene = Scene { world: World(120, seed) }, found = [0, 0, 0]
  scene.world.run_for(12 + Int(seed) % 24)
  scene.world.sky.turn(F32(jolt))
  for _ in 0..=frames {
    scene.world.step(1.0 / 60)
    _ = shoot(edit scene.figures, scene.world)
  }

  for beetle in scene.world.colony.beetles {
    for k in 0..16 {
      place = beetle.at + direction(beetle.facing + F32(k) * 2.4) * (F32(k) * 0.1)
      choices = choices_at(scene, place)
      rank = choices.find_where(choice => not choice.is_empty()) else panic("balls are out")
      expect tapped(scene, place) == choices[rank].min()?.1
      found[rank] += 1
    }
  }

  expect found.all(count => count > 0)
}

test "a tap that misses picks the nearest beetle with a ball, however tired that is" {
  expect nearest_owner(in_a_row([(:burying, 0), (:rolling, 12)]), heap_place) == 0
}

// ## Any beetle

test "the beetle to follow is the nearest with ten seconds of rolling left, or else the nearest" {
  expect suggested(in_a_row([(:burying, 15), (:rolling, 4), (:rolling, 12)]), heap_place) == 2
  expect suggested(in_a_row([(:burying, 15), (:rolling, 4)]), heap_place) == 0
  expect suggested(in_a_row([]), heap_place) is none
  row = in_a_row([
    (:rolling, 9.9),
    (each(Activity.shaping, :dancing, :rolling), 10),
    (:rolling, 20),
  ])
  expect suggested(row, heap_place) == 1 and suggested(row, heap_place + vec2(20, 0)) == 2
}

test "a beetle that B would pick on any frame of the first second is rolling five seconds later" {
  set_time_limit(8m)
  var twin = stage.opening_scene(), picks = List<Size>()
  for frame in 0..=60 {
    if frame <= 10 {
      picks.push(suggested(twin.colony, vec2(0, 0)) else panic("no balls"))
    }

    if frame >= 50 {
      expect twin.colony.beetles[picks[frame - 50]].activity == :rolling
    }

    twin.step(0.1)
  }
}
