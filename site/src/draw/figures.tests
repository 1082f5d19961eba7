import shading { Vec2 }
import ../meddling { Jolt, meddle }
import ../stage
import ../world { World }

// Where each beetle in the open is drawn, and how large each ball is, by their ids.
pub data Still { places: Map<BeetleId, Vec2>, radii: Map<Int, F32> }

// Draws the next frame, and reads it from the lists that go to the GPU.
pub fn shoot(edit figures: Figures, world: World) -> Still {
  colony = world.colony
  figures = figures.next(world, none, Light(world.sky, F32(world.time), 1))
  in_open = List
    .filled_by(colony.beetles.size, id => BeetleId(id))
    .filter(id => colony.beetles[id].sunk <= 0.9)
  balls = colony.ledger.held.filter_map(ball => ball)
  expect figures.poses.size == in_open.size and figures.balls.size == balls.size

  var still = Still { places: Map(), radii: Map() }
  (poses, spheres) = (figures.poses.values(), figures.spheres())
  for k, id in in_open { still.places[id] = poses[k].at }
  for k, ball in balls { still.radii[ball.id] = spheres[k].radius }
  still
}

// How many times a ball grew by over a tenth in a frame, or a beetle went farther than its size.
data Snaps { swellings: Int = 0, jumps: Int = 0 }

// Draws the world at 60 frames a second, and lets the viewer meddle before each frame.
fn film(edit world: World, frames: Int, before_frame: fn(edit World, Int)) -> Snaps {
  var snaps = Snaps {}, figures = Figures()
  var before = shoot(edit figures, world)
  for frame in 0..frames {
    before_frame(edit world, frame)
    world.step(1.0 / 60)
    after = shoot(edit figures, world)
    for id, radius in after.radii {
      if before.radii.get(id) is some(was) and radius > was * 1.1 { snaps.swellings += 1 }
    }

    for id, at in after.places {
      was = before.places.get(id) else continue
      if (at - was).length() > world.colony.beetles[id].size { snaps.jumps += 1 }
    }

    before = after
  }

  snaps
}

test "when the stars are jolted on opening, no ball swells and no beetle jumps" {
  set_time_limit(4m)
  var world = stage.opening_scene()
  world.sky.turn(2)
  expect film(edit world, 300, (edit _, _) => {}) == Snaps {}
}

test "whatever the viewer does, no ball swells and no beetle jumps" (
  meddlings: [Jolt; 4],
  seed: u8,
) {
  set_time_limit(4m)
  var world = World(200, seed)
  world.run_for(12)
  snaps = film(edit world, 720, (edit night, frame) => {
    if frame % 180 == 0 { meddle(edit night, meddlings[frame / 180]) }
  })

  expect snaps == Snaps {}
}

// A picture that never changed wouldn't snap either.
test "at any frame rate, the picture catches up within a second of a beetle's starting on something" {
  (rate, digs_in) = (each(4, 10, 60, 144), each(false, true))
  var world = World(200, 1), figures = Figures(), began = List.filled(200, 0)
  world.run_for(12)
  for frame in 0..rate * 8 {
    if frame == rate { world.sky.turn(2) }
    activities = world.colony.beetles.map(beetle => beetle.activity)
    if digs_in and frame == rate * 5 { world.dig_in() }
    world.step(1 / F32(rate))
    (eased, exact) = (shoot(edit figures, world), first_frame_of(world))
    for id, beetle in world.colony.beetles {
      if beetle.activity != activities[id] { began[id] = frame }

      // A small beetle may lag again, as it climbs down from a large ball.
      is_climbing_down = beetle.activity == :dancing and beetle.progress() > 0.8
      if frame - began[id] < rate or is_climbing_down { continue }
      if exact.places.get(id) is some(at) { expect (eased.places[id] - at).length() < 0.001 }
      if world.colony.ledger.held[id] is some(ball) {
        expect eased.radii[ball.id] == exact.radii[ball.id]
      }
    }
  }
}

fn first_frame_of(world: World) -> Still {
  var figures = Figures()
  shoot(edit figures, world)
}
