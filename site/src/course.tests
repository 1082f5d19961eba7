// What the sky does to the courses and the tracks of a whole colony. No proof covers these angles.
import math { tau }
import shading { direction, vec2 }
import ./compass { Kind }
import ./dung { BeetleId }
import ./strokes { strokes_of }
import ./world { World }

// Balls are rolling out from heaps all over the plain, under a sky that has kept still.
fn busy_night() -> World {
  var world = World(400, 1)
  for quarter in 0..4 {
    world.drop_in_night(direction(F32(quarter) * tau / 4 + 0.5) * 45)
  }

  world.run_for(24)
  world
}

// Runs for some seconds, and returns the beetles that were rolling all that time.
fn roll(edit world: World, seconds: Int, meddle: fn(edit Sky)) -> List<BeetleId> {
  var rollers = List.filled_by(world.colony.beetles.size, id => BeetleId(id))
  for _ in 0..seconds * 10 {
    rollers.retain(id => world.colony.beetles[id].activity == :rolling)
    meddle(edit world.sky)
    world.step(0.1)
  }

  rollers.filter(id => world.colony.beetles[id].activity == :rolling)
}

fn turn_of(id: BeetleId, before: World, after: World) -> F32 {
  (from, to) = (before.colony.beetles[id].facing, after.colony.beetles[id].facing)
  plain.angle_between(direction(from), direction(to))
}

fn of_kind(world: World, ids: [BeetleId], kind: Kind) -> List<BeetleId> {
  ids.filter(id => world.colony.beetles[id].compass.kind == kind)
}

fn swing_moon(edit sky: Sky, angle: F32) { sky.moon = sky.moon.rotate(direction(angle)) }

test "under a still sky, every ball goes straight, wherever it is" {
  before = busy_night()
  var world = copy before
  rollers = roll(edit world, 8, (edit _) => {})
  expect rollers.size > 100
  for id in rollers {
    was = before.colony.beetles[id]
    expect turn_of(id, before, world).is_near(0, 0.001)
    ahead = was.at + direction(was.facing) * (was.speed() * 8)
    expect (world.colony.beetles[id].at - ahead).length() < 0.01
  }
}

// Each light pulls by its weight. For a blue beetle the stars weigh 1.02 in all and the moon 0.08,
// so a radian of the stars turns it by atan(1.02 sin 1 / (1.02 cos 1 + 0.08)) = 0.937. For a gold
// one they weigh 0.09 and 1, which gives 0.072.
test "a slow turn of the stars bends every blue course, and one of the moon every gold course" {
  (stars, moon, blue, gold): (F32, F32, F32, F32) =
    each((1, 0, 0.937, 0.072), (0, 1, 0.063, 0.928), (-1, -1, -1, -1))
  before = busy_night()
  var world = copy before
  turning = roll(edit world, 5, (edit sky) => {
    sky.turn(stars / 50)
    swing_moon(edit sky, moon / 50)
  })

  rollers = roll(edit world, 2, (edit _) => {}).filter(id => turning.has(id))
  for (kind, turn) in [(Kind.star_follower, blue), (Kind.moon_follower, gold)] {
    expect of_kind(world, rollers, kind).size > 40
    for id in of_kind(world, rollers, kind) {
      expect turn_of(id, before, world).is_near(turn, 0.005)
      expect world.colony.beetles[id].compass.doubt == 0
    }
  }
}

// Follows a ball's track back through the sand, from where it is to where it was at some time.
// Returns how far the track has bent since then.
fn bend_of_track(world: World, id: BeetleId, since: F32) -> F32 {
  strokes = strokes_of(world)
  var at = world.colony.beetles[id].at, way = direction(world.colony.beetles[id].facing)
  var bend: F32 = 0
  loop {
    stroke = strokes.first_where(one => one.to == at and one.from != at) else panic("a gap")
    bend += plain.angle_between(stroke.to - stroke.from, way)
    if stroke.began <= since { return bend }
    (at, way) = (stroke.from, stroke.to - stroke.from)
  }
}

// A spin of 0.2 dies away over 16 seconds, so in 6 it turns the stars by a radian.
test "a flick of the stars curls the blue tracks in the sand, and hardly the gold" {
  way: F32 = each(1, -1)
  var world = busy_night()
  world.sky.coast(0.2 * way)
  rollers = roll(edit world, 6, (edit _) => {})
  expect world.sky.angle.is_near(if way > 0 { 1 } else { tau - 1 }, 0.01)
  (blue, gold) = (of_kind(world, rollers, :star_follower), of_kind(world, rollers, :moon_follower))
  expect blue.size > 40 and gold.size > 40
  for id in blue { expect 0.8 < bend_of_track(world, id, 24) * way < 0.94 }
  for id in gold { expect 0 < bend_of_track(world, id, 24) * way < 0.08 }
}

test "a sudden turn of the stars stops every blue roller, and no gold one" {
  var calm = busy_night(), jolted = busy_night()
  jolted.sky.turn(3)
  (usual, left) = (roll(edit calm, 3, (edit _) => {}), roll(edit jolted, 3, (edit _) => {}))
  expect of_kind(calm, usual, :star_follower).size > 40
  expect left == of_kind(calm, usual, :moon_follower) and left.size > 40
}

test "a cloud over the plain blinds the beetles below it, and no others" {
  center = each(vec2(0, 0), vec2(40, 22), vec2(-22, 40))
  before = busy_night()
  var clear = copy before, clouded = copy before, below = 0, beside = 0
  clouded.sky.clouds.puff(center, 45, 50)
  _ = roll(edit clouded, 1, (edit _) => {})
  for id in roll(edit clear, 1, (edit _) => {}) {
    distance = (before.colony.beetles[id].at - center).length()
    if distance < 33 {
      below += 1
      expect clouded.colony.beetles[id].compass.doubt.is_near(0.35, 0.001)
      expect clouded.portrait(id).seen == compass.darkness
    } else if distance > 58 {
      beside += 1
      expect clouded.portrait(id) == clear.portrait(id)
    }
  }

  expect below > 10 and beside > 10
}

test "a cloud over the moon troubles the gold beetles everywhere, and none of the blue" {
  var world = busy_night()
  world.sky.clouds.puff(world.sky.moon, 20, 50)
  rollers = roll(edit world, 1, (edit _) => {})
  expect rollers.size > 100
  for id in rollers {
    sense = world.colony.beetles[id].compass
    expect sense.doubt.is_near(if sense.kind == :moon_follower { 0.35 } else { 0 }, 0.001)
  }
}
