import shading { vec2 }
import ./colony { Census }
import ./dung { Totals }

test "the herd keeps the beetles supplied, and its heaps apart" {
  var world = World(800, 1)
  for _ in 0..18 {
    world.run_for(10)
    heaps = world.colony.heaps
    expect 1 <= heaps.size <= 3
    expect heaps.all(a => heaps.all(b => a.id == b.id or (a.at - b.at).length() > 20))
  }

  expect world.colony.ledger.in_burrows > 20_000
}

test "there's a seedling for each burial of the last minute, just where the ball went down" {
  var world = World(100, 1), burials = List<(F32, Vec2)>()
  for _ in 0..1200 {
    diggers = world.colony.beetles.filter(one => one.activity == :burying and one.must_decide())
    world.step(0.1)
    burials.extend(diggers.map(one => (F32(world.time), one.at)))
  }

  recent = burials.filter(((time, _)) => F32(world.time) - time < 60)
  expect 50 < recent.size < burials.size
  expect world.seedlings.map(seedling => seedling.at) == recent.map(((_, at)) => at)
}

// These figures were recorded, so they change only if what the beetles do is meant to change.
test "the same night under the same sky gives the same tracks, thefts and tally" {
  var world = World(400, 1)
  world.run_for(30)
  world.sky.clouds.puff(vec2(0, 0), 75, 1)
  world.run_for(10)
  world.sky.turn(2)
  world.sky.move_moon(vec2(0, 91))
  for _ in 0..600 { world.step(1.0 / 60) }

  strokes = world.tracks.sheets.flat_map(sheet => sheet.strokes) + world.tracks.newest()
  ends = strokes.sum(stroke => F64(stroke.to.x) + F64(stroke.to.y) * 3)
  expect strokes.size == 2851 and ends.is_near(-13_336.19, 0.01)
  dung = Totals { in_heaps: 23_281, in_balls: 2508, in_burrows: 2289, dropped: 28_078 }
  expect world.colony.census() == Census { dung, rolling: 188, confused: 0, thefts: 29 }
}
