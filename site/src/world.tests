import shading { vec2 }
import ./colony { Census }
import ./dung { Totals }
import ./strokes { strokes_of }

test "the herd keeps the beetles supplied, and its heaps apart" {
  var world = World(800, 1)
  for _ in 0..18 {
    world.run_for(10)
    heaps = world.colony.heaps
    expect 1 <= heaps.size <= 3
    expect heaps.all(a => heaps.all(b => a.id == b.id or (a.at - b.at).length() > 20))
  }

  expect world.colony.ledger.in_burrows > 20_000
}

test "there's a seedling for each burial of the last minute, just where the ball went down" {
  var world = World(100, 1), burials = List<(F32, Vec2)>()
  for _ in 0..1200 {
    diggers = world.colony.beetles.filter(one => one.activity == :burying and one.must_decide())
    world.step(0.1)
    burials.extend(diggers.map(one => (F32(world.time), one.at)))
  }

  recent = burials.filter(((time, _)) => F32(world.time) - time < 60)
  expect 50 < recent.size < burials.size
  expect world.seedlings.map(seedling => seedling.at) == recent.map(((_, at)) => at)
}

// These figures were recorded, so they change only if what the beetles do is meant to change.
test "the same night under the same sky gives the same tracks, thefts and tally" {
  var world = World(400, 1)
  world.run_for(30)
  world.sky.clouds.puff(vec2(0, 0), 75, 1)
  world.run_for(10)
  world.sky.turn(2)
  world.sky.move_moon(vec2(0, 91))
  for _ in 0..600 { world.step(1.0 / 60) }

  strokes = strokes_of(world)
  ends = strokes.sum(stroke => F64(stroke.to.x) + F64(stroke.to.y) * 3)
  expect strokes.size == 2851 and ends.is_near(-13_336.19, 0.01)
  dung = Totals { in_heaps: 23_281, in_balls: 2508, in_burrows: 2289, dropped: 28_078 }
  expect world.colony.census() == Census { dung, rolling: 188, confused: 0, thefts: 29 }
}

test "an engraving that's left alone stays bare, under a still and clear sky" {
  var world = World(100, 1, is_engraving: true)
  world.run_for(180)
  expect world.colony.ledger.dropped == 0 and world.colony.beetles.all(one => one.sunk == 1)
  expect strokes_of(world).is_empty() and world.seedlings.is_empty()
  expect world.sky.angle == 0 and world.sky.moon == Sky().moon
  expect world.sky.clouds.vapor.all(vapor => vapor == 0)
}

// A spin of 0.1 turns the stars by 1.6 in all.
test "in an engraving a spin dies away, and a cloud drifts and clears" {
  var world = World(0, 1, is_engraving: true)
  world.sky.coast(0.1)
  world.sky.clouds.puff(vec2(0, 0), 20, 1)
  world.run_for(10)
  expect world.sky.clouds.clearness(vec2(22, -5)) < 0.5
  expect world.sky.clouds.clearness(vec2(0, 0)) == 1
  world.run_for(150)
  expect world.sky.angle.is_near(1.6, 0.01) and world.sky.clouds.vapor.all(vapor => vapor == 0)
}

test "an engraving keeps every stroke and seedling, long after the night's would have gone" {
  set_time_limit(2m)
  var world = World(200, 1, is_engraving: true)
  world.drop_in_engraving(vec2(0, 0), 1500, :star_follower)
  world.run_for(10)
  world.sky.coast(0.5)
  world.run_for(140)
  (strokes, sown) = (strokes_of(world), world.seedlings)
  expect world.colony.ledger.in_burrows == 1500 and not world.tracks.sheets.is_empty()
  expect sown.size == world.colony.ledger.balls_made
  world.run_for(100)
  expect strokes_of(world) == strokes and world.seedlings == sown
}

// These figures were recorded before there was a way to dig in, which mustn't change them.
test "the same engraving under the same sky gives the same tracks, seedlings and tally" {
  var world = World(400, 2, is_engraving: true)
  world.drop_in_engraving(vec2(0, 0), 8000, :star_follower)
  world.run_for(20)
  world.drop_in_engraving(vec2(80, 0), 8000, :moon_follower)
  world.sky.clouds.puff(vec2(0, 0), 75, 1)
  world.run_for(30)
  world.sky.coast(0.2)
  for _ in 0..600 { world.step(1.0 / 60) }

  strokes = strokes_of(world)
  ends = strokes.sum(stroke => F64(stroke.to.x) + F64(stroke.to.y) * 3)
  sown = world.seedlings.sum(seedling => F64(seedling.at.x) + F64(seedling.at.y) * 3)
  expect strokes.size == 5372 and ends.is_near(43_639.16, 0.01)
  expect world.seedlings.size == 366 and sown.is_near(7229.28, 0.01)
  dung = Totals { in_heaps: 9924, in_balls: 2831, in_burrows: 3245, dropped: 16_000 }
  expect world.colony.census() == Census { dung, rolling: 199, confused: 0, thefts: 62 }
}
