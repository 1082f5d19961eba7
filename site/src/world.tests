test "the herd keeps the beetles supplied, and its heaps apart" {
  var world = World(800, 1)
  for _ in 0..18 {
    world.run_for(10)
    heaps = world.colony.heaps
    expect 1 <= heaps.size <= 3
    expect heaps.all(a => heaps.all(b => a.id == b.id or (a.at - b.at).length() > 20))
  }

  expect world.colony.ledger.in_burrows > 20_000
}

test "there's a seedling for each burial of the last minute, just where the ball went down" {
  var world = World(100, 1), burials = List<(F32, Vec2)>()
  for _ in 0..1200 {
    diggers = world.colony.beetles.filter(one => one.activity == :burying and one.must_decide())
    world.step(0.1)
    burials.extend(diggers.map(one => (F32(world.time), one.at)))
  }

  recent = burials.filter(((time, _)) => F32(world.time) - time < 60)
  expect 50 < recent.size < burials.size
  expect world.seedlings.map(seedling => seedling.at) == recent.map(((_, at)) => at)
}
