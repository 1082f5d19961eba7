test "the herd keeps the beetles supplied, and its heaps apart" {
  var world = World(800, 1)
  for _ in 0..18 {
    world.run_for(10)
    heaps = world.colony.heaps
    expect 1 <= heaps.size <= 3
    expect heaps.all(a => heaps.all(b => a.id == b.id or (a.at - b.at).length() > 20))
  }

  expect world.colony.ledger.in_burrows > 20_000
}
