import shading { vec2 }

const heap_place = vec2(20, -10)

fn fed_colony(count: Size, grams: Grams) -> Colony {
  var colony = Colony(count, 1)
  colony.drop_dung(heap_place, grams, :star_follower)
  colony
}

// Returns all the burials in that time.
fn run(edit colony: Colony, night_sky: Sky, seconds: Int) -> List<Burial> {
  var burials = List<Burial>()
  for _ in 0..seconds * 10 {
    colony.step(night_sky, 0.1)
    burials.extend(colony.burials)
  }

  burials
}

test "with no dung, the beetles stay underground" {
  var colony = Colony(20, 1)
  expect run(edit colony, Sky(), 30).is_empty()
  expect colony.beetles.all(one => one.activity == :resting)
}

test "a heap is carried off in all directions, and buried to the last gram" {
  var colony = fed_colony(60, 500)
  burials = run(edit colony, Sky(), 120)
  expect colony.heaps.is_empty() and burials.sum(burial => burial.grams) == 500
  expect burials.all(burial => (burial.at - heap_place).length() > 15)
  for quarter in 0..4 {
    way = direction(F32(quarter) * tau / 4)
    expect burials.count(burial => (burial.at - heap_place).dot(way) > 15) > 4
  }
}

test "dung that falls on a heap joins it, and dung beyond the horizon lands on the sand" {
  var colony = fed_colony(0, 500)
  colony.drop_dung(heap_place + vec2(3, 3), 200, :moon_follower)
  colony.drop_dung(vec2(0, 400), 50, :moon_follower)
  expect colony.heaps.map(heap => colony.ledger.in_heap(heap.id)) == [700, 50]
  expect colony.heaps[1].at == vec2(0, 87.5)
}

test "no ball is rolled off the sand" {
  var colony = Colony(40, 1)
  colony.drop_dung(vec2(85, 0), 400, :moon_follower)
  expect run(edit colony, Sky(), 90).all(burial => burial.at.length() < 97)
}

test "when clouds come over, beetles stop to dance on their balls" {
  var clear = fed_colony(100, 2000)
  _ = run(edit clear, Sky(), 25)
  var clouded = copy clear, overcast = Sky()
  overcast.clouds.puff(vec2(0, 0), 300, 1)
  _ = run(edit clear, Sky(), 4)
  _ = run(edit clouded, overcast, 4)
  expect dancers(clouded) > dancers(clear) + 15
}

fn dancers(colony: Colony) -> Int { colony.beetles.count(one => one.activity == :dancing) }
