import shading { vec2 }
import ./beetle { Activity }
import ./meddling { Jolt, meddle_with_sky }

pub const heap_place = vec2(20, -10)

fn fed_colony(count: Size, grams: Grams) -> Colony {
  var colony = Colony(count, 1)
  colony.land_dung(heap_place, grams, :star_follower, :night)
  colony
}

// Returns all the burials in that time.
fn run(edit colony: Colony, night_sky: Sky, seconds: Int) -> List<Burial> {
  var burials = List<Burial>()
  for _ in 0..seconds * 10 {
    colony.step(night_sky, 0.1)
    burials.extend(colony.burials)
  }

  burials
}

test "with no dung, the beetles stay underground" {
  var colony = Colony(20, 1)
  expect run(edit colony, Sky(), 30).is_empty()
  expect colony.beetles.all(one => one.activity == :resting)
}

test "a heap is carried off in all directions, and buried to the last gram" {
  var colony = fed_colony(60, 500)
  burials = run(edit colony, Sky(), 120)
  expect colony.heaps.is_empty() and burials.sum(burial => burial.grams) == 500

  // Only a thief, which soon tires, may end up near the heap.
  expect burials.count(burial => (burial.at - heap_place).length() <= 15) <= colony.thefts
  for quarter in 0..4 {
    way = direction(F32(quarter) * tau / 4)
    expect burials.count(burial => (burial.at - heap_place).dot(way) > 15) > 4
  }
}

test "dung that falls on a heap joins it, and dung beyond the horizon lands on the sand" {
  var colony = fed_colony(0, 500)
  colony.land_dung(heap_place + vec2(3, 3), 200, :moon_follower, :night)
  colony.land_dung(vec2(0, 400), 50, :moon_follower, :night)
  expect colony.heaps.map(heap => colony.ledger.in_heap(heap.id)) == [700, 50]
  expect colony.heaps[1].at == vec2(0, 87.5)
}

test "among several heaps, dung lands on the one below it, and a ball comes from the one beside it" {
  var colony = Colony(100, each(0..3))
  places = [vec2(-40, 0), vec2(0, 30), vec2(20, 30)]
  for k, place in places[..] + places {
    colony.land_dung(place, 100 + k * 20, :star_follower, :night)
  }

  expect colony.heaps.map(heap => colony.ledger.in_heap(heap.id)) == [260, 300, 340]

  night_sky = Sky()
  for _ in 0..900 {
    before = copy colony
    colony.step(night_sky, 0.1)
    for heap in before.heaps {
      var taken = 0
      for id, one in before.beetles {
        ball = colony.ledger.held[id] else continue
        is_new = ball.id >= before.ledger.balls_made
        if is_new and (one.at - heap.at).length() < 2 { taken += ball.grams }
      }

      expect colony.ledger.in_heap(heap.id) == before.ledger.in_heap(heap.id) - taken
    }
  }

  expect colony.heaps.is_empty()
}

test "no ball is rolled off the sand" {
  var colony = Colony(40, 1)
  colony.land_dung(vec2(85, 0), 400, :moon_follower, :night)
  expect run(edit colony, Sky(), 90).all(burial => burial.at.length() < 97)
}

test "when clouds come over, beetles stop to dance on their balls" {
  var clear = fed_colony(100, 2000)
  _ = run(edit clear, Sky(), 25)
  var clouded = copy clear, overcast = Sky()
  overcast.clouds.puff(vec2(0, 0), 300, 1)
  _ = run(edit clear, Sky(), 4)
  _ = run(edit clouded, overcast, 4)
  expect dancers(clouded) > dancers(clear) + 15
}

test "a beetle that strays under a cloud finds its old course as it dances, once the sky clears" {
  var colony = fed_colony(1, 10), overcast = Sky()
  clear = Sky()
  overcast.clouds.puff(vec2(0, 0), 300, 1)
  while colony.beetles[0].activity != :rolling { colony.step(clear, 0.1) }
  first_course = direction(colony.beetles[0].facing)
  while colony.beetles[0].activity == :rolling { colony.step(overcast, 0.1) }
  expect colony.census().confused == 1 and colony.census().rolling == 0
  expect direction(colony.beetles[0].facing).dot(first_course) < 0.95
  _ = run(edit colony, clear, 4)
  expect colony.census().confused == 0 and colony.census().rolling == 1
  expect direction(colony.beetles[0].facing).dot(first_course) > 0.9999
}

test "a beetle that gets confused while it's still shaping its ball climbs onto it" {
  var colony = fed_colony(1, 10), overcast = Sky()
  overcast.clouds.puff(vec2(0, 0), 300, 1)
  colony.beetles[0].patience = 0.5
  while colony.beetles[0].activity != :shaping { colony.step(overcast, 0.1) }
  while not colony.beetles[0].is_confused() { colony.step(overcast, 0.1) }
  colony.step(overcast, 0.1)
  expect colony.beetles[0].activity == :dancing and colony.census().confused == 1
}

test "between sniffs, a beetle in flight holds its course by the sky" {
  angle: F32 = each(0, 0.2)
  var colony = fed_colony(1, 10), night_sky = Sky()
  colony.beetles[0].at = vec2(-60, 50)
  while colony.beetles[0].duration != 0.7 { colony.step(night_sky, 0.1) }
  chosen = direction(colony.beetles[0].facing)
  night_sky.turn(angle)
  night_sky.moon = night_sky.moon.rotate(direction(angle))
  for _ in 0..5 { colony.step(night_sky, 0.1) }

  // Each glance makes up three tenths of what's left, and 1 - 0.7^5 is 0.832.
  expect plain.angle_between(chosen, direction(colony.beetles[0].facing))
    .is_near(angle * 0.832, 0.001)
}

// The proof of steering leaves out how a course is chosen, so this covers that.
test "a colony that's moved aside, heaps and all, makes just the same choices" {
  shift = each(vec2(20, 0), vec2(0, -20))
  var colony = Colony(100, 1)
  colony.land_dung(vec2(0, 0), 3000, :star_follower, :night)
  for edit one in colony.beetles { one.at *= 0.4 }  // This keeps them all clear of the grass.
  night_sky = Sky()
  for _ in 0..450 {
    var moved = copy colony
    for edit one in moved.beetles { one.at += shift }
    for edit heap in moved.heaps { heap.at += shift }
    colony.step(night_sky, 0.1)
    moved.step(night_sky, 0.1)
    for id, here in colony.beetles {
      there = moved.beetles[id]
      expect there.activity == here.activity and there.stamina == here.stamina
      expect there.duration.is_near(here.duration, 0.001)
      expect (direction(there.facing) - direction(here.facing)).length() < 0.001
      expect (there.at - shift - here.at).length() < 0.001
    }
  }

  expect colony.thefts > 0 and colony.ledger.in_burrows > 0
}

test "under a still sky, a beetle keeps one course from the heap to its burrow" {
  var colony = Colony(1, each(0..8))
  colony.land_dung(heap_place, 3, :star_follower, :night)
  night_sky = Sky()
  while colony.beetles[0].activity != :shaping { colony.step(night_sky, 0.1) }
  (start, way) = (colony.beetles[0].at, direction(colony.beetles[0].facing))
  [burial] = run(edit colony, night_sky, 60) else panic("it should bury one ball")
  expect way.dot(burial.at - start) > 15 and way.cross(burial.at - start).is_near(0, 0.01)
}

test "under a still sky, no ball ever turns back toward its heap, whoever has it" {
  var colony = Colony(300, each(0..4)), made_at = Map<Int, Vec2>(), farthest = Map<Int, F32>()
  colony.land_dung(heap_place, 9000, :star_follower, :night)
  night_sky = Sky()
  for _ in 0..600 {
    colony.step(night_sky, 0.1)
    for id, one in colony.beetles {
      ball = colony.ledger.held[id] else continue
      distance = (one.at - made_at.get_or_insert(ball.id, one.at)).length()
      expect distance >= farthest.get_or_insert(ball.id, 0)
      farthest[ball.id] = distance
    }
  }

  expect colony.thefts > 10
}

test "a thief smells a dancer only from nearby" {
  distance: F32 = each(21, 23)
  var colony = thief_at_ball(:dancing), noticed = 0
  colony.beetles[1].at += vec2(distance, 0)
  for _ in 0..20 {
    if colony.notice_dancer(1) == 0 { noticed += 1 }
  }

  expect (noticed > 0) == (distance == 21)
}

// Each beetle has a ball, is busy as given with that much strength left, and is farther from the
// heap's place than the one before.
pub fn in_a_row(owners_are: [(Activity, F32)]) -> Colony {
  var colony = fed_colony(owners_are.size, 500)
  for id, (activity, stamina) in owners_are {
    _ = colony.ledger.shape_ball(id, colony.heaps[0].id, 12)
    colony.beetles[id].begin(activity, 5)
    (colony.beetles[id].at, colony.beetles[id].stamina) =
      (heap_place + vec2(F32(id) * 5 + 2, 0), stamina)
  }

  colony
}

fn dancers(colony: Colony) -> Int { colony.beetles.count(one => one.activity == :dancing) }

// A beetle has a ball in the ledger just when it acts as if it had, and fighters come in pairs.
fn expect_in_order(colony: Colony) {
  for id, one in colony.beetles {
    acts_as_owner = one.activity is :shaping | :dancing | :rolling | :burying | :defending
    expect acts_as_owner == (colony.ledger.held[id] is not none)
    if one.activity is :attacking(owner) { expect colony.beetles[owner].activity == :defending }
    if one.activity == :defending {
      expect colony.beetles.count(other => other.activity == :attacking(id)) == 1
    }
  }
}

test "in a crowd, each fight leaves one dancing and one on its back" {
  var colony = fed_colony(300, 9000), overcast = Sky(), kept = 0, lost = 0
  for _ in 0..600 {
    overcast.clouds.puff(heap_place, 20, 1)
    before = colony.beetles.map(one => one.activity)
    colony.step(overcast, 0.1)
    expect_in_order(colony)
    for id, one in colony.beetles {
      if before[id] is :attacking(owner) and one.activity != before[id] {
        expect (one.activity == :tumbling) != (colony.beetles[owner].activity == :tumbling)
        if one.activity == :tumbling { kept += 1 } else { lost += 1 }
      }
    }
  }

  expect kept > 10 and lost > 10 and colony.thefts == lost
}

// Beetle 0 has a ball of 12 g, and beetle 1 has just flown up to it.
fn thief_at_ball(owner_is: Activity, seed: Int = 1) -> Colony {
  var colony = Colony(2, seed)
  colony.land_dung(heap_place, 12, :star_follower, :night)
  _ = colony.ledger.shape_ball(0, colony.heaps[0].id, 12)
  colony.beetles[0].begin(owner_is, 1)
  colony.beetles[1].at = colony.beetles[0].at
  colony.beetles[1].begin(:seeking(:ball_of(0)), 0)
  colony
}

test "a thief that's within reach attacks a dancer, and gives up on a ball that's rolling" {
  for activity in [Activity.dancing, :rolling] {
    var colony = thief_at_ball(activity)
    colony.sniff_for_ball(1, 0)
    expect (colony.beetles[1].activity == :attacking(0)) == (activity == :dancing)
  }
}

// The odds go by weight, which is the cube of size: 1.4 to 0.7 is 8 to 1, and 1.26 to 1 is 2 to 1.
test "the heavier beetle usually wins a fight, whether it's the thief or the defender" {
  (thief, defender, share): (F32, F32, F64) = each(
    (1.4, 0.7, 8.0 / 9),
    (1.26, 1, 2.0 / 3),
    (1, 1, 0.5),
    (1, 1.26, 1.0 / 3),
    (0.7, 1.4, 1.0 / 9),
  )
  night_sky = Sky()
  var stolen = 0
  for seed in 0..1000 {
    var colony = thief_at_ball(:dancing, seed: seed)
    (colony.beetles[0].size, colony.beetles[1].size) = (defender, thief)
    _ = run(edit colony, night_sky, 4)
    if colony.ledger.held[1] is not none { stolen += 1 }
  }

  // This is about three standard errors.
  expect (F64(stolen) / 1000).is_near(share, 0.05)
}

test "the winner of a fight rolls the ball off and buries it, and the loser buries nothing" {
  var colony = thief_at_ball(:dancing, seed: each(0..8)), diggers = Set<Int>()
  for edit one in colony.beetles { one.at = heap_place }
  colony.beetles[0].stamina = 8
  night_sky = Sky()
  for _ in 0..300 {
    colony.step(night_sky, 0.1)
    for id, one in colony.beetles {
      if one.activity == :burying { diggers.add(id) }
    }
  }

  winner = colony.thefts  // The thief is beetle 1.
  expect diggers == Set.of([winner]) and colony.ledger.in_burrows == 12
  expect (colony.beetles[winner].at - heap_place).length() > 8
}

test "a thief makes off away from the heap, and not back into its crowd" {
  var colony = thief_at_ball(:dancing)
  for edit one in colony.beetles { one.at = heap_place + vec2(15, 0) }
  colony.beetles[0].size = 0.01
  [burial] = run(edit colony, Sky(), 30) else panic("it should bury one ball")
  expect colony.thefts == 1 and (burial.at - heap_place).length() > 20
}

test "a defender keeps its memory through a fight, however the frames fall" {
  // After a very short frame, both fighters' time runs out in the same step.
  first_frame: F32 = each(0.1, 0.001)
  var colony = thief_at_ball(:dancing), turned = Sky()
  colony.beetles[0].take_bearing(Sky().view(), 1)
  memory = colony.beetles[0].compass.remembered
  turned.turn(2)
  colony.step(turned, first_frame)
  expect colony.beetles[0].activity == :defending
  while colony.beetles[0].activity == :defending { colony.step(turned, 0.1) }
  expect colony.beetles[0].compass.remembered == memory
}

test "digging in ends a fight, and the defender buries the ball, however small it is" {
  var colony = thief_at_ball(:dancing)
  (colony.beetles[0].size, colony.beetles[1].size) = (0.01, 1.4)
  colony.step(Sky(), 0.1)
  place = colony.beetles[0].at
  expect colony.beetles.map(one => one.activity) == [:defending, :attacking(0)]
  colony.dig_in()
  expect colony.beetles.map(one => one.activity) == [:burying, :tumbling]
  expect run(edit colony, Sky(), 3) == [Burial { at: place, grams: 12 }] and colony.thefts == 0
}

test "a thief that's swooping on a ball flies on as it's dug in, and then gives up" {
  var colony = thief_at_ball(:dancing)
  thief = colony.beetles[1]
  colony.dig_in()
  expect colony.beetles[1] == thief
  expect run(edit colony, Sky(), 3).size == 1 and colony.thefts == 0
}

test "digging in takes two and a half seconds, and doesn't start over" {
  var colony = in_a_row([(each(Activity.shaping, :dancing, :rolling), 20)])
  colony.dig_in()
  _ = run(edit colony, Sky(), 1)
  colony.dig_in()
  for _ in 0..14 { colony.step(Sky(), 0.1) }
  expect colony.ledger.in_burrows == 0
  for _ in 0..3 { colony.step(Sky(), 0.1) }
  expect colony.ledger.in_burrows == 12
}

test "more balls are stolen under a sky that keeps the beetles confused" {
  var calm = fed_colony(300, 9000), dizzy = fed_colony(300, 9000), jerked = Sky()
  _ = run(edit calm, Sky(), 60)
  for _ in 0..15 {
    jerked.turn(3)
    jerked.moon = -jerked.moon
    _ = run(edit dizzy, jerked, 4)
  }

  expect dizzy.thefts > calm.thefts * 2 > 0
}

test "whatever the viewer does, every gram is accounted for, and no beetle leaves the plain" (
  meddlings: [Jolt; 8],
  seed: u8,
) {
  set_time_limit(4m)
  var colony = Colony(20, seed), night_sky = Sky(), dropped = 100, buried = 0
  colony.land_dung(heap_place, dropped, :star_follower, :night)
  for meddling in meddlings {
    match meddling {
      :drop(x, y, _, weight) => {
        colony.land_dung(vec2(F32(x), F32(y)), Int(weight) + 1, :moon_follower, :night)
        dropped += Int(weight) + 1
      }
      :dig_in => colony.dig_in()
      else => meddle_with_sky(edit night_sky, meddling, cloud_radius: 60)
    }

    buried += run(edit colony, night_sky, 7).sum(burial => burial.grams)
    in_heaps = colony.heaps.sum(heap => colony.ledger.in_heap(heap.id))
    expect in_heaps + colony.ledger.totals().in_balls + buried == dropped
    expect colony.beetles.all(one => one.at.length() < 100.01)
    expect_in_order(colony)
  }
}
