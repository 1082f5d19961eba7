import shading { direction, vec2 }
import ./compass { Kind }
import ./plains { Plains, engraving_of }
import ./world { World }

const blue_kind = Kind.star_follower
const gold_kind = Kind.moon_follower

// The place, kind and weight of each heap that these drops make in a fresh engraving.
fn engraved_heaps_from(drops: [(Vec2, Kind)]) -> List<(Vec2, Kind, Int)> {
  var plains = engraving_of(1)
  for (at, kind) in drops { plains.drop_dung(at, kind) }
  expect plains.heaps_left() == 8 - drops.size
  colony = plains.shown.world.colony
  colony.heaps.map(heap => (heap.at, heap.favored_by, colony.ledger.in_heap(heap.id)))
}

// The place and weight of each heap that these drops make in a night that has none yet.
fn night_heaps_from(drops: [Vec2]) -> List<(Vec2, Int)> {
  var plains = Plains(World(1, 1))
  for at in drops { plains.drop_dung(at, blue_kind) }
  colony = plains.shown.world.colony
  colony.heaps.map(heap => (heap.at, colony.ledger.in_heap(heap.id)))
}

test "dung that's near two heaps joins the older in the night, and the nearer in the engraving" {
  (older, nearer, between) = (vec2(0, 0), vec2(10, 0), vec2(8, 0))
  (before, after) = (night_heaps_from([older, nearer]), night_heaps_from([older, nearer, between]))
  expect after.map(heap => heap.0) == [older, nearer]
  expect after[0].1 >= before[0].1 + 7000 and after[1] == before[1]
  expect engraved_heaps_from([(older, blue_kind), (nearer, gold_kind), (between, blue_kind)])
    == [(older, blue_kind, 8000), (nearer, gold_kind, 16_000)]
}

test "in the night, dung that lands on the edge of a large heap starts one of its own" {
  pile = List.filled(5, vec2(0, 0))
  expect night_heaps_from(pile).map(heap => radius_of(heap.1)) == [12]
  expect night_heaps_from(pile + [vec2(10, 0)]).map(heap => heap.0) == [vec2(0, 0), vec2(10, 0)]
}

// Three drops make a heap whose radius is 10.07.
test "engraved dung that lands on the edge of a large heap joins it, and dung beside it doesn't" {
  var plains = engraving_of(1)
  for _ in 0..3 { plains.drop_dung(vec2(0, 0), :star_follower) }
  plains.drop_dung(vec2(-10.2, 0), :moon_follower)
  plains.drop_dung(vec2(10, 0), :moon_follower)
  colony = plains.shown.world.colony
  expect colony.heaps.map(heap => (heap.favored_by, colony.ledger.in_heap(heap.id)))
    == [(:star_follower, 32_000), (:moon_follower, 8000)]
}

test "dung that's dropped near the grass joins a heap just if it comes down on it" {
  (far, near) = (vec2(77, 0), vec2(79, 0))
  by_grass = (vec2(95, 0), gold_kind)
  expect engraved_heaps_from(List.filled(5, (far, blue_kind)) + [by_grass])
    == [(far, blue_kind, 48_000)]
  expect engraved_heaps_from([(far, blue_kind), by_grass])
    == [(far, blue_kind, 8000), (vec2(87.5, 0), gold_kind, 8000)]
  expect engraved_heaps_from([(near, blue_kind), by_grass]) == [(near, blue_kind, 16_000)]
}

test "engraved dung that lands on two heaps joins the one whose center is nearer" {
  (first, second) = (vec2(0, 0), vec2(10, 0))
  expect engraved_heaps_from([(first, blue_kind), (second, gold_kind), (vec2(6, 6), blue_kind)])
    == [(first, blue_kind, 8000), (second, gold_kind, 16_000)]
}

test "engraved dung joins a small heap within 9 units, and the older of two that are as near" {
  (middle, beside) = (vec2(0, 0), vec2(10, 0))
  expect engraved_heaps_from([(middle, blue_kind), (vec2(8.5, 0), gold_kind)])
    == [(middle, blue_kind, 16_000)]
  expect engraved_heaps_from([(middle, blue_kind), (vec2(9, 0), gold_kind)])
    == [(middle, blue_kind, 8000), (vec2(9, 0), gold_kind, 8000)]
  expect engraved_heaps_from([(middle, blue_kind), (beside, gold_kind), (vec2(5, 0), gold_kind)])
    == [(middle, blue_kind, 16_000), (beside, gold_kind, 8000)]
}

// The drops crowd together on both sides of where the sand ends, and some fall in the last one's
// place, so that heaps grow wide.
test "wherever it's dropped, dung joins the nearest heap that it comes down on, or else starts one" (
  aims: [(u8, i8, Kind, Bool); 8],
  bearing: u8,
) {
  var drops = List<(Vec2, Kind)>(), model = List<(Vec2, Kind, Int)>(), aim = vec2(0, 0)
  for k, (out, across, kind, is_again) in aims {
    if k == 0 or not is_again {
      aim = vec2(F32(70 + Int(out) * 7 % 36), F32(across % 14)).rotate(direction(F32(bearing)))
    }

    drops.push((aim, kind))
    landing = plain.within(aim, 87.5)
    var below: Size? = none, least: F32 = 12
    for index, (at, _, grams) in model {
      distance = (at - landing).length()
      if distance < least and distance < max(9, F32(grams).sqrt() * 0.065) {
        (below, least) = (index, distance)
      }
    }

    if below is some(index) { model[index].2 += 8000 } else { model.push((landing, kind, 8000)) }
  }

  expect engraved_heaps_from(drops) == model
}
