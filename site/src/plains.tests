import shading { direction, vec2 }
import ./beetle { Activity }
import ./dung { Totals }
import ./meddling { Touch, meddle }
import ./strokes { strokes_of }

pub fn engraving_of(beetle_count: Size) -> Plains {
  var plains = Plains(World(beetle_count, 1))
  plains.switch()
  plains
}

// Waits for this many seconds, and returns the kind of each beetle that buried a ball meanwhile.
fn buriers(edit world: World, seconds: Int) -> List<Kind> {
  var kinds = List<Kind>()
  for _ in 0..seconds * 10 {
    diggers = world.colony.beetles.filter(one => one.activity == :burying and one.must_decide())
    kinds.extend(diggers.map(one => one.compass.kind))
    world.step(0.1)
  }

  kinds
}

// This leaves out only the random numbers to come, which can't be compared.
fn are_alike(a: World, b: World) -> Bool {
  (a.time, a.sky, a.weather, a.tracks, a.seedlings)
      == (b.time, b.sky, b.weather, b.tracks, b.seedlings)
    and (a.colony.beetles, a.colony.heaps) == (b.colony.beetles, b.colony.heaps)
    and (a.colony.ledger, a.colony.thefts) == (b.colony.ledger, b.colony.thefts)
}

fn all_buried(grams: Int) -> Totals {
  Totals { in_heaps: 0, in_balls: 0, in_burrows: grams, dropped: grams }
}

test "a blue heap makes a blue sunburst, a gold one adds a gold, and Undo takes that away" {
  set_time_limit(8m)
  var plains = engraving_of(2400)
  plains.drop_dung(vec2(0, 0), :star_follower)
  first = buriers(edit plains.shown.world, 120)
  blue = copy plains.shown.world
  expect blue.colony.ledger.totals() == all_buried(8000) and plains.heaps_left() == 7
  expect first.count(kind => kind == :star_follower) * 4 > first.size * 3
  expect blue.seedlings.size == first.size == blue.colony.ledger.balls_made

  // Each long stroke lies on a line that passes through the heap.
  rays = strokes_of(blue).filter(one => (one.to - one.from).length() > 5)
  expect rays.size >= first.size
  expect rays.all(one => (one.to - one.from).normalize_or_zero().cross(one.from).abs() < 3)

  plains.drop_dung(vec2(50, 0), :moon_follower)
  second = buriers(edit plains.shown.world, 120)
  expect second.count(kind => kind == :moon_follower) * 4 > second.size * 3
  expect plains.shown.world.colony.ledger.totals() == all_buried(16_000)
  expect strokes_of(plains.shown.world)[..strokes_of(blue).size] == strokes_of(blue)
  plains.undo()
  expect are_alike(plains.shown.world, blue) and plains.heaps_left() == 7
}

test "dung that lands on a heap joins it and leaves its kind, and the ninth drop does nothing" {
  var plains = engraving_of(1)
  plains.drop_dung(vec2(0, 0), :star_follower)
  for k in 0..8 { plains.drop_dung(vec2(F32(k), 0), :moon_follower) }
  expect plains.shown.world.colony.heaps.map(heap => heap.favored_by) == [:star_follower]
  for left in 0..=8 {
    expect plains.heaps_left() == left and plains.can_undo() == (left < 8)
    expect plains.shown.world.colony.ledger.totals().in_heaps == 64_000 - left * 8000
    plains.undo()
  }

  expect are_alike(plains.shown.world, engraving_of(1).shown.world)
}

fn places_of_balls(world: World) -> List<Vec2> {
  world.colony.beetles
    .filter(one => one.activity is :shaping | :dancing | :rolling | :burying | :defending)
    .map(one => one.at)
}

fn has_seedling_at(world: World, at: Vec2) -> Bool { world.seedlings.any(one => one.at == at) }

fn length_of_tracks(world: World) -> F64 {
  strokes_of(world).sum(one => F64((one.to - one.from).length()))
}

// How far from the middle the farthest track or seedling is.
fn reach(world: World) -> F32 {
  marks = strokes_of(world).flat_map(one => [one.from, one.to]) + world.seedlings.map(one => one.at)
  marks.map(at => at.length()).max() else panic("nothing is engraved")
}

fn heap_after(seconds: Int) -> Plains {
  var plains = engraving_of(2400)
  plains.drop_dung(vec2(0, 0), :star_follower)
  plains.shown.world.run_for(seconds)
  plains
}

test "a sunburst that's dug in stops where it is, and one that isn't goes on" {
  set_time_limit(8m)
  var plains = heap_after(25)
  var left_alone = copy plains.shown.world
  balls = places_of_balls(left_alone)
  expect left_alone.colony.heaps.is_empty() and balls.size > 700
  expect balls.all(at => at.length() < 55)

  plains.dig_in()
  plains.shown.world.run_for(3)
  expect plains.shown.world.colony.ledger.totals() == all_buried(8000) and plains.heaps_left() == 7
  expect balls.all(at => has_seedling_at(plains.shown.world, at))
  plains.shown.world.run_for(30)
  expect length_of_tracks(plains.shown.world).is_near(length_of_tracks(left_alone), 0.001)
  expect reach(plains.shown.world) < 55

  left_alone.run_for(60)
  expect left_alone.colony.ledger.totals() == all_buried(8000) and reach(left_alone) > 75
}

test "digging in leaves the heap, and balls that are shaped afterward are rolled away" {
  set_time_limit(8m)
  var plains = heap_after(3)
  balls = places_of_balls(plains.shown.world)
  plains.dig_in()
  plains.shown.world.run_for(3)
  expect 0 < balls.size == plains.shown.world.seedlings.size
  expect balls.all(at => at.length() < 6 and has_seedling_at(plains.shown.world, at))
  expect plains.shown.world.colony.heaps.size == 1
  plains.shown.world.run_for(117)
  expect plains.shown.world.colony.ledger.totals() == all_buried(8000)
  expect reach(plains.shown.world) > 70
}

// The heap is by the grass, and the sky makes for dances and fights.
test "whenever it's pressed, Dig in buries each ball that's out in its place within three seconds" {
  set_time_limit(4m)
  rate = each(10, 60, 144)
  var plains = engraving_of(200), caught = Set<Text>()
  plains.drop_dung(vec2(80, 0), :star_follower)
  for _ in 0..20 {
    plains.shown.world.sky.turn(0.8)
    plains.shown.world.run_for(3)
    var dug = copy plains
    dug.dig_in()
    for _ in 0..rate * 3 { dug.step(1 / F32(rate)) }
    (before, after) = (plains.shown.world, dug.shown.world)
    sown = after.seedlings[before.seedlings.size..].map(one => (one.at.x, one.at.y))
    expect sown.sorted() == places_of_balls(before).map(at => (at.x, at.y)).sorted()
    expect after.colony.ledger.in_burrows
      == before.colony.ledger.in_burrows + before.colony.ledger.totals().in_balls
    for one in before.colony.beetles { caught.add("{one.activity}") }
  }

  expect [Activity.shaping, :dancing, :rolling, :burying, :defending].all(
    one => caught.has("{one}")
  )
}

type Move = touch(Touch) | switch | undo

// This is the model's own way to do it, without a `Plains`.
fn replay(edit world: World, touch: Touch) {
  if world.is_engraving or touch != :dig_in { meddle(edit world, touch) }
  world.run_for(1)
}

// The model keeps no earlier moments. It lists what was done to each plain, strikes out what's
// undone, and in the end does the rest to a new world.
test "each plain is as if nothing had been done but what was done to it, and not undone" (
  moves: [Move; 24],
) {
  set_time_limit(4m)
  var plains = Plains(World(40, 1)), is_engraving = false
  var to_night = List<Touch>(), to_engraving = List<Touch>()
  for move in [Move.switch, :touch(:drop(0, 0, :star_follower, 0)), :touch(:wait)][..] + moves {
    match move {
      :switch => {
        plains.switch()
        is_engraving = not is_engraving
      }
      :undo => {
        plains.undo()
        if is_engraving and to_engraving.find_last_where(done => done is :drop(..)) is some(k) {
          to_engraving.truncate(k)
        }
      }
      :touch(touch) => {
        if touch is :drop(x, y, kind, _) {
          plains.drop_dung(vec2(F32(x), F32(y)), kind)
          if is_engraving and to_engraving.count(done => done is :drop(..)) == 8 { continue }
        } else if touch == :dig_in {
          plains.dig_in()
        } else {
          meddle(edit plains.shown.world, touch)
        }

        plains.shown.world.run_for(1)
        if is_engraving { to_engraving.push(touch) } else { to_night.push(touch) }
      }
    }
  }

  var night = World(40, 1), engraving = World(40, 2, is_engraving: true)
  for touch in to_night { replay(edit night, touch) }
  for touch in to_engraving { replay(edit engraving, touch) }
  if is_engraving { plains.switch() }
  expect are_alike(plains.shown.world, night) and are_alike(plains.hidden.world, engraving)
  expect plains.heaps_left() == 8 - to_engraving.count(done => done is :drop(..))
}
