// Everything that changes with time. None of it is on the GPU, so it outlives the loss of one.
import shading { Vec2 }
import ./beetle { Beetle }
import ./colony { Colony }
import ./compass { Kind, View, darkness }
import ./course { all_steer_by }
import ./dung { Ball, BeetleId, Grams }
import ./heaps { Heap, radius_of }
import ./herd { Herd }
import ./owners
import ./plain
import ./seedlings { Seedling, clear_withered, sow }
import ./sky { Sky }
import ./tracks { Tracks }
import ./weather { Weather }

// In an engraving the herd drops nothing, the sky has no moods, and nothing fades.
pub type World {
  pub sky: Sky,
  pub readonly colony: Colony,
  pub readonly tracks: Tracks,
  pub readonly seedlings: List<Seedling> = [],
  pub weather: Weather = Weather(48),
  herd: Herd,
  pub readonly time: F64 = 0,
  pub readonly is_engraving: Bool,
}

pub fn World.new(beetle_count: Size, seed: Int, is_engraving: Bool = false) -> World {
  World {
    sky: Sky(),
    colony: Colony(beetle_count, seed),
    tracks: Tracks(beetle_count),
    herd: Herd(seed),
    is_engraving,
  }
}

// With a step any longer than this, the beetles would oversteer.
pub const longest_step: F32 = 0.1

pub fn World.step(edit self, seconds: F32) {
  // The beetles steer by the sky that's about to be drawn, and nothing else here moves them.
  claim all_steer_by(@sky, old @colony.beetles, @colony.beetles, seconds)

  // Until its time is up, a beetle that's digging goes on doing so, just where it is.
  claim every id, digger in old @colony.beetles {
    course.digs_on(digger, @colony.beetles[id], seconds)
  }

  // A seedling comes up wherever a ball is buried.
  claim every burrow in owners.burrows(old @colony.beetles) {
    any seedling in @seedlings {
      identical(seedling.at, burrow) and identical(seedling.sown, F32(@time))
    }
  }

  // An engraving gets no dung, and loses no track or seedling. Its sky only coasts and drifts.
  claim @is_engraving == old @is_engraving
  claim if @is_engraving { @colony.ledger.dropped == old @colony.ledger.dropped }
  claim if @is_engraving { @keeps_marks(old self) }
  claim if @is_engraving { identical(@sky, left_alone(old @sky, seconds)) }

  @time += seconds
  if not @is_engraving {
    @weather.step(edit @sky, seconds)
    @herd.step(edit @colony, seconds)
    @tracks.clear_faded(F32(@time))
    clear_withered(edit @seedlings, F32(@time))
  }

  @sky.step(seconds)
  @colony.step(@sky, seconds)
  @tracks.follow(@colony.beetles, F32(@time))
  sow(edit @seedlings, @colony.burials, F32(@time))
}

pub spec fn World.keeps_marks(self, earlier: World) -> Bool {
  @tracks.keeps(earlier.tracks)
    and @seedlings.size >= earlier.seedlings.size
    and identical(@seedlings[..earlier.seedlings.size], earlier.seedlings[..])
}

spec fn left_alone(before: Sky, seconds: F32) -> Sky {
  var after = before
  after.step(seconds)
  after
}

pub fn World.run_for(edit self, seconds: Int) {
  for _ in 0..seconds * 10 { @step(0.1) }
}

// The herd chooses its weight and kind.
pub fn World.drop_in_night(edit self, at: Vec2) {
  claim identical(@colony.beetles, old @colony.beetles)

  @herd.drop_at(edit @colony, at)
}

pub fn World.drop_in_engraving(edit self, at: Vec2, grams: Grams, favored_by: Kind) {
  claim identical(self, World { ..old self, colony: @colony })
  claim identical(@colony.beetles, old @colony.beetles)
  claim @colony.ledger.dropped == old @colony.ledger.dropped + grams

  // Dung that comes down on a heap joins one that it's on, and any other starts a heap right there.
  // The README's 87.5 is written out, so that a slip in landing.stet can't change this too.
  spec landing = plain.within(at, 87.5)
  spec before = old @colony
  claim if before.heaps.any(heap => is_under(landing, heap, before)) {
    identical(@colony.heaps, before.heaps) and any heap in before.heaps {
      is_under(landing, heap, before)
        and @colony.ledger.in_heap(heap.id) == before.ledger.in_heap(heap.id) + grams
    }
  } else {
    identical(
      @colony.heaps,
      before.heaps + [Heap { id: before.ledger.dropped, at: landing, favored_by }],
    )
  }

  @colony.land_dung(at, grams, favored_by, :engraving)
}

// Keep this and its 9 apart from landing.stet, which it checks. If it used that file's functions or
// constants, one slip would change both, and the claim would still be proved.
spec fn is_under(place: Vec2, heap: Heap, colony: Colony) -> Bool {
  distance = (heap.at - place).length()
  distance < 9 or distance < radius_of(colony.ledger.in_heap(heap.id))
}

pub fn World.dig_in(edit self) {
  claim @has_dug_in(old self)

  @colony.dig_in()
}

pub spec fn World.has_dug_in(self, earlier: World) -> Bool {
  @colony.has_dug_in(earlier.colony) and identical(self, World { ..earlier, colony: @colony })
}

// One beetle, with what it holds and what it sees just now.
pub data Portrait { beetle: Beetle, ball: Ball?, seen: View }

pub fn World.portrait(self, id: BeetleId) -> Portrait {
  // It sees nothing underground, and otherwise just what it steers by.
  spec senses = course.senses_of(@colony.beetles[id], @sky, 0)
  claim identical(result.beetle, @colony.beetles[id])
  claim if result.beetle.activity == :resting {
    identical(result.seen, darkness)
  } else {
    identical(result.seen, result.beetle.sees(senses.lights, senses.clearness))
  }

  beetle = @colony.beetles[id]
  overhead = beetle.sees(@sky.view(), @sky.clouds.clearness(beetle.at))
  seen = if beetle.activity == :resting { darkness } else { overhead }
  Portrait { beetle, ball: @colony.ledger.held[id], seen }
}
