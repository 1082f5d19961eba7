// The grazing animals, as far as the beetles care: now and then a fresh heap comes down.
import random { Rng }
import shading { Vec2 }
import ./chance
import ./colony { Colony }
import ./compass { Kind }

// The herd drops no more while there are this many heaps, or sooner than this after the last.
const most_heaps = 3
const least_wait: F32 = 3

// `recent` has the places of the last few heaps.
pub type Herd { rng: Rng, recent: List<Vec2> = [], wait: F32 = 0 }

pub fn Herd.new(seed: Int) -> Herd { Herd { rng: random.stream(seed, 1) } }

pub fn Herd.step(edit self, edit beetles: Colony, seconds: F32) {
  @wait -= seconds
  if @wait <= 0 and beetles.heaps.size < most_heaps { @drop_at(edit beetles, @open_ground()) }
}

// The new heap suits whichever kind of beetle has fewer to its taste.
pub fn Herd.drop_at(edit self, edit beetles: Colony, at: Vec2) {
  starry = beetles.heaps.count(heap => heap.favored_by == :star_follower)
  taste: Kind = if starry * 2 <= beetles.heaps.size { :star_follower } else { :moon_follower }
  beetles.land_dung(at, 7000 + @rng.below(4000), taste, :night)
  @wait = least_wait
  @recent.push(at)
  if @recent.size > most_heaps { _ = @recent.remove(0) }
}

// A place that's well away from the recent heaps, so that each sunburst has room.
fn Herd.open_ground(edit self) -> Vec2 {
  var best = chance.place_within(edit @rng, 62)
  for _ in 0..12 {
    other = chance.place_within(edit @rng, 62)
    if @room_at(other) > @room_at(best) { best = other }
  }

  best
}

fn Herd.room_at(self, at: Vec2) -> F32 { @recent.map(heap => (heap - at).length()).min() else 0 }
