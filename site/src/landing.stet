// Where dropped dung comes down, and which heap it joins. Each plain has its own rule for joining.
import shading { Vec2 }
import ./dung { HeapId, Ledger }
import ./heaps { Heap, radius_of }
import ./plain

// Dung that's dropped any nearer than this to the grass comes down farther in, on both plains.
const grass_margin: F32 = 9

// Dung that comes down this near to a heap's center is on that heap, however small the heap is.
const joining_reach: F32 = 9

pub fn place_for(aim: Vec2) -> Vec2 { plain.within(aim, plain.sand_radius - grass_margin) }

pub type Rule = night | engraving

// The heap that dung joins when it comes down `at` a place, or none if it starts its own. `heaps`
// has the oldest first.
pub fn heap_joined(rule: Rule, at: Vec2, heaps: [Heap], ledger: Ledger) -> HeapId? {
  joined = match rule {
    // In the night it's the oldest heap that's within reach, and a heap's size makes no difference.
    :night => heaps.first_where(heap => distance_to(heap, at) < joining_reach)
    // In the engraving it's the nearest heap that's within reach, or wide enough to lie under it.
    :engraving => heaps
      .filter(heap => distance_to(heap, at) < joining_reach or covers(heap, at, ledger))
      .min_by(heap => distance_to(heap, at))
  }

  joined?.id
}

fn distance_to(heap: Heap, at: Vec2) -> F32 { (heap.at - at).length() }

fn covers(heap: Heap, at: Vec2, ledger: Ledger) -> Bool {
  distance_to(heap, at) < radius_of(ledger.in_heap(heap.id))
}
