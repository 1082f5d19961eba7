// Where the heaps lie, and how they smell. The ledger says how much is in each.
import shading { Vec2, sqrt }
import ./compass { Kind }
import ./dung { HeapId }

// Dung takes this many seconds to fall.
pub const fall_time: F32 = 0.45

// Each kind of beetle has its own taste in dung, though either will eat the other's.
pub data Heap { id: HeapId, at: Vec2, favored_by: Kind, age: F32 = 0 }

pub fn radius_of(grams: Int) -> F32 { min(sqrt(F32(grams)) * 0.065, 12) }

// How strongly the heap draws a beetle from where it is. At 1, that's as strong as the wish to
// rest.
pub fn Heap.appeal(self, kind: Kind, from: Vec2) -> F32 {
  if @age < fall_time { return 0 }
  taste: F32 = if kind == @favored_by { 1 } else { 0.035 }
  taste * 90 / ((@at - from).length() + 20)
}
