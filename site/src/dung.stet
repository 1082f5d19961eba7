// The account of all the dung on the plain, in whole grams. Other modules can change a Ledger only
// through these methods, so its rules hold whatever the beetles and the viewer do.

pub type BeetleId = Size
pub type HeapId = Int
pub type Grams = Int where it >= 1

// A ball keeps its id from the heap to the burrow, however often it's stolen.
pub data Ball { id: Int, grams: Grams }

// `held` has a place for each beetle. A ball exists nowhere else, so none is ever without an owner.
pub type Ledger {
  pub readonly dropped: Int = 0,
  pub readonly heaps: Map<HeapId, Grams> = Map(),
  pub readonly held: List<Ball?>,
  pub readonly in_burrows: Int = 0,
  pub readonly balls_made: Int = 0,
}
  // Dung in heaps, balls and burrows always totals what was dropped.
  claim @heaps.values().sum() + @held.sum(weight) + @in_burrows == @dropped
  claim @in_burrows >= 0
  // No ball has two owners.
  claim every a in 0..@held.size {
    every b in 0..@held.size { a == b or not is_same_ball(@held[a], @held[b]) }
  }
  claim every place in @held {
    if place is some(ball) { ball.id < @balls_made }
  }

fn weight(ball: Ball?) -> Int { ball?.grams else 0 }

spec fn is_same_ball(a: Ball?, b: Ball?) -> Bool {
  a is some(first) and b is some(second) and first.id == second.id
}

pub fn Ledger.new(beetle_count: Size) -> Ledger {
  claim result.dropped == 0 and result.held.size == beetle_count

  Ledger { held: List.filled(beetle_count, none) }
}

pub fn Ledger.in_heap(self, heap: HeapId) -> Int { @heaps.get(heap) else 0 }

pub data Totals { in_heaps: Int, in_balls: Int, in_burrows: Int, dropped: Int }

// These are the figures that the page shows.
pub fn Ledger.totals(self) -> Totals {
  claim result.in_heaps + result.in_balls + result.in_burrows == result.dropped
  claim result.dropped == @dropped and result.in_burrows == @in_burrows
  claim result.in_heaps == @heaps.values().sum()

  Totals {
    in_heaps: @heaps.values().sum(),
    in_balls: @held.sum(weight),
    in_burrows: @in_burrows,
    dropped: @dropped,
  }
}

// Starts a heap, or adds to one. This is the only way that dung comes into the world.
pub fn Ledger.drop_on(edit self, heap: HeapId, grams: Grams) {
  claim @dropped == old @dropped + grams
  claim @in_heap(heap) == old @in_heap(heap) + grams
  claim every other: HeapId {
    other == heap or @heaps.get(other) == (old @heaps).get(other)
  }

  claim @held == old @held and @in_burrows == old @in_burrows

  @heaps[heap] = @in_heap(heap) + grams
  @dropped += grams
}

// Gives a beetle a ball of the size that it wants, or else the last of the heap. It gets nothing if
// the heap is gone, or if it has a ball already.
pub fn Ledger.shape_ball(edit self, beetle: BeetleId, heap: HeapId, wanted: Grams) -> Bool {
  require beetle < @held.size
  claim result == (old @held[beetle] is none and old @in_heap(heap) > 0)
  claim if result { weight(@held[beetle]) == min(wanted, old @in_heap(heap)) }
  claim if result { @in_heap(heap) == old @in_heap(heap) - weight(@held[beetle]) }
  claim if not result { identical(self, old self) }
  claim every other: HeapId {
    other == heap or @heaps.get(other) == (old @heaps).get(other)
  }

  claim every other in 0..@held.size { other == beetle or @held[other] == (old @held)[other] }
  claim @dropped == old @dropped and @in_burrows == old @in_burrows

  if @held[beetle] is not none { return false }
  available = @heaps.get(heap) else return false
  grams = min(wanted, available)
  if grams == available { _ = @heaps.swap_remove(heap) } else { @heaps[heap] = available - grams }
  @held[beetle] = Ball { id: @balls_made, grams }
  @balls_made += 1
  true
}

// Moves a beetle's ball, if it has one, into the burrows.
pub fn Ledger.bury(edit self, beetle: BeetleId) {
  require beetle < @held.size
  claim @held[beetle] is none
  claim @in_burrows == old @in_burrows + weight(old @held[beetle])
  claim every other in 0..@held.size { other == beetle or @held[other] == (old @held)[other] }
  claim @dropped == old @dropped and identical(@heaps, old @heaps)

  @in_burrows += weight(@held[beetle])
  @held[beetle] = none
}

// Ends a fight over the owner's ball, and returns who has it now. A thief that already has a ball
// can't carry off another, so it loses.
pub fn Ledger.settle(edit self, owner: BeetleId, thief: BeetleId, thief_wins: Bool) -> BeetleId {
  require owner < @held.size and thief < @held.size
  spec prize = old @held[owner]
  claim result == (if thief_wins and old @held[thief] is none { thief } else { owner })

  // The winner has the whole ball, and nobody else has it.
  claim @held[result] == prize
  claim every other in 0..@held.size { other == result or not is_same_ball(@held[other], prize) }

  // No other ball changes hands, and no dung is lost in the scuffle.
  claim every other in 0..@held.size {
    other == owner or other == result or @held[other] == (old @held)[other]
  }

  claim result == owner or @held[owner] is none
  claim identical(self, Ledger { ..old self, held: @held })

  if not thief_wins or @held[thief] is not none { return owner }
  @held.swap(owner, thief)
  thief
}
