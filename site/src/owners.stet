// How balls may change hands, or be buried. All of this is for claims, and never runs.
import shading { Vec2 }
import ./beetle { Beetle }
import ./colony { Colony }
import ./course { begun }
import ./dung { Ball, BeetleId }

// A ball stays with its owner, and stays whole, unless it's being fought over or has been buried.
pub spec fn keep_their_balls(before: Colony, after: Colony) -> Bool {
  before.beetles.size == after.beetles.size and every id, beetle in before.beetles {
    keeps_ball(beetle, before.ledger.held[id], after.ledger.held[id])
  }
}

spec fn keeps_ball(beetle: Beetle, before: Ball?, after: Ball?) -> Bool {
  before is none or after == before or beetle.activity == :defending or has_buried(beetle)
}

// Where balls go down in the next step.
pub spec fn burrows(beetles: [Beetle]) -> [Vec2] {
  beetles.filter(has_buried).map(beetle => beetle.at)
}

spec fn has_buried(beetle: Beetle) -> Bool {
  beetle.activity == :burying and beetle.elapsed >= beetle.duration
}

// A contested ball is its defender's until the fight's time is up. The fight then ends at the
// thief's turn, and one of the two has that very ball, while the other has none.
pub spec fn settle_fights(before: Colony, after: Colony, turns_taken: Int) -> Bool {
  before.beetles.size == after.beetles.size and every thief, beetle in before.beetles {
    if beetle.activity is :attacking(owner) {
      prize = before.ledger.held[owner]
      outcome = (after.ledger.held[owner], after.ledger.held[thief])
      if thief < turns_taken and beetle.elapsed >= beetle.duration {
        after.beetles[thief].activity is not :attacking(_) and goes_to_one(prize, outcome)
      } else {
        outcome == (prize, none)
      }
    }
  }
}

spec fn goes_to_one(prize: Ball?, outcome: (Ball?, Ball?)) -> Bool {
  outcome == (prize, none) or outcome == (none, prize)
}

// On the word to dig in, each beetle with a ball begins two and a half seconds of digging, unless
// it has begun already. A thief that was fighting for one is thrown, and no other beetle notices.
pub spec fn all_dig_in(before: Colony, after: [Beetle]) -> Bool {
  before.beetles.size == after.size and every id, beetle in before.beetles {
    if before.ledger.held[id] is not none and beetle.activity != :burying {
      identical(after[id], begun(beetle, :burying, 2.5))
    } else if beetle.activity is :attacking(_) {
      identical(after[id], begun(beetle, :tumbling, after[id].duration))
    } else {
      identical(after[id], beetle)
    }
  }
}

// What one beetle's turn does to the balls, from which the rules above are proved.
pub spec fn after_turn(id: BeetleId, beetle: Beetle, before: [Ball?], after: [Ball?]) -> Bool {
  if not beetle.must_decide() { return after == before }
  if id >= before.size or after.size != before.size { return false }
  keeps_ball(beetle, before[id], after[id]) and every other, ball in before {
    if beetle.activity == :attacking(other) {
      goes_to_one(ball, (after[other], after[id]))
    } else {
      other == id or after[other] == ball
    }
  }
}

pub spec fn reports_burial(beetle: Beetle, before: Colony, after: Colony) -> Bool {
  grams = after.ledger.in_burrows - before.ledger.in_burrows
  if not has_buried(beetle) {
    return grams == 0 and identical(after.burials, before.burials)
  }

  burial = after.burials.last() else return false
  identical(after.burials, before.burials + [burial])
    and identical(burial.at, beetle.at)
    and burial.grams == grams
}
