// A seedling comes up wherever a ball is buried. It flowers if the ball was large, and in the
// night it withers in the end.
import shading { Vec2 }
import ./colony { Burial }

pub const lifetime: F32 = 60

pub data Seedling { at: Vec2, size: F32, sown: F32 }

pub fn clear_withered(edit seedlings: List<Seedling>, time: F32) {
  claim identical(seedlings, (old seedlings).filter(seedling => time - seedling.sown < lifetime))

  seedlings.retain(seedling => time - seedling.sown < lifetime)
}

// Sows one for each new burial.
pub fn sow(edit seedlings: List<Seedling>, burials: [Burial], time: F32) {
  spec living = old seedlings
  claim seedlings.size == living.size + burials.size
  claim identical(seedlings[..living.size], living)
  claim every k, burial in burials {
    identical(seedlings[living.size + k].at, burial.at)
      and identical(seedlings[living.size + k].sown, time)
  }

  for burial in burials {
    seedlings.push(Seedling {
      at: burial.at,
      size: F32(burial.grams).sqrt() * 0.27 + 0.08,
      sown: time,
    })
  }
}
