// A seedling comes up wherever a ball is buried. It flowers if the ball was large, and in the end
// it withers.
import shading { Vec2 }
import ./colony { Burial }

pub const lifetime: F32 = 60

pub data Seedling { at: Vec2, size: F32, sown: F32 }

// Sows one for each new burial, and clears away the withered.
pub fn tend(edit seedlings: List<Seedling>, burials: [Burial], time: F32) {
  spec living = (old seedlings).filter(seedling => time - seedling.sown < lifetime)
  claim seedlings.size == living.size + burials.size
  claim identical(seedlings[..living.size], living)
  claim every k, burial in burials {
    identical(seedlings[living.size + k].at, burial.at)
      and identical(seedlings[living.size + k].sown, time)
  }

  seedlings.retain(seedling => time - seedling.sown < lifetime)
  for burial in burials {
    seedlings.push(Seedling {
      at: burial.at,
      size: F32(burial.grams).sqrt() * 0.27 + 0.08,
      sown: time,
    })
  }
}
