// All the beetles, and their round of life: fly to a heap, shape a ball, take a bearing, roll it
// away, bury it and rest.
import math { tau }
import random { Rng }
import shading { Vec2, clamp, direction }
import ./beetle { Beetle, flying_speed }
import ./chance
import ./compass { Kind, View }
import ./dung { BeetleId, Grams, HeapId, Ledger }
import ./heaps { Heap, radius_of }
import ./plain
import ./sky { Sky }

// Dung that falls this near to a heap's center lands on that heap.
const heap_spacing: F32 = 9
const shaping_speed: F32 = 1.1

pub data Burial { at: Vec2, grams: Grams }

// A beetle's id is its place in the list, and in the ledger. `burials` are those of the last step.
pub type Colony {
  pub readonly beetles: List<Beetle>,
  pub readonly ledger: Ledger,
  pub readonly heaps: List<Heap> = [],
  pub readonly burials: List<Burial> = [],
  rng: Rng,
}

pub fn Colony.new(count: Size, seed: Int) -> Colony {
  var rng = random.new(seed), beetles = List<Beetle>()
  for _ in 0..count { beetles.push(Beetle(edit rng)) }
  Colony { beetles, ledger: Ledger(count), rng }
}

pub fn Colony.drop_dung(edit self, near: Vec2, grams: Grams, favored_by: Kind) {
  at = plain.within(near, plain.sand_radius - heap_spacing)
  if @heaps.first_where(heap => (heap.at - at).length() < heap_spacing) is some(below) {
    @ledger.drop_on(below.id, grams)
    return
  }

  // The total that's been dropped only grows, so no two heaps get the same id.
  id = @ledger.dropped
  @heaps.push(Heap { id, at, favored_by })
  @ledger.drop_on(id, grams)
}

pub fn Colony.step(edit self, night_sky: Sky, seconds: F32) {
  @burials.clear()
  for edit heap in @heaps { heap.age += seconds }

  lights = night_sky.view()
  for id in 0..@beetles.size {
    @beetles[id].elapsed += seconds
    @act(id, lights, night_sky.clouds.clearness(@beetles[id].at), seconds)
  }

  @heaps.retain(heap => @ledger.in_heap(heap.id) > 0)
}

fn Colony.act(edit self, id: BeetleId, lights: View, clearness: F32, seconds: F32) {
  edit beetle = @beetles[id]
  match beetle.activity {
    :resting => if beetle.is_done() { @choose_heap(id) }
    :seeking(heap) => {
      if beetle.is_done() {
        @sniff_for_heap(id, heap)
        @beetles[id].take_bearing(lights, clearness)
      }

      if @beetles[id].activity is :seeking(_) {
        @beetles[id].travel(lights, clearness, flying_speed, seconds)
      }
    }
    :shaping => {
      beetle.travel(lights, clearness, shaping_speed, seconds)
      if beetle.is_done() { @dance(id) }
    }
    :dancing => {
      // It turns back to its old course if it can make out the sky, and remembers what it sees
      // then.
      beetle.travel(lights, clearness, 0, seconds)
      if beetle.is_done() {
        beetle.take_bearing(lights, clearness)
        beetle.begin(:rolling, chance.between(edit @rng, 6, 60))
      }
    }
    :rolling => {
      beetle.travel(lights, clearness, beetle.rolling_speed(), seconds)
      beetle.stamina -= seconds
      if beetle.stamina <= 0 or beetle.at.length() > plain.sand_radius {
        beetle.begin(:burying, 2.5)
      } else if beetle.is_confused() or beetle.is_done() {
        @dance(id)
      }
    }
    :burying => if beetle.is_done() { @bury(id) }
  }
}

// Unless a heap tempts it, the beetle stays underground, or goes back there.
fn Colony.choose_heap(edit self, id: BeetleId) {
  edit beetle = @beetles[id]
  appeals = @heaps.map(heap => F64(heap.appeal(beetle.compass.kind, beetle.at)))
  if @rng.weighted(appeals + [1.0]) is some(choice) and choice < @heaps.size {
    beetle.begin(:seeking(@heaps[choice].id), 0)
  } else {
    beetle.begin(:resting, chance.between(edit @rng, 0.5, 4))
  }
}

fn Colony.sniff_for_heap(edit self, id: BeetleId, wanted: HeapId) {
  heap = @heaps.first_where(other => other.id == wanted) else return @choose_heap(id)
  edit beetle = @beetles[id]
  if (heap.at - beetle.at).length() > 1 + radius_of(@ledger.in_heap(wanted)) * 0.15 {
    @follow_scent(id, heap.at)
  } else if @ledger.shape_ball(id, wanted, beetle.appetite()) {
    // Any way will do for an escape, so long as the beetle keeps to it.
    beetle.facing = chance.between(edit @rng, 0, tau)
    beetle.stamina = chance.between(edit @rng, 15, 24) * beetle.size
    beetle.begin(:shaping, chance.between(edit @rng, 2.5, 5))
  } else {
    @choose_heap(id)
  }
}

// The beetle turns roughly toward a smell. The stronger that is, the sooner it will sniff again.
fn Colony.follow_scent(edit self, id: BeetleId, source: Vec2) {
  edit beetle = @beetles[id]
  scent = (source - beetle.at).rotate(direction(-beetle.facing))
  beetle.facing += plain.angle_of(scent) + chance.between(edit @rng, -0.35, 0.35)
  beetle.begin(beetle.activity, clamp(scent.length() / flying_speed * 0.5, 0, 0.7))
}

fn Colony.dance(edit self, id: BeetleId) {
  @beetles[id].begin(:dancing, chance.between(edit @rng, 1.6, 2.6))
}

fn Colony.bury(edit self, id: BeetleId) {
  ball = @ledger.held[id] else panic("only a beetle with a ball digs a burrow")
  @burials.push(Burial { at: @beetles[id].at, grams: ball.grams })
  @ledger.bury(id)
  @beetles[id].begin(:resting, chance.between(edit @rng, 1, 5))
}
