// All the beetles, and their round of life: fly to a heap, shape a ball, take a bearing, roll it
// away, bury it and rest. Or steal a ball from a beetle that has stopped.
import math { tau }
import random { Rng }
import shading { Vec2, clamp, direction }
import ./beetle { Beetle }
import ./chance
import ./compass { Kind, View }
import ./course { Senses, all_steer_by }
import ./dung { BeetleId, Grams, HeapId, Ledger, Totals }
import ./heaps { Heap, radius_of }
import ./landing
import ./owners
import ./plain
import ./sky { Sky }
import ./turns

// A hungry beetle can smell a standing ball from this far away.
const thieving_range: F32 = 22

// A confused beetle takes this many seconds over its new bearing.
const lost_dance: F32 = 3.2

// The seconds that it takes to bury a ball, and to get up after losing a fight.
const digging_time: F32 = 2.5
const tumbling_time: F32 = 2

pub data Burial { at: Vec2, grams: Grams }

// A beetle's id is its place in the list, and in the ledger. `burials` are those of the last step.
pub type Colony {
  pub readonly beetles: List<Beetle>,
  pub readonly ledger: Ledger,
  pub readonly heaps: List<Heap> = [],
  pub readonly burials: List<Burial> = [],
  pub readonly thefts: Int = 0,
  rng: Rng,
}
  // A beetle acts as the owner of a ball just when the ledger says that it has one.
  claim @beetles.size == @ledger.held.size
  claim every id, beetle in @beetles {
    beetle.activity.needs_ball() == (@ledger.held[id] is not none)
  }
  // Each fight has one defender and one thief.
  claim every thief in @beetles {
    if thief.activity is :attacking(owner) {
      owner < @beetles.size and @beetles[owner].activity == :defending
    }
  }
  claim every id, owner in @beetles {
    @beetles.count(thief => thief.activity == :attacking(id))
      == (if owner.activity == :defending { 1 } else { 0 })
  }
  // Each of the ledger's heaps lies on the plain, in just one place.
  claim every id, _ in @ledger.heaps {
    any heap in @heaps { heap.id == id }
  }
  claim every later in 0..@heaps.size {
    every earlier in 0..later { @heaps[earlier].id != @heaps[later].id }
  }
  claim every heap in @heaps { heap.id < @ledger.dropped }

pub fn Colony.new(count: Size, seed: Int) -> Colony {
  var rng = random.new(seed), beetles = List<Beetle>()
  for _ in 0..count { beetles.push(Beetle(edit rng)) }
  Colony { beetles, ledger: Ledger(count), rng }
}

// The dung joins a heap by the given plain's rule, or else starts one that's `favored_by` a kind.
pub fn Colony.land_dung(edit self, aim: Vec2, grams: Grams, favored_by: Kind, rule: landing.Rule) {
  claim @ledger.dropped == old @ledger.dropped + grams
  claim @heaps.size >= old @heaps.size and identical(@heaps[..old @heaps.size], (old @heaps)[..])
  claim identical(@beetles, old @beetles) and @ledger.held == old @ledger.held

  at = landing.place_for(aim)
  if landing.heap_joined(rule, at, @heaps, @ledger) is some(joined) {
    return @ledger.drop_on(joined, grams)
  }

  // The total that's been dropped only grows, so no two heaps get the same id.
  id = @ledger.dropped
  @heaps.push(Heap { id, at, favored_by })
  @ledger.drop_on(id, grams)
}

// Every beetle that has a ball starts to bury it where it stands. That ends any fight over the
// ball, which its defender keeps.
pub fn Colony.dig_in(edit self) {
  claim @has_dug_in(old self)

  // No ball is moved, and with none out nothing happens.
  claim every id, beetle in @beetles { identical(beetle.at, (old @beetles)[id].at) }
  claim if @ledger.held.all(ball => ball is none) { identical(self, old self) }

  for edit beetle in @beetles {
    match beetle.activity {
      :shaping | :dancing | :rolling | :defending => beetle.begin(:burying, digging_time)
      :attacking(_) => beetle.begin(:tumbling, tumbling_time)
      :burying | :resting | :seeking(_) | :tumbling => {}
    }
  }
}

// No ball changes hands, and the heaps and the random numbers to come are the same.
pub spec fn Colony.has_dug_in(self, earlier: Colony) -> Bool {
  owners.all_dig_in(earlier, @beetles) and identical(self, Colony { ..earlier, beetles: @beetles })
}

pub data Census { dung: Totals, rolling: Int, confused: Int, thefts: Int }

pub fn Colony.census(self) -> Census {
  claim result.dung == @ledger.totals()

  Census {
    dung: @ledger.totals(),
    rolling: @beetles.count(beetle => beetle.activity == :rolling),
    confused: @beetles.count(beetle => beetle.activity == :dancing and beetle.is_confused()),
    thefts: @thefts,
  }
}

pub fn Colony.step(edit self, night_sky: Sky, seconds: F32) {
  // Every beetle steers by the sky, and not by its place.
  claim all_steer_by(night_sky, old @beetles, @beetles, seconds)

  // A ball changes hands only as a fight ends, and then it has exactly one owner.
  claim owners.keep_their_balls(old self, self)
  claim owners.settle_fights(old self, self, @beetles.size)

  // No dung comes from nowhere, and a heap that's used up is gone.
  claim @ledger.dropped == old @ledger.dropped
  claim every heap in @heaps { @ledger.heaps.has(heap.id) }

  // Each ball that goes into a burrow is reported once, at its place, and their weights add up.
  claim identical(@burials.map(burial => burial.at), owners.burrows(old @beetles))
  claim @ledger.in_burrows == old @ledger.in_burrows + @burials.sum(burial => burial.grams)

  @burials.clear()
  for edit heap in @heaps { heap.age += seconds }

  lights = night_sky.view()
  for id in 0..@beetles.size {
    // The claims above hold for the beetles that have had their turn.
    invariant turns.is_partway(id, old @beetles, @beetles, night_sky, seconds)
    invariant owners.keep_their_balls(old self, self)
    invariant owners.settle_fights(old self, self, id)
    invariant identical(@burials.map(burial => burial.at), owners.burrows((old @beetles)[..id]))

    spec before_turn = @beetles
    @take_turn(id, lights, night_sky.clouds.clearness(@beetles[id].at), seconds)
    proof turns.one_more(id, old @beetles, before_turn, @beetles, night_sky, seconds)
  }

  @heaps.retain(heap => @ledger.in_heap(heap.id) > 0)
}

fn Colony.take_turn(edit self, id: BeetleId, lights: View, clearness: F32, seconds: F32) {
  proved require id < @beetles.size
  claim course.takes_turn(Senses { lights, clearness, seconds }, old @beetles[id], @beetles[id])
  claim turns.spares_others(id, old @beetles, @beetles)
  claim owners.after_turn(id, old @beetles[id], old @ledger.held, @ledger.held)
  claim owners.reports_burial(old @beetles[id], old self, self)

  if @beetles[id].must_decide() {
    // A beetle keeps its old memory through a dance, so as to turn back to its old course if it
    // can.
    @decide(id)
    if @beetles[id].activity != :dancing { @beetles[id].take_bearing(lights, clearness) }
  }

  @beetles[id].carry_on(lights, clearness, seconds)
}

// Starts the beetle on whatever comes after its present activity.
fn Colony.decide(edit self, id: BeetleId) {
  proved require id < @beetles.size and @beetles[id].must_decide()
  claim turns.decides(old @beetles[id], @beetles[id])
  claim turns.spares_others(id, old @beetles, @beetles)
  claim owners.after_turn(id, old @beetles[id], old @ledger.held, @ledger.held)
  claim owners.reports_burial(old @beetles[id], old self, self)

  edit beetle = @beetles[id]
  match beetle.activity {
    :resting | :tumbling => @choose_heap(id)
    :seeking(:heap(heap)) => @sniff_for_heap(id, heap)
    :seeking(:ball_of(owner)) => @sniff_for_ball(id, owner)
    :shaping => beetle.begin(:dancing, if beetle.is_confused() { lost_dance } else { 1.2 })
    :dancing => beetle.begin(:rolling, chance.between(edit @rng, 6, 60))
    :rolling if beetle.is_ready_to_dig() => beetle.begin(:burying, digging_time)
    :rolling => beetle.begin(:dancing, if beetle.is_confused() { lost_dance } else { 1.8 })
    :burying => @bury(id)
    :attacking(owner) => @end_fight(owner, id)
    :defending => {}  // It's the thief that ends the fight.
  }
}

// Unless a heap tempts it, the beetle stays underground, or goes back there.
fn Colony.choose_heap(edit self, id: BeetleId) {
  proved require id < @beetles.size and @beetles[id].activity is :resting | :tumbling | :seeking(_)

  edit beetle = @beetles[id]
  appeals = @heaps.map(heap => F64(heap.appeal(beetle.compass.kind, beetle.at)))
  if @rng.weighted(appeals + [1.0]) is some(choice) and choice < @heaps.size {
    beetle.begin(:seeking(:heap(@heaps[choice].id)), 0)
  } else {
    beetle.begin(:resting, chance.between(edit @rng, 0.5, 4))
  }
}

fn Colony.sniff_for_heap(edit self, id: BeetleId, wanted: HeapId) {
  proved require id < @beetles.size and @beetles[id].activity is :seeking(_)

  if @notice_dancer(id) is some(owner) { return @beetles[id].begin(:seeking(:ball_of(owner)), 0) }
  heap = @heaps.first_where(other => other.id == wanted) else return @choose_heap(id)
  edit beetle = @beetles[id]
  if (heap.at - beetle.at).length() > 1 + radius_of(@ledger.in_heap(wanted)) * 0.15 {
    @follow_scent(id, heap.at)
  } else if @ledger.shape_ball(id, wanted, beetle.appetite()) {
    // Any way will do for an escape, so long as the beetle keeps to it.
    beetle.facing = chance.between(edit @rng, 0, tau)
    beetle.stamina = chance.between(edit @rng, 15, 24) * beetle.size
    beetle.begin(:shaping, chance.between(edit @rng, 2.5, 5))
  } else {
    @choose_heap(id)
  }
}

// The beetle turns roughly toward a smell. The stronger that is, the sooner it will sniff again.
fn Colony.follow_scent(edit self, id: BeetleId, source: Vec2) {
  edit beetle = @beetles[id]
  scent = (source - beetle.at).rotate(direction(-beetle.facing))
  beetle.facing += plain.angle_of(scent) + chance.between(edit @rng, -0.35, 0.35)
  beetle.begin(beetle.activity, clamp(scent.length() / beetle.speed() * 0.5, 0, 0.7))
}

// A beetle in flight catches a whiff of one or two others, and is tempted by any that stands on a
// ball nearby. So the longer a beetle stands, the likelier it is to be robbed.
fn Colony.notice_dancer(edit self, id: BeetleId) -> BeetleId? {
  for _ in 0..2 {
    other = @rng.below(@beetles.size)
    distance = (@beetles[other].at - @beetles[id].at).length()
    if @beetles[other].activity == :dancing and distance < thieving_range { return other }
  }

  none
}

// A ball is safe once it's rolling again, or while another thief is at it.
fn Colony.sniff_for_ball(edit self, thief: BeetleId, owner: BeetleId) {
  proved require thief < @beetles.size and @beetles[thief].activity is :seeking(_)

  if @beetles[owner].activity != :dancing { return @choose_heap(thief) }
  (ball_at, owner_facing) = (@beetles[owner].at, @beetles[owner].facing)
  if (ball_at - @beetles[thief].at).length() > 1.5 { return @follow_scent(thief, ball_at) }

  // The thief takes hold of the ball, and takes up its course, which leads away from the heap.
  duration = chance.between(edit @rng, 1.5, 3)
  (@beetles[thief].at, @beetles[thief].facing) = (ball_at, owner_facing)
  @beetles[thief].begin(:attacking(owner), duration)
  @beetles[owner].begin(:defending, duration)
}

// The heavier beetle usually wins.
fn Colony.end_fight(edit self, owner: BeetleId, thief: BeetleId) {
  proved require thief < @beetles.size and @beetles[thief].activity == :attacking(owner)

  (defense, attack) = (@beetles[owner].size.powi(3), @beetles[thief].size.powi(3))
  winner = @ledger.settle(owner, thief, chance.between(edit @rng, 0, attack + defense) < attack)
  if winner == thief {
    @thefts += 1
    @beetles[thief].stamina = chance.between(edit @rng, 5, 12)
  }

  // The loser is thrown off its own side of the ball. That's the front for a thief.
  edit loser = @beetles[if winner == thief { owner } else { thief }]
  if winner == thief { loser.facing += tau / 2 }
  loser.begin(:tumbling, tumbling_time)
  @beetles[winner].begin(:dancing, 1.2)
}

fn Colony.bury(edit self, id: BeetleId) {
  proved require id < @beetles.size and @beetles[id].activity == :burying

  ball = @ledger.held[id] else panic("only a beetle with a ball digs a burrow")
  @burials.push(Burial { at: @beetles[id].at, grams: ball.grams })
  @ledger.bury(id)
  @beetles[id].begin(:resting, chance.between(edit @rng, 1, 5))
}
