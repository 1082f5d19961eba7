// The night and the engraving, and the engraving's earlier moments, which Undo goes back to.
import shading { Vec2 }
import ./camera { Camera }
import ./compass { Kind }
import ./draw/figures { Figures }
import ./hand { Hand }
import ./sky { Sky }
import ./world { World }

pub const heap_allowance = 8
const heap_grams = 8000

// The picture lags a little behind its world, so the `figures` that were last drawn are kept with
// it. A scene that's put away then comes back looking just as it did.
pub data Scene { world: World, figures: Figures = Figures() }

// `earlier` has the engraving as it was just before each of its heaps fell. This file's claims
// write out the README's 8 and 8000, so that a slip in the constants above can't change them too.
pub type Plains { pub readonly shown: Scene, hidden: Scene, earlier: List<Scene> = [] }
  claim @shown.world.is_engraving != @hidden.world.is_engraving
  // The engraving has had 8,000 g for each of its drops and no more, and so has each earlier
  // moment.
  claim @earlier.size <= 8
  claim has_had(if @shown.world.is_engraving { @shown } else { @hidden }, @earlier.size)
  claim every drops, moment in @earlier { has_had(moment, drops) }
  // The plain that isn't showing stands still.
  claim every pub method except [switch] { identical(@hidden, old @hidden) }
  // Only Undo takes anything from the engraving, and an earlier moment never changes.
  claim every pub method except [switch, undo] {
    if old @shown.world.is_engraving { @shown.world.keeps_marks(old @shown.world) }
  }
  claim every pub method except [drop_dung, undo] { identical(@earlier, old @earlier) }

spec fn has_had(scene: Scene, drops: Int) -> Bool {
  scene.world.is_engraving and scene.world.colony.ledger.dropped == drops * 8000
}

pub fn Plains.new(take night: World) -> Plains {
  require not night.is_engraving
  claim identical(result.shown.world, night) and result.earlier.is_empty()

  bare = World(night.colony.beetles.size, 2, is_engraving: true)
  Plains { shown: Scene { world: night }, hidden: Scene { world: bare } }
}

pub fn Plains.is_engraving(self) -> Bool { @shown.world.is_engraving }

pub fn Plains.heaps_left(self) -> Int {
  claim if @is_engraving() { @shown.world.colony.ledger.dropped == (8 - result) * 8000 }

  heap_allowance - @earlier.size
}

pub fn Plains.can_undo(self) -> Bool { @is_engraving() and not @earlier.is_empty() }

pub fn Plains.switch(edit self) {
  claim identical(@shown, old @hidden) and identical(@hidden, old @shown)

  swap(edit @shown, edit @hidden)
}

// In the night it's the herd that chooses a heap's weight and kind, and there's no limit.
// landing.stet has each plain's rule for which heap the dung joins.
pub fn Plains.drop_dung(edit self, at: Vec2, favored_by: Kind) {
  claim if not @is_engraving() {
    identical(@earlier, old @earlier)
  } else if old @earlier.size < 8 {
    identical(@earlier, old @earlier + [old @shown])
  } else {
    identical(self, old self)
  }

  if not @is_engraving() { return @shown.world.drop_in_night(at) }
  if @heaps_left() == 0 { return }
  @earlier.push(@shown)
  @shown.world.drop_in_engraving(at, heap_grams, favored_by)
}

pub fn Plains.undo(edit self) {
  claim if old @is_engraving() and old @earlier.size > 0 {
    identical(old @earlier, @earlier + [@shown])
  } else {
    identical(self, old self)
  }

  if not @is_engraving() { return }
  @shown = @earlier.pop() else return
}

pub fn Plains.dig_in(edit self) {
  claim if @is_engraving() {
    @shown.world.has_dug_in(old @shown.world)
  } else {
    identical(self, old self)
  }

  if @is_engraving() { @shown.world.dig_in() }
}

// ## All else that the page does to the plain that's showing

pub fn Plains.step(edit self, seconds: F32) { @shown.world.step(seconds) }

pub fn Plains.fit(edit self, size: Vec2) { @shown.world.sky.fit(size) }

pub fn Plains.touch_sky(edit self, change: fn(edit Sky)) {
  change(edit @shown.world.sky)
  @shown.world.weather.hold_off()
}

pub fn Plains.feel(edit self, edit hand: Hand, camera: Camera, seconds: F32) {
  hand.act(edit @shown.world, camera, seconds)
}

pub fn Plains.release(edit self, edit hand: Hand, camera: Camera) -> Vec2? {
  hand.release(edit @shown.world, camera)
}

pub fn Plains.keep_figures(edit self, take drawn: Figures) { @shown.figures = drawn }
