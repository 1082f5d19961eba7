// The night and the engraving, and the engraving's earlier moments, which Undo goes back to.
import shading { Vec2 }
import ./compass { Kind }
import ./draw/figures { Figures }
import ./world { World }

pub const heap_allowance = 8
const heap_grams = 8000

// The picture lags a little behind its world, so the `figures` that were last drawn are kept with
// it. A scene that's put away then comes back looking just as it did.
pub data Scene { world: World, figures: Figures = Figures() }

// `earlier` has the engraving as it was just before each of its heaps fell.
pub type Plains { pub shown: Scene, hidden: Scene, earlier: List<Scene> = [] }

pub fn Plains.new(take night: World) -> Plains {
  require not night.is_engraving

  bare = World(night.colony.beetles.size, 2, is_engraving: true)
  Plains { shown: Scene { world: night }, hidden: Scene { world: bare } }
}

pub fn Plains.is_engraving(self) -> Bool { @shown.world.is_engraving }

pub fn Plains.heaps_left(self) -> Int { heap_allowance - @earlier.size }

pub fn Plains.can_undo(self) -> Bool { @is_engraving() and not @earlier.is_empty() }

pub fn Plains.switch(edit self) { swap(edit @shown, edit @hidden) }

// In the night it's the herd that chooses a heap's weight and kind, and there's no limit.
pub fn Plains.drop_dung(edit self, at: Vec2, favored_by: Kind) {
  if not @is_engraving() { return @shown.world.drop_dung(at) }
  if @heaps_left() == 0 { return }
  @earlier.push(@shown)
  @shown.world.drop_chosen(at, heap_grams, favored_by)
}

pub fn Plains.undo(edit self) {
  if not @is_engraving() { return }
  @shown = @earlier.pop() else return
}
