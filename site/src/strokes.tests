// Finds the tracks in a world, for tests.
import shading { Vec2 }
import ./compass { Kind }
import ./tracks { Stroke }
import ./world { World }

pub fn strokes_of(world: World) -> List<Stroke> {
  world.tracks.sheets.flat_map(sheet => sheet.strokes) + world.tracks.newest()
}

// A place on each of one kind's strokes, some share of the way `along` it. The deepest come first,
// since they're the surest to show in a picture.
pub fn on_deepest(strokes: [Stroke], kind: Kind, along: F32) -> List<Vec2> {
  strokes
    .filter(one => one.kind == kind)
    .sorted_by(one => -one.size)
    .map(one => one.from.mix(one.to, along))
}
