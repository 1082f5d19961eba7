// The tracks that balls leave, as short straight strokes. They aren't kept as a picture, so they
// stay sharp however closely they're seen.
import shading { Vec2, abs, direction }
import ./beetle { Beetle }
import ./compass { Kind }

// In the night, the wind fills a track in after this many seconds.
pub const lifetime: F32 = 70
const strokes_per_sheet = 2048

// `began` and `ended` are the times at its two ends.
pub data Stroke { from: Vec2, to: Vec2, began: F32, ended: F32, size: F32, kind: Kind }

// A full sheet never changes, so it only has to be sent to the GPU once, and copies of the world
// can share its strokes.
pub data Sheet { number: Int, strokes: Frozen<List<Stroke>>, filled_at: F32 }

// A stroke that's still growing, and the way that its beetle faced when it began.
data Pen { stroke: Stroke, aim: Vec2 }

pub type Tracks {
  pub readonly sheets: List<Sheet> = [],
  sheets_made: Int = 0,
  loose: List<Stroke> = [],
  pens: List<Pen?>,
}

pub fn Tracks.new(beetle_count: Size) -> Tracks { Tracks { pens: List.filled(beetle_count, none) } }

// The strokes that aren't on a sheet yet.
pub fn Tracks.newest(self) -> List<Stroke> { @loose + @pens.filter_map(pen => pen?.stroke) }

spec fn Tracks.finished(self) -> [Stroke] {
  @sheets.flat_map(sheet => sheet.strokes.value) + @loose
}

// Every stroke that had been finished is still there, just as it was.
pub spec fn Tracks.keeps(self, earlier: Tracks) -> Bool {
  count = earlier.finished().size
  @finished().size >= count and identical(@finished()[..count], earlier.finished())
}

pub fn Tracks.follow(edit self, beetles: [Beetle], time: F32) {
  claim @keeps(old self)

  for id, beetle in beetles { @move_pen(id, beetle, time) }
  if @loose.size >= strokes_per_sheet {
    strokes = Frozen.of(replace(edit @loose, []))
    @sheets.push(Sheet { number: @sheets_made, strokes, filled_at: time })
    @sheets_made += 1
  }
}

pub fn Tracks.clear_faded(edit self, time: F32) {
  @sheets.retain(sheet => time - sheet.filled_at < lifetime)
}

// A stroke goes on until its beetle stops or strays from its line, so a straight track costs
// little.
fn Tracks.move_pen(edit self, id: Size, beetle: Beetle, time: F32) {
  is_marking = beetle.activity is :rolling | :shaping
  if edit @pens[id] is some(pen) {
    (pen.stroke.to, pen.stroke.ended) = (beetle.at, time)
    if is_marking and abs(pen.aim.cross(beetle.at - pen.stroke.from)) < 0.1 { return }
    @loose.push(pen.stroke)
    @pens[id] = if is_marking { Pen(beetle, beetle.at, time) } else { none }
  } else if is_marking {
    // The beetle has already taken its first step, so the track starts from before that.
    start = beetle.at - direction(beetle.facing) * (beetle.speed() * beetle.elapsed)
    @pens[id] = Pen(beetle, start, time)
  }
}

fn Pen.new(beetle: Beetle, from: Vec2, time: F32) -> Pen {
  (size, kind) = (beetle.size, beetle.compass.kind)
  stroke = Stroke { from, to: beetle.at, began: time, ended: time, size, kind }
  Pen { stroke, aim: direction(beetle.facing) }
}
