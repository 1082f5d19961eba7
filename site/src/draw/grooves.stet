// The tracks, drawn as a relief for the sand to be lit by. In it, red and green are the lean of the
// groove's wall, and blue and alpha are how freshly each kind of beetle has passed.
import gpu { Buffer }
import graphics { RenderPass }
import shading { Quad, Rgba, Vec2, abs, exp, mix, noise, rgba, smoothstep }
import ../tracks { Stroke, Tracks, lifetime }
import ./light { Light }

// A track that never fades always looks this many seconds old.
const lasting_age: F32 = 10

pub type Grooves { sheets: Map<Int, Buffer<Stroke>> }

pub fn Grooves.new() -> Grooves { Grooves { sheets: Map() } }

// Sends the GPU the sheets that it hasn't got, and frees those that have faded.
pub fn Grooves.update(edit self, tracks: Tracks) {
  @sheets.retain((number, _) => tracks.sheets.any(sheet => sheet.number == number))
  for sheet in tracks.sheets {
    if not @sheets.has(sheet.number) { @sheets[sheet.number] = Buffer.of(sheet.strokes) }
  }
}

pub fn Grooves.draw(self, edit pass: RenderPass, tracks: Tracks, light: Light) {
  for _, strokes in @sheets { draw_strokes(edit pass, strokes, light) }
  draw_strokes(edit pass, Buffer.of(tracks.newest()), light)
}

fn draw_strokes(edit pass: RenderPass, strokes: Buffer<Stroke>, light: Light) {
  pass.draw_quads(
    strokes,
    :sum,
    stroke => quad(stroke, light),
    (pixel, stroke) => relief(stroke, pixel.uv, light),
  )
}

fn half_width(stroke: Stroke, light: Light) -> F32 { max(stroke.size * 0.42, light.pixel * 1.2) }

// The ends are square, so that one stroke meets the next without overlapping it.
fn quad(stroke: Stroke, light: Light) -> Quad {
  across = (stroke.to - stroke.from) / 2
  down = across.normalize_or_zero().perpendicular() * half_width(stroke, light)
  Quad { center: stroke.from + across, across, down }
}

fn relief(stroke: Stroke, uv: Vec2, light: Light) -> Rgba {
  age = if light.fades { light.time - mix(stroke.began, stroke.ended, uv.x) } else { lasting_age }
  depth = smoothstep(lifetime, 0, age) * stroke.size
  side = uv.y * 2 - 1
  inward = (stroke.to - stroke.from).normalize_or_zero().perpendicular() * -side
  lean = inward * ((1 - side * side) * depth * 1.5)

  // The floor is thinner than a pixel from far away, where it's spread out and made fainter.
  floor_width = stroke.size * 0.13
  spread = max(floor_width, light.pixel)
  floor = smoothstep(spread * 1.2, 0, abs(side) * half_width(stroke, light)) * floor_width / spread

  // From close by, it's seen to be pitted by the beetle's feet.
  pits = noise(stroke.from.mix(stroke.to, uv.x) * 7 + inward * 1.5) * 1.1
  gleam = floor * mix(1, pits, smoothstep(0.16, 0.06, light.pixel)) * depth * stroke.size
    * (0.12 + exp(-age / 16))
  if stroke.kind == :moon_follower {
    rgba(lean.x, lean.y, gleam, 0)
  } else {
    rgba(lean.x, lean.y, 0, gleam)
  }
}
