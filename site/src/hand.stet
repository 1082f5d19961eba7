// What the viewer's pointer does to the world. Its places are in the world's units.
import shading { Vec2, clamp, exp, mix, smoothstep, vec2 }
import ./plain
import ./sky { Sky, moon_radius }
import ./world { World }

// A flick leaves the stars spinning no faster than this, which the beetles can just keep up with.
const fastest_coast: F32 = 0.6

const brush_radius: F32 = 28

pub table Tool | label: Str {
  sky          | "Sky"
  clouds       | "Clouds"
  dung         | "Dung"
}

type Grip = nothing | stars | moon(offset: Vec2) | brush

// `at` is where the pointer is, and `acted_at` is where it was when it last took effect.
pub type Hand {
  grip: Grip = :nothing,
  pub at: Vec2 = vec2(0, 0),
  acted_at: Vec2 = vec2(0, 0),
  spin: F32 = 0,
}

pub fn Hand.new() -> Hand { Hand {} }

pub fn Hand.press(edit self, edit world: World, tool: Tool, at: Vec2) {
  self = Hand { at, acted_at: at }
  to_moon = world.sky.moon - at
  match tool {
    :sky if to_moon.length() < moon_radius * 1.7 => @grip = :moon(to_moon)
    :sky => (@grip, world.sky.spin) = (:stars, 0)
    :clouds => {
      @grip = :brush
      world.sky.clouds.puff(at, brush_radius, 0.5)
    }
    :dung => if at.length() < plain.radius { world.drop_dung(at) }
  }
}

// Call this on each frame, with the time since the last.
pub fn Hand.act(edit self, edit sky: Sky, seconds: F32) {
  match @grip {
    :nothing => {}
    :stars => @turn_stars(edit sky, seconds)
    :moon(offset) => sky.move_moon(@at + offset)
    :brush => @wipe(edit sky, seconds)
  }

  @acted_at = @at
}

pub fn Hand.release(edit self, edit sky: Sky) {
  @act(edit sky, 0)
  if @grip == :stars { sky.spin = clamp(@spin, -fastest_coast, fastest_coast) }
  @grip = :nothing
}

fn Hand.turn_stars(edit self, edit sky: Sky, seconds: F32) {
  // Near the middle a tiny move is a large angle, so the grip slips there.
  firmness = smoothstep(0, 40, min(@at.length(), @acted_at.length()))
  angle = plain.angle_between(@acted_at, @at) * firmness
  sky.turn(angle)
  if seconds > 0 { @spin = mix(angle / seconds, @spin, exp(-seconds * 12)) }
}

// Puffs are laid all along the stroke, so that a quick wipe leaves no gaps.
fn Hand.wipe(self, edit sky: Sky, seconds: F32) {
  length = (@at - @acted_at).length()
  puffs = (length / 4).to_int_clamped(0, 200) + 1
  amount = (length / 22 + seconds * 2) / F32(puffs)
  for k in 1..=puffs {
    sky.clouds.puff(@acted_at.mix(@at, F32(k) / F32(puffs)), brush_radius, amount)
  }
}
