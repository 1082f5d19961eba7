// What a press does to the world, whether it's by the mouse, a finger or the keyboard's pointer.
import shading { Vec2, clamp, exp, mix, smoothstep, vec2 }
import ./camera { Camera }
import ./plain
import ./sky { Sky, moon_radius }
import ./world { World }

const brush_radius: F32 = 28

// The second finger of a pinch lands within this many seconds of the first.
const pinch_time: F32 = 0.2

pub table Tool | label: Str {
  sky          | "Sky"
  clouds       | "Clouds"
  dung         | "Dung"
  follow       | "Follow"
}

type Grip = nothing | stars | moon(offset: Vec2) | brush | scoop | ground

// `at` is the pixel that the hand is on, and `acted_at` is where it was when it last took
// effect. A press may be the start of a pinch, so it takes none until it moves, is let go, or has
// waited out its `hesitation`.
pub type Hand {
  grip: Grip = :nothing,
  pub at: Vec2 = vec2(0, 0),
  acted_at: Vec2 = vec2(0, 0),
  spin: F32 = 0,
  hesitation: F32 = 0,
}

pub fn Hand.new() -> Hand { Hand {} }

pub fn Hand.is_down(self) -> Bool { @grip != :nothing }

pub fn Hand.press(edit self, world: World, camera: Camera, tool: Tool, pixel: Vec2) {
  to_moon = world.sky.moon - camera.place_under(pixel)
  grip: Grip = match tool {
    :sky if to_moon.length() < moon_radius * 1.7 => :moon(to_moon)
    :sky => :stars
    :clouds => :brush
    :dung => :scoop
    :follow => :ground
  }

  self = Hand { grip, at: pixel, acted_at: pixel, hesitation: pinch_time }
}

// Call this on each frame, with the time since the last.
pub fn Hand.act(edit self, edit world: World, camera: Camera, seconds: F32) {
  if @hesitation > seconds and @at == @acted_at {
    @hesitation -= seconds
  } else {
    @take_effect(edit world, camera, seconds)
  }
}

// Returns the place on the sand where it let go of dung, if it did.
pub fn Hand.release(edit self, edit world: World, camera: Camera) -> Vec2? {
  @take_effect(edit world, camera, 0)
  if @grip == :stars { world.sky.coast(@spin) }
  at = camera.place_under(@at)
  held = replace(edit @grip, :nothing)
  if held == :scoop and at.length() < plain.radius { at } else { none }
}

fn Hand.take_effect(edit self, edit world: World, camera: Camera, seconds: F32) {
  edit sky = world.sky
  match @grip {
    :nothing | :scoop | :ground => return
    :stars => {
      if @hesitation > 0 { sky.spin = 0 }
      @turn_stars(edit sky, camera.unzoomed(@acted_at), camera.unzoomed(@at), seconds)
    }
    :moon(offset) => sky.move_moon(camera.place_under(@at) + offset)
    :brush => {
      from = camera.place_under(@acted_at)
      if @hesitation > 0 { sky.clouds.puff(from, brush_radius, 0.5) }
      wipe(edit sky, from, camera.place_under(@at), seconds)
    }
  }

  (@acted_at, @hesitation) = (@at, 0)
  world.weather.hold_off()
}

// The drag goes around the middle of the window, so it feels the same at any zoom.
fn Hand.turn_stars(edit self, edit sky: Sky, from: Vec2, to: Vec2, seconds: F32) {
  // Near the middle a tiny move is a large angle, so the grip slips there.
  firmness = smoothstep(0, 40, min(to.length(), from.length()))
  angle = plain.angle_between(from, to) * firmness
  sky.turn(angle)

  // A move still counts toward a flick if the clock hasn't ticked since the last.
  interval = max(seconds, 0.0001)
  @spin = mix(angle / interval, @spin, exp(-interval * 12))
}

// Puffs are laid all along the stroke, so that a quick wipe leaves no gaps.
fn wipe(edit sky: Sky, from: Vec2, to: Vec2, seconds: F32) {
  length = (to - from).length()
  puffs = (length / 4).to_int_clamped(0, 200) + 1
  amount = (length / 22 + seconds * 2) / F32(puffs)
  for k in 1..=puffs {
    sky.clouds.puff(from.mix(to, F32(k) / F32(puffs)), brush_radius, amount)
  }
}
