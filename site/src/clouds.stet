// The clouds are a grid of vapor, which the wind slides over the world.
import shading { Vec2, floor, fract, mix, modulo, smoothstep, vec2 }

// Clouds reach this far from the middle along each axis, and then thin out to nothing.
pub const extent: F32 = 420
const fringe: F32 = 20

// The grid wraps around. It's wider than the clouds' reach by more than one drifts in its lifetime,
// so none comes back in at the other side.
const side = 136
const cell_size: F32 = 7
const wind = vec2(2.2, -0.5)
const thickest: F32 = 1.3
const lifetime: F32 = 26

pub type Clouds { pub readonly vapor: List<F32>, pub readonly drift: Vec2 }

pub fn Clouds.new() -> Clouds {
  Clouds { vapor: List.filled(side * side, 0), drift: vec2(0, 0) }
}

pub fn Clouds.step(edit self, seconds: F32) {
  @drift = (@drift + wind * seconds).map(x => modulo(x, side * cell_size))
  for edit vapor in @vapor { vapor = max(vapor - seconds * thickest / lifetime, 0) }
}

// Adds a soft round puff. An amount of 1 is enough to hide the sky at its center.
pub fn Clouds.puff(edit self, at: Vec2, radius: F32, amount: F32) {
  center = (at - @drift) / cell_size
  reach = whole(radius / cell_size) + 1
  for y in whole(center.y) - reach..=whole(center.y) + reach {
    for x in whole(center.x) - reach..=whole(center.x) + reach {
      cell = vec2(F32(x), F32(y))
      distance = (cell - center).length() * cell_size
      share = smoothstep(radius, radius * 0.3, distance) * thinning(cell * cell_size + @drift)
      edit vapor = @vapor[cell_index(x, y)]
      vapor = min(vapor + amount * share, thickest)
    }
  }
}

// How much of the light gets through at this place, from 0 to 1.
pub fn Clouds.clearness(self, at: Vec2) -> F32 { 1 - cover(vapor_at(@vapor, @drift, at)) }

// How much this much vapor hides, from 0 to 1.
pub fn cover(vapor: F32) -> F32 { smoothstep(0.1, 0.6, vapor) }

// Blends the four cells around a place. The shaders call this too, so the clouds that the viewer
// sees are the ones that the beetles see.
pub fn vapor_at(vapor: [F32], drift: Vec2, at: Vec2) -> F32 {
  cell = (at - drift) / cell_size
  (x, y) = (whole(cell.x), whole(cell.y))
  top = mix(vapor[cell_index(x, y)], vapor[cell_index(x + 1, y)], fract(cell.x))
  bottom = mix(vapor[cell_index(x, y + 1)], vapor[cell_index(x + 1, y + 1)], fract(cell.x))
  mix(top, bottom, fract(cell.y)) * thinning(at)
}

fn thinning(at: Vec2) -> F32 {
  smoothstep(extent + fringe, extent, max(at.x.abs(), at.y.abs()))
}

inline fn cell_index(x: Int, y: Int) -> Int { y.floor_mod(side) * side + x.floor_mod(side) }

// The limits let a shader work in 32 bits.
inline fn whole(x: F32) -> Int { floor(x).to_int_clamped(-10_000, 10_000) }
