// The world is a round plain seen from above, with the sky spread out all around its horizon. So
// the way from the middle of the picture to a light is the way that a beetle sees it. Places are
// measured from that middle, with y running down, and angles run clockwise.
import shading { Vec2 }

pub const radius: F32 = 100

// Beyond this the sand gives way to grass, through which no ball can be rolled.
pub const sand_radius: F32 = 96.5

// The nearest place to `at` that's no farther than `reach` from the middle.
pub fn within(at: Vec2, reach: F32) -> Vec2 {
  if at.length() > reach { at.normalize_or_zero() * reach } else { at }
}

pub fn angle_of(way: Vec2) -> F32 { way.y.atan2(way.x) }

// The shortest turn from one way to another.
pub fn angle_between(from: Vec2, to: Vec2) -> F32 { from.cross(to).atan2(from.dot(to)) }
