// The stars, the moon and the clouds, and what can be seen of them from the plain.
import math { tau }
import shading { Vec2, direction, exp, modulo, smoothstep, vec2 }
import ./clouds { Clouds }
import ./compass { View }
import ./plain

pub const moon_radius: F32 = 9
pub const moon_distance: F32 = 135  // This is where it rides unless it's dragged.

// The stars coast no faster than this, which the beetles can just keep up with.
const fastest_coast: F32 = 0.6

// The parts of the starry sky that are bright enough for a beetle, and where they are before it has
// been turned.
pub table Landmark | angle: F32 | distance: F32 {
  milky_way        | -0.35      | 142
  southern_cross   | 0.62       | 140
  pleiades         | 1.6        | 128
  orion            | 2.72       | 146
  great_dog        | 4.0        | 138
  scorpion         | 5.25       | 136
}

// The stars have been turned by `angle`, and are coasting at `spin` radians a second. `size` is
// that of the whole picture.
pub data Sky {
  angle: F32 = 0,
  spin: F32 = 0,
  moon: Vec2 = vec2(-128, -38),
  clouds: Clouds,
  size: Vec2 = vec2(378, 236),
}

pub fn Sky.new() -> Sky { Sky { clouds: Clouds() } }

// A spin dies away slowly, which is what opens the beetles' circles out into spirals.
pub fn Sky.step(edit self, seconds: F32) {
  @turn(@spin * seconds)
  @spin *= exp(-seconds / 16)
  @clouds.step(seconds)
}

pub fn Sky.turn(edit self, angle: F32) { @angle = modulo(@angle + angle, tau) }

pub fn Sky.coast(edit self, spin: F32) { @spin = spin.clamp(-fastest_coast, fastest_coast) }

// The moon stays in the picture, and sets no farther than just out of sight, so it can't be lost.
pub fn Sky.move_moon(edit self, to: Vec2) {
  outward = to.normalize() else return
  lowest = plain.radius - moon_radius
  @moon = @in_picture(if to.length() < lowest { outward * lowest } else { to }, moon_radius)
}

// Lowers a place until it's this far inside the picture. Its bearing stays, since beetles steer by
// that.
fn Sky.in_picture(self, place: Vec2, margin: F32) -> Vec2 {
  excess = place.abs() / (@size / 2 - margin)
  place / max(1, max(excess.x, excess.y))
}

// However large the picture is, the moon stays where a cloud can cover it.
pub fn Sky.fit(edit self, size: Vec2) {
  @size = size.map(length => min(length, clouds.extent * 2))
  @move_moon(@moon)
}

pub fn Sky.place_of(self, landmark: Landmark) -> Vec2 {
  direction(landmark.angle + @angle) * landmark.distance
}

// This runs from 1 for a clear moon to 0 for one that has set, or is behind a cloud.
pub fn Sky.moonlight(self) -> F32 {
  risen = smoothstep(-moon_radius, moon_radius, @moon.length() - plain.radius)
  risen * @clouds.clearness(@moon)
}

// The lights as they look to someone facing along the x axis. They're so far away that they lie in
// the same direction from everywhere on the plain. A light that's out of the picture is hidden by
// a cloud at the edge, since the viewer can put none farther out.
pub fn Sky.view(self) -> View {
  var stars = compass.darkness.stars
  for landmark in Landmark.all {
    place = @place_of(landmark)
    stars[Int(landmark)] = place.normalize_or_zero() * @clouds.clearness(@in_picture(place, 0))
  }

  View { moon: @moon.normalize_or_zero() * @moonlight(), stars }
}
