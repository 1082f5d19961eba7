// The stars, and the lines that pick out the constellations by which the beetles steer.
import math { tau }
import shading { Quad, Rgba, Vec2, direction, exp, random, rgb, sin, smoothstep, sqrt, vec2 }
import ../plain
import ../sky { Landmark, moon_radius }
import ./heavens
import ./light { Light }
import ./shapes

// Places are those in the sky before it's turned. `warmth` runs from 0 for blue to 1 for orange.
pub data Star { at: Vec2, brightness: F32, warmth: F32 }
pub data Line { from: Vec2, to: Vec2 }

// Each constellation is one stroke of a pen, from star to star.
fn figure(landmark: Landmark) -> List<(F32, F32)> {
  match landmark {
    :milky_way => []
    :southern_cross => [(0, -10), (6, -2), (1, 11), (-7, -1), (0, -10)]
    :pleiades => [(-6, 1), (-2, 0), (1, -3), (4, -2), (4.5, 1), (1, 2.5), (-2, 0)]
    :orion => [
      (-3, 1), (-9, -13), (0, -19), (7, -12), (3, -1), (0, 0), (-3, 1), (-7, 15), (9, 13), (3, -1),
    ]
    :great_dog => [(9, -8), (1, -9), (-3, 2), (-5, 6), (-11, 10), (-5, 6), (0, 10)]
    :scorpion => [
      (15, -9), (17, -3), (9, -3), (5, -1), (0, 6), (-5, 11), (-13, 10), (-16, 4), (-11, 1),
    ]
  }
}

fn places_in(landmark: Landmark) -> List<Vec2> {
  center = direction(landmark.angle) * landmark.distance
  figure(landmark).map(((x, y)) => center + vec2(x, y))
}

pub fn all_lines() -> List<Line> {
  var lines = List<Line>()
  for landmark in Landmark.all {
    places = places_in(landmark)
    for k in 1..places.size { lines.push(Line { from: places[k - 1], to: places[k] }) }
  }

  lines
}

pub fn all_stars() -> List<Star> {
  var stars = List.filled_by(22_000, faint_star)
  for k, at in Landmark.all.flat_map(places_in) {
    stars.push(Star { at, brightness: 1.6 + random(k) * 1.6, warmth: random(k + 99).powi(2) })
  }

  stars
}

// Half of them are scattered evenly, and the rest crowd along the Milky Way.
fn faint_star(number: Int) -> Star {
  (a, b, c) = (random(number * 5), random(number * 5 + 1), random(number * 5 + 2))
  along = (a - 0.5) * 800
  at = if number % 2 == 0 {
    direction(a * tau) * (sqrt(b) * 440)
  } else {
    vec2(along, heavens.bow(along) + (b - c) * 50).rotate(direction(Landmark.milky_way.angle))
  }

  rank = random(number * 5 + 3)
  Star {
    at,
    brightness: 0.05 + rank.powi(4) * 0.35 + rank.powi(50),
    warmth: random(number * 5 + 4).powi(2),
  }
}

pub fn Star.quad(self, turn: Vec2, light: Light) -> Quad {
  Quad.square(@at.rotate(turn), light.pixel * 2 + 0.3 + @brightness * 1.2)
}

pub fn Star.color_at(self, at: Vec2, turn: Vec2, moon: Vec2, light: Light) -> Rgba {
  distance = (at - @at.rotate(turn)).length()
  width = max(light.pixel * 0.7, 0.14) + @brightness * 0.1
  twinkle = 0.85 + 0.2 * sin(light.time * (1.5 + @warmth * 3) + @at.x * 9)
  point = exp(-(distance / width).powi(2)) * min(0.3 / light.pixel + @brightness * 0.3, 1)
  halo = smoothstep(0.3 + @brightness * 1.2, 0, distance).powi(4) * 0.05
  color = rgb(0.6, 0.8, 1.2).mix(rgb(1.2, 0.8, 0.5), @warmth)
  (color * ((point + halo) * @brightness * twinkle)).with_alpha(visibility(at, moon))
}

pub fn Line.quad(self, turn: Vec2, light: Light) -> Quad {
  Quad.stroke(@from.rotate(turn), @to.rotate(turn), light.pixel + 0.1)
}

pub fn Line.color_at(self, at: Vec2, turn: Vec2, moon: Vec2, light: Light) -> Rgba {
  distance = shapes.limb(at, @from.rotate(turn), @to.rotate(turn), 0.1, 0.1)
  rgb(0.035, 0.075, 0.14).with_alpha(light.coverage(distance) * visibility(at, moon))
}

// Stars fade into the haze at the horizon, and into the glare of the moon.
fn visibility(at: Vec2, moon: Vec2) -> F32 {
  smoothstep(1, 14, at.length() - plain.radius)
    * smoothstep(0, 8, (at - moon).length() - moon_radius)
}
