// The dark of the sky, the Milky Way, and the moon.
import shading { Rgb, Vec2, direction, exp, rgb, smoothstep, sqrt, vec2 }
import ../plain
import ../sky { Landmark, moon_radius }
import ./light { Light }
import ./shapes { billows }

// The middle of the Milky Way bows out to one side, by this much at each distance along it.
pub fn bow(along: F32) -> F32 { along * along / 1100 - 18 }

// `turn` is the direction to which the stars have been turned.
pub fn color_at(at: Vec2, turn: Vec2, light: Light) -> Rgb {
  height = max(at.length() - plain.radius, 0)
  moonward = at.normalize_or_zero().dot(light.toward_moon) * 0.5 + 0.5
  afterglow = rgb(0.03, 0.13, 0.2).mix(rgb(0.42, 0.2, 0.1), moonward.powi(3) * light.moonlight)
  night = rgb(0.002, 0.003, 0.011) + rgb(0.008, 0.02, 0.06) * exp(-height / 34)
  unturned = at.rotate(vec2(turn.x, -turn.y)).rotate(direction(-Landmark.milky_way.angle))
  night + afterglow * exp(-height / 8.5) + milky_way(unturned) * smoothstep(-4, 24, height)
}

// Here x runs along the band, toward its bright core.
fn milky_way(at: Vec2) -> Rgb {
  (wisps, dust) = (billows(at * 0.07), billows(at * vec2(0.045, 0.075) + 31))
  across = at.y - bow(at.x)
  core = exp(-((at.x - Landmark.milky_way.distance) / 55).powi(2) - (across / 24).powi(2))
  band = exp(-(across / 30).powi(2)) + exp(-(across / 70).powi(2)) * 0.25
  rift = exp(-((across + (dust - 0.5) * 50) / 8).powi(2)) * smoothstep(0.75, 0.35, wisps)
  glow =
    rgb(0.035, 0.05, 0.14).mix(rgb(0.09, 0.04, 0.13), dust) * band + rgb(0.4, 0.27, 0.13) * core
  glow * ((0.15 + wisps * wisps * 2.6) * (1 - rift * 0.93))
}

// Lays the moon and its halo over the sky's color, at this offset from the moon's center.
pub fn moon_over(color: Rgb, offset: Vec2, light: Light) -> Rgb {
  outside = offset.length() - moon_radius
  halo = rgb(0.5, 0.36, 0.17) * exp(-max(outside, 0) / 2.6)
    + rgb(0.09, 0.075, 0.075) * exp(-max(outside, 0) / 15)
  if outside > light.pixel { return color + halo }

  bulge = sqrt(max(1 - offset.length_squared() / (moon_radius * moon_radius), 0))
  surface = offset / (1 + bulge * 0.6)
  seas = smoothstep(0.36, 0.66, billows(surface * 0.4 + 12))
  face = rgb(1.15, 1.02, 0.74).mix(rgb(0.66, 0.56, 0.43), seas)
    * (0.72 + billows(surface * 1.7) * 0.3 + bulge * 0.12)
  (color + halo).mix(face, light.coverage(outside))
}
