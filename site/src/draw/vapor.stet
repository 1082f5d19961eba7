// The clouds, silvered on the side that faces the moon. Whether one shows depends on the light that
// it takes from the beetles. Its billows only shade it and fray its edge.
import gpu { Buffer }
import graphics { RenderPass }
import math { tau }
import shading {
  Rgba, Vec2, direction, exp, floor, ln, mix, rgb, saturate, sin, smoothstep, transparent, vec2,
}
import ../clouds { cover, vapor_at }
import ../plain
import ../sky { Sky }
import ./heavens
import ./light { Light }
import ./shapes { billows }

pub fn draw(edit pass: RenderPass, sky: Sky, light: Light) {
  (cells, drift) = (Buffer.of(sky.clouds.vapor), sky.clouds.drift)
  (turn, moon) = (direction(sky.angle), sky.moon)

  // A clear sky is drawn too, so that the first cloud doesn't have to wait for its shader.
  is_clear = sky.clouds.vapor.all(vapor => vapor == 0)
  pass.fill_with_alpha(:alpha, pixel => {
    if is_clear { return transparent }
    at = pixel.position_2d()
    color_at(at, depth_at(cells.items(), drift, at), turn, moon, light)
  })
}

// `hidden` is the share of the light that's taken here. Its outline is hard, and shows the grid, so
// the billows are heaped on `bulk`, which is a blur of it.
data Depth { hidden: F32, bulk: F32 }

fn depth_at(cells: [F32], drift: Vec2, at: Vec2) -> Depth {
  hidden = cover(vapor_at(cells, drift, at))
  var sum = hidden
  for k in 0..7 {
    sum += cover(vapor_at(cells, drift, at + direction(F32(k) * tau / 7) * 9))
  }

  Depth { hidden, bulk: sum / 8 }
}

fn color_at(at: Vec2, depth: Depth, turn: Vec2, moon: Vec2, light: Light) -> Rgba {
  if depth.bulk <= 0 { return transparent }
  billow = billow_at(at - vec2(2.6, -0.3) * light.time)
  heaped = depth.bulk + (billow.height - 0.6) * 0.8
  facing = billow.lean.dot((moon - at).normalize_or_zero()) * (0.5 + light.moonlight * 0.3)
  lit = smoothstep(0.3, 0.9, heaped) * saturate(0.15 + billow.height * 0.7 + facing)
  silver = rgb(0.76, 0.84, 1).mix(rgb(0.86, 0.88, 1), light.moonlight)

  // Where under a quarter of the light is taken there are only wisps. Where over three quarters is,
  // there's a veil that no billow can cut through. It's pale so as to show on the sand, and thin so
  // that the viewer can watch the beetles lose their way.
  wisps = smoothstep(0, 0.4, depth.bulk * (0.2 + billow.height * 1.4))
  body = smoothstep(0.25, 0.75, depth.hidden).pow(mix(2.5, 0.8, billow.height))
  over_sand = mix(wisps * 0.0095, mix(0.145, 0.28, lit), body)
  altitude = at.length() - plain.radius
  if altitude <= 0 { return silver.with_alpha(over_sand) }

  // In the sky the veil is a fringe, as thick as it has to be to show on the glow behind it. The
  // billows there are solid, and so is all that's in the glare of the moon.
  behind = heavens.color_at(at, turn, light)
  glow = min(min(behind.r, behind.g), 0.5)
  fringe = mix(wisps * (0.008 + glow * 0.36), 0.03 + glow, body)
  glare = exp(-(at - moon).length() / 26)
  solid = smoothstep(0.2, 0.85, heaped).powi(2)
    + smoothstep(0.65, 1, depth.bulk)
    + smoothstep(0.15, 0.6, glare)
  lining = rgb(1.3, 0.95, 0.55) * (glare * (0.15 + lit * 0.3))
  bank = rgb(0.12, 0.135, 0.23).mix(silver * 0.52, lit) + lining
  in_sky = smoothstep(0, 5, altitude)
  shapes.over(
    bank,
    min(solid, 1) * body * depth.hidden * in_sky,
    silver,
    mix(over_sand, fringe, in_sky),
  )
}

// `height` runs from 0 in a crease to 1 on a crest, and `lean` points downhill.
data Billow { height: F32, lean: Vec2 }

// Small domes on large ones, ruffled so that none is quite round.
fn billow_at(at: Vec2) -> Billow {
  ruffle = vec2(billows(at * 0.22), billows(at * 0.22 + 40)) - 0.5
  large = dome_at((at + ruffle * 5) / 19)
  small = dome_at((at + ruffle * 5).rotate(vec2(0.8, 0.6)) / 7)
  Billow {
    height: saturate(large.height * 0.65 + small.height * 0.35 + ruffle.x * 0.3),
    lean: large.lean * 0.7 + small.lean.rotate(vec2(0.8, -0.6)) * 0.45,
  }
}

// There's a dome somewhere in each square of a grid, and neighbors melt into each other.
fn dome_at(at: Vec2) -> Billow {
  var total: F32 = 0, lean = vec2(0, 0)
  for y in -1..=1 {
    for x in -1..=1 {
      square = at.map(floor) + vec2(F32(x), F32(y))
      scatter = vec2(
        sin(square.dot(vec2(2.4, 5.1)) + sin(square.x * 7.7) * 3),
        sin(square.dot(vec2(4.3, 1.9)) + sin(square.y * 5.3) * 3),
      )
      offset = at - square - 0.5 - scatter * 0.33
      weight = exp(-offset.length_squared() * 14)
      total += weight
      lean += offset * weight
    }
  }

  Billow { height: saturate(1 + ln(total) / 7), lean: lean / total }
}
