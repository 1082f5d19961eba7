// The clouds, silvered on the side that faces the moon.
import gpu { Buffer }
import graphics { RenderPass }
import shading { Rgba, Vec2, exp, mix, rgb, saturate, smoothstep, transparent, vec2 }
import ../clouds { cover, vapor_at }
import ../plain
import ../sky { Sky }
import ./light { Light }
import ./shapes { billows }

pub fn draw(edit pass: RenderPass, sky: Sky, light: Light) {
  (cells, drift, moon) = (Buffer.of(sky.clouds.vapor), sky.clouds.drift, sky.moon)
  pass.fill_with_alpha(
    :alpha,
    pixel => cloud_at(cells.items(), drift, moon, pixel.position_2d(), light),
  )
}

fn cloud_at(cells: [F32], drift: Vec2, moon: Vec2, at: Vec2, light: Light) -> Rgba {
  here = vapor_at(cells, drift, at)
  if here <= 0 { return transparent }
  moonward = at + (moon - at).normalize_or_zero() * 4
  beside = ruffle(vapor_at(cells, drift, moonward), moonward, light)
  color_at(at, ruffle(here, at, light), beside, moon)
}

// The grid is smooth, so billows are added to it, which roll along with the wind.
fn ruffle(vapor: F32, at: Vec2, light: Light) -> F32 {
  bumps = billows((at - vec2(2.6, -0.3) * light.time) * vec2(0.04, 0.058)) - 0.5
  vapor * 0.8 + bumps * 1.5 * smoothstep(0, 0.3, vapor)
}

// A place is lit if the cloud is thinner beside it, on the way to the moon.
fn color_at(at: Vec2, here: F32, beside: F32, moon: Vec2) -> Rgba {
  lit = saturate(0.35 + (here - beside) * 1.0)
  lining = exp(-(at - moon).length() / 26) * exp(-here * 1.6)
  color = rgb(0.045, 0.055, 0.13).mix(rgb(0.3, 0.31, 0.45), lit) + rgb(1.3, 0.95, 0.55) * lining

  // Over the plain it's only a veil, so that the viewer can watch the beetles lose their way.
  opacity = mix(0.5, 1, smoothstep(-14, 4, at.length() - plain.radius))
  color.with_alpha(cover(here) * opacity)
}
