// These run the shader on the CPU, and judge it by the light that the beetles get.
import shading { Rgb, direction, rgba }
import ../compass { Kind }
import ./beetles { color_of }
import ./heavens
import ./sand

// The most that a screen's red, green or blue differs by, out of 255.
fn difference(a: Rgb, b: Rgb) -> F32 {
  gap = (a.min(shading.white).to_srgb() - b.min(shading.white).to_srgb()).map(shading.abs)
  max(gap.r, max(gap.g, gap.b)) * 255
}

fn under(cloud: Rgba, color: Rgb) -> Rgb { color.mix(cloud.rgb(), cloud.a) }

fn expect_true_to_life(night_sky: Sky, at: Vec2, light: Light) {
  depth = depth_at(night_sky.clouds.vapor, night_sky.clouds.drift, at)
  cloud = color_at(at, depth, direction(0), night_sky.moon, light)
  clearness = night_sky.clouds.clearness(at)

  is_on_plain = at.length() < plain.radius
  ground = sand.color_at(at, transparent, light)
  backdrop = if is_on_plain { ground } else { heavens.color_at(at, direction(0), light) }
  change = difference(under(cloud, backdrop), backdrop)
  if clearness > 0.75 { expect change <= 20 }
  if clearness >= 0.25 { return }

  if not is_on_plain { return expect_solid_in_sky(night_sky, at, cloud, backdrop) }
  expect change >= 40
  if at.length() > plain.sand_radius - 5 { return }

  // It shows over tracks and beetles too, and they show through it.
  tracks = [rgba(0, 0, 0.6, 0), rgba(0, 0, 0, 0.6)].map(relief => sand.color_at(at, relief, light))
  for mark in tracks + Kind.all.map(kind => color_of(kind) * 0.6) {
    expect difference(under(cloud, mark), mark) >= 30
    expect difference(under(cloud, mark), under(cloud, ground)) >= 30
  }
}

// The fringe is lighter than the sky, or else is thick and happens to match a bright patch of it.
// The lights don't show through the middle, and the moon doesn't show through any of it.
fn expect_solid_in_sky(night_sky: Sky, at: Vec2, cloud: Rgba, backdrop: Rgb) {
  is_matched = cloud.a > 0.3 and max(backdrop.r, backdrop.b) > 0.08
  expect difference(under(cloud, backdrop), backdrop) >= 25 or is_matched
  if at.length() < plain.radius + 5 { return }

  around = List.filled_by(12, k => at + direction(F32(k) * tau / 12) * 11)
  if around.all(place => night_sky.clouds.clearness(place) < 0.1) { expect cloud.a > 0.7 }
  if (at - night_sky.moon).length() < sky.moon_radius { expect cloud.a > 0.7 }
}

data Puff { x: i8, y: i8, radius: u8, amount: u8 }

test "any cloud is plain to see where it takes most of the light, and thin where it takes little" (
  puffs: [Puff; 3],
  age: u8,
  hour: u8,
  moon: (i8, i8),
) {
  var night_sky = Sky()
  night_sky.move_moon(vec2(F32(moon.0), F32(moon.1)) * 1.5)
  for puff in puffs {
    center = vec2(F32(puff.x), F32(puff.y)) * 1.3
    night_sky.clouds.puff(center, 28 + F32(puff.radius) / 5, 0.5 + F32(puff.amount) / 100)
  }

  night_sky.step(F32(age) / 16)
  light = Light(night_sky, F32(hour) * 3600 + F32(age), 0.3)
  for y in -40..=40 {
    for x in -40..=40 {
      expect_true_to_life(night_sky, vec2(F32(x), F32(y)) * 4.3, light)
    }
  }
}
