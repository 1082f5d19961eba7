// Making clouds, and how they look.
import shading { Vec2, vec2 }
import test_tabs { BrowserTab, TestColor, css, wait }
import ../camera { Camera }
import ../compass { Kind }
import ../draw/light { Light }
import ../draw/shapes
import ../hand { Hand }
import ../stage
import ../strokes { on_deepest, strokes_of }
import ../world { World }
import ./helpers/colors { color_of, draw, is_dung, is_moon }
import ./helpers/opening { open_at_dusk, open_world }
import ./helpers/places { first_moon, large_window }
import ./helpers/steps { drag, tap }

with test_tabs

test "a wiped cloud covers the moon, and a tap drops a heap" {
  set_time_limit(8m)
  tab = open_world()
  tab.click("Clouds")
  expect tab.is_visible("Wipe clouds over the lights, or over the beetles themselves.")
  drag(tab, vec2(-150, -70), first_moon)
  tab.click("Dung")
  tap(tab, vec2(-78, 30))
  wait(500ms)
  draw(tab, frames: 2)
  expect color_of(tab, first_moon).r < 215 and color_of(tab, vec2(-150, -70)).r > 55
  expect is_dung(color_of(tab, vec2(-80, 31)))
}

test "a cloud from the keyboard holds off the sky's own moods" {
  set_time_limit(8m)
  tab = open_world()
  tab.press("c")
  wait(13s)
  draw(tab, frames: 2)
  expect is_moon(color_of(tab, first_moon))
}

// The places where there's nothing but sand, which would look the same all night but for clouds.
fn bare(twin: World, places: [Vec2]) -> List<Vec2> {
  (strokes, in_open) = (strokes_of(twin), twin.colony.beetles.filter(one => one.sunk <= 0.9))
  shadow = Light(twin.sky, 0, 1).shadow * 2  // This is a flier's.
  places.filter(at => {
    twin.colony.heaps.all(heap => (heap.at - at).length() > 14)
      and in_open.all(one => (one.at - at).length() > 2.5 and (one.at + shadow - at).length() > 1)
      and twin.seedlings.all(seedling => (seedling.at - at).length() > 2)
      and strokes.all(
        stroke => shapes.limb(at, stroke.from, stroke.to, 0, 0) > stroke.size * 0.42 + 0.35
      )
  })
}

fn difference(a: TestColor, b: TestColor) -> Int {
  max((a.r - b.r).abs(), max((a.g - b.g).abs(), (a.b - b.b).abs()))
}

fn set_moon(tab: BrowserTab, edit twin: World) {
  camera = Camera(vec2(F32(large_window.width), F32(large_window.height)))
  (from, to) = (vec2(206, 271), vec2(500, 400))
  tab.point_at(css("canvas"), F64(from.x), F64(from.y))
  tab.pointer_down()
  tab.point_at(css("canvas"), F64(to.x), F64(to.y))
  tab.pointer_up()

  var hand = Hand()
  hand.press(twin, camera, :sky, from)
  hand.at = to
  _ = hand.release(edit twin, camera)
  expect twin.sky.moonlight() == 0
}

fn deepest_under_cloud(twin: World, kind: Kind) -> List<Vec2> {
  fresh = strokes_of(twin)
    .filter(one => one.ended > F32(twin.time) - 15 and (one.to - one.from).length() > 3)
  on_deepest(fresh, kind, 0.7).filter(at => twin.sky.clouds.clearness(at) < 0.25)
}

test "C's cloud is plain to see wherever it blinds, shows the tracks through it, and then goes" {
  set_time_limit(48m)
  tab = open_at_dusk()
  tab.resize(large_window.width, large_window.height)
  wait(100ms)
  var twin = stage.opening_scene()
  twin.step(0.1)
  if each(false, true) { set_moon(tab, edit twin) }
  draw(tab)
  twin.step(0.1)
  grid = List.filled_by(2400, k => vec2(F32(k % 60) * 1.8 - 40, F32(k / 60) * 1.6 - 30))
  bare_at_first = bare(twin, grid)
  sand = Map.of(bare_at_first, at => ("{at}", color_of(tab, at, window: large_window)))

  tab.press("c")
  twin.sky.clouds.puff(vec2(0, 0), 75, 1)
  twin.weather.hold_off()
  for frames in [30, 30, 30, 110] {
    draw(tab, frames: frames)
    for _ in 0..frames { twin.step(0.1) }
    places = bare(twin, bare_at_first)
    for at in places {
      change = difference(color_of(tab, at, window: large_window), sand["{at}"])
      clearness = twin.sky.clouds.clearness(at)
      if clearness < 0.25 { expect change >= 40 }
      if clearness > 0.75 { expect change <= 20 }
      if frames == 110 { expect clearness == 1 and change <= 2 }
    }

    expect places.size > 10
    if frames == 110 { break }
    veiled = places
      .filter(at => twin.sky.clouds.clearness(at) < 0.25)
      .map(at => color_of(tab, at, window: large_window))
    expect veiled.size > 10
    for kind in Kind.all {
      tracks =
        deepest_under_cloud(twin, kind)[..5].map(at => color_of(tab, at, window: large_window))
      expect tracks.count(track => veiled.all(color => difference(track, color) >= 25)) >= 3
    }
  }
}
