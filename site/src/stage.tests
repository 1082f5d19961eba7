// The engraving, as the viewer has it on the page.
import math { tau }
import test_tabs { BrowserTab, TestColor, css, wait }
import ./app { amounts, color_of, first_drawn, first_moon, is_moon, is_sand, open_world, pixel_of }

with test_tabs

fn is_pressed(tab: BrowserTab, button: Str) -> Bool {
  tab.attribute(button, "aria-pressed") == "true"
}

fn press_all(tab: BrowserTab, keys: Str) {
  for key in keys.words() { tab.press(key) }
}

// Places that are spread evenly over a disk.
fn scatter(count: Size, radius: F32) -> List<Vec2> {
  List.filled_by(
    count,
    k => direction(F32(k) * tau * 0.382) * (F32(k) / F32(count)).sqrt() * radius,
  )
}

// Draws the next frame, and returns its colors at these places.
fn look(tab: BrowserTab, places: [Vec2]) -> List<TestColor> {
  tab.set_gpu_drawing(true)
  wait(100ms)
  colors = places.map(place => color_of(tab, place))
  tab.set_gpu_drawing(false)
  colors
}

fn is_unbegun(tab: BrowserTab) -> Bool {
  amounts(tab) == [0, 0, 0, 0] and tab.is_visible("8 of 8 heaps left") and tab.is_disabled("Undo")
}

test "E opens on bare sand with the Dung tool, and nothing happens there by itself" {
  set_time_limit(16m)
  tab = open_world()
  expect not is_pressed(tab, "Engrave") and tab.count(css(".heaps")) == 0
  tab.press("e")
  expect is_pressed(tab, "Engrave") and is_pressed(tab, "Dung") and is_pressed(tab, "Blue")
  expect is_unbegun(tab)

  // The sand, the moon and the Milky Way's core.
  places = scatter(100, 80) + [first_moon, vec2(136, -38)]
  at_first = look(tab, places)
  expect at_first[..100].all(is_sand) and is_moon(at_first[100]) and at_first[101].r > 80
  app.drag(tab, vec2(130, 20), vec2(130, 20))
  tab.press("f")
  wait(1m)
  expect look(tab, places) == at_first
  expect is_pressed(tab, "Dung") and is_pressed(tab, "Blue") and is_unbegun(tab)
}

test "each plain comes back just as it was left, even if the GPU has been away" {
  set_time_limit(16m)
  (tab, twin) = (open_world(), first_drawn())
  wait(200ms)
  tab.press("p")
  tally = tab.texts(css(".tally"))

  // These beetles have just begun something new, so the picture of them is still being eased.
  starting = twin.colony.beetles.filter(one => one.elapsed < 0.15)
  places = scatter(60, 115)
    + starting.filter(one => one.activity is not :resting | :seeking(_)).map(one => one.at)
  picture = look(tab, places)

  press_all(tab, "e p d c right right")
  wait(30s)
  tab.press("p")
  (engraved_tally, engraved) = (tab.texts(css(".tally")), look(tab, places[..60]))
  expect amounts(tab)[3] == 8000 and engraved != picture[..60]
  press_all(tab, "e u g")
  expect tab.texts(css(".tally")) == tally and look(tab, places) == picture

  tab.lose_gpu(missing_for: 10s)
  wait(12.5s)
  tab.press("e")
  expect tab.texts(css(".tally")) == engraved_tally and look(tab, places[..60]) == engraved
  expect is_pressed(tab, "Blue")
  tab.press("u")
  expect is_unbegun(tab) and look(tab, scatter(100, 80)).all(is_sand)
}

test "switching shows the whole plain, stops following and lets go of a drag, but keeps the pace" {
  set_time_limit(8m)
  tab = open_world()
  press_all(tab, "b f h")
  wait(1s)
  expect tab.count(css(".zoomed")) == 1 and tab.count(css(".closeup, .holding")) == 2
  tab.click("Engrave")
  expect tab.count(css(".zoomed, .closeup, .holding")) == 0 and is_pressed(tab, "Fast forward")

  // This dung is picked up in the engraving, and let go in the night.
  tab.press("p")
  tab.point_at(css("canvas"), pixel_of(vec2(40, 0)).0, pixel_of(vec2(40, 0)).1)
  tab.pointer_down()
  tab.press("e")
  dropped = amounts(tab)[3]
  tab.pointer_up()
  wait(500ms)
  expect amounts(tab)[3] == dropped and is_pressed(tab, "Pause")

  // The camera is all the way out at once, so a tap at the edge of the window is in the sky.
  tab.press("e")
  app.drag(tab, vec2(110, 0), vec2(110, 0))
  expect amounts(tab)[3] == 0
  app.drag(tab, vec2(90, 0), vec2(90, 0))
  expect amounts(tab)[3] == 8000

  // Once there's a heap, the tool is left alone.
  tab.click("Clouds")
  press_all(tab, "e e")
  expect is_pressed(tab, "Clouds")
}

test "there are eight drops, counting those that join a heap, and each can be undone" {
  set_time_limit(8m)
  tab = open_world()
  press_all(tab, "e p d g d d d d d d d d")
  expect amounts(tab) == [64_000, 0, 0, 64_000] and tab.is_visible("0 of 8 heaps left")
  app.drag(tab, vec2(50, 0), vec2(50, 0))
  expect amounts(tab) == [64_000, 0, 0, 64_000]

  // A key that's held down undoes only one.
  tab.key_down("u")
  tab.key_repeat("u")
  tab.key_up("u")
  expect amounts(tab) == [56_000, 0, 0, 56_000] and tab.is_visible("1 of 8 heaps left")
  for _ in 0..7 { tab.click("Undo") }
  expect is_unbegun(tab)
  tab.press("u")
  expect is_unbegun(tab) and is_pressed(tab, "Gold")

  // The keys still work, though the button that had the focus is disabled, or gone.
  tab.press("d")
  expect tab.is_visible("7 of 8 heaps left")
  tab.click("Blue")
  expect is_pressed(tab, "Blue") and not is_pressed(tab, "Gold")
  press_all(tab, "e e")
  expect tab.is_visible("7 of 8 heaps left")
  tab.reload()
  wait(300ms)
  tab.press("e")
  expect is_unbegun(tab)
}

test "Undo stops following and lets go of a drag, but leaves the pace, zoom, tool and switch" {
  set_time_limit(8m)
  tab = open_world()
  press_all(tab, "e d g f")
  wait(4s)
  press_all(tab, "d b h")
  expect tab.count(css(".closeup, .holding")) == 2
  tab.press("u")
  expect tab.count(css(".closeup, .holding")) == 0 and tab.count(css(".zoomed")) == 1
  expect is_pressed(tab, "Fast forward") and is_pressed(tab, "Dung") and is_pressed(tab, "Gold")
  expect tab.is_visible("7 of 8 heaps left")
}
