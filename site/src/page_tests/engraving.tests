// The second plain: going there and back, its eight heaps, and that nothing on it fades.
import shading { Vec2, direction, vec2 }
import test_tabs { css, wait }
import ../compass { Kind }
import ../strokes { on_deepest, strokes_of }
import ../world { World }
import ./helpers/colors { has_color_of, is_green, is_moon, is_sand, look }
import ./helpers/opening { first_drawn, open_world, twin_with_a_heap }
import ./helpers/places { first_moon, scatter }
import ./helpers/png_reader { read_png }
import ./helpers/readings { amounts, is_pressed, is_unbegun }
import ./helpers/saved { saved_color, saved_file }
import ./helpers/steps { press_all, press_at, tap }

with test_tabs

test "E opens on bare sand with the Dung tool, and nothing happens there by itself" {
  set_time_limit(16m)
  tab = open_world()
  expect not is_pressed(tab, "Engrave") and tab.count(css(".heaps")) == 0
  tab.press("e")
  expect is_pressed(tab, "Engrave") and is_pressed(tab, "Dung") and is_pressed(tab, "Blue")
  expect is_unbegun(tab)

  // The sand, the moon and the Milky Way's core.
  places = scatter(100, 80) + [first_moon, vec2(136, -38)]
  at_first = look(tab, places)
  expect at_first[..100].all(is_sand) and is_moon(at_first[100]) and at_first[101].r > 80
  tap(tab, vec2(130, 20))
  tab.press("f")
  wait(1m)
  expect look(tab, places) == at_first
  expect is_pressed(tab, "Dung") and is_pressed(tab, "Blue") and is_unbegun(tab)
}

test "each plain comes back just as it was left, even if the GPU has been away" {
  set_time_limit(16m)
  (tab, twin) = (open_world(), first_drawn())
  wait(200ms)
  tab.press("p")
  tally = tab.texts(css(".tally"))

  // These beetles have just begun something new, so the picture of them is still being eased.
  starting = twin.colony.beetles.filter(one => one.elapsed < 0.15)
  places = scatter(60, 115)
    + starting.filter(one => one.activity is not :resting | :seeking(_)).map(one => one.at)
  picture = look(tab, places)

  press_all(tab, "e p d c right right")
  wait(30s)
  tab.press("p")
  (engraved_tally, engraved) = (tab.texts(css(".tally")), look(tab, places[..60]))
  expect amounts(tab)[3] == 8000 and engraved != picture[..60]
  press_all(tab, "e u g")
  expect tab.texts(css(".tally")) == tally and look(tab, places) == picture

  tab.lose_gpu(missing_for: 10s)
  wait(12.5s)
  tab.press("e")
  expect tab.texts(css(".tally")) == engraved_tally and look(tab, places[..60]) == engraved
  expect is_pressed(tab, "Blue")
  tab.press("u")
  expect is_unbegun(tab) and look(tab, scatter(100, 80)).all(is_sand)
}

test "switching shows the whole plain, stops following and lets go of a drag, but keeps the pace" {
  set_time_limit(8m)
  tab = open_world()
  press_all(tab, "b f h")
  wait(1s)
  expect tab.count(css(".zoomed")) == 1 and tab.count(css(".closeup, .holding")) == 2
  tab.click("Engrave")
  expect tab.count(css(".zoomed, .closeup, .holding")) == 0 and is_pressed(tab, "Fast forward")

  // This dung is picked up in the engraving, and let go in the night.
  tab.press("p")
  press_at(tab, vec2(40, 0))
  tab.press("e")
  dropped = amounts(tab)[3]
  tab.pointer_up()
  wait(500ms)
  expect amounts(tab)[3] == dropped and is_pressed(tab, "Pause")

  // The camera is all the way out at once, so a tap at the edge of the window is in the sky.
  tab.press("e")
  tap(tab, vec2(110, 0))
  expect amounts(tab)[3] == 0
  tap(tab, vec2(90, 0))
  expect amounts(tab)[3] == 8000

  // Once there's a heap, the tool is left alone.
  tab.click("Clouds")
  press_all(tab, "e e")
  expect is_pressed(tab, "Clouds")
}

test "there are eight drops, counting those that join a heap, and each can be undone" {
  set_time_limit(8m)
  tab = open_world()
  press_all(tab, "e p d g d d d d d d d d")
  expect amounts(tab) == [64_000, 0, 0, 64_000] and tab.is_visible("0 of 8 heaps left")
  tap(tab, vec2(50, 0))
  expect amounts(tab) == [64_000, 0, 0, 64_000]

  // A key that's held down undoes only one.
  tab.key_down("u")
  tab.key_repeat("u")
  tab.key_up("u")
  expect amounts(tab) == [56_000, 0, 0, 56_000] and tab.is_visible("1 of 8 heaps left")
  for _ in 0..7 { tab.click("Undo") }
  expect is_unbegun(tab)
  tab.press("u")
  expect is_unbegun(tab) and is_pressed(tab, "Gold")

  // The keys still work, though the button that had the focus is disabled, or gone.
  tab.press("d")
  expect tab.is_visible("7 of 8 heaps left")
  tab.click("Blue")
  expect is_pressed(tab, "Blue") and not is_pressed(tab, "Gold")
  press_all(tab, "e e")
  expect tab.is_visible("7 of 8 heaps left")
  tab.reload()
  wait(300ms)
  tab.press("e")
  expect is_unbegun(tab)
}

test "with no heaps left, the Dung tool's hint says so, and only in the engraving" {
  set_time_limit(8m)
  (tab, hint) = (open_world(), css(".hint"))
  tab.resize(1280, 800)
  press_all(tab, "e p d d d d d d d d")
  expect tab.texts(hint) == ["No heaps left. Undo gives one back."]
  tab.click("Follow")
  expect tab.texts(hint) == ["Tap a beetle to follow it, or drag to look around."]
  tab.click("Dung")
  tab.press("u")
  expect tab.texts(hint) == ["Tap the sand to drop a fresh heap."]
  press_all(tab, "d e")
  expect tab.texts(hint) == ["Tap the sand to drop a fresh heap."]
}

// Places on the deepest straight tracks of one kind that were begun after some time, well away from
// any seedling.
fn on_tracks(twin: World, kind: Kind, since: F32) -> List<Vec2> {
  long = strokes_of(twin).filter(one => one.began > since and (one.to - one.from).length() > 20)
  on_deepest(long, kind, 0.8)
    .filter(at => twin.seedlings.all(seedling => (seedling.at - at).length() > 2.5))[..12]
}

test "a sunburst is as bright ten minutes later, can be saved, and stays when another is undone" {
  set_time_limit(32m)
  tab = open_world()
  var twin = twin_with_a_heap()
  press_all(tab, "e d f")
  expect amounts(tab)[3] == 8000 and tab.is_visible("7 of 8 heaps left")
  wait(40s)
  twin.run_for(120)
  tab.press("p")
  expect amounts(tab) == [0, 0, 8000, 8000]
  (blue, sand) =
    (on_tracks(twin, :star_follower, 0), List.filled_by(12, k => direction(F32(k) * 0.1) * 84))
  at_first = look(tab, blue)
  expect at_first.all(color => has_color_of(color, :star_follower) and not is_green(color))

  tab.press("f")
  wait(200s)
  twin.run_for(600)
  tab.press("p")
  leaves = twin.seedlings.filter(one => 0.8 < one.size < 1.1).map(one => one.at)
  later = look(tab, blue + leaves)
  expect later[..12] == at_first and leaves.size > 50 and later[12..].all(is_green)
  png = read_png(saved_file(tab))
  expect blue.all(at => has_color_of(saved_color(png, at), :star_follower))
  expect leaves.all(at => is_green(saved_color(png, at)))
  expect sand.all(at => is_sand(saved_color(png, at)))

  tab.press("g")
  tap(tab, vec2(50, 0))
  twin.drop_in_engraving(vec2(50, 0), 8000, :moon_follower)
  tab.press("f")
  wait(40s)
  twin.run_for(120)
  expect amounts(tab) == [0, 0, 16_000, 16_000]
  gold = on_tracks(twin, :moon_follower, 720)
  both = look(tab, gold + blue)
  expect both[..12].count(color => has_color_of(color, :moon_follower)) >= 9
  expect both[12..].count(color => has_color_of(color, :star_follower)) >= 9

  press_all(tab, "p u")
  expect amounts(tab) == [0, 0, 8000, 8000] and is_pressed(tab, "Gold")
  undone = look(tab, blue + leaves + gold + sand)
  expect undone[..later.size] == later and undone[undone.size - 12..].all(is_sand)
  expect not undone[later.size..].any(color => has_color_of(color, :moon_follower))
}
