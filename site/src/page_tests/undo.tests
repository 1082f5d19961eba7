// What Undo goes back to, and what it does to the controls.
import shading { Vec2, vec2 }
import test_tabs { BrowserTab, css, wait }
import ./helpers/colors { is_moon, look }
import ./helpers/opening { open_world, twin_with_a_heap }
import ./helpers/places { first_moon, scatter }
import ./helpers/readings { amounts, is_pressed, noted }
import ./helpers/steps { drag, go_on_for, press_all }

with test_tabs

test "Undo stops following and lets go of a drag, but leaves the pace, zoom, tool and switch" {
  set_time_limit(8m)
  tab = open_world()
  press_all(tab, "e d g f")
  wait(4s)
  press_all(tab, "d b h")
  expect tab.count(css(".closeup, .holding")) == 2
  tab.press("u")
  expect tab.count(css(".closeup, .holding")) == 0 and tab.count(css(".zoomed")) == 1
  expect is_pressed(tab, "Fast forward") and is_pressed(tab, "Dung") and is_pressed(tab, "Gold")
  expect tab.is_visible("7 of 8 heaps left")
}

// Drops a heap, spins the stars and clouds the plain, and pauses during a fight. Returns the places
// of the fights, and of a spread of sand and sky.
fn pause_in_a_fight(tab: BrowserTab) -> List<Vec2> {
  var twin = twin_with_a_heap()
  press_all(tab, "e d")
  wait(15s)
  twin.run_for(15)
  press_all(tab, "right c")
  twin.sky.coast(0.1)
  twin.sky.clouds.puff(vec2(0, 0), 75, 1)
  wait(4s)
  twin.run_for(4)
  tab.press("p")
  fights = twin.colony.beetles.filter(one => one.activity == :defending).map(one => one.at)
  expect fights.size > 0 and amounts(tab)[0] == twin.colony.ledger.totals().in_heaps
  fights + scatter(100, 50) + scatter(50, 117) + [first_moon, vec2(130, -60)]
}

test "Undo goes back into the middle of a fight, and on as if the heap had never fallen" {
  set_time_limit(32m)
  plain_tab = open_world()
  places = pause_in_a_fight(plain_tab)
  go_on_for(plain_tab, 1m)
  left_alone = noted(plain_tab, places)
  plain_tab.close()

  tab = open_world()
  at_pause = noted(tab, pause_in_a_fight(tab))
  press_all(tab, "d p")
  wait(30s)
  tab.click("Sky")
  drag(tab, first_moon, vec2(130, -60))
  tab.press("p")
  expect is_moon(look(tab, [vec2(130, -60)])[0]) and amounts(tab)[3] == 16_000
  tab.press("u")
  expect noted(tab, places) == at_pause
  go_on_for(tab, 1m)
  expect noted(tab, places) == left_alone and left_alone != at_pause
}
