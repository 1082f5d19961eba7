// Dig in, which finishes a figure in the engraving.
import math { tau }
import shading { direction }
import test_tabs { BrowserTab, css, wait }
import ./helpers/colors { has_color_of, is_green, is_sand, look }
import ./helpers/opening { open_world, paused_in_a_sunburst, twin_with_a_heap }
import ./helpers/places { scatter }
import ./helpers/readings { all_in_burrows, amounts, is_pressed, is_unbegun, noted }
import ./helpers/steps { go_on_for, press_all }

with test_tabs

fn has_none_rolling(tab: BrowserTab) -> Bool { tab.texts(css(".tally span"))[0] == "0 rolling" }

test "K stops a sunburst, and a seedling comes up where each ball was" {
  set_time_limit(16m)
  tab = paused_in_a_sunburst()
  var twin = twin_with_a_heap()
  twin.run_for(25)
  press_all(tab, "k p")
  wait(3s)
  expect amounts(tab) == all_in_burrows and has_none_rolling(tab)
  expect tab.is_visible("7 of 8 heaps left")

  // These balls are large enough for their leaves to show, and clear of the largest ones' flowers.
  wait(30s)
  owners = twin.colony.beetles.filter(one => one.activity != :resting)
  giants = owners.filter(one => one.appetite() > 14)
  balls = owners
    .filter(one => one.activity == :rolling and 8 <= one.appetite() <= 14)
    .map(one => one.at)
    .filter(at => giants.all(giant => (giant.at - at).length() > 1.5))
  expect balls.size > 50 and look(tab, balls).all(is_green)
  expect look(tab, List.filled_by(300, k => direction(F32(k) * tau / 300) * 56)).all(is_sand)
}

test "Dig in waits while paused, and a second press doesn't start the digging over" {
  set_time_limit(8m)
  tab = paused_in_a_sunburst()
  at_pause = amounts(tab)
  tab.click("Dig in")
  wait(10s)
  expect amounts(tab) == at_pause and is_pressed(tab, "Pause")
  tab.press("p")
  wait(1s)
  tab.press("k")
  wait(2s)
  expect amounts(tab) == all_in_burrows
}

test "K leaves the heap, whose later balls are rolled away even if the key is still held" {
  set_time_limit(8m)
  tab = open_world()
  press_all(tab, "e d")
  wait(3s)
  tab.key_down("k")
  wait(10s)
  tab.key_repeat("k")
  tab.key_up("k")
  tab.press("p")
  expect amounts(tab)[0] > 0 and amounts(tab)[2] > 0 and not has_none_rolling(tab)
  tab.press("f")
  wait(37s)
  expect amounts(tab) == all_in_burrows
  around = List.filled_by(300, k => direction(F32(k) * tau / 300) * 71)
  expect look(tab, around).any(color => has_color_of(color, :star_follower))
}

test "K goes on following the same beetle, and leaves the pace, the zoom and the tool" {
  set_time_limit(8m)
  tab = paused_in_a_sunburst()
  tab.click("Clouds")
  tab.press("b")
  ball = tab.texts(css(".closeup p"))
  tab.press("k")
  expect tab.texts(css(".closeup h2")) == ["Burying its ball"]
  expect tab.texts(css(".closeup p")) == ball and is_pressed(tab, "Pause")
  tab.press("p")
  wait(3s)
  expect tab.texts(css(".closeup :is(h2, p)")) == ["Resting underground", "It has no ball."]
  press_all(tab, "f k")
  expect is_pressed(tab, "Fast forward") and is_pressed(tab, "Clouds")
  expect tab.count(css(".zoomed")) == 1
}

test "Undo takes back a Dig in that came after the latest heap, and not one that came before" {
  set_time_limit(16m)
  (tab, places) = (paused_in_a_sunburst(), scatter(200, 55))
  at_pause = noted(tab, places)
  press_all(tab, "d k")
  go_on_for(tab, 3s)
  tab.press("u")
  expect noted(tab, places) == at_pause
  go_on_for(tab, 3s)
  expect amounts(tab)[1] > 4000 and not has_none_rolling(tab)
  tab.close()

  other = paused_in_a_sunburst()
  before = amounts(other)
  press_all(other, "k d")
  go_on_for(other, 3s)
  other.press("u")
  expect amounts(other) == before and has_none_rolling(other)
  other.press("p")
  wait(3s)
  expect amounts(other) == all_in_burrows and other.is_visible("7 of 8 heaps left")
}

// The tallies of the night and of the engraving, after each has gone on for three seconds.
fn after_keys_in_the_night(keys: Str) -> List<Text> {
  tab = paused_in_a_sunburst()
  tab.press("e")
  expect not tab.is_visible("Dig in")
  press_all(tab, keys)
  go_on_for(tab, 3s)
  night = tab.texts(css(".tally"))
  tab.press("e")
  go_on_for(tab, 3s)
  both = night + tab.texts(css(".tally"))
  tab.close()
  both
}

test "the night has no Dig in, and K there changes neither plain" {
  set_time_limit(16m)
  expect after_keys_in_the_night("k") == after_keys_in_the_night("")
}

test "in a bare engraving Dig in is there, and does nothing" {
  set_time_limit(8m)
  tab = open_world()
  press_all(tab, "e k")
  tab.click("Dig in")
  wait(3s)
  expect is_unbegun(tab)
}
