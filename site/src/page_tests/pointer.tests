// The keyboard's pointer, with which every tool works without a mouse.
import shading { vec2 }
import test_tabs { BrowserTab, css, wait }
import ../hand { Tool }
import ./helpers/opening { open_paused, open_world }
import ./helpers/places { pixel_of }
import ./helpers/readings { is_unbegun, moonlight_on_dial, outcome, pointer_pixel }
import ./helpers/steps { drag, press_all, tap }

with test_tabs

// Moves the keyboard's pointer by this many presses, each of which is 8 of the world's units.
fn move_pointer(tab: BrowserTab, across: Int, down: Int) {
  for _ in 0..across.abs() {
    tab.press(if across < 0 { "shift+left" } else { "shift+right" })
  }

  for _ in 0..down.abs() {
    tab.press(if down < 0 { "shift+up" } else { "shift+down" })
  }
}

test "the keys alone can pull the moon behind the horizon" {
  set_time_limit(8m)
  tab = open_world()
  move_pointer(tab, -16, -5)
  tab.press("h")
  expect pointer_pixel(tab) == pixel_of(vec2(-128, -40)) and tab.count(css(".pointer.holding")) == 1
  move_pointer(tab, 8, 0)
  press_all(tab, "h b")
  expect moonlight_on_dial(tab) < 0.001
}

test "with every tool, a drag and a tap by the keys do just what they do by the mouse" {
  set_time_limit(8m)
  tool = each(Tool.all)
  mouse = open_paused(tool)
  untouched = outcome(mouse)
  mouse.press("escape")
  drag(mouse, vec2(128, -48), vec2(64, 16))
  tap(mouse, vec2(40, -32))
  by_mouse = outcome(mouse)
  mouse.close()

  keys = open_paused(tool)
  move_pointer(keys, 16, -6)
  keys.press("h")
  move_pointer(keys, -8, 8)
  wait(1s)
  keys.press("h")
  move_pointer(keys, -3, -6)
  keys.press("t")
  expect outcome(keys) == by_mouse and by_mouse != untouched
}

test "the pointer stops at the window's edge, and after a click it starts again from the middle" {
  set_time_limit(8m)
  tab = open_world()
  move_pointer(tab, -30, 0)
  expect pointer_pixel(tab) == (0, 236)
  move_pointer(tab, 1, 0)
  expect pointer_pixel(tab) == (16, 236)
  tap(tab, vec2(130, 20))
  expect tab.count(css(".pointer")) == 0
  move_pointer(tab, 1, 0)
  expect pointer_pixel(tab) == (346, 236)
}

test "choosing another tool lets go of the dung that the pointer holds, and drops none" {
  set_time_limit(8m)
  tab = open_world()
  press_all(tab, "e p h")
  expect tab.count(css(".holding")) == 1
  tab.click("Clouds")
  expect tab.count(css(".holding")) == 0 and is_unbegun(tab)
}
