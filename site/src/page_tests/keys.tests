// What the keys do, pressed once or held down, and the help that lists them.
import test_tabs { BrowserTab, becomes_true, css, wait }
import ../commands { Action }
import ./helpers/opening { open_world }
import ./helpers/readings { amounts, dropped_at_pause, is_pressed, pointer_pixel, turn_on_dial }
import ./helpers/steps { press_all }

with test_tabs

test "the keys drop a heap, follow a beetle and open the help" {
  set_time_limit(8m)
  tab = open_world()
  dropped = dropped_at_pause(tab)
  press_all(tab, "d b")
  wait(500ms)
  expect amounts(tab)[3] >= dropped + 7000 and tab.is_visible("Stop following")
  tab.press("?")
  expect tab.is_visible("How a beetle finds its way") and tab.is_visible("Move the moon on")
  tab.click("Close")
  expect not tab.is_visible("How a beetle finds its way")
}

test "the help explains engraving, and lists its keys" {
  set_time_limit(8m)
  tab = open_world()
  tab.press("?")
  expect tab.has_text(css("dialog p"), "a second plain, where nothing fades")
  expect tab.has_text(css("dialog p"), "Dig in says that a figure is finished.")
  listed = tab.texts(css("dl.shortcuts")).join(" ").words().list().join(" ")
  expect listed.contains("Engrave E Change between Blue and Gold G Dig in K Undo U Save picture S")
}

// ## Held keys

fn hold(tab: BrowserTab, key: Str, repeats: Int) {
  tab.key_down(key)
  for _ in 0..repeats { tab.key_repeat(key) }
  tab.key_up(key)
}

test "holding D or T spends one heap, and in the night holding D drops once" {
  set_time_limit(8m)
  (tab, key) = (open_world(), each("d", "t"))
  press_all(tab, "p e")
  hold(tab, key, 10)
  expect tab.is_visible("7 of 8 heaps left") and amounts(tab)[3] == 8000
  tab.press(key)
  expect tab.is_visible("6 of 8 heaps left")

  tab.press("e")
  before = amounts(tab)[3]
  hold(tab, key, 10)
  wait(500ms)
  expect 7000 <= amounts(tab)[3] - before < 11_000
}

test "holding H takes hold and spends no heap, and the next press lets go, as the help says" {
  set_time_limit(8m)
  tab = open_world()
  tab.press("e")
  hold(tab, "h", 8)
  expect tab.is_visible("8 of 8 heaps left") and tab.count(css(".holding")) == 1
  tab.press("h")
  expect tab.is_visible("7 of 8 heaps left") and tab.count(css(".holding")) == 0
  tab.press("?")
  expect tab.is_visible("Press once to take hold, and again to let go")
}

test "holding P leaves the page paused, and holding F leaves it fast" {
  set_time_limit(8m)
  tab = open_world()
  for (key, button) in [("p", "Pause"), ("f", "Fast forward")] {
    for repeats in 1..=2 {
      hold(tab, key, repeats)
      expect is_pressed(tab, button)
      tab.press(key)
      expect not is_pressed(tab, button)
    }
  }
}

test "Shift and the right arrow, held through three repeats, move the pointer four steps" {
  set_time_limit(8m)
  tab = open_world()
  tab.key_down("shift")
  hold(tab, "right", 3)
  tab.key_up("shift")
  expect pointer_pixel(tab) == (330 + 4 * 16, 236)
}

test "the arrows all repeat, so four presses the other way take back three repeats" {
  set_time_limit(8m)
  tab = open_world()
  press_all(tab, "b shift+up shift+down")
  ring = tab.bounding_box(css(".pointer"))
  for (key, opposite) in [("left", "right"), ("right", "left"), ("up", "down"), ("down", "up")] {
    hold(tab, key, 3)
    for _ in 0..4 { tab.press(opposite) }
    wait(1s)
    expect turn_on_dial(tab).is_near(0, 0.001)

    tab.key_down("shift")
    hold(tab, key, 3)
    tab.key_up("shift")
    for _ in 0..4 { tab.press("shift+{opposite}") }
    expect tab.bounding_box(css(".pointer")) == ring
  }
}

// The page's words, those of its pressed buttons, and how many things are pressed or held.
fn state_of(tab: BrowserTab) -> (Text, List<Text>, Int) {
  pressed = css(`[aria-pressed="true"], .holding`)
  (tab.screen(), tab.texts(pressed), tab.count(pressed))
}

test "no key's press spends more than one heap, and its repeats spend and flip nothing" {
  set_time_limit(16m)
  tab = open_world()
  press_all(tab, "p e d d")
  var repeating = List<Action>(), spending = List<Action>()
  for one in Action.all {
    keys = one.key.split('+').list()
    before = amounts(tab)[3]
    for key in keys { tab.key_down(key) }
    pressed = state_of(tab)
    tab.key_repeat(keys[keys.size - 1])
    if state_of(tab) != pressed { repeating.push(one) }
    for key in keys { tab.key_up(key) }
    if one == :engrave { tab.press("e") }
    if one == :help { tab.click("Close") }
    if amounts(tab)[3] - before > 8000 { spending.push(one) }
  }

  expect (repeating, spending) == ([], [])
  expect becomes_true(5s, () => tab.downloads().size == 1)
}
