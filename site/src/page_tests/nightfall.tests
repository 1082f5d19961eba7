// The first seconds, while the night gets its head start.
import shading { Vec2 }
import test_tabs { BrowserTab, becomes_true, css, wait }
import ../commands { Action }
import ../hand { Tool }
import ./helpers/opening { open_at_dusk }
import ./helpers/readings { amounts, falling, moonlight_on_dial, outcome, waiting }
import ./helpers/steps { press_all }

with test_tabs

test "while night is falling, the help opens and closes, and D and C do nothing" {
  set_time_limit(8m)
  tab = open_at_dusk()
  expect tab.is_visible(falling)
  press_all(tab, "d c ?")
  expect tab.is_visible("How a beetle finds its way")
  tab.click("Close")
  expect not tab.is_visible("How a beetle finds its way")
  tab.click("Help")
  expect tab.is_visible("How a beetle finds its way") and tab.is_visible(falling)

  // This is before the first frame that moves the night on.
  wait(50ms)
  expect not tab.is_visible(falling) and amounts(tab) == [15_709, 13_694, 8777, 38_180]
  tab.click("Close")
  tab.press("b")
  expect moonlight_on_dial(tab) > 0.99
}

// All that the page says a second after it opens, and then the dial of the beetle that B picks.
fn opening_of(tab: BrowserTab) -> (Text, List<Text>, Vec2, Vec2) {
  wait(1s)
  said = "{tab.screen()} {tab.count(css(".zoomed, .pointer"))}"
  tab.press("b")
  wait(1s)
  (_, card, moon, stars) = outcome(tab)
  (said + tab.screen(), card, moon, stars)
}

test "no key, button, wheel or drag changes the night while it's falling, whatever the tool" {
  set_time_limit(8m)
  calm = open_at_dusk()
  untouched = opening_of(calm)
  calm.close()

  (tab, canvas) = (open_at_dusk(), css("canvas"))
  for tool in Tool.all.reversed() {
    tab.click(tool.label)
    tab.point_at(canvas, 400, 100)
    tab.pointer_down()
    tab.point_at(canvas, 300, 300)
    tab.pointer_up()
  }

  tab.scroll_by(canvas, 0, -300)
  for name in ["Pause", "Fast forward", "Zoom in", "Engrave", "Save picture"] {
    expect tab.is_disabled(name)
  }

  for chosen in Action.all {
    if chosen != :help { tab.press(chosen.key) }
  }

  // This drag goes on after the night has opened.
  tab.point_at(canvas, 590, 236)
  tab.pointer_down()
  tab.point_at(canvas, 330, 30)
  expect tab.is_visible(falling)
  expect opening_of(tab) == untouched and tab.downloads().is_empty()
  tab.press("e")
  expect tab.attribute("Blue", "aria-pressed") == "true"
}

test "the night still opens if the GPU goes while it's falling" {
  set_time_limit(8m)
  tab = open_at_dusk()
  tab.lose_gpu(missing_for: 1s)
  wait(500ms)
  expect tab.is_visible(falling) and tab.is_visible(waiting)
  expect becomes_true(3s, () => not tab.is_visible(falling))
  expect amounts(tab) == [15_709, 13_694, 8777, 38_180]
}
