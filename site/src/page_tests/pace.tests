// Pause and fast forward.
import test_tabs { wait }
import ./helpers/opening { open_world }
import ./helpers/readings { buried_soon, turn_on_dial }
import ./helpers/steps { press_all }

with test_tabs

test "the night can be paused, and hurried" {
  set_time_limit(8m)
  tab = open_world()
  tab.set_frame_rate(each(10, 30))
  usual = buried_soon(tab)
  tab.click("Pause")
  expect buried_soon(tab) == 0
  tab.click("Fast forward")
  expect buried_soon(tab) > usual * 2 > 0
}

// In six seconds, a spin of 0.1 turns the stars by 1.6 (1 - exp(-6 / 16)), which is 0.5.
test "fast forward is three times as fast, on slow screens and fast ones" {
  set_time_limit(8m)
  tab = open_world()
  tab.set_frame_rate(each(12, 25, 60))
  wait(200ms)
  press_all(tab, "right b f")
  wait(2s)
  expect turn_on_dial(tab).is_near(0.5, 0.02)
}
