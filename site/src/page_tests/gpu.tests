// A GPU that goes away, and a browser that has none.
import test_tabs { css, open_tab, wait }
import ./helpers/colors { color_of, draw, is_moon }
import ./helpers/opening { open_world }
import ./helpers/places { first_moon }
import ./helpers/readings { amounts, buried_soon, dropped_at_pause, lacking, waiting }
import ./helpers/steps { press_all }

with test_tabs

test "the picture comes back after the GPU is lost" {
  set_time_limit(8m)
  tab = open_world()
  tab.lose_gpu(missing_for: 1s)
  wait(2.5s)
  draw(tab, frames: 2)
  expect is_moon(color_of(tab, first_moon))
}

test "the night doesn't start over when the GPU comes back" {
  set_time_limit(8m)
  tab = open_world()
  at_first = amounts(tab)
  press_all(tab, "p d")
  wait(500ms)
  before = amounts(tab)
  tab.lose_gpu(missing_for: 1s)
  wait(3.5s)
  expect amounts(tab) == before and before != at_first
  tab.press("p")
  expect buried_soon(tab) > 0
}

test "while the GPU is away, the page says that it's waiting, and not that it needs WebGPU" {
  set_time_limit(8m)
  tab = open_world()
  _ = dropped_at_pause(tab)
  before = tab.texts(css(".tally"))
  tab.lose_gpu(missing_for: 10s)
  wait(5s)
  expect tab.is_visible(waiting) and not tab.is_visible(lacking)
  wait(7.5s)
  expect not tab.is_visible(waiting) and tab.texts(css(".tally")) == before
}

// The page asks for its GPU every two seconds.
test "however long and often the GPU goes, the page says that it's waiting for just that time" {
  set_time_limit(8m)
  tab = open_world()
  tab.press("p")
  for seconds in [1, 3, 7, 1] {
    tab.lose_gpu(missing_for: 1s * seconds)
    for quarter in 1..=seconds * 4 + 10 {
      wait(250ms)
      expect not tab.is_visible(lacking)
      if quarter < seconds * 4 { expect tab.is_visible(waiting) }
    }

    expect not tab.is_visible(waiting)
  }
}

test "a browser with no GPU is told what it lacks" {
  tab = open_tab("/")
  for _ in 0..3 {
    expect tab.is_visible(lacking) and not tab.is_visible(waiting)
    wait(3s)
  }
}
