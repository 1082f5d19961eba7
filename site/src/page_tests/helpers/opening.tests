// Opens the page, at ten frames a second and with nothing being drawn. The same steps always give
// the same world, so a test can make a twin of the page's, and ask that where things are.
import shading { vec2 }
import test_tabs { BrowserTab, open_blank_tab, wait }
import ../../beetle { Beetle }
import ../../compass { Kind }
import ../../hand { Tool }
import ../../plains { Plains }
import ../../stage
import ../../world { World }
import ./places { usual_window }
import ./readings { amounts }
import ./steps { press_all }

// Night is still falling.
pub fn open_at_dusk() -> BrowserTab {
  tab = open_blank_tab()
  tab.add_gpu()
  tab.resize(usual_window.width, usual_window.height)
  tab.set_frame_rate(10)
  tab.set_gpu_drawing(false)
  tab.visit("/")
  tab
}

pub fn open_world() -> BrowserTab {
  tab = open_at_dusk()
  wait(300ms)
  tab
}

pub fn open_paused(tool: Tool) -> BrowserTab {
  tab = open_world()
  tab.press("p")
  tab.click(tool.label)
  tab
}

// In the engraving, its one heap is gone, and all its dung is in balls or burrows.
pub fn paused_in_a_sunburst() -> BrowserTab {
  tab = open_world()
  press_all(tab, "e d")
  wait(25s)
  tab.press("p")
  expect amounts(tab)[0] == 0 and amounts(tab)[1] > 7000
  tab
}

// The night's twin, two frames after `open_world`.
pub fn first_drawn() -> World {
  var twin = stage.opening_scene()
  for _ in 0..5 { twin.step(0.1) }
  twin
}

// The twin of the engraving that E and D begin.
pub fn twin_with_a_heap() -> World {
  var twin = Plains(World(2400, 1))
  twin.switch()
  twin.fit(vec2(330, 236))
  twin.drop_dung(vec2(0, 0), :star_follower)
  twin.shown.world
}

// The largest beetle of its kind that will be rolling for a while yet, with nothing else close by.
pub fn lone_roller(twin: World, kind: Kind) -> Beetle {
  all = twin.colony.beetles.filter(one => one.activity != :resting)
  rollers = all
    .filter(one => one.activity == :rolling and one.compass.kind == kind)
    .filter(one => min(one.stamina, one.duration - one.elapsed) > 4 and one.at.length() < 85)
  alone = rollers.filter(one => all.count(other => (other.at - one.at).length() < 3.5) == 1)
  alone.max_by(one => one.size) else panic("every beetle is in a crowd")
}
