// What the viewer does with the keys and the mouse.
import shading { Vec2 }
import test_tabs { BrowserTab, css, wait }
import ./places { pixel_of }

pub fn press_all(tab: BrowserTab, keys: Str) {
  for key in keys.words() { tab.press(key) }
}

pub fn go_on_for(tab: BrowserTab, time: Duration) {
  tab.press("p")
  wait(time)
  tab.press("p")
}

// It rests before it lets go, so that nothing is flicked.
pub fn drag(tab: BrowserTab, from: Vec2, to: Vec2) {
  tab.point_at(css("canvas"), pixel_of(from).0, pixel_of(from).1)
  tab.pointer_down()
  tab.point_at(css("canvas"), pixel_of(to).0, pixel_of(to).1)
  wait(1s)
  tab.pointer_up()
}
