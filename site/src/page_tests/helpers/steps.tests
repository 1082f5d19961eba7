// What the viewer does with the keys and the mouse.
import shading { Vec2 }
import test_tabs { BrowserTab, css, wait }
import ./places { pixel_of }

pub fn press_all(tab: BrowserTab, keys: Str) {
  for key in keys.words() { tab.press(key) }
}

pub fn go_on_for(tab: BrowserTab, time: Duration) {
  tab.press("p")
  wait(time)
  tab.press("p")
}

pub fn press_at(tab: BrowserTab, place: Vec2) {
  point_at(tab, place)
  tab.pointer_down()
}

// The world goes on while the button is `held`.
pub fn tap(tab: BrowserTab, place: Vec2, held: Duration = 1s) {
  press_at(tab, place)
  wait(held)
  tab.pointer_up()
}

// It rests before it lets go, so that nothing is flicked.
pub fn drag(tab: BrowserTab, from: Vec2, to: Vec2) {
  press_at(tab, from)
  point_at(tab, to)
  wait(1s)
  tab.pointer_up()
}

fn point_at(tab: BrowserTab, place: Vec2) {
  (x, y) = pixel_of(place)
  tab.point_at(css("canvas"), x, y)
}
