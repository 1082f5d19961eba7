// Which beetle a tap or B follows, and when that ends.
import shading { direction, vec2 }
import test_tabs { BrowserTab, css, wait }
import ./helpers/colors { color_of, draw, has_color_of, is_dung }
import ./helpers/opening { first_drawn, lone_roller, open_at_dusk, open_world }
import ./helpers/readings { counts }
import ./helpers/steps { drag, tap }

with test_tabs

test "a tapped beetle fills the middle of the picture, and its card says what it's doing" {
  set_time_limit(8m)
  (tab, twin) = (open_world(), first_drawn())
  roller = lone_roller(twin, :star_follower)
  tab.click("Follow")
  tap(tab, roller.at)
  wait(2s)
  draw(tab, frames: 2)
  expect tab.texts(css(".closeup h2")) == ["Rolling its ball away"]
  expect tab.texts(css(".closeup p")) == ["It has {roller.appetite()} g of dung."]

  // The picture is now eight times as large, and lags just behind the ball.
  ahead = direction(roller.facing) * 8
  expect is_dung(color_of(tab, ahead * 0.3))
  expect has_color_of(color_of(tab, ahead * (0.3 - roller.size * 1.35)), :star_follower)
  in_front = List.filled_by(5, k => ahead * (0.3 + roller.size * (0.8 + F32(k) * 0.1)))
  expect not in_front.any(place => has_color_of(color_of(tab, place), :star_follower))
  tab.click("Stop following")
  expect tab.count(css(".closeup")) == 0
}

test "a tap on a beetle in flight follows that beetle" {
  set_time_limit(8m)
  (tab, all) = (open_world(), first_drawn().colony.beetles)
  wait(200ms)
  tab.click("Pause")
  tab.click("Follow")
  flier = all.first_where(one => one.activity is :seeking(:heap(_)) and one.at.length() < 30)
    else panic("nobody is flying")
  tap(tab, flier.at)
  expect tab.texts(css(".closeup h2")) == ["Flying to a heap"]
}

// Nothing moves while the tab is hidden or the GPU is away, so this pauses before the first step.
fn paused_on_first_frame() -> BrowserTab {
  tab = open_at_dusk()
  wait(1ms)
  tab.hide()
  wait(100ms)
  tab.lose_gpu(missing_for: 1s)
  tab.show()
  tab.press("p")
  wait(3s)
  tab
}

test "on the night's first frame, a tap or T on the blue roller at (40.4, -1.0) gives its card" {
  set_time_limit(8m)
  (tab, roller, by_key) = (paused_on_first_frame(), vec2(40.4, -1), each(false, true))
  tab.click("Follow")
  expect counts(tab)[0] == "876 rolling"

  // The picture is 14 times as large when it's all the way in, so this brings it to the middle.
  while tab.is_enabled("Zoom in") { tab.scroll_by(css("canvas"), 0, -500) }
  for _ in 0..2 { drag(tab, roller * 3.5, roller * -3.5) }
  if by_key { tab.press("t") } else { tap(tab, vec2(0, 0)) }
  expect tab.texts(css(".closeup :is(h2, p)")) == ["Rolling its ball away", "It has 35 g of dung."]
  expect tab.count(css(".closeup path.star_follower")) == 1
}

test "the beetle that B picks on opening is still rolling five seconds later" {
  set_time_limit(8m)
  tab = open_world()
  tab.press("b")
  wait(5s)
  expect tab.texts(css(".closeup h2")) == ["Rolling its ball away"]
}

test "following ends once the view goes all the way out, whatever takes it there" {
  set_time_limit(8m)
  tab = open_world()
  for way in ["key", "card", "button", "wheel"] {
    tab.press("b")
    wait(1s)
    tab.click("Zoom out")
    wait(100ms)
    expect tab.count(css(".closeup")) == 1
    match way {
      "key" => tab.press("escape")
      "card" => tab.click("Stop following")
      "button" => while tab.is_enabled("Zoom out") { tab.click("Zoom out") }
      else => while tab.is_enabled("Zoom out") { tab.scroll_by(css("canvas"), 0, 500) }
    }

    wait(100ms)
    expect tab.count(css(".closeup, .zoomed")) == 0
  }
}
