// The dial on the card of the beetle that's being followed.
import shading { direction, sin }
import test_tabs { BrowserTab, becomes_true, css, wait }
import ../plain
import ./helpers/colors { draw, mostly }
import ./helpers/opening { first_drawn, open_world }
import ./helpers/places { first_moon }
import ./helpers/steps { tap }

with test_tabs

fn moon_on_dial(tab: BrowserTab, layer: Str) -> F64 {
  tab.attribute(css(".{layer} .moon_follower circle"), "cx")?.to_float() else panic("no moon")
}

test "a dancer is on top of its ball, and its dial parts sight from memory when the moon moves" {
  set_time_limit(8m)
  (tab, all) = (open_world(), first_drawn().colony.beetles)
  dancers = all.filter(one => one.activity == :dancing and 0.35 < one.progress() < 0.7)
  dancer = dancers.min_by(one => all.count(other => (other.at - one.at).length() < 2))
    else panic("nobody is dancing")
  tab.click("Pause")
  tab.click("Follow")
  tap(tab, dancer.at)
  wait(2s)
  draw(tab, frames: 2)
  expect tab.texts(css(".closeup h2")) == ["Taking a bearing"]

  // The very middle of a shell is a dark seam, so this looks just around it.
  around = List.filled_by(5, k => direction(F32(k) * 1.26) * 1.2)
  expect mostly(tab, around, color => color.b > 110)

  rightward = sin(plain.angle_of(first_moon) - dancer.facing) * 37
  moved_on = sin(plain.angle_of(first_moon) + 0.3 - dancer.facing) * 37
  tab.press("up")
  expect moon_on_dial(tab, "remembered").is_near(rightward, 0.1)
  expect moon_on_dial(tab, "seen").is_near(moved_on, 0.1)
}

fn dots_on_dial(tab: BrowserTab) -> Int { tab.count(css(`.seen circle:not([opacity="0"])`)) }

test "a beetle's dial has no dots while it rests underground, and has them again as it flies off" {
  set_time_limit(8m)
  (tab, all) = (open_world(), first_drawn().colony.beetles)
  diggers = all.filter(one => one.activity == :burying and 0.3 < one.progress() < 0.6)
  digger = diggers.min_by(one => all.count(other => (other.at - one.at).length() < 2))
    else panic("nobody is digging")
  tab.click("Follow")
  tap(tab, digger.at)
  expect becomes_true(3s, () => tab.is_visible("Resting underground"))
  expect dots_on_dial(tab) == 0
  expect becomes_true(20s, () => tab.is_visible("Flying to a heap"))
  expect dots_on_dial(tab) == 7
}
