// Where the card goes, in windows of all sizes.
import shading { vec2 }
import test_tabs { BoundingBox, BrowserTab, css, wait }
import ./app { middle_of }
import ./draw/beetles { pose_of }
import ./page_tests/helpers/opening { open_world, twin_with_a_heap }
import ./page_tests/helpers/places { usual_window }
import ./page_tests/helpers/steps { press_all, tap }
import ./stage
import ./world { World }

with test_tabs

const lost = "Lost, and taking a new bearing"

// Pauses under a cloud, with beetles at everything that they do, and returns the plain's twin.
fn pause_in_a_muddle(tab: BrowserTab, is_engraving: Bool) -> World {
  var twin = if is_engraving { twin_with_a_heap() } else { stage.opening_scene() }
  if is_engraving {
    press_all(tab, "e d")
    wait(20s)
    twin.run_for(20)

    // The first heap is gone by now, and this one brings beetles flying again.
    tab.press("d")
    twin.drop_chosen(vec2(0, 0), 8000, :star_follower)
  } else {
    for _ in 0..3 { twin.step(0.1) }
  }

  tab.press("c")
  twin.sky.clouds.puff(vec2(0, 0), 75, 1)
  twin.weather.hold_off()
  wait(4s)
  twin.run_for(4)
  tab.press("p")
  tab.click("Follow")
  twin
}

// It tries the largest first, whose grams take the most room. The camera glides only while time
// passes, so the whole plain is still showing after each try.
fn follow_one_that_says(tab: BrowserTab, twin: World, heading: Str) {
  tab.resize(usual_window.width, usual_window.height)
  for beetle in twin.colony.beetles.sorted_by(one => -one.size) {
    pose = pose_of(beetle, 0) else continue
    if describe(beetle) != heading or pose.at.length() > 80 { continue }
    tab.press("escape")
    wait(100ms)
    tap(tab, pose.at, held: 0s)
    if tab.texts(css(".closeup h2")) == [heading] { return }
  }

  panic("no beetle's card says {heading}")
}

fn is_inside(inner: BoundingBox, outer: BoundingBox) -> Bool {
  0 <= inner.x - outer.x <= outer.width - inner.width
    and 0 <= inner.y - outer.y <= outer.height - inner.height
}

// What's wrong with the card in a window of this size, if anything.
fn fault_at(tab: BrowserTab, width: Int, height: Int) -> Text? {
  tab.resize(width, height)
  boxes = tab.bounding_boxes(css(".closeup, .closeup :is(svg, h2, p, small, button)"))
  (card, contents) = (boxes[0], boxes[1..])
  others = tab.bounding_boxes(css("main :is(h1, p, dl, button):not(.closeup *), .segmented"))
  window = BoundingBox { x: 0, y: 0, width: F64(width), height: F64(height) }
  fault = if not is_inside(card, window) {
    "is off the screen"
  } else if not contents.all(part => is_inside(part, card))
      or tab.overflows_horizontally(css(".closeup :is(h2, p)")) {
    "spills"
  } else if others.any(other => other.overlaps(card)) {
    "covers words or buttons"
  } else if card.overlaps(middle_of(width, height)) {
    "covers the middle"
  } else {
    return none
  }

  "at {width} by {height} it {fault}"
}

const small_windows = [
  (320, 280), (320, 400), (360, 400), (412, 440), (480, 280), (480, 320), (559, 280),
]

test "in a narrow, low window, a lost beetle's card fits, and the buttons can all be tapped" {
  set_time_limit(16m)
  (tab, is_engraving) = (open_world(), each(true, false))
  twin = pause_in_a_muddle(tab, is_engraving)
  follow_one_that_says(tab, twin, lost)
  expect small_windows.filter_map(((width, height)) => fault_at(tab, width, height)) == []
  for (width, height) in small_windows {
    follow_one_that_says(tab, twin, lost)
    tab.resize(width, height)
    tab.click("Stop following")
    wait(100ms)
    expect tab.count(css(".closeup")) == 0
    if not is_engraving { continue }

    // Undo takes back this heap, and the Dig in after it.
    follow_one_that_says(tab, twin, lost)
    tab.resize(width, height)
    tab.press("d")
    tab.click("Dig in")
    expect tab.is_visible("Burying its ball") and tab.is_visible("5 of 8 heaps left")
    tab.click("Undo")
    expect tab.is_visible("6 of 8 heaps left")
  }
}

const headings = [
  "Resting underground", "Flying to a heap", "Swooping on a dancer", "Shaping a ball", lost,
  "Taking a bearing", "Rolling its ball away", "Burying its ball", "Fighting for another's ball",
  "Fighting off a thief", "Beaten, and on its back",
]

// These are the least that each of the style sheet's layouts has to fit in.
const tightest_windows = [(560, 280), (621, 280), (320, 441), (621, 441)]

test "whatever the card says, it fits the small windows and the tightest of each layout" {
  set_time_limit(16m)
  tab = open_world()
  twin = pause_in_a_muddle(tab, each(true, false))
  expect twin.colony.beetles.all(beetle => headings.has(describe(beetle)))
  for heading in headings {
    follow_one_that_says(tab, twin, heading)
    windows = small_windows[..] + tightest_windows
    expect windows.filter_map(((width, height)) => fault_at(tab, width, height)) == []
  }
}

test "the longest card fits on both sides of each change of layout, and between them" {
  set_time_limit(16m)
  tab = open_world()
  follow_one_that_says(tab, pause_in_a_muddle(tab, each(true, false)), lost)

  // These bring up the longest hint and the longest notice.
  tab.click("Sky")
  tab.lose_gpu(missing_for: 1m)
  wait(100ms)
  var faults = List<Text>()
  for width in [320, 375, 440, 500, 559, 560, 590, 620, 621, 700, 701, 900, 1920] {
    for height in [280, 340, 440, 441, 560, 700, 701, 1200] {
      if fault_at(tab, width, height) is some(fault) { faults.push(fault) }
    }
  }

  expect faults == []
}
