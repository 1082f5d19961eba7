// Where the words, the buttons and the card go, in windows of all sizes.
import shading { vec2 }
import test_tabs { BoundingBox, BrowserTab, becomes_true, css, wait }
import ../camera { Camera }
import ../closeup { describe }
import ../draw/beetles { pose_of }
import ../plain
import ../stage
import ../world { World }
import ./helpers/opening { open_world, twin_with_a_heap }
import ./helpers/places { usual_window }
import ./helpers/readings { amounts, counts }
import ./helpers/steps { press_all, tap }

with test_tabs

fn is_inside(inner: BoundingBox, outer: BoundingBox) -> Bool {
  0 <= inner.x - outer.x <= outer.width - inner.width
    and 0 <= inner.y - outer.y <= outer.height - inner.height
}

fn covers_any(box: BoundingBox, others: [BoundingBox]) -> Bool {
  others.any(other => other.overlaps(box))
}

fn middle_of(width: Int, height: Int) -> BoundingBox {
  BoundingBox { x: F64(width) / 2 - 20, y: F64(height) / 2 - 20, width: 40, height: 40 }
}

// What's wrong with where a box is, among these others in a window of this size, if anything.
fn fault_of(box: BoundingBox, others: [BoundingBox], width: Int, height: Int) -> Text? {
  window = BoundingBox { x: 0, y: 0, width: F64(width), height: F64(height) }
  if not is_inside(box, window) { return "is off the screen" }
  if covers_any(box, others) { return "covers words or buttons" }
  if box.overlaps(middle_of(width, height)) { return "covers the middle" }
  none
}

// ## Words and buttons

const words_and_buttons =
  ".title, .tally, .hint, .segmented, .heaps > p, .heaps .icon, .extras button, .closeup"

test "at any size, the words and buttons are on the screen, apart, and clear of the middle" {
  set_time_limit(8m)
  tab = open_world()
  is_engraving = each(false, true)
  if is_engraving {
    press_all(tab, "e d")
    wait(5s)
  }

  if each(false, true) { tab.press("b") }
  tab.lose_gpu(missing_for: 1m)  // This brings up the longest notice too.
  wait(100ms)
  expected = if is_engraving { counts(tab) } else { ["876 rolling", "0 confused", "127 robbed"] }
  for width in [320, 390, 568, 621, 667, 701, 844, 1200] {
    for height in [280, 320, 390, 441, 568, 800] {
      if max(width, height) < 568 { continue }  // No phone is that small.
      tab.resize(width, height)
      parts = tab.bounding_boxes(css(words_and_buttons))
      expect parts.size >= 10 and tab.is_visible("7 of 8 heaps left") == is_engraving
      expect not covers_any(tab.bounding_box(css(".notices p")), parts)
      if tab.is_visible("In heaps") {
        expect counts(tab) == expected and expected.size == 3
        expect not tab.overflows_horizontally(css(".tally"))
      }

      for k, part in parts { expect fault_of(part, parts[..k], width, height) is none }
    }
  }
}

test "on an upright phone, the hint says how to move the moon, and the three counts can be read" {
  set_time_limit(8m)
  tab = open_world()
  for (width, height) in [(390, 800), (320, 568)] {
    tab.resize(width, height)
    expect counts(tab) == ["876 rolling", "0 confused", "127 robbed"]
    expect tab.texts(css(".hint"))
      == ["Drag to turn the stars, or flick them for spirals. Drag the moon to move it."]
  }
}

test "on phones, every button can be tapped, and the engraving's own keep off the plain" {
  set_time_limit(8m)
  tab = open_world()
  for (width, height) in [(320, 568), (390, 800), (800, 360)] {
    tab.resize(width, height)
    for name in [
      "Pause", "Pause", "Fast forward", "Fast forward", "Zoom in", "Zoom out", "Engrave",
    ] {
      tab.click(name)
    }

    tab.press("d")
    window = vec2(F32(width), F32(height))
    for box in tab.bounding_boxes(css(".heaps > *, .extras button")) {
      corner = vec2(F32(box.x), F32(box.y))
      nearest = (window / 2).max(corner).min(corner + vec2(F32(box.width), F32(box.height)))
      expect Camera(window).place_under(nearest).length() > plain.radius
    }

    for name in [
      "Gold", "Blue", "Dig in", "Undo", "Save picture", "Follow", "Engrave", "Sky", "Help", "Close",
    ] {
      tab.click(name)
    }

    expect tab.count(css(".heaps")) == 0
  }

  expect becomes_true(5s, () => tab.downloads().size == 3)
}

test "on phones, Dig in is beside Undo and can be tapped, with or without a card showing" {
  set_time_limit(8m)
  (tab, has_card) = (open_world(), each(false, true))
  tab.press("e")
  for (width, height) in [(320, 568), (390, 800), (800, 360)] {
    tab.resize(width, height)
    tab.press("d")
    wait(5s)
    if has_card { tab.press("b") }
    parts = tab.bounding_boxes(css(words_and_buttons))
    for k, part in parts { expect not covers_any(part, parts[..k]) }
    (dig_in, undo) = (tab.bounding_box("Dig in"), tab.bounding_box("Undo"))
    expect dig_in.y == undo.y and 0 < undo.x - dig_in.x - dig_in.width < 10

    tab.click("Dig in")
    expect tab.is_visible("Burying its ball") == has_card
    tab.press("escape")  // The card takes the tally's place.
    wait(3.5s)
    expect amounts(tab)[2] > 0
    tab.press("u")
  }
}

// Whether a part of the page shows in each of these windows.
fn shows_in(tab: BrowserTab, part: Str, windows: [(Int, Int)]) -> List<Bool> {
  windows.map(((width, height)) => {
    tab.resize(width, height)
    tab.is_visible(css(part))
  })
}

test "where room is short, the hint gives way to the heaps, and the title and tally to the card" {
  set_time_limit(8m)
  tab = open_world()
  tab.press("e")
  expect shows_in(tab, ".hint", [(620, 701), (621, 441), (620, 700), (621, 440)])
    == [true, true, false, false]
  tab.press("e")
  expect shows_in(tab, ".hint", [(620, 441), (621, 440), (620, 440)]) == [true, true, false]
  tab.press("b")
  windows = [(621, 441), (621, 440), (620, 701)]
  expect shows_in(tab, ".title", windows) == [true, true, false]
  expect shows_in(tab, ".tally", windows) == [true, false, false]
}

// ## The card

test "on a phone held sideways, the card doesn't cover its beetle, and the help opens at its top" {
  set_time_limit(8m)
  tab = open_world()
  tab.resize(667, 320)
  tab.press("b")
  expect not tab.bounding_box(css(".closeup")).overlaps(middle_of(667, 320))
  tab.press("?")
  expect tab.bounding_box(css("dialog h2")).y > 0
}

const lost = "Lost, and taking a new bearing"

// Pauses under a cloud, with beetles at everything that they do, and returns the plain's twin.
fn pause_in_a_muddle(tab: BrowserTab, is_engraving: Bool) -> World {
  var twin = if is_engraving { twin_with_a_heap() } else { stage.opening_scene() }
  if is_engraving {
    press_all(tab, "e d")
    wait(20s)
    twin.run_for(20)

    // The first heap is gone by now, and this one brings beetles flying again.
    tab.press("d")
    twin.drop_in_engraving(vec2(0, 0), 8000, :star_follower)
  } else {
    for _ in 0..3 { twin.step(0.1) }
  }

  tab.press("c")
  twin.sky.clouds.puff(vec2(0, 0), 75, 1)
  twin.weather.hold_off()
  wait(4s)
  twin.run_for(4)
  tab.press("p")
  tab.click("Follow")
  twin
}

// It tries the largest first, whose grams take the most room. The camera glides only while time
// passes, so the whole plain is still showing after each try.
fn follow_one_that_says(tab: BrowserTab, twin: World, heading: Str) {
  tab.resize(usual_window.width, usual_window.height)
  for beetle in twin.colony.beetles.sorted_by(one => -one.size) {
    pose = pose_of(beetle, 0) else continue
    if describe(beetle) != heading or pose.at.length() > 80 { continue }
    tab.press("escape")
    wait(100ms)
    tap(tab, pose.at, held: 0s)
    if tab.texts(css(".closeup h2")) == [heading] { return }
  }

  panic("no beetle's card says {heading}")
}

// What's wrong with the card in a window of this size, if anything.
fn card_fault_at(tab: BrowserTab, width: Int, height: Int) -> Text? {
  tab.resize(width, height)
  boxes = tab.bounding_boxes(css(".closeup, .closeup :is(svg, h2, p, small, button)"))
  (card, contents) = (boxes[0], boxes[1..])
  others = tab.bounding_boxes(css("main :is(h1, p, dl, button):not(.closeup *), .segmented"))
  spills = not contents.all(part => is_inside(part, card))
    or tab.overflows_horizontally(css(".closeup :is(h2, p)"))
  fault = if spills { "spills" } else { try fault_of(card, others, width, height) }
  "at {width} by {height} it {fault}"
}

const small_windows = [
  (320, 280), (320, 400), (360, 400), (412, 440), (480, 280), (480, 320), (559, 280),
]

test "in a narrow, low window, a lost beetle's card fits, and the buttons can all be tapped" {
  set_time_limit(16m)
  (tab, is_engraving) = (open_world(), each(true, false))
  twin = pause_in_a_muddle(tab, is_engraving)
  follow_one_that_says(tab, twin, lost)
  expect small_windows.filter_map(((width, height)) => card_fault_at(tab, width, height)) == []
  for (width, height) in small_windows {
    follow_one_that_says(tab, twin, lost)
    tab.resize(width, height)
    tab.click("Stop following")
    wait(100ms)
    expect tab.count(css(".closeup")) == 0
    if not is_engraving { continue }

    // Undo takes back this heap, and the Dig in after it.
    follow_one_that_says(tab, twin, lost)
    tab.resize(width, height)
    tab.press("d")
    tab.click("Dig in")
    expect tab.is_visible("Burying its ball") and tab.is_visible("5 of 8 heaps left")
    tab.click("Undo")
    expect tab.is_visible("6 of 8 heaps left")
  }
}

const headings = [
  "Resting underground", "Flying to a heap", "Swooping on a dancer", "Shaping a ball", lost,
  "Taking a bearing", "Rolling its ball away", "Burying its ball", "Fighting for another's ball",
  "Fighting off a thief", "Beaten, and on its back",
]

// These are the least that each of the style sheet's layouts has to fit in.
const tightest_windows = [(560, 280), (621, 280), (320, 441), (621, 441)]

test "whatever the card says, it fits the small windows and the tightest of each layout" {
  set_time_limit(16m)
  tab = open_world()
  twin = pause_in_a_muddle(tab, each(true, false))
  expect twin.colony.beetles.all(beetle => headings.has(describe(beetle)))
  for heading in headings {
    follow_one_that_says(tab, twin, heading)
    windows = small_windows[..] + tightest_windows
    expect windows.filter_map(((width, height)) => card_fault_at(tab, width, height)) == []
  }
}

test "the longest card fits on both sides of each change of layout, and between them" {
  set_time_limit(16m)
  tab = open_world()
  follow_one_that_says(tab, pause_in_a_muddle(tab, each(true, false)), lost)

  // These bring up the longest hint and the longest notice.
  tab.click("Sky")
  tab.lose_gpu(missing_for: 1m)
  wait(100ms)
  var faults = List<Text>()
  for width in [320, 375, 440, 500, 559, 560, 590, 620, 621, 700, 701, 900, 1920] {
    for height in [280, 340, 440, 441, 560, 700, 701, 1200] {
      if card_fault_at(tab, width, height) is some(fault) { faults.push(fault) }
    }
  }

  expect faults == []
}
