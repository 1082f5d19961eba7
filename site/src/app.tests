import shading { Vec2, vec2 }
import test_tabs { BoundingBox, BrowserTab, becomes_true, css, open_tab, wait }
import ./camera { Camera }
import ./commands { Action }
import ./hand { Tool }
import ./page_tests/helpers/colors { color_of, draw, is_moon }
import ./page_tests/helpers/opening { open_at_dusk, open_world }
import ./page_tests/helpers/places { first_moon }
import ./page_tests/helpers/readings {
  amounts, buried_soon, counts, dropped_at_pause, moonlight_on_dial, outcome,
}
import ./page_tests/helpers/steps { press_all }
import ./plain

with test_tabs

test "on a phone held sideways, the card doesn't cover its beetle, and the help opens at its top" {
  set_time_limit(8m)
  tab = open_world()
  tab.resize(667, 320)
  tab.press("b")
  expect not tab.bounding_box(css(".closeup")).overlaps(middle_of(667, 320))
  tab.press("?")
  expect tab.bounding_box(css("dialog h2")).y > 0
}

test "on an upright phone, the hint says how to move the moon, and the three counts can be read" {
  set_time_limit(8m)
  tab = open_world()
  for (width, height) in [(390, 800), (320, 568)] {
    tab.resize(width, height)
    expect counts(tab) == ["876 rolling", "0 confused", "127 robbed"]
    expect tab.texts(css(".hint"))
      == ["Drag to turn the stars, or flick them for spirals. Drag the moon to move it."]
  }
}

const words_and_buttons =
  ".title, .tally, .hint, .segmented, .heaps > p, .heaps .icon, .extras button, .closeup"

test "at any size, the words and buttons are on the screen, apart, and clear of the middle" {
  set_time_limit(8m)
  tab = open_world()
  is_engraving = each(false, true)
  if is_engraving {
    press_all(tab, "e d")
    wait(5s)
  }

  if each(false, true) { tab.press("b") }
  tab.lose_gpu(missing_for: 1m)  // This brings up the longest notice too.
  wait(100ms)
  expected = if is_engraving { counts(tab) } else { ["876 rolling", "0 confused", "127 robbed"] }
  for width in [320, 390, 568, 621, 667, 701, 844, 1200] {
    for height in [280, 320, 390, 441, 568, 800] {
      if max(width, height) < 568 { continue }  // No phone is that small.
      tab.resize(width, height)
      parts = tab.bounding_boxes(css(words_and_buttons))
      expect parts.size >= 10 and tab.is_visible("7 of 8 heaps left") == is_engraving
      notice = tab.bounding_box(css(".notices p"))
      expect not parts.any(part => part.overlaps(notice))
      if tab.is_visible("In heaps") {
        expect counts(tab) == expected and expected.size == 3
        expect not tab.overflows_horizontally(css(".tally"))
      }

      for k, part in parts {
        expect 0 <= part.x <= F64(width) - part.width and 0 <= part.y <= F64(height) - part.height
        expect not part.overlaps(middle_of(width, height))
        expect not parts[..k].any(other => other.overlaps(part))
      }
    }
  }
}

test "on phones, every button can be tapped, and the engraving's own keep off the plain" {
  set_time_limit(8m)
  tab = open_world()
  for (width, height) in [(320, 568), (390, 800), (800, 360)] {
    tab.resize(width, height)
    for name in [
      "Pause", "Pause", "Fast forward", "Fast forward", "Zoom in", "Zoom out", "Engrave",
    ] {
      tab.click(name)
    }

    tab.press("d")
    window = vec2(F32(width), F32(height))
    for box in tab.bounding_boxes(css(".heaps > *, .extras button")) {
      corner = vec2(F32(box.x), F32(box.y))
      nearest = (window / 2).max(corner).min(corner + vec2(F32(box.width), F32(box.height)))
      expect Camera(window).place_under(nearest).length() > plain.radius
    }

    for name in [
      "Gold", "Blue", "Dig in", "Undo", "Save picture", "Follow", "Engrave", "Sky", "Help", "Close",
    ] {
      tab.click(name)
    }

    expect tab.count(css(".heaps")) == 0
  }

  expect becomes_true(5s, () => tab.downloads().size == 3)
}

test "on phones, Dig in is beside Undo and can be tapped, with or without a card showing" {
  set_time_limit(8m)
  (tab, has_card) = (open_world(), each(false, true))
  tab.press("e")
  for (width, height) in [(320, 568), (390, 800), (800, 360)] {
    tab.resize(width, height)
    tab.press("d")
    wait(5s)
    if has_card { tab.press("b") }
    parts = tab.bounding_boxes(css(words_and_buttons))
    for k, part in parts { expect not parts[..k].any(other => other.overlaps(part)) }
    (dig_in, undo) = (tab.bounding_box("Dig in"), tab.bounding_box("Undo"))
    expect dig_in.y == undo.y and 0 < undo.x - dig_in.x - dig_in.width < 10

    tab.click("Dig in")
    expect tab.is_visible("Burying its ball") == has_card
    tab.press("escape")  // The card takes the tally's place.
    wait(3.5s)
    expect amounts(tab)[2] > 0
    tab.press("u")
  }
}

pub fn middle_of(width: Int, height: Int) -> BoundingBox {
  BoundingBox { x: F64(width) / 2 - 20, y: F64(height) / 2 - 20, width: 40, height: 40 }
}

const falling = "Night is falling…"

test "while night is falling, the help opens and closes, and D and C do nothing" {
  set_time_limit(8m)
  tab = open_at_dusk()
  expect tab.is_visible(falling)
  press_all(tab, "d c ?")
  expect tab.is_visible("How a beetle finds its way")
  tab.click("Close")
  expect not tab.is_visible("How a beetle finds its way")
  tab.click("Help")
  expect tab.is_visible("How a beetle finds its way") and tab.is_visible(falling)

  // This is before the first frame that moves the night on.
  wait(50ms)
  expect not tab.is_visible(falling) and amounts(tab) == [15_709, 13_694, 8777, 38_180]
  tab.click("Close")
  tab.press("b")
  expect moonlight_on_dial(tab) > 0.99
}

// All that the page says a second after it opens, and then the dial of the beetle that B picks.
fn opening_of(tab: BrowserTab) -> (Text, List<Text>, Vec2, Vec2) {
  wait(1s)
  said = "{tab.screen()} {tab.count(css(".zoomed, .marker"))}"
  tab.press("b")
  wait(1s)
  (_, card, moon, stars) = outcome(tab)
  (said + tab.screen(), card, moon, stars)
}

test "no key, button, wheel or drag changes the night while it's falling, whatever the tool" {
  set_time_limit(8m)
  calm = open_at_dusk()
  untouched = opening_of(calm)
  calm.close()

  (tab, canvas) = (open_at_dusk(), css("canvas"))
  for tool in Tool.all.reversed() {
    tab.click(tool.label)
    tab.point_at(canvas, 400, 100)
    tab.pointer_down()
    tab.point_at(canvas, 300, 300)
    tab.pointer_up()
  }

  tab.scroll_by(canvas, 0, -300)
  for name in ["Pause", "Fast forward", "Zoom in", "Engrave", "Save picture"] {
    expect tab.is_disabled(name)
  }

  for chosen in Action.all {
    if chosen != :help { tab.press(chosen.key) }
  }

  // This drag goes on after the night has opened.
  tab.point_at(canvas, 590, 236)
  tab.pointer_down()
  tab.point_at(canvas, 330, 30)
  expect tab.is_visible(falling)
  expect opening_of(tab) == untouched and tab.downloads().is_empty()
  tab.press("e")
  expect tab.attribute("Blue", "aria-pressed") == "true"
}

test "the night still opens if the GPU goes while it's falling" {
  set_time_limit(8m)
  tab = open_at_dusk()
  tab.lose_gpu(missing_for: 1s)
  wait(500ms)
  expect tab.is_visible(falling) and tab.is_visible(waiting)
  expect becomes_true(3s, () => not tab.is_visible(falling))
  expect amounts(tab) == [15_709, 13_694, 8777, 38_180]
}

test "the picture comes back after the GPU is lost" {
  set_time_limit(8m)
  tab = open_world()
  tab.lose_gpu(missing_for: 1s)
  wait(2.5s)
  draw(tab, frames: 2)
  expect is_moon(color_of(tab, first_moon))
}

test "the night doesn't start over when the GPU comes back" {
  set_time_limit(8m)
  tab = open_world()
  at_first = amounts(tab)
  press_all(tab, "p d")
  wait(500ms)
  before = amounts(tab)
  tab.lose_gpu(missing_for: 1s)
  wait(3.5s)
  expect amounts(tab) == before and before != at_first
  tab.press("p")
  expect buried_soon(tab) > 0
}

const waiting = "Waiting for the graphics to come back…"
const lacking = "This page needs a browser with WebGPU."

test "while the GPU is away, the page says that it's waiting, and not that it needs WebGPU" {
  set_time_limit(8m)
  tab = open_world()
  _ = dropped_at_pause(tab)
  before = tab.texts(css(".tally"))
  tab.lose_gpu(missing_for: 10s)
  wait(5s)
  expect tab.is_visible(waiting) and not tab.is_visible(lacking)
  wait(7.5s)
  expect not tab.is_visible(waiting) and tab.texts(css(".tally")) == before
}

// The page asks for its GPU every two seconds.
test "however long and often the GPU goes, the page says that it's waiting for just that time" {
  set_time_limit(8m)
  tab = open_world()
  tab.press("p")
  for seconds in [1, 3, 7, 1] {
    tab.lose_gpu(missing_for: 1s * seconds)
    for quarter in 1..=seconds * 4 + 10 {
      wait(250ms)
      expect not tab.is_visible(lacking)
      if quarter < seconds * 4 { expect tab.is_visible(waiting) }
    }

    expect not tab.is_visible(waiting)
  }
}

test "a browser with no GPU is told what it lacks" {
  tab = open_tab("/")
  for _ in 0..3 {
    expect tab.is_visible(lacking) and not tab.is_visible(waiting)
    wait(3s)
  }
}
