// Pinches, and touches that the browser cancels.
import test_tabs { BrowserTab, css, wait }
import ./helpers/opening { open_paused, open_world }
import ./helpers/places { first_moon, pixel_of }
import ./helpers/readings { amounts, card_of, dropped_at_pause, is_unbegun, moonlight_on_dial }
import ./helpers/steps { press_all }

with test_tabs

test "a pinch zooms in, and drops no dung" {
  set_time_limit(8m)
  (tab, canvas) = (open_world(), css("canvas"))
  dropped = dropped_at_pause(tab)
  tab.click("Dung")
  expect tab.count(css(".zoomed")) == 0
  tab.finger_down(canvas, 300, 236)
  tab.finger_down(canvas, 360, 236, finger: 2)
  tab.finger_move(canvas, 460, 236, finger: 2)
  for finger in 1..=2 { tab.finger_up(finger) }
  wait(500ms)
  expect tab.count(css(".zoomed")) == 1 and amounts(tab)[3] == dropped
}

test "a pinch over the moon leaves no cloud there" {
  set_time_limit(8m)
  (tab, canvas) = (open_world(), css("canvas"))
  tab.click("Clouds")
  (x, y) = pixel_of(first_moon)
  tab.finger_down(canvas, x, y)
  wait(100ms)
  tab.finger_down(canvas, x + 60, y, finger: 2)
  tab.finger_move(canvas, x + 90, y, finger: 2)
  for finger in 1..=2 { tab.finger_up(finger) }
  tab.press("b")
  expect moonlight_on_dial(tab) > 0.99
}

// A finger lands at, or moves to, this many pixels from the left of the window, or else lifts.
type Fingering = land(Int, F64) | slide(Int, F64) | lift(Int)

fn play_fingers(tab: BrowserTab, steps: [Fingering]) {
  for step in steps {
    match step {
      :land(finger, x) => tab.finger_down(css("canvas"), x, 400, finger: finger)
      :slide(finger, x) => tab.finger_move(css("canvas"), x, 400, finger: finger)
      :lift(finger) => tab.finger_up(finger)
    }
  }
}

fn paused_on_a_phone() -> BrowserTab {
  tab = open_paused(:follow)
  tab.resize(390, 800)
  tab
}

test "a finger that slips at the end of a pinch keeps the beetle, and one that drags loses it" {
  set_time_limit(8m)
  tab = paused_on_a_phone()
  tab.press("b")
  wait(1s)
  card = card_of(tab) else panic("B follows a beetle")
  for slip in [1.0, 5.0, 40.0] {
    play_fingers(tab, [:land(1, 150), :land(2, 240), :slide(2, 280), :lift(2)])
    play_fingers(tab, [:slide(1, 150 + slip), :lift(1)])
    wait(500ms)
    expect card_of(tab) == (if slip < 40 { some(card) } else { none })
    expect tab.count(css(".zoomed")) == 1
  }
}

// Each of these leaves only finger 1 down, at 150.
const pinches: List<List<Fingering>> = [
  [:land(1, 150), :land(2, 240), :lift(2)],
  [:land(2, 240), :land(1, 190), :slide(1, 150), :lift(2)],
  [:land(1, 141), :slide(1, 150), :land(2, 240), :lift(2)],
  [:land(2, 240), :land(1, 150), :land(3, 280), :lift(2), :slide(3, 300), :lift(3)],
  [:land(1, 142), :land(2, 240), :lift(2), :slide(1, 150), :land(2, 280), :lift(2)],
]

test "however a pinch ends, its last finger drags just when a fresh press would, and never taps" {
  set_time_limit(16m)
  tab = paused_on_a_phone()
  var drags = 0
  for (across, down) in [(0.0, 0.0), (9.0, 0.0), (-6.0, 7.0), (-12.0, 0.0), (0.0, 12.0)] {
    tab.press("b")
    play_fingers(tab, [:land(1, 150)])
    tab.finger_move(css("canvas"), 150 + across, 400 + down)
    tab.finger_up()
    is_drag = card_of(tab) is none
    if is_drag { drags += 1 }

    for pinch in pinches {
      tab.press("b")
      wait(1s)
      card = card_of(tab) else panic("B follows a beetle")
      play_fingers(tab, pinch)
      tab.finger_move(css("canvas"), 150 + across, 400 + down)
      tab.finger_up()
      expect card_of(tab) == (if is_drag { none } else { some(card) })
    }
  }

  expect drags == 2

  // The next press can be a tap again.
  play_fingers(tab, [:land(1, 150), :lift(1)])
  expect card_of(tab) is not none
}

test "a touch that's canceled at the end of a pinch keeps the beetle, and the zoom" {
  set_time_limit(8m)
  tab = paused_on_a_phone()
  tab.press("b")
  wait(1s)
  card = card_of(tab) else panic("B follows a beetle")
  play_fingers(tab, [:land(1, 150), :land(2, 240), :slide(2, 280), :lift(2), :slide(1, 155)])
  tab.cancel_touch()
  wait(500ms)
  expect card_of(tab) == card and tab.count(css(".zoomed")) == 1
}

test "a touch that's canceled drops no dung, and the next tap does" {
  set_time_limit(8m)
  tab = open_world()
  press_all(tab, "e p")
  play_fingers(tab, [:land(1, 330)])
  wait(500ms)
  tab.cancel_touch()
  expect is_unbegun(tab)
  play_fingers(tab, [:land(1, 330), :lift(1)])
  expect tab.is_visible("7 of 8 heaps left") and amounts(tab)[3] == 8000
}
