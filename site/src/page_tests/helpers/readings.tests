// Reads what the page says.
import shading { Vec2, direction, vec2 }
import test_tabs { BrowserTab, TestColor, css, wait }
import ../../plain
import ./colors { look }
import ./places { first_moon }

pub const falling = "Night is falling…"
pub const waiting = "Waiting for the graphics to come back…"
pub const lacking = "This page needs a browser with WebGPU."

pub fn is_pressed(tab: BrowserTab, button: Str) -> Bool {
  tab.attribute(button, "aria-pressed") == "true"
}

pub fn is_unbegun(tab: BrowserTab) -> Bool {
  amounts(tab) == [0, 0, 0, 0] and tab.is_visible("8 of 8 heaps left") and tab.is_disabled("Undo")
}

pub fn noted(tab: BrowserTab, places: [Vec2]) -> (List<Text>, List<TestColor>) {
  (tab.texts(css(".tally, .heaps p")), look(tab, places))
}

// The pixel that the keyboard's pointer is on.
pub fn pointer_pixel(tab: BrowserTab) -> (F64, F64) {
  ring = tab.bounding_box(css(".pointer"))
  (ring.x + ring.width / 2, ring.y + ring.height / 2)
}

// ## The tally

// The amounts once an engraving's one heap has all been buried.
pub const all_in_burrows = [0, 0, 8000, 8000]

pub fn amounts(tab: BrowserTab) -> List<Int> {
  tab.texts(css(".tally dd")).filter_map(text => text.replace(",", "").replace(" g", "").to_int())
}

// The counts that show in the tally, whether they're in a row or a column.
pub fn counts(tab: BrowserTab) -> List<Text> {
  words = tab.texts(css(".tally p")).join(" ").replace("·", " ").words().list()
  words.chunks(2).map(pair => pair.join(" "))
}

// Stops the herd from dropping any more, and waits for the tally to catch up.
pub fn dropped_at_pause(tab: BrowserTab) -> Int {
  tab.press("p")
  wait(500ms)
  amounts(tab)[3]
}

// The grams that are buried in the next two seconds.
pub fn buried_soon(tab: BrowserTab) -> Int {
  wait(500ms)
  before = amounts(tab)[2]
  wait(2s)
  amounts(tab)[2] - before
}

// ## The card of the beetle that's being followed

// No two beetles have the same dial, so this says which one is being followed, if any.
pub fn card_of(tab: BrowserTab) -> (List<Text>, Vec2)? {
  if tab.count(css(".closeup")) == 0 { return none }
  (tab.texts(css(".closeup p")), light_on_dial(tab, ".moon_follower circle"))
}

pub fn light_on_dial(tab: BrowserTab, light: Str) -> Vec2 {
  [x, y] = ["cx", "cy"].filter_map(name => tab.attribute(css(".seen {light}"), name)?.to_float())
    else panic("no such light")
  vec2(F32(x), F32(y))
}

pub fn moonlight_on_dial(tab: BrowserTab) -> F64 {
  tab.attribute(css(".seen .moon_follower circle"), "opacity")?.to_float() else panic("no moon")
}

// How far the stars have turned past the moon, as the dial of a followed beetle shows it.
pub fn turn_on_dial(tab: BrowserTab) -> F32 {
  moon = light_on_dial(tab, ".moon_follower circle")
  at_first = plain.angle_between(first_moon, direction(-0.35))
  milky_way = light_on_dial(tab, ".star_follower circle:first-child")
  plain.angle_between(moon.rotate(direction(at_first)), milky_way)
}

// The dung that's been dropped, and the card and dial of the beetle in the middle of the picture.
pub fn outcome(tab: BrowserTab) -> (Int, List<Text>, Vec2, Vec2) {
  wait(500ms)
  if tab.count(css(".closeup")) == 0 { tab.press("b") }
  (
    amounts(tab)[3],
    tab.texts(css(".closeup p")),
    light_on_dial(tab, ".moon_follower circle"),
    light_on_dial(tab, ".star_follower circle:first-child"),
  )
}
