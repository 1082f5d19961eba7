// Reads the picture.
import shading { Vec2 }
import test_tabs { BrowserTab, TestColor, css, wait }
import ../../compass { Kind }
import ./places { WindowSize, pixel_of, usual_window }

// Lets some frames pass, and draws only the last, since drawing is slow without a real GPU.
pub fn draw(tab: BrowserTab, frames: Int = 1) {
  wait(100ms * (frames - 1))
  tab.set_gpu_drawing(true)
  wait(100ms)
  tab.set_gpu_drawing(false)
}

// This reads the frame that has just been drawn.
pub fn color_of(tab: BrowserTab, place: Vec2, window: WindowSize = usual_window) -> TestColor {
  (x, y) = pixel_of(place, window: window)
  tab.color_at(css("canvas"), x, y)
}

// The colors at these places in the next frame.
pub fn look(tab: BrowserTab, places: [Vec2]) -> List<TestColor> {
  draw(tab)
  places.map(place => color_of(tab, place))
}

// Beetles pass over everything, so any one of these may be hidden.
pub fn mostly(tab: BrowserTab, places: [Vec2], looks_right: fn(TestColor) -> Bool) -> Bool {
  sample = places[..min(places.size, 5)]
  sample.count(place => looks_right(color_of(tab, place))) * 2 > sample.size
}

pub fn is_moon(color: TestColor) -> Bool { color.r > 190 and color.g > 170 and color.r > color.b }

pub fn is_sand(color: TestColor) -> Bool { 45 < color.r < 95 and 45 < color.g < color.b < 115 }

pub fn is_night(color: TestColor) -> Bool { color.r < 40 and color.r < color.b < 90 }

pub fn is_dung(color: TestColor) -> Bool { color.b < color.g < color.r < 170 }

// Leaves are narrow where they meet, so some of the blue track below shows through.
pub fn is_green(color: TestColor) -> Bool { color.g > color.r + 20 and color.g > color.b - 15 }

pub fn has_color_of(color: TestColor, kind: Kind) -> Bool {
  color.g > 90 and (if kind == :moon_follower { color.r - color.b } else { color.b - color.r }) > 35
}
