import shading { Vec2, vec2 }
import test_tabs { BrowserTab, TestColor, css, open_blank_tab, open_tab, wait }

with test_tabs

const first_moon = vec2(-128, -38)

// In a window of this size, each of the world's units is two pixels.
fn open_world() -> BrowserTab {
  tab = open_blank_tab()
  tab.add_gpu()
  tab.resize(660, 472)
  tab.set_frame_rate(10)
  tab.set_gpu_drawing(false)
  tab.visit("/")
  wait(300ms)
  tab
}

// Drawing is slow without a real GPU, so it's only turned on for the frames that a test looks at.
fn draw(tab: BrowserTab) {
  tab.set_gpu_drawing(true)
  wait(200ms)
}

fn pixel_of(place: Vec2) -> (F64, F64) { (330 + F64(place.x) * 2, 236 + F64(place.y) * 2) }

fn color_of(tab: BrowserTab, place: Vec2) -> TestColor {
  (x, y) = pixel_of(place)
  tab.color_at(css("canvas"), x, y)
}

fn is_moon(color: TestColor) -> Bool { color.r > 190 and color.g > 170 and color.r > color.b }
fn is_sand(color: TestColor) -> Bool { 40 < color.g < color.r < 130 }
fn is_night(color: TestColor) -> Bool { color.r < 40 and color.r < color.b < 90 }

test "the first screen has the sand, the moon and the Milky Way in their places" {
  set_time_limit(120s)
  tab = open_world()
  draw(tab)
  expect is_sand(color_of(tab, vec2(0, 0)))
  expect is_moon(color_of(tab, first_moon))
  expect is_night(color_of(tab, vec2(-150, -70)))
  expect color_of(tab, vec2(136, -38)).r > 80
}

test "the picture comes back after the GPU is lost" {
  set_time_limit(120s)
  tab = open_world()
  tab.lose_gpu(missing_for: 1s)
  wait(2.5s)
  draw(tab)
  expect is_moon(color_of(tab, first_moon))
}

test "a browser with no GPU is told what it lacks" {
  expect open_tab("/").is_visible("This page needs a browser with WebGPU.")
}
