// Saves a picture, and reads it.
import shading { Vec2 }
import test_tabs { BrowserTab, TestColor, becomes_true, wait }
import ./png_reader { Png }

// Presses S, and returns the one file that comes of it.
pub fn saved_file(tab: BrowserTab) -> List<u8> {
  count = tab.downloads().size
  tab.set_gpu_drawing(true)
  tab.press("s")
  tab.set_gpu_drawing(false)
  expect becomes_true(10s, () => tab.downloads().size > count)
  wait(200ms)
  files = tab.downloads()
  expect files.size == count + 1 and files[count].name == "rolling-by-the-stars.png"
  files[count].body
}

// The picture is 330 of the world's units wide.
pub fn saved_color(png: Png, place: Vec2) -> TestColor {
  pixel = place * 1600 / 330 + 800
  png.color_at(pixel.x.to_int_clamped(0, 1599), pixel.y.to_int_clamped(0, 1599))
}
