// Saving a picture.
import shading { direction, vec2 }
import test_tabs { css, wait }
import ../compass { Kind }
import ../strokes { on_deepest, strokes_of }
import ./helpers/colors { has_color_of, is_green, is_moon, is_sand }
import ./helpers/opening { first_drawn, open_world }
import ./helpers/places { scatter, usual_window }
import ./helpers/png_reader { read_png }
import ./helpers/readings { all_in_burrows, amounts }
import ./helpers/saved { saved_color, saved_file }
import ./helpers/steps { press_all }

with test_tabs

test "S saves the whole plain and its sky, whatever the window and the zoom, and changes nothing" {
  set_time_limit(32m)
  tab = open_world()
  tab.resize(390, 800)
  tab.press("b")
  wait(3s)
  tab.press("p")
  said = tab.screen()
  file = saved_file(tab)
  expect tab.screen() == said and tab.count(css(".closeup")) == 1
  png = read_png(file)
  expect (png.width, png.height) == (1600, 1600)

  // On every side there's sand, then dark grass, and then a glow that dies away into the sky.
  for k in 0..4 {
    way = direction(F32(k) * 1.5708)
    [grass, glow, sky] =
      [100, 108, 164].map(reach => saved_color(png, way * F32(reach))) else panic("three")
    expect grass.b < 35 and glow.b > 60 and sky.b > 15
  }

  expect is_sand(saved_color(png, vec2(-78, 30)))

  // The narrow window has brought the moon in. Its edge is sharp to within two pixels.
  moon = vec2(-128, -38) * 109 / 128
  expect is_moon(saved_color(png, moon))
  expect saved_color(png, moon - vec2(8.8, 0)).b > saved_color(png, moon - vec2(9.2, 0)).b + 25

  var twin = first_drawn()
  twin.run_for(2)
  fresh = strokes_of(twin).filter(one => one.ended > 40 and one.ended - one.began > 8)
  for kind in Kind.all {
    deepest = on_deepest(fresh, kind, 0.8)[..5]
    expect deepest.count(at => has_color_of(saved_color(png, at), kind)) >= 3
  }

  // With no beetle followed, and the keyboard's pointer in view, the file is just the same.
  tab.resize(usual_window.width, usual_window.height)
  press_all(tab, "escape shift+left")
  wait(1s)
  expect saved_file(tab) == file
}

test "the README's first engraving saves blue tracks and seedlings, with bare sand around them" {
  set_time_limit(16m)
  tab = open_world()
  press_all(tab, "e d")
  wait(15s)
  press_all(tab, "right right")
  wait(10s)
  tab.press("k")
  wait(10s)
  expect amounts(tab) == all_in_burrows
  png = read_png(saved_file(tab))
  figure = scatter(1000, 25).map(at => saved_color(png, at))
  expect figure.count(color => has_color_of(color, :star_follower)) > 300
  expect figure.count(is_green) > 100
  expect List.filled_by(100, k => direction(F32(k)) * 60).all(at => is_sand(saved_color(png, at)))
}

test "nothing can be saved while the graphics are away" {
  set_time_limit(8m)
  tab = open_world()
  expect tab.is_enabled("Save picture")
  tab.lose_gpu(missing_for: 3s)
  wait(100ms)
  tab.press("s")
  expect tab.is_disabled("Save picture")
  wait(5s)
  expect tab.is_enabled("Save picture") and tab.downloads().is_empty()
}
