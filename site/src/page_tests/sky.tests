// Turning the stars and moving the moon.
import shading { direction, vec2 }
import test_tabs { css, wait }
import ./helpers/colors { color_of, draw, is_moon }
import ./helpers/opening { open_world }
import ./helpers/places { first_moon }
import ./helpers/steps { drag }

with test_tabs

test "dragging the sky turns the Milky Way and the stars, and dragging the moon moves it" {
  set_time_limit(8m)
  tab = open_world()
  drag(tab, vec2(130, 0), direction(0.7) * 130)
  drag(tab, first_moon, vec2(130, -60))
  draw(tab, frames: 2)
  expect is_moon(color_of(tab, vec2(130, -60))) and not is_moon(color_of(tab, first_moon))
  expect color_of(tab, vec2(136, -38).rotate(direction(0.7))).r > 80
  orions_belt = direction(2.72 + 0.7) * 146
  expect color_of(tab, orions_belt).g > 200
}

test "a flick carries the stars on after the pointer has let go" {
  set_time_limit(8m)
  tab = open_world()
  tab.set_frame_rate(60)
  tab.point_at(css("canvas"), 590, 236)
  tab.pointer_down()
  for k in 1..=3 {
    wait(50ms)
    tab.point_at(css("canvas"), 590, 236 + F64(k) * 8)
  }

  tab.pointer_up()
  tab.set_frame_rate(10)
  wait(3s)
  draw(tab, frames: 2)

  // This is as far as the drag itself took the core of the Milky Way.
  expect color_of(tab, vec2(136, -38).rotate(direction(0.09))).r < 50
}
