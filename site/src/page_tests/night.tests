// What's drawn in the night, and where.
import shading { direction, vec2 }
import test_tabs { wait }
import ../beetle { Beetle }
import ../compass { Kind }
import ../strokes { on_deepest }
import ../world { World }
import ./helpers/colors {
  color_of, draw, has_color_of, is_dung, is_moon, is_night, is_sand, mostly,
}
import ./helpers/opening { first_drawn, lone_roller, open_world }
import ./helpers/places { first_moon }

with test_tabs

test "the first screen has the sand, the moon, the Milky Way and an elephant in their places" {
  set_time_limit(8m)
  tab = open_world()
  draw(tab, frames: 2)
  expect is_sand(color_of(tab, vec2(-78, 30)))
  expect is_moon(color_of(tab, first_moon))
  expect is_night(color_of(tab, vec2(-150, -70)))
  expect color_of(tab, vec2(136, -38)).r > 80
  expect color_of(tab, direction(3.83) * 106.3).b < 35
    and color_of(tab, direction(3.83) * 116).b > 50
}

test "a ball has its beetle behind it, and then a track, both in the color of its kind" {
  set_time_limit(8m)
  (tab, twin) = (open_world(), first_drawn())
  draw(tab, frames: 2)
  for kind in Kind.all {
    roller = lone_roller(twin, kind)
    expect is_dung(color_of(tab, roller.at))
    shell = color_of(tab, roller.at - direction(roller.facing) * (roller.size * 1.1))
    expect has_color_of(shell, kind)
    track = twin.tracks.newest().last_where(stroke => stroke.to == roller.at) else panic("no track")
    expect has_color_of(
      color_of(tab, track.to + (track.from - track.to).normalize_or_zero() * 3),
      kind,
    )
  }
}

test "seedlings, old tracks and beetles in flight are all drawn" {
  set_time_limit(8m)
  (tab, twin) = (open_world(), first_drawn())
  draw(tab, frames: 2)
  walkers = twin.colony.beetles.filter(one => one.activity != :resting)
  grown = twin.seedlings
    .filter(seedling => seedling.sown < 36)
    .filter(seedling => walkers.all(one => (one.at - seedling.at).length() > 2))
    .sorted_by(seedling => -seedling.size)
  expect mostly(
    tab,
    grown.map(seedling => seedling.at),
    color => color.g > max(color.r, color.b) + 20,
  )
  sheet = twin.tracks.sheets.last() else panic("no sheet is full yet")
  deepest = on_deepest(sheet.strokes.filter(one => one.ended - one.began > 8), :star_follower, 0.9)
  expect mostly(tab, deepest, color => color.b > 135 and color.b > color.r)
  fliers = twin.colony.beetles.filter(one => one.activity is :seeking(_) and one.sunk == 0)
  largest = fliers.filter(one => one.compass.kind == :star_follower).sorted_by(one => -one.size)
  expect mostly(tab, largest.map(one => one.at), color => color.b > 170 and color.b > color.r)
}

// A defender whose dust has had time to rise, and isn't hidden by a crowd.
fn lone_defender(twin: World) -> Beetle? {
  all = twin.colony.beetles.filter(one => one.activity != :resting)
  fights = all.filter(one => one.activity == :defending and 0.15 < one.progress() < 0.85)
  fights.first_where(one => all.count(other => (other.at - one.at).length() < 3) == 2)
}

test "a fight raises red dust" {
  set_time_limit(8m)
  tab = open_world()
  var twin = first_drawn()
  while lone_defender(twin) is none {
    twin.step(0.1)
    wait(100ms)
  }

  draw(tab, frames: 2)
  one = lone_defender(twin) else panic("the loop found one")
  beside = color_of(tab, one.at + direction(one.facing + 1.57) * (one.size * 0.7 + 0.6))
  expect beside.r > beside.g + 40
}
