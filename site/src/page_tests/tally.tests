// What the tally says, and when it catches up.
import shading { vec2 }
import test_tabs { css, wait }
import ../stage
import ./helpers/opening { open_world, paused_in_a_sunburst }
import ./helpers/readings { all_in_burrows, amounts }
import ./helpers/steps { drag, press_all }

with test_tabs

test "the tally shows where the dung is, and goes on adding up" {
  set_time_limit(8m)
  (tab, colony) = (open_world(), stage.opening_scene().colony)
  in_heaps = colony.heaps.sum(heap => colony.ledger.in_heap(heap.id))
  in_balls = colony.ledger.held.sum(ball => ball?.grams else 0)
  expect tab.texts(css(".tally dt")) == ["In heaps", "In balls", "In burrows", "Dropped"]
  expect amounts(tab) == [in_heaps, in_balls, colony.ledger.in_burrows, colony.ledger.dropped]
  rolling = colony.beetles.count(one => one.activity == :rolling).with_commas()
  expect tab.texts(css(".tally p")) == ["{rolling} rolling · 0 confused · {colony.thefts} robbed"]

  tab.click("Clouds")
  drag(tab, vec2(-90, -30), vec2(90, -30))
  wait(2s)
  later = amounts(tab)
  expect later[..3].sum() == later[3] and later[2] > colony.ledger.in_burrows
  expect not tab.has_text(css(".tally p"), " 0 confused")
}

test "the tally has all the dung in burrows three seconds after K, whenever it was last updated" {
  set_time_limit(8m)
  tab = paused_in_a_sunburst()
  wait(100ms * each(0..5))
  press_all(tab, "k p")
  wait(3s)
  expect amounts(tab) == all_in_burrows
}

test "the tally catches up on a pause at once, and on the night's drops within half a second" {
  set_time_limit(8m)
  tab = open_world()
  at_first = amounts(tab)[3]
  tab.press("d")
  expect amounts(tab)[3] == at_first
  tab.press("p")
  at_pause = amounts(tab)[3]
  press_all(tab, "d p")
  expect amounts(tab)[3] == at_pause >= at_first + 7000
  wait(500ms)
  expect amounts(tab)[3] >= at_pause + 7000
}
