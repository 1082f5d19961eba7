// Of three beetles, the first has a ball of 12 g from a heap of 20 g.
fn one_ball_made() -> Ledger {
  var ledger = Ledger(3)
  ledger.drop_on(7, 20)
  _ = ledger.shape_ball(0, 7, 12)
  ledger
}

test "dung goes from a heap to a ball, and then to a burrow" {
  var ledger = one_ball_made()
  expect ledger.totals() == Totals { in_heaps: 8, in_balls: 12, in_burrows: 0, dropped: 20 }
  ledger.bury(0)
  expect ledger.totals() == Totals { in_heaps: 8, in_balls: 0, in_burrows: 12, dropped: 20 }
}

test "the last ball is as large as what's left, and a latecomer gets none" {
  var ledger = one_ball_made()
  expect ledger.shape_ball(1, 7, 12)
  expect ledger.held[1]?.grams == 8
  expect not ledger.shape_ball(2, 7, 12)
  expect ledger.heaps.size == 0
}

test "dropping on one heap, and using it up, leaves the others as they were" {
  var ledger = one_ball_made()
  ledger.drop_on(3, 40)
  ledger.drop_on(9, 50)
  ledger.drop_on(7, 2)
  expect [7, 3, 9].map(heap => ledger.in_heap(heap)) == [10, 40, 50]
  expect ledger.shape_ball(1, 7, 12)
  expect [7, 3, 9].map(heap => ledger.in_heap(heap)) == [0, 40, 50]
}

test "a contested ball goes whole to the winner" {
  var ledger = one_ball_made()
  expect ledger.settle(0, 2, false) == 0
  expect ledger.held.map(weight) == [12, 0, 0]
  expect ledger.settle(0, 2, true) == 2
  expect ledger.held.map(weight) == [0, 0, 12]
}

test "a thief that has a ball can't win a second" {
  var ledger = one_ball_made()
  expect ledger.shape_ball(1, 7, 5)
  expect ledger.settle(0, 1, true) == 0
  expect ledger.held.map(weight) == [12, 5, 0]
}
