const lifted = Refuge { hides: 30, distance: 0, is_held: true }

fn near(hides: Percent) -> Refuge { Refuge { hides, distance: 200 } }

test "she passes a nearer sheet for one that hides more" {
  expect next_move([lifted, near(80), Refuge { hides: 81, distance: 500 }], 0) == :run(2)
}

test "better cover is no use if it's too far, down or in a hand" {
  better = each(
    Refuge { hides: 100, distance: 501 },
    Refuge { hides: 100, distance: 200, is_up: false },
    Refuge { hides: 100, distance: 200, is_held: true },
  )
  expect next_move([better, lifted, near(50)], 1) == :run(2)
  expect next_move([better, lifted], 1) == :give_up
}

test "of two equal sheets, she takes the one that she's been away from longer" {
  recent = Refuge { hides: 100, distance: 100, last_visit: 5 }
  fresh = Refuge { hides: 100, distance: 500, last_visit: 2 }
  expect next_move([lifted, recent, fresh], 0) == :run(2)
}

test "a tug that leaves her hidden doesn't move her" {
  expect next_move([Refuge { ..lifted, hides: 75 }, near(100)], 0) == :stay
  expect next_move([Refuge { ..lifted, hides: 74 }, near(50)], 0) == :run(1)
}

test "she leaves a sheet that the wind lifts, but only for a much better one" {
  blown = Refuge { hides: 50, distance: 0 }
  expect next_move([blown, near(69)], 0) == :stay
  expect next_move([blown, near(70)], 0) == :run(1)
}

test "left behind by her own sheet, she runs to it only when she has to leave and it's the best" {
  swung = Refuge { hides: 98, hides_here: 3, distance: 0 }
  expect next_move([swung, near(49)], 0, exposed_looks: 4) == :stay
  expect next_move([swung, near(49)], 0, exposed_looks: 5) == :run(0)
  expect next_move([swung, near(97)], 0) == :run(0)
  expect next_move([swung, near(99)], 0) == :run(1)
}

expect best_refuge([]) is none

test "a run ends early only if its sheet falls or is grabbed" {
  expect reconsider(:running(0), [Refuge { hides: 0, distance: 900 }, near(100)]) == :running(0)
  lost = each(Refuge { ..near(100), is_held: true }, Refuge { ..near(100), is_up: false })
  expect reconsider(:running(0), [lost, near(50), near(60)]) == :running(2)
  expect reconsider(:running(0), [lost, near(10), near(49)]) == :found
  expect reconsider(:running(0), [lost]) == :found
}
