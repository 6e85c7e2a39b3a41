import ./yard/plan

// Lets other files' tests set up the yard that an engine draws. The page can't reach it.
pub fn yard_in(engine: Engine) -> edit Yard { engine.yard }

test "she shows differently in wet cloth and dry, and not at all in a sheet that's down" {
  fitted = Viewport(plan.wide, 600.0, 600.0)
  var world = Yard(plan.wide, 1)

  // She takes a moment to lean in.
  for _ in 0..30 { world.tick() }
  var linen = copy world.sheets[1]
  for edit knot in linen.cloth.knots { knot.wetness = 0.0 }
  expect relief_in(linen, world, fitted) is not none
  expect relief_in(linen, world, fitted) != relief_in(world.sheets[1], world, fitted)
  for peg in 0..4 { linen.pegs.toggle(peg) }
  expect relief_in(linen, world, fitted) is none
}

test "a frame carries out each of its commands once, in order, before its ticks" {
  var engine = start(plan.wide, 1)
  news = advance(edit engine, [:lift(0), :toggle_peg(4, 1), :toggle_peg(4, 3), :lift(2)], 0.0, 10)
  expect engine.yard.ticks == 10
  expect news.sheets[4].pegs == [true, false, true, false]
  expect news.sheets[..3].map(card => card.cover)
    == ["Would hide 100% of her", "Hides 100% of her", "In your hand"]
}
