import ./child/child { Child }
import ./rules/hiding { Refuge }
import ./yard/commands { Command, obey }
import ./yard/helpers {
  daisies, dry_to, dry_yard, gingham, linen, next_look, one_sheet, run, stripes,
}

// The washing is dry with the last drop, and not before the first frame.
expect Report { fallen: 10_000, total: 10_000 }.is_dry() and not Report {}.is_dry()
expect not Report { in_cloth: 1, fallen: 9999, total: 10_000 }.is_dry()

test "the report counts each time that she's found, and not each run" {
  var world = one_sheet()
  for _ in 0..2 {
    obey(edit world, :lift(0))
    run(edit world, 7)
  }

  expect report_on(world).times_found == 2
  expect report_on(world).story == "Somebody's behind the white linen."
}

test "the story and each card speak of the right sheet, on either layout" {
  layout = each(plan.wide, plan.narrow)
  var world = Yard(layout, 1)
  world.refuges = List.filled_by(7, index => Refuge { hides: 80 + index, distance: 0 })
  for behind, place in layout.places {
    world.child = Child(layout, world.sheets, behind)
    news = report_on(world)
    expect news.story == "Somebody's behind the {place.fabric.title}."
    for index, card in news.sheets {
      verb = if index == behind { "Hides" } else { "Would hide" }
      expect card.cover == "{verb} {80 + index}% of her"
    }
  }
}

test "for three seconds the caption gives the count at the refusal, though the sheet gets drier" {
  (drops, words) = each((1, "1 drop"), (12, "12 drops"))
  var world = Yard(plan.wide, 1)
  run(edit world, 1)
  dry_to(edit world, daisies, drops)
  obey(edit world, :fold(daisies))
  dry_to(edit world, daisies, 1)
  damp = copy world.sheets[daisies].water
  for _ in 0..180 {
    expect report_on(world).story == "Not yet: {words} left in the yellow daisies."
    expect report_on(world).guess == ""
    world.tick()

    // The last drop is kept from dripping out.
    world.sheets[daisies].water = damp
  }

  expect report_on(world).story == "Somebody's behind the white linen."
}

test "the day ends with the seventh fold, whose time and find it keeps, until a sheet is hung out" {
  var world = dry_yard()
  world.ticks = 80 * 60
  for sheet in 0..7 {
    if sheet != linen { obey(edit world, :fold(sheet)) }
  }

  while world.ticks < 95 * 60 + 30 { world.tick() }
  expect report_on(world).is_dry() and report_on(world).day_seconds is none
  obey(edit world, :fold(linen))
  expect report_on(world).times_found == 0 and report_on(world).day_seconds is none
  next_look(edit world)
  for _ in 0..2 {
    expect report_on(world).times_found == 1 and report_on(world).day_seconds == 95
    run(edit world, 10)
  }

  obey(edit world, :hang_out(daisies))
  expect report_on(world).day_seconds is none
  extra = each(30, 59)
  while world.ticks < 130 * 60 + extra { world.tick() }
  obey(edit world, :fold(daisies))
  next_look(edit world)
  expect report_on(world).day_seconds == 130
}

test "a refusal ends as soon as its sheet is wrung dry, and doesn't come back" {
  var world = Yard(plan.wide, 1)
  while world.sheets[daisies].water.in_cloth() > 3 {
    obey(edit world, :wring(daisies))
    world.tick()
  }

  obey(edit world, :fold(daisies))
  refused_at = world.ticks
  while report_on(world).sheets[daisies].drops > 0 {
    expect report_on(world).story.starts_with("Not yet")
    obey(edit world, :wring(daisies))
    world.tick()
  }

  expect refused_at < world.ticks < refused_at + 170
  for command in [Command.release, :fold(daisies), :hang_out(daisies)] {
    obey(edit world, command)
    expect report_on(world).story == "Somebody's behind the white linen."
    expect report_on(world).guess != ""
    world.tick()
  }
}

test "folding another sheet leaves a refusal its three seconds, and its count" {
  var world = Yard(plan.wide, 1)
  dry_to(edit world, gingham, 0)
  for sheet in [stripes, gingham] { obey(edit world, :fold(sheet)) }
  for _ in 0..180 {
    expect report_on(world).story == "Not yet: 2,100 drops left in the blue stripes."
    world.tick()
  }

  news = report_on(world)
  expect news.story == "Somebody's behind the white linen."
  expect news.in_basket() == 1 and news.sheets[stripes].drops < 2100
}
