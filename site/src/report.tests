import ./yard/commands { obey }
import ./yard/helpers { one_sheet, run }

test "the report counts each time that she's found, and not each run" {
  var world = one_sheet()
  for _ in 0..2 {
    obey(edit world, :lift(0))
    run(edit world, 7)
  }

  expect report_on(world).times_found == 2
  expect report_on(world).story == "Somebody's behind the white linen."
}
