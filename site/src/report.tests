import ./yard/commands { obey }
import ./yard/helpers { one_sheet, run }

// The day ends with the last drop, and not before the first frame.
expect Report { fallen: 10_000, total: 10_000 }.is_dry() and not Report {}.is_dry()
expect not Report { in_cloth: 1, fallen: 9999, total: 10_000 }.is_dry()

test "the report counts each time that she's found, and not each run" {
  var world = one_sheet()
  for _ in 0..2 {
    obey(edit world, :lift(0))
    run(edit world, 7)
  }

  expect report_on(world).times_found == 2
  expect report_on(world).story == "Somebody's behind the white linen."
}
