import ./helpers { one_sheet, run, unpeg }

fn top_of(sheet: Sheet) -> F64 { sheet.cloth.knots.map(knot => knot.at.y).max() else 0.0 }

test "any one peg holds a sheet through a gale, and it falls when that's pulled" {
  last = each(0..peg_count)
  var yard = one_sheet()
  yard.wind.strength = 1.0
  unpeg(edit yard, 0, leaving: [last])
  run(edit yard, 3)
  gripped = yard.sheets[0].cloth.at(0, 12 * last)
  expect gripped == yard.lines[0].point_at(gripped.x) and gripped.y > 2.0

  yard.wind.strength = 0.3
  yard.sheets[0].pegs.toggle(last)
  run(edit yard, 4)
  expect top_of(yard.sheets[0]) < 0.3
}
