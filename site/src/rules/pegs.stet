// The pegs along the top of one sheet, from left to right.

pub const peg_count = 4

pub type Peg = Int where 0 <= it < peg_count

pub type Pegs { holding: List<Bool> }
  claim @holding.size == peg_count

pub fn Pegs.new() -> Pegs {
  claim every peg in 0..peg_count { result.holds(peg) }

  Pegs { holding: List.filled(peg_count, true) }
}

pub fn Pegs.all_out() -> Pegs {
  claim every peg in 0..peg_count { not result.holds(peg) }

  Pegs { holding: List.filled(peg_count, false) }
}

pub fn Pegs.holds(self, peg: Peg) -> Bool { @holding[peg] }

// Being up isn't stored anywhere, so it can't come to disagree with the pegs.
pub fn Pegs.keep_sheet_up(self) -> Bool {
  claim result == any peg in 0..peg_count { @holds(peg) }

  @holding.has(true)
}

// A sheet hangs in a narrow bunch from one peg, or from two neighbors.
pub fn Pegs.bunch_sheet(self) -> Bool {
  claim result == any left in 0..peg_count {
    @holds(left) and every peg in 0..peg_count { not @holds(peg) or left <= peg <= left + 1 }
  }

  first = @holding.find(true) else return false
  not @holding[min(first + 2, peg_count)..].has(true)
}

// Pulls a peg out, or puts it back.
pub fn Pegs.toggle(edit self, peg: Peg) {
  claim every other in 0..peg_count { (@holds(other) != old @holds(other)) == (other == peg) }

  // Pulling a peg never drops a sheet that another peg holds.
  claim every other in 0..peg_count {
    if other != peg and old @holds(other) { @keep_sheet_up() }
  }

  @holding[peg] = not @holding[peg]
}

test "only the last peg drops a sheet, and any one peg lifts it again" {
  last = each(0..peg_count)
  var pegs = Pegs()
  for peg in 0..peg_count {
    if peg != last { pegs.toggle(peg) }
    expect pegs.keep_sheet_up()
  }

  pegs.toggle(last)
  expect not pegs.keep_sheet_up()
  pegs.toggle(each(0..peg_count))
  expect pegs.keep_sheet_up()
}
