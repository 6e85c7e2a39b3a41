// Keeps the yard moving at the same speed on fast and slow machines.
import ./yard/cloth { tick_seconds }
import ./yard/space { mix }

// A very slow machine gets a slower yard, and not ever longer frames. This also skips the time
// that a hidden tab spends without frames.
const most_ticks_a_frame = 4.0

const least_detail = 100.0
const most_detail = 260.0

pub type Pace {
  // How finely cloth is drawn, in pixels to the meter. It's then enlarged to fit the canvas.
  pub readonly detail: F64 = 170.0,
  last_frame: F64,
  ticks_due: F64 = 0.0,
  usual_work: F64 = 9.0,
}

// Times are in milliseconds.
pub fn Pace.new(now: F64) -> Pace { Pace { last_frame: now } }

pub fn Pace.ticks_until(edit self, now: F64) -> Int {
  @ticks_due = min(@ticks_due + (now - @last_frame) / 1000.0 / tick_seconds, most_ticks_a_frame)
  @last_frame = now

  // Rounding keeps a 60 Hz screen at one tick a frame, though its frames come a little unevenly.
  ticks = @ticks_due.round_half_ceiling()
  @ticks_due -= ticks
  ticks.to_int_clamped()
}

// Gives up detail while frames take too long to make, and takes it back when there's time to spare.
pub fn Pace.note_work(edit self, work: Duration) {
  @usual_work = mix(@usual_work, min(F64(work.ms()), 30.0), 0.05)
  factor = if @usual_work > 12.0 { 0.99 } else if @usual_work < 7.0 { 1.01 } else { 1.0 }
  @detail = (@detail * factor).clamp(least_detail, most_detail)
}

test "a second has sixty ticks on any screen, and a long gap has few" {
  rate = each(30, 60, 144)
  var pace = Pace(0.0), ticks = 0
  for frame in 1..=rate { ticks += pace.ticks_until(1000.0 * F64(frame) / F64(rate)) }
  expect ticks == 60
  expect pace.ticks_until(90_000.0) == 4
}

test "slow frames cost detail, and quick ones win it back" {
  var pace = Pace(0.0)
  for (work, detail) in [(9ms, 170.0), (25ms, 100.0), (3ms, 260.0)] {
    for _ in 0..300 { pace.note_work(work) }
    expect pace.detail == detail
  }
}
