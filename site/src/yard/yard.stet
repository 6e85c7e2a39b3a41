// The whole yard, which moves on one tick at a time.
import ./cloth { tick_seconds }
import ./line { Line }
import ./plan { Plan }
import ./sheet { Sheet }
import ./wind { Wind }

pub data Yard { plan: Plan, lines: List<Line>, sheets: List<Sheet>, wind: Wind = Wind {} }

pub fn Yard.new(plan: Plan) -> Yard {
  var yard = Yard { plan, lines: plan.spans.map(span => Line(span)), sheets: [] }

  // The wash is hung once to find how the lines sag, and again so that it starts at rest on them.
  yard.hang_out()
  for _ in 0..300 { yard.bend_lines() }
  yard.hang_out()
  yard
}

fn Yard.hang_out(edit self) {
  @sheets = @plan.places.map(place => Sheet(place, @lines[place.line]))
}

pub fn Yard.tick(edit self) {
  @wind.time += tick_seconds
  @bend_lines()
  for edit sheet in @sheets { sheet.sway(@lines[sheet.place.line], @wind) }
}

fn Yard.bend_lines(edit self) {
  for sheet in @sheets { sheet.weigh_on(edit @lines[sheet.place.line]) }
  for edit line in @lines { line.tick() }
}
