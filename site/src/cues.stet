// The things worth hearing that happened between two reports.
import ./report { Report }

pub type Cue = drip | peg | giggle | fanfare

pub fn between(before: Report, now: Report) -> List<Cue> {
  var heard = List<Cue>()
  if now.fallen > before.fallen { heard.push(:drip) }
  if pegs_in(now) != pegs_in(before) { heard.push(:peg) }
  if now.runs > before.runs { heard.push(:giggle) }
  if now.times_found > before.times_found or (now.is_dry() and not before.is_dry()) {
    heard.push(:fanfare)
  }

  heard
}

fn pegs_in(news: Report) -> Int { news.sheets.sum(sheet => sheet.pegs.count(holds => holds)) }

test "each thing is heard once, when it happens" {
  damp = Report { in_cloth: 1, total: 1 }
  dry = Report { fallen: 1, total: 1 }
  expect between(damp, dry) == [:drip, :fanfare]
  expect between(dry, dry) == [] and between(dry, damp) == []
  expect between(damp, Report { ..damp, runs: 1 }) == [:giggle]
}
