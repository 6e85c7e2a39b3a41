// The things worth hearing that happened between two reports.
import ./report { Report, SheetReport }
import ./yard/plan { Fabric }

pub type Cue = drip | peg | fold | giggle | fanfare

pub fn between(before: Report, now: Report) -> List<Cue> {
  var heard = List<Cue>()
  if now.fallen > before.fallen { heard.push(:drip) }
  if pegs_in(now) != pegs_in(before) { heard.push(:peg) }
  if folded(now).any(fabric => not folded(before).has(fabric)) { heard.push(:fold) }
  if now.runs > before.runs { heard.push(:giggle) }
  has_ended = now.day_seconds is not none and before.day_seconds is none
  if now.times_found > before.times_found or has_ended { heard.push(:fanfare) }
  heard
}

fn pegs_in(news: Report) -> Int { news.sheets.sum(sheet => sheet.pegs.count(holds => holds)) }

fn folded(news: Report) -> List<Fabric> {
  news.sheets.filter(sheet => sheet.is_folded).map(sheet => sheet.fabric)
}

test "each thing is heard once, when it happens" {
  damp = Report { in_cloth: 1, total: 1 }
  dry = Report { fallen: 1, total: 1 }
  ended = Report { ..dry, day_seconds: 95 }
  expect between(damp, dry) == [:drip]
  expect between(dry, ended) == [:fanfare] and between(ended, ended) == []
  expect between(dry, dry) == [] and between(dry, damp) == []
  expect between(damp, Report { ..damp, runs: 1 }) == [:giggle]
}

test "a fold is heard, even of a sheet with no pegs to lose" {
  card = SheetReport {
    fabric: :dots,
    drops: 0,
    pegs: [],
    is_up: false,
    is_folded: false,
    cover: "",
  }

  loose = Report { sheets: [card] }
  put_away = Report { sheets: [SheetReport { ..card, is_folded: true }] }
  expect between(loose, put_away) == [:fold]
  expect between(put_away, put_away) == [] and between(put_away, loose) == []
}
