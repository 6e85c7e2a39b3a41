import test_tabs { BrowserTab, becomes_true, css, role, wait }
import ./helpers { counts, open_yard, pegs_shown, pull_pegs, wring_dry }
import ./yard/plan { Fabric }

with test_tabs

fn open_cards() -> BrowserTab {
  tab = open_yard()
  tab.click("Sheets")
  tab
}

fn drops(tab: BrowserTab) -> List<Int> {
  tab.texts(css(".drops"))
    .map(text => text.cut(' ').0.replace(",", "").to_int() else panic("not a count"))
}

fn percent_in(cover: Str) -> Int {
  cover.strip_prefix("Would hide ")?.strip_suffix("% of her")?.to_int() else panic("not in reach")
}

test "the cards add up to the ledger, and wringing twice over empties only that sheet" {
  tab = open_cards()
  for index, soaked in [2100, 1700, 700, 500, 1900, 1100, 2000] {
    expect soaked - 20 < drops(tab)[index] <= soaked
  }

  tab.double_click("Wring the mint bands")
  wait(3s)
  expect drops(tab)[4] < 900 and drops(tab)[6] > 1900
  expect drops(tab).sum() == counts(tab)[0]
}

test "pressing Wring over and over wrings the sheet" {
  set_time_limit(2m)
  tab = open_cards()
  for _ in 0..10 {
    tab.press_in("Wring the mint bands", "enter")
    wait(300ms)
  }

  expect drops(tab)[4] < 900
}

test "she runs to the sheet that the cards say hides most of her" {
  tab = open_cards()
  pull_pegs(tab, :ticking, count: 3)
  pull_pegs(tab, :gingham)
  pull_pegs(tab, :mint)
  wait(2s)
  covers = tab.texts(css(".cover"))
  expect covers[1..5] == ["Hides 100% of her", "Off the line", "Too far for her", "Off the line"]
  expect covers[6] == "Too far for her"

  expect percent_in(covers[0]) < percent_in(covers[5]) and percent_in(covers[5]) == 100
  expect tab.is_disabled("Wring the red gingham") and tab.is_enabled("Wring the blue stripes")
  expect pegs_shown(tab) == "---4 1234 ---- 1234 ---- 1234 1234"
  tab.click("Lift the white linen")
  wait(1s)
  expect tab.texts(role(:status)) == ["She scampers off to the pink dots!"]
}

test "with every sheet in her reach down, she's found, until one is pegged up near enough" {
  tab = open_cards()
  for fabric in [Fabric.ticking, :gingham, :mint, :dots, :linen] { pull_pegs(tab, fabric) }
  wait(3500ms)
  expect tab.texts(role(:status)) == ["Found her! She had no cover left in reach."]

  // From the linen it's 5.06 m to the second peg, and 4.72 m to between that and the third.
  tab.click("Peg 2 of the mint bands")
  wait(500ms)
  expect tab.has_text(role(:status), "Found her!")
  tab.click("Peg 3 of the mint bands")
  wait(500ms)
  expect tab.texts(role(:status)) == ["She scampers off to the mint bands!"]
}

test "a gale finds her behind the linen on one peg, and its card says why" {
  set_time_limit(6m)
  tab = open_cards()
  for fabric in Fabric.all {
    if fabric != :linen { pull_pegs(tab, fabric) }
  }

  pull_pegs(tab, :linen, count: 3)
  wait(3s)
  expect tab.texts(role(:status)) == ["Somebody's behind the white linen."]
  tab.type("Wind", "100")
  expect becomes_true(3m, () => tab.has_text(role(:status), "Found her!"))
  expect tab.texts(css(".cover"))[1] == "Too little cover"
}

test "a card's Fold button refuses a wet sheet, folds a dry one, and keeps the focus" {
  set_time_limit(3m)
  tab = open_cards()
  tab.click("Sound")
  tab.click("Lift the mint bands")
  wait(200ms)
  left = drops(tab)[0].with_commas()
  tab.click("Fold the blue stripes")
  wait(200ms)
  expect tab.texts(role(:status)) == ["Not yet: {left} drops left in the blue stripes."]
  expect tab.texts(css(".cover"))[4] == "In your hand"
  expect pegs_shown(tab) == "1234 1234 1234 1234 1234 1234 1234"

  wring_dry(tab, :daisies)
  tab.click("Lift the mint bands")
  tab.press_in("Fold the yellow daisies", "enter")
  wait(300ms)
  expect tab.texts(css(".cover"))[3] == "In the basket"
  expect tab.texts(css(".cover"))[4] != "In your hand"
  expect tab.texts(css(".fabric-daisies :is(button, input)")) == ["Hang out"]
  expect tab.is_focused("Hang out the yellow daisies") and counts(tab).sum() == 10_000

  tab.press("enter")
  wait(300ms)
  expect tab.is_focused("Fold the yellow daisies") and tab.texts(css(".drops"))[3] == "Dry"
  expect pegs_shown(tab) == "1234 1234 1234 1234 1234 1234 1234"

  // The focus may have moved on by the next frame, which is when the sheet is folded.
  tab.press("enter")
  tab.focus("Lift the yellow daisies")
  wait(200ms)
  expect tab.is_focused(css(".fabric-daisies"))
}

test "the caption is about her again as soon as a refused sheet's card says Dry" {
  set_time_limit(3m)
  tab = open_cards()
  while drops(tab)[3] > 2 {
    tab.click("Wring the yellow daisies")
    wait(200ms)
  }

  tab.click("Wring the yellow daisies")
  tab.click("Fold the yellow daisies")
  wait(140ms)
  expect tab.has_text(role(:status), "left in the yellow daisies.")
  expect becomes_true(2s, () => tab.texts(css(".fabric-daisies .drops")) == ["Dry"])
  for button in ["Fold", "Hang out", "Fold"] {
    expect tab.texts(role(:status)) == ["Somebody's behind the white linen."]
    tab.click("{button} the yellow daisies")
    wait(140ms)
  }
}

test "a second refusal takes the first one's place, and has three seconds of its own" {
  set_time_limit(2m)
  tab = open_cards()
  tab.click("Fold the blue stripes")
  wait(2s)
  expect tab.has_text(role(:status), "left in the blue stripes.")
  left = drops(tab)[4].with_commas()
  tab.click("Fold the mint bands")
  for pause in [200ms, 2s] {
    wait(pause)
    expect tab.texts(role(:status)) == ["Not yet: {left} drops left in the mint bands."]
  }

  wait(1300ms)
  expect tab.texts(role(:status)) == ["Somebody's behind the white linen."]
}
