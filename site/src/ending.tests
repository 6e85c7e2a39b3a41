import test_tabs { BrowserTab, becomes_true, css, role, wait }
import ./helpers { counts, is_on_screen, is_washing_clear, open_yard, point_to, screens }
import ./yard/plan { Fabric }

with test_tabs

fn seconds_shown(tab: BrowserTab) -> Int {
  time = tab.texts(css(".ending p"))[0].cut_text("It took ").1 else panic("no time")
  parts = time.replace(".", "").split(':').list().filter_map(part => part.to_int())
  60 * parts[0] + parts[1]
}

fn goal(tab: BrowserTab) -> Text { tab.texts(css("hgroup p"))[0] }

test "a whole wash can be wrung and blown dry, folded, and then another hung out" {
  set_time_limit(8m)
  started = Clock.monotonic()
  tab = open_yard(wind: 100)
  tab.click("Sheets")
  for turn in 0..14 {
    tab.click("Wring the {Fabric.all[turn % 7].title}")
    wait(3s)
  }

  expect becomes_true(60s, () => tab.is_visible("All dry. Fold them into the basket."))
  expect tab.texts(css(".drops")) == List.filled(7, "Dry")
  for fabric in Fabric.all {
    wait(200ms)
    expect not tab.is_visible("The washing is in")
    expect goal(tab) == "All dry. Fold them into the basket."
    tab.click("Fold the {fabric.title}")
  }

  played = Clock.monotonic() - started
  wait(300ms)
  expect tab.is_visible("The washing is in") and tab.is_visible("7 of 7")
  expect tab.has_text(css(".ending p"), "You found her")
  expect goal(tab) == "That's the washing done."
  took = seconds_shown(tab)
  expect took <= played.ms() / 1000 <= took + 1
  wait(2s)
  expect seconds_shown(tab) == took

  tab.click("Hang out the white linen")
  wait(1s)
  expect not tab.is_visible("The washing is in") and counts(tab)[0] == 0
  expect goal(tab) == "All dry. Fold them into the basket."
  tab.click("Fold the white linen")
  wait(300ms)
  expect took + 3 <= seconds_shown(tab) <= took + 4
  summary = tab.texts(css(".ending p"))[0].replace(",", "")
  figures = summary.words().list().filter_map(word => word.to_int())
  expect figures[0] == 10_000 and figures[1] + figures[2] == 10_000 and figures[1] > figures[2]

  // The ending takes the ledger's place, so it has to keep off the washing too.
  for is_open in [true, false] {
    for (width, height) in screens() {
      tab.resize(width, height)
      expect is_washing_clear(tab, plan.wide) and is_washing_clear(tab, plan.narrow)
      expect is_on_screen(tab.bounding_box("Another wash"), width, height)
      expect is_open or tab.is_visible("That's the washing done.")
    }

    tab.resize(800, 560)
    tab.click("Sheets")
  }

  tab.click("Another wash")
  wait(300ms)
  expect not tab.is_visible("The washing is in") and tab.is_visible("0 of 7")
  expect goal(tab) == "Dry and fold the sheets. To find who's hiding, take her cover."
  expect counts(tab)[0] > 9900 and counts(tab).sum() == 10_000
}

test "a fresh wash in the middle of a tug starts with nothing held" {
  tab = open_yard()
  point_to(tab, 0.0, 0.4)
  tab.pointer_down()
  point_to(tab, 0.0, 2.6)
  wait(1s)
  expect tab.has_text(role(:status), "She scampers off")
  tab.press_in("Fresh wash", "enter")
  tab.press_in("Fresh wash", "enter")
  point_to(tab, 0.1, 2.6)
  wait(1s)
  expect tab.texts(role(:status)) == ["Somebody's behind the white linen."]
}
