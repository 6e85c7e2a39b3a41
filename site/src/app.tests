import test_tabs { css, open_blank_tab, role, wait }
import ./helpers {
  basket_count, color_of, counts, is_grass, is_on_screen, is_washing_clear, open_yard, screens,
  wring_dry,
}
import ./yard/plan

with test_tabs

test "the linen hangs above the lawn, darker at its wet hem than at its dry corner" {
  tab = open_yard()
  wait(1s)
  sky = tab.color_at(css("canvas"), 5.0, 2.0)
  expect sky.b > sky.g > sky.r
  expect is_grass(color_of(tab, 0.0, -0.4))
  expect color_of(tab, -0.93, 1.85).r > color_of(tab, 0.0, 0.7).r + 30 > 150
}

test "the ledger always adds up to ten thousand, and a gale evaporates more than still air" {
  tab = open_yard()
  expect tab.is_visible("10,000 drops of water")
  expect tab.texts(css(".ledger dt")) == ["in cloth", "fallen", "evaporated"]
  always(() => counts(tab).sum() == 10_000, () => wait(2s))
  still = counts(tab)
  expect still[0] > 9000 and still[1] > 0 and still[2] > 0 and tab.is_visible("Still")
  tab.type("Wind", "100")
  always(() => counts(tab).sum() == 10_000, () => wait(2s))
  expect counts(tab)[2] > 4 * still[2] and tab.is_visible("A gale")

  bar = tab.bounding_box(css(".shares"))
  for index, part in tab.bounding_boxes(css(".shares span")) {
    expect part.width.is_near(bar.width * F64(counts(tab)[index]) / 10_000.0, 0.1)
  }
}

test "the washing doesn't dry while its tab is hidden, and goes on when it shows again" {
  tab = open_yard(wind: 100)
  wait(1s)
  before = counts(tab)[0]
  tab.hide()
  wait(1m)
  tab.show()
  wait(100ms)
  after = counts(tab)
  expect before - after[0] < 50 and after.sum() == 10_000
  wait(2s)
  expect counts(tab)[0] < after[0] - 50
}

test "the sound is off until it's asked for, and the yard plays on with it" {
  tab = open_yard(wind: 50)
  expect tab.attribute("Sound", "aria-pressed") == "false"
  tab.click("Sound")
  tab.click("Sheets")
  tab.click("Peg 1 of the white linen")
  tab.click("Wring the white linen")
  wait(2s)
  expect tab.attribute("Sound", "aria-pressed") == "true" and counts(tab)[1] > 500
  tab.click("Sound")
  expect tab.attribute("Sound", "aria-pressed") == "false"
}

test "on a phone, the yard fills most of the screen and nothing spills off it" {
  tab = open_yard()
  (width, height) = each((360, 700), (844, 390))
  tab.resize(width, height)
  tab.click("Fresh wash")
  wait(300ms)
  expect tab.bounding_box(css("canvas")).height > 0.7 * F64(height)
  expect not tab.bounding_box(css("h1")).overlaps(tab.bounding_box(css(".ledger")))
  tab.click("Sheets")
  expect not tab.overflows_horizontally(css("html"))
}

test "on a small phone, the ledger and the title cover no washing" {
  tab = open_yard()
  tab.resize(375, 553)
  tab.click("Fresh wash")
  expect is_washing_clear(tab, plan.narrow)
  tab.click("Sheets")
  expect is_washing_clear(tab, plan.narrow)
}

test "on any screen the washing is clear and the three counts show, with Sheets open or shut" {
  set_time_limit(3m)
  tab = open_yard()
  if each(false, true) { tab.click("Sheets") }
  for (width, height) in screens() {
    tab.resize(width, height)

    // The words leave room for either layout, whichever this screen calls for.
    expect is_washing_clear(tab, plan.wide) and is_washing_clear(tab, plan.narrow)
    expect tab.bounding_boxes(css(".ledger dd")).count(box => is_on_screen(box, width, height)) == 3
    expect not tab.overflows_horizontally(css(".ledger"))

    // If the page had to be scrolled, the counts would go with it.
    expect tab.bounding_boxes(css("main > *")).all(box => is_on_screen(box, width, height))
  }
}

test "the goal can be read on any screen, with Sheets shut" {
  set_time_limit(3m)
  tab = open_yard()
  for (width, height) in screens() {
    tab.resize(width, height)
    expect tab.is_visible("Dry and fold the sheets. To find who's hiding, take her cover.")
    goal = tab.bounding_box(css("hgroup p"))
    expect is_on_screen(goal, width, height) and goal.width > 300.0
    expect not tab.bounding_boxes(css("h1, .ledger")).any(box => box.overlaps(goal))
  }
}

test "the words take no room from the yard" {
  tab = open_yard()
  for (width, height, shut, open) in [
    (360, 550, 420, 266), (740, 360, 295, 295), (800, 550, 434, 434), (1024, 600, 480, 325),
  ] {
    tab.resize(width, height)
    for least in [shut, open] {
      expect tab.bounding_box(css("canvas")).height >= F64(least)
      tab.click("Sheets")
    }
  }
}

test "the air starts still for someone who asks for less motion" {
  is_reduced = each(true, false)
  tab = open_blank_tab()
  tab.set_reduced_motion(is_reduced)
  tab.visit("/")
  expect tab.value("Wind") == if is_reduced { "0" } else { "40" }
}

test "the example in README.md takes the daisies from wet to the basket" {
  set_time_limit(3m)
  tab = open_yard(wind: 40)
  tab.click("Sheets")
  expect tab.texts(css(".fabric-daisies h2")) == ["Yellow daisies"]
  tab.click("Fold the yellow daisies")
  wait(200ms)
  expect tab.has_text(role(:status), "Not yet") and basket_count(tab) == "0 of 7"

  started = Clock.monotonic()
  wring_dry(tab, :daisies)
  expect Clock.monotonic() - started < 12s
  tab.click("Fold the yellow daisies")
  wait(1s)
  expect basket_count(tab) == "1 of 7"
  expect tab.texts(css(".fabric-daisies .cover")) == ["In the basket"]
}
