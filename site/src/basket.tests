import test_tabs { BoundingBox, BrowserTab, TestColor, css, wait }
import ./helpers { basket_box, is_on_screen, open_yard, screens, wring_dry }
import ./yard/plan { Plan }

with test_tabs

fn is_inside(box: BoundingBox, outer: BoundingBox) -> Bool {
  outer.x <= box.x <= box.x + box.width <= outer.x + outer.width
    and outer.y <= box.y <= box.y + box.height <= outer.y + outer.height
}

// `across` and `up` go from 0 to 1.
fn color_in_basket(tab: BrowserTab, across: F64, up: F64, layout: Plan = plan.wide) -> TestColor {
  box = basket_box(tab, layout: layout)
  tab.color_at(css("canvas"), box.x + across * box.width, box.y + (1.0 - up) * box.height)
}

fn is_wicker(color: TestColor) -> Bool { color.r > color.g + 15 and color.g > color.b + 15 }

fn count_of(tab: BrowserTab) -> Text { tab.texts(css(".basket span"))[0] }

test "on any screen the basket is in view, over 40 pixels wide, and clear of the words" {
  set_time_limit(3m)
  tab = open_yard()
  if each(false, true) { tab.click("Sheets") }
  for (width, height) in screens() {
    tab.resize(width, height)
    for layout in [plan.wide, plan.narrow] {
      basket = basket_box(tab, layout: layout)

      // The wicker takes up 98% of the box's width.
      expect basket.width > 41.0 and basket.height > 24.0
      expect is_inside(basket, tab.bounding_box(css("canvas")))
      expect not tab.bounding_boxes(css("h1, hgroup p, .ledger")).any(box => box.overlaps(basket))
    }
  }
}

test "the basket is painted in its place, with a count that can be read" {
  set_time_limit(3m)
  (width, height, layout) = each(
    (360, 550, plan.narrow),
    (375, 553, plan.narrow),
    (740, 360, plan.wide),
    (1024, 600, plan.wide),
    (1280, 800, plan.wide),
  )
  tab = open_yard()
  tab.resize(width, height, pixel_ratio: if width < 1000 { 2.0 } else { 1.0 })
  tab.click("Fresh wash")
  for _ in 0..2 {
    wait(200ms)
    count = tab.bounding_box(css(".basket"))
    expect count_of(tab) == "0 of 7" and count.height >= 12.0
    expect is_inside(count, basket_box(tab, layout: layout)) and is_on_screen(count, width, height)
    for across in [0.06, 0.94] {
      expect is_wicker(color_in_basket(tab, across, 0.43, layout: layout))
    }

    tab.click("Sheets")
  }
}

test "a folded sheet is counted at once, and shows in the basket a second later" {
  set_time_limit(3m)
  tab = open_yard()
  tab.click("Sheets")
  wring_dry(tab, :daisies)
  tab.click("Fold the yellow daisies")
  wait(140ms)
  expect count_of(tab) == "1 of 7" and color_in_basket(tab, 0.5, 0.52).r < 150
  wait(860ms)
  expect color_in_basket(tab, 0.5, 0.52).r > 200
  tab.click("Fresh wash")
  wait(300ms)
  expect count_of(tab) == "0 of 7" and color_in_basket(tab, 0.5, 0.52).r < 150
}
