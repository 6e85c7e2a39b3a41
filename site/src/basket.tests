import test_tabs { BoundingBox, BrowserTab, TestColor, css, role, wait }
import ./helpers {
  basket_box, basket_count, click_at, color_in_basket, color_of, find_check, is_on_screen,
  is_wicker, open_yard, pixel_of, point_at_basket, point_to, pull_pegs, screens, sheet_boxes,
  wring_dry, yard_with,
}
import ./yard/plan { Plan }
import ./yard/space { Vector }

with test_tabs

fn is_inside(box: BoundingBox, outer: BoundingBox) -> Bool {
  outer.x <= box.x <= box.x + box.width <= outer.x + outer.width
    and outer.y <= box.y <= box.y + box.height <= outer.y + outer.height
}

// Whether the count is in the yard, within 5 pixels of the basket, and covers neither that, a full
// pile nor any sheet on its line.
fn is_count_beside_basket(tab: BrowserTab, layout: Plan) -> Bool {
  (count, basket) = (tab.bounding_box(css(".basket")), basket_box(tab, layout: layout))
  is_inside(count, tab.bounding_box(css("canvas")))
    and count.overlaps(BoundingBox { ..basket, width: basket.width + 5.0 })
    and not (sheet_boxes(tab, layout) + [basket]).any(box => box.overlaps(count))
}

test "on any screen the basket is in view, over 40 pixels wide, clear of the words, by its count" {
  set_time_limit(3m)
  tab = open_yard()
  if each(false, true) { tab.click("Sheets") }
  for (width, height) in screens() {
    tab.resize(width, height)
    expect is_count_beside_basket(tab, if 5 * width < 4 * height { plan.narrow } else { plan.wide })
    for layout in [plan.wide, plan.narrow] {
      basket = basket_box(tab, layout: layout)

      // The wicker takes up 98% of the box's width.
      expect basket.width > 41.0 and basket.height > 24.0
      expect is_inside(basket, tab.bounding_box(css("canvas")))
      expect not tab.bounding_boxes(css("h1, hgroup p, .ledger")).any(box => box.overlaps(basket))
    }
  }
}

test "the basket is painted in its place, its count can be read, and each tool can be pressed" {
  set_time_limit(3m)
  (width, height, layout) = each(
    (360, 550, plan.narrow),
    (375, 553, plan.narrow),
    (740, 360, plan.wide),
    (1024, 600, plan.wide),
    (1280, 800, plan.wide),
  )
  tab = open_yard()
  tab.resize(width, height, pixel_ratio: if width < 1000 { 2.0 } else { 1.0 })
  tab.click("Fresh wash")
  for _ in 0..2 {
    wait(200ms)
    count = tab.bounding_box(css(".basket"))
    expect basket_count(tab) == "0 of 7" and count.height >= 12.0
    expect is_count_beside_basket(tab, layout) and is_on_screen(count, width, height)
    for across in [0.06, 0.94] {
      expect is_wicker(color_in_basket(tab, across, 0.43, layout: layout))
    }

    for tool in ["Fold", "Wring", "Tug"] {
      tab.click(role(:button, tool))
      expect tab.attribute(role(:button, tool), "aria-pressed") == "true"
      expect is_on_screen(tab.bounding_box(role(:button, tool)), width, height)
    }

    tab.click("Sheets")
  }
}

test "a folded sheet is counted at once, and shows in the basket a second later" {
  set_time_limit(3m)
  tab = open_yard()
  tab.click("Sheets")
  wring_dry(tab, :daisies)
  tab.click("Fold the yellow daisies")
  wait(140ms)
  expect basket_count(tab) == "1 of 7" and color_in_basket(tab, 0.5, 0.52).r < 150
  wait(860ms)
  expect color_in_basket(tab, 0.5, 0.52).r > 200
  tab.click("Fresh wash")
  wait(300ms)
  expect basket_count(tab) == "0 of 7" and color_in_basket(tab, 0.5, 0.52).r < 150
}

test "the pointer folds a dry sheet by the Fold tool or by carrying it, and hangs it out again" {
  set_time_limit(4m)
  tab = open_yard()
  tab.click("Sheets")
  wring_dry(tab, :gingham)
  wait(4s)
  expect List
    .filled_by(20, step => color_of(tab, 2.45 + 0.1 * F64(step % 2), 1.6 + 0.02 * F64(step)))
    .any(color => color.g > color.r + 50)

  tab.click(role(:button, "Fold"))
  for (x, count) in [(0.0, "0 of 7"), (2.5, "1 of 7")] {
    point_to(tab, x, 1.0)
    tab.pointer_down()
    tab.pointer_up()
    wait(200ms)
    expect basket_count(tab) == count and tab.has_text(role(:status), "left in the white linen.")
  }

  box = basket_box(tab)
  (x, y) = (box.x + box.width / 2.0, box.y + 0.8 * box.height)
  tab.finger_down(css("canvas"), x, y)
  tab.finger_up()
  wait(200ms)
  expect basket_count(tab) == "0 of 7"

  tab.click(role(:button, "Tug"))
  sheet = pixel_of(tab, Vector { x: 2.5, y: 1.0 })
  tab.finger_down(css("canvas"), sheet.x, sheet.y)
  wait(200ms)
  for peg in 1..=4 { tab.press_in("Peg {peg} of the red gingham", "space") }
  tab.finger_move(css("canvas"), x, y)
  wait(500ms)
  is_interrupted = each(false, true)
  if is_interrupted { tab.cancel_touch() } else { tab.finger_up() }
  wait(200ms)
  expect tab.texts(css(".cover"))[2]
    == if is_interrupted { "Off the line" } else { "In the basket" }
}

// Presses on the gingham where it lies on the grass, and carries it until the mouse is over the
// basket. The button is left down.
fn carry_gingham(tab: BrowserTab) {
  before = color_of(tab, 2.5, -0.1)
  point_to(tab, 2.5, -0.1)
  tab.pointer_down()
  wait(200ms)
  point_at_basket(tab)
  wait(1s)

  // Its red and white have given way to the green of its puddle.
  after = color_of(tab, 2.5, -0.1)
  expect before.r >= before.g and after.g > after.r + 15
}

test "with Wring chosen, a loose sheet is picked up and carried to the basket as Tug would" {
  set_time_limit(5m)
  tab = yard_with([:gingham], [:gingham])
  tab.click(role(:button, "Wring"))
  carry_gingham(tab)
  expect basket_count(tab) == "0 of 7"
  tab.pointer_up()
  wait(200ms)
  expect basket_count(tab) == "1 of 7"
}

test "a carry that's interrupted by a visit to another tab folds nothing" {
  set_time_limit(5m)
  tab = yard_with([:gingham], [:gingham])
  carry_gingham(tab)
  tab.hide()
  tab.show()
  tab.pointer_up()
  wait(200ms)
  expect basket_count(tab) == "0 of 7"
  tab.click("Sheets")
  expect tab.texts(css(".fabric-gingham .cover")) == ["Off the line"]
}

test "on a phone, the linen that's unpegged in a gale lands where its check can be pressed" {
  set_time_limit(3m)
  tab = open_yard(wind: 100, width: 360, height: 740)
  tab.click("Sheets")
  wring_dry(tab, :linen)
  pull_pegs(tab, :linen, pause: 1s)
  tab.click("Sheets")
  tab.click(role(:button, "Fold"))
  wait(5s)
  corner = pixel_of(tab, Vector { y: 0.9 }, layout: plan.narrow)
  lawn = BoundingBox { x: corner.x, y: corner.y, width: 180.0, height: 100.0 }
  click_at(tab, find_check(tab, lawn, 6) else panic("no check is in the picture"))
  expect basket_count(tab) == "1 of 7"
}
