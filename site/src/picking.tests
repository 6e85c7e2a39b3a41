// What a press picks, through the page itself. Any other case goes in yard/picking.tests.
import test_tabs { BoundingBox, BrowserTab, TestColor, css, role, wait }
import ./helpers {
  basket_count, click_at, color_of, find_check, is_check_green, is_grass, open_yard, pegs_shown,
  pixel_of, point_to, yard_with,
}
import ./yard/plan { Fabric, Plan }
import ./yard/space { Point, Vector }

with test_tabs

test "a press on the lavender's check folds it, but not where the gingham covers that check" {
  set_time_limit(5m)
  tab = yard_with([:lavender, :gingham], [:lavender])
  tab.click(role(:button, "Fold"))
  is_covered = each(false, true)
  pixel = Point { x: 1037.0, y: if is_covered { 382.0 } else { 364.0 } }
  expect is_check_green(tab.color_at(css("canvas"), pixel.x, pixel.y)) == not is_covered
  click_at(tab, pixel)
  expect pegs_shown(tab)
    == if is_covered {
      "1234 1234 basket 1234 1234 1234 ----"
    } else {
      "1234 1234 1234 1234 1234 1234 basket"
    }
}

test "a press on the grass 5 cm from the gingham's hem takes it, and one 20 cm away doesn't" {
  set_time_limit(5m)
  tab = yard_with([:gingham], [])
  tab.click(role(:button, "Fold"))
  for (x, count) in [(1138.0, "0 of 7"), (1117.0, "1 of 7")] {
    expect is_grass(tab.color_at(css("canvas"), x, 520.0))
    click_at(tab, Point { x, y: 520.0 })
    expect basket_count(tab) == count
  }
}

// The green that shows beside a peg of the front line.
fn check_near(tab: BrowserTab, x: F64) -> Point {
  near = pixel_of(tab, Vector { x, y: 2.1 })
  find_check(tab, BoundingBox { x: near.x - 15.0, y: near.y - 15.0, width: 30.0, height: 30.0 }, 3)
    else panic("no check shows there")
}

test "only with Fold chosen does a check come before the peg that's in front of it" {
  set_time_limit(5m)
  tab = yard_with([:daisies, :mint, :dots], [:daisies, :mint, :dots])
  linens_last = pixel_of(tab, Vector { x: 1.05, y: 2.1 })
  click_at(tab, linens_last)
  expect pegs_shown(tab) == "1234 123- 1234 ---- ---- ---- 1234"
  click_at(tab, linens_last)
  wait(1s)

  tab.click(role(:button, "Fold"))
  for x in [-2.88, -1.05, 1.05] {
    click_at(tab, check_near(tab, x))
    wait(1s)
  }

  expect tab.is_visible("3 of 7")
  expect pegs_shown(tab) == "1234 1234 1234 basket basket basket 1234"
  click_at(tab, pixel_of(tab, Vector { x: -1.55, y: 2.1 }))
  expect pegs_shown(tab) == "123- 1234 1234 basket basket basket 1234"
}

// Pulls the corner of the blue stripes across the front of the linen.
fn tug_stripes_over_linen(tab: BrowserTab) {
  point_to(tab, -1.65, 0.5)
  tab.pointer_down()
  point_to(tab, -0.2, 1.5)
  wait(2s)
}

// Whether there's any blue down the left side of the linen.
fn shows_stripes(tab: BrowserTab) -> Bool {
  List
    .filled_by(60, step => color_of(tab, -0.9, 1.1 + 0.01 * F64(step)))
    .any(color => Int(color.b) - color.r > 60)
}

test "a sheet that you pull across its neighbor stays in sight" {
  tab = open_yard()
  expect not shows_stripes(tab)
  tug_stripes_over_linen(tab)
  expect shows_stripes(tab)
}

test "a press on the linen takes the linen, while the stripes swing back behind it" {
  tab = open_yard()
  tab.click("Sheets")
  wait(200ms)
  tug_stripes_over_linen(tab)
  tab.pointer_up()
  wait(70ms)
  point_to(tab, -0.9, 1.4)
  expect not shows_stripes(tab)
  tab.pointer_down()
  point_to(tab, -0.9, 2.8)
  wait(1s)
  expect tab.texts(css(".cover"))[0] != "In your hand"
  expect tab.has_text(role(:status), "She scampers off")
}
