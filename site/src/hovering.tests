// What lights up under the mouse.
import test_tabs { BoundingBox, BrowserTab, TestColor, css, role, wait }
import ./helpers {
  basket_box, color_in_basket, open_yard, pixel_of, point_at_basket, point_to, yard_with,
}
import ./yard/plan { Fabric, Plan }
import ./yard/space { Point, Vector }

with test_tabs

// The glow is a pale disc, which shows on the grass above the wicker.
fn is_basket_lit(tab: BrowserTab, layout: Plan = plan.wide) -> Bool {
  wait(200ms)
  color_in_basket(tab, 0.5, 0.98, layout: layout).r > 170
}

test "the basket is lit just while the mouse is over it, even in a carry" {
  set_time_limit(5m)
  tab = yard_with([:ticking], [:ticking])
  for (x, y) in [(0.0, 1.0), (1.05, 2.1), (0.0, 4.3), (0.0, -0.4)] {
    point_to(tab, x, y)
    expect not is_basket_lit(tab)
    point_at_basket(tab)
    expect is_basket_lit(tab)
  }

  point_to(tab, -2.55, -0.1)
  tab.pointer_down()
  tab.point_at(css("canvas"), 210.0, 640.0)
  wait(1s)
  expect not is_basket_lit(tab)
  tab.pointer_up()
  wait(200ms)
  expect tab.is_visible("0 of 7")

  tab.pointer_down()
  wait(200ms)
  point_at_basket(tab)
  expect is_basket_lit(tab)
  tab.pointer_up()
  wait(200ms)
  expect tab.is_visible("1 of 7")
}

// The colors just above some pegs, where their glow would be.
fn above_pegs(tab: BrowserTab, spots: [Point]) -> List<TestColor> {
  spots.map(spot => tab.color_at(css("canvas"), spot.x - 7.0, spot.y - 9.0))
}

test "wherever the mouse is, and with any tool, only what a press would pick is lit" {
  set_time_limit(5m)
  tab = yard_with([:dots], [:dots])
  box = basket_box(tab)
  pegs = [-1.55, 0.35, 1.05].map(x => pixel_of(tab, Vector { x, y: 2.12 }))

  // Each place has the number of its peg, if it has one, and its cursor. The dots' check is at the
  // last peg, and the last four places are just inside and outside the basket.
  places: List<(Point, Int?, Text)> = [
    (pixel_of(tab, Vector { y: 4.3 }), none, "plain"),
    (pixel_of(tab, Vector { y: 1.0 }), none, "cloth"),
    (pixel_of(tab, Vector { x: 3.9, y: 1.0, z: 3.4 }), none, "cloth"),
    (pegs[0], 0, "peg"),
    (pegs[1], 1, "peg"),
    (pegs[2] + Point { x: -5.0, y: -8.0 }, 2, "peg"),
    (Point { x: box.x + box.width - 2.0, y: box.y + 30.0 }, none, "basket"),
    (Point { x: box.x + box.width + 2.0, y: box.y + 30.0 }, none, "plain"),
    (Point { x: box.x + 30.0, y: box.y + 2.0 }, none, "basket"),
    (Point { x: box.x + 30.0, y: box.y - 2.0 }, none, "plain"),
  ]

  for tool in ["Tug", "Wring", "Fold"] {
    tab.click(role(:button, tool))
    for (pixel, peg, cursor) in places {
      // The yard is never quite still, so its own colors are read afresh each time.
      point_to(tab, 0.0, 4.3)
      wait(200ms)
      unlit = above_pegs(tab, pegs)

      is_on_check = tool == "Fold" and peg == 2
      tab.point_at(css("canvas"), pixel.x, pixel.y)
      expect is_basket_lit(tab) == (cursor == "basket")
      expect tab.attribute(css("canvas"), "class")
        == "cursor-{if is_on_check { "cloth" } else { cursor }}"
      for index, color in above_pegs(tab, pegs) {
        expect (color.b > unlit[index].b + 25) == (peg == index and not is_on_check)
      }
    }
  }
}

test "the light follows the basket when the yard moves under a mouse that's at rest" {
  set_time_limit(2m)
  tab = open_yard(width: 1280, height: 800)
  point_at_basket(tab)
  expect is_basket_lit(tab)
  for (width, height) in [(1920, 800), (1280, 1024), (700, 1024)] {
    tab.resize(width, height)
    wait(500ms)
    expect not is_basket_lit(tab, layout: plan.fitting((width, height)))
    tab.resize(1280, 800)
    wait(500ms)
    expect is_basket_lit(tab)
  }

  // A finger isn't the mouse.
  tab.finger_down(css("canvas"), 640.0, 200.0)
  tab.finger_up()
  expect is_basket_lit(tab)

  // The cards take the basket's place, and then give it back.
  for is_lit in [false, true] {
    tab.press_in("Sheets", "enter")
    expect is_basket_lit(tab) == is_lit
  }
}
