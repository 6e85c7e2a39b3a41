import test_tabs { BrowserTab, TestColor, css, role, wait }
import ./helpers {
  basket_box, color_in_basket, color_of, counts, is_wicker, open_yard, pegs_shown, pixel_of,
  wring_dry,
}
import ./yard/plan { Fabric, Plan }
import ./yard/space { Vector }

with test_tabs

const wide_order = "ticking linen gingham daisies mint dots lavender"
const narrow_order = "ticking linen gingham mint daisies lavender dots"

fn begin_at(width: Int, height: Int) -> BrowserTab {
  tab = open_yard(width: width, height: height)
  wait(300ms)
  tab
}

fn turn(tab: BrowserTab, width: Int, height: Int) {
  tab.resize(width, height)
  wait(500ms)
}

// Sheets has to be open.
fn card_order(tab: BrowserTab) -> Text {
  tab.texts(css(".sheets h2"))
    .filter_map(
      title => Fabric.all.first_where(fabric => fabric.title == title.lower_ascii())?.name
    )
    .join(" ")
}

// The average red, green and blue across the upper half of each of a layout's places.
fn dyes(tab: BrowserTab, layout: Plan) -> List<Vector> {
  layout.places.map(place => {
    var sum = Vector {}
    for step in -4..=4 {
      at = layout.foot_of(place) + Vector { x: 0.13 * F64(step), y: 1.4 + 0.05 * F64(step) }
      color = color_of(tab, at.x, at.y, z: at.z, layout: layout)
      sum += Vector { x: F64(color.r), y: F64(color.g), z: F64(color.b) }
    }

    sum / 9.0
  })
}

fn touch(tab: BrowserTab, at: Vector, layout: Plan) {
  pixel = pixel_of(tab, at, layout: layout)
  tab.finger_down(css("canvas"), pixel.x, pixel.y)
}

fn drag_to(tab: BrowserTab, at: Vector, layout: Plan) {
  pixel = pixel_of(tab, at, layout: layout)
  tab.finger_move(css("canvas"), pixel.x, pixel.y)
}

test "half a second after a turn, the washing, the basket and the words are a fresh wash's" {
  set_time_limit(2m)
  (width, height, layout, order) =
    each((360, 740, plan.narrow, narrow_order), (740, 360, plan.wide, wide_order))
  tab = begin_at(height, width)
  before = counts(tab)
  turn(tab, width, height)
  expect counts(tab)[0] < before[0] and counts(tab).sum() == 10_000
  expect tab.texts(role(:status)) == ["Somebody's behind the white linen."]
  words = css("canvas, h1, hgroup p, .ledger, .basket")
  (turned, boxes) = (dyes(tab, layout), tab.bounding_boxes(words))
  expect is_wicker(color_in_basket(tab, 0.5, 0.2, layout: layout))
  tab.click("Sheets")
  expect card_order(tab) == order

  tab.click("Sheets")
  tab.click("Fresh wash")
  wait(1s)
  expect tab.bounding_boxes(words) == boxes
  fresh = dyes(tab, layout)
  for index, dye in turned {
    expect fresh.min_by(other => (other - dye).length()) == fresh[index]
  }
}

test "the layout changes at four fifths, and no other change of size lets go of a sheet" {
  set_time_limit(2m)
  tab = begin_at(1280, 800)
  tab.click("Sheets")
  tab.click("Lift the mint bands")
  for (width, order, is_held) in [
    (640, wide_order, true),
    (639, narrow_order, false),
    (640, wide_order, false),
  ] {
    turn(tab, width, 800)
    expect card_order(tab) == order
    expect (tab.texts(css(".fabric-mint .cover")) == ["In your hand"]) == is_held
    tab.click("Lift the mint bands")
    for _ in 0..2 {
      tab.click("Sheets")
      wait(500ms)
    }

    expect card_order(tab) == order and tab.texts(css(".fabric-mint .cover")) == ["In your hand"]
  }
}

test "Sheets doesn't change the layout in a window so low that it has to scroll" {
  tab = begin_at(320, 400)
  tab.click("Sheets")
  wait(500ms)
  expect card_order(tab) == wide_order
}

test "a turn keeps the wind, the tool, the sound, Sheets and the focus, and a peg can be pulled" {
  tab = begin_at(740, 360)
  tab.type("Wind", "20")
  for button in ["Wring", "Sound", "Sheets"] { tab.click(role(:button, button)) }
  tab.focus("Lift the yellow daisies")
  turn(tab, 360, 740)
  expect tab.value("Wind") == "20" and card_order(tab) == narrow_order
  expect ["Wring", "Sound"].all(
    name => tab.attribute(role(:button, name), "aria-pressed") == "true"
  )
  expect tab.is_focused("Lift the yellow daisies")

  touch(tab, Vector { x: -2.1, y: 2.27 }, plan.narrow)
  tab.finger_up()
  wait(200ms)
  expect pegs_shown(tab) == "-234 1234 1234 1234 1234 1234 1234"
  tab.click("Peg 2 of the yellow daisies")
  wait(200ms)
  expect pegs_shown(tab) == "-234 1234 1234 1-34 1234 1234 1234"
}

test "a finger that's down through a turn does nothing, until it presses again" {
  set_time_limit(3m)
  tab = begin_at(740, 360)
  tab.click("Sheets")
  wring_dry(tab, :daisies)
  tab.click("Fold the yellow daisies")
  wait(200ms)
  touch(tab, Vector { x: -2.5, y: 0.5 }, plan.wide)
  drag_to(tab, Vector { x: -2.5, y: 2.6 }, plan.wide)
  wait(1s)
  expect tab.texts(css(".cover"))[0] == "In your hand"
  turn(tab, 360, 740)
  expect tab.texts(css(".cover"))[0] == "Would hide 100% of her"

  for x in [2.1, 0.0, -2.1] { drag_to(tab, Vector { x, y: 2.2 }, plan.narrow) }
  wait(200ms)
  expect tab.texts(css(".cover"))[0] == "Would hide 100% of her"

  // Lifting it doesn't even let go of a sheet that a button has taken since.
  tab.press_in("Lift the mint bands", "enter")
  basket = basket_box(tab, layout: plan.narrow)
  tab.finger_move(css("canvas"), basket.x + basket.width / 2.0, basket.y + basket.height / 2.0)
  tab.finger_up()
  wait(200ms)
  expect pegs_shown(tab) == "1234 1234 1234 basket 1234 1234 1234" and tab.is_visible("1 of 7")
  expect tab.texts(css(".fabric-mint .cover")) == ["In your hand"]

  touch(tab, Vector { x: -1.2, y: 1.0 }, plan.narrow)
  wait(300ms)
  expect tab.texts(css(".cover"))[0] == "In your hand"
}

test "a card that's pressed just before a turn means its own sheet" {
  tab = begin_at(740, 360)
  tab.click("Sheets")
  wait(200ms)
  tab.click("Peg 3 of the yellow daisies")
  turn(tab, 360, 740)
  expect pegs_shown(tab) == "1234 1234 1234 12-4 1234 1234 1234"
}

test "a window that turned while its tab was hidden is followed once it shows" {
  tab = begin_at(740, 360)
  tab.click("Sheets")
  tab.hide()
  tab.resize(360, 740)
  tab.show()
  wait(500ms)
  expect card_order(tab) == narrow_order
}
