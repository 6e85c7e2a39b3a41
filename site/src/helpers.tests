// Helpers for the tests that open the page. yard/helpers.tests has those for the yard alone.
import test_tabs { BoundingBox, BrowserTab, TestColor, css, open_blank_tab, wait }
import ./picture/viewport { Viewport }
import ./yard/line { post_height }
import ./yard/plan { Fabric, Plan }
import ./yard/space { Point, Vector }

// Every frame has to be painted, so the window is small and the frames are few.
pub fn open_yard(wind: Int = 0, width: Int = 800, height: Int = 560) -> BrowserTab {
  tab = open_blank_tab()
  tab.add_touch_screen()
  tab.resize(width, height)
  tab.set_frame_rate(15)
  tab.visit("/")
  tab.type("Wind", "{wind}")
  wait(200ms)
  tab
}

pub fn pixel_of(tab: BrowserTab, at: Vector, layout: Plan = plan.wide) -> Point {
  box = tab.bounding_box(css("canvas"))
  Viewport(layout, box.width, box.height).pixel(at)
}

// x and y are in meters, at the front line.
pub fn point_to(tab: BrowserTab, x: F64, y: F64) {
  pixel = pixel_of(tab, Vector { x, y })
  tab.point_at(css("canvas"), pixel.x, pixel.y)
}

// The color that's drawn at a place in the yard, in meters.
pub fn color_of(
  tab: BrowserTab,
  x: F64,
  y: F64,
  z: F64 = 0.0,
  layout: Plan = plan.wide,
) -> TestColor {
  pixel = pixel_of(tab, Vector { x, y, z }, layout: layout)
  tab.color_at(css("canvas"), pixel.x, pixel.y)
}

pub fn is_grass(color: TestColor) -> Bool { color.g > color.r + 15 and color.g > color.b + 30 }

pub fn is_wicker(color: TestColor) -> Bool { color.r > color.g + 15 and color.g > color.b + 15 }

// The drops in cloth, fallen and evaporated, as the page shows them.
pub fn counts(tab: BrowserTab) -> List<Int> {
  tab.texts(css(".ledger dd")).map(text => text.replace(",", "").to_int() else panic("not a count"))
}

// The room that the basket and a full pile take up on the screen.
pub fn basket_box(tab: BrowserTab, layout: Plan = plan.wide) -> BoundingBox {
  canvas = tab.bounding_box(css("canvas"))
  fitted = Viewport(layout, canvas.width, canvas.height)
  stand = fitted.basket_stand(layout)
  from = fitted.pixel(stand.at(0.0, 1.0))
  size = fitted.pixel(stand.at(1.0, 0.0)) - from
  BoundingBox { x: canvas.x + from.x, y: canvas.y + from.y, width: size.x, height: size.y }
}

// `across` and `up` go from 0 to 1.
pub fn color_in_basket(
  tab: BrowserTab,
  across: F64,
  up: F64,
  layout: Plan = plan.wide,
) -> TestColor {
  box = basket_box(tab, layout: layout)
  tab.color_at(css("canvas"), box.x + across * box.width, box.y + (1.0 - up) * box.height)
}

pub fn point_at_basket(tab: BrowserTab) {
  box = basket_box(tab)
  tab.point_at(css("canvas"), box.x + box.width / 2.0, box.y + box.height / 2.0)
}

pub fn basket_count(tab: BrowserTab) -> Text { tab.texts(css(".basket span"))[0] }

// Whether the title, the goal, the ledger or the ending, and the basket leave every sheet clear,
// from the tops of its pegs down to the grass.
pub fn is_washing_clear(tab: BrowserTab, layout: Plan) -> Bool {
  boxes = tab.bounding_boxes(css("h1, hgroup p, .ledger")) + [basket_box(tab, layout: layout)]
  not sheet_boxes(tab, layout).any(sheet => boxes.any(box => box.overlaps(sheet)))
}

pub fn sheet_boxes(tab: BrowserTab, layout: Plan) -> List<BoundingBox> {
  canvas = tab.bounding_box(css("canvas"))
  fitted = Viewport(layout, canvas.width, canvas.height)
  layout.places.map(place => {
    z = layout.spans[place.line].depth
    from = fitted.pixel(Vector { x: place.left - 0.2, y: post_height + 0.07, z })
    size = fitted.pixel(Vector { x: place.right + 0.2, z }) - from
    BoundingBox { x: canvas.x + from.x, y: canvas.y + from.y, width: size.x, height: size.y }
  })
}

// Screens from 360 by 550 upright and 740 by 360 sideways, with sizes on both sides of each place
// where style.css changes the layout.
pub fn screens() -> List<(Int, Int)> {
  widths = [360, 375, 511, 512, 735, 740, 992, 1024, 1120, 1263, 1280, 1920]
  heights = [360, 479, 480, 550, 553, 592, 600, 700, 800, 860, 1024]
  widths
    .flat_map(width => heights.map(height => (width, height)))
    .filter(((width, height)) => width >= 740 or height >= 550)
}

pub fn is_on_screen(box: BoundingBox, width: Int, height: Int) -> Bool {
  box.x >= 0.0
    and box.y >= 0.0
    and box.x + box.width <= F64(width)
    and box.y + box.height <= F64(height)
}

// Sheets has to be open.
pub fn wring_dry(tab: BrowserTab, fabric: Fabric) {
  while tab.texts(css(".fabric-{fabric.name} .drops")) != ["Dry"] {
    tab.click("Wring the {fabric.title}")
    wait(1s)
  }
}

// Pulls a sheet's pegs from the left, with a `pause` before each. Sheets has to be open.
pub fn pull_pegs(tab: BrowserTab, fabric: Fabric, count: Int = 4, pause: Duration = 0s) {
  for peg in 1..=count {
    if pause > 0s { wait(pause) }
    tab.click("Peg {peg} of the {fabric.title}")
  }
}

// What each card says of its pegs, in the order of `Fabric.all`. "12-4" means that only the third
// is out. If Sheets is shut, this opens it for a moment.
pub fn pegs_shown(tab: BrowserTab) -> Text {
  is_shut = tab.attribute("Sheets", "aria-expanded") == "false"
  if is_shut { tab.click("Sheets") }
  cards = Fabric.all.map(fabric => pegs_on_card(tab, fabric))
  if is_shut {
    tab.click("Sheets")
    wait(200ms)
  }

  cards.join(" ")
}

fn pegs_on_card(tab: BrowserTab, fabric: Fabric) -> Text {
  if tab.texts(css(".fabric-{fabric.name} .cover")) == ["In the basket"] { return "basket" }
  [1, 2, 3, 4]
    .map(peg => if tab.is_checked("Peg {peg} of the {fabric.title}") { "{peg}" } else { "-" })
    .join("")
}

// Wrings some sheets dry and lets some fall, at 1280 by 800. Sheets is left shut.
pub fn yard_with(dry: [Fabric], loose: [Fabric]) -> BrowserTab {
  tab = open_yard()
  tab.click("Sheets")
  for fabric in dry { wring_dry(tab, fabric) }
  wait(5s)
  for fabric in loose { pull_pegs(tab, fabric) }
  tab.click("Sheets")
  wait(3s)
  tab.resize(1280, 800)
  wait(200ms)
  tab
}

pub fn is_check_green(color: TestColor) -> Bool {
  (color.r - 0x2f).abs() + (color.g - 0x7d).abs() + (color.b - 0x46).abs() < 12
}

// A pixel of the canvas within a box that shows a check's green. The box is searched from its top.
pub fn find_check(tab: BrowserTab, within: BoundingBox, step: Int) -> Point? {
  for down in 0..within.height.to_int_clamped() by step {
    for across in 0..within.width.to_int_clamped() by step {
      (x, y) = (within.x + F64(across), within.y + F64(down))
      if is_check_green(tab.color_at(css("canvas"), x, y)) { return Point { x, y } }
    }
  }

  none
}

pub fn click_at(tab: BrowserTab, pixel: Point) {
  tab.point_at(css("canvas"), pixel.x, pixel.y)
  tab.pointer_down()
  tab.pointer_up()
  wait(200ms)
}
