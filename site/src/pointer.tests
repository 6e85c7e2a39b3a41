import test_tabs { BrowserTab, css, role, wait }
import ./helpers { color_of, counts, is_grass, open_yard, pegs_shown, pixel_of, point_to }
import ./yard/plan
import ./yard/space { Vector }

with test_tabs

test "a dragged sheet lifts to show the grass, and drops when it's let go" {
  tab = open_yard()
  expect not is_grass(color_of(tab, 2.5, 0.6))
  point_to(tab, 2.5, 0.45)
  tab.pointer_down()
  point_to(tab, 2.5, 2.6)
  wait(1s)
  expect is_grass(color_of(tab, 2.5, 0.6))
  tab.pointer_up()
  wait(3s)
  expect not is_grass(color_of(tab, 2.5, 0.6))
}

test "wringing goes on until the finger that began it is interrupted" {
  tab = open_yard()
  tab.click("Wring")
  sheet = pixel_of(tab, Vector { x: -2.5, y: 1.0 })
  tab.finger_down(css("canvas"), sheet.x, sheet.y)
  tab.finger_down(css("canvas"), 5.0, sheet.y, finger: 2)
  tab.finger_up(finger: 2)
  wait(2s)
  wrung = counts(tab)[1]
  expect wrung > 800
  tab.cancel_touch()
  wait(1s)
  expect counts(tab)[1] < wrung + 250
  expect counts(tab).sum() == 10_000
}

test "the linen hangs by its last peg, and falls when that's pulled" {
  tab = open_yard()
  point_to(tab, -1.05, 2.05)
  tab.pointer_down()
  point_to(tab, 0.35, 2.05)
  tab.pointer_up()
  wait(4s)
  expect is_grass(color_of(tab, -0.8, 1.2)) and not is_grass(color_of(tab, 1.0, 1.2))
  point_to(tab, 1.05, 2.05)
  tab.pointer_down()
  tab.pointer_up()
  wait(2s)
  expect is_grass(color_of(tab, 1.0, 1.2))
}

test "on a tall screen, the picture and your finger agree about the three lines" {
  tab = open_yard()
  tab.resize(390, 760)
  tab.click("Fresh wash")
  wait(300ms)
  peg = pixel_of(tab, Vector { x: 2.2, y: 2.25, z: 3.0 }, layout: plan.narrow)
  hem = pixel_of(tab, Vector { x: 1.6, y: 0.35 }, layout: plan.narrow)
  above = pixel_of(tab, Vector { x: 1.2, y: 2.6 }, layout: plan.narrow)
  tab.finger_down(css("canvas"), peg.x, peg.y)
  tab.finger_up()

  expect not is_grass(tab.color_at(css("canvas"), hem.x, hem.y))
  tab.finger_down(css("canvas"), hem.x, hem.y)
  tab.finger_move(css("canvas"), above.x, above.y)
  wait(1s)
  expect is_grass(tab.color_at(css("canvas"), hem.x, hem.y))
  expect tab.has_text(role(:status), "She scampers off")
  tab.finger_up()

  expect pegs_shown(tab) == "1234 1234 1234 1234 123- 1234 1234"
}

test "a lift by keyboard in the middle of a sweep pulls no more pegs" {
  tab = open_yard()
  tab.click("Sheets")
  wait(200ms)
  point_to(tab, -1.05, 2.05)
  tab.pointer_down()
  tab.press_in("Lift the white linen", "enter")
  point_to(tab, 1.05, 2.05)
  tab.pointer_up()
  wait(200ms)
  expect pegs_shown(tab) == "1234 -234 1234 1234 1234 1234 1234"
}
