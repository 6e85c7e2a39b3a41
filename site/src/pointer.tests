import test_tabs { css, wait }
import ./helpers { color_of, counts, is_grass, open_yard, pixel_of, point_to }
import ./yard/space { Vector }

with test_tabs

test "a dragged sheet lifts to show the grass, and drops when it's let go" {
  tab = open_yard()
  expect not is_grass(color_of(tab, 2.5, 0.6))
  point_to(tab, 2.5, 0.45)
  tab.pointer_down()
  point_to(tab, 2.5, 2.6)
  wait(1s)
  expect is_grass(color_of(tab, 2.5, 0.6))
  tab.pointer_up()
  wait(3s)
  expect not is_grass(color_of(tab, 2.5, 0.6))
}

test "wringing goes on until the finger that began it is interrupted" {
  tab = open_yard()
  tab.click("Wring")
  sheet = pixel_of(tab, Vector { x: -2.5, y: 1.0 })
  tab.finger_down(css("canvas"), sheet.x, sheet.y)
  tab.finger_down(css("canvas"), 5.0, sheet.y, finger: 2)
  tab.finger_up(finger: 2)
  wait(2s)
  wrung = counts(tab)[1]
  expect wrung > 800
  tab.cancel_touch()
  wait(1s)
  expect counts(tab)[1] < wrung + 250
  expect counts(tab).sum() == 10_000
}

test "the linen hangs by its last peg, and falls when that's pulled" {
  tab = open_yard()
  point_to(tab, -1.05, 2.05)
  tab.pointer_down()
  point_to(tab, 0.35, 2.05)
  tab.pointer_up()
  wait(4s)
  expect is_grass(color_of(tab, -0.8, 1.2)) and not is_grass(color_of(tab, 1.0, 1.2))
  point_to(tab, 1.05, 2.05)
  tab.pointer_down()
  tab.pointer_up()
  wait(2s)
  expect is_grass(color_of(tab, 1.0, 1.2))
}
