import test_tabs { css, open_tab, wait }

with test_tabs

test "the white linen hangs between a blue sky and a green lawn" {
  tab = open_tab("/")
  tab.resize(800, 600)
  wait(200ms)
  linen = tab.color_at(css("canvas"), 400.0, 420.0)
  expect linen.r > 130 and linen.b > 170
  sky = tab.color_at(css("canvas"), 400.0, 2.0)
  expect sky.b > sky.g > sky.r
  lawn = tab.color_at(css("canvas"), 400.0, 595.0)
  expect lawn.g > lawn.r + 30 and lawn.g > lawn.b + 30
}
