import test_tabs { css, open_tab, wait }

with test_tabs

test "the white linen is drawn in the middle of the front line" {
  tab = open_tab("/")
  tab.resize(800, 600)
  wait(200ms)
  linen = tab.color_at(css("canvas"), 400.0, 420.0)
  expect linen.r > 130 and linen.b > 170
}
