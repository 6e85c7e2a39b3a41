import test_tabs { becomes_true, role, wait }
import ./helpers { color_of, open_yard, point_to }

test "the story names the sheet that she's behind or running to" {
  expect story_of(:running(3), plan.wide) == "She scampers off to the yellow daisies!"
  expect story_of(:running(3), plan.narrow) == "She scampers off to the mint bands!"
}

test "lifting her sheet shows her red dress, and she runs to another" with test_tabs {
  tab = open_yard()
  expect tab.has_text(role(:status), "behind the white linen")
  expect color_of(tab, 0.0, 0.8).b > 120
  point_to(tab, 0.0, 0.4)
  tab.pointer_down()
  point_to(tab, 0.0, 2.6)
  expect becomes_true(
    2s,
    () => color_of(tab, 0.1, 0.75) == test_tabs.TestColor { r: 217, g: 72, b: 59, a: 255 },
  )
  expect tab.has_text(role(:status), "She scampers off")
  wait(3s)
  expect tab.has_text(role(:status), "behind the") and not tab.has_text(role(:status), "linen")
}
