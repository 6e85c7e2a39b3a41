import test_tabs { BrowserTab, becomes_true, css, role, wait }
import ./helpers { color_of, open_yard, point_to, pull_pegs }

const dress_red = test_tabs.TestColor { r: 217, g: 72, b: 59, a: 255 }
const skin = test_tabs.TestColor { r: 234, g: 184, b: 147, a: 255 }
const hair = test_tabs.TestColor { r: 91, g: 53, b: 34, a: 255 }

test "the story names the sheet that she's behind or running to" {
  expect story_of(:running(3), plan.wide) == "She scampers off to the yellow daisies!"
  expect story_of(:running(3), plan.narrow) == "She scampers off to the mint bands!"
}

test cover_of {
  Refuge { hides: 49, distance: 500 }, false                => "Too little cover"
  Refuge { hides: 50, distance: 500 }, false                => "Would hide 50% of her"
  Refuge { hides: 49, distance: 0 }, true                   => "Hides 49% of her"
  Refuge { hides: 98, hides_here: 3, distance: 0 }, true    => "Hides 3% of her"
  Refuge { hides: 49, distance: 501 }, false                => "Too far for her"
  Refuge { hides: 49, distance: 500, is_held: true }, false => "In your hand"
  Refuge { hides: 49, distance: 500, is_up: false }, false  => "Off the line"
}

test "lifting her sheet shows her red dress, and she runs to another" with test_tabs {
  tab = open_yard()
  expect tab.has_text(role(:status), "behind the white linen")
  expect color_of(tab, 0.0, 0.8).b > 120
  point_to(tab, 0.0, 0.4)
  tab.pointer_down()
  point_to(tab, 0.0, 2.6)
  expect becomes_true(2s, () => color_of(tab, 0.1, 0.75) == dress_red)
  expect tab.has_text(role(:status), "She scampers off")
  wait(3s)
  expect tab.has_text(role(:status), "behind the") and not tab.has_text(role(:status), "linen")
}

test "a sheet on the back line hides her dress too, until it's lifted" with test_tabs {
  set_time_limit(2m)
  tab = open_yard()
  tab.click("Sheets")
  for fabric in [Fabric.ticking, :gingham, :mint, :linen] { pull_pegs(tab, fabric) }
  expect becomes_true(5s, () => tab.has_text(role(:status), "behind the pink dots"))
  expect color_of(tab, 1.35, 0.6, z: 3.75).b > 90
  tab.click("Lift the pink dots")
  expect becomes_true(2s, () => color_of(tab, 1.35, 0.6, z: 3.75) == dress_red)
}

// Whether there's hair above skin, anywhere down the middle of the blue stripes.
fn shows_face(tab: BrowserTab) -> Bool {
  [-2.5, -2.35].any(x => {
    colors = List.filled_by(20, step => color_of(tab, x, 1.5 - 0.05 * F64(step)))
    colors.find(hair) is some(fringe) and colors[fringe..].has(skin)
  })
}

test "found behind a sheet that you only hold, she shows her face" with test_tabs {
  set_time_limit(2m)
  tab = open_yard()
  tab.click("Sheets")
  for place in reverse plan.wide.places[1..] { pull_pegs(tab, place.fabric) }
  expect becomes_true(1s, () => tab.has_text(role(:status), "off to the blue stripes"))
  wait(1200ms)
  expect not shows_face(tab)
  point_to(tab, -3.0, 1.0)
  tab.pointer_down()
  expect becomes_true(300ms, () => tab.has_text(role(:status), "Found her!"))
  wait(1s)
  expect shows_face(tab)
}

// The sharpest change of shade across the linen, at the height of her head.
fn sharpest_crease(tab: BrowserTab) -> Int {
  shades = List.filled_by(21, step => color_of(tab, 0.025 * F64(step - 10), 1.27).r)
  List.filled_by(20, step => (shades[step + 1] - shades[step]).abs()).max() else 0
}

test "her head shows in the linen for just as long as she's behind it" with test_tabs {
  set_time_limit(2m)
  tab = open_yard()
  wait(2s)
  expect sharpest_crease(tab) > 25
  tab.click("Sheets")
  tab.click("Lift the white linen")
  tab.click("Sheets")
  wait(8s)
  expect sharpest_crease(tab) < 20
}
