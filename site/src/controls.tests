import test_tabs { css, role, wait }
import ./helpers { basket_count, open_yard, pegs_shown, wring_dry }

with test_tabs

test "the wind has a name for each strength" {
  tab = open_yard()
  for (percent, name) in [
    (0, "Still"), (5, "A breath"), (20, "A breath"), (25, "Breezy"), (50, "Breezy"),
    (55, "Blustery"), (80, "Blustery"), (85, "A gale"), (100, "A gale"),
  ] {
    tab.type("Wind", "{percent}")
    expect tab.texts(css(".wind span")) == [name]
  }
}

test "a fresh wash starts the yard over, and keeps the wind, the tool, the sound and Sheets" {
  set_time_limit(3m)
  tab = open_yard()
  tab.click("Sheets")
  wring_dry(tab, :gingham)
  tab.click("Fold the red gingham")
  tab.click("Peg 1 of the pink dots")
  tab.type("Wind", "70")
  for button in ["Wring", "Sound", "Fold the blue stripes"] { tab.click(role(:button, button)) }
  wait(200ms)
  expect tab.has_text(role(:status), "Not yet") and basket_count(tab) == "1 of 7"
  expect pegs_shown(tab) == "1234 1234 basket 1234 1234 -234 1234"

  tab.click("Fresh wash")
  wait(300ms)
  expect tab.texts(role(:status)) == ["Somebody's behind the white linen."]
  expect basket_count(tab) == "0 of 7"
  expect pegs_shown(tab) == "1234 1234 1234 1234 1234 1234 1234"
  expect tab.value("Wind") == "70" and tab.attribute("Sheets", "aria-expanded") == "true"
  for button in ["Wring", "Sound"] {
    expect tab.attribute(role(:button, button), "aria-pressed") == "true"
  }
}
