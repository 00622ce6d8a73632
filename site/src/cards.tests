import test_tabs { BrowserTab, css, wait }
import ./helpers { canvas, open_still_page, resting_x, rippling_arms }

with test_tabs

fn has_knot_at(tab: BrowserTab, x: F64, y: F64) -> Bool {
  color = tab.color_at(canvas, x, y)
  color.a > 200 and color.r > 240 and color.g > 210
}

test "a card uses the chosen tool on its own arm, from the keyboard" {
  set_time_limit(120s)
  tab = open_still_page()
  tab.press_in("Flick arm 2", "enter")
  tab.press("2")
  tab.press_in("Stroke arm 4", "space")
  tab.press("3")
  tab.press_in("Pinch arm 8", "enter")
  expect rippling_arms(tab) == [1, 3, 7]

  // Stiffening makes no ripple of its own.
  tab.press("4")
  tab.press_in("Stiffen arm 1", "enter")
  wait(1s)
  expect rippling_arms(tab) == [1, 3, 7]
}

test "joined arms meet at a knot, are silent while they're straight, and share a flick" {
  set_time_limit(120s)
  tab = open_still_page()
  tab.click("Join arms 4 and 5")
  wait(2s)
  expect has_knot_at(tab, 440.0, 605.0) and rippling_arms(tab).is_empty()
  tab.click("Flick arm 4")
  wait(3s)
  expect rippling_arms(tab) == [3, 4]
  tab.click("Tug apart arms 4 and 5")
  wait(1s)
  expect tab.is_visible("Join arms 4 and 5") and not has_knot_at(tab, 440.0, 605.0)
}

test "an arm that's led to its neighbor clings until it's tugged away" {
  set_time_limit(120s)
  tab = open_still_page()
  tab.click("Pinch")
  tab.point_at(canvas, resting_x(1), 560.0)
  tab.pointer_down()
  tab.point_at(canvas, resting_x(2) + 5.0, 560.0)
  wait(1s)
  tab.pointer_up()
  wait(30s)
  expect tab.name_of(css(".clinging")) == "Tug apart arms 2 and 3"

  tab.point_at(canvas, resting_x(1) + 25.0, 400.0)
  tab.pointer_down()
  tab.point_at(canvas, resting_x(1) - 50.0, 400.0)
  wait(1s)
  expect tab.count(css(".clinging")) == 0
}

test "a press beside a knot draws it over, and a yank from there parts it either way" {
  set_time_limit(120s)
  way = each(-1.0, 1.0)
  tab = open_still_page()
  tab.click("Pinch")
  tab.click("Join arms 4 and 5")
  tab.point_at(canvas, 394.0, 605.0)
  tab.pointer_down()
  wait(5s)
  expect tab.name_of(css(".clinging")) == "Tug apart arms 4 and 5"
  expect has_knot_at(tab, 398.0, 605.0) and not has_knot_at(tab, 440.0, 605.0)
  tab.point_at(canvas, 394.0 + 74.0 * way, 605.0)
  wait(2s)
  expect tab.is_visible("Join arms 4 and 5")
}
