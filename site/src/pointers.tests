// Gestures on the page's canvas, by a mouse or by fingers.
import test_tabs { BrowserTab, css, wait }
import ./helpers {
  canvas, drawn_wave, has_knot_at, open_phone, open_still_page, resting_x, rippling_arms, tap_arm,
}

with test_tabs

// The height of a card's wave, which is up to 22.
fn swing(tab: BrowserTab, index: Int) -> F64 { drawn_wave(tab, index).max() else 0.0 }

test "a finger's tap flicks an arm once, as a mouse's does" {
  set_time_limit(120s)
  tab = open_still_page()
  tap_arm(tab, 3)
  tab.finger_down(canvas, resting_x(4) - 20.0, 480.0)
  tab.finger_up()
  expect swing(tab, 4).is_near(swing(tab, 3), 0.5) and swing(tab, 3) > 10.0
}

test "a mouse that only passes over the arms leaves them alone" {
  set_time_limit(120s)
  tab = open_still_page()
  tap_arm(tab, 0)
  tab.point_at(canvas, resting_x(7), 480.0)
  expect rippling_arms(tab) == [0]
}

test "the ripple under a stroking mouse dies while it wavers, and a slow slide brings it back" {
  set_time_limit(120s)
  tab = open_still_page()
  tab.click("Stroke")
  tab.point_at(canvas, resting_x(3), 459.0)
  tab.pointer_down()
  for step in 1..=40 {
    tab.point_at(canvas, resting_x(3), 459.0 + F64(step % 2))
    wait(1s)
  }

  expect swing(tab, 3) < 0.2
  for down in 1..=30 {
    tab.point_at(canvas, resting_x(3), 459.0 + F64(down))
    wait(100ms)
  }

  expect swing(tab, 3) > 2.0
}

test "two fingers pinch two arms at once, until the touch is interrupted" {
  set_time_limit(120s)
  tab = open_still_page()
  tab.click("Pinch")
  for (finger, index) in [(1, 1), (2, 5)] {
    tab.finger_down(canvas, resting_x(index), 480.0, finger: finger)
    tab.finger_move(canvas, resting_x(index) + 25.0, 480.0, finger: finger)
  }

  // Choosing another tool doesn't open a hand that's already down.
  tab.press("1")
  wait(40s)
  expect rippling_arms(tab) == [1, 5]

  // Half of the 25 pixels is a bend, whose corner is 0.0675 gaps off the line. That's a level of
  // 0.35.
  for index in [1, 5] { expect swing(tab, index).is_near(0.35 * 22.0, 1.0) }
  tab.cancel_touch()
  wait(40s)
  expect swing(tab, 1) < 3.0 and swing(tab, 5) < 3.0
}

test "an arm that's led to its neighbor clings until it's tugged away" {
  set_time_limit(120s)
  tab = open_still_page()
  tab.click("Pinch")
  tab.point_at(canvas, resting_x(1), 560.0)
  tab.pointer_down()
  tab.point_at(canvas, resting_x(2) + 5.0, 560.0)
  wait(1s)
  tab.pointer_up()
  wait(30s)
  expect tab.name_of(css(".clinging")) == "Tug apart arms 2 and 3"

  tab.point_at(canvas, resting_x(1) + 25.0, 400.0)
  tab.pointer_down()
  tab.point_at(canvas, resting_x(1) - 50.0, 400.0)
  wait(1s)
  expect tab.count(css(".clinging")) == 0
}

test "a press beside a knot draws it over, and a yank from there parts it either way" {
  set_time_limit(120s)
  way = each(-1.0, 1.0)
  tab = open_still_page()
  tab.click("Pinch")
  tab.click("Join arms 4 and 5")
  tab.point_at(canvas, 394.0, 605.0)
  tab.pointer_down()
  wait(5s)
  expect tab.name_of(css(".clinging")) == "Tug apart arms 4 and 5"
  expect has_knot_at(tab, 398.0, 605.0) and not has_knot_at(tab, 440.0, 605.0)
  tab.point_at(canvas, 394.0 + 74.0 * way, 605.0)
  wait(2s)
  expect tab.is_visible("Join arms 4 and 5")
}

test "a stroking finger that has stopped combs the arm that's scrolled under it" {
  set_time_limit(120s)
  tab = open_phone(390, 844)
  tab.tap("Stroke")
  tab.type("Ripples last", "400")
  tab.scroll_by("D3", 0.0, -5000.0)
  wait(1s)
  tab.finger_down(canvas, 174.0, 180.0)
  tab.finger_move(canvas, 174.0, 186.0)
  wait(35s)
  expect rippling_arms(tab).is_empty()
  tab.scroll_by("D3", 0.0, 120.0)
  wait(1s)
  expect rippling_arms(tab) == [3]
}
