import test_tabs { BrowserTab, css, wait }
import ./helpers { canvas, drawn_wave, open_still_page, owners, resting_x, rippling_arms, tap_arm }

with test_tabs

const chosen_tool = css(".tools [aria-pressed=true]")

// The height of a card's wave, which is up to 22.
fn swing(tab: BrowserTab, index: Int) -> F64 { drawn_wave(tab, index).max() else 0.0 }

test "a new note takes the arm that was flicked most, and keeps it" {
  set_time_limit(120s)
  tab = open_still_page()
  tap_arm(tab, 6)
  for _ in 0..2 { tap_arm(tab, 2) }
  expect rippling_arms(tab) == [2, 6]
  tab.click("D3")
  tab.click("A3")
  for _ in 0..3 { tap_arm(tab, 4) }
  expect owners(tab) == ["free", "free", "D3 147 Hz", "free", "next", "free", "A3 220 Hz", "free"]
}

test "a card shows its arm's outline, and then the same upside down and backward" {
  set_time_limit(120s)
  tab = open_still_page()
  tap_arm(tab, 3)

  // The tap is at weight 23, which is the 24th step of 96.
  heights = drawn_wave(tab, 3)
  expect heights.size == 97 and heights[24] == heights.max() and heights[24] > 10.0
  expect heights[72] == -heights[24] and heights[10] == 0.0
}

test "a finger's tap flicks an arm once, as a mouse's does" {
  set_time_limit(120s)
  tab = open_still_page()
  tap_arm(tab, 3)
  tab.finger_down(canvas, resting_x(4) - 20.0, 480.0)
  tab.finger_up()
  expect swing(tab, 4).is_near(swing(tab, 3), 0.5) and swing(tab, 3) > 10.0
}

test "each tool is chosen by its button or its number, and says how it's used" {
  tab = helpers.open_page()
  expect tab.name_of(chosen_tool) == "Flick"
  for number, label in ["Flick", "Stroke", "Pinch", "Stiffen"] {
    tab.press("{number + 1}")
    expect tab.name_of(chosen_tool) == label
  }

  tab.click("Stroke")
  expect tab.name_of(chosen_tool) == "Stroke" and tab.has_text(css(".advice"), "Slide along an arm")
}

test "two fingers pinch two arms at once, until the touch is interrupted" {
  set_time_limit(120s)
  tab = open_still_page()
  tab.click("Pinch")
  for (finger, index) in [(1, 1), (2, 5)] {
    tab.finger_down(canvas, resting_x(index), 480.0, finger: finger)
    tab.finger_move(canvas, resting_x(index) + 25.0, 480.0, finger: finger)
  }

  // Choosing another tool doesn't open a hand that's already down.
  tab.press("1")
  wait(40s)
  expect rippling_arms(tab) == [1, 5]

  // Half of the 25 pixels is a bend, whose corner is 0.0675 gaps off the line. That's a level of
  // 0.35.
  for index in [1, 5] { expect swing(tab, index).is_near(0.35 * 22.0, 1.0) }
  tab.cancel_touch()
  wait(40s)
  expect swing(tab, 1) < 3.0 and swing(tab, 5) < 3.0
}

test "the ripple under a stroking mouse dies while it wavers, and a slow slide brings it back" {
  set_time_limit(120s)
  tab = open_still_page()
  tab.click("Stroke")
  tab.point_at(canvas, resting_x(3), 459.0)
  tab.pointer_down()
  for step in 1..=40 {
    tab.point_at(canvas, resting_x(3), 459.0 + F64(step % 2))
    wait(1s)
  }

  expect swing(tab, 3) < 0.2
  for down in 1..=30 {
    tab.point_at(canvas, resting_x(3), 459.0 + F64(down))
    wait(100ms)
  }

  expect swing(tab, 3) > 2.0
}

test "a mouse that only passes over the arms leaves them alone" {
  set_time_limit(120s)
  tab = open_still_page()
  tap_arm(tab, 0)
  tab.point_at(canvas, resting_x(7), 480.0)
  expect rippling_arms(tab) == [0]
}

test "lanternfish keep the arms rippling for as long as they're welcome" {
  set_time_limit(120s)
  tab = open_still_page()
  tab.type("Ripples last", "400")
  tab.click("Let lanternfish brush the arms")
  wait(45s)
  expect rippling_arms(tab).size == 8
  tab.click("Let lanternfish brush the arms")
  wait(45s)
  expect rippling_arms(tab).is_empty()
}

test "a lanternfish flicks whichever tool is chosen, and parts no knot" {
  set_time_limit(120s)
  tab = open_still_page()
  for control in ["Stiffen", "Join arms 4 and 5"] { tab.click(control) }
  expect rippling_arms(tab).is_empty()
  tab.click("Let lanternfish brush the arms")
  wait(12s)
  expect rippling_arms(tab).size == 8 and tab.is_visible("Tug apart arms 4 and 5")
}
