import test_tabs { wait }
import ./helpers { drawn_wave, has_knot_at, open_still_page, rippling_arms, tap_arm }

with test_tabs

test "a card shows its arm's outline, and then the same upside down and backward" {
  set_time_limit(120s)
  tab = open_still_page()
  tap_arm(tab, 3)

  // The tap is at weight 23, which is the 24th step of 96.
  heights = drawn_wave(tab, 3)
  expect heights.size == 97 and heights[24] == heights.max() and heights[24] > 10.0
  expect heights[72] == -heights[24] and heights[10] == 0.0
}

test "a card uses the chosen tool on its own arm, from the keyboard" {
  set_time_limit(120s)
  tab = open_still_page()
  tab.press_in("Flick arm 2", "enter")
  tab.press("2")
  tab.press_in("Stroke arm 4", "space")
  tab.press("3")
  tab.press_in("Pinch arm 8", "enter")
  expect rippling_arms(tab) == [1, 3, 7]

  // Stiffening makes no ripple of its own.
  tab.press("4")
  tab.press_in("Stiffen arm 1", "enter")
  wait(1s)
  expect rippling_arms(tab) == [1, 3, 7]
}

test "joined arms meet at a knot, are silent while they're straight, and share a flick" {
  set_time_limit(120s)
  tab = open_still_page()
  tab.click("Join arms 4 and 5")
  wait(2s)
  expect has_knot_at(tab, 440.0, 605.0) and rippling_arms(tab).is_empty()
  tab.click("Flick arm 4")
  wait(3s)
  expect rippling_arms(tab) == [3, 4]
  tab.click("Tug apart arms 4 and 5")
  wait(1s)
  expect tab.is_visible("Join arms 4 and 5") and not has_knot_at(tab, 440.0, 605.0)
}
