import test_tabs
import ./helpers { held_notes, hint, open_page, open_still_page, tap_arm }

with test_tabs

test "the hints lead a newcomer to a drone, and then get out of the way" {
  tab = open_page()
  expect hint(tab) == "Hold a note, and the liveliest arm will sing it."
  tab.click("Start a drone")
  expect held_notes(tab).sorted() == ["A3", "D3", "D4"]
  expect hint(tab) == "Now sweep across the glowing arms, and listen."
  tap_arm(tab, 3)
  expect hint(tab) == ""
  tab.click("Join arms 1 and 2")
  expect hint(tab) == "Clinging arms trade ripples. Pinch one and tug to part them."
}

test "the page says why a note on a still arm isn't heard" {
  set_time_limit(120s)
  tab = open_still_page()
  tab.click("D3")
  tab.click("A3")
  expect hint(tab) == "2 notes have still arms, so they’re silent. Flick them."
  tap_arm(tab, 0)
  expect hint(tab) == "A3 has a still arm, so it’s silent. Flick it."
}
