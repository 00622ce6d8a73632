// What a chord's button holds. tuner.tests has the root that it sets.
import test_tabs
import ./helpers { held_notes, open_still_page, owners, rippling_arms }

with test_tabs

test "a chord replaces what was held, in the keyboard's octave, and wakes still arms" {
  set_time_limit(120s)
  tab = open_still_page()
  tab.click("G♯3")
  tab.click("Octave down")
  tab.click("Dusk")
  expect held_notes(tab) == ["D2", "F2", "A2", "C3", "E3"] and rippling_arms(tab) == [0, 1, 2, 3, 4]
}

test "a note that's in the next chord too stays on its arm" {
  set_time_limit(120s)
  tab = open_still_page()
  tab.click("A3")
  tab.click("Fifths")
  expect owners(tab)[..3] == ["A3 220 Hz", "D3 147 Hz", "D4 294 Hz"]
}
