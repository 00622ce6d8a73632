// Which arm a note gets, if any.
import test_tabs { wait }
import ./helpers { held_notes, hint, open_page, open_still_page, owners, rippling_arms, tap_arm }

with test_tabs

test "a new note takes the arm that was flicked most, and keeps it" {
  set_time_limit(120s)
  tab = open_still_page()
  tap_arm(tab, 6)
  for _ in 0..2 { tap_arm(tab, 2) }
  expect rippling_arms(tab) == [2, 6]
  tab.click("D3")
  tab.click("A3")
  for _ in 0..3 { tap_arm(tab, 4) }
  expect owners(tab) == ["free", "free", "D3 147 Hz", "free", "next", "free", "A3 220 Hz", "free"]
}

test "a ninth note is refused, and takes nobody's arm" {
  tab = open_page()
  for note in ["C3", "D3", "E3", "F3", "G3", "A3", "B3", "C4"] { tab.click(note) }
  before = held_notes(tab)
  tab.key_down("l")
  expect held_notes(tab) == before and hint(tab) == "All eight arms have notes. Let one go first."
  wait(5s)
  expect hint(tab) == "Now sweep across the glowing arms, and listen."
  tab.click("E4")
  expect hint(tab) == "All eight arms have notes. Let one go first."
  tab.click("C3")
  expect hint(tab) == "Now sweep across the glowing arms, and listen."

  // The key that was refused has no hold on the note when that's clicked.
  tab.click("D4")
  tab.key_up("l")
  expect held_notes(tab).has("D4")
}
