import test_tabs { BrowserTab, css, wait }
import ./helpers { held_notes, open_page, open_still_page, owners, rippling_arms, tap_arm }

with test_tabs

fn hint(tab: BrowserTab) -> Text { tab.texts(css(".hint p")).join("") }

test "the hints lead a newcomer to a drone, and then get out of the way" {
  tab = open_page()
  expect hint(tab) == "Hold a note, and the liveliest arm will sing it."
  tab.click("Start a drone")
  expect held_notes(tab).sorted() == ["A3", "D3", "D4"]
  expect hint(tab) == "Now sweep across the glowing arms, and listen."
  tap_arm(tab, 3)
  expect hint(tab) == ""
  tab.click("Join arms 1 and 2")
  expect hint(tab) == "Clinging arms trade ripples. Pinch one and tug to part them."
}

test "the page says why a note on a still arm isn't heard" {
  set_time_limit(120s)
  tab = open_still_page()
  tab.click("D3")
  tab.click("A3")
  expect hint(tab) == "2 notes have still arms, so they’re silent. Flick them."
  tap_arm(tab, 0)
  expect hint(tab) == "A3 has a still arm, so it’s silent. Flick it."
}

test "a ninth note is refused, and takes nobody's arm" {
  tab = open_page()
  for note in ["C3", "D3", "E3", "F3", "G3", "A3", "B3", "C4"] { tab.click(note) }
  before = held_notes(tab)
  tab.key_down("l")
  expect held_notes(tab) == before and hint(tab) == "All eight arms have notes. Let one go first."
  wait(5s)
  expect hint(tab) == "Now sweep across the glowing arms, and listen."
  tab.click("E4")
  expect hint(tab) == "All eight arms have notes. Let one go first."
  tab.click("C3")
  expect hint(tab) == "Now sweep across the glowing arms, and listen."

  // The key that was refused has no hold on the note when that's clicked.
  tab.click("D4")
  tab.key_up("l")
  expect held_notes(tab).has("D4")
}

test "a chord replaces what was held, in the keyboard's octave, and wakes still arms" {
  set_time_limit(120s)
  tab = open_still_page()
  tab.click("G♯3")
  tab.click("Octave down")
  tab.click("Dusk")
  expect held_notes(tab) == ["D2", "F2", "A2", "C3", "E3"] and rippling_arms(tab) == [0, 1, 2, 3, 4]
}

test "a note that's in the next chord too stays on its arm" {
  set_time_limit(120s)
  tab = open_still_page()
  tab.click("A3")
  tab.click("Fifths")
  expect owners(tab)[..3] == ["A3 220 Hz", "D3 147 Hz", "D4 294 Hz"]
}
