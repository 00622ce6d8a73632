// Drone down and Drone up, and the keys C and V.
import test_tabs { BrowserTab, css, wait }
import ./helpers {
  arms, expect_no_ripple_disturbed, held_notes, open_page, open_still_page, owners, rippling_arms,
  rows, tuning_shown,
}

with test_tabs

fn lit_keys(tab: BrowserTab) -> List<Text> { tab.texts(css(".piano [aria-pressed=true] span")) }

fn arms_of(tab: BrowserTab, names: [Str]) -> List<Int> {
  names.map(name => arms(tab).find(name) else panic("{name} has no arm"))
}

test "Drone down moves Dusk on its own arms, and leaves the piano where it is" {
  tab = open_page()
  tab.click("Dusk")
  before = arms_of(tab, ["D3", "F3", "A3", "C4", "E4"])
  tab.click("Drone down")
  expect rows(tab) == ["D2 0¢ 73.42", "F2 0¢ 87.31", "A2 0¢ 110.00", "C3 0¢ 130.81", "E3 0¢ 164.81"]
  expect arms_of(tab, ["D2", "F2", "A2", "C3", "E3"]) == before
  expect tab.is_visible("Octave 3") and lit_keys(tab) == ["C3", "E3"]
}

test "C moves the notes that can go lower, until none can" {
  tab = open_page()
  tab.click("Dusk")
  tab.press("c")
  wait(1s)
  before = arms_of(tab, ["C3", "D2", "E3", "F2", "A2"])
  expect not tab.is_disabled("Drone down")
  for _ in 0..2 {
    tab.press("c")
    expect rows(tab) == ["C2 0¢ 65.41", "D2 0¢ 73.42", "E2 0¢ 82.41", "F2 0¢ 87.31", "A2 0¢ 110.00"]
    expect arms_of(tab, ["C2", "D2", "E2", "F2", "A2"]) == before
    expect tab.is_disabled("Drone down") and not tab.is_disabled("Drone up")
  }
}

test "V keeps a nudge, a knot and the tuning" {
  tab = open_page()
  for button in ["Pure", "Dusk", "Join arms 4 and 5"] { tab.click(button) }
  tab.type("Nudge F3", "10")
  tab.press("v")
  expect rows(tab) == [
    "D4 1/1 0¢ 293.66", "F4 6/5 +10¢ 354.44", "A4 3/2 0¢ 440.50", "C5 9/5 0¢ 528.60",
    "E5 9/8 0¢ 660.75",
  ]
  expect arms(tab)[3] != "" and arms(tab)[4] != "" and tab.is_visible("Tug apart arms 4 and 5")
  expect tuning_shown(tab) == "Pure, D, 440 Hz" and owners(tab).has("F4 354 Hz")
}

test "a letter goes on holding its moved note, and its old key is free for a new one" {
  tab = open_page()
  tab.key_down("h")
  tab.type("Nudge A3", "-7")
  tab.press("v")
  tab.key_repeat("h")
  expect rows(tab) == ["A4 −7¢ 438.22"]
  next = owners(tab).find("next")
  tab.click("A3")
  expect rows(tab) == ["A3 0¢ 220.00", "A4 −7¢ 438.22"] and arms(tab).find("A3") == next
  tab.key_up("h")
  expect rows(tab) == ["A3 0¢ 220.00"]
}

test "a drone on all eight arms moves, and no note is refused" {
  tab = open_page()
  chord = ["C3", "D3", "E3", "F3", "G3", "A3", "B3", "C♯4"]
  for note in chord { tab.click(note) }
  before = arms_of(tab, chord)
  tab.click("Drone down")
  expect arms_of(tab, ["C2", "D2", "E2", "F2", "G2", "A2", "B2", "C♯3"]) == before
  refusal = "All eight arms have notes. Let one go first."
  expect not tab.is_visible(refusal)
  tab.click("C3")
  expect tab.is_visible(refusal)
}

test "a still arm's note moves once for each press, but not for a copy or a paste" {
  set_time_limit(120s)
  tab = open_still_page()
  expect tab.is_disabled("Drone down") and tab.is_disabled("Drone up")
  tab.click("D3")
  for (key, row) in [
    ("ctrl+c", "D3 0¢ 146.83"), ("ctrl+v", "D3 0¢ 146.83"), ("meta+c", "D3 0¢ 146.83"),
    ("v", "D4 0¢ 293.66"), ("v", "D5 0¢ 587.33"), ("c", "D4 0¢ 293.66"),
  ] {
    tab.press(key)
    wait(500ms)
    expect rows(tab) == [row] and rippling_arms(tab).is_empty()
  }

  tab.key_down("c")
  tab.key_repeat("c")
  expect held_notes(tab) == ["D3"]
}

test "a note doesn't move onto one that stays, and a button that would move neither is disabled" {
  tab = open_page()
  tab.click("Fifths")
  before = arms_of(tab, ["D3", "A3", "D4"])
  tab.click("Drone down")
  expect arms_of(tab, ["D2", "A2", "D3"]) == before and tab.is_disabled("Drone down")
  tab.press("c")
  expect arms_of(tab, ["D2", "A2", "D3"]) == before
  for _ in 0..2 { tab.click("Drone up") }
  expect arms_of(tab, ["D4", "A4", "D5"]) == before and tab.is_disabled("Drone up")
}

test "leaving the window lets go of a letter's moved note, and a chord then plays where the piano is" {
  tab = open_page()
  tab.click("D3")
  tab.key_down("a")
  tab.press("v")
  tab.hide()
  tab.show()
  wait(100ms)
  expect held_notes(tab) == ["D4"]
  tab.type("Nudge D4", "6")
  tab.click("Fifths")
  expect rows(tab) == ["D3 0¢ 146.83", "A3 0¢ 220.00", "D4 +6¢ 294.68"]
}

test "the buttons work by keyboard, and the letters still play once one has disabled itself" {
  tab = open_page()
  tab.key_down("h")
  tab.press_in("Drone up", "enter")
  wait(1s)
  expect held_notes(tab) == ["A4"] and tab.is_disabled("Drone up")
  tab.key_up("h")
  tab.key_down("s")
  expect held_notes(tab) == ["D3"]
  tab.press_in("Drone down", "space")
  wait(1s)
  tab.key_down("f")
  expect held_notes(tab).sorted() == ["D2", "F3"]
  expect tab.has_text(css(".aside.keys-only"), "C and V move the drone down and up.")
}

test "a squid whose drone is moved ripples just as one that's left alone" {
  set_time_limit(120s)
  (moved, left_alone) = expect_no_ripple_disturbed(["Drone down", "Drone up", "Drone up"])
  expect arms_of(moved, ["D4", "F4"]) == arms_of(left_alone, ["D3", "F3"])
}
