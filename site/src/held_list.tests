import test_tabs { css, wait }
import ./helpers {
  arms, expect_no_ripple_disturbed, held_notes, open_page, open_still_page, owners, rippling_arms,
  rows, tuning_shown,
}

with test_tabs

test "Equal has no ratios, and its root makes no difference" {
  tab = open_page()
  expect tab.is_visible("The notes that you hold are listed here.")
  tab.click("Dusk")
  dusk: List<Text> = [
    "D3 0¢ 146.83", "F3 0¢ 174.61", "A3 0¢ 220.00", "C4 0¢ 261.63", "E4 0¢ 329.63",
  ]
  expect rows(tab) == dusk and not tab.is_visible("Ratio")
  tab.click("G")
  expect rows(tab) == dusk and tuning_shown(tab) == "Equal, G, 440 Hz"
}

test "Pure retunes Dusk, and leaves its notes on their arms and its arms clinging" {
  tab = open_page()
  tab.click("Dusk")
  tab.click("Join arms 4 and 5")
  before = arms(tab)
  tab.click("Pure")
  expect rows(tab) == [
    "D3 1/1 0¢ 146.83", "F3 6/5 0¢ 176.20", "A3 3/2 0¢ 220.25", "C4 9/5 0¢ 264.30",
    "E4 9/8 0¢ 330.37",
  ]
  expect arms(tab) == before and owners(tab).has("F3 176 Hz") and tab.is_visible("Ratio")
  expect before[3] != "" and before[4] != "" and tab.is_visible("Tug apart arms 4 and 5")
}

test "a nudge lasts through a change of chord, and stays with its own note" {
  tab = open_page()
  for button in ["Pure", "Dusk"] { tab.click(button) }
  tab.type("Nudge E4", "10")
  arm = arms(tab).find("E4")
  tab.click("Dawn")
  expect rows(tab) == [
    "C3 1/1 0¢ 130.81", "G3 3/2 0¢ 196.22", "B3 15/8 0¢ 245.27", "D4 9/8 0¢ 294.33",
    "E4 5/4 +10¢ 328.93",
  ]
  expect tuning_shown(tab) == "Pure, C, 440 Hz" and owners(tab).find("E4 329 Hz") == arm
  tab.click("Octave down")
  tab.click("Equal")
  expect rows(tab)[4] == "E4 +10¢ 331.54"
}

test "the list has every octave's notes from low to high, and lets just one go" {
  tab = open_page()
  for choice in ["Harmonic", "A"] { tab.click(choice) }
  tab.type("Concert A", "432")
  for button in ["Octave up", "E5", "Octave down", "G3", "Octave down", "C2", "D♯3", "A2"] {
    tab.click(button)
  }

  others: List<Text> = [
    "A2 1/1 0¢ 108.00", "D♯3 11/8 0¢ 148.50", "G3 7/4 0¢ 189.00", "E5 3/2 0¢ 648.00",
  ]
  expect rows(tab)[0] is "C2 19/16 0¢ 64.13" | "C2 19/16 0¢ 64.12" and rows(tab)[1..] == others
  var kept = arms(tab)
  kept[kept.find("C2") else panic("C2 has no arm")] = ""
  for button in ["Octave up", "Octave up", "Let C2 go"] { tab.click(button) }
  expect rows(tab) == others and arms(tab) == kept
}

test "a nudge moves one note, and is gone when that's held again" {
  way = each("Let D4 go", "D4", "Let go", "Dusk")
  tab = open_page()
  for button in ["Pure", "Fifths"] { tab.click(button) }
  for _ in 0..6 { tab.click("Nudge D4 up") }
  expect rows(tab) == ["D3 1/1 0¢ 146.83", "A3 3/2 0¢ 220.25", "D4 1/1 +6¢ 294.68"]
  expect owners(tab).has("D4 295 Hz")
  tab.click(way)
  expect not held_notes(tab).has("D4")
  tab.click("D4")
  expect rows(tab).has("D4 1/1 0¢ 293.66") and rows(tab).all(row => row.contains(" 0¢ "))
}

test "a nudge stops at each end, and a letter plays straight afterward" {
  tab = open_page()
  tab.click("D3")
  tab.type("Nudge D3", "-49")
  for _ in 0..2 { tab.click("Nudge D3 down") }
  expect rows(tab) == ["D3 −50¢ 142.65"]
  tab.type("Nudge D3", "50")
  tab.click("Nudge D3 up")
  expect rows(tab) == ["D3 +50¢ 151.13"]
  tab.click("Nudge D3 back to 0")
  tab.key_down("h")
  expect rows(tab) == ["D3 0¢ 146.83", "A3 0¢ 220.00"] and tab.value("Nudge D3") == "0"
  for (concert_a, row) in [("415", "A3 0¢ 207.50"), ("466", "A3 0¢ 233.00")] {
    tab.type("Concert A", concert_a)
    expect rows(tab)[1] == row
  }

  tab.click("Let A3 go")
  tab.key_repeat("h")
  expect held_notes(tab) == ["D3"]
  tab.key_up("h")
  expect held_notes(tab) == ["D3"]
}

test "the list works by keyboard, and keeps the focus as rows come and go" {
  set_time_limit(120s)
  tab = open_page()
  tab.press("shift+h")
  tab.press_in("Nudge A3", "right")
  tab.key_down("a")
  tab.press("right")
  expect rows(tab) == ["C3 0¢ 130.81", "A3 +2¢ 220.25"]
  tab.key_up("a")
  tab.press("tab")
  tab.press("space")
  expect rows(tab) == ["A3 +1¢ 220.13"]
  tab.press_in("Let A3 go", "enter")
  tab.key_down("s")
  expect rows(tab) == ["D3 0¢ 146.83"] and tab.is_focused(css(".held-list [role=region]"))
}

test "nudges that cross leave the rows in their places" {
  tab = open_page()
  for button in ["Harmonic", "F♯3", "G3"] { tab.click(button) }
  tab.type("Nudge F♯3", "50")
  tab.type("Nudge G3", "-50")
  expect rows(tab) == ["F♯3 5/4 +50¢ 188.92", "G3 21/16 −50¢ 187.23"]
}

test "the list follows each change while a still arm stays still" {
  set_time_limit(120s)
  tab = open_still_page()
  tab.click("F3")
  for (button, row) in [
    ("Pure", "F3 6/5 0¢ 176.20"), ("C", "F3 4/3 0¢ 174.42"),
    ("Raise concert A", "F3 4/3 0¢ 174.81"), ("Nudge F3 down", "F3 4/3 −1¢ 174.71"),
  ] {
    tab.click(button)
    wait(500ms)
    expect rows(tab) == [row] and rippling_arms(tab).is_empty()
  }
}

test "a squid that's tuned and nudged ripples just as one that's left alone" {
  set_time_limit(120s)
  (tuned, left_alone) =
    expect_no_ripple_disturbed(["Pure", "G", "Lower concert A", "Nudge F3 up", "Nudge D3 down"])
  expect rows(tuned) != rows(left_alone) and arms(tuned) == arms(left_alone)
}

test "the focus stays with a moved note, and not with the one that takes its name" {
  tab = open_page()
  for note in ["D3", "D4"] { tab.click(note) }
  tab.press_in("Nudge D4", "right")
  tab.press("v")
  tab.press("right")
  expect rows(tab) == ["D4 0¢ 293.66", "D5 +2¢ 588.01"]
}

test "the focus stays with its note when a move changes the order of the rows" {
  set_time_limit(120s)
  (focused, expected) = each(("C3", "C2 +2¢ 65.48"), ("D2", "D2 +2¢ 73.50"))
  tab = open_page()
  for button in ["Octave down", "D2", "F2", "C3", "E3"] { tab.click(button) }
  tab.press_in("Nudge {focused}", "right")
  tab.press("c")
  wait(1s)
  tab.press("right")
  expect rows(tab).filter(row => not row.contains(" 0¢ ")) == [expected]
}
