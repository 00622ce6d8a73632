import test_tabs { becomes_true, css, role, wait }
import ./helpers { canvas, held_notes, open_page, owners, rows }

with test_tabs

const pressed_keys = css(".piano [aria-pressed=true]")

test "a click holds a note on the arm that was marked next, and another lets it go" {
  tab = open_page()
  next = owners(tab).find("next") else panic("no arm is marked")
  tab.click("A3")
  expect owners(tab)[next] == "A3 220 Hz" and held_notes(tab) == ["A3"]
  expect tab.name_of(pressed_keys) == "A3"
  tab.click("A3")
  expect held_notes(tab).is_empty() and tab.count(pressed_keys) == 0
}

test "a letter holds its note while it's down, however often it repeats" {
  tab = open_page()
  tab.key_down("w")
  before = owners(tab)
  tab.key_repeat("w")
  expect held_notes(tab) == ["C♯3"] and owners(tab) == before
  tab.key_up("w")
  expect held_notes(tab).is_empty()
}

test "Shift keeps a note on, until the same letter is pressed with Shift again" {
  tab = open_page()
  tab.press("shift+s")
  expect held_notes(tab) == ["D3"]
  tab.press("s")
  expect held_notes(tab) == ["D3"]
  tab.press("shift+s")
  expect held_notes(tab).is_empty()
}

test "the browser's own shortcuts play nothing" {
  tab = open_page()
  tab.key_down("ctrl")
  tab.key_down("a")
  expect held_notes(tab).is_empty()
}

test "pressing Command lifts the keys that are down, since a Mac wouldn't report them" {
  tab = open_page()
  tab.key_down("a")
  expect held_notes(tab) == ["C3"]
  tab.key_down("meta")
  expect held_notes(tab).is_empty()
}

test "a key that's down while the octave changes still lets go of its own note" {
  tab = open_page()
  tab.key_down("a")
  tab.press("z")
  tab.key_down("s")
  expect held_notes(tab).sorted() == ["C3", "D2"]
  tab.key_up("a")
  expect held_notes(tab) == ["D2"]
}

test "two keys on one note share its arm, until both are up" {
  tab = open_page()
  tab.key_down("k")
  tab.press("x")
  tab.key_down("a")
  expect held_notes(tab) == ["C4"]
  tab.key_up("k")
  expect held_notes(tab) == ["C4"]
  tab.key_up("a")
  expect held_notes(tab).is_empty()
}

test "the octave stops at each end" {
  tab = open_page()
  for _ in 0..3 { tab.press("x") }
  expect tab.is_visible("Octave 4") and tab.is_disabled("Octave up") and tab.is_visible("E5")
  for _ in 0..2 { tab.click("Octave down") }
  expect tab.is_visible("Octave 2") and tab.is_disabled("Octave down") and tab.is_visible("C2")
}

test "leaving the window lifts the keys that were down, and keeps the notes that were kept on" {
  tab = open_page()
  tab.click("G3")
  tab.key_down("a")
  tab.hide()
  tab.show()
  wait(100ms)
  expect held_notes(tab) == ["G3"]
}

test "Let go and Escape free every arm" {
  tab = open_page()
  expect tab.is_disabled("Let go")
  tab.click("G3")
  tab.key_down("a")
  tab.click("Let go")
  expect held_notes(tab).is_empty()

  // The key that's still down has no hold on a note that's clicked afterward.
  tab.click("C3")
  tab.key_up("a")
  expect held_notes(tab) == ["C3"]
  tab.press("escape")
  expect held_notes(tab).is_empty()
}

test "playing a drone's note by its letter leaves the drone as it was" {
  tab = open_page()
  tab.click("D3")
  tab.click("A3")
  tab.press("s")
  tab.key_down("h")
  tab.hide()
  tab.show()
  wait(100ms)
  expect held_notes(tab).sorted() == ["A3", "D3"]
}

test "a right click lets go of a letter's note, and leaves a kept one on its arm" {
  target = each(canvas, css(".controls h2", text: "Hold notes"))
  tab = open_page()
  tab.click("D3")
  drone = owners(tab).find("D3 147 Hz")
  tab.key_down("a")
  expect held_notes(tab).sorted() == ["C3", "D3"]
  tab.right_click(target)
  expect held_notes(tab) == ["D3"] and owners(tab).find("D3 147 Hz") == drone
}

test "a right click on any part of the page lets go of every letter's note" {
  set_time_limit(120s)
  tab = open_page()
  tab.click("D3")
  parts = [
    css("h1"), css(".advice"), "Flick arm 1", "Join arms 1 and 2", "E3", "Octave up", "Dusk",
    "Pinch", "Volume", "Pure", "Nudge D3", "Let D3 go",
  ]
  for part in parts {
    for letter in ["a", "g"] { tab.key_down(letter) }
    expect held_notes(tab).size == 3
    tab.right_click(part)
    expect held_notes(tab) == ["D3"]
    for letter in ["a", "g"] { tab.key_up(letter) }
  }
}

test "Shift and ; keep E4 on, and no letter does anything with Alt" {
  tab = open_page()
  for key in ["shift", ";"] { tab.key_down(key) }
  for key in ["shift", ";"] { tab.key_up(key) }
  expect rows(tab) == ["E4 0¢ 329.63"]
  tab.key_down("alt")
  for letter in ["c", "v", "x", "a"] {
    tab.key_down(letter)
    expect rows(tab) == ["E4 0¢ 329.63"] and tab.is_visible("Octave 3")
    tab.key_up(letter)
  }
}

test "an Escape that closes a tooltip lets go of nothing, and the next lets go of every note" {
  tab = open_page()
  tab.click("Dusk")
  tab.hover("Join arms 4 and 5")
  expect becomes_true(2s, () => tab.is_visible(role(:tooltip)))
  tab.press("escape")
  expect not tab.is_visible(role(:tooltip)) and held_notes(tab).size == 5
  tab.press("escape")
  expect held_notes(tab).is_empty()
}
