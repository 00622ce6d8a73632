import test_tabs { BrowserTab, css, open_blank_tab }
import ./helpers { held_notes, open_page, owners, rows, sliders, tuning_shown }

with test_tabs

fn cards(tab: BrowserTab) -> List<Text> { tab.texts(css(".cards .held .owner")).sorted() }

test "the cards follow the scale, the root and concert A" {
  tab = open_page()
  expect tuning_shown(tab) == "Equal, D, 440 Hz"
  for note in ["D3", "F3"] { tab.click(note) }
  expect cards(tab) == ["D3 147 Hz", "F3 175 Hz"]
  tab.click("Pure")
  expect cards(tab) == ["D3 147 Hz", "F3 176 Hz"]
  tab.click("F")
  expect cards(tab) == ["D3 146 Hz", "F3 175 Hz"]
  tab.type("Concert A", "415")
  expect cards(tab) == ["D3 137 Hz", "F3 165 Hz"] and tuning_shown(tab) == "Pure, F, 415 Hz"
}

test "concert A steps by a hertz, and stops at each end" {
  tab = open_page()
  tab.type("Concert A", "416")
  for _ in 0..2 { tab.click("Lower concert A") }
  expect tuning_shown(tab) == "Equal, D, 415 Hz"
  tab.click("Raise concert A")
  expect tuning_shown(tab) == "Equal, D, 416 Hz" and tab.value("Concert A") == "416"
  tab.type("Concert A", "466")
  tab.click("Raise concert A")
  expect tuning_shown(tab) == "Equal, D, 466 Hz"
}

test "a chord sets the root to its lowest note, in any scale" {
  set_time_limit(120s)
  scale = each("Equal", "Pure", "Harmonic")
  tab = open_page()
  tab.click(scale)
  for (chord, root) in [("Start a drone", "D"), ("Dawn", "C"), ("Dusk", "D"), ("Fifths", "D")] {
    tab.click("G")
    tab.click(chord)
    expect tuning_shown(tab) == "{scale}, {root}, 440 Hz"
    tab.press(if root == "C" { "z" } else { "x" })
  }
}

test "sliders that were saved before there was a tuning still load, and both are then kept" {
  tab = open_blank_tab()
  tab.store(:local, "water", `{"linger":900,"echo":5,"volume":33}`)
  tab.visit("/")
  expect sliders(tab) == ["900", "5", "33"] and tuning_shown(tab) == "Equal, D, 440 Hz"
  for choice in ["Harmonic", "F♯", "A3"] { tab.click(choice) }
  tab.type("Concert A", "432")
  tab.type("Nudge A3", "9")
  tab.reload()
  expect sliders(tab) == ["900", "5", "33"] and tuning_shown(tab) == "Harmonic, F♯, 432 Hz"
  expect held_notes(tab).is_empty()
  tab.click("A3")
  expect tab.value("Nudge A3") == "0"
}

test "a saved tuning that's out of range is ignored" {
  tab = open_blank_tab()
  tab.store(:local, "tuning", each(`{"concert_a":9000}`, `{"root":12}`, `{"scale":"odd"}`))
  tab.visit("/")
  expect tuning_shown(tab) == "Equal, D, 440 Hz"
}

test "a browser that can't save can still be tuned" {
  tab = open_page()
  tab.set_storage_full(true)
  for choice in ["Pure", "Dawn"] { tab.click(choice) }
  expect tuning_shown(tab) == "Pure, C, 440 Hz" and owners(tab).has("E4 327 Hz")
}

test "the arrow keys tune, and a letter then plays its note and tunes nothing" {
  set_time_limit(120s)
  tab = open_page()
  for control in ["Equal", "D", "Concert A"] {
    tab.press_in(control, "right")
    for letter in ["a", "e", "h"] { tab.key_down(letter) }
    expect held_notes(tab).sorted() == ["A3", "C3", "D♯3"]
    for letter in ["a", "e", "h"] { tab.key_up(letter) }
  }

  expect tuning_shown(tab) == "Pure, D♯, 441 Hz"
}

test "a second tab shares the tuning but not the notes, so its chord retunes the first" {
  first = open_page()
  for button in ["Pure", "Dusk"] { first.click(button) }
  expect rows(first)[1] == "F3 6/5 0¢ 176.20"
  second = open_page()
  expect held_notes(second).is_empty()
  second.click("Dawn")
  expect rows(first).map(row => row.cut(' ').0) == ["D3", "F3", "A3", "C4", "E4"]
  expect rows(first)[1] == "F3 4/3 0¢ 174.42"
}
