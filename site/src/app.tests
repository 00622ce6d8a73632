import test_tabs { BrowserTab, css, wait }
import ./helpers { canvas, held_notes, open_page, open_phone, open_still_page, rippling_arms, rows }

with test_tabs

// Turns eight notes on or off. Some have the longest names and ratios.
fn toggle_eight_notes(tab: BrowserTab) {
  for letter in ["a", "w", "s", "e", "f", "y", "j", "p"] { tab.press("shift+{letter}") }
}

fn scroll_to_end(tab: BrowserTab) {
  tab.scroll_by("Pure", 0.0, 5000.0)
  wait(1s)
}

test "the arms, the piano and the hint fit the window together" {
  set_time_limit(120s)
  (width, height) = each((360, 740), (820, 1180), (844, 390), (1024, 768), (1920, 1080))
  tab = open_page()
  tab.resize(width, height)
  expect not tab.overflows_horizontally(css("html"))
  for part in [canvas, css(".piano"), "Start a drone"] {
    box = tab.bounding_box(part)
    expect box.y + box.height <= F64(height) and box.x + box.width <= F64(width)
  }
}

test "each card is below the arm that a tap there flicks" {
  set_time_limit(120s)
  (width, height) = each((360, 740), (1920, 900))
  tab = open_still_page()
  tab.resize(width, height)
  wait(1s)
  stage = tab.bounding_box(canvas)
  for (label, across) in [("Flick arm 2", 0.05), ("Flick arm 7", 0.95)] {
    card = tab.bounding_box(label)
    tab.finger_down(canvas, card.x + card.width * across - stage.x, stage.height * 0.55)
    tab.finger_up()
  }

  expect rippling_arms(tab) == [1, 6]
}

test "a phone can be played by touch alone" {
  tab = open_phone(390, 800)
  for note in ["D3", "F♯3"] { tab.tap(note) }
  expect held_notes(tab).sorted() == ["D3", "F♯3"] and tab.texts(css("kbd")).is_empty()
}

test "a finger moves the drone on a phone, and neither button is cut off" {
  set_time_limit(120s)
  (width, height) = each((320, 640), (667, 375))
  tab = open_phone(width, height)
  tab.tap("D3")
  for (button, note) in [("Drone up", "D4"), ("Drone down", "D3")] {
    tab.tap(button)
    wait(1s)
    expect held_notes(tab) == [note] and not tab.overflows_horizontally(button)
  }

  for part in ["html", ".moves"] { expect not tab.overflows_horizontally(css(part)) }
}

test "on a desktop, the squid stays in view from the tuning to the last held note" {
  set_time_limit(120s)
  (width, height) = each((1280, 720), (900, 600), (960, 1080), (700, 800))
  tab = open_page()
  tab.resize(width, height)
  toggle_eight_notes(tab)
  for control in ["Harmonic", "Nudge D♯4 up"] {
    tab.click(control)
    squid = tab.bounding_box(canvas)
    expect squid.y >= -0.5 and squid.y + squid.height <= F64(height) + 0.5
  }
}

test "a phone can be tuned by touch alone, and nothing is cut off" {
  set_time_limit(120s)
  (width, height) = each((320, 640), (390, 800), (667, 375))
  tab = open_phone(width, height)
  toggle_eight_notes(tab)
  for control in ["Harmonic", "D♯", "Raise concert A", "Nudge D♯4 up", "Let C3 go"] {
    tab.tap(control)
    wait(1s)
  }

  tab.finger_down("Nudge D3", 40.0, 12.0)
  tab.finger_move("Nudge D3", -10.0, 12.0)
  tab.finger_up()
  expect rows(tab)[1] == "D3 15/8 −50¢ 142.01" and rows(tab)[6] == "D♯4 1/1 +1¢ 312.01"

  tab.press("shift+a")
  for part in ["html", ".setting", ".choices label", ".held-list", ".held-list td", ".cents"] {
    expect not tab.overflows_horizontally(css(part))
  }

  (list, table) = (tab.bounding_box(css(".held-list")), tab.bounding_box(css("table")))
  expect held_notes(tab).size == 8 and table.y + table.height <= list.y + list.height
}

test "notes that come and go shift neither the piano nor the tools, however far it's scrolled" {
  set_time_limit(120s)
  (width, height) = each((1280, 1000), (960, 1080), (390, 1200))
  tab = open_page()
  tab.resize(width, height)
  for is_scrolled in [false, true] {
    if is_scrolled { scroll_to_end(tab) }
    before = tab.bounding_boxes(css(".piano, .tools"))
    toggle_eight_notes(tab)
    expect held_notes(tab).size == 8 and tab.bounding_boxes(css(".piano, .tools")) == before
    if is_scrolled { scroll_to_end(tab) }
    before_release = tab.bounding_boxes(css(".piano, .tools"))
    toggle_eight_notes(tab)
    wait(1s)
    expect tab.bounding_boxes(css(".piano, .tools")) == before_release
  }
}

test "nor does letting go of a note whose row has the focus, and has been scrolled out of sight" {
  set_time_limit(120s)
  (width, height) = each((1280, 720), (960, 1080))
  tab = open_page()
  tab.resize(width, height)
  tab.key_down("h")
  tab.click("Nudge A3 up")
  tab.scroll_by("Nudge A3 up", 0.0, -5000.0)
  wait(1s)
  before = tab.bounding_box(css(".piano"))
  tab.key_up("h")
  wait(1s)
  expect before.y > 0.0 and tab.bounding_box(css(".piano")) == before and held_notes(tab).is_empty()
}

test "random clicks and keys break nothing" {
  set_time_limit(180s)
  open_page().run_random_steps(60)
}
