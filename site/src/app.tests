import test_tabs { css, open_blank_tab, wait }
import ./helpers { canvas, held_notes, open_page, open_still_page, rippling_arms }

with test_tabs

test "the arms, the piano and the hint fit the window together" {
  set_time_limit(120s)
  (width, height) = each((360, 740), (820, 1180), (844, 390), (1024, 768), (1920, 1080))
  tab = open_page()
  tab.resize(width, height)
  expect not tab.overflows_horizontally(css("html"))
  for part in [canvas, css(".piano"), "Start a drone"] {
    box = tab.bounding_box(part)
    expect box.y + box.height <= F64(height) and box.x + box.width <= F64(width)
  }
}

test "each card is below the arm that a tap there flicks" {
  set_time_limit(120s)
  (width, height) = each((360, 740), (1920, 900))
  tab = open_still_page()
  tab.resize(width, height)
  wait(1s)
  stage = tab.bounding_box(canvas)
  for (label, across) in [("Flick arm 2", 0.05), ("Flick arm 7", 0.95)] {
    card = tab.bounding_box(label)
    tab.finger_down(canvas, card.x + card.width * across - stage.x, stage.height * 0.55)
    tab.finger_up()
  }

  expect rippling_arms(tab) == [1, 6]
}

test "a phone can be played by touch alone" {
  tab = open_blank_tab()
  tab.add_touch_screen()
  tab.resize(390, 800)
  tab.visit("/")
  tab.set_frame_rate(2)
  for note in ["D3", "F♯3"] { tab.tap(note) }
  expect held_notes(tab).sorted() == ["D3", "F♯3"] and tab.texts(css("kbd")).is_empty()
}

test "random clicks and keys break nothing" {
  set_time_limit(180s)
  open_page().run_random_steps(60)
}
