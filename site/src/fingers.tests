import test_tabs { BrowserTab, css, wait }
import ./helpers { canvas, held_notes, open_phone }

with test_tabs

// Puts a finger on the lower part of a control, where no black key covers a white one.
fn touch(tab: BrowserTab, control: Str, finger: Int) {
  box = tab.bounding_box(control)
  tab.finger_down(control, box.width / 2.0, box.height * 0.7, finger: finger)
}

fn tap_together(tab: BrowserTab, controls: [Str]) {
  for order, control in controls { touch(tab, control, order + 2) }
  for order in 0..controls.size { tab.finger_up(finger: order + 2) }
  wait(1s)
}

fn swipe(tab: BrowserTab, control: Str, from: F64, drift: F64, down: F64) {
  box = tab.bounding_box(control)
  (x, y) = (box.width * from, box.height * 0.6)
  tab.finger_down(control, x, y)
  tab.finger_move(control, x + drift, y + down)
}

fn top_of_page(tab: BrowserTab) -> F64 { tab.bounding_box(css("main")).y }

test "keys that are tapped together each go on or off, and a swipe from one presses nothing" {
  set_time_limit(120s)
  tab = open_phone(390, 844)
  tap_together(tab, ["C3", "E3", "G3"])
  expect held_notes(tab).sorted() == ["C3", "E3", "G3"]
  tap_together(tab, ["C3", "G3"])
  expect held_notes(tab) == ["E3"]
  for control in ["C3", "Dawn"] {
    before = top_of_page(tab)
    swipe(tab, control, 0.5, 0.0, -100.0)
    tab.finger_up()
    wait(1s)
    expect top_of_page(tab) < before - 50.0 and held_notes(tab) == ["E3"]
  }
}

test "one finger changes the notes while another keeps its pinch" {
  set_time_limit(120s)
  tab = open_phone(390, 844)
  for control in ["C3", "Pinch"] { tab.tap(control) }
  tab.scroll_by("Pinch", 0.0, -5000.0)
  wait(1s)
  tab.finger_down(canvas, 174.0, 320.0)
  steps: List<(Text, Text)> = [("G3", "C3 G3"), ("Drone up", "C4 G4"), ("Dusk", "A3 C4 D3 E4 F3")]
  for (control, notes) in steps {
    tap_together(tab, [control])
    expect held_notes(tab).sorted().join(" ") == notes
  }

  // It still has arm 4, so it can lead that to arm 5.
  expect tab.is_visible("Join arms 4 and 5")
  tab.finger_move(canvas, 225.0, 320.0)
  wait(1s)
  expect tab.is_visible("Tug apart arms 4 and 5")
}
