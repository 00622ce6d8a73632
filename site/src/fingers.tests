import random
import test_tabs { BrowserTab, css, open_tab, wait }
import ./helpers { canvas, held_notes, open_phone, rows, sliders, tuning_shown }

with test_tabs

// Puts a finger on the lower part of a control, where no black key covers a white one.
fn touch(tab: BrowserTab, control: Str, finger: Int) {
  box = tab.bounding_box(control)
  tab.finger_down(control, box.width / 2.0, box.height * 0.7, finger: finger)
}

fn tap_together(tab: BrowserTab, controls: [Str]) {
  for order, control in controls { touch(tab, control, order + 2) }
  for order in 0..controls.size { tab.finger_up(finger: order + 2) }
  wait(1s)
}

fn swipe(tab: BrowserTab, control: Str, from: F64, drift: F64, down: F64) {
  box = tab.bounding_box(control)
  (x, y) = (box.width * from, box.height * 0.6)
  tab.finger_down(control, x, y)
  tab.finger_move(control, x + drift, y + down)
}

fn top_of_page(tab: BrowserTab) -> F64 { tab.bounding_box(css("main")).y }

test "keys that are tapped together each go on or off, and a swipe from one presses nothing" {
  set_time_limit(120s)
  tab = open_phone(390, 844)
  tap_together(tab, ["C3", "E3", "G3"])
  expect held_notes(tab).sorted() == ["C3", "E3", "G3"]
  tap_together(tab, ["C3", "G3"])
  expect held_notes(tab) == ["E3"]
  for control in ["C3", "Dawn"] {
    before = top_of_page(tab)
    swipe(tab, control, 0.5, 0.0, -100.0)
    tab.finger_up()
    wait(1s)
    expect top_of_page(tab) < before - 50.0 and held_notes(tab) == ["E3"]
  }
}

test "one finger changes the notes while another keeps its pinch" {
  set_time_limit(120s)
  tab = open_phone(390, 844)
  for control in ["C3", "Pinch"] { tab.tap(control) }
  tab.scroll_by("Pinch", 0.0, -5000.0)
  wait(1s)
  tab.finger_down(canvas, 174.0, 320.0)
  steps: List<(Text, Text)> = [("G3", "C3 G3"), ("Drone up", "C4 G4"), ("Dusk", "A3 C4 D3 E4 F3")]
  for (control, notes) in steps {
    tap_together(tab, [control])
    expect held_notes(tab).sorted().join(" ") == notes
  }

  // It still has arm 4, so it can lead that to arm 5.
  expect tab.is_visible("Join arms 4 and 5")
  tab.finger_move(canvas, 225.0, 320.0)
  wait(1s)
  expect tab.is_visible("Tug apart arms 4 and 5")
}

test "beside another finger, one that slides off a key or is interrupted presses nothing" {
  set_time_limit(120s)
  tab = open_phone(390, 844)
  tab.finger_down(canvas, 10.0, 10.0, finger: 9)
  swipe(tab, "C3", 0.5, 0.0, -40.0)
  tab.finger_move("C3", 15.0, 70.0)
  tab.finger_up()

  // A finger that only slips does.
  swipe(tab, "E3", 0.5, 5.0, 8.0)
  tab.finger_up()
  touch(tab, "G3", 1)
  tab.cancel_touch()
  wait(1s)
  expect held_notes(tab) == ["E3"]
}

// Within each of these, no control renames another, so a mouse can find the same ones by name.
const controls_for_notes: List<Text> = [
  "C3", "D3", "F♯3", "A3", "Fifths", "Dusk", "Let go", "Drone down", "Drone up", "Start a drone",
  "Stroke", "Pinch", "Pure", "G",
]

const controls_for_the_rest: List<Text> = [
  "Octave down", "Octave up", "Harmonic", "Equal", "F", "Lower concert A", "Raise concert A",
  "Nudge F3 up", "Nudge F3 down", "Nudge F3 back to 0", "Nudge A3 up", "Let D3 go", "Let A3 go",
  "Let lanternfish brush the arms",
]

fn can_press(tab: BrowserTab, control: Str) -> Bool {
  tab.count(control) == 1 and tab.is_enabled(control)
}

fn choices_shown(tab: BrowserTab) -> List<Text> {
  tool = tab.name_of(css(".tools [aria-pressed=true]"))
  has_fish = tab.is_checked("Let lanternfish brush the arms")
  rows(tab) + tab.texts(css(".octave")) + [tool, tuning_shown(tab), "{has_fish}"]
}

test "fingers that overlap do what a mouse's clicks do, in the order in which they lift" {
  set_time_limit(180s)
  (controls, seed) = (each(controls_for_notes, controls_for_the_rest), each(1, 2))
  var draw = random.new(seed), pressed = List<List<Text>>(), shown = List<List<Text>>()

  // This window shows every control at once.
  tab = open_phone(1000, 1600)
  tab.tap("Dusk")
  for _ in 0..8 {
    var aims = List.filled_by(3, _ => controls[draw.below(controls.size)]), fingers = [0, 1, 2]
    aims.retain(control => can_press(tab, control))
    rests_on = [canvas, css("h1"), css("h2", text: "Tuning")][draw.below(3)]
    tab.finger_down(rests_on, 10.0, 10.0, finger: 9)
    for finger, control in aims { touch(tab, control, finger + 1) }
    draw.shuffle(edit fingers)
    lifted = fingers.filter(finger => finger < aims.size)
    for finger in lifted { tab.finger_up(finger: finger + 1) }
    tab.finger_up(finger: 9)
    wait(1s)
    pressed.push(lifted.map(finger => aims[finger]))
    shown.push(choices_shown(tab))
  }

  tab.close()
  twin = open_tab("/", browser: "twin")
  twin.set_frame_rate(2)
  twin.click("Dusk")
  for round, clicks in pressed {
    for control in clicks {
      if can_press(twin, control) { twin.click(control) }
      wait(600ms)
    }

    expect shown[round] == choices_shown(twin)
  }
}

// Scrolls a slider to the middle of the window, so that a swipe has room to go either way.
fn bring_to_middle(tab: BrowserTab, slider: Str) {
  tab.focus(slider)
  tab.scroll_by(slider, 0.0, tab.bounding_box(slider).y - 420.0)
  wait(1s)
}

fn open_dusk_on_phone() -> BrowserTab {
  tab = open_phone(390, 844)
  tab.tap("Dusk")
  wait(1s)
  tab
}

test "a swipe that starts on a slider scrolls the page, and leaves the slider as it was" {
  set_time_limit(180s)
  tab = open_dusk_on_phone()
  for slider in ["Nudge F3", "Concert A", "Volume", "Echo", "Ripples last"] {
    for (from, drift) in [(0.97, 0.0), (0.03, 0.0), (0.97, -20.0), (0.03, 20.0)] {
      bring_to_middle(tab, slider)
      (top, amount) = (top_of_page(tab), tab.value(slider))
      swipe(tab, slider, from, drift, 200.0)
      tab.finger_up()
      expect top_of_page(tab) > top + 100.0 and tab.value(slider) == amount
    }
  }

  expect rows(tab)[1] == "F3 0¢ 174.61"
  tab.reload()
  expect sliders(tab) == ["2400", "40", "70"] and tuning_shown(tab) == "Equal, D, 440 Hz"
}

test "a finger's tap or sideways drag sets a slider, and so do a mouse and the arrow keys" {
  set_time_limit(120s)
  tab = open_dusk_on_phone()
  swipe(tab, "Nudge F3", 0.5, tab.bounding_box("Nudge F3").width / 2.0, 0.0)
  expect rows(tab)[1] == "F3 +50¢ 179.73"
  tab.finger_up()
  tab.tap("Nudge F3 back to 0")
  expect tab.value("Nudge F3") == "0"

  swipe(tab, "Concert A", 0.99, 0.0, 0.0)
  tab.finger_up()
  expect tuning_shown(tab) == "Equal, D, 466 Hz"
  tab.press_in("Concert A", "left")
  expect tuning_shown(tab) == "Equal, D, 465 Hz"
  tab.point_at("Concert A", 1.0, 12.0)
  tab.pointer_down()
  expect tuning_shown(tab) == "Equal, D, 415 Hz"
}

fn shown_and_saved(tab: BrowserTab) -> List<Text> {
  saved = ["water", "tuning"].map(key => tab.stored(:local, key) else "")
  choices_shown(tab) + sliders(tab) + [tab.value("Concert A"), tab.value("Nudge F3")] + saved
}

test "a finger that scrolls changes nothing at any moment, whichever control it starts on" {
  set_time_limit(180s)
  (kind, seed) = each(("[type=range]", 1), ("button, [type=radio], [type=checkbox]", 2))
  var draw = random.new(seed)
  tab = open_dusk_on_phone()
  before = shown_and_saved(tab)
  for _ in 0..12 {
    tab.hover("Pure")
    boxes = tab.bounding_boxes(css(".controls :is({kind})"))
    (box, top) = (boxes[draw.below(boxes.size)], top_of_page(tab))
    (x, y) = (box.x + box.width * draw.float(), box.y - top + box.height * draw.float())
    tab.scroll_by("Pure", 0.0, box.y - 420.0)
    wait(1s)

    length = (30.0 + 170.0 * draw.float()) * if draw.below(2) == 0 { 1.0 } else { -1.0 }
    end = (x + length * (draw.float() - 0.5) * 1.6).clamp(1.0, 389.0)
    tab.finger_down(css("main"), x, y)
    expect shown_and_saved(tab) == before
    tab.finger_move(css("main"), end, y + length)
    expect shown_and_saved(tab) == before
    tab.finger_up()
    expect shown_and_saved(tab) == before
  }
}

fn amount_of(tab: BrowserTab, slider: Str) -> Int {
  tab.value(slider).to_int() else panic("a slider has a number")
}

test "a drag keeps its slider's value when it turns down, or is interrupted, and doesn't scroll" {
  set_time_limit(120s)
  is_interrupted = each(false, true)
  tab = open_phone(390, 844)
  bring_to_middle(tab, "Volume")
  (top, thumb) = (top_of_page(tab), tab.bounding_box("Volume").width * 0.69)
  tab.finger_down("Volume", thumb, 12.0)
  expect amount_of(tab, "Volume") == 70
  tab.finger_move("Volume", thumb - 60.0, 12.0)
  dragged_to = amount_of(tab, "Volume")
  expect dragged_to < 55
  tab.finger_move("Volume", thumb - 60.0, 162.0)
  if is_interrupted { tab.cancel_touch() } else { tab.finger_up() }
  wait(1s)
  expect amount_of(tab, "Volume") == dragged_to and top_of_page(tab) == top
}
