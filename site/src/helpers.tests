import test_tabs { BrowserTab, css, open_blank_tab, open_tab, wait }

pub const canvas = css("canvas")

// Most tests don't look at the canvas, and are much quicker if it's seldom painted.
pub fn open_page() -> BrowserTab {
  tab = open_tab("/")
  tab.set_frame_rate(2)
  wait(100ms)
  tab
}

pub fn open_phone(width: Int, height: Int) -> BrowserTab {
  tab = open_blank_tab()
  tab.add_touch_screen()
  tab.resize(width, height)
  tab.visit("/")
  tab.set_frame_rate(2)
  tab
}

// Opens the page, and waits for the ripples that the squid arrives with to die.
pub fn open_still_page() -> BrowserTab {
  tab = open_page()
  tab.type("Ripples last", "400")
  tab.hide()
  wait(35s)
  tab.show()
  tab.type("Ripples last", "1500")
  tab
}

// In the tests' window the canvas is 880 by 800, so the arms hang 92.6 apart about x = 440.
pub fn resting_x(index: Int) -> F64 { 440.0 + (F64(index) - 3.5) * 880.0 / 9.5 }

pub fn hint(tab: BrowserTab) -> Text { tab.texts(css(".hint p")).join("") }

// What each arm's card says, such as "D3 147 Hz", "next" or "free".
pub fn owners(tab: BrowserTab) -> List<Text> { tab.texts(css(".cards .owner")) }

// The notes on the cards, from the left.
pub fn held_notes(tab: BrowserTab) -> List<Text> {
  tab.texts(css(".cards .held .owner")).map(text => text.cut(' ').0)
}

// Each row of the list, as in "F3 6/5 0¢ 176.20".
pub fn rows(tab: BrowserTab) -> List<Text> { tab.texts(css(".held-list tbody tr")) }

// The note on each arm, or "" if it's free.
pub fn arms(tab: BrowserTab) -> List<Text> {
  owners(tab).map(text => if text.ends_with("Hz") { text.cut(' ').0 } else { "" })
}

// The heights of the wave on an arm's card.
pub fn drawn_wave(tab: BrowserTab, index: Int) -> List<F64> {
  points = tab.attribute(css(".cards li:nth-child({index + 1}) polyline"), "points") else ""
  points.words()
    .list()
    .map(point => -((point.cut(',').1 else "").to_float() else panic("not a point")))
}

// The arms whose cards show anything but a flat line.
pub fn rippling_arms(tab: BrowserTab) -> List<Int> {
  [0, 1, 2, 3, 4, 5, 6, 7].filter(index => drawn_wave(tab, index).any(height => height != 0.0))
}

pub fn has_knot_at(tab: BrowserTab, x: F64, y: F64) -> Bool {
  color = tab.color_at(canvas, x, y)
  color.a > 200 and color.r > 240 and color.g > 210
}

// Taps the left side of an arm, about halfway down.
pub fn tap_arm(tab: BrowserTab, index: Int) {
  tab.point_at(canvas, resting_x(index) - 20.0, 480.0)
  tab.pointer_down()
  tab.pointer_up()
}

pub fn sliders(tab: BrowserTab) -> List<Text> {
  [tab.value("Ripples last"), tab.value("Echo"), tab.value("Volume")]
}

// The scale, the root and concert A, as in "Equal, D, 440 Hz".
pub fn tuning_shown(tab: BrowserTab) -> Text {
  chosen = [css("[name=scale]:checked"), css("[name=root]:checked")].map(it => tab.name_of(it))
  (chosen + tab.texts(css(".concert-a"))).join(", ")
}

// Opens two pages with D3, F3 and a knot, and presses these buttons on just the first. Both squids
// have to go on rippling alike. It returns that page, and then the one that was left alone.
pub fn expect_no_ripple_disturbed(buttons: [Str]) -> (BrowserTab, BrowserTab) {
  (played, left_alone) = (open_tab("/"), open_tab("/", browser: "other"))
  for tab in [played, left_alone] {
    tab.set_frame_rate(2)
    for button in ["D3", "F3", "Join arms 4 and 5"] { tab.click(button) }
  }

  for button in buttons {
    played.click(button)
    wait(500ms)
  }

  expect rippling_arms(played).size == 8 and played.is_visible("Tug apart arms 4 and 5")
  for arm in 0..8 {
    expect drawn_wave(played, arm) == drawn_wave(left_alone, arm)
  }

  (played, left_alone)
}
