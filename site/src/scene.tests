import test_tabs { BrowserTab, wait }
import ./helpers { canvas, open_page, open_still_page, resting_x, rippling_arms }

with test_tabs

fn is_painted(tab: BrowserTab, x: F64, y: F64) -> Bool { tab.color_at(canvas, x, y).a > 150 }

fn is_painted_near(tab: BrowserTab, x: F64, y: F64) -> Bool {
  [-2.0, -1.0, 0.0, 1.0, 2.0].any(aside => is_painted(tab, x + aside, y))
}

// Frost sticks out from arm 3 at each of its weights, which are about nine pixels apart.
fn has_frost(tab: BrowserTab, y: Int) -> Bool {
  List.filled_by(10, down => F64(y + down)).any(row => is_painted(tab, resting_x(3) + 6.0, row))
}

fn hangs_straight(tab: BrowserTab, index: Int) -> Bool {
  [320.0, 410.0, 500.0, 590.0, 680.0].all(y => is_painted(tab, resting_x(index), y))
}

test "the squid arrives rippling, and left alone its arms come to hang straight" {
  set_time_limit(120s)
  tab = open_page()
  wait(2s)
  expect not hangs_straight(tab, 3) and rippling_arms(tab).size == 8
  tab.set_frame_rate(1)
  wait(120s)
  for index in 0..8 { expect hangs_straight(tab, index) }
  expect rippling_arms(tab).is_empty()
}

test "ripples die down in a hidden tab too" {
  set_time_limit(120s)
  expect rippling_arms(open_still_page()).is_empty()
}

test "the arm that has a note takes its color" {
  set_time_limit(120s)
  tab = open_still_page()
  tab.click("D3")
  wait(1s)
  (lit, unlit) =
    (tab.color_at(canvas, resting_x(0), 400.0), tab.color_at(canvas, resting_x(1), 400.0))

  // D is sea green, and a free arm is pink.
  expect lit.g > lit.r + 80 and unlit.r > unlit.g

  // So is the D that it's moved to.
  tab.click("Drone up")
  wait(1s)
  expect helpers.held_notes(tab) == ["D4"]
  moved = tab.color_at(canvas, resting_x(0), 400.0)
  expect moved.g > moved.r + 80
}

test "a pinched arm is drawn under the hand, and springs back when the window is left" {
  set_time_limit(120s)
  tab = open_still_page()
  tab.click("Pinch")
  tab.point_at(canvas, resting_x(3), 380.0)
  tab.pointer_down()
  tab.point_at(canvas, resting_x(3) + 24.0, 380.0)
  wait(30s)
  expect is_painted_near(tab, resting_x(3) + 24.0, 380.0)
  expect is_painted_near(tab, resting_x(3) + 12.0, 319.0)

  tab.type("Ripples last", "400")
  tab.hide()
  wait(35s)
  tab.show()
  wait(1s)
  expect hangs_straight(tab, 3)
}

test "frost shows where an arm was stiffened, until that wears off" {
  set_time_limit(120s)
  tab = open_still_page()
  tab.click("Stiffen")
  helpers.tap_arm(tab, 3)
  tab.hover("Stiffen")
  wait(1s)
  expect has_frost(tab, 480) and not has_frost(tab, 650)
  wait(25s)
  expect not has_frost(tab, 480)
}
