import test_tabs { BrowserTab, css, open_tab, wait }

with test_tabs

const canvas = css("canvas")

// In the tests' window the canvas is 880 by 800, so the arms hang 92.6 apart about x = 440.
fn resting_x(index: Int) -> F64 { 440.0 + (F64(index) - 3.5) * 880.0 / 9.5 }

fn is_painted(tab: BrowserTab, x: F64, y: F64) -> Bool { tab.color_at(canvas, x, y).a > 150 }

fn hangs_straight(tab: BrowserTab, index: Int) -> Bool {
  [320.0, 410.0, 500.0, 590.0, 680.0].all(y => is_painted(tab, resting_x(index), y))
}

test "the squid arrives rippling, and left alone its arms come to hang straight" {
  tab = open_tab("/")
  tab.set_frame_rate(1)
  wait(2s)
  expect not hangs_straight(tab, 3)
  wait(90s)
  for index in 0..8 { expect hangs_straight(tab, index) }
}
