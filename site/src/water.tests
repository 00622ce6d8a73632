import test_tabs { open_blank_tab, wait }
import ./helpers { open_page, rippling_arms, sliders }

with test_tabs

test "each slider is kept after a reload" {
  tab = open_page()
  tab.type("Ripples last", "900")
  tab.type("Echo", "5")
  tab.type("Volume", "33")
  tab.reload()
  expect sliders(tab) == ["900", "5", "33"]
}

test "a saved setting that would let ripples grow is ignored" {
  tab = open_blank_tab()
  tab.store(:local, "water", `{"linger":-5,"echo":0,"volume":0}`)
  tab.visit("/")
  expect sliders(tab) == ["2400", "40", "70"]
}

test "ripples last as long as the slider says" {
  set_time_limit(120s)
  (linger, still_rippling) = each(("400", 0), ("4000", 8))
  tab = open_page()
  tab.type("Ripples last", linger)
  wait(30s)
  expect rippling_arms(tab).size == still_rippling
}
