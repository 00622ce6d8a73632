// The lanternfish on the page.
import test_tabs { wait }
import ./helpers { open_still_page, rippling_arms }

with test_tabs

test "lanternfish keep the arms rippling for as long as they're welcome" {
  set_time_limit(120s)
  tab = open_still_page()
  tab.type("Ripples last", "400")
  tab.click("Let lanternfish brush the arms")
  wait(45s)
  expect rippling_arms(tab).size == 8
  tab.click("Let lanternfish brush the arms")
  wait(45s)
  expect rippling_arms(tab).is_empty()
}

test "a lanternfish flicks whichever tool is chosen, and parts no knot" {
  set_time_limit(120s)
  tab = open_still_page()
  for control in ["Stiffen", "Join arms 4 and 5"] { tab.click(control) }
  expect rippling_arms(tab).is_empty()
  tab.click("Let lanternfish brush the arms")
  wait(12s)
  expect rippling_arms(tab).size == 8 and tab.is_visible("Tug apart arms 4 and 5")
}
