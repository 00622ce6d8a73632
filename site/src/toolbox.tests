import test_tabs { css }
import ./helpers { open_page }

with test_tabs

const chosen_tool = css(".tools [aria-pressed=true]")

test "each tool is chosen by its button or its number, and says how it's used" {
  tab = open_page()
  expect tab.name_of(chosen_tool) == "Flick"
  for number, label in ["Flick", "Stroke", "Pinch", "Stiffen"] {
    tab.press("{number + 1}")
    expect tab.name_of(chosen_tool) == label
  }

  tab.click("Stroke")
  expect tab.name_of(chosen_tool) == "Stroke" and tab.has_text(css(".advice"), "Slide along an arm")
}
