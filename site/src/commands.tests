import test_tabs
import ./helpers { open_season, text_of }

with test_tabs

test "the keys choose a brood, call it, skip and resume" {
  tab = open_season()
  tab.focus("Low terrace water")
  for key in ["e", "e", "3", "y", "e"] { tab.press(key) }
  expect text_of(tab, ".roll-call dt") == "Still in the egg 8 | Yard 4"
  expect tab.attribute("Red brood", "aria-pressed") == "true"
  tab.press("o")
  expect tab.attribute("Own brood", "aria-pressed") == "true"
  tab.press("p")
  expect tab.is_visible("Pause")
}
