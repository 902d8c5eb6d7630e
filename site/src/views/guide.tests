import test_tabs { css, wait }
import ../helpers { harvested_farm, open_saved, open_season, text_of }

with test_tabs

test "time stands still while the guide is open" {
  tab = open_season()
  tab.click("4×")
  tab.click("How to play")
  wait(3500ms)
  expect tab.texts(css(".guide td")).chunks(6).map(cells => cells.join(" / ")) == [
    "hatchling / weed sprouts, hoppers / nothing / 2 cm / 2 / 1",
    "duckling / also leafy weeds / seedlings / 4 cm / 2 / 1",
    "youngster / also snails, rank weeds, grain / seedlings, young rice, green grain, ripe grain / 7 cm / 3 / 2",
    "grown duck / all of those / seedlings, young rice, green grain, ripe grain / 10 cm / 4 / 2",
  ]

  tab.click("Back to the farm")
  expect text_of(tab, ".date") == "Day 1 of 30"
  wait(3500ms)
  expect text_of(tab, ".date") == "Day 2 of 30"
}

test "a new farm is started only once that's been confirmed" {
  tab = open_saved(harvested_farm())
  tab.click("How to play")
  tab.click("Start a new farm")
  tab.click("Cancel")
  expect text_of(tab, ".date") == "Year 3"
  tab.click("Start a new farm")
  tab.click("Start over")
  tab.reload()
  expect text_of(tab, ".date") == "Year 1" and tab.is_visible("Start the season")
}
