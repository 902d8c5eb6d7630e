import test_tabs { css, wait }
import ../helpers { open_saved, open_season, text_of }
import ../rules/helpers as fixtures { harvested_farm, rich_hopper_year }

with test_tabs

test "time stands still while the guide is open" {
  tab = open_season()
  tab.click("4×")
  tab.click("How to play")
  wait(3500ms)
  expect tab.texts(css(".guide td")).chunks(6).map(cells => cells.join(" / ")) == [
    "hatchling / weed sprouts, hoppers / nothing / 2 cm / 2 / 1",
    "duckling / also leafy weeds / seedlings / 4 cm / 2 / 1",
    "youngster / also snails, rank weeds, grain / seedlings, young rice, green grain, ripe grain / 7 cm / 3 / 2",
    "grown duck / all of those / seedlings, young rice, green grain, ripe grain / 10 cm / 4 / 2",
  ]

  tab.click("Back to the farm")
  expect text_of(tab, ".date") == "Day 1 of 30"
  wait(3500ms)
  expect text_of(tab, ".date") == "Day 2 of 30"
}

test "the guide tells of the baskets" {
  tab = open_season()
  tab.click("How to play")
  expect tab.texts(css(".guide li"))[3]
    .contains("The basket on a terrace's card carries every brood")
}

test "a new farm is started only once that's been confirmed" {
  tab = open_saved(harvested_farm())
  tab.click("How to play")
  tab.click("Start a new farm")
  tab.click("Cancel")
  expect text_of(tab, ".date") == "Year 3"
  tab.click("Start a new farm")
  tab.click("Start over")
  tab.reload()
  expect text_of(tab, ".date") == "Year 1" and tab.is_visible("Start the season")
}

test "the guide follows the year's kind and what's been bought" {
  set_time_limit(120s)
  tab = open_saved(rich_hopper_year())
  tab.click("How to play")
  expect text_of(tab, ".guide .year-notice").starts_with("This is a hopper year. Hoppers come six")
  expect tab.texts(css(".guide li"))[1].ends_with("treads on less.")
  expect tab.texts(css(".guide li"))[2].ends_with("or to the yard.")

  tab.click("Back to the farm")
  tab.click("Buy a gate for the high terrace")
  for name in ["low", "middle"] { tab.click("Buy a net for the {name} terrace") }
  tab.click("How to play")
  expect tab.texts(css(".guide li"))[1]
    .ends_with("On the high terrace, a gate keeps the weather from changing the water.")
  expect tab.texts(css(".guide li"))[2].ends_with(
    "The grain on the middle and low terraces is safe under a net, so they can stay there."
  )
  expect tab.texts(css(".guide td")).chunks(6).list()[2][2]
    == "seedlings, young rice, unnetted green grain, unnetted ripe grain"
}
