import test_tabs { css, wait }
import ./helpers { open_farm, open_season, skip_days, text_of }

with test_tabs

test "a save that can't be read gives a new farm" {
  tab = open_season()
  tab.store(:local, "ducklings-farm", `{"seed": 1, "season": {"day": 99}}`)
  tab.reload()
  expect tab.is_visible("Start the season")
}

test "a second tab takes over the game, and the first follows it" {
  first = open_season()
  first.click("Resume")
  second = open_farm()
  skip_days(second, 3)
  wait(1s)
  expect text_of(first, ".date") == "Day 3 of 30" and first.is_visible("Resume")
  expect text_of(second, ".date") == "Day 3 of 30"
}

test "a hatching is announced once, and not again after a reload" {
  tab = open_season()
  skip_days(tab, 2)
  expect tab.is_visible("The red brood has hatched!") and tab.count(css(".toast")) == 1
  tab.reload()
  skip_days(tab, 1)
  expect tab.count(css(".toast")) == 0
}
