import test_tabs { css, wait }
import ./helpers { open_farm, open_season, skip_days, text_of }

with test_tabs

test "the sky is painted" {
  tab = open_farm()
  wait(1s)
  sky = tab.color_at(css("#hillside"), 5.0, 5.0)
  expect sky.b > sky.g > sky.r
}

test "a whole year can be played, from the plan to the next one" {
  set_time_limit(120s)
  tab = open_season()
  skip_days(tab, 30)
  expect text_of(tab, ".total") == "Day 30: 12 of 12"
  tab.click("To the harvest")
  expect text_of(tab, ".advice").starts_with("The ducks ate")
  tab.click("Keep Mochi")
  tab.click("Keep Yuzu")
  tab.click("On to year 2")
  tab.click("Start the season")
  expect text_of(tab, ".date") == "Day 1 of 30" and tab.is_visible("Pause")
}
