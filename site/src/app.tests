import test_tabs { css, wait }
import ./helpers { open_farm, open_saved, open_season, saved_farm, skip_days, text_of }
import ./rules/helpers as fixtures { harvested_farm, rich_hopper_year }

with test_tabs

test "the sky is painted" {
  tab = open_farm()
  wait(1s)
  sky = tab.color_at(css("#hillside"), 5.0, 5.0)
  expect sky.b > sky.g > sky.r
}

test "a whole year can be played, from the plan to the next one" {
  set_time_limit(120s)
  tab = open_season()
  tab.click("Whole flock")
  skip_days(tab, 30)
  expect text_of(tab, ".total") == "Day 30: 12 of 12"
  tab.click("To the harvest")
  expect text_of(tab, ".advice").starts_with("Raids on the grain")
  tab.click("Keep Mochi")
  tab.click("Keep Yuzu")
  tab.click("On to year 2")
  tab.click("Start the season")
  expect text_of(tab, ".date") == "Day 1 of 30" and tab.is_visible("Pause")
  expect tab.attribute("Own brood", "aria-pressed") == "true"
}

test "the first year in README.md goes as it says" {
  set_time_limit(120s)
  tab = open_season()
  skip_days(tab, 2)
  expect tab.is_visible("The red brood has hatched!")
  expect text_of(tab, ".roll-call dt") == "Still in the egg 8 | Low terrace 4"
  for (skips, day, terrace) in [(15, 17, "low"), (3, 20, "middle"), (3, 23, "high")] {
    skip_days(tab, skips)
    expect text_of(tab, ".date") == "Day {day} of 30"
    expect text_of(tab, "#terrace-{terrace} .note")
      == "The grain comes tomorrow. Move the large ducks."
    tab.click("Carry the ducks off the {terrace} terrace")
  }

  skip_days(tab, 7)
  for button in ["To the harvest", "Keep Mochi", "Keep Yuzu", "On to year 2"] { tab.click(button) }
  expect text_of(tab, ".date") == "Year 2" and 50 <= saved_farm(tab).harvests()[0] <= 85
}

test "each part of the year fits a phone" {
  tab = open_saved(harvested_farm())
  tab.resize(360, 740)
  expect not tab.overflows_horizontally(css("html"))
  tab.click("Keep Miso")
  tab.click("Keep Soba")
  tab.click("On to year 4")
  expect not tab.overflows_horizontally(css("html"))
  tab.click("Start the season")
  skip_days(tab, 2)
  expect not tab.overflows_horizontally(css("html"))
}

test "at any width from a phone's up, the harvest's tables show all of their columns" {
  set_time_limit(120s)
  tab = open_saved(harvested_farm())
  var too_wide = List<(Int, Text)>()
  for width in [360, 390, 599, 600, 899, 900, 1024, 1099, 1100, 1280, 1920] {
    tab.resize(width, 700)
    for name in ["crops", "breeders"] {
      (sheet, table) = (tab.bounding_box(css(".{name}")), tab.bounding_box(css(".{name} table")))
      if table.x + table.width > sheet.x + sheet.width - 8.0 { too_wide.push((width, name)) }
    }
  }

  expect too_wide == []
}

test "clicking about at random breaks nothing" {
  set_time_limit(120s)
  tab = open_season()
  skip_days(tab, 3)
  tab.run_random_steps(40)
  expect tab.count(css("#hillside")) == 1
}

test "clicking about at random with rice to spend breaks nothing, and loses none" {
  set_time_limit(120s)
  tab = open_saved(rich_hopper_year())
  tab.click("Buy a gate for the low terrace")
  tab.run_random_steps(40)
  farm = saved_farm(tab)
  expect farm.granary.rice() + farm.fittings().cost() == 210
}
