import test_tabs { css, wait }
import ../helpers { open_farm, open_saved, open_season, skip_days, start_paused, text_of }
import ../rules/helpers as fixtures { complete_farm, farm_at, harvested_farm }
import ../rules/season { dusk }

with test_tabs

test "a day takes about eleven seconds, and none pass while the game is paused" {
  tab = open_farm()
  tab.click("Start the season")
  wait(10s)
  expect text_of(tab, ".date") == "Day 1 of 30"
  tab.click("Pause")
  wait(3s)
  expect text_of(tab, ".date") == "Day 1 of 30"
  tab.click("Resume")
  wait(2s)
  expect text_of(tab, ".date") == "Day 2 of 30"
}

test "at four times the speed, two days pass in six seconds" {
  tab = open_season()
  tab.click("4×")
  wait(6500ms)
  expect text_of(tab, ".date") == "Day 3 of 30"
}

test "skipping goes to this evening, and then to each one after it" {
  tab = open_season()
  skip_days(tab, 1)
  expect text_of(tab, ".date") == "Day 1 of 30"
  skip_days(tab, 2)
  expect text_of(tab, ".date") == "Day 3 of 30"
}

test "sound that's turned off stays off" {
  tab = open_farm()
  expect tab.attribute("Sound", "aria-pressed") == "true"
  tab.click("Sound")
  tab.reload()
  expect tab.attribute("Sound", "aria-pressed") == "false"
}

test "sound that's turned off stays off on a new farm" {
  set_time_limit(120s)
  tab = open_saved(harvested_farm())
  for button in ["Sound", "How to play", "Start a new farm", "Start over"] { tab.click(button) }
  tab.reload()
  expect text_of(tab, ".date") == "Year 1" and tab.attribute("Sound", "aria-pressed") == "false"
}

test "the forecast has a tomorrow on day 29, and none on day 30" {
  set_time_limit(120s)
  tab = open_saved(farm_at(29, dusk))
  for (date, days) in [("Day 29 of 30", "Today, Tomorrow"), ("Day 30 of 30", "Today")] {
    expect text_of(tab, ".date") == date
    expect tab.texts(css(".sky")).map(sky => "{sky.cut(':').0}").join(", ") == days
    tab.press("e")
  }
}

test "tomorrow's weather comes, and moves the water as far as it said" {
  tab = open_season()
  skip_days(tab, 1)
  var seen = Set<Text>()
  for _ in 0..9 {
    forecast = tab.texts(css(".sky"))[1].replace("Tomorrow: ", "")
    seen.add(forecast)
    tab.type("Low terrace water", "6")
    skip_days(tab, 1)
    expected = match forecast {
      "Rain, +3 cm" => "9 cm"
      "Hot, −2 cm" => "4 cm"
      else => "6 cm"
    }

    expect tab.texts(css(".sky"))[0] == "Today: {forecast}"
    expect text_of(tab, "#terrace-low .depth b") == expected
  }

  expect seen.size == 3
}

test "with three gates, the forecast promises no change in the water, and none comes" {
  set_time_limit(120s)
  tab = open_saved(complete_farm())
  start_paused(tab)
  skip_days(tab, 5)
  expect tab.texts(css(".sky"))[0] == "Today: Hot"
    and text_of(tab, ".depth b") == "4 cm | 4 cm | 4 cm"
  tab.type("Low terrace water", "9")
  expect text_of(tab, ".depth b") == "4 cm | 4 cm | 9 cm"
}
