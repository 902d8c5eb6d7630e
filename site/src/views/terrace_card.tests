import test_tabs { css, wait }
import ../art/layout
import ../helpers {
  color_at, complete_farm, farm_with, open_farm, open_saved, open_season, saved_farm, skip_days,
  text_of,
}
import ../rules/farm { Farm }

with test_tabs

test "each terrace's water is set by itself, and too much brings a warning" {
  tab = open_season()
  tab.type("Low terrace water", "9")
  expect text_of(tab, ".depth b") == "4 cm | 4 cm | 9 cm"
  expect text_of(tab, "#terrace-low .depth small") == "likes 2–5"
  expect text_of(tab, "#terrace-low .note") == "The water is too deep for this rice."
  expect text_of(tab, ".stage") == "Planting on day 7 | Planting on day 4 | Seedlings"
}

test "a drained terrace is painted as mud, and its ducks wade" {
  tab = open_season()
  skip_days(tab, 2)
  expect text_of(tab, "#terrace-low .note") == "4 swimming"
  tab.type("High terrace water", "0")
  tab.type("Middle terrace water", "12")
  tab.click("Whole flock")
  tab.click("Call to the back right of the high terrace")
  skip_days(tab, 2)
  tab.type("High terrace water", "0")
  wait(1s)
  expect text_of(tab, "#terrace-high .note") == "4 wading, since it's too shallow to swim"
  expect text_of(tab, "#terrace-low .note") != "4 swimming"

  (mud_red, _, mud_blue) = color_at(tab, layout.on_terrace(:high, 0.13, 0.93))
  (water_red, _, water_blue) = color_at(tab, layout.on_terrace(:middle, 0.13, 0.93))
  expect mud_red > mud_blue and water_blue > water_red
}

test "a card's figures are its own terrace's" {
  season = Farm(7).glimpse(21)
  tab = open_saved(farm_with(season))
  for row, terrace in Terrace.all {
    var weeds = 0, bugs = 0, harm = 0
    for plot in season.field.plots[30 * row..30 * row + 30] {
      if plot.weed is not none { weeds += 1 }
      bugs += [plot.has_hopper, plot.has_snail].count(it => it)
      harm += plot.rice.flattened + plot.rice.eaten
    }

    expect text_of(tab, "#terrace-{terrace.name} .figures")
      == "{weeds} weeds · {bugs} bugs · {(3000 - harm) / 30}% unharmed"
  }

  expect text_of(tab, "#terrace-low .note") == "Ducks here are large enough to eat the grain."
}

const caution = "Tomorrow the ducks may harm this rice."

test "a terrace warns of hatchlings that will outgrow its seedlings overnight" {
  set_time_limit(120s)
  tab = open_farm()
  tab.type("Low terrace planting day", "3")
  tab.click("Start the season")
  tab.click("Pause")
  skip_days(tab, 6)
  expect text_of(tab, "#terrace-low .note.caution") == caution

  skip_days(tab, 1)
  expect not tab.has_text(css("#terrace-low .figures"), "100% unharmed")
}

test "a terrace warns of large ducks as soon as they're called there, until they're called away" {
  set_time_limit(120s)
  tab = open_season()
  skip_days(tab, 8)
  expect text_of(tab, "#terrace-high .note") != caution
  tab.click("Whole flock")
  tab.click("Call to the back left of the high terrace")
  expect text_of(tab, ".roll-call dt") == "High terrace 4 | Middle terrace 4 | Low terrace 4"
  expect text_of(tab, "#terrace-high .note") == caution

  for brood in ["Red brood", "Violet brood"] {
    tab.click(brood)
    tab.click("Call to the yard")
  }

  expect text_of(tab, "#terrace-high .note") != caution
}

test "in a dry year a slider stops at what's left, which is shown" {
  set_time_limit(120s)
  tab = open_saved(farm_with(none, harvests: [400], kind: :dry))
  for button in ["Start the season", "Pause"] { tab.click(button) }
  expect text_of(tab, ".depth b") == "3 cm | 3 cm | 3 cm"
  expect tab.texts(css(".spare")) == ["1 cm left"; 3]

  // The second slide changes nothing, and the thumb still has to go back.
  for _ in 0..2 {
    tab.type("Low terrace water", "12")
    expect text_of(tab, ".depth b") == "3 cm | 3 cm | 4 cm"
      and tab.value("Low terrace water") == "4"
  }

  expect tab.texts(css(".spare")) == ["0 cm left"; 3]
  tab.type("High terrace water", "0")
  tab.type("Low terrace water", "12")
  expect text_of(tab, ".depth b") == "0 cm | 3 cm | 7 cm"
  while not text_of(tab, ".sky").starts_with("Today: Hot") { skip_days(tab, 1) }
  expect text_of(tab, ".depth b") == "0 cm | 1 cm | 5 cm"
  expect tab.texts(css(".spare")) == ["4 cm left"; 3]
}

test "a thumb that's dragged or keyed past a dry year's water stays where the water stops" {
  set_time_limit(120s)
  tab = open_saved(farm_with(none, harvests: [400], kind: :dry))
  for button in ["Start the season", "Pause"] { tab.click(button) }
  slider = tab.bounding_box("Low terrace water")
  tab.point_at("Low terrace water", 0.27 * slider.width, slider.height / 2.0)
  tab.pointer_down()
  for share in [0.5, 0.7, 0.95] {
    tab.point_at("Low terrace water", share * slider.width, slider.height / 2.0)
    expect tab.value("Low terrace water") == "4"
  }

  tab.pointer_up()
  for key in ["right", "end", "left"] { tab.press_in("Low terrace water", key) }
  expect tab.value("Low terrace water") == "3" and text_of(tab, "#terrace-low .depth b") == "3 cm"
}

test "a netted terrace never warns about grain or loses any, even to a duck that knows of it" {
  set_time_limit(180s)
  tab = open_saved(complete_farm())
  for button in ["Start the season", "Pause", "Blue brood"] { tab.click(button) }
  var raider_evenings = 0
  for day in 1..=30 {
    skip_days(tab, 1)
    note = text_of(tab, "#terrace-low .note")
    expect not note.contains("grain") and (day < 17 or note != caution)

    flock = saved_farm(tab).season?.flock else panic("there's no season")
    expect not flock.any(duck => duck.brood == :red and duck.knows_grain)
    raiders = flock.filter(duck => duck.brood == :blue and duck.knows_grain)
    if raiders.any(duck => duck.spot.area() == :paddy(:low)) {
      raider_evenings += 1
    } else if not raiders.is_empty() {
      tab.click("Call to the back left of the low terrace")
    }
  }

  tab.click("To the harvest")
  eaten = tab.texts(css(".crops td")).chunks(6).map(cells => cells[3])
  expect raider_evenings >= 2 and eaten[0] != "none" and eaten[1..] == ["none", "none"]
}
