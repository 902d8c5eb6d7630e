import json
import test_tabs { BrowserTab, css, wait }
import ../helpers { open_farm, open_saved, saved_season, text_of }
import ../rules/farm { Farm }
import ../rules/helpers as fixtures { harvested_farm, reaping, wintered }

with test_tabs

fn lines(tab: BrowserTab) -> List<Text> {
  tab.texts(css(".book td")).chunks(6).map(cells => cells.join(", "))
}

test "a new farm's book says that it's empty" {
  tab = open_farm()
  tab.click("Farm book")
  expect tab.is_visible("The first line is written when year 1 is over.")
  tab.click("Close")
  expect tab.count(css(".book")) == 0
}

test "the book has each past year's kind, harvest, food, spending and what was left" {
  set_time_limit(120s)
  var farm = wintered(reaping(Farm(7), 94.1))
  tab = open_saved(farm)
  for button in ["Buy a gate for the low terrace", "Farm book"] { tab.click(button) }
  first = "1, ordinary, 94.1, 50.0, 30.0, 14.1"
  expect lines(tab) == [first]

  farm.buy(:gate, :low)
  later = open_saved(wintered(reaping(farm, 30.7), ducks: 3))
  later.click("Farm book")
  expect lines(later) == [first, "2, {farm.kind.name}, 30.7, 44.8, 0.0, 0.0"]
}

fn fits(tab: BrowserTab, width: F64) -> Bool {
  (book, table) = (tab.bounding_box(css(".book")), tab.bounding_box(css(".book table")))
  book.x >= 0.0
    and table.x + table.width <= book.x + book.width <= width
    and 0.0 <= book.y <= 800.0 - book.height
    and not tab.overflows_horizontally(css(".book"))
}

test "an older save's harvests all went as food, and its book fits a phone" {
  set_time_limit(120s)
  tab = open_saved(harvested_farm())
  tab.resize(390, 800)
  tab.click("Farm book")
  early: List<Text> = ["1, ordinary, 40.0, 40.0, 0.0, 0.0", "2, ordinary, 61.0, 61.0, 0.0, 0.0"]
  expect lines(tab) == early and fits(tab, 390.0)
  for button in ["Close", "Keep Miso", "Keep Soba", "On to year 4", "Farm book"] {
    tab.click(button)
  }

  expect lines(tab) == early + ["3, ordinary, 60.0, 50.0, 0.0, 10.0"]
}

test "a book of 300 years fits a phone, and can be read to its end" {
  set_time_limit(120s)
  entries = List.filled(300, `{"kind": "hopper", "harvest": 1005, "food": 600}`).join(",")
  tab = open_saved(json.decode<Farm>("\{\"seed\": 7, \"granary\": [{entries}]}"))
  tab.resize(360, 800)
  tab.click("Farm book")
  tab.scroll_by(css(".book th:first-child"), 0.0, 100_000.0)
  expect lines(tab).last() == "300, hopper, 100.5, 60.0, 0.0, 12150.0" and fits(tab, 360.0)
}

test "the book closes when another tab starts the season, and that tab has the clock" {
  set_time_limit(120s)
  first = open_saved(Farm(7))
  first.click("Farm book")
  second = open_farm()
  expect first.count(css(".book")) == 1
  second.click("Start the season")
  wait(1s)
  expect first.count(css(".book")) == 0 and text_of(first, ".date") == "Day 1 of 30"
  expect [first, second].map(tab => text_of(tab, "#pause")) == ["Resume", "Pause"]
  expect saved_season(second).turn > 0
}
