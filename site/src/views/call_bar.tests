import test_tabs { css }
import ../art/layout { place }
import ../helpers { click_at, has_flag, open_saved, open_season, saved_season, skip_days, text_of }
import ../rules/farm { Farm }
import ../rules/helpers as fixtures { farm_with }
import ../rules/hillside { Spot, Terrace }
import ../rules/plan { Dates }

with test_tabs

const far_corner = Spot { column: 9, row: 2 }

test "a click calls the birds that have hatched, and leaves the eggs their own terrace" {
  tab = open_season()
  tab.click("Whole flock")
  expect text_of(tab, ".caption") == "No eggs have hatched yet."
    and tab.is_disabled("Call to the yard")
  skip_days(tab, 2)
  expect text_of(tab, ".call-bar small")
    == "of each terrace | all who've hatched | hatches on day 8 | hatches on day 5 | 4 hatchlings"
  expect has_flag(tab, :red, Terrace.low.center())

  click_at(tab, place(far_corner))
  expect has_flag(tab, :red, far_corner) and not has_flag(tab, :red, Terrace.low.center())
  expect has_flag(tab, :violet, Terrace.middle.center())
}

test "with Own brood, a terrace calls its own even from the egg, and the yard all who've hatched" {
  set_time_limit(120s)
  tab = open_season()
  expect tab.attribute("Own brood", "aria-pressed") == "true"
    and tab.is_disabled("Call to the yard")
  expect text_of(tab, ".caption").starts_with("Click the water to call that terrace's own brood")
  (middle, low) = (Terrace.middle.center(), Terrace.low.center())
  tab.click("Call to the back left of the high terrace")
  expect saved_season(tab).calls == [Spot { column: 2, row: 1 }, middle, low]

  skip_days(tab, 5)
  click_at(tab, place(far_corner))
  expect saved_season(tab).calls == [far_corner, middle, low]
  tab.click("Call to the yard")
  expect saved_season(tab).calls == [far_corner, hillside.pond, hillside.pond]

  yard = Spot { column: 10, row: 0 }
  click_at(tab, place(yard))
  tab.click("Call to the front right of the low terrace")
  expect saved_season(tab).calls == [far_corner, yard, Spot { column: 9, row: 9 }]
}

test "a chosen brood is called alone, even from the egg" {
  tab = open_season()
  skip_days(tab, 2)
  tab.click("Violet brood")
  tab.click("Call to the yard")
  expect has_flag(tab, :violet, hillside.pond) and has_flag(tab, :red, Terrace.low.center())
}

test "at any size of window, each of the call bar's buttons has room for its words" {
  set_time_limit(120s)
  tab = open_saved(farm_with(Farm(7).glimpse(21)))
  for (width, height) in [(360, 740), (900, 500), (1160, 620), (1280, 720), (1280, 800)] {
    tab.resize(width, height)
    expect not tab.overflows_horizontally(css(".call-bar button"))
  }
}

test "on a phone each brood's button has two lines, even if it hatches on day 24" {
  set_time_limit(120s)
  var farm = Farm(7)
  for (terrace, hatching) in [(Terrace.high, 8), (Terrace.middle, 24), (Terrace.low, 20)] {
    farm.set_dates(terrace, Dates { planting: 4, hatching })
  }

  farm.start_season()
  tab = open_saved(farm)
  expect text_of(tab, "#sizes-violet") == "hatches on day 24"
  for width in [360, 390] {
    tab.resize(width, 800)
    for brood in Brood.all {
      button = tab.bounding_box("{brood.label} brood")
      words = tab.bounding_box(css("#sizes-{brood.name}"))

      // A third line would make the button taller than its least height.
      expect words.height < 18.0 and button.height <= 48.0
      expect words.x + words.width <= button.x + button.width
    }

    expect not tab.overflows_horizontally(css(".call-bar button"))
    expect not tab.overflows_horizontally(css("html"))
  }
}
