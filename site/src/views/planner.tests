import test_tabs { css }
import ../helpers { open_farm, open_saved, skip_days, start_paused, text_of }
import ../rules/helpers as fixtures { farm_with }

with test_tabs

test "the dates that are picked are the dates of the season" {
  tab = open_farm()
  tab.type("High terrace planting day", "2")
  tab.type("High terrace hatching day", "1")
  tab.type("Low terrace planting day", "5")
  tab.reload()
  expect text_of(tab, ".dates label b") == "2 | 1 | 4 | 5 | 5 | 2"

  start_paused(tab)
  expect text_of(tab, ".stage") == "Planting on day 2 | Planting on day 4 | Planting on day 5"
  skip_days(tab, 1)
  expect text_of(tab, ".roll-call dt") == "Still in the egg 8 | High terrace 4"
}

test "a terrace's timeline and warnings follow its dates" {
  tab = open_farm()
  tab.type("Middle terrace planting day", "12")
  tab.type("Middle terrace hatching day", "24")
  expect text_of(tab, "#dates-middle .note")
    == "The weeds will outgrow the ducks. The grain won't ripen in time."
  lengths = [
    "stage-unplanted", "stage-seedling", "stage-heading", "stage-ripe", "size-egg", "risky",
  ]
  expect lengths.map(name => tab.count(css("#dates-middle .{name}"))) == [11, 5, 2, 0, 23, 0]

  tab.type("Middle terrace planting day", "4")
  tab.type("Middle terrace hatching day", "7")
  expect text_of(tab, "#dates-middle .note") == "A good match. Guard the grain from day 21."
  expect tab.count(css("#dates-middle .risky")) == 10
}

test "the glimpse shows the day that's asked for" {
  tab = open_farm()
  tab.type("Day to glimpse", "27")
  expect tab.attribute(css("#hillside"), "aria-label")
    == "Three rice terraces below a farmyard, on day 27"
}

test "a cold year's cards, timelines and warnings follow the cold" {
  tab = open_saved(farm_with(none, harvests: [40], kind: :cold))
  expect text_of(tab, "#dates-high header small") == "Cold until day 8"
  tab.type("Middle terrace planting day", "5")
  tab.type("Middle terrace hatching day", "6")
  expect text_of(tab, "#dates-middle .note") == "The weeds will outgrow the ducks."
  tab.type("Middle terrace hatching day", "5")
  expect text_of(tab, "#dates-middle .note") == "A good match. Guard the grain from day 22."
  expect tab.count(css("#dates-middle .size-hatchling")) == 7
}
