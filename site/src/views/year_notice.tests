import test_tabs { css }
import ../helpers { open_farm, open_saved, skip_days, text_of }
import ../rules/helpers as fixtures { harvested_farm }

with test_tabs

test "year 1 is named as ordinary, and has no notice" {
  tab = open_farm()
  expect text_of(tab, ".year-kind") == "Ordinary year" and tab.count(css(".year-notice")) == 0
}

test "next year is foretold above the parents' table, whoever is kept, and named all that year" {
  set_time_limit(180s)
  farm = harvested_farm()
  (tab, kind) = (open_saved(farm), farm.next_kind())
  foretold = "Next year will be a {kind.name} year. {years.describe(kind)}"
  expect tab.bounding_box(css(".year-notice")).y < tab.bounding_box(css(".breeders table")).y
  for name in ["Miso", "Soba", "Udon"] {
    expect text_of(tab, ".year-notice") == foretold
    tab.click("Keep {name}")
    tab.reload()
  }

  tab.click("On to year 4")
  expect text_of(tab, ".year-notice") == "This is a {kind.name} year. {years.describe(kind)}"
  for button in ["Start the season", "Pause"] {
    expect text_of(tab, ".year-kind") == kind.label
    tab.click(button)
  }

  skip_days(tab, 30)
  tab.click("To the harvest")
  expect text_of(tab, ".year-kind") == kind.label
  expect text_of(tab, ".year-notice").starts_with("Next year will be")
    and text_of(tab, ".year-notice") != foretold
}
