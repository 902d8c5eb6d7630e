import test_tabs { BoundingBox, BrowserTab, css }
import ../helpers { open_saved, saved_farm, text_of }
import ../rules/farm { Farm }
import ../rules/helpers as fixtures { harvested_farm, reaping, wintered }

with test_tabs

test "next year needs a hen and a drake, and no more than four birds" {
  tab = open_saved(harvested_farm())
  for (name, status, may_go_on) in [
    ("Miso", "Keep a drake too.", false),
    ("Soba", "The other 10 will go to the neighbors' fields.", true),
    ("Miso", "Keep a hen too.", false),
    ("Kinako", "The other 10 will go to the neighbors' fields.", true),
    ("Dango", "The other 9 will go to the neighbors' fields.", true),
    ("Mikan", "The other 8 will go to the neighbors' fields.", true),
    ("Shiso", "The duck house holds only four through the winter.", false),
    ("Soba", "The other 8 will go to the neighbors' fields.", true),
  ] {
    tab.click("Keep {name}")
    expect text_of(tab, ".breeders footer p") == status
      and tab.is_disabled("On to year 4") != may_go_on
  }

  tab.click("On to year 4")
  expect text_of(tab, ".date") == "Year 4"
  expect text_of(tab, ".intro")
    == "Last year you reaped 60.0 kg. This year's eggs come from Kinako, Mikan, Dango, Shiso."
}

test "each duck's row has its own record, and its tick stays with it through a sort" {
  farm = harvested_farm()
  flock = farm.season?.flock else panic("it has been harvested")
  tab = open_saved(farm)
  tab.click("Keep Wasabi")
  tab.click("Pests eaten")
  by_pests = flock.sorted_by(duck => duck.pests_eaten)
  expect tab.texts(css(".breeders td")).chunks(6).map(cells => cells[..3].join(", "))
    == by_pests.map(duck => "{duck.name} {duck.sex.name}, {duck.pests_eaten}, {duck.rice_spoiled}")
  expect tab.is_checked("Keep Wasabi") and tab.count(css(".breeders input:checked")) == 1

  for row, duck in by_pests[..4] {
    pips = [4, 5, 6].map(
      column => tab.count(
        css(".breeders tbody tr:nth-of-type({row + 1}) td:nth-child({column}) .filled")
      )
    )
    expect pips == [duck.genes.appetite, duck.genes.gentleness, duck.genes.growth]
  }
}

test "the ducks that are ticked are still ticked after a reload" {
  tab = open_saved(harvested_farm())
  tab.click("Keep Miso")
  tab.click("Keep Soba")
  tab.reload()
  expect tab.is_checked("Keep Miso") and tab.is_checked("Keep Soba")
  expect tab.count(css(".breeders input:checked")) == 2
}

test "all five pips of a duck's growth can be seen" {
  tab = open_saved(harvested_farm())
  sheet = tab.bounding_box(css(".breeders"))
  pips = tab.bounding_box(css(".breeders tbody tr:first-of-type td:last-child .pips"))
  expect pips.x + pips.width <= sheet.x + sheet.width
}

test "on a phone, each duck's pests eaten and rice spoiled can be read without scrolling sideways" {
  set_time_limit(120s)
  farm = harvested_farm(harvests: [40])  // Year 2's ducks have the longest names.
  flock = farm.season?.flock else panic("it has been harvested")
  tab = open_saved(farm)
  tab.resize(each(360, 390), 800)
  for heading in ["Pests eaten", "Rice spoiled", "Growth"] {
    // A sorted column has an arrow to fit in too.
    tab.click(heading)
    (sheet, table) = (tab.bounding_box(css(".breeders")), tab.bounding_box(css(".breeders table")))
    expect table.x + table.width <= sheet.x + sheet.width - 8.0
  }

  expect tab.texts(css(".breeders td")).chunks(6).map(cells => cells[1..3].join(", ")).sorted()
    == flock.map(duck => "{duck.pests_eaten}, {duck.rice_spoiled}").sorted()
  expect not tab.overflows_horizontally(css("html"))
}

fn pip_box(tab: BrowserTab, row: Int, column: Int, pip: Int) -> BoundingBox {
  tab.bounding_box(
    css(".breeders tbody tr:nth-of-type({row}) td:nth-child({column}) i:nth-of-type({pip})")
  )
}

test "on a phone, a duck's three scores are at least a dot's width apart" {
  set_time_limit(120s)
  tab = open_saved(harvested_farm(harvests: [40]))  // Year 2's ducks have the longest names.
  tab.resize(each(360, 390), 800)
  for heading in ["Appetite", "Gentle", "Growth"] {
    for (row, column) in [(1, 4), (1, 5), (12, 4), (12, 5)] {
      (last, next) = (pip_box(tab, row, column, 5), pip_box(tab, row, column + 1, 1))
      expect last.width >= 5.0 and next.x - (last.x + last.width) >= last.width
    }

    tab.click(heading)
  }
}

test "the harvest's page shows what will be left as ducks are ticked" {
  set_time_limit(120s)
  tab = open_saved(reaping(Farm(7), 94.1))
  for (names, left) in [
    (["Mochi", "Yuzu"], "44.1"),
    (["Kabu", "Nori"], "34.1"),
    (["Kabu", "Nori"], "44.1"),
  ] {
    for name in names { tab.click("Keep {name}") }
    expect text_of(tab, ".winter b") == "{left} kg will be left"
  }

  tab.click("On to year 2")
  expect saved_farm(tab).granary.rice() == 44.1
}

test "if there's too little, the food is all there is, and the ducks are still kept" {
  set_time_limit(120s)
  tab = open_saved(reaping(wintered(reaping(Farm(7), 64.1)), 30.7))
  for name in ["Pip", "Dabble", "Reed"] { tab.click("Keep {name}") }
  expect text_of(tab, ".winter")
    .ends_with("Of your 44.8 kg, 44.8 kg will go as food, and 0.0 kg will be left in the granary.")
  tab.click("On to year 3")
  expect text_of(tab, ".intro").ends_with("come from Pip, Reed, Dabble.")
  expect saved_farm(tab).granary.rice() == 0
}
