import json
import test_tabs { BrowserTab, css }
import ../art/sheaves { peg }
import ../helpers { color_at, open_saved, text_of }
import ../rules/ducks { Brood }
import ../rules/farm { Farm }
import ../rules/helpers as fixtures { farm_with, harvested_farm, reaping, with_field }

with test_tabs

test "the harvest gives each terrace's weights, their total and what to do better" {
  tab = open_saved(harvested_farm())
  expect tab.texts(css(".crops td")).chunks(6).map(cells => cells.join(", ")) == [
    "High terrace, 21.0 kg, none, none, 9.0 kg, 1.2 kg",
    "Middle terrace, 24.0 kg, 6.0 kg, none, none, none",
    "Low terrace, 15.0 kg, 12.0 kg, 3.0 kg, none, 2.5 kg",
  ]

  expect text_of(tab, ".verdict h2") == "A fair harvest: 60.0 kg" and tab.count(css(".earned")) == 1
  expect text_of(tab, ".advice")
    == "Trampling cost you most. Hatch later, or carry the larger ducks off the younger rice."
  expect text_of(tab, ".record") == "A fine harvest takes 75 kg. Your best before this was 61.0 kg."
}

fn has_sheaf(tab: BrowserTab, terrace: Terrace, sheaf: Int) -> Bool {
  (r, g, b) = color_at(tab, peg(terrace, sheaf).plus(0.0, 12.0))
  r > 200 and g > 160 and b < 110
}

test "a rack has a sheaf for each kilogram" {
  // The ducks go to the yard, so that none stands in front of a sheaf.
  var season = Farm(7).glimpse(28)
  for brood in Brood.all { season.call(brood, hillside.pond) }
  while not season.is_over() { season.advance() }
  tab = open_saved(farm_with(with_field(season, json.encode(harvested_farm().season?.field))))
  for (terrace, kilograms) in [(Terrace.high, 21), (Terrace.middle, 24), (Terrace.low, 15)] {
    expect has_sheaf(tab, terrace, kilograms - 1) and not has_sheaf(tab, terrace, kilograms + 1)
  }
}

test "a harvest that beats every earlier one is a record, and a tie isn't" {
  (best, words) = each(
    (Kilograms(59.9), "It's a new record! Your best before this was 59.9 kg."),
    (Kilograms(60), "Your best before this was 60.0 kg."),
  )
  tab = open_saved(harvested_farm(harvests: [best, 10]))
  expect text_of(tab, ".record") == "A fine harvest takes 75 kg. {words}"
}

test "a bumper first harvest names no next grade, no record and no earlier best" {
  tab = open_saved(reaping(Farm(7), 96))
  expect text_of(tab, ".verdict h2") == "A bumper harvest: 96.0 kg"
  expect tab.count(css(".earned")) == 3 and tab.texts(css(".record")).all(it => it.is_empty())
}

test "where bugs cost most, the advice is to breed hungry ducks" {
  save = json.encode(harvested_farm()).replace(`"bugs":500`, `"bugs":50000`)
  expect text_of(open_saved(json.decode<Farm>(save)), ".advice")
    == "Hoppers and snails cost you most. Breed hungry ducks, and call them to the bugs."
}
