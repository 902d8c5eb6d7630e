import json
import test_tabs { BrowserTab, css, wait }
import ./art/layout { Point, place }
import ./art/marks { flag_handle }
import ./art/sheaves { peg }
import ./helpers {
  click_at, color_at, open_farm, open_saved, open_season, point_at, skip_days, text_of,
}
import ./rules/ducks { Brood }
import ./rules/farm { Farm }
import ./rules/hillside { Spot, Terrace }
import ./rules/season { Season }

with test_tabs

test "the sky is painted" {
  tab = open_farm()
  wait(1s)
  sky = tab.color_at(css("#hillside"), 5.0, 5.0)
  expect sky.b > sky.g > sky.r
}

test "a day takes about eleven seconds, and none pass while the game is paused" {
  tab = open_farm()
  tab.click("Start the season")
  wait(10s)
  expect text_of(tab, ".date") == "Day 1 of 30"
  tab.click("Pause")
  wait(3s)
  expect text_of(tab, ".date") == "Day 1 of 30"
  tab.click("Resume")
  wait(2s)
  expect text_of(tab, ".date") == "Day 2 of 30"
}

test "at four times the speed, two days pass in six seconds" {
  tab = open_season()
  tab.click("4×")
  wait(6500ms)
  expect text_of(tab, ".date") == "Day 3 of 30"
}

test "skipping goes to this evening, and then to each one after it" {
  tab = open_season()
  skip_days(tab, 1)
  expect text_of(tab, ".date") == "Day 1 of 30"
  skip_days(tab, 2)
  expect text_of(tab, ".date") == "Day 3 of 30"
}

const red = (0xe0, 0x33, 0x2b)
const violet = (0xa0, 0x3f, 0xd0)
const far_corner = Spot { column: 9, row: 2 }

fn has_flag(tab: BrowserTab, brood: Brood, spot: Spot) -> Bool {
  color_at(tab, flag_handle(brood, spot)) == (if brood == :red { red } else { violet })
}

test "a click calls the birds that have hatched, and leaves the eggs their own terrace" {
  tab = open_season()
  expect text_of(tab, ".caption") == "No eggs have hatched yet."
    and tab.is_disabled("Call to the yard")
  skip_days(tab, 2)
  expect text_of(tab, ".call-bar small")
    == "all who've hatched | hatches on day 8 | hatches on day 5 | 4 hatchlings"
  expect has_flag(tab, :red, Terrace.low.center())

  click_at(tab, place(far_corner))
  expect has_flag(tab, :red, far_corner) and not has_flag(tab, :red, Terrace.low.center())
  expect has_flag(tab, :violet, Terrace.middle.center())
}

test "a chosen brood is called alone, even from the egg" {
  tab = open_season()
  skip_days(tab, 2)
  tab.click("Violet brood")
  tab.click("Call to the yard")
  expect has_flag(tab, :violet, hillside.pond) and has_flag(tab, :red, Terrace.low.center())
}

test "a flag can be dragged, and one that's dropped in the sky stays where it was" {
  tab = open_season()
  handle = flag_handle(:violet, Terrace.middle.center())
  click_at(tab, handle)
  expect tab.attribute("Violet brood", "aria-pressed") == "true"
  expect has_flag(tab, :violet, Terrace.middle.center())

  for (drop, expected) in [
    (Point { x: 500.0, y: 60.0 }, Terrace.middle.center()),
    (place(far_corner), far_corner),
  ] {
    point_at(tab, handle)
    tab.pointer_down()
    point_at(tab, drop)
    tab.pointer_up()
    expect has_flag(tab, :violet, expected)
  }
}

test "pointing at a plot describes it" {
  tab = open_season()
  point_at(tab, place(far_corner))
  expect text_of(tab, ".caption") == "Not planted"
  point_at(tab, place(Terrace.low.center()))
  expect text_of(tab, ".caption") == "Seedlings"
}

test "a reload comes back to the same day and the same calls, paused" {
  tab = open_season()
  skip_days(tab, 3)
  click_at(tab, place(far_corner))
  tab.click("Resume")
  tab.reload()
  wait(4s)
  expect text_of(tab, ".date") == "Day 3 of 30" and tab.is_visible("Resume")
  expect has_flag(tab, :red, far_corner)
}

test "a save that can't be read gives a new farm" {
  tab = open_season()
  tab.store(:local, "ducklings-farm", `{"seed": 1, "season": {"day": 99}}`)
  tab.reload()
  expect tab.is_visible("Start the season")
}

test "a second tab takes over the game, and the first follows it" {
  first = open_season()
  first.click("Resume")
  second = open_farm()
  skip_days(second, 3)
  wait(1s)
  expect text_of(first, ".date") == "Day 3 of 30" and first.is_visible("Resume")
  expect text_of(second, ".date") == "Day 3 of 30"
}

test "each terrace's water is set by itself, and too much brings a warning" {
  tab = open_season()
  tab.type("Low terrace water", "9")
  expect text_of(tab, ".depth b") == "4 cm | 4 cm | 9 cm"
  expect text_of(tab, "#terrace-low .depth small") == "likes 2–5"
  expect text_of(tab, "#terrace-low .note") == "The water is too deep for this rice."
  expect text_of(tab, ".stage") == "Planting on day 7 | Planting on day 4 | Seedlings"
}

test "a drained terrace is painted as mud, and its ducks wade" {
  tab = open_season()
  skip_days(tab, 2)
  expect text_of(tab, "#terrace-low .note") == "4 swimming"
  tab.type("High terrace water", "0")
  tab.type("Middle terrace water", "12")
  tab.click("Call to the back right of the high terrace")
  skip_days(tab, 2)
  tab.type("High terrace water", "0")
  wait(1s)
  expect text_of(tab, "#terrace-high .note") == "4 wading, since it's too shallow to swim"
  expect text_of(tab, "#terrace-low .note") != "4 swimming"

  (mud_red, _, mud_blue) = color_at(tab, layout.on_terrace(:high, 0.13, 0.93))
  (water_red, _, water_blue) = color_at(tab, layout.on_terrace(:middle, 0.13, 0.93))
  expect mud_red > mud_blue and water_blue > water_red
}

test "a card's figures are its own terrace's" {
  var farm = Farm { seed: 7 }
  farm.season = farm.glimpse(21)
  tab = open_saved(farm)
  season = farm.season else panic("it was just set")
  for row, terrace in Terrace.all {
    var weeds = 0, bugs = 0, harm = 0
    for plot in season.field.plots[30 * row..30 * row + 30] {
      if plot.weed is not none { weeds += 1 }
      bugs += [plot.has_hopper, plot.has_snail].count(it => it)
      harm += plot.rice.flattened + plot.rice.eaten
    }

    expect text_of(tab, "#terrace-{terrace.name} .figures")
      == "{weeds} weeds · {bugs} bugs · {(3000 - harm) / 30}% unharmed"
  }

  expect text_of(tab, "#terrace-low .note") == "Ducks here are large enough to eat the grain."
}

test "the head count names every bird once, where it spent the evening" {
  tab = open_season()
  expect tab.count(css(".name-tag")) == 0
  skip_days(tab, 5)
  expect text_of(tab, ".roll-call dt") == "Still in the egg 4 | Middle terrace 4 | Low terrace 4"
  expect text_of(tab, ".name-tag")
    == "Mochi | Yuzu | Kabu | Nori | Azuki | Momo | Goma | Sora | Kuri | Ume | Taro | Hana"

  tab.click("Red brood")
  tab.click("Call to the yard")
  skip_days(tab, 1)
  expect text_of(tab, ".roll-call dt") == "Still in the egg 4 | Yard 4 | Middle terrace 4"
  expect text_of(tab, ".name-tag")
    == "Mochi | Yuzu | Kabu | Nori | Kuri | Ume | Taro | Hana | Azuki | Momo | Goma | Sora"
  expect text_of(tab, ".total") == "Day 6: 12 of 12"

  // The next morning, it's still last night's count.
  tab.click("4×")
  wait(1500ms)
  expect text_of(tab, ".date") == "Day 7 of 30" and text_of(tab, ".total") == "Day 6: 12 of 12"
}

test "picking a name describes that duck, until it's picked again" {
  tab = open_season()
  skip_days(tab, 2)
  tab.click("Kuri")
  expect text_of(tab, ".caption") == "Kuri, a hatchling of 50 g · swims up to 2 plots for food"
  tab.type("Low terrace water", "1")
  expect text_of(tab, ".caption") == "Kuri, a hatchling of 50 g · walks up to 1 plot for food"
  tab.click("Kuri")
  expect text_of(tab, ".caption").starts_with("Click the water")
}

test "the dates that are picked are the dates of the season" {
  tab = open_farm()
  tab.type("High terrace planting day", "2")
  tab.type("High terrace hatching day", "1")
  tab.type("Low terrace planting day", "5")
  tab.reload()
  expect text_of(tab, ".dates label b") == "2 | 1 | 4 | 5 | 5 | 2"

  tab.click("Start the season")
  tab.click("Pause")
  expect text_of(tab, ".stage") == "Planting on day 2 | Planting on day 4 | Planting on day 5"
  skip_days(tab, 1)
  expect text_of(tab, ".roll-call dt") == "Still in the egg 8 | High terrace 4"
}

test "a terrace's timeline and warnings follow its dates" {
  tab = open_farm()
  tab.type("Middle terrace planting day", "12")
  tab.type("Middle terrace hatching day", "24")
  expect text_of(tab, "#dates-middle .note")
    == "The weeds will outgrow the ducks. The grain won't ripen in time."
  lengths = [
    "stage-unplanted", "stage-seedling", "stage-heading", "stage-ripe", "size-egg", "risky",
  ]
  expect lengths.map(name => tab.count(css("#dates-middle .{name}"))) == [11, 5, 2, 0, 23, 0]

  tab.type("Middle terrace planting day", "4")
  tab.type("Middle terrace hatching day", "7")
  expect text_of(tab, "#dates-middle .note") == "A good match. Guard the grain from day 21."
  expect tab.count(css("#dates-middle .risky")) == 10
}

test "the glimpse shows the day that's asked for" {
  tab = open_farm()
  tab.type("Day to glimpse", "27")
  expect tab.attribute(css("#hillside"), "aria-label")
    == "Three rice terraces below a farmyard, on day 27"
}

// A farm at its harvest, whose plants are written out here so that its weights can be worked out by
// hand. Every plant has grown 1,000 g.
fn harvested_farm() -> Farm {
  var farm = Farm { seed: 7, harvests: [400, 610] }
  var season = farm.glimpse(30)
  while not season.is_over() { season.advance() }

  plants = [
    `{"age": 20, "promise": 1000}`,
    `{"age": 26, "promise": 1000, "flattened": 20}`,
    `{"age": 29, "promise": 1000, "flattened": 40, "eaten": 10}`,
  ]

  plots = List.filled_by(90, i => "\{\"rice\": {plants[i / 30]}}").join(",")
  setbacks = `[{"weeds": 1000, "cold": 200}, {}, {"weeds": 2000, "bugs": 500}]`
  field = "\{\"plots\": [{plots}], \"depths\": [0, 0, 0], \"setbacks\": {setbacks}}"
  farm.season = json.decode<Season>(json.encode(season).replace(json.encode(season.field), field))
  farm
}

test "the harvest gives each terrace's weights, their total and what to do better" {
  tab = open_saved(harvested_farm())
  expect tab.texts(css(".crops td")).chunks(6).map(cells => cells.join(", ")) == [
    "High terrace, 21.0 kg, none, none, 9.0 kg, 1.2 kg",
    "Middle terrace, 24.0 kg, 6.0 kg, none, none, none",
    "Low terrace, 15.0 kg, 12.0 kg, 3.0 kg, none, 2.5 kg",
  ]

  expect text_of(tab, ".verdict h2") == "A fair harvest: 60.0 kg" and tab.count(css(".earned")) == 1
  expect text_of(tab, ".advice").starts_with("Trampling cost you most.")
  expect text_of(tab, ".record") == "A fine harvest takes 75 kg. Your best before this was 61.0 kg."
}

fn has_sheaf(tab: BrowserTab, terrace: Terrace, sheaf: Int) -> Bool {
  (r, g, b) = color_at(tab, peg(terrace, sheaf).plus(0.0, 12.0))
  r > 200 and g > 160 and b < 110
}

test "a rack has a sheaf for each kilogram" {
  tab = open_saved(harvested_farm())
  for (terrace, kilograms) in [(Terrace.high, 21), (Terrace.middle, 24), (Terrace.low, 15)] {
    expect has_sheaf(tab, terrace, kilograms - 1) and not has_sheaf(tab, terrace, kilograms + 1)
  }
}

test "next year needs a hen and a drake, and no more than four birds" {
  tab = open_saved(harvested_farm())
  for (name, status, may_go_on) in [
    ("Miso", "Keep a drake too.", false),
    ("Soba", "The other 10 will go to the neighbors' fields.", true),
    ("Miso", "Keep a hen too.", false),
    ("Kinako", "The other 10 will go to the neighbors' fields.", true),
    ("Dango", "The other 9 will go to the neighbors' fields.", true),
    ("Mikan", "The other 8 will go to the neighbors' fields.", true),
    ("Shiso", "The duck house holds only four through the winter.", false),
    ("Soba", "The other 8 will go to the neighbors' fields.", true),
  ] {
    tab.click("Keep {name}")
    expect text_of(tab, ".breeders footer p") == status
      and tab.is_disabled("On to year 4") != may_go_on
  }

  tab.click("On to year 4")
  expect text_of(tab, ".date") == "Year 4"
  expect text_of(tab, ".intro")
    == "Last year you reaped 60.0 kg. This year's eggs come from Kinako, Mikan, Dango, Shiso."
}

test "each duck's row has its own record, and its tick stays with it through a sort" {
  farm = harvested_farm()
  flock = farm.season?.flock else panic("it has been harvested")
  tab = open_saved(farm)
  tab.click("Keep Wasabi")
  tab.click("Pests eaten")
  by_pests = flock.sorted_by(duck => duck.pests_eaten)
  expect tab.texts(css(".breeders td")).chunks(6).map(cells => cells[..3].join(", "))
    == by_pests.map(duck => "{duck.name} {duck.sex.name}, {duck.pests_eaten}, {duck.rice_spoiled}")
  expect tab.is_checked("Keep Wasabi") and tab.count(css(".breeders input:checked")) == 1

  for row, duck in by_pests[..4] {
    pips = [4, 5, 6].map(
      column => tab.count(
        css(".breeders tbody tr:nth-of-type({row + 1}) td:nth-child({column}) .filled")
      )
    )
    expect pips == [duck.genes.appetite, duck.genes.gentleness, duck.genes.growth]
  }
}

test "a whole year can be played, from the plan to the next one" {
  set_time_limit(120s)
  tab = open_season()
  skip_days(tab, 30)
  expect text_of(tab, ".total") == "Day 30: 12 of 12"
  tab.click("To the harvest")
  expect text_of(tab, ".advice").starts_with("The ducks ate")
  tab.click("Keep Mochi")
  tab.click("Keep Yuzu")
  tab.click("On to year 2")
  tab.click("Start the season")
  expect text_of(tab, ".date") == "Day 1 of 30" and tab.is_visible("Pause")
}

test "a hatching is announced once, and not again after a reload" {
  tab = open_season()
  skip_days(tab, 2)
  expect tab.is_visible("The red brood has hatched!") and tab.count(css(".toast")) == 1
  tab.reload()
  skip_days(tab, 1)
  expect tab.count(css(".toast")) == 0
}

test "sound that's turned off stays off" {
  tab = open_farm()
  expect tab.attribute("Sound", "aria-pressed") == "true"
  tab.click("Sound")
  tab.reload()
  expect tab.attribute("Sound", "aria-pressed") == "false"
}

test "time stands still while the guide is open" {
  tab = open_season()
  tab.click("4×")
  tab.click("How to play")
  wait(3500ms)
  expect tab.texts(css(".guide td")).chunks(6).map(cells => cells.join(" / ")) == [
    "hatchling / weed sprouts, hoppers / nothing / 2 cm / 2 / 1",
    "duckling / also leafy weeds / seedlings / 4 cm / 2 / 1",
    "youngster / also snails, rank weeds, grain / seedlings, young rice, green grain, ripe grain / 7 cm / 3 / 2",
    "grown duck / all of those / seedlings, young rice, green grain, ripe grain / 10 cm / 4 / 2",
  ]

  tab.click("Back to the farm")
  expect text_of(tab, ".date") == "Day 1 of 30"
  wait(3500ms)
  expect text_of(tab, ".date") == "Day 2 of 30"
}

test "a new farm is started only once that's been confirmed" {
  tab = open_saved(harvested_farm())
  tab.click("How to play")
  tab.click("Start a new farm")
  tab.click("Cancel")
  expect text_of(tab, ".date") == "Year 3"
  tab.click("Start a new farm")
  tab.click("Start over")
  tab.reload()
  expect text_of(tab, ".date") == "Year 1" and tab.is_visible("Start the season")
}

test "the keys choose a brood, call it, skip and resume" {
  tab = open_season()
  for key in ["e", "e", "3", "y", "e"] { tab.press(key) }
  expect text_of(tab, ".roll-call dt") == "Still in the egg 8 | Yard 4"
  expect tab.attribute("Red brood", "aria-pressed") == "true"
  tab.press("p")
  expect tab.is_visible("Pause")
}
