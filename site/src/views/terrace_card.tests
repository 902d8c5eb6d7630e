import test_tabs { BrowserTab, css, wait }
import ../art/layout
import ../helpers {
  Device, color_at, has_flag, open_farm, open_saved, open_season, phone, saved_season, skip_days,
  start_paused, store_farm, text_of,
}
import ../rules/ducks { Brood, Duck }
import ../rules/farm { Farm }
import ../rules/fittings { Fittings }
import ../rules/helpers as fixtures {
  at, complete_farm, dawn, ducks_of, farm_with, harvested_farm, ordinary_eggs, season_at,
  with_flock, with_spots,
}
import ../rules/hillside { Area, pond }
import ../rules/plan { first_plan }
import ../rules/season { Season }

with test_tabs

test "each terrace's water is set by itself, and too much brings a warning" {
  tab = open_season()
  tab.type("Low terrace water", "9")
  expect text_of(tab, ".depth b") == "4 cm | 4 cm | 9 cm"
  expect text_of(tab, "#terrace-low .depth small") == "likes 2–5"
  expect text_of(tab, "#terrace-low .note") == "The water is too deep for this rice."
  expect text_of(tab, ".stage") == "Planting on day 7 | Planting on day 4 | Seedlings"
}

test "a drained terrace is painted as mud, and its ducks wade" {
  tab = open_season()
  skip_days(tab, 2)
  expect text_of(tab, "#terrace-low .note") == "4 swimming"
  tab.type("High terrace water", "0")
  tab.type("Middle terrace water", "12")
  tab.click("Whole flock")
  tab.click("Call to the back right of the high terrace")
  skip_days(tab, 2)
  tab.type("High terrace water", "0")
  wait(1s)
  expect text_of(tab, "#terrace-high .note") == "4 wading, since it's too shallow to swim"
  expect text_of(tab, "#terrace-low .note") != "4 swimming"

  (mud_red, _, mud_blue) = color_at(tab, layout.on_terrace(:high, 0.13, 0.93))
  (water_red, _, water_blue) = color_at(tab, layout.on_terrace(:middle, 0.13, 0.93))
  expect mud_red > mud_blue and water_blue > water_red
}

test "a card's figures are its own terrace's" {
  season = Farm(7).glimpse(21)
  tab = open_saved(farm_with(season))
  for row, terrace in Terrace.all {
    var weeds = 0, bugs = 0, harm = 0
    for plot in season.field.plots[30 * row..30 * row + 30] {
      if plot.weed is not none { weeds += 1 }
      bugs += [plot.has_hopper, plot.has_snail].count(it => it)
      harm += plot.rice.flattened + plot.rice.eaten
    }

    expect text_of(tab, "#terrace-{terrace.name} .figures")
      == "{weeds} weeds · {bugs} bugs · {(3000 - harm) / 30}% unharmed"
  }

  expect text_of(tab, "#terrace-low .note") == "Ducks here are large enough to eat the grain."
}

const caution = "Tomorrow the ducks may harm this rice."

test "a terrace warns of hatchlings that will outgrow its seedlings overnight" {
  set_time_limit(120s)
  tab = open_farm()
  tab.type("Low terrace planting day", "3")
  start_paused(tab)
  skip_days(tab, 6)
  expect text_of(tab, "#terrace-low .note.caution") == caution

  skip_days(tab, 1)
  expect not tab.has_text(css("#terrace-low .figures"), "100% unharmed")
}

test "a terrace warns of large ducks as soon as they're called there, until they're called away" {
  set_time_limit(120s)
  tab = open_season()
  skip_days(tab, 8)
  expect text_of(tab, "#terrace-high .note") != caution
  tab.click("Whole flock")
  tab.click("Call to the back left of the high terrace")
  expect text_of(tab, ".roll-call dt") == "High terrace 4 | Middle terrace 4 | Low terrace 4"
  expect text_of(tab, "#terrace-high .note") == caution

  for brood in ["Red brood", "Violet brood"] {
    tab.click(brood)
    tab.click("Call to the yard")
  }

  expect text_of(tab, "#terrace-high .note") != caution
}

test "in a dry year a slider stops at what's left, which is shown" {
  set_time_limit(120s)
  tab = open_saved(farm_with(none, harvests: [40], kind: :dry))
  start_paused(tab)
  expect text_of(tab, ".depth b") == "3 cm | 3 cm | 3 cm"
  expect tab.texts(css(".spare")) == ["1 cm left"; 3]

  // The second slide changes nothing, and the thumb still has to go back.
  for _ in 0..2 {
    tab.type("Low terrace water", "12")
    expect text_of(tab, ".depth b") == "3 cm | 3 cm | 4 cm"
      and tab.value("Low terrace water") == "4"
  }

  expect tab.texts(css(".spare")) == ["0 cm left"; 3]
  tab.type("High terrace water", "0")
  tab.type("Low terrace water", "12")
  expect text_of(tab, ".depth b") == "0 cm | 3 cm | 7 cm"
  while not text_of(tab, ".sky").starts_with("Today: Hot") { skip_days(tab, 1) }
  expect text_of(tab, ".depth b") == "0 cm | 1 cm | 5 cm"
  expect tab.texts(css(".spare")) == ["4 cm left"; 3]
}

test "in a dry year, a hot day leaves the water behind a gate and frees what it takes elsewhere" {
  set_time_limit(120s)
  gate = Fittings { gates: [false, false, true] }
  tab = open_saved(farm_with(Season(first_plan, ordinary_eggs(), 7, kind: :dry, fittings: gate)))
  tab.type("High terrace water", "0")
  tab.type("Low terrace water", "12")
  expect text_of(tab, ".depth b") == "0 cm | 3 cm | 7 cm"
  expect tab.texts(css(".spare")) == ["0 cm left"; 3]
  while not text_of(tab, ".sky").starts_with("Today: Hot") { skip_days(tab, 1) }
  expect text_of(tab, ".depth b") == "0 cm | 1 cm | 7 cm"
  expect tab.texts(css(".spare")) == ["2 cm left"; 3]
}

test "a thumb that's dragged or keyed past a dry year's water stays where the water stops" {
  set_time_limit(120s)
  tab = open_saved(farm_with(none, harvests: [40], kind: :dry))
  start_paused(tab)
  slider = tab.bounding_box("Low terrace water")
  tab.point_at("Low terrace water", 0.27 * slider.width, slider.height / 2.0)
  tab.pointer_down()
  for share in [0.5, 0.7, 0.95] {
    tab.point_at("Low terrace water", share * slider.width, slider.height / 2.0)
    expect tab.value("Low terrace water") == "4"
  }

  tab.pointer_up()
  for key in ["right", "end", "left"] { tab.press_in("Low terrace water", key) }
  expect tab.value("Low terrace water") == "3" and text_of(tab, "#terrace-low .depth b") == "3 cm"
}

test "a netted terrace never warns about grain or loses any, even to a duck that knows of it" {
  set_time_limit(180s)
  tab = open_saved(complete_farm())
  for button in ["Start the season", "Pause", "Blue brood"] { tab.click(button) }
  var raider_evenings = 0
  for day in 1..=30 {
    skip_days(tab, 1)
    note = text_of(tab, "#terrace-low .note")
    expect not note.contains("grain") and (day < 17 or note != caution)

    flock = saved_season(tab).flock
    expect not flock.any(duck => duck.brood == :red and duck.knows_grain)
    raiders = flock.filter(duck => duck.brood == :blue and duck.knows_grain)
    if raiders.any(duck => duck.spot.area() == :paddy(:low)) {
      raider_evenings += 1
    } else if not raiders.is_empty() {
      tab.click("Call to the back left of the low terrace")
    }
  }

  tab.click("To the harvest")
  eaten = tab.texts(css(".crops td")).chunks(6).map(cells => cells[3])
  expect raider_evenings >= 2 and eaten[0] != "none" and eaten[1..] == ["none", "none"]
}

fn basket(terrace: Terrace) -> Text { "Carry the ducks off the {terrace.name} terrace" }

fn are_baskets_disabled(tab: BrowserTab) -> List<Bool> {
  Terrace.all.map(terrace => tab.is_disabled(basket(terrace)))
}

fn areas_of(tab: BrowserTab, brood: Brood) -> List<Area> {
  ducks_of(saved_season(tab), brood).map(duck => duck.spot.area())
}

test "a basket takes the ducklings off the seedlings at once, for good and without harm" {
  set_time_limit(120s)

  // The violet brood hatched on day 3, and has woken as ducklings among the middle terrace's
  // seedlings.
  var plan = copy first_plan
  plan.dates[1].hatching = 3
  var season = with_spots(season_at(8, dawn, plan: plan, seed: 3), :violet, [at(10, 6)])
  season.set_depth(:middle, 4)
  expect ducks_of(season, :violet).all(duck => duck.size() == :duckling)
  tab = open_saved(farm_with(season))
  expect text_of(tab, "#terrace-middle .note")
    == "Ducks here are large enough to flatten this rice."
  expect text_of(tab, "#terrace-middle .figures").ends_with("· 100% unharmed")
  low_card = tab.bounding_box(css("#terrace-low"))

  tab.click(basket(:middle))
  for _ in 0..2 {
    expect text_of(tab, "#terrace-middle .note") == "No ducks are here."
    expect are_baskets_disabled(tab) == [true, true, false] and tab.is_visible("Resume")
    expect ducks_of(saved_season(tab), :violet).map(duck => duck.spot) == [pond; 4]
    expect has_flag(tab, :violet, pond)
    expect tab.bounding_box(css("#terrace-low")) == low_card
    tab.reload()
  }

  skip_days(tab, 1)
  expect text_of(tab, ".roll-call dt") == "Yard 4 | High terrace 4 | Low terrace 4"
  expect text_of(tab, "#terrace-middle .figures").ends_with("· 100% unharmed")
}

test "a basket carries every brood that's there, whoever is chosen, and takes no time" {
  set_time_limit(120s)
  var before = with_spots(Farm(7).glimpse(10), :red, [at(2, 4), at(3, 5), at(4, 6), at(9, 5)])
  before.call(:red, Terrace.middle.center())
  tab = open_saved(farm_with(before))
  tab.click("Blue brood")
  tab.click(basket(:middle))

  after = saved_season(tab)
  expect after.flock[4..].map(duck => duck.spot) == [pond; 8]
    and after.flock[..4] == before.flock[..4]
  expect after.calls == [Terrace.high.center(), pond, pond] and (after.day, after.turn) == (10, 12)
  expect tab.attribute("Blue brood", "aria-pressed") == "true"
  expect are_baskets_disabled(tab) == [false, true, true]
}

test "a basket carries a brood that's on its way elsewhere, while the clock runs" {
  set_time_limit(120s)
  var season = with_spots(Farm(7).glimpse(10), :red, [at(4, 8), at(0, 6), at(0, 3), at(1, 2)])
  season.call(:red, Terrace.high.center())
  tab = open_saved(farm_with(season))
  tab.click("Resume")
  tab.click(basket(:low))
  expect tab.is_visible("Pause") and saved_season(tab).call_of(:red) == pond
  for _ in 0..3 {
    expect areas_of(tab, :red) == [:yard; 4]
    skip_days(tab, 1)
  }

  expect text_of(tab, ".roll-call dt") == "Yard 4 | High terrace 4 | Middle terrace 4"
}

test "no basket is for eggs, even those that are called to its terrace" {
  set_time_limit(120s)
  expect are_baskets_disabled(open_season()) == [true; 3]

  tab = open_saved(farm_with(Farm(7).glimpse(6)))
  for button in ["Blue brood", "Call to the back left of the middle terrace", basket(:middle)] {
    tab.click(button)
  }

  expect saved_season(tab).calls == [at(2, 4), pond, Terrace.low.center()]
  expect ducks_of(saved_season(tab), :blue).map(egg => egg.spot) == [hillside.nest; 4]
  expect are_baskets_disabled(tab) == [true, true, false]
  skip_days(tab, 3)
  expect areas_of(tab, :blue) == [:paddy(:middle); 4] and areas_of(tab, :violet) == [:yard; 4]
}

test "a carry after dusk shows in that evening's head count, and after a reload" {
  set_time_limit(120s)
  tab = open_saved(farm_with(Farm(7).glimpse(9)))
  skip_days(tab, 1)
  tab.click(basket(:low))
  for _ in 0..2 {
    expect text_of(tab, ".roll-call dt") == "Yard 4 | High terrace 4 | Middle terrace 4"
    expect text_of(tab, ".total") == "Day 9: 12 of 12"
    tab.reload()
  }
}

test "a basket carries the ducks that the newest save has there, even one that the tab missed" {
  season = Farm(7).glimpse(10)
  tab = open_saved(farm_with(season))
  newest = farm_with(with_spots(season, :blue, [at(3, 8)]))
  store_farm(tab, newest, is_heard: false)
  tab.click(basket(:low))
  expect saved_season(tab).calls == [pond, Terrace.middle.center(), pond]
}

test "only a season has baskets" {
  set_time_limit(120s)
  expect open_season().count(css(".basket")) == 3
  for farm in [Farm(7), harvested_farm()] { expect open_saved(farm).count(css(".basket")) == 0 }
}

test "on a phone each basket can be pressed by finger and by keyboard, and the keys still work" {
  set_time_limit(180s)
  (width, key) = (each(360, 390), each("", "enter", "space"))
  tab = open_saved(farm_with(Farm(7).glimpse(19)), device: Device { ..phone, width })
  for i, terrace in Terrace.all {
    box = tab.bounding_box(basket(terrace))
    expect box.width >= 36.0 and box.height >= 36.0 and box.x + box.width <= F64(width)
    if key.is_empty() {
      // A tap scrolls its basket to where the last one was, so at once it would be a double press.
      wait(1s)
      tab.tap(basket(terrace))
    } else {
      tab.focus("{terrace.label} water")
      tab.press("tab")
      expect tab.is_focused(basket(terrace))
      tab.press(key)
    }

    expect are_baskets_disabled(tab) == List.filled_by(3, other => other <= i)
    expect not tab.overflows_horizontally(css("html"))
  }

  // The basket that had the focus is disabled now.
  tab.press("e")
  expect text_of(tab, ".roll-call dt") == "Yard 12"
}

const called_caution = "Ducks called here are large enough to harm this rice."

fn call_to(tab: BrowserTab, brood: Brood, terrace: Terrace) {
  tab.click("{brood.label} brood")
  tab.click("Call to the front right of the {terrace.name} terrace")
}

test "ducklings that are called to seedlings bring a caution, and an urgent warning once there" {
  set_time_limit(120s)
  var morning = season_at(11, dawn, seed: 7)
  morning.set_depth(:high, 4)
  tab = open_saved(farm_with(morning))
  call_to(tab, :blue, :high)
  expect text_of(tab, "#terrace-high .note") == "4 swimming"

  call_to(tab, :red, :high)
  for depth in ["4", "12"] {
    tab.type("High terrace water", depth)
    expect text_of(tab, "#terrace-high .note.caution") == called_caution
  }

  call_to(tab, :red, :low)
  expect text_of(tab, "#terrace-high .note") == "The water is too deep for this rice."

  call_to(tab, :red, :high)
  tab.click("Resume")
  while not areas_of(tab, :red).has(:paddy(:high)) {
    expect text_of(tab, "#terrace-high .note") == called_caution
    wait(250ms)
  }

  expect text_of(tab, "#terrace-high .note.harm")
    == "Ducks here are large enough to flatten this rice."
}

test "the same call after dusk brings no warning, since by morning the rice is too large for them" {
  set_time_limit(120s)
  var evening = season_at(11, dawn, seed: 7)
  evening.set_depth(:high, 4)
  evening.advance_to_dusk()
  flock = evening.flock.map(duck => Duck { ..duck, grams: min(duck.grams, 600) })
  tab = open_saved(farm_with(with_flock(evening, flock)))
  expect text_of(tab, "#sizes-red") == "4 ducklings"
  call_to(tab, :red, :high)
  expect text_of(tab, "#terrace-high .note") == "4 swimming"
}

test "youngsters that are called back to grain bring the caution, unless it's under a net" {
  set_time_limit(120s)
  is_netted = each(false, true)
  nets = Fittings { nets: [false, false, is_netted] }
  tab = open_saved(farm_with(season_at(19, dawn, seed: 7, fittings: nets)))
  tab.type("High terrace water", "4")
  tab.type("Low terrace water", "5")
  tab.type("Middle terrace water", "8")
  tab.click(basket(:low))
  expect text_of(tab, "#sizes-red") == "4 youngsters"
  call_to(tab, :red, :low)
  expect text_of(tab, "#terrace-low .note")
    == if is_netted { "No ducks are here." } else { called_caution }

  call_to(tab, :red, :middle)
  expect text_of(tab, "#terrace-middle .stage") == "Tall rice"
  expect tab.texts(css(".terrace .note"))[1..] == ["4 swimming", "No ducks are here."]
}
