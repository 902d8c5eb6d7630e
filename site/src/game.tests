import json
import test_tabs { BrowserTab, css, wait }
import ./art/layout
import ./helpers {
  click_at, open_farm, open_saved, open_season, saved_farm, saved_season, skip_days, start_paused,
  store_farm, store_save, text_of,
}
import ./rules/helpers as fixtures { farm_with, harvested_farm, play_to, wintered }

with test_tabs

test "a save that can't be read gives a new farm, and the player is told" {
  tab = open_season()
  store_save(tab, `{"seed": 1, "season": {"day": 99}}`)
  tab.reload()
  expect tab.is_visible("Start the season")
  expect tab.is_visible("Your saved farm couldn't be read, so this is a new one.")
}

test "the player is warned of just those saves that can't be read, and none is thrown away" {
  set_time_limit(120s)
  good = json.encode(farm_with(none, harvests: [40]))
  tab = open_farm()
  expect tab.count(css(".toast")) == 0
  for text in [good, good[..good.size / 2], "[]", good.replace(`"drake"`, `"hen"`)] {
    store_save(tab, text)
    tab.reload()
    expect tab.count(css(".toast")) == if text == good { 0 } else { 1 }
    tab.type("Low terrace planting day", "2")
    if text != good {
      expect tab.stored_keys(:local).any(key => tab.stored(:local, key) == text)
    }
  }
}

test "a save is read only if its plants have grown no more than 1,000,000 g" {
  set_time_limit(120s)
  (grams, is_read) = each(("9000000000000000000", false), ("1000001", false), ("1000000", true))
  (head, rest) = json.encode(harvested_farm()).cut_text(`"promise":1000,`)
  tab = open_farm()
  store_save(tab, "{head}\"promise\":{grams},{rest else panic("no plant")}")
  tab.reload()
  expect tab.is_visible("Your saved farm couldn't be read, so this is a new one.") == not is_read
  expect text_of(tab, ".date") == if is_read { "Year 3" } else { "Year 1" }
  expect text_of(tab, ".verdict h2") == if is_read { "A bumper harvest: 759.3 kg" } else { "" }
}

test "the page also refuses a save whose setbacks or past harvests are past the limit" {
  set_time_limit(120s)
  (right, wrong) = each((`"cold":200`, `"cold":1000001`), ("[400,610]", "[400,-1]"))
  tab = open_farm()
  store_save(tab, json.encode(harvested_farm()).replace(right, wrong))
  tab.reload()
  expect tab.is_visible("Your saved farm couldn't be read, so this is a new one.")
}

// The game wrote this before it had a granary, on the evening of day 8 of year 3.
const older_save: [u8] = embed "older_save.json"

test "an older save goes on as an ordinary year, with an empty granary and Own brood chosen" {
  set_time_limit(120s)
  tab = open_farm()
  store_save(tab, older_save.utf8_lossy())
  tab.reload()
  expect text_of(tab, ".when p") == "Day 8 of 30 | Ordinary year" and tab.count(css(".toast")) == 0
  expect tab.attribute("Own brood", "aria-pressed") == "true"

  (corner, water) = (Terrace.high.corner(:back_left), Spot { column: 8, row: 9 })
  tab.click("Call to the back left of the high terrace")
  expect saved_season(tab).calls == [corner, Terrace.middle.center(), Terrace.low.center()]
  click_at(tab, layout.place(water))
  expect saved_season(tab).calls == [corner, Terrace.middle.center(), water]
  for button in ["Whole flock", "Call to the back left of the high terrace"] { tab.click(button) }
  expect saved_season(tab).calls == [corner; 3]
  expect saved_farm(tab).harvests() == [40, 61] and saved_farm(tab).granary.rice() == 0
}

test "an older save that's left alone reaps the 32.5 kg that it did in the older game" {
  var older = json.decode<Farm>(older_save.utf8_lossy())
  while older.phase() == :growing { older.tend(:skip_to_evening) }
  expect wintered(older).harvests() == [40, 61, 32.5]
}

test "a second tab takes over the game, and the first follows it" {
  first = open_season()
  first.click("Resume")
  second = open_farm()
  skip_days(second, 3)
  wait(1s)
  expect text_of(first, ".date") == "Day 3 of 30" and first.is_visible("Resume")
  expect text_of(second, ".date") == "Day 3 of 30"
}

// The proofs stop at the rules, so this checks that the page adds nothing to them.
test "each control, and the clock, changes the saved farm just as the rules do" {
  var expected = farm_with(none, harvests: [40]).glimpse(21)
  tab = open_saved(farm_with(expected, harvests: [40]))

  tab.type("Middle terrace water", "2")
  expected.set_depth(:middle, 2)
  expect saved_farm(tab) == farm_with(expected, harvests: [40])

  tab.click("Whole flock")
  tab.click("Call to the front right of the low terrace")
  for brood in Brood.all { expected.call(brood, Spot { column: 9, row: 9 }) }
  tab.click("Blue brood")
  tab.click("Call to the yard")
  expected.call(:blue, hillside.pond)
  expect saved_farm(tab) == farm_with(expected, harvests: [40])

  tab.click("Carry the ducks off the middle terrace")
  expected.carry_off(:middle)
  expect saved_farm(tab) == farm_with(expected, harvests: [40])

  tab.click("Skip to evening")
  for _ in 0..12 { expected.advance() }
  expect saved_farm(tab) == farm_with(expected, harvests: [40])

  tab.click("4×")
  wait(2s)
  tab.click("Pause")
  stopped = saved_season(tab)
  expect stopped.day == 22
  play_to(edit expected, 22, stopped.turn)
  expect saved_farm(tab) == farm_with(expected, harvests: [40])
}

test "two tabs that are both played keep each other's moves" {
  var expected = Farm(7).glimpse(9)
  first = open_saved(farm_with(expected))
  second = open_farm()
  first.type("Low terrace water", "1")
  second.click("Call to the yard")
  first.click("Skip to evening")
  second.click("Skip to evening")

  expected.set_depth(:low, 1)
  for brood in Brood.all { expected.call(brood, hillside.pond) }
  for _ in 0..2 { expected.advance_to_dusk() }
  expect saved_farm(first) == farm_with(expected)
}

// Each thing that a player can decide about the farm, in an order that starts from a harvest.
type Move = tick | untick | go_on | plant | hatch | start | water | skip | call

fn make(move: Move, tab: BrowserTab) {
  match move {
    :tick => for name in ["Udon", "Tofu", "Anko"] { tab.click("Keep {name}") }
    :untick => tab.click("Keep Udon")
    :go_on => tab.click("On to year 4")
    :plant => tab.type("High terrace planting day", "3")
    :hatch => tab.type("Low terrace hatching day", "1")
    :start => start_paused(tab)
    :water => tab.type("Middle terrace water", "1")
    :skip => tab.click("Skip to evening")
    :call => for button in ["Call to the yard", "Skip to evening"] { tab.click(button) }
  }
}

// All that the page shows, apart from its passing news.
fn shown(tab: BrowserTab) -> List<Text> {
  tab.screen().lines().filter(line => not line.contains("brood has hatched!")).map(line => "{line}")
}

test "whatever the player decides is still there after a reload" {
  set_time_limit(120s)
  tab = open_saved(harvested_farm())
  for move in Move.all {
    before = shown(tab)
    make(move, tab)
    decided = shown(tab)
    tab.reload()
    expect decided != before and shown(tab) == decided
  }
}

// A browser doesn't tell a frozen tab about another's saves.
test "a tab that missed another's saves doesn't write its old farm over them" {
  tab = open_season()
  later = farm_with(none, harvests: [50, 90])
  store_farm(tab, later, is_heard: false)
  tab.type("Low terrace water", "3")
  expect saved_farm(tab) == later and text_of(tab, ".date") == "Year 3"
}

test "whatever the player decides is added to the newest save, even one that the tab missed" {
  set_time_limit(120s)
  tab = open_saved(harvested_farm())
  for i, move in Move.all {
    // Another tab's work is stood in for by a change to the first year's harvest.
    missed = json.encode(saved_farm(tab)).replace("[{400 + i},610", "[{401 + i},610")
    store_save(tab, missed, is_heard: false)
    make(move, tab)
    expect saved_farm(tab).harvests()[0].units == 401 + i
    expect saved_farm(tab) != json.decode<Farm>(missed)
  }
}

test "the game goes on while it can't be saved, and all of it is saved once it can be" {
  tab = open_season()
  tab.set_storage_full(true)
  skip_days(tab, 3)
  expect text_of(tab, ".date") == "Day 3 of 30"
  expect tab.has_text(css("body"), "Your changes couldn't be saved on this device.")
  tab.set_storage_full(false)
  skip_days(tab, 1)
  expect saved_season(tab).day == 4
}

test "a tab keeps its farm if the save is erased or spoiled under it" {
  tab = open_season()
  skip_days(tab, 2)
  text: Str? = each(none, "spoiled")
  store_save(tab, text, is_heard: each(true, false))
  skip_days(tab, 1)
  expect saved_season(tab).day == 3
}

test "Resume in a second window takes the clock from a first that's still running" {
  first = open_season()
  first.click("Resume")
  second = open_farm()
  wait(500ms)
  second.click("Resume")
  wait(1s)
  expect [first, second].map(tab => text_of(tab, "#pause")) == ["Resume", "Pause"]
}

test "the clock runs in just the window where it was last started, however that was done" {
  set_time_limit(120s)
  tabs = [open_season(), open_farm()]
  for i, control in ["4×", "Resume", "2×", "1×", "p", "4×", "p"] {
    (last, other) = (tabs[i % 2], tabs[1 - i % 2])
    if control == "p" { last.press_in("Low terrace water", "p") } else { last.click(control) }
    before = saved_farm(last)
    wait(1s)
    expect [last, other].map(tab => text_of(tab, "#pause")) == ["Pause", "Resume"]
    expect saved_farm(last) != before
  }
}
