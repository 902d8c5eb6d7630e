import test_tabs { BrowserTab, css }
import ./art/layout { place }
import ./helpers {
  click_at, open_saved, open_season, saved_farm, saved_season, store_farm, text_of,
}
import ./rules/farm { Farm }
import ./rules/helpers as fixtures { farm_with, harvested_farm, rich_hopper_year }
import ./rules/hillside { Spot }

with test_tabs

test "the keys choose a brood, call it, skip and resume" {
  tab = open_season()
  tab.focus("Low terrace water")
  for key in ["e", "e", "3", "y", "e"] { tab.press(key) }
  expect text_of(tab, ".roll-call dt") == "Still in the egg 8 | Yard 4"
  expect tab.attribute("Red brood", "aria-pressed") == "true"
  tab.press("o")
  expect tab.attribute("Own brood", "aria-pressed") == "true"
  tab.press("p")
  expect tab.is_visible("Pause")
}

fn hold_key(tab: BrowserTab, key: Str, repeats: Int) {
  tab.key_down(key)
  for _ in 0..repeats { tab.key_repeat(key) }
  tab.key_up(key)
}

test "a held E skips to one evening, and to the next only when it's pressed again" {
  set_time_limit(120s)
  tab = open_season()
  hold_key(tab, "e", 35)
  for _ in 0..2 {
    expect text_of(tab, ".date") == "Day 1 of 30" and text_of(tab, ".total") == "Day 1: 12 of 12"
    tab.reload()
  }

  tab.press("e")
  expect text_of(tab, ".date") == "Day 2 of 30" and text_of(tab, ".total") == "Day 2: 12 of 12"
}

test "a held P resumes once" {
  set_time_limit(120s)
  tab = open_season()
  hold_key(tab, "p", each(1, 2))
  expect text_of(tab, "#pause") == "Pause"
}

test "a held arrow key repeats, on the picture and on a slider" {
  set_time_limit(120s)
  tab = open_season()
  tab.click("Red brood")
  tab.focus(css("#hillside"))
  hold_key(tab, "right", 2)
  tab.press("enter")
  expect saved_season(tab).call_of(:red) == Spot { column: 8, row: 8 }

  tab.focus("Low terrace water")
  hold_key(tab, "right", 2)
  expect text_of(tab, "#terrace-low .depth b") == "7 cm"
}

// A second call to the same spot would leave no trace, so the first press's move is taken back
// before the key repeats.
fn do_repeats_act(tab: BrowserTab, key: Str, farm: Farm) -> Bool {
  tab.key_down(key)
  store_farm(tab, farm)
  shown = tab.screen()
  tab.key_repeat(key)
  has_acted = tab.screen() != shown or saved_farm(tab) != farm
  tab.key_up(key)
  has_acted
}

test "no shortcut, and no key that calls on the picture, does anything more for being held" {
  set_time_limit(120s)
  farm = farm_with(Farm(7).glimpse(10))
  tab = open_saved(farm)
  tab.press_in(css("#hillside"), "left")
  var keys: List<Text> = ["enter", "space"], repeating = List<Text>()
  for command in commands { keys.push(command.keys) }
  for key in keys {
    if do_repeats_act(tab, key, farm) { repeating.push(key) }
  }

  expect repeating == []
}

test "a button that's held down by a key is pressed once" {
  set_time_limit(120s)
  key = each("enter", "space")
  tab = open_saved(rich_hopper_year())
  for button in ["Buy a gate for the low terrace", "Start the season", "Pause", "Skip to evening"] {
    tab.focus(button)
    hold_key(tab, key, 3)
  }

  expect saved_farm(tab).fittings().gates == [false, false, true]
  expect text_of(tab, ".total") == "Day 1: 12 of 12" and text_of(tab, "#pause") == "Resume"
}

test "while planning and at the harvest, the keys and a click on the picture do nothing" {
  set_time_limit(120s)
  farm = each(Farm(7), harvested_farm())
  tab = open_saved(farm)
  shown = tab.screen()
  for key in ["p", "e", "y", "3"] {
    tab.press_in("Farm book", key)
    expect saved_farm(tab) == farm
  }

  click_at(tab, place(Spot { column: 9, row: 2 }))
  expect saved_farm(tab) == farm and tab.screen() == shown
}
