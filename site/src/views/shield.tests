import test_tabs { BrowserTab, css, wait }
import ../helpers { Device, open_saved, phone, saved_farm, store_farm, text_of }
import ../rules/farm { Farm }
import ../rules/helpers as fixtures { farm_at, reaping, wintered }
import ../rules/hillside { Spot }
import ../rules/season { dusk, turns_per_day }

with test_tabs

const laptop = Device { width: 1280, height: 720 }

// Clicks or taps a point of the window, whatever is there.
fn press_at(tab: BrowserTab, device: Device, x: F64, y: F64) {
  page = css(if tab.count(css("dialog.confirm")) > 0 { "dialog.confirm" } else { "html" })
  box = tab.bounding_box(page)
  if device.has_touch {
    tab.finger_down(page, x - box.x, y - box.y)
    tab.finger_up()
  } else {
    tab.point_at(page, x - box.x, y - box.y)
    tab.pointer_down()
    tab.pointer_up()
  }
}

// The point of the window that's this share of the way along a button.
fn point_on(tab: BrowserTab, button: Str, share: F64) -> (F64, F64) {
  box = tab.bounding_box(button)
  (box.x + share * box.width, box.y + box.height / 2.0)
}

test "a second press on 'On to year 2' does nothing, and the planner opens at the top" {
  set_time_limit(120s)
  (device, delay) = each((laptop, 700ms), (phone, 200ms), (phone, 700ms))
  harvested = reaping(Farm(7), 150)
  tab = open_saved(harvested, device: device)
  for name in ["Mochi", "Yuzu"] { tab.click("Keep {name}") }
  tab.scroll_by("Keep Yuzu", 0.0, 5000.0)
  (x, y) = point_on(tab, "On to year 2", 0.5)
  press_at(tab, device, x, y)
  wait(delay)
  press_at(tab, device, x, y)
  expect text_of(tab, ".date") == "Year 2" and saved_farm(tab) == wintered(harvested)
  expect tab.bounding_box(css("html")).y == 0.0

  wait(2s)
  if device.has_touch { tab.tap("Start the season") } else { tab.click("Start the season") }
  expect text_of(tab, ".date") == "Day 1 of 30"
}

test "the place takes no press until the second is up, however many there are, and then it does" {
  set_time_limit(120s)
  tab = open_saved(Exit.to_year.farm(), device: laptop)
  tab.hover("On to year 2")
  (x, y) = point_on(tab, "On to year 2", 0.5)
  press_at(tab, laptop, x, y)
  tab.scroll_by(css("h1"), 0.0, tab.bounding_box("Start the season").y + 22.0 - y)
  for (delay, date) in [(600ms, "Year 2"), (300ms, "Year 2"), (200ms, "Day 1 of 30")] {
    wait(delay)
    press_at(tab, laptop, x, y)
    expect text_of(tab, ".date") == date
  }
}

// Each button that puts another screen in place of its own.
table Exit   | button: Str {
  to_season  | "Start the season"
  to_harvest | "To the harvest"
  to_year    | "On to year 2"
  to_farm    | "Start over"
}

// A farm on which the button can be pressed.
fn Exit.farm(self) -> Farm {
  var farm = match self {
    :to_season | :to_farm => Farm(7)
    :to_harvest => farm_at(30, dusk)
    :to_year => farm_at(30, turns_per_day)
  }

  for bird in 0..2 { farm.choose(bird, true) }
  farm
}

// The clock may be running, so this leaves out where the ducks are.
fn choices(tab: BrowserTab) -> (Text, [Spot; 3]?) { (tab.screen(), saved_farm(tab).season?.calls) }

test "whichever button brings another screen, a second press near it within a second does nothing" {
  set_time_limit(180s)
  device = each(phone, laptop)
  tab = open_saved(Farm(7), device: device)
  var faults = Set<Text>()
  for exit in Exit.all {
    farm = exit.farm()
    for share in [0.1, 0.5, 0.9] {
      store_farm(tab, farm)
      tab.reload()
      if exit == :to_farm {
        for button in ["How to play", "Start a new farm"] { tab.click(button) }
      }

      tab.hover(exit.button)
      (x, y) = point_on(tab, exit.button, share)
      press_at(tab, device, x, y)
      expect not tab.is_visible(exit.button)
      if exit is :to_year | :to_farm and tab.bounding_box(css("html")).y != 0.0 {
        faults.add("{exit.button} opens the planner partway down")
      }

      wait(900ms)
      before = choices(tab)
      press_at(tab, device, x + 6.0, y - 10.0)
      if choices(tab) != before { faults.add("a press after {exit.button} acts") }
    }
  }

  expect faults == Set()
}

test "a press elsewhere on a new screen, or a key, works at once" {
  set_time_limit(120s)
  tab = open_saved(Exit.to_year.farm(), device: laptop)
  for button in ["On to year 2", "Farm book"] { tab.click(button) }
  expect tab.count(css(".book")) == 1

  store_farm(tab, Exit.to_year.farm())
  tab.reload()
  tab.click("On to year 2")
  tab.press_in("Start the season", "enter")
  expect text_of(tab, ".date") == "Day 1 of 30"
}
