import test_tabs { BrowserTab, css, wait }
import ../helpers { open_saved, open_saved_on_phone, reaping, saved_farm, text_of, wintered }
import ../rules/farm { Farm }

with test_tabs

data Device { width: Int, height: Int, has_touch: Bool = false }

const laptop = Device { width: 1280, height: 720 }
const phone = Device { width: 390, height: 800, has_touch: true }

fn open_on(device: Device, farm: Farm) -> BrowserTab {
  tab = if device.has_touch { open_saved_on_phone(farm) } else { open_saved(farm) }
  tab.resize(device.width, device.height)
  tab
}

// Clicks or taps a point of the window, whatever is there.
fn press_at(tab: BrowserTab, device: Device, x: F64, y: F64) {
  (page, box) = (css("html"), tab.bounding_box(css("html")))
  if device.has_touch {
    tab.finger_down(page, x - box.x, y - box.y)
    tab.finger_up()
  } else {
    tab.point_at(page, x - box.x, y - box.y)
    tab.pointer_down()
    tab.pointer_up()
  }
}

// The point of the window that's this share of the way along a button.
fn point_on(tab: BrowserTab, button: Str, share: F64) -> (F64, F64) {
  box = tab.bounding_box(button)
  (box.x + share * box.width, box.y + box.height / 2.0)
}

test "a second press on 'On to year 2' does nothing, and the planner opens at the top" {
  set_time_limit(120s)
  (device, delay) = each((laptop, 700ms), (phone, 200ms), (phone, 700ms))
  harvested = reaping(Farm(7), 1500)
  tab = open_on(device, harvested)
  for name in ["Mochi", "Yuzu"] { tab.click("Keep {name}") }
  tab.scroll_by("Keep Yuzu", 0.0, 5000.0)
  (x, y) = point_on(tab, "On to year 2", 0.5)
  press_at(tab, device, x, y)
  wait(delay)
  press_at(tab, device, x, y)
  expect text_of(tab, ".date") == "Year 2" and saved_farm(tab) == wintered(harvested)
  expect tab.bounding_box(css("html")).y == 0.0

  wait(2s)
  if device.has_touch { tab.tap("Start the season") } else { press_at(tab, device, x, y) }
  expect text_of(tab, ".date") == "Day 1 of 30"
}
