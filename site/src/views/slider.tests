import test_tabs { BrowserTab, css }
import ../helpers { open_saved_on_phone, saved_farm, text_of }
import ../rules/farm { Farm }

with test_tabs

const high_water = "High terrace water"

fn first_morning() -> Farm {
  var farm = Farm(7)
  farm.start_season()
  farm
}

// Puts a finger this share of the way along a slider, and takes it through these offsets from
// there.
fn touch(tab: BrowserTab, slider: Str, share: F64, path: [(F64, F64)] = []) {
  box = tab.bounding_box(slider)
  (x, y) = (2.0 + share * (box.width - 4.0), box.height / 2.0)
  tab.finger_down(slider, x, y)
  for (across, down) in path {
    scrolled = box.y - tab.bounding_box(slider).y
    tab.finger_move(slider, x + across, y + down + scrolled)
  }

  tab.finger_up()
}

fn page_top(tab: BrowserTab) -> F64 { tab.bounding_box(css("main")).y }

test "a swipe up from the end of a terrace's slider scrolls the page, and leaves its water" {
  set_time_limit(120s)
  tab = open_saved_on_phone(first_morning())
  top = tab.bounding_box(high_water).y
  touch(tab, high_water, 1.0, [(0.0, -150.0)])
  expect tab.bounding_box(high_water).y < top - 100.0
  for _ in 0..2 {
    expect text_of(tab, ".depth b") == "4 cm | 4 cm | 4 cm" and tab.value(high_water) == "4"
    tab.reload()
  }
}

test "a sideways drag sets the water, and so does a tap" {
  set_time_limit(120s)
  tab = open_saved_on_phone(first_morning())
  touch(tab, high_water, 0.35, [(0.64 * tab.bounding_box(high_water).width, 0.0)])
  expect text_of(tab, ".depth b") == "12 cm | 4 cm | 4 cm" and tab.value(high_water) == "12"
  touch(tab, high_water, 0.0)
  expect text_of(tab, ".depth b") == "0 cm | 4 cm | 4 cm" and tab.value(high_water) == "0"
}
