import random
import test_tabs { BrowserTab, css }
import ../helpers { open_saved, phone, saved_farm, text_of }
import ../rules/farm { Farm }
import ../rules/helpers as fixtures { dawn, farm_at, farm_with }
import ../rules/hillside { Terrace }

with test_tabs

const high_water = "High terrace water"

// Puts a finger this share of the way along a slider, and takes it through these offsets from
// there.
fn hold_finger(tab: BrowserTab, slider: Str, share: F64, path: [(F64, F64)] = [], finger: Int = 1) {
  box = tab.bounding_box(slider)
  (x, y) = (2.0 + share * (box.width - 4.0), box.height / 2.0)
  tab.finger_down(slider, x, y, finger: finger)
  top = page_top(tab)
  for (across, down) in path {
    tab.finger_move(slider, x + across, y + down + top - page_top(tab), finger: finger)
  }
}

// The same, and then the finger lifts.
fn touch(tab: BrowserTab, slider: Str, share: F64, path: [(F64, F64)] = []) {
  hold_finger(tab, slider, share, path)
  tab.finger_up()
}

fn page_top(tab: BrowserTab) -> F64 { tab.bounding_box(css("main")).y }

test "a swipe up from the end of a terrace's slider scrolls the page, and leaves its water" {
  set_time_limit(120s)
  tab = open_saved(farm_at(1, dawn), device: phone)
  top = tab.bounding_box(high_water).y
  touch(tab, high_water, 1.0, [(0.0, -150.0)])
  expect tab.bounding_box(high_water).y < top - 100.0
  for _ in 0..2 {
    expect text_of(tab, ".depth b") == "4 cm | 4 cm | 4 cm" and tab.value(high_water) == "4"
    tab.reload()
  }
}

test "a sideways drag sets the water, and so does a tap" {
  set_time_limit(120s)
  tab = open_saved(farm_at(1, dawn), device: phone)
  touch(tab, high_water, 0.35, [(0.64 * tab.bounding_box(high_water).width, 0.0)])
  expect text_of(tab, ".depth b") == "12 cm | 4 cm | 4 cm" and tab.value(high_water) == "12"
  touch(tab, high_water, 0.0)
  expect text_of(tab, ".depth b") == "0 cm | 4 cm | 4 cm" and tab.value(high_water) == "0"
}

test "after a swipe, the keys and the mouse still set the slider" {
  set_time_limit(120s)
  tab = open_saved(farm_at(1, dawn), device: phone)
  touch(tab, high_water, 1.0, [(0.0, -150.0)])
  tab.press_in(high_water, "right")
  expect text_of(tab, "#terrace-high .depth b") == "5 cm"

  tab.hover(high_water)
  tab.pointer_down()
  tab.point_at(high_water, -20.0, -60.0)
  expect text_of(tab, "#terrace-high .depth b") == "0 cm"
}

test "a finger stops at what a dry year has left, and so does the thumb" {
  set_time_limit(120s)
  var farm = farm_with(none, harvests: [40], kind: :dry)
  farm.start_season()
  tab = open_saved(farm, device: phone)
  for path in [List<(F64, F64)>(), [(-30.0, 0.0)]] {
    touch(tab, high_water, 1.0, path)
    expect text_of(tab, ".depth b") == "4 cm | 3 cm | 3 cm" and tab.value(high_water) == "4"
  }
}

fn sliders_of(farm: Farm) -> List<Text> {
  if farm.phase() == :growing { return Terrace.all.map(terrace => "{terrace.label} water") }
  var labels: List<Text> = ["Day to glimpse"]
  for terrace in Terrace.all {
    for date in ["planting", "hatching"] { labels.push("{terrace.label} {date} day") }
  }

  labels
}

fn bring_to_middle(tab: BrowserTab, slider: Str) {
  tab.hover(slider)
  tab.scroll_by(slider, 0.0, tab.bounding_box(slider).y - 400.0)
}

test "a swipe from anywhere on any slider changes nothing, even for a moment" {
  set_time_limit(180s)
  farm = each(Farm(7), farm_at(1, dawn))
  (tab, sliders) = (open_saved(farm, device: phone), sliders_of(farm))
  expect tab.count(css("input")) == sliders.size

  var rng = random.new(1), changed = Set<Text>()
  for slider in sliders {
    // A thumb may slip sideways before it sets off, and may veer off once the page is moving.
    for (slip, slant, veer) in [(0.0, 0.0, 0.0), (0.0, 95.0, 95.0), (9.0, -15.0, 160.0)] {
      bring_to_middle(tab, slider)
      (shown, top, box, share) =
        (tab.screen(), page_top(tab), tab.bounding_box(slider), rng.float())
      inward = if box.x + share * box.width < 195.0 { 1.0 } else { -1.0 }
      down = if top < -150.0 { 100.0 } else { -100.0 }
      hold_finger(tab, slider, share, [(slip, 0.0), (inward * slant, down), (inward * veer, down)])
      if saved_farm(tab) != farm or tab.screen() != shown { changed.add(slider) }
      tab.finger_up()
      if saved_farm(tab) != farm or tab.screen() != shown { changed.add(slider) }
      expect page_top(tab) != top
    }
  }

  expect changed == Set()
}

test "a second finger that lands on a slider while the page is scrolling changes nothing" {
  set_time_limit(120s)
  tab = open_saved(farm_at(1, dawn), device: phone)
  hold_finger(tab, high_water, 0.35, [(0.0, -150.0)])
  hold_finger(tab, "Middle terrace water", 1.0, finger: 2)
  for finger in [2, 1] { tab.finger_up(finger: finger) }
  expect saved_farm(tab) == farm_at(1, dawn) and tab.value("Middle terrace water") == "4"
}

test "every slider takes a tap, and follows a sideways drag before the finger lifts" {
  set_time_limit(180s)
  farm = each(Farm(7), farm_at(1, dawn))
  tab = open_saved(farm, device: phone)
  for slider in sliders_of(farm) {
    figure = css("label:has([aria-label='{slider}']) b, .water:has([aria-label='{slider}']) b")
    bring_to_middle(tab, slider)
    touch(tab, slider, 1.0)
    expect tab.texts(figure)[0].cut(' ').0 == tab.attribute(slider, "max")
    hold_finger(tab, slider, 1.0, [(4.0 - tab.bounding_box(slider).width, 12.0)])
    expect tab.texts(figure)[0].cut(' ').0 == tab.attribute(slider, "min")
    tab.finger_up()
    expect tab.value(slider) == tab.attribute(slider, "min")
  }
}
