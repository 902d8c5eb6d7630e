import random
import test_tabs { BrowserTab, css, wait }
import ./art/layout { place }
import ./helpers {
  click_at, cloth_color, color_at, color_now, has_flag, on_canvas, open_saved, open_season, phone,
  point_at, saved_farm, saved_season, skip_days, text_of,
}
import ./rules/farm { Farm }
import ./rules/helpers as fixtures { farm_at, farm_with }
import ./rules/hillside { Terrace }
import ./rules/report { describe_spot }
import ./rules/season { dusk }

with test_tabs

const far_corner = Spot { column: 9, row: 2 }

test "a flag can be dragged, and one that's dropped in the sky stays where it was" {
  tab = open_season()
  handle = flag_handle(:violet, Terrace.middle.center())
  click_at(tab, handle)
  expect tab.attribute("Violet brood", "aria-pressed") == "true"
  expect has_flag(tab, :violet, Terrace.middle.center())

  for (drop, expected) in [
    (Point { x: 500.0, y: 60.0 }, Terrace.middle.center()),
    (flag_handle(:violet, far_corner), far_corner),
  ] {
    point_at(tab, handle)
    tab.pointer_down()
    point_at(tab, drop)
    tab.pointer_up()
    expect has_flag(tab, :violet, expected)
  }
}

test "pointing at a plot describes it" {
  tab = open_season()
  point_at(tab, place(far_corner))
  expect text_of(tab, ".caption") == "Not planted"
  point_at(tab, place(Terrace.low.center()))
  expect text_of(tab, ".caption") == "Seedlings"
}

test "a reload comes back to the same day and the same calls, paused" {
  tab = open_season()
  skip_days(tab, 3)
  tab.click("Whole flock")
  click_at(tab, place(far_corner))
  tab.click("Resume")
  tab.reload()
  wait(4s)
  expect text_of(tab, ".date") == "Day 3 of 30" and tab.is_visible("Resume")
  expect has_flag(tab, :red, far_corner)
}

test "a press that began off the picture calls nobody when it ends there" {
  tab = open_season()
  skip_days(tab, 2)
  tab.click("Whole flock")
  tab.point_at(css("h1"), 5.0, 5.0)
  tab.pointer_down()
  point_at(tab, place(far_corner))
  tab.pointer_up()
  expect has_flag(tab, :red, Terrace.low.center())
}

test "a tap calls the ducks on a phone" {
  tab = open_season(device: phone)
  skip_days(tab, 2)
  tab.click("Whole flock")
  Point { x, y } = on_canvas(tab, place(far_corner))
  tab.finger_down(css("#hillside"), x, y)
  tab.finger_up()
  skip_days(tab, 2)
  expect text_of(tab, ".roll-call dt") == "Still in the egg 8 | High terrace 4"
}

fn swipe(tab: BrowserTab, from: Point, to: Point) {
  (start, end) = (on_canvas(tab, from), on_canvas(tab, to))
  tab.finger_down(css("#hillside"), start.x, start.y)
  tab.finger_move(css("#hillside"), end.x, end.y)
  tab.finger_up()
}

test "a finger can drag a flag up the hill" {
  tab = open_season(device: phone)
  skip_days(tab, 2)
  swipe(tab, flag_handle(:red, Terrace.low.center()), flag_handle(:red, Spot { column: 5, row: 3 }))
  expect has_flag(tab, :red, Spot { column: 5, row: 3 })
}

test "a flag follows a finger in every direction, and the page stays still" {
  set_time_limit(120s)
  tab = open_season(device: phone)
  skip_days(tab, 2)
  top = tab.bounding_box(css("#hillside")).y
  var from = Terrace.low.center()
  for (column, row) in [(9, 8), (2, 8), (2, 2), (2, 9), (7, 0), (4, 9), (1, 1), (8, 7)] {
    to = Spot { column, row }
    swipe(tab, flag_handle(:red, from), flag_handle(:red, to))
    expect saved_season(tab).call_of(:red) == to
    expect tab.bounding_box(css("#hillside")).y == top
    from = to
  }
}

const back_left = Spot { column: 2, row: 4 }
const back_right = Spot { column: 9, row: 4 }

// The evening of day 5, with the violet flag at the middle terrace's back left.
fn open_with_flag_at_the_back() -> BrowserTab {
  tab = open_season()
  skip_days(tab, 5)
  for button in ["Violet brood", "Call to the back left of the middle terrace", "Whole flock"] {
    tab.click(button)
  }

  // The rings that spread from the call have to fade.
  wait(1s)
  tab
}

// The ring is white, though the dusk dims it. Nothing else at both ends of a plot is as blue.
fn has_ring(tab: BrowserTab, spot: Spot) -> Bool {
  wait(250ms)
  radius = 36.0 * layout.scale_at(place(spot).y)
  [-radius, radius].all(across => color_now(tab, place(spot).plus(across, 0.0)).2 > 215)
}

test "a flag that's dragged by its cloth along the back row lands on that row" {
  set_time_limit(120s)
  tab = open_with_flag_at_the_back()
  is_finger = each(false, true)
  (start, end) = (
    on_canvas(tab, flag_handle(:violet, back_left)),
    on_canvas(tab, flag_handle(:violet, back_right)),
  )
  if is_finger {
    tab.finger_down(css("#hillside"), start.x, start.y)
    tab.finger_move(css("#hillside"), end.x, end.y)
  } else {
    tab.point_at(css("#hillside"), start.x, start.y)
    tab.pointer_down()
    tab.point_at(css("#hillside"), end.x, end.y)
  }

  expect [3, 4, 5].map(row => has_ring(tab, Spot { column: 9, row })) == [false, true, false]
  if is_finger { tab.finger_up() } else { tab.pointer_up() }
  expect saved_season(tab).calls == [Terrace.high.center(), back_right, Terrace.low.center()]
}

test "a mouse on a cloth points at no plot, and a click there only chooses the brood" {
  set_time_limit(120s)
  tab = open_with_flag_at_the_back()
  (before, behind) = (saved_farm(tab), Spot { column: 2, row: 3 })
  point_at(tab, place(behind))
  expect has_ring(tab, behind) and text_of(tab, ".caption") == "Not planted"

  point_at(tab, flag_handle(:violet, back_left))
  expect not has_ring(tab, behind) and not has_ring(tab, back_left)
  expect text_of(tab, ".caption").starts_with("Click the water")

  tab.pointer_down()
  expect not has_ring(tab, behind)
  tab.pointer_up()
  expect tab.attribute("Violet brood", "aria-pressed") == "true" and saved_farm(tab) == before
}

// Where a flag lands if its cloth is moved this far: on the spot nearest its foot, if any is near.
fn landing(brood: Brood, from: Spot, across: F64, down: F64) -> Spot? {
  foot = flag_handle(brood, from).plus(across - 10.0, down + 44.0)
  var nearest: Spot? = none, gap = 55.0
  for row in 0..=9 {
    for column in 1..=10 {
      spot = Spot { column, row }
      if place(spot).distance(foot) < gap { (nearest, gap) = (spot, place(spot).distance(foot)) }
    }
  }

  nearest
}

test "wherever a flag is held and dropped, it lands on the spot that was shown, nearest its foot" {
  set_time_limit(120s)
  (season, brood) = (Farm(7).glimpse(21), each(Brood.blue, :violet, :red))
  tab = open_saved(farm_with(season))
  var calls = copy season.calls, rng = random.new(u64(Int(brood))), landings = 0
  for _ in 0..20 {
    from = calls[Int(brood)]
    grip = flag_handle(brood, from).plus(16.0 * rng.float() - 8.0, 16.0 * rng.float() - 8.0)
    drop = Point { x: 50.0 + 900.0 * rng.float(), y: 80.0 + 600.0 * rng.float() }
    expected = landing(brood, from, drop.x - grip.x, drop.y - grip.y)

    point_at(tab, grip)
    expect text_of(tab, ".caption").starts_with("Click the water")
    tab.pointer_down()
    point_at(tab, drop)
    if expected is some(spot) {
      expect text_of(tab, ".caption") == describe_spot(season.field, spot) and has_ring(tab, spot)
      calls[Int(brood)] = spot
      landings += 1
    } else {
      expect text_of(tab, ".caption").starts_with("Click the water")
    }

    tab.pointer_up()
    expect saved_season(tab).calls == calls
  }

  expect 10 <= landings < 20
}

test "a flag is painted in the hand that drags it, and no other brood goes with it" {
  set_time_limit(120s)
  tab = open_with_flag_at_the_back()
  grip = flag_handle(:violet, back_left)
  point_at(tab, grip)
  tab.pointer_down()
  point_at(tab, grip.plus(300.0, -200.0))
  expect color_at(tab, grip.plus(300.0, -200.0)) == cloth_color(:violet)
    and not has_flag(tab, :violet, back_left)

  tab.press("a")
  expect tab.attribute("Whole flock", "aria-pressed") == "true"
  point_at(tab, flag_handle(:violet, back_right))
  tab.pointer_up()
  expect saved_season(tab).calls == [Terrace.high.center(), back_right, Terrace.low.center()]
}

fn drag(tab: BrowserTab, from: Point, to: Point) {
  point_at(tab, from)
  tab.pointer_down()
  point_at(tab, to)
  tab.pointer_up()
}

// The terraces bow, so a level drag strays a little from its row.
test "any flag that's dragged level along any row stays in that row" {
  set_time_limit(120s)
  brood = each(Brood.blue, :violet, :red)
  tab = open_saved(farm_with(Farm(7).glimpse(1)))
  var from = brood.home.center()
  for row in 0..=9 {
    for column in [1, 10, 3, 7] {
      (to, grip) = (Spot { column, row }, flag_handle(brood, from))
      drop = flag_handle(brood, to)
      drag(tab, grip, if from.row == row { Point { x: drop.x, y: grip.y } } else { drop })
      expect saved_season(tab).call_of(brood) == to
      from = to
    }
  }
}

test "a swipe that starts anywhere else scrolls the page, and calls nobody" {
  tab = open_season(device: phone)
  skip_days(tab, 2)
  (top, before) = (tab.bounding_box(css("#hillside")).y, saved_farm(tab))
  swipe(tab, place(Spot { column: 9, row: 9 }), place(far_corner))
  expect tab.bounding_box(css("#hillside")).y < top and saved_farm(tab) == before
}

test "each corner's button calls to that corner" {
  tab = open_season()
  tab.click("Red brood")
  for (corner, column, row) in [
    ("back left", 2, 4), ("back right", 9, 4), ("front left", 2, 6), ("front right", 9, 6),
  ] {
    tab.click("Call to the {corner} of the middle terrace")
    expect has_flag(tab, :red, Spot { column, row })
  }
}

test "the keys can tell what's in a plot, and call a brood to it" {
  tab = open_season()
  tab.click("Red brood")
  for key in ["left", "up", "up", "up"] { tab.press_in(css("#hillside"), key) }
  expect text_of(tab, ".caption") == "Not planted"
  tab.press("enter")
  expect saved_season(tab).call_of(:red) == Spot { column: 4, row: 5 }
}

test "wherever a mouse can point, the keys can too, and they describe and call to the same spot" {
  set_time_limit(300s)
  season = Farm(7).glimpse(21)
  tab = open_saved(farm_with(season))
  tab.click("Whole flock")
  tab.focus(css("#hillside"))

  // These go past the edge, so that the tour starts from the yard's left end.
  for _ in 0..10 {
    for key in ["up", "left"] { tab.press(key) }
  }

  for row in 0..=9 {
    is_rightward = row % 2 == 0
    for step in 1..=10 {
      spot = Spot { column: if is_rightward { step } else { 11 - step }, row }
      expect text_of(tab, ".caption") == describe_spot(season.field, spot)
      if spot.column == row + 1 {
        tab.press("space")
        expect saved_season(tab).calls == [spot; 3]
      }

      tab.press(if is_rightward { "right" } else { "left" })
    }

    tab.press("down")
  }

  tab.press("tab")
  expect text_of(tab, ".caption").starts_with("Click the water")
}

test "a right click calls nobody, and a key does nothing with Ctrl or Alt" {
  set_time_limit(120s)
  evening = farm_at(9, dusk)
  tab = open_saved(evening)
  tab.right_click(css("#hillside"))
  expect saved_farm(tab) == evening

  tab.click("Red brood")
  tab.press_in(css("#hillside"), "right")
  for key in ["ctrl+left", "alt+up", "ctrl+enter", "ctrl+e"] {
    tab.press(key)
    expect saved_farm(tab) == evening
  }

  tab.press("enter")
  calls = [Terrace.high.center(), Terrace.middle.center(), Spot { column: 6, row: 8 }]
  expect saved_season(tab).calls == calls

  // A left click in the same place does call.
  tab.click(css("#hillside"))
  expect saved_season(tab).calls != calls
}
