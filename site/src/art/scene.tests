import json
import test_tabs { BoundingBox, BrowserTab, css, wait }
import ../helpers {
  color_now, on_canvas, open_saved, open_season, point_at, saved_season, skip_days, text_of,
}
import ../rules/ducks { DuckGrams }
import ../rules/farm { Farm }
import ../rules/helpers as fixtures {
  at, farm_with, ordinary_eggs, plot_at, with_field, with_spots,
}
import ../rules/plan { first_plan }
import ../rules/plots { Plot }
import ../rules/rice { Rice }

// A first evening with a duck of 2,400 g at each of these spots. The rest are still eggs.
fn evening_with(spots: [Spot]) -> Season {
  var flock = ordinary_eggs()
  for bird, spot in spots {
    flock[bird] = Duck { ..flock[bird], grams: 2400, spot, busy_turns: dusk, knows_grain: true }
  }

  var plan = copy first_plan
  for brood in 0..spots.size / 4 { plan.dates[brood].hatching = 1 }
  var season = Season(plan, flock, 1)
  season.advance_to_dusk()
  season
}

fn open_evening(season: Season) -> BrowserTab {
  tab = open_saved(farm_with(season))
  wait(2s)
  tab
}

// A number's paper shows above and below its digits.
fn has_number(tab: BrowserTab, point: Point) -> Bool {
  [-8.5, 8.5].all(down => color_now(tab, point.plus(0.0, down)) == (0xff, 0xf3, 0xc9))
}

// Only a number with two digits has ink this far to the left.
fn has_two_digits(tab: BrowserTab, point: Point) -> Bool {
  [-6.5, -5.5].any(
    across => [-3.0, 0.0, 4.0].any(down => color_now(tab, point.plus(across, down)).0 < 160)
  )
}

fn over_head(season: Season, bird: Int) -> Point {
  puppets.station(season.flock[bird], bird).plus(0.0, -63.3)
}

fn numbers_over(flock: Flock, watched: Bird? = none) -> List<Point> {
  settled = List.filled_by(12, bird => Puppet(flock[bird], bird))
  numbers_for(HeadCount(flock), flock, settled, watched).map(number => number.point)
}

test "at dusk each duck has a number over it, in the order of the count, until morning"
    with test_tabs {
  set_time_limit(120s)
  season = evening_with(List.filled_by(12, bird => at(1 + 3 * (bird % 4), 9 - 3 * (bird / 4))))
  tab = open_evening(season)
  heads = List.filled_by(12, bird => over_head(season, bird))
  expect heads.map(head => has_number(tab, head)) == [true; 12]

  // The low terrace is counted last, so its birds are numbers 9 to 12.
  expect heads.map(head => has_two_digits(tab, head)) == List.filled_by(12, bird => bird is 1..=3)

  tab.click("Resume")
  wait(3250ms)
  expect tab.is_visible("Day 2 of 30") and not heads.any(head => has_number(tab, head))
}

// What each digit looks like in a bold font. Some fonts give the 1 no foot.
const digits = "01234567891"

const digit_shapes: List<Text> = [
  "..###.. #####.. ######. ######. ...###. ######. .###### ####### .#####. .#####. ...####",
  ".#####. #####.. ####### ####### ...###. ######. .###### ####### ####### ####### .######",
  "##...## ..###.. ....### ....### ..####. ##..... ###.... ....### ##...## ##...## #######",
  "##...## ..###.. ....### ....### .##.##. ####... ##..... ....##. ##..### ##...## ....###",
  "##...## ..###.. ....### ..####. .#..##. ######. ####### ...###. .#####. ##..### ....###",
  "##...## ..###.. ...###. ..####. ##..##. ....### ####### ...##.. .#####. ####### ....###",
  "##...## ..###.. ..###.. ....### ####### .....## ##...## ..###.. ##...## .###### ....###",
  "##...## ..###.. .###... ....### ####### .....## ##...## ..##... ##...## ....### ....###",
  ".#####. ####### ####### ####### ....##. ####### ####### .###... ####### ######. ....###",
  "..###.. ####### ####### ######. ....##. #####.. .#####. .##.... .#####. #####.. ....###",
]

// How many dots of the ink differ from a digit's shape, with its top left corner put here.
fn mismatch(ink: [(Int, Int)], digit: Int, left: Int, top: Int) -> Int {
  is_inked = ink.map(
    ((x, y)) => 0 <= x - left < 7
      and 0 <= y - top < 10
      and digit_shapes[y - top][8 * digit + x - left] == '#'
  )
  shape = digit_shapes.sum(row => row.bytes[8 * digit..8 * digit + 7].count(dot => dot == '#'))
  shape + ink.size - 2 * is_inked.count(it => it)
}

fn read_digit(ink: [(Int, Int)]) -> Text {
  var best = 0, fewest = Int.max_value()
  for digit in 0..digits.size {
    for left in -9..=3 {
      for top in -6..=-3 {
        dots = mismatch(ink, digit, left, top)
        if dots < fewest { (best, fewest) = (digit, dots) }
      }
    }
  }

  "{digits[best..best + 1]}"
}

// Reads the number that's painted at this point, from the canvas's pixels.
fn read_number(tab: BrowserTab, point: Point) -> Text {
  (center, unit) = (on_canvas(tab, point), on_canvas(tab, Point { x: 1.0, y: 1.0 }).x)
  var ink = List<(Int, Int)>()
  for x in -9..=9 {
    for y in -6..=6 {
      if x * x + y * y > 102 { continue }  // The badge's rim is inked too.
      color = tab.color_at(css("#hillside"), center.x + unit * F64(x), center.y + unit * F64(y))
      if color.r < 160 { ink.push((x, y)) }
    }
  }

  if ink.all(dot => dot.0.abs() <= 5) { return read_digit(ink) }
  read_digit(ink.filter(dot => dot.0 < 0)) + read_digit(ink.filter(dot => dot.0 > 0))
}

test "the picture reads 1 to 12, each once, with 1 to 4 over the eggs" with test_tabs {
  set_time_limit(180s)
  tab = open_season()
  tab.resize(1280, 800, pixel_ratio: 2.0)
  skip_days(tab, 5)
  wait(2s)
  points = numbers_over(saved_season(tab).flock)
  expect points.map(point => read_number(tab, point)).join(" ") == "1 2 3 4 5 6 7 8 9 10 11 12"
  expect points.map(point => point.distance(place(nest)) < 90.0) == List.filled_by(12, i => i < 4)
}

test "all twelve numbers can be seen, however the birds crowd together" with test_tabs {
  set_time_limit(120s)
  spots: List<Spot> = each([], [nest; 8], [at(0, 0); 12], [at(0, 1); 12], [at(10, 0); 12])
  season = evening_with(spots)
  tab = open_evening(season)
  expect numbers_over(season.flock).map(point => point.y > 12.0 and has_number(tab, point))
    == [true; 12]
}

test "the arrow over a watched duck hides no number" with test_tabs {
  season = evening_with([at(5, 5); 12])
  tab = open_evening(season)
  tab.click("Bird 0")
  wait(500ms)
  expect numbers_over(season.flock, watched: 0).map(point => has_number(tab, point)) == [true; 12]
}

// The arrow bounces, but it always covers these points.
fn has_arrow(tab: BrowserTab, head: Point) -> Bool {
  [-19.0, -15.0].all(down => color_now(tab, head.plus(0.0, down)) == (0xff, 0xd2, 0x3f))
}

test "no number hides the arrow over a watched duck in a huddle" with test_tabs {
  season = evening_with([hillside.pond; 12])
  tab = open_evening(season)
  tab.click("Bird 1")
  wait(500ms)
  expect has_arrow(tab, over_head(season, 1))
}

test "whichever duck is watched, its arrow can be seen" with test_tabs {
  set_time_limit(120s)
  spots: List<Spot> = each([hillside.pond; 12], List.filled_by(12, bird => at(5, 4 + bird % 3)))
  season = evening_with(spots)
  tab = open_evening(season)
  for bird in 0..12 {
    tab.click("Bird {bird}")
    wait(250ms)
    expect has_arrow(tab, over_head(season, bird))
  }
}

test "the caption hides no number, even on a phone" with test_tabs {
  set_time_limit(120s)
  season = evening_with([hillside.pond; 12])
  tab = open_evening(season)
  tab.resize(each(360, 1280), 740)
  watched: Bird? = each(none, 0)
  if watched is some(bird) { tab.click("Bird {bird}") }
  caption = tab.bounding_box(css(".caption"))
  expect not numbers_over(season.flock, watched: watched)
    .any(point => badge_at(tab, point).overlaps(caption))
}

test "at any size of window, the longest caption is clear of wherever a number can be"
    with test_tabs {
  set_time_limit(120s)
  season = evening_with([])
  var field = copy season.field
  rice = json.decode<Rice>(`{"age": 18, "flattened": 40, "eaten": 10}`)
  field.plots[plot_at(9, 2)] = Plot { rice, weed: :rank, has_hopper: true, has_snail: true }
  tab = open_saved(farm_with(with_field(season, json.encode(field))))
  for (width, height) in [
    (320, 600), (599, 800), (600, 800), (900, 500), (1280, 600), (1280, 800),
  ] {
    tab.resize(width, height)
    point_at(tab, place(at(9, 2)))
    expect text_of(tab, ".caption").char_count() > 120
    (canvas, caption) = (tab.bounding_box(css("#hillside")), tab.bounding_box(css(".caption")))
    top = badge_at(tab, Point { x: 0.0, y: layout.highest_label }).y
    expect not caption.overlaps(BoundingBox {
      ..canvas,
      y: top,
      height: canvas.y + canvas.height - top,
    })
  }
}

// The color on the body of each blue duck, if it were painted where this season has it.
fn blue_bodies(tab: BrowserTab, season: Season) -> List<(Int, Int, Int)> {
  List.filled_by(
    4,
    bird => color_now(tab, puppets.station(season.flock[bird], bird).plus(0.0, -8.0)),
  )
}

// The high terrace is near enough to the pond for a puppet to glide there.
test "carried ducks are painted on the pond in the very next frame" with test_tabs {
  set_time_limit(120s)
  season = with_spots(Farm(7).glimpse(14), :blue, [at(4, 1), at(6, 1), at(7, 2), at(5, 3)])
  var carried = copy season
  carried.carry_off(:high)
  tab = open_saved(farm_with(season))
  tab.set_frame_rate(50)
  wait(100ms)
  expect blue_bodies(tab, carried).all(((r, _, b)) => b > r)

  tab.click("Carry the ducks off the high terrace")
  wait(20ms)
  expect blue_bodies(tab, carried).all(((r, _, b)) => r > b)
}

// Where a number that's painted at this point is in the window.
fn badge_at(tab: BrowserTab, point: Point) -> BoundingBox {
  canvas = tab.bounding_box(css("#hillside"))
  (corner, size) = (on_canvas(tab, point.plus(-12.5, -12.5)), 25.0 * canvas.width / layout.width)
  BoundingBox { x: canvas.x + corner.x, y: canvas.y + corner.y, width: size, height: size }
}

// There are only three spots to share, so that the birds crowd each other.
type Huddle = Int where 0 <= it < 3

test "wherever the birds are, their numbers are apart and inside the picture" (
  spots: [Spot; 3],
  perches: [(Huddle, DuckGrams); 12],
  watched: Bird?,
) {
  var flock = ordinary_eggs()
  for bird, (huddle, grams) in perches {
    flock[bird] = Duck { ..flock[bird], spot: spots[huddle], grams }
  }

  points = numbers_over(flock, watched: watched)
  expect points.size == 12
  for i, point in points {
    expect 13.0 < point.x < layout.width - 13.0
      and layout.highest_label <= point.y < layout.height - 13.0
    expect points[..i].all(other => other.distance(point) >= 24.0)
  }
}
