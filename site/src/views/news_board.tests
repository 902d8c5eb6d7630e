import json
import test_tabs { BoundingBox, BrowserTab, css, wait }
import ../helpers {
  open_farm, open_saved, open_season, saved_farm, skip_days, start_paused, text_of,
}
import ../rules/ducks { Brood, Duck }
import ../rules/helpers as fixtures {
  complete_farm, farm_with, field_of, ordinary_eggs, reaping, rich_hopper_year, wintered,
  with_field,
}
import ../rules/hillside { Terrace }
import ../rules/news { news_between }
import ../rules/plan { Dates, Plan }
import ../rules/season { Season }

with test_tabs

test "a hatching is announced once, and not again after a reload" {
  tab = open_season()
  skip_days(tab, 2)
  expect tab.is_visible("The red brood has hatched!") and news_shown(tab).size == 1
  tab.reload()
  skip_days(tab, 1)
  expect news_shown(tab) == []
}

// The picture, which has all the birds, numbers and flags, and every control.
fn game_boxes(tab: BrowserTab) -> List<BoundingBox> {
  tab.bounding_boxes(css("canvas, :is(.top-bar, .outdoors, .panel) :is(button, input)"))
}

fn is_clear_of_the_game(tab: BrowserTab, news: Str) -> Bool {
  boxes = game_boxes(tab)
  tab.bounding_boxes(css("main *", text: news)).all(it => not boxes.any(box => box.overlaps(it)))
}

fn news_shown(tab: BrowserTab) -> List<Text> {
  lines = tab.screen().lines()
  lines
    .filter(line => line.contains("brood has") or line.contains("brood, has"))
    .map(line => "{line}")
}

test "after quick skips the news can be read, and covers nothing" {
  set_time_limit(120s)
  tab = open_season()
  tab.resize(each(1280, 390), 800)
  skip_days(tab, 5)
  wait(2s)
  news = "The violet brood has hatched!"
  expect tab.is_visible(news) and is_clear_of_the_game(tab, news)
  expect tab.bounding_boxes(css("main *", text: news)).all(it => 0.0 <= it.y <= 800.0 - it.height)
}

test "a season's news goes when the harvest is shown, and doesn't come back" {
  set_time_limit(120s)
  tab = open_season()
  tab.resize(each(1280, 390), 800)
  skip_days(tab, 30)
  expect news_shown(tab) != []
  tab.click("To the harvest")
  expect news_shown(tab) == []
  for button in ["Keep Mochi", "Keep Yuzu", "On to year 2", "Start the season"] {
    tab.click(button)
  }

  expect news_shown(tab) == []
}

test "a brood that hatches on day 1 is announced once" {
  set_time_limit(120s)
  tab = open_farm()
  tab.type("Low terrace hatching day", "1")
  tab.click("Start the season")
  expect tab.is_visible("The red brood has hatched!") and news_shown(tab).size == 1
  tab.reload()
  expect news_shown(tab) == []
  skip_days(tab, 2)
  expect news_shown(tab) == []
}

// A morning before three ducks with the longest name each discover the grain. A brood has one piece
// of news a day at most, so there can't be more at once.
fn morning_of_most_news() -> Season {
  var flock = ordinary_eggs()
  for edit duck in flock {
    duck = Duck { ..duck, name: "Drizzle", grams: 2400, spot: duck.brood.home.center() }
  }

  plan = Plan { dates: [Dates { planting: 1, hatching: 1 }; 3] }
  for seed in 1..100 {
    morning = with_field(Season(plan, flock, u32(seed)), json.encode(field_of(18, 8)))
    var evening = copy morning
    evening.advance_to_dusk()
    if news_between(morning, evening).count(it => it is :found_grain(_, _)) == 3 { return morning }
  }

  panic("no seed has three discoveries in a day")
}

test "at any size of window, the most news that can come at once covers and moves nothing" {
  set_time_limit(120s)
  (width, height) = each((320, 600), (390, 800), (600, 800), (900, 500), (1280, 800), (1920, 1080))
  tab = open_saved(farm_with(morning_of_most_news()))
  tab.resize(width, height)
  picture = tab.bounding_box(css("#hillside"))
  skip_days(tab, 1)
  with_news = game_boxes(tab)
  expect tab.bounding_box(css("#hillside")) == picture

  // None of it is cut off.
  board = tab.bounding_box(css(".news"))
  expect not tab.overflows_horizontally(css(".news p"))
  expect tab.bounding_boxes(css(".news p"))
    .all(it => 0.0 <= it.y - board.y <= board.height - it.height)

  // The page is then scrolled, which would bring the game under news that stayed in the window.
  for down in [0.0, 250.0, -250.0] {
    tab.scroll_by(css("#hillside"), 0.0, down)
    for brood in Brood.all {
      news = "Drizzle, of the {brood.name} brood, has discovered the grain!"
      expect tab.is_visible(news) and is_clear_of_the_game(tab, news)
    }
  }

  wait(5s)
  expect news_shown(tab) == [] and game_boxes(tab) == with_news
}

test "whatever the plan, each brood's hatching is announced on its own morning and no other" {
  set_time_limit(120s)
  days = each([1, 1, 1], [1, 2, 3], [3, 1, 3])
  tab = open_farm()
  for i, terrace in Terrace.all { tab.type("{terrace.label} hatching day", "{days[i]}") }
  start_paused(tab)
  for (day, skips) in [(1, 0), (1, 1), (2, 1), (3, 1)] {
    skip_days(tab, skips)
    is_new_day = day > 1 or skips == 0
    for i, brood in Brood.all {
      expect tab.is_visible("The {brood.name} brood has hatched!")
        == (is_new_day and days[i] == day)
    }

    wait(5s)
  }
}

const celebration = "Hooray! Your farm is complete!"

test "a complete farm is celebrated as its season starts, and not after a reload or the next year" {
  set_time_limit(120s)
  tab = open_saved(rich_hopper_year())
  for name in ["low", "middle"] { tab.click("Buy a net for the {name} terrace") }
  for terrace in Terrace.all { tab.click("Buy a gate for the {terrace.name} terrace") }
  expect text_of(tab, ".granary b") == "0.0 kg" and not tab.is_visible(celebration)
  tab.click("Start the season")
  expect tab.is_visible(celebration) and tab.is_visible("Pause")
  tab.reload()
  tab.click("Skip to evening")
  expect not tab.is_visible(celebration)

  later = open_saved(wintered(reaping(saved_farm(tab), 90)))
  later.click("Start the season")
  expect text_of(later, ".date") == "Day 1 of 30" and not later.is_visible(celebration)
}

test "a celebration is in sight and fits the board, even with three hatchings" {
  set_time_limit(120s)
  tab = open_saved(complete_farm())
  hatchings = each(0, 3)
  for terrace in Terrace.all[..hatchings] { tab.type("{terrace.label} hatching day", "1") }
  tab.resize(each(320, 390, 1280), 600)
  tab.click("Start the season")
  (board, lines) = (tab.bounding_box(css(".news")), tab.bounding_boxes(css(".news p")))
  expect lines.size == hatchings + 1 and 0.0 <= board.y <= 600.0 - board.height
  expect lines.all(line => 0.0 <= line.y - board.y <= board.height - line.height)
  expect not tab.overflows_horizontally(css(".news p"))

  wait(5500ms)
  expect tab.count(css(".news p")) == 0 and tab.bounding_box(css(".news")) == board
}
