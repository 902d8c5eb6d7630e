import test_tabs { css, wait }
import ../helpers { open_saved, saved_farm, text_of }
import ../rules/helpers as fixtures { complete_farm, reaping, rich_hopper_year, wintered }
import ../rules/hillside { Terrace }

with test_tabs

const celebration = "Hooray! Your farm is complete!"

test "a complete farm is celebrated as its season starts, and not after a reload or the next year" {
  set_time_limit(120s)
  tab = open_saved(rich_hopper_year())
  for name in ["low", "middle"] { tab.click("Buy a net for the {name} terrace") }
  for terrace in Terrace.all { tab.click("Buy a gate for the {terrace.name} terrace") }
  expect text_of(tab, ".granary b") == "0.0 kg" and not tab.is_visible(celebration)
  tab.click("Start the season")
  expect tab.is_visible(celebration) and tab.is_visible("Pause")
  tab.reload()
  tab.click("Skip to evening")
  expect not tab.is_visible(celebration)

  later = open_saved(wintered(reaping(saved_farm(tab), 900)))
  later.click("Start the season")
  expect text_of(later, ".date") == "Day 1 of 30" and not later.is_visible(celebration)
}

test "a celebration is in sight and fits the board, even with three hatchings" {
  set_time_limit(120s)
  tab = open_saved(complete_farm())
  hatchings = each(0, 3)
  for terrace in Terrace.all[..hatchings] { tab.type("{terrace.label} hatching day", "1") }
  tab.resize(each(320, 390, 1280), 600)
  tab.click("Start the season")
  (board, lines) = (tab.bounding_box(css(".news")), tab.bounding_boxes(css(".news p")))
  expect lines.size == hatchings + 1 and 0.0 <= board.y <= 600.0 - board.height
  expect lines.all(line => 0.0 <= line.y - board.y <= board.height - line.height)
  expect not tab.overflows_horizontally(css(".news p"))

  wait(5500ms)
  expect tab.count(css(".news p")) == 0 and tab.bounding_box(css(".news")) == board
}
