import test_tabs { css, wait }
import ../art/layout { place }
import ../helpers { open_saved, open_season, point_at, skip_days, start_paused, text_of }
import ../rules/helpers as fixtures { at, farm_at }
import ../rules/season { dusk }

with test_tabs

test "the head count names every bird once, where it spent the evening" {
  tab = open_season()
  expect tab.count(css(".name-tag")) == 0
  skip_days(tab, 5)
  expect text_of(tab, ".roll-call dt") == "Still in the egg 4 | Middle terrace 4 | Low terrace 4"
  expect text_of(tab, ".name-tag")
    == "Mochi | Yuzu | Kabu | Nori | Azuki | Momo | Goma | Sora | Kuri | Ume | Taro | Hana"

  tab.click("Red brood")
  tab.click("Call to the yard")
  skip_days(tab, 1)
  expect text_of(tab, ".roll-call dt") == "Still in the egg 4 | Yard 4 | Middle terrace 4"
  expect text_of(tab, ".name-tag")
    == "Mochi | Yuzu | Kabu | Nori | Kuri | Ume | Taro | Hana | Azuki | Momo | Goma | Sora"
  expect text_of(tab, ".total") == "Day 6: 12 of 12"

  // The next morning, it's still last night's count.
  tab.click("4×")
  wait(1500ms)
  expect text_of(tab, ".date") == "Day 7 of 30" and text_of(tab, ".total") == "Day 6: 12 of 12"
}

test "picking a name describes that duck, until it's picked again" {
  tab = open_season()
  skip_days(tab, 2)
  tab.click("Kuri")
  expect text_of(tab, ".caption") == "Kuri, a hatchling of 50 g · swims up to 2 plots for food"
  tab.type("Low terrace water", "1")
  expect text_of(tab, ".caption") == "Kuri, a hatchling of 50 g · walks up to 1 plot for food"
  tab.click("Kuri")
  expect text_of(tab, ".caption").starts_with("Click the water")
}

test "a picked egg is described, until the pointer is on the yard" {
  tab = open_season()
  skip_days(tab, 2)
  tab.click("Mochi")
  expect text_of(tab, ".caption") == "Mochi is still in the egg."
  point_at(tab, place(at(9, 0)))
  expect text_of(tab, ".caption") == "The yard: bran to eat, and no rice to harm"
}

test "a name that was picked on the last evening isn't picked the next year" {
  set_time_limit(120s)
  tab = open_saved(farm_at(30, dusk))
  picked = css(".name-tag[aria-pressed=true]")
  tab.click("Kuri")
  expect tab.texts(picked) == ["Kuri"]
  for button in ["To the harvest", "Keep Mochi", "Keep Yuzu", "On to year 2"] { tab.click(button) }
  start_paused(tab)
  skip_days(tab, 1)
  expect tab.count(css(".name-tag")) == 12 and tab.count(picked) == 0
  expect text_of(tab, ".caption")
    == "Click the water to call that terrace's own brood there, or drag a brood's flag."
}
