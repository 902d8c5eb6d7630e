import test_tabs { BrowserTab, css }
import ../helpers { open_farm, open_saved, saved_farm, store_farm, text_of }
import ../rules/farm { Farm }
import ../rules/helpers as fixtures { ordinary, reaping, rich_hopper_year, wintered }

with test_tabs

fn offers(tab: BrowserTab) -> List<Text> { tab.texts(css(".stall small")) }

test "a new farm's granary is empty, and everything says how much more rice it needs" {
  tab = open_farm()
  expect text_of(tab, ".granary b") == "0.0 kg" and tab.count(css(".stall button:disabled")) == 6
  expect offers(tab).chunks(3).map(row => row[2])
    == ["Needs 30.0 kg more rice", "Needs 60.0 kg more rice"]
}

test "a gate can be bought, undone and bought again, and a reload at any step changes nothing" {
  set_time_limit(120s)
  tab = open_saved(wintered(reaping(Farm(7), 94.1)))
  expect text_of(tab, ".granary b") == "44.1 kg"
    and tab.is_disabled("Buy a net for the low terrace")
  expect text_of(tab, "#offer-net-low") == "Needs 15.9 kg more rice"
  for (button, left) in [("Buy a", "14.1 kg"), ("Undo the", "44.1 kg"), ("Buy a", "14.1 kg")] {
    tab.click("{button} gate for the low terrace")
    expect text_of(tab, ".granary b") == left and tab.count(css(".stall button:focus")) == 1
    shown = tab.screen()
    tab.reload()
    expect tab.screen() == shown
  }

  expect offers(tab)[..3] == ["Needs 15.9 kg more rice", "Needs 15.9 kg more rice", "Bought. Undo"]
}

test "the next year, a gate is still there and can't be undone" {
  set_time_limit(120s)
  var farm = wintered(reaping(Farm(7), 94.1))
  farm.buy(:gate, :low)
  tab = open_saved(wintered(reaping(farm, 30.7), ducks: 3))
  expect text_of(tab, ".granary b") == "0.0 kg"
    and text_of(tab, "#offer-gate-low") == "Here for good"
  expect tab.count(css(".stall button:disabled")) == 6 and tab.count(css(".stall .owned")) == 1
  expect text_of(tab, ".year-kind") != "Ordinary year"
    and text_of(tab, ".year-kind") != farm.kind.label
}

test "a third net is refused until another is undone, and a net clears its own timeline" {
  set_time_limit(120s)
  expect rich_hopper_year().eggs().all(egg => egg.genes == ordinary)
  tab = open_saved(rich_hopper_year())
  expect text_of(tab, ".granary b") == "210.0 kg" and tab.count(css("#dates-low .risky")) == 13
  for name in ["low", "middle"] { tab.click("Buy a net for the {name} terrace") }
  expect text_of(tab, ".granary b") == "90.0 kg"
    and tab.is_disabled("Buy a net for the high terrace")
  expect text_of(tab, "#offer-net-high") == "Only two terraces can have nets"
  expect tab.count(css("#dates-low .risky")) == 0 and tab.count(css("#dates-high .risky")) == 7
  expect text_of(tab, "#dates-low .note") == "A good match, and it has a net."
  expect text_of(tab, "#dates-high .note") == "A good match. Guard the grain from day 24."

  tab.click("Undo the net for the middle terrace")
  expect text_of(tab, "#offer-net-high") == "Buy a net" and text_of(tab, ".granary b") == "150.0 kg"
}

test "a tab that's behind can't spend rice twice, or undo what a season has started with" {
  set_time_limit(120s)
  var farm = wintered(reaping(Farm(7), 94.1))
  tab = open_saved(farm)
  farm.buy(:gate, :low)
  store_farm(tab, farm, is_heard: false)
  tab.click("Buy a gate for the {each("high", "low")} terrace")
  expect saved_farm(tab) == farm and text_of(tab, ".granary b") == "14.1 kg"

  farm.start_season()
  store_farm(tab, farm, is_heard: false)
  tab.click("Undo the gate for the low terrace")
  expect saved_farm(tab) == farm
}
