import test_tabs { BrowserTab, wait }
import ../helpers { color_at, color_now, open_saved }
import ../rules/ducks { Brood, Duck }
import ../rules/helpers as fixtures { farm_with, ordinary_eggs, rich_hopper_year }
import ../rules/plan { Dates, Plan }
import ../rules/season { Season, dusk }
import ./marks { flag_handle }
import ./puppets { station }

with test_tabs

fn gates_seen(tab: BrowserTab) -> List<Bool> {
  Terrace.all.map(terrace => {
    (r, g, b) = color_at(tab, spillway(terrace).plus(-9.0, 6.0))
    r > g + 50 and g > b + 50
  })
}

// A net's back cord hangs over the grass or the wall behind its terrace, where nothing else is
// blue.
fn nets_seen(tab: BrowserTab) -> List<Bool> {
  Terrace.all.map(terrace => {
    (_, g, b) = color_at(tab, knot(terrace, 4, 0))
    b > g + 25
  })
}

test "a gate or a net is painted on its own terrace as it's bought, and goes if that's undone" {
  set_time_limit(120s)
  tab = open_saved(rich_hopper_year())
  tab.type("Day to glimpse", "1")
  expect gates_seen(tab) == [false; 3] and nets_seen(tab) == [false; 3]
  for terrace in Terrace.all {
    just_here = Terrace.all.map(other => other == terrace)
    tab.click("Buy a gate for the {terrace.name} terrace")
    expect gates_seen(tab) == just_here and nets_seen(tab) == [false; 3]
    tab.click("Undo the gate for the {terrace.name} terrace")
    tab.click("Buy a net for the {terrace.name} terrace")
    expect gates_seen(tab) == [false; 3] and nets_seen(tab) == just_here
    tab.click("Undo the net for the {terrace.name} terrace")
  }
}

// The colors of each bird, its number and its flag, on an evening when they all stand at a gate.
fn colors_at_the_gates(fittings: Fittings) -> List<(Int, Int, Int)> {
  spots = [fixtures.at(8, 4), fixtures.at(3, 7), fixtures.at(8, 9)]
  var flock = ordinary_eggs()
  for bird in 0..12 {
    flock[bird] = Duck { ..flock[bird], grams: 2400, spot: spots[bird / 4], busy_turns: dusk }
  }

  // The rice isn't in yet, so that only a fitting could hide anything.
  plan = Plan { dates: [Dates { planting: 9, hatching: 1 }; 3] }
  var season = Season(plan, flock, 1, fittings: fittings)
  for brood in Brood.all { season.call(brood, spots[Int(brood)]) }
  season.advance_to_dusk()
  tab = open_saved(farm_with(season))
  wait(2s)

  var points = Brood.all.map(brood => flag_handle(brood, spots[Int(brood)]))
  for bird, duck in season.flock {
    for up in [14.0, 18.0, 22.0] { points.push(station(duck, bird).plus(0.0, -up)) }
  }

  for brood in 0..3 {
    points.push(station(season.flock[4 * brood], 4 * brood).plus(0.0, -63.3 + 8.5))
  }

  colors = points.map(point => color_now(tab, point))
  tab.close()
  colors
}

test "gates and nets hide no bird, number or flag" {
  set_time_limit(120s)
  expect colors_at_the_gates(Fittings { gates: [true; 3], nets: [false, true, true] })
    == colors_at_the_gates(Fittings {})
}
