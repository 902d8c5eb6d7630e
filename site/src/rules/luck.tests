// These answers were recorded from the game. If one changes, so has every saved farm's luck.
import ./farm { Farm }
import ./helpers { dawn, season_at, wintered }
import ./season { Season }

// The first letter of each day's.
fn weather_of(season: Season) -> Text {
  List.filled_by(30, i => season.weather(i + 1).name[..1]).join("")
}

test "a seed lays the eggs that it always has" {
  genes = Farm(7).eggs().map(egg => egg.genes)
  expect genes.map(it => "{it.appetite}{it.gentleness}{it.growth}").join(" ")
    == "342 342 333 333 343 233 333 343 333 233 342 342"
}

test "a seed brings the weather that it always has, and its glimpse has other weather" {
  expect weather_of(season_at(1, dawn, seed: 7)) == "ffhrrffffffhhrrfhrrhrfhhfffhrf"
  expect weather_of(Farm(7).glimpse(1)) == "ffrrrhffrhffhfffffffhfhrffrfrf"
}

test "a farm that's left alone has the years and the harvests that it always has" {
  set_time_limit(120s)
  var farm = Farm(7)
  for _ in 0..6 {
    farm.start_season()
    while farm.phase() == :growing { farm.tend(:skip_to_evening) }
    farm = wintered(farm)
  }

  expect farm.book().map(line => line.kind) == [:ordinary, :cold, :hopper, :cold, :dry, :hopper]
  expect farm.harvests() == [32.5, 48.1, 28.2, 44.6, 23.6, 31.1] and farm.seed == 3_675_562_389
}
