test "every spot can be walked to from every other" (from: Spot, goal: Spot) {
  var at = copy from
  for _ in 0..30 { at = at.step_toward(goal) }
  expect at == goal
}

test "the way between two terraces is down the footpath" {
  var at = Terrace.high.center(), areas: List<Area> = []
  while at != Terrace.low.center() {
    at = at.step_toward(Terrace.low.center())
    if areas.last() != at.area() { areas.push(at.area()) }
  }

  expect areas == [:paddy(:high), :footpath, :paddy(:low)]
}

test "a terrace's corners and plots are on that terrace" (terrace: Terrace, corner: Corner) {
  expect terrace.corner(corner).area() == :paddy(terrace)
  expect terrace_of(terrace.first_plot()) == terrace
  expect terrace_of(terrace.first_plot() + plots_per_terrace - 1) == terrace
}

expect Terrace.middle.corner(:back_left) == Spot { column: 2, row: 4 }
expect Terrace.middle.corner(:front_right) == Spot { column: 9, row: 6 }

test "a terrace's character gives the day that it warms this year" {
  expect Terrace.all.map(terrace => terrace.character(:ordinary)) == [
    "Cold until day 7",
    "Cold until day 4, and full of hoppers",
    "Warm from the start, but weedy",
  ]
  expect Terrace.all.map(terrace => terrace.character(:cold))
    == ["Cold until day 8", "Cold until day 5, and full of hoppers", "Cold until day 2, and weedy"]
}
