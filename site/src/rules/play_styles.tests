// These play whole seasons in different styles, to check that care is what makes a good harvest.
import ./ducks { Brood }
import ./harvest
import ./helpers { ordinary_eggs }
import ./hillside { Spot, Terrace }
import ./plan { Plan, first_plan }
import ./season { Season }
import ./weights { Kilograms }

type Style = no_ducks | hands_off | saves_grain | shepherds

// A shepherd sweeps each terrace from end to end, and moves large ducks on to rice that's tall.
fn sweep(season: Season, brood: Brood) -> Spot {
  is_safe = not season.field.stage(brood.home).has_grain()
  refuge = Terrace.all.last_where(terrace => season.field.stage(terrace) == :tall)
  terrace = if is_safe { brood.home } else { refuge else return hillside.pond }
  terrace.corner(if season.day % 2 == 0 { :back_left } else { :front_right })
}

fn tend(edit season: Season, brood: Brood, style: Style) {
  stage = season.field.stage(brood.home)
  if style != :hands_off {
    season.set_depth(brood.home, min(stage.deepest, 10).clamp(0, 12))
  }

  match style {
    :no_ducks => season.call(brood, hillside.pond)
    :saves_grain if stage.has_grain() => season.call(brood, hillside.pond)
    :shepherds => season.call(brood, sweep(season, brood))
    else => {}
  }
}

fn harvest_by(style: Style, seed: u32, plan: Plan = first_plan) -> Kilograms {
  harvest_of(Season(plan, ordinary_eggs(), seed), style)
}

fn harvest_of(take season: Season, style: Style) -> Kilograms {
  while not season.is_over() {
    if season.turn == 0 {
      for brood in Brood.all { tend(edit season, brood, style) }
    }

    season.advance()
  }

  harvest.weigh(season.field)
}

fn hatching_after(days: Int) -> Plan {
  var plan = copy first_plan
  for edit dates in plan.dates { dates.hatching = max(1, dates.planting + days) }
  plan
}

test "the more care, the better the grade" {
  set_time_limit(120s)
  seed = u32(each(1, 2, 3))
  weights = Style.all.map(style => harvest_by(style, seed))
  expect weights.map(harvest.grade_of)
    == [:lean, :lean, :fine, if seed == 2 { :bumper } else { :fine }]
  expect weights[3] > weights[2] + 8
}

test "hatching too early or too late costs rice" {
  set_time_limit(120s)
  in_step = harvest_by(:shepherds, 1, hatching_after(0))
  expect harvest.grade_of(in_step) == :bumper
  expect harvest_by(:shepherds, 1, hatching_after(-3)) < in_step - 5
  expect harvest_by(:shepherds, 1, hatching_after(6)) < in_step - 25
}

fn ten_hopper_years(appetite: ducks.Score) -> Kilograms {
  var eggs = ordinary_eggs(), total: Kilograms = 0
  for edit egg in eggs { egg.genes.appetite = appetite }
  for seed in 1..=10 {
    total += harvest_of(Season(first_plan, copy eggs, u32(seed), kind: :hopper), :shepherds)
  }

  total
}

test "in hopper years, the hungriest flock reaps at least 5 kg more on average" {
  set_time_limit(180s)
  expect ten_hopper_years(5) - ten_hopper_years(3) >= 10 * Kilograms(5)
}
