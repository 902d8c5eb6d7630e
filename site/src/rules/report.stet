// The season, put into words and figures for the player.
import ./ducks { Brood, Duck, DuckSize }
import ./field { Field }
import ./hillside { Spot }
import ./menu { Food, reach }
import ./season { Season }

pub fn plural(size: DuckSize) -> Text { "{size.label}s" }

// A brood is described by its largest birds, since they're the ones that can do harm.
pub fn describe_brood(season: Season, brood: Brood) -> Text {
  sizes = season.flock.filter(duck => duck.brood == brood).map(duck => duck.size())
  largest = sizes.max_by(size => Int(size)) else :egg
  if largest == :egg {
    return "hatches on day {season.plan.on(brood.home).hatching}"
  }

  count = sizes.count(size => size == largest)
  described = count.with_noun(largest.label, plural(largest))
  if count == sizes.size { described } else { "{described}, {sizes.size - count} smaller" }
}

pub fn describe_duck(duck: Duck, field: Field) -> Text {
  if duck.size() == :egg { return "{duck.name} is still in the egg." }

  secret = if duck.knows_grain { " · knows about the grain" } else { "" }
  "{duck.name}, a {duck.size().label} of {duck.grams.with_commas()} g · {describe_reach(duck, field)}{secret}"
}

fn describe_reach(duck: Duck, field: Field) -> Text {
  if duck.spot.plot() is none { return "not on a terrace" }
  gait = if duck.floats_in(field.depth_at(duck.spot)) { "swims" } else { "walks" }
  "{gait} up to {reach(duck, field).with_noun("plot", "plots")} for food"
}

pub fn describe_spot(field: Field, spot: Spot) -> Text {
  plot = field.plots[spot.plot() else return "The yard: bran to eat, and no rice to harm"]
  var parts: List<Text> = [plot.rice.stage().label]
  if plot.rice.flattened > 0 { parts.push("{plot.rice.flattened}% flattened") }
  if plot.rice.eaten > 0 { parts.push("{plot.rice.eaten}% eaten") }
  for food in Food.all {
    if food != :grain and food.is_in(plot) { parts.push("{food.label} ({eaters(food)})") }
  }

  parts.join(" · ")
}

fn eaters(food: Food) -> Text {
  if food.smallest == :hatchling { "any duck" } else { "{plural(food.smallest)} and up" }
}
