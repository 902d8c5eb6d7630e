// Birds, fields, seasons and farms for the other tests to use.
import json { Json }
import ./ducks { Brood, Duck, DuckSize, Flock, Genes, DuckGrams, brood_size, flock_size }
import ./farm { Farm }
import ./field { Field }
import ./fittings { Fittings }
import ./granary { Entry }
import ./hillside { Column, PlotIndex, Row, Spot, Terrace, nest }
import ./plan { Day, Plan, first_plan }
import ./rice { Rice }
import ./season { Season, Turn, dusk }
import ./weather { Depth }
import ./weights { Kilograms }
import ./years { YearKind }

pub const ordinary = Genes { appetite: 3, gentleness: 3, growth: 3, plumage: :white }

table typical_grams(size: DuckSize) -> DuckGrams {
  :egg       => 0
  :hatchling => 100
  :duckling  => 400
  :youngster => 900
  :grown     => 1600
}

pub fn duck_of(size: DuckSize, spot: Spot = nest) -> Duck {
  Duck { name: "Mochi", brood: :red, sex: :hen, genes: ordinary, grams: typical_grams(size), spot }
}

// A clean field whose plants are all this old, under this much water.
pub fn field_of(age: Int, depth: Depth) -> Field {
  Field { ..Field([1 - age; 3], :ordinary, Fittings {}), depths: [depth; 3] }
}

pub fn at(column: Column, row: Row) -> Spot { Spot { column, row } }

pub fn plot_at(column: Column, row: Row) -> PlotIndex {
  at(column, row).plot() else panic("that isn't on a terrace")
}

// Twelve ordinary eggs, four to a brood.
pub fn ordinary_eggs() -> Flock {
  List.filled_by(flock_size, bird => {
    Duck { ..duck_of(:egg), name: "Bird {bird}", brood: Brood.all[bird / brood_size] }
  })
}

pub const dawn = 0
pub const noon = dusk / 2

// Waits until this turn of this day.
pub fn play_to(edit season: Season, day: Day, turn: Turn) {
  while (season.day, season.turn) < (day, turn) { season.advance() }
}

// A season of ordinary birds that has been left to itself until then.
pub fn season_at(
  day: Day,
  turn: Turn,
  plan: Plan = first_plan,
  seed: u32 = 1,
  fittings: Fittings = Fittings {},
) -> Season {
  var season = Season(plan, ordinary_eggs(), seed, fittings: fittings)
  play_to(edit season, day, turn)
  season
}

// A new farm, with the birds that it bred itself, that has been left alone until then.
pub fn farm_at(day: Day, turn: Turn) -> Farm {
  var farm = Farm(7)
  farm.start_season()
  var season = farm.season else panic("there's no season")
  play_to(edit season, day, turn)
  farm_with(season)
}

// A farm at its harvest, whose plants are written out here so that its weights can be worked out by
// hand. Every plant has grown 1,000 g.
pub fn harvested_farm(harvests: [Kilograms] = [40, 61]) -> Farm {
  var season = farm_with(none, harvests: harvests).glimpse(30)
  while not season.is_over() { season.advance() }

  plants = [
    `{"age": 20, "promise": 1000}`,
    `{"age": 26, "promise": 1000, "flattened": 20}`,
    `{"age": 29, "promise": 1000, "flattened": 40, "eaten": 10}`,
  ]

  plots = List.filled_by(90, i => "\{\"rice\": {plants[i / 30]}}").join(",")
  setbacks = `[{"weeds": 1000, "cold": 200}, {}, {"weeds": 2000, "bugs": 500}]`
  field = "\{\"plots\": [{plots}], \"depths\": [0, 0, 0], \"setbacks\": {setbacks}}"
  farm_with(with_field(season, field), harvests: harvests)
}

// Only the rules can change a farm, so a test has to go through its saved form. Any gates and
// nets that the season has were bought with the year before's harvest.
pub fn farm_with(season: Season?, harvests: [Kilograms] = [], kind: YearKind = :ordinary) -> Farm {
  fittings = season?.field.fittings else Fittings {}
  purchase = Entry { kind: :ordinary, harvest: fittings.cost(), food: 0, bought: fittings }
  fields = [
    `"seed": 7`,
    "\"granary\": [{if fittings == Fittings {} { "" } else { json.encode(purchase) }}]",
    "\"kind\": \"{(season?.kind else kind).name}\"",
    "\"season\": {json.encode(season)}",
    "\"harvests\": [{harvests.map(it => "{it.units}").join(",")}]",
  ]
  json.decode<Farm>("\{{fields.join(", ")}}")
}

// The same goes for a season's field.
pub fn with_field(season: Season, field_json: Str) -> Season {
  json.decode<Season>(json.encode(season).replace(json.encode(season.field), field_json))
}

data Birds { flock: List<Duck> }

Birds is Json

// The flock's part of a season's save.
fn flock_json(flock: [Duck]) -> Text {
  text = json.encode(Birds { flock })
  text[1..text.size - 1]
}

pub fn ducks_of(season: Season, brood: Brood) -> List<Duck> {
  season.flock.filter(duck => duck.brood == brood)
}

// The same season with this brood's first few ducks moved to these spots.
pub fn with_spots(season: Season, brood: Brood, spots: [Spot]) -> Season {
  var flock = copy season.flock
  for i, spot in spots { flock[4 * Int(brood) + i].spot = spot }
  with_flock(season, flock)
}

pub fn with_flock(season: Season, flock: List<Duck>) -> Season {
  edited =
    json.decode<Season>(json.encode(season).replace(flock_json(season.flock), flock_json(flock)))
  if edited.flock != flock { panic("the save wasn't edited") }
  edited
}

// The same farm at this year's harvest, which weighs this much.
pub fn reaping(take farm: Farm, weight: Kilograms) -> Farm {
  farm.start_season()
  while farm.phase() == :growing { farm.tend(:skip_to_evening) }
  grown = farm.season?.field else panic("there's no season")
  var field = copy grown
  for i in 0..90 {
    grams = if i == 0 { 100 * weight.units } else { 0 }
    field.plots[i].rice = json.decode<Rice>("\{\"age\": 29, \"promise\": {grams}}")
  }

  json.decode<Farm>(json.encode(farm).replace(json.encode(grown), json.encode(field)))
}

// The same farm planning next year, with its first few birds kept.
pub fn wintered(take farm: Farm, ducks: Int = 2) -> Farm {
  for bird in 0..ducks { farm.choose(bird, true) }
  farm.start_next_year()
  farm
}

// Year 2 is being planned, with 210 kg in the granary. This seed gives every egg scores of 3.
pub fn rich_hopper_year() -> Farm {
  parent = `"genes": {"appetite": 3, "gentleness": 3, "growth": 3, "plumage": "white"}`
  fields = [
    `"seed": 312456, "kind": "hopper"`,
    `"granary": [{"kind": "ordinary", "harvest": 2600, "food": 500}]`,
    "\"stock\": \{\"hens\": [\{\"name\": \"Mochi\", \"sex\": \"hen\", {parent}}]",
    "\"drakes\": [\{\"name\": \"Yuzu\", \"sex\": \"drake\", {parent}}]}",
  ]
  json.decode<Farm>("\{{fields.join(", ")}}")
}

// That farm, with all its rice spent on three gates and the two lower terraces' nets.
pub fn complete_farm() -> Farm {
  var farm = rich_hopper_year()
  for terrace in Terrace.all { farm.buy(:gate, terrace) }
  for terrace in [Terrace.low, :middle] { farm.buy(:net, terrace) }
  farm
}
