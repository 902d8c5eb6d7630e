// The state of the game, and the clock that moves it.
import page
import storage
import widgets/toasts
import ./headlines
import ./rules/ducks { Bird, Brood }
import ./rules/farm { Farm, Order }
import ./rules/fittings { Ware }
import ./rules/hillside { Spot, Terrace }
import ./rules/plan { Dates, Day }
import ./rules/season { Season }
import ./rules/weather { Depth }

const seconds_per_turn = 0.34

// A hidden tab gets no frames, so a long gap between two counts as this long and no longer.
pub const longest_frame = 0.25

pub table Speed | label: Str | haste: F64 {
  normal        | "1×"       | 1.0
  brisk         | "2×"       | 2.0
  fast          | "4×"       | 4.0
}

live saved = storage.slot<Farm?>("ducklings-farm", none, on.outside_change: follow_other_tab())

// A tab writes something new here as it starts the clock, which stops every other tab's.
live clock_start =
  storage.slot("ducklings-clock", "", shows_notice: false, on.outside_change: @is_paused = true)

pub var farm: Farm = @saved.value else new_farm()
pub var speed = Speed.normal
pub var is_paused = true  // A season that was left half played waits to be resumed.
pub var is_reading_guide = false
pub var glimpse_day: Day = 12

pub live phase = @farm.phase()

// It changes when there's another year or another farm, for views that have to start afresh then.
// The year's number wouldn't do, since starting over in year 1 keeps it, but each has its own seed.
pub live year_id = @farm.seed

// The season in the picture. While the player is planning, it's a glimpse of the plan.
pub live season: Season = @farm.season else @farm.glimpse(@glimpse_day)

fn new_farm() -> Farm { Farm(u32(Random.below(1_000_000_000))) }

pub fn set_dates(terrace: Terrace, dates: Dates) {
  change_farm(farm => farm.set_dates(terrace, dates))
}

pub fn buy(ware: Ware, terrace: Terrace) { change_farm(farm => farm.buy(ware, terrace)) }

pub fn undo(ware: Ware, terrace: Terrace) { change_farm(farm => farm.undo(ware, terrace)) }

pub fn set_glimpse_day(day: Day) { @glimpse_day = day }

pub fn start_season() {
  change_farm(farm => farm.start_season())
  @is_paused = false
}

pub fn choose_parent(bird: Bird, is_chosen: Bool) {
  change_farm(farm => farm.choose(bird, is_chosen))
}

pub fn start_next_year() { change_farm(farm => farm.start_next_year()) }

pub fn start_over() {
  fresh = new_farm()
  change_farm(farm => farm = copy fresh)
  @is_reading_guide = false
}

pub fn show_guide(is_shown: Bool) { @is_reading_guide = is_shown }

pub fn set_speed(speed: Speed) {
  @speed = speed
  @is_paused = false
}

pub fn toggle_pause() { @is_paused = not @is_paused }

pub fn skip_to_evening() { tend(:skip_to_evening) }

pub fn set_depth(terrace: Terrace, depth: Depth) { tend(:water(terrace, depth)) }

pub fn call(broods: [Brood], spot: Spot) { tend(:call(copy broods, spot)) }

pub fn carry_off(terrace: Terrace) { tend(:carry_off(terrace)) }

fn tend(order: Order) { change_farm(farm => farm.tend(order)) }

// A frozen tab misses what others save, so a change is made to the newest save and not to this
// tab's copy, unless there's none. Whatever news it makes is announced.
fn change_farm(change: pure fn(edit Farm)) {
  shown = copy @farm
  (before, after) = @saved.change(newest => {
    was = newest else shown
    var changed = copy was
    change(edit changed)
    newest = copy changed
    (was, changed)
  })

  @farm = copy after
  headlines.announce(before, after)
}

// Only the tab that was used last runs the clock, so that two never play different games.
fn follow_other_tab() {
  @farm = @saved.value else return
  @is_paused = true
}

task warn_of_lost_farm {
  if @saved.is_unreadable {
    toasts.show(
      "Your saved farm couldn't be read, so this is a new one.",
      kind: :error,
      duration: 0s,
    )
  }
}

task keep_time {
  run while @phase == :growing and not @is_paused and not @is_reading_guide

  @clock_start.set(page.uuid())
  var last_frame = await Window.next_frame(), turns_due = 0.0
  loop {
    now = await Window.next_frame()
    turns_due += min((now - last_frame) / 1000.0, longest_frame) * @speed.haste / seconds_per_turn
    last_frame = now
    while turns_due >= 1.0 {
      turns_due -= 1.0
      tend(:wait)
    }
  }
}
