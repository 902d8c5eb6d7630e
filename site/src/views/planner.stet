// Picking the dates, before a season.
import icons { Icon }
import ../game
import ../rules/almanac { Outlook }
import ../rules/ducks { Brood, DuckSize }
import ../rules/plan { Dates, last_hatching_day, last_planting_day, season_days }
import ../rules/rice { Stage }
import ./call_bar { Ribbon }
import ./slider { Slider }
import ./year_notice { YearNotice }

pub view Planner() {
  task open_at_the_top {
    restart on game.year_id

    Window.scroll("html", 0, 0)
  }

  <p class="intro">
    if game.farm.harvests().last() is some(last) {
      parents = game.farm.stock.parents().map(parent => parent.name).join(", ")
      "Last year you reaped {last} kg. This year's eggs come from {parents}."
    } else {
      "Ducks weed the rice, but they grow. Time each hatch so they're "
      <b>"big enough for the weeds"</b>
      " and still "
      <b>"too small to flatten the plants"</b>
      "."
    }
  </p>
  if game.farm.kind != :ordinary { <YearNotice lead="This is" kind={game.farm.kind}/> }
  for brood in Brood.all { <DatesCard brood={brood}/> }
  <button id="start" class="primary go" on.click={game.start_season()}>
    <Icon name={icons.sprout}/>
    "Start the season"
  </button>
}

view DatesCard(brood: Brood) {
  live terrace = brood.home
  live dates = game.farm.plan.on(@terrace)
  live days =
    almanac.outlooks(@terrace, @dates, game.farm.eggs(), game.farm.kind, game.farm.fittings())
  live warnings = almanac.warnings(@terrace, @dates, @days, game.farm.kind)

  <section class="sheet dates" id="dates-{@terrace.name}" aria-label={@terrace.label}>
    <header>
      <h2>{@terrace.label}</h2>
      <small class="muted">{@terrace.character(game.farm.kind)}</small>
    </header>
    <label>
      <span>"Plant on day " <b>"{@dates.planting}"</b></span>
      <Slider
        class="planting"
        min="1"
        max={last_planting_day}
        aria-label="{@terrace.label} planting day"
        setting={@dates.planting}
        on.slide={game.set_dates(@terrace, Dates { ..@dates, planting: value })}
      />
    </label>
    <Timeline days={@days}/>
    <label>
      <span><Ribbon brood={brood}/> " Hatch on day " <b>"{@dates.hatching}"</b></span>
      <Slider
        class="hatching"
        min="1"
        max={last_hatching_day}
        aria-label="{@terrace.label} hatching day"
        setting={@dates.hatching}
        on.slide={game.set_dates(@terrace, Dates { ..@dates, hatching: value })}
      />
    </label>
    if not @warnings.is_empty() {
      <p class="note caution"><Icon name={icons.triangle_alert}/> {@warnings.join(" ")}</p>
    } else if almanac.first_raid(@days) is some(day) {
      <p class="note">"A good match. Guard the grain from day {day}."</p>
    } else if game.farm.fittings().has(:net, @terrace) {
      <p class="note">"A good match, and it has a net."</p>
    }
  </section>
}

// The rice is along the top and the ducks are along the bottom, with a mark between them on each
// day when the one could harm the other.
view Timeline(days: [Outlook]) {
  <div class="timeline" aria-hidden="true">
    for day in days {
      <span class="day">
        <i class="stage-{day.stage.name}"></i>
        <i class="gap" class.risky={day.is_risky}></i>
        <i class="size-{day.size.name}"></i>
      </span>
    }
  </div>
}

// This goes under the picture, and says what the picture and the timelines show.
pub view Glimpse() {
  <div class="sheet glimpse">
    <label>
      <span>
        "A glimpse of day " <b>"{game.glimpse_day}"</b> ", if you only minded the water"
      </span>
      <Slider
        min="1"
        max={season_days}
        aria-label="Day to glimpse"
        setting={game.glimpse_day}
        on.slide={game.set_glimpse_day(value)}
      />
    </label>
    <ul class="legend" aria-label="The timelines' colors">
      for stage in Stage.all[1..] { <li><i class="stage-{stage.name}"></i> {stage.label}</li> }
    </ul>
    <ul class="legend" aria-label="The timelines' colors for ducks">
      for size in DuckSize.all { <li><i class="size-{size.name}"></i> {size.label}</li> }
      <li><i class="risky"></i> "ducks could harm the rice"</li>
    </ul>
  </div>
}
