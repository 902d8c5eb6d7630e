// The title, the date and the weather, and the controls for time.
import icons { Icon }
import ../game { Speed }
import ../rules/plan { season_days }
import ../rules/weather { Weather }
import ../sounds

pub view TopBar() {
  <header class="top-bar">
    <h1>"Ducklings in the Rice"</h1>
    if game.phase == :growing {
      <Calendar/>
      <Clock/>
    } else {
      <When date="Year {game.farm.year()}"/>
    }
    <div class="extras">
      <button class="ghost" aria-label="How to play" on.click={game.show_guide(true)}>
        <Icon name={icons.book_open}/>
        <span>"How to play"</span>
      </button>
      <button
        class="icon ghost"
        aria-label="Sound"
        aria-pressed={sounds.is_on}
        data-tip="Sound"
        on.click={sounds.toggle()}
      >
        <Icon name={if sounds.is_on { icons.volume_2 } else { icons.volume_x }}/>
      </button>
    </div>
  </header>
}

view When(date: Str) {
  <div class="when">
    <p class="date">{date}</p>
    <p class="year-kind" class.caution={game.farm.kind != :ordinary}>{game.farm.kind.label}</p>
  </div>
}

view Calendar() {
  live day = game.season.day

  <When date="Day {@day} of {season_days}"/>
  <p class="forecast">
    <Sky when="Today" weather={game.season.weather(@day)}/>
    if @day < season_days {
      <Sky when="Tomorrow" weather={game.season.weather(@day + 1)}/>
    }
  </p>
}

view Sky(when: Str, weather: Weather) {
  <span class="sky">
    match weather {
      :fair => <Icon name={icons.cloud_sun}/>
      :hot => <Icon name={icons.sun}/>
      :rain => <Icon name={icons.cloud_rain}/>
    }
    "{when}: {weather.label}"
    // With a gate on every terrace, the weather changes no water.
    if weather.rise != 0 and game.farm.fittings().count(:gate) < 3 {
      ", {if weather.rise > 0 { "+" } else { "−" }}{weather.rise.abs()} cm"
    }
  </span>
}

view Clock() {
  live is_last_evening = game.season.day == season_days and game.season.is_evening()

  <div class="clock row">
    <button id="pause" class.primary={game.is_paused} on.click={game.toggle_pause()}>
      <Icon name={if game.is_paused { icons.play } else { icons.pause }}/>
      if game.is_paused { "Resume" } else { "Pause" }
    </button>
    <div class="segmented" role="group" aria-label="Speed">
      for speed in Speed.all {
        <button aria-pressed={game.speed == speed} on.click={game.set_speed(speed)}>
          {speed.label}
        </button>
      }
    </div>
    <button on.click={game.skip_to_evening()}>
      <Icon name={icons.sunset}/>
      if @is_last_evening { "To the harvest" } else { "Skip to evening" }
    </button>
  </div>
}
