// A terrace's figures, its water, its corners and its basket.
import icons { Icon }
import ../calling
import ../game
import ../rules/hillside { Corner, Terrace }
import ../rules/rice { Stage }
import ../rules/survey { Survey, survey }
import ../rules/weather { deepest_water }
import ./slider { Slider }

pub view TerraceCard(terrace: Terrace) {
  live state = survey(game.season, terrace)

  <section class="sheet terrace" id="terrace-{terrace.name}" aria-label={terrace.label}>
    <header>
      <h2>{terrace.label}</h2>
      <span class="stage stage-{@state.stage.name}">
        if @state.stage == :unplanted {
          "Planting on day {game.season.plan.on(terrace).planting}"
        } else {
          {@state.stage.label}
        }
      </span>
    </header>
    <Corners terrace={terrace}/>
    <p class="figures">
      "{@state.weeds.with_noun("weed", "weeds")} · {@state.bugs.with_noun("bug", "bugs")} · {@state.percent_unharmed}% unharmed"
    </p>
    <Water terrace={terrace} stage={@state.stage}/>
    if @state.alert is some(alert) {
      <p class="note" class.harm={alert.is_urgent} class.caution={not alert.is_urgent}>
        <Icon name={icons.triangle_alert}/>
        {alert.text}
      </p>
    } else {
      <p class="note">{describe_ducks(@state)}</p>
    }
    <Basket terrace={terrace}/>
  </section>
}

fn describe_ducks(state: Survey) -> Text {
  match (state.swimming, state.wading) {
    (0, 0) => "No ducks are here."
    (swimming, 0) => "{swimming} swimming"
    (0, wading) => "{wading} wading, since it's too shallow to swim"
    (swimming, wading) => "{swimming} swimming, {wading} wading"
  }
}

// The bands behind the slider show the depths that the rice likes, and those that there's no water
// for.
view Water(terrace: Terrace, stage: Stage) {
  live depth = game.season.field.depth(terrace)
  live spare = game.season.spare_water()

  <div class="water">
    <Icon name={icons.droplets}/>
    <div class="gauge">
      if stage.is_growing() {
        <span
          class="liked"
          style.left="{100 * stage.shallowest / deepest_water}%"
          style.right="{100 - 100 * stage.deepest / deepest_water}%"
        ></span>
      }
      if @spare is some(spare) {
        <span class="dried-up" style.left="{100 * (@depth + spare) / deepest_water}%"></span>
      }
      <Slider
        min="0"
        max={deepest_water}
        aria-label="{terrace.label} water"
        aria-valuetext="{@depth} centimeters"
        setting={@depth}
        on.slide={game.set_depth(terrace, value)}
      />
    </div>
    <span class="depth">
      <b>"{@depth} cm"</b>
      if stage.is_growing() { <small>"likes {stage.shallowest}–{stage.deepest}"</small> }
      if @spare is some(spare) { <small class="spare">"{spare} cm left"</small> }
    </span>
  </div>
}

view Corners(terrace: Terrace) {
  <div class="corners">
    for corner in Corner.all {
      <button
        class="icon small"
        aria-label="Call to the {corner.label} of the {terrace.name} terrace"
        data-tip="Call to the {corner.label}"
        disabled={calling.called_to(terrace.corner(corner)).is_empty()}
        on.click={calling.call_to(terrace.corner(corner))}
      >
        match corner {
          :back_left => <Icon name={icons.arrow_up_left}/>
          :back_right => <Icon name={icons.arrow_up_right}/>
          :front_left => <Icon name={icons.arrow_down_left}/>
          :front_right => <Icon name={icons.arrow_down_right}/>
        }
      </button>
    }
  </div>
}

view Basket(terrace: Terrace) {
  <button
    class="icon small basket"
    aria-label="Carry the ducks off the {terrace.name} terrace"
    data-tip="Carry the ducks to the yard"
    disabled={game.season.broods_on(terrace).is_empty()}
    on.click={game.carry_off(terrace)}
  >
    <Icon name={icons.shopping_basket}/>
  </button>
}
