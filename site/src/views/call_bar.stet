// The buttons that choose who's called.
import icons { Icon }
import ../art/birds { ribbon_color }
import ../calling
import ../game
import ../rules/ducks { Brood }
import ../rules/hillside { pond }
import ../rules/report

pub view CallBar() {
  <div class="call-bar" role="group" aria-label="Who to call">
    <button
      aria-label="Own brood"
      aria-pressed={calling.chosen == :own_brood}
      on.click={calling.choose(:own_brood)}
    >
      <span>"Own brood" <small>"of each terrace"</small></span>
    </button>
    <button
      aria-label="Whole flock"
      aria-pressed={calling.chosen == :whole_flock}
      on.click={calling.choose(:whole_flock)}
    >
      <span>"Whole flock" <small>"all who've hatched"</small></span>
    </button>
    for brood in Brood.all {
      <button
        aria-label="{brood.label} brood"
        aria-describedby="sizes-{brood.name}"
        aria-pressed={calling.chosen == :only(brood)}
        on.click={calling.choose(:only(brood))}
      >
        <Ribbon brood={brood}/>
        <span>
          "{brood.label} brood"
          <small id="sizes-{brood.name}">{report.describe_brood(game.season, brood)}</small>
        </span>
      </button>
    }
    <button
      class="home"
      disabled={calling.called_to(pond).is_empty()}
      on.click={calling.call_to(pond)}
    >
      <Icon name={icons.house}/>
      "Call to the yard"
    </button>
  </div>
}

pub view Ribbon(brood: Brood) {
  <span class="ribbon" style.background-color={ribbon_color(brood)}></span>
}
