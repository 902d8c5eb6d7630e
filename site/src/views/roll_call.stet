// The latest head count, from which a bird can be picked out to watch.
import ../calling
import ../game
import ../rules/ducks { Bird, flock_size }
import ./call_bar { Ribbon }

pub view RollCall() {
  live day_counted = if game.season.is_evening() { game.season.day } else { game.season.day - 1 }

  <section class="sheet roll-call" aria-label="Evening head count">
    <header>
      <h2>"Evening head count"</h2>
      if game.season.head_count is some(count) {
        <span class="total">"Day {@day_counted}: {count.roll().size} of {flock_size}"</span>
      }
    </header>
    if game.season.head_count is some(count) {
      <dl>
        for group in count.groups {
          <dt>"{group.roost.label} " <b>"{group.birds.size}"</b></dt>
          <dd>
            for bird in group.birds { <NameTag bird={bird}/> }
          </dd>
        }
      </dl>
      <p class="note">"Pick a name to see how far that duck can reach."</p>
    } else {
      <p class="note">"Every bird will be counted at dusk, even those in the egg."</p>
    }
  </section>
}

view NameTag(bird: Bird) {
  live duck = game.season.flock[bird]

  <button
    class="plain name-tag"
    aria-pressed={calling.watched == bird}
    on.click={calling.toggle_watching(bird)}
  >
    <Ribbon brood={@duck.brood}/>
    {@duck.name}
  </button>
}
