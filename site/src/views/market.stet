// The granary, and the gates and nets that it can buy.
import icons { Icon }
import ../game
import ../rules/fittings { Ware }
import ../rules/granary { Refusal }
import ../rules/hillside { Terrace }
import ./book { BookButton }

pub view Market() {
  <section class="sheet market" aria-label="Market">
    <header>
      <h2>"Market"</h2>
      <p class="granary" role="status">
        <Icon name={icons.warehouse}/>
        "Granary: " <b>"{game.farm.granary.rice()} kg"</b>
      </p>
      <BookButton/>
    </header>
    for ware in Ware.all {
      <div class="stall" role="group" aria-label="{ware.label}s">
        <p><b>"{ware.label}, {ware.price.brief()} kg. "</b> {ware.effect}</p>
        for terrace in Terrace.all { <Offer ware={ware} terrace={terrace}/> }
      </div>
    }
  </section>
}

table explain(refusal: Refusal) -> Text {
  :already_bought     => "Here for good"
  :no_more_nets       => "Only two terraces can have nets"
  :too_dear(short_by) => "Needs {short_by} kg more rice"
}

// The same button buys and undoes, so that the focus stays on it.
view Offer(ware: Ware, terrace: Terrace) {
  live can_undo = game.farm.can_undo(ware, terrace)
  live is_owned = game.farm.fittings().has(ware, terrace)
  live refusal = if @can_undo { none } else { game.farm.granary.refusal(ware, terrace) }

  <button
    class.owned={@is_owned}
    aria-label="{if @can_undo { "Undo the" } else { "Buy a" }} {ware.name} for the {terrace.name} terrace"
    aria-describedby="offer-{ware.name}-{terrace.name}"
    disabled={@refusal is not none}
    on.click={if @can_undo { game.undo(ware, terrace) } else { game.buy(ware, terrace) }}
  >
    {terrace.label}
    <small id="offer-{ware.name}-{terrace.name}">
      if @refusal is some(refusal) {
        {explain(refusal)}
      } else if @can_undo {
        "Bought. Undo"
      } else {
        "Buy a {ware.name}"
      }
    </small>
  </button>
}
