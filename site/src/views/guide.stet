// How to play. Its table is worked out from the rules, so the two can't disagree.
import browser
import fields
import icons { Icon }
import extra/data_table
import widgets/dialog
import widgets/shortcuts
import ../art/crops
import ../commands { commands }
import ../game
import ../rules/ducks { DuckSize }
import ../rules/fittings { Fittings, Ware }
import ../rules/granary { food_per_duck, household_food }
import ../rules/hillside { Terrace }
import ../rules/menu { Food, earshot }
import ../rules/rice { Stage, can_damage }
import ./year_notice { YearNotice }

data SizeRow { size: Text, eats: Text, harms: Text, floats: Text, swims: Int, walks: Int }

SizeRow is fields.Fields

fn harmed_label(stage: Stage, fittings: Fittings) -> Text {
  label = stage.label.lower_ascii()
  if stage.has_grain() and fittings.count(:net) > 0 { "unnetted {label}" } else { label }
}

fn row_for(size: DuckSize, fittings: Fittings) -> SizeRow {
  foods = Food.all.filter(food => food.smallest == size).map(food => food.label).join(", ")
  harmed =
    Stage.all.filter(stage => can_damage(size, stage)).map(stage => harmed_label(stage, fittings))
  SizeRow {
    size: size.label,
    eats: if size == :hatchling {
      foods
    } else if foods.is_empty() {
      "all of those"
    } else {
      "also {foods}"
    },
    harms: if harmed.is_empty() { "nothing" } else { harmed.join(", ") },
    floats: "{size.draft} cm",
    swims: size.swim_reach,
    walks: size.walk_reach,
  }
}

// The terraces that have this, as in "the middle and low terraces", or none if none has.
fn terraces_with(ware: Ware) -> Text? {
  match Terrace.all.filter(terrace => game.farm.fittings().has(ware, terrace)) {
    [] => none
    [only] => "the {only.name} terrace"
    [first, second] => "the {first.name} and {second.name} terraces"
    else => "all three terraces"
  }
}

pub view Guide() {
  <dialog.Dialog class="guide" aria-label="How to play" on.close={game.show_guide(false)}>
    <header>
      <h2>"How to play"</h2>
      <button class="icon ghost" aria-label="Close" on.click={game.show_guide(false)}>
        <Icon name={icons.x}/>
      </button>
    </header>
    if game.farm.kind != :ordinary { <YearNotice lead="This is" kind={game.farm.kind}/> }
    <ul>
      <li>
        <b>"Call the ducks. "</b>
        "They feed within {earshot} plots of their flag, so the far corners go to weed unless you send them there. Where they eat, they manure the rice. With Own brood chosen, each terrace calls just its own four."
      </li>
      <li>
        <b>"Mind the water. "</b>
        "Rice grows best in the green band on its slider. Deep water smothers weed seeds but brings snails. A duck that floats reaches farther and treads on less."
        if terraces_with(:gate) is some(gated) {
          " On {gated}, a gate keeps the weather from changing the water."
        }
      </li>
      <li>
        <b>"Guard the grain. "</b>
        "Large ducks will discover it. Move them to tall rice, which no duck can harm, or to the yard."
        if terraces_with(:net) is some(netted) {
          " The grain on {netted} is safe under a net, so they can stay there."
        }
      </li>
      <li>
        <b>"Carry them off. "</b>
        "Called ducks can flatten rice on their way out. The basket on a terrace's card carries every brood with a duck there straight to the yard's pond, and harms nothing. They stay in the yard until you call them."
      </li>
      <li>
        <b>"Fill the granary. "</b>
        "Each winter eats {household_food.brief()} kg, and {food_per_duck.brief()} for each duck kept. Spend the rest on gates and nets while you plan, since every year after the first is a hard one. Three gates and two nets are all that a farm can have."
      </li>
    </ul>
    <div class="specimens">
      for food in Food.all {
        <figure>
          <canvas
            width="150"
            height="108"
            aria-hidden="true"
            on.mount={paint_specimen(element, food)}
          ></canvas>
          <figcaption>{food.label}</figcaption>
        </figure>
      }
    </div>
    <Sizes/>
    <h3>"Keys during a season"</h3>
    <shortcuts.Sheet commands={commands}/>
    <p>
      "Tab to the picture to point at a plot with the arrow keys, and press Enter to call there."
    </p>
    <footer>
      <button class="ghost danger" on.click={await start_over()}>"Start a new farm"</button>
      <button class="primary" on.click={game.show_guide(false)}>"Back to the farm"</button>
    </footer>
  </dialog.Dialog>
}

fn paint_specimen(canvas: HTMLCanvasElement, food: Food) {
  pen = canvas.get_context("2d") else return
  pen.set_transform(3, 0, 0, 3, 75, if food is :hopper | :snail | :sprout { 62 } else { 84 })
  crops.draw_specimen(pen, food)
}

view Sizes() {
  live columns = [
    data_table.column("size", "Size", sortable: false),
    data_table.column("eats", "Eats", sortable: false),
    data_table.column("harms", "Can harm", sortable: false),
    data_table.column("floats", "Floats in", sortable: false),
    data_table.column("swims", "Plots it swims", sortable: false),
    data_table.column("walks", "Plots it walks", sortable: false),
  ]
  live table = data_table.table(
    DuckSize.all[1..].map(size => row_for(size, game.farm.fittings())),
    row => row.size,
    @columns,
  )

  <data_table.Table table={@table} label="What ducks do at each size"/>
}

fn start_over() {
  detail = "Your ducks, your granary, your gates and nets and your past harvests will be gone."
  if await dialog.confirm(
    "Start a new farm?",
    detail: detail,
    accept: "Start over",
    is_destructive: true,
  ) {
    game.start_over()
  }
}
