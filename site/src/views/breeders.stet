// Choosing which ducks to keep through the winter.
import browser
import fields
import icons { Icon }
import extra/data_table
import ../art/birds { Pose }
import ../game
import ../rules/breeding { most_parents, objection_to }
import ../rules/ducks { Bird, Duck, flock_size }
import ../rules/granary { food_per_duck, household_food }

data DuckRow {
  bird: Bird,
  name: Text,
  pests: Int,
  spoiled: Int,
  appetite: Int,
  gentleness: Int,
  growth: Int,
}

DuckRow is fields.Fields

fn row_for(bird: Bird, duck: Duck) -> DuckRow {
  DuckRow {
    bird,
    name: duck.name,
    pests: duck.pests_eaten,
    spoiled: duck.rice_spoiled,
    appetite: duck.genes.appetite,
    gentleness: duck.genes.gentleness,
    growth: duck.genes.growth,
  }
}

pub view Breeders() {
  live parents = game.farm.chosen_parents()
  live rows = List.filled_by(flock_size, bird => row_for(bird, game.season.flock[bird]))
  live columns = [
    data_table.column("name", "Keep"),
    data_table.column("pests", "Pests eaten", numeric: true),
    data_table.column("spoiled", "Rice spoiled", numeric: true),
    data_table.column("appetite", "Appetite"),
    data_table.column("gentleness", "Gentle"),
    data_table.column("growth", "Growth"),
  ]
  live table = data_table.table(@rows, row => row.name, @columns)

  <section class="sheet breeders" aria-label="Next year's parents">
    <h2>"Keep up to {most_parents} ducks to breed from"</h2>
    <p class="note">
      "Ducklings take after their parents. Hungry ones eat more of everything, gentle ones tread on less, and fast growers reach each size sooner."
    </p>
    <data_table.Table table={@table} label="This year's ducks" cards={false}>
      view cell(row, field) {
        match field {
          "name" => <Candidate
            duck={game.season.flock[row.bird]}
            is_kept={game.farm.is_chosen[row.bird]}
            on.tick={game.choose_parent(row.bird, value)}
          />
          "appetite" => <Pips score={row.appetite}/>
          "gentleness" => <Pips score={row.gentleness}/>
          "growth" => <Pips score={row.growth}/>
          else => "{@table.cell_text(row, field)}"
        }
      }
    </data_table.Table>
    <Winter/>
    <footer>
      <p role="status">
        if objection_to(@parents) is some(objection) {
          "{objection.text}"
        } else {
          "The other {flock_size - @parents.size} will go to the neighbors' fields."
        }
      </p>
      <button
        class="primary"
        disabled={objection_to(@parents) is not none}
        on.click={game.start_next_year()}
      >
        "On to year {game.farm.year() + 1}"
        <Icon name={icons.arrow_right}/>
      </button>
    </footer>
  </section>
}

view Winter() {
  live granary = game.farm.granary_after_winter()

  winter = @granary.entries.last() else return

  <p class="winter" role="status">
    "Winter takes {household_food.brief()} kg, and {food_per_duck.brief()} for each duck kept. "
    "Of your {winter.food + @granary.rice()} kg, {winter.food} kg will go as food, and "
    <b>"{@granary.rice()} kg will be left"</b>
    " in the granary."
  </p>
}

view Candidate(duck: Duck, is_kept: Bool, on.tick: Bool) {
  <label class="candidate">
    <input
      type="checkbox"
      aria-label="Keep {duck.name}"
      checked={is_kept}
      on.change={on.tick(checked)}
    />
    <canvas
      width="112"
      height="88"
      aria-hidden="true"
      on.mount={paint_portrait(element, duck)}
    ></canvas>
    <span>{duck.name} " " <small class="muted">{duck.sex.name}</small></span>
  </label>
}

fn paint_portrait(canvas: HTMLCanvasElement, duck: Duck) {
  pen = canvas.get_context("2d") else return
  pen.line_cap = :round
  pen.set_transform(1.8, 0, 0, 1.8, 52, 76)
  birds.draw_duck(pen, birds.looks_of(duck), Pose {})
}

view Pips(score: Int) {
  <span class="pips" role="img" aria-label="{score} of 5">
    for pip in 1..=5 { <i class.filled={pip <= score}></i> }
  </span>
}
