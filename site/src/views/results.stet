// The weigh-in at the end of a season.
import fields
import icons { Icon }
import extra/data_table
import ../game
import ../rules/field { Field }
import ../rules/harvest { Grade }
import ../rules/hillside { Terrace }
import ../rules/weights { Kilograms }
import ./book { BookButton }

data CropRow {
  terrace: Text,
  reaped: Kilograms,
  flattened: Kilograms,
  eaten: Kilograms,
  unripe: Kilograms,
  stunted: Kilograms,
}

CropRow is fields.Fields

fn row_for(field: Field, terrace: Terrace) -> CropRow {
  crop = harvest.reap(field, terrace)
  CropRow {
    terrace: terrace.label,
    reaped: crop.reaped.rounded(),
    flattened: crop.flattened.rounded(),
    eaten: crop.eaten.rounded(),
    unripe: crop.green.rounded(),
    stunted: field.setbacks[Int(terrace)].total().rounded(),
  }
}

pub view Verdict() {
  live weight = harvest.weigh(game.season.field)
  live grade = harvest.grade_of(@weight)

  <section class="sheet verdict" aria-label="The harvest">
    <header>
      <h2 tabindex="-1" autofocus>"{@grade.title}: {@weight} kg"</h2>
      <span class="sheaves" role="img" aria-label="{@grade.sheaves} of 3 sheaves">
        for sheaf in 1..=3 {
          <span class.earned={sheaf <= @grade.sheaves}><Icon name={icons.wheat}/></span>
        }
      </span>
    </header>
    <p class="advice">{harvest.worst_trouble(game.season.field).advice}</p>
    <p class="note record">
      if Grade.all.get(Int(@grade) + 1) is some(next) {
        "{next.title} takes {next.least.brief()} kg. "
      }
      if game.farm.harvests().max() is some(best) {
        if @weight > best { "It's a new record! " }
        "Your best before this was {best} kg."
      }
    </p>
  </section>
}

pub view Crops() {
  live rows = Terrace.all.map(terrace => row_for(game.season.field, terrace))
  live columns = [
    data_table.column("terrace", "Terrace", sortable: false),
    weight_column("reaped", "Reaped"),
    weight_column("flattened", "Flattened"),
    weight_column("eaten", "Eaten"),
    weight_column("unripe", "Unripe"),
    weight_column("stunted", "Stunted"),
  ]
  live table = data_table.table(@rows, row => row.terrace, @columns)

  <section class="sheet crops" aria-label="Each terrace's crop">
    <data_table.Table table={@table} label="Each terrace's crop" cards={false}>
      view cell(row, field) {
        match field {
          "reaped" => <b>"{row.reaped} kg"</b>
          "flattened" => <Loss weight={row.flattened}/>
          "eaten" => <Loss weight={row.eaten}/>
          "unripe" => <Loss weight={row.unripe}/>
          "stunted" => <Loss weight={row.stunted}/>
          else => "{row.terrace}"
        }
      }
    </data_table.Table>
    <footer>
      <p class="note">
        "Stunted is grain that never grew, because of weeds, bugs, the water or the cold."
      </p>
      <BookButton/>
    </footer>
  </section>
}

fn weight_column(field: Str, label: Str) -> data_table.Column {
  data_table.column(field, label, sortable: false, numeric: true)
}

view Loss(weight: Kilograms) {
  if weight == 0 { <span class="muted">"none"</span> } else { "{weight} kg" }
}
