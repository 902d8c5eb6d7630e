// The farm book, and the button that opens it.
import fields
import icons { Icon }
import extra/data_table
import widgets/dialog
import ../game
import ../rules/book as pages { Line }
import ../rules/weights { Kilograms }

data YearRow {
  year: Text,
  kind: Text,
  harvest: Kilograms,
  food: Kilograms,
  spent: Kilograms,
  left: Kilograms,
}

YearRow is fields.Fields

fn row_for(line: Line) -> YearRow {
  Line { year, kind, harvest, food, spent, left } = line
  YearRow { year: "{year}", kind: kind.name, harvest, food, spent, left }
}

pub var is_open = false

// Another tab may start the season.
task close_with_its_page {
  restart on game.phase

  @is_open = false
}

pub view BookButton() {
  <button class="small" on.click={@is_open = true}>
    <Icon name={icons.notebook_text}/>
    "Farm book"
  </button>
}

pub view Book() {
  live rows = game.farm.book().map(row_for)

  // Together these widths just fit a phone.
  live columns = [
    data_table.column("year", "Year", sortable: false, width: 48),
    data_table.column("kind", "Kind", sortable: false, width: 58),
    data_table.column("harvest", "Harvest", sortable: false, width: 54),
    data_table.column("food", "Food", sortable: false, width: 48),
    data_table.column("spent", "Spent", sortable: false, width: 48),
    data_table.column("left", "Left", sortable: false, width: 58),
  ]
  live table = data_table.table(@rows, row => row.year, @columns, is_paged: false)

  <dialog.Dialog class="book" aria-label="The farm book" on.close={@is_open = false}>
    <header>
      <h2>"The farm book"</h2>
      <button class="icon ghost" aria-label="Close" on.click={@is_open = false}>
        <Icon name={icons.x}/>
      </button>
    </header>
    <p class="note">"Each year's harvest, and the winter after it, in kilograms."</p>
    <data_table.Table
      table={@table}
      label="Past years"
      empty="The first line is written when year 1 is over."
      cards={false}
      style.max-height="60dvh"
    >
      view cell(row, field) {
        match field {
          "harvest" => "{row.harvest}"
          "food" => "{row.food}"
          "spent" => "{row.spent}"
          "left" => <b>"{row.left}"</b>
          else => "{@table.cell_text(row, field)}"
        }
      }
    </data_table.Table>
  </dialog.Dialog>
}
