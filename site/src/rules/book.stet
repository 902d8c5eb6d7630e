// The farm book: a line for each past year.
import ./granary { Granary }
import ./weights { Kilograms }
import ./years { YearKind }

pub data Line {
  year: Int,
  kind: YearKind,
  harvest: Kilograms,
  food: Kilograms,
  spent: Kilograms,
  left: Kilograms,
}

// `early` is the harvests from before there was a granary, which all went as food.
pub fn write_book(early: [Kilograms], granary: Granary) -> List<Line> {
  claim result.size == early.size + granary.entries.size
  claim every i, harvest in early {
    result[i] == Line { year: i + 1, kind: :ordinary, harvest, food: harvest, spent: 0, left: 0 }
  }

  claim every i in 0..granary.entries.size {
    is_line_for(granary, i, early.size, result[early.size + i])
  }

  var lines = List.filled_by(early.size, i => {
    Line { year: i + 1, kind: :ordinary, harvest: early[i], food: early[i], spent: 0, left: 0 }
  })

  var left: Kilograms = 0
  for done, entry in granary.entries {
    invariant left == granary.entries[..done].sum(it => it.gain())
    invariant lines.size == early.size + done
    invariant every i in 0..done { is_line_for(granary, i, early.size, lines[early.size + i]) }

    left += entry.gain()
    lines.push(Line {
      year: lines.size + 1,
      kind: entry.kind,
      harvest: entry.harvest,
      food: entry.food,
      spent: entry.bought.cost(),
      left,
    })
  }

  lines
}

// The line has this entry's figures, and what the granary held after it.
spec fn is_line_for(granary: Granary, i: Int, early_years: Int, line: Line) -> Bool {
  entry = granary.entries[i]
  line.year == early_years + i + 1
    and line.kind == entry.kind
    and line.harvest == entry.harvest
    and line.food == entry.food
    and line.spent == entry.bought.cost()
    and line.left == granary.entries[..i + 1].sum(it => it.gain())
}
