// Prints rows as an aligned table for a terminal, or as CSV.

import csv
import unicode

pub type Cell = words(Text) | number(Text) | millis(Int)

// Each row has a cell for each heading.
pub data Sheet { headings: List<Text>, rows: List<List<Cell>> }

type Seconds = Decimal(3)

// Names come from players, so the writer stops a spreadsheet from running one as a formula.
pub fn Sheet.csv(self) -> Text {
  var writer = csv.Writer.for_people(',', line_ending: :lf)
  writer.write_row(@headings)
  for row in @rows { writer.write_row(row.map(cell => cell.exact())) }
  writer.take_text()
}

pub fn Sheet.aligned(self) -> Text {
  var alignments = List<unicode.Align>()
  if @rows.first() is some(row) {
    alignments = row.map(cell => if cell is :words(_) { unicode.Align.left } else { :right })
  }

  unicode.format_table([@headings] + @rows.map(row => row.map(cell => cell.readable())), alignments)
}

fn Cell.exact(self) -> Text {
  match self {
    :words(text) | :number(text) => text
    :millis(ms) => Seconds.units(ms).text().without_trailing_zeros()
  }
}

fn Cell.readable(self) -> Text {
  match self {
    :words(text) | :number(text) => text
    :millis(ms) => stopwatch(ms)
  }
}

// As in 2:05.3 or 1:02:05.3.
fn stopwatch(ms: Int) -> Text {
  (hours, minutes) = (ms / 3_600_000, ms / 60_000 % 60)
  seconds = "{(ms / 1000 % 60).zero_pad(2)}.{ms / 100 % 10}"
  if hours == 0 { "{minutes}:{seconds}" } else { "{hours}:{minutes.zero_pad(2)}:{seconds}" }
}
