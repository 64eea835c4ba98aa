// Prints rows as an aligned table for a terminal, or as CSV.

import csv
import unicode

pub type Cell = words(Text) | number(Text) | millis(Int)

// Each row has a cell for each heading.
pub data Sheet { headings: List<Text>, rows: List<List<Cell>> }

type Seconds = Decimal(3)

// Names come from players, so the writer stops a spreadsheet from running one as a formula.
pub fn Sheet.csv(take self) -> Text {
  var writer = csv.Writer.for_people(',', line_ending: :lf)
  writer.write_row(@headings)
  for row in take @rows { writer.write_row(texts_of(row, exact_seconds)) }
  writer.take_text()
}

pub fn Sheet.aligned(take self) -> Text {
  var alignments = List<unicode.Align>()
  if @rows.first() is some(row) {
    alignments = row.map(cell => if cell is :words(_) { unicode.Align.left } else { :right })
  }

  var lines: List<List<Text>> = [@headings]
  lines.reserve(@rows.size)
  for row in take @rows { lines.push(texts_of(row, stopwatch)) }
  unicode.format_table(lines, alignments)
}

// A sheet can have millions of cells, so their text is moved and not copied.
fn texts_of(take row: List<Cell>, show_millis: fn(Int) -> Text) -> List<Text> {
  var texts = List<Text>()
  texts.reserve(row.size)
  for cell in take row {
    texts.push(match take cell {
      :words(text) | :number(text) => text
      :millis(ms) => show_millis(ms)
    })
  }

  texts
}

fn exact_seconds(ms: Int) -> Text { Seconds.units(ms).text().without_trailing_zeros() }

// As in 2:05.3 or 1:02:05.3.
fn stopwatch(ms: Int) -> Text {
  (hours, minutes) = (ms / 3_600_000, ms / 60_000 % 60)
  seconds = "{(ms / 1000 % 60).zero_pad(2)}.{ms / 100 % 10}"
  if hours == 0 { "{minutes}:{seconds}" } else { "{hours}:{minutes.zero_pad(2)}:{seconds}" }
}
