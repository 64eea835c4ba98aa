// Reads the list of programs and their lengths.

import csv
import ./units { Length }

pub type Catalog = Map<Text, Length>

pub type Error { pub message: Text }

data Row { program: Text, length: F64 }
Row is csv.Csv

// Reads CSV with the columns `program` and `length`, in seconds. Other columns are ignored.
pub fn parse(text: Str) -> Catalog {
  rows = csv.decode<Row>(text, ',') catch e { fail Error { message: "{e}" } }
  var catalog = Catalog()
  for row in rows {
    length = length_of(row.length)
      else fail Error { message: "the length of {row.program} must be 0.001 to 1000000 seconds" }
    if catalog.has(row.program) { fail Error { message: "{row.program} is listed twice" } }
    catalog[row.program] = length
  }

  catalog
}

fn length_of(seconds: F64) -> Length? { Length.of(try units.position_of(seconds)) }
