// Reads the list of programs, their versions and their lengths.

import csv
import ./units { Length }

// A program, or a version of one.
pub data Listing { length: Length, version_of: Text? = none }

pub type Catalog = Map<Text, Listing>

pub type Error { pub message: Text }

data Row { program: Text, length: F64, version_of: Text? }
Row is csv.Csv

// Reads CSV with the columns `program` and `length`, in seconds, and perhaps `version_of`. Other
// columns are ignored.
pub fn parse(text: Str) -> Catalog {
  // Every version is of a program, and never of another version.
  claim if succeeds {
    every _, listing in result {
      if listing.version_of is some(program) {
        result.get(program) is some(original) and original.version_of is none
      }
    }
  }

  options = csv.RecordOptions { allow_missing: ["version_of"] }
  rows = csv.decode<Row>(text, ',', options) catch e { fail Error { message: "{e}" } }
  var catalog = Catalog()
  for row in rows {
    length = length_of(row.length)
      else fail Error { message: "the length of {row.program} must be 0.001 to 1000000 seconds" }
    if catalog.has(row.program) { fail Error { message: "{row.program} is listed twice" } }
    catalog[row.program] = Listing { length, version_of: row.version_of }
  }

  for name, listing in catalog {
    program = listing.version_of else continue
    original = catalog.get(program)
      else fail Error { message: "{name} is a version of {program}, which isn't in the catalog" }
    if original.version_of is not none {
      fail Error { message: "{name} is a version of {program}, which is itself a version" }
    }
  }

  catalog
}

fn length_of(seconds: F64) -> Length? { Length.of(try units.position_of(seconds)) }
