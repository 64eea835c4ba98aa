// Works out which parts of a program were shown at all, and which were shown more than once.

import ./units { Position }

// Includes `from`, and stops just before `to`.
pub data Range { from: Position, to: Position } where from < to

pub fn Range.length(self) -> Int { @to - @from }

pub fn total_length(ranges: [Range]) -> Int { ranges.sum(range => range.length()) }

// Returns the parts that any of the ranges covers, in order and with gaps between them.
pub fn merged(ranges: [Range]) -> List<Range> {
  var parts = List<Range>()
  for range in ranges.sorted_by(range => range.from) {
    if parts.last() is some(last) and range.from <= last.to {
      parts[parts.size - 1] = Range { from: last.from, to: max(last.to, range.to) }
    } else {
      parts.push(range)
    }
  }

  parts
}

// Returns the parts that two or more of the ranges cover, in order and with gaps between them.
pub fn repeated(ranges: [Range]) -> List<Range> {
  var overlaps = List<Range>(), furthest: Position = 0
  for range in ranges.sorted_by(range => range.from) {
    if range.from < furthest {
      overlaps.push(Range { from: range.from, to: min(range.to, furthest) })
    }

    furthest = max(furthest, range.to)
  }

  merged(overlaps)
}
