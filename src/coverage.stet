// Works out which parts of a program were shown at all, and which were shown more than once.

part proofs/coverage

import ./units { Position }

// Includes `from`, and stops just before `to`.
pub data Range { from: Position, to: Position } where from < to

pub fn Range.length(self) -> Int { @to - @from }

pub spec fn covers(ranges: [Range], at: Int) -> Bool {
  any range in ranges { range.from <= at < range.to }
}

pub spec fn count_covering(ranges: [Range], at: Int) -> Int {
  ranges.count(range => range.from <= at < range.to)
}

// How many of the first `upto` milliseconds any of the ranges covers.
pub spec fn count_covered(ranges: [Range], upto: Int) -> Int {
  claim 0 <= result <= max(upto, 0)

  if upto <= 0 { return 0 }
  count_covered(ranges, upto - 1) + if covers(ranges, upto - 1) { 1 } else { 0 }
}

// How much of `from..to` is inside the range.
pub spec fn Range.overlap(self, from: Int, to: Int) -> Int {
  max(min(@to, to) - max(@from, from), 0)
}

pub spec fn overlap(parts: [Range], from: Int, to: Int) -> Int {
  parts.sum(part => part.overlap(from, to))
}

pub spec fn are_apart(parts: [Range]) -> Bool {
  every later in 0..parts.size {
    every earlier in 0..later { parts[earlier].to < parts[later].from }
  }
}

// Returns the parts that any of the ranges covers, in order and with gaps between them.
pub fn merged(ranges: [Range]) -> List<Range> {
  claim are_apart(result)
  claim every at: Int { covers(result, at) == covers(ranges, at) }

  sorted = ranges.sorted_by(range => range.from)
  var parts = List<Range>()
  for done, range in sorted {
    invariant every at: Int { covers(parts, at) == covers(sorted[..done], at) }
    invariant every part in parts {
      every later in done..sorted.size { part.from <= sorted[later].from }
    }

    if parts.last() is some(last) and range.from <= last.to {
      parts[parts.size - 1] = Range { from: last.from, to: max(last.to, range.to) }
    } else {
      parts.push(range)
    }
  }

  parts
}

// Returns what each of the ranges has before `end`.
pub fn cut_at(ranges: [Range], end: Position) -> List<Range> {
  claim every at: Int { covers(result, at) == (covers(ranges, at) and at < end) }

  ranges.filter_map(range => range.cut_at(end))
}

fn Range.cut_at(self, end: Position) -> Range? {
  if @from < end { Range { from: @from, to: min(@to, end) } } else { none }
}

// How much of the program any of the ranges covers.
pub fn covered_length(ranges: [Range]) -> Int {
  claim result == count_covered(ranges, units.max_position)

  parts = merged(ranges)
  proof lengths_add_up(parts, units.max_position)
  parts.sum(part => part.length())
}

// Returns the parts that two or more of the ranges cover, in order and with gaps between them.
pub fn repeated(ranges: [Range]) -> List<Range> {
  claim are_apart(result)
  claim every at: Int { covers(result, at) == (count_covering(ranges, at) >= 2) }

  sorted = ranges.sorted_by(range => range.from)
  var overlaps = List<Range>(), furthest: Position = 0
  for done, range in sorted {
    invariant every earlier in sorted[..done] { earlier.to <= furthest }
    invariant furthest == 0 or any earlier in sorted[..done] { earlier.to == furthest }
    invariant every at: Int {
      covers(overlaps, at) == (count_covering(sorted[..done], at) >= 2)
    }

    if range.from < furthest {
      overlaps.push(Range { from: range.from, to: min(range.to, furthest) })
    }

    furthest = max(furthest, range.to)
  }

  merged(overlaps)
}

// Returns the parts that any of the ranges covers and none of the holes does, in order and with
// gaps between them.
pub fn without(ranges: [Range], holes: [Range]) -> List<Range> {
  proved require are_apart(holes)
  claim are_apart(result)
  claim every at: Int {
    covers(result, at) == (covers(ranges, at) and not covers(holes, at))
  }

  var pieces = List<Range>()
  parts = merged(ranges)
  for done, part in parts {
    invariant every at: Int {
      covers(pieces, at) == (covers(parts[..done], at) and not covers(holes, at))
    }

    add_pieces(edit pieces, part, holes)
  }

  merged(pieces)
}

// Adds what the holes leave of one part.
fn add_pieces(edit pieces: List<Range>, part: Range, holes: [Range]) {
  proved require are_apart(holes)
  claim every at: Int {
    covers(pieces, at)
      == (covers(old pieces, at) or (part.from <= at < part.to and not covers(holes, at)))
  }

  var from = part.from, next = holes.partition_point(hole => hole.to <= part.from)
  while next < holes.size and holes[next].from < part.to {
    invariant 0 <= next <= holes.size and part.from <= from
    invariant every i, hole in holes { (i < next) == (hole.to <= from) }
    invariant every at: Int {
      covers(pieces, at)
        == (covers(old pieces, at)
          or (part.from <= at < min(from, part.to) and not covers(holes, at)))
    }

    hole = holes[next]
    if from < hole.from { pieces.push(Range { from, to: hole.from }) }
    (from, next) = (hole.to, next + 1)
  }

  if from < part.to { pieces.push(Range { from, to: part.to }) }
}
