part of coverage

// The count over a stretch that's wholly covered, or wholly not.
proof fn count_across(ranges: [Range], from: Int, to: Int, is_covered: Bool) {
  require 0 <= from <= to
  require every at in from..to { covers(ranges, at) == is_covered }
  claim count_covered(ranges, to)
    == count_covered(ranges, from) + if is_covered { to - from } else { 0 }

  if from < to { count_across(ranges, from, to - 1, is_covered) }
}

pub proof fn lengths_add_up(parts: [Range], upto: Int) {
  require upto >= 0 and are_apart(parts)
  require every part in parts { part.to <= upto }
  claim parts.sum(part => part.length()) == count_covered(parts, upto)

  last = parts.last() else return count_across(parts, 0, upto, false)
  earlier = parts[..parts.size - 1]
  lengths_add_up(earlier, last.from)
  count_across(parts, last.from, last.to, true)
  count_across(parts, last.to, upto, false)  // Nothing after the last part is covered.
}

// Watching something again adds no coverage.
pub proof fn rewatching_adds_nothing(ranges: [Range], again: Range, upto: Int) {
  require every at in again.from..again.to { covers(ranges, at) }
  claim count_covered(ranges + [again], upto) == count_covered(ranges, upto)
}
