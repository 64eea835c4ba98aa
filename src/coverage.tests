fn ranges_of(pairs: [(Position, Position)]) -> List<Range> {
  pairs.map(((from, to)) => Range { from, to })
}

test "ranges that overlap or touch are merged, in any order" {
  expect merged([]).is_empty()
  expect merged(ranges_of([(30, 40), (0, 10), (10, 20), (5, 8)])) == ranges_of([(0, 20), (30, 40)])
}

test "a part that's shown three times is repeated once" {
  expect repeated(ranges_of([(0, 30), (10, 20), (15, 40)])) == ranges_of([(10, 30)])
  expect repeated(ranges_of([(0, 10), (10, 20)])).is_empty()
}

type Small = Int where 0 <= it < 20

fn times_covered(ranges: [Range], at: Int) -> Int {
  ranges.count(range => range.from <= at < range.to)
}

test "both agree with counting each millisecond" (pieces: List<(Small, Small)>) {
  ranges = pieces.map(((from, extra)) => Range { from, to: from + extra + 1 })
  var covered = 0
  for at in 0..40 {
    times = times_covered(ranges, at)
    expect times_covered(merged(ranges), at) == if times >= 1 { 1 } else { 0 }
    expect times_covered(repeated(ranges), at) == if times >= 2 { 1 } else { 0 }
    if times >= 1 { covered += 1 }
  }

  expect covered_length(ranges) == covered
}

test "so does taking holes out" (pieces: List<(Small, Small)>, gaps: List<(Small, Small)>) {
  ranges = pieces.map(((from, extra)) => Range { from, to: from + extra + 1 })
  holes = gaps.map(((from, extra)) => Range { from: from * 2, to: from * 2 + extra % 4 + 1 })
  left = without(ranges, merged(holes))
  for at in 0..45 {
    is_left = times_covered(ranges, at) > 0 and times_covered(holes, at) == 0
    expect times_covered(left, at) == Int(is_left)
  }
}
