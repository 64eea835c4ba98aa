// The terms that claims about a curve use.

part of curve

spec fn of_program(viewings: [Viewing], program: Str) -> [Viewing] {
  viewings.filter(viewing => viewing.program == program)
}

// How much of the scene a viewing was shown at least this many times.
spec fn SceneTotals.shown_to(self, timeline: Timeline, times: Int) -> Int {
  count_shown(timeline.spans, @range.from, @range.to, times)
}

// Whether this is the scene `before`, with an amount added to one tally.
spec fn SceneTotals.has_grown(self, before: SceneTotals, tally: Tally, amount: Int) -> Bool {
  @seen == before.seen + (if tally is :seen { amount } else { 0 })
    and @replayed == before.replayed + (if tally is :replayed { amount } else { 0 })
    and @skipped == before.skipped + (if tally is :skipped { amount } else { 0 })
    and self == SceneTotals { ..before, seen: @seen, replayed: @replayed, skipped: @skipped }
}

spec fn total_shown(viewings: [Viewing], range: Range, times: Int) -> Int {
  viewings.sum(viewing => count_shown(viewing.timeline.spans, range.from, range.to, times))
}

spec fn total_skipped(viewings: [Viewing], range: Range) -> Int {
  viewings.sum(viewing => viewing.timeline.count_skipped(range.from, range.to))
}

// Whether a viewing left during the program's `from..to`.
spec fn left_within(timeline: Timeline, outline: Outline, from: Int, to: Int) -> Bool {
  if summary.story_shown(timeline.spans, outline) * 20 >= outline.story_length * 19 { return false }

  if last_shown_to(timeline.spans) is some(end) {
    outline.story_end() - end > 2000 and from < end <= to
  } else {
    timeline.stopped_at < outline.story_end() and from <= timeline.stopped_at < to
  }
}

spec fn those_who_left(viewings: [Viewing], outline: Outline, from: Int, to: Int) -> [Viewing] {
  viewings.filter(viewing => left_within(viewing.timeline, outline, from, to))
}

spec fn SceneTotals.counts_leavers(self, leavers: [Viewing]) -> Bool {
  @left == leavers.size
    and @left_in_ad == leavers.count(viewing => viewing.timeline.is_interrupted_by_ad)
    and @left_silently == leavers.count(viewing => not viewing.timeline.has_ended)
}

// Whether the curve counts each of these viewings once, and nothing else.
spec fn Curve.adds_up(self, viewings: [Viewing]) -> Bool {
  @viewings == viewings.size
    and @scenes.sum(scene => scene.left)
      == those_who_left(viewings, @outline, 0, @outline.length()).size
    and @scenes.sum(scene => scene.seen)
      == viewings.sum(viewing => coverage_of(viewing.timeline.spans, @outline.length()))
    and every scene in @scenes {
      scene.seen == total_shown(viewings, scene.range, 1)
        and scene.replayed == total_shown(viewings, scene.range, 2)
        and scene.skipped
          == (if @counts_skipping { total_skipped(viewings, scene.range) } else { 0 })
        and scene.counts_leavers(
          those_who_left(viewings, @outline, scene.range.from, scene.range.to)
        )
    }
}
