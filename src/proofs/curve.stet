part of curve

proof fn overlap_counts_moments(
  parts: [Range],
  spans: [Span],
  from: Position,
  to: Position,
  times: Int,
) {
  require coverage.are_apart(parts)
  require every at in from..to {
    coverage.covers(parts, at) == (times_shown(spans, at) >= times)
  }

  claim overlap(parts, from, to) == count_shown(spans, from, to, times)

  if from < to { overlap_counts_moments(parts, spans, from, to - 1, times) }
}

proof fn overlaps_count_moments(
  scenes: [SceneTotals],
  parts: [Range],
  timeline: Timeline,
  times: Int,
) {
  require coverage.are_apart(parts)
  require every at: Int {
    coverage.covers(parts, at) == (times_shown(timeline.spans, at) >= times)
  }

  claim every scene in scenes {
    overlap(parts, scene.range.from, scene.range.to) == scene.shown_to(timeline, times)
  } by {
    overlap_counts_moments(parts, timeline.spans, scene.range.from, scene.range.to, times)
  }
}

proof fn overlap_counts_skips(parts: [Range], timeline: Timeline, from: Position, to: Position) {
  require coverage.are_apart(parts)
  require every at in from..to { coverage.covers(parts, at) == timeline.skips(at) }
  claim overlap(parts, from, to) == timeline.count_skipped(from, to)

  if from < to { overlap_counts_skips(parts, timeline, from, to - 1) }
}

proof fn overlaps_count_skips(scenes: [SceneTotals], parts: [Range], timeline: Timeline) {
  require coverage.are_apart(parts)
  require every at: Int { coverage.covers(parts, at) == timeline.skips(at) }
  claim every scene in scenes {
    overlap(parts, scene.range.from, scene.range.to)
      == timeline.count_skipped(scene.range.from, scene.range.to)
  } by {
    overlap_counts_skips(parts, timeline, scene.range.from, scene.range.to)
  }
}

// What's added to the first `count` scenes is all that was shown up to the end of the last of them.
proof fn seen_adds_up(before: [SceneTotals], after: [SceneTotals], timeline: Timeline, count: Int) {
  require 0 < count <= before.size and after.size == before.size and before[0].range.from == 0
  require every i in 1..before.size { before[i - 1].range.to == before[i].range.from }
  require every i, scene in before { after[i].seen == scene.seen + scene.shown_to(timeline, 1) }
  claim after[..count].sum(scene => scene.seen)
    == before[..count].sum(scene => scene.seen)
      + count_shown(timeline.spans, 0, before[count - 1].range.to, 1)

  if count > 1 { seen_adds_up(before, after, timeline, count - 1) }
  counts_join(timeline.spans, before[count - 1].range.from, before[count - 1].range.to)
}

proof fn counts_join(spans: [Span], middle: Int, to: Int) {
  require 0 <= middle <= to
  claim count_shown(spans, 0, to, 1)
    == count_shown(spans, 0, middle, 1) + count_shown(spans, middle, to, 1)

  if middle < to { counts_join(spans, middle, to - 1) }
}

proof fn replays_were_seen(scenes: [SceneTotals], timeline: Timeline) {
  claim every scene in scenes { scene.shown_to(timeline, 2) <= scene.shown_to(timeline, 1) }
}

proof fn skips_were_not_seen(timeline: Timeline, from: Position, to: Position) {
  require from <= to
  claim count_shown(timeline.spans, from, to, 1) + timeline.count_skipped(from, to) <= to - from

  if from < to { skips_were_not_seen(timeline, from, to - 1) }
}

proof fn nobody_sees_and_skips(viewings: [Viewing], range: Range) {
  claim total_shown(viewings, range, 1) + total_skipped(viewings, range)
    <= viewings.size * range.length()

  last = viewings.last() else return
  nobody_sees_and_skips(viewings[..viewings.size - 1], range)
  skips_were_not_seen(last.timeline, range.from, range.to)
}

proof fn seen_and_skipped_fit(curve: Curve, viewings: [Viewing]) {
  require curve.adds_up(viewings)
  claim every scene in curve.scenes {
    0 <= scene.skipped and scene.seen + scene.skipped <= curve.viewings * scene.range.length()
  } by {
    nobody_sees_and_skips(viewings, scene.range)
  }
}

proof fn slices_match(one: Outline, other: Outline, length: Length, scene_length: Length) {
  require one.is_sliced(length, scene_length) and other.is_sliced(length, scene_length)
  claim one == other
}

// A viewing's part in the curve depends only on what it played, and on how it ended.
pub proof fn only_playing_counts(
  one: Viewing,
  other: Viewing,
  scene_length: Length,
  list: SceneList?,
) {
  require one.timeline.plays_like(other.timeline)
  require one.program == other.program and one.length == other.length
  require by_program([one], scene_length, list) returns _
    and by_program([other], scene_length, list) returns _

  spec (curve, other_curve) = (
    by_program([one], scene_length, list)[one.program],
    by_program([other], scene_length, list)[one.program],
  )
  claim curve.scenes == other_curve.scenes

  prove curve.adds_up([one]) and other_curve.adds_up([other])
  if list?.get(one.program) is none {
    slices_match(curve.outline, other_curve.outline, one.length, scene_length)
  }

  prove curve.outline == other_curve.outline and curve.scenes.size == other_curve.scenes.size
  timeline.same_moments_are_shown(one.timeline, other.timeline)
  summary.stories_match(
    one.timeline.spans, other.timeline.spans, curve.outline.scenes, units.max_position,
  )
  prove every index, scene in curve.scenes { scene == other_curve.scenes[index] } by {
    timeline.counts_match(one.timeline, other.timeline, scene.range.from, scene.range.to, 1)
    timeline.counts_match(one.timeline, other.timeline, scene.range.from, scene.range.to, 2)
  }
}
