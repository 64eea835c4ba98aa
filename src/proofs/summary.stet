part of summary

proof fn counts_agree(stretches: [Range], spans: [Span], upto: Position) {
  require every at: Int { coverage.covers(stretches, at) == is_shown(spans, at) }
  claim coverage.count_covered(stretches, upto) == count_shown(spans, 0, upto, 1)

  if upto > 0 { counts_agree(stretches, spans, upto - 1) }
}

proof fn story_is_the_rest(spans: [Span], extras: [Range], outline: Outline, upto: Position) {
  require every at: Int {
    coverage.covers(extras, at)
      == (is_shown(spans, at) and at < outline.length() and not coverage.covers(outline.story, at))
  }

  spec story = count_story_shown(spans, outline.scenes, upto)
  claim story
    == count_shown(spans, 0, min(upto, outline.length()), 1) - coverage.count_covered(extras, upto)
  claim story <= coverage.count_covered(outline.story, upto)

  if upto > 0 { story_is_the_rest(spans, extras, outline, upto - 1) }
}

pub proof fn stories_match(one: [Span], other: [Span], scenes: [outline.Scene], upto: Position) {
  require every at: Int {
    if outline.is_story(scenes, at) { is_shown(one, at) == is_shown(other, at) }
  }

  claim count_story_shown(one, scenes, upto) == count_story_shown(other, scenes, upto)

  if upto > 0 { stories_match(one, other, scenes, upto - 1) }
}

pub proof fn all_is_story(
  spans: [Span],
  scenes: [outline.Scene],
  length: Position,
  upto: Position,
) {
  require every at: Int { outline.is_story(scenes, at) == (0 <= at < length) }
  claim count_story_shown(spans, scenes, upto) == count_shown(spans, 0, min(upto, length), 1)

  if upto > 0 { all_is_story(spans, scenes, length, upto - 1) }
}
