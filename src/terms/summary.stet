// The terms that claims about a summary use.

part of summary

pub spec fn TimeSpent.total(self) -> Int {
  @viewing + @ads + @paused + @starting + @loading + @stalled + @scanning + @unknown
}

// How many of the program's first `upto` milliseconds are story, and were shown.
pub spec fn count_story_shown(spans: [Span], scenes: [outline.Scene], upto: Int) -> Int {
  claim 0 <= result <= max(upto, 0)

  if upto <= 0 { return 0 }
  count_story_shown(spans, scenes, upto - 1)
    + Int(outline.is_story(scenes, upto - 1) and is_shown(spans, upto - 1))
}

pub spec fn story_shown(spans: [Span], outline: Outline) -> Int {
  count_story_shown(spans, outline.scenes, units.max_position)
}
