// Adds up a timeline into the figures that an analyst wants for one viewing.

import ./coverage { Range }
import ./events { Event }
import ./outline { Outline }
import ./player { Span }
import ./timeline {
  Timeline, count_shown, count_stalls, coverage_of, is_shown, last_shown_to, time_in,
}
import ./units { Position }

// Of the story. It's less than all, since without a scene list that includes the credits.
const finishing_percent = 95

// Where a viewing's clock time went.
pub data TimeSpent {
  viewing: Int = 0,
  ads: Int = 0,  // including buffering inside them, but not pauses
  paused: Int = 0,
  starting: Int = 0,
  loading: Int = 0,
  stalled: Int = 0,
  scanning: Int = 0,
  unknown: Int = 0,
}

pub spec fn TimeSpent.total(self) -> Int {
  @viewing + @ads + @paused + @starting + @loading + @stalled + @scanning + @unknown
}

pub data Summary {
  covered: Int,
  story_covered: Int,
  is_finished: Bool,
  stalls: Int,
  time: TimeSpent,
}

fn shown_range(span: Span) -> Range? {
  if not span.shows_program() { return none }
  Range { from: span.from, to: span.to }
}

// The stretches of the program that were shown, in the order that they were shown.
pub fn shown(spans: [Span]) -> List<Range> {
  claim every at: Int { coverage.covers(result, at) == is_shown(spans, at) }
  claim every at: Int {
    coverage.count_covering(result, at) == timeline.times_shown(spans, at)
  }

  claim if result.last() is some(last) {
    last_shown_to(spans) == last.to
  } else {
    last_shown_to(spans) is none
  }

  spans.filter_map(shown_range)
}

fn time_spent(spans: [Span]) -> TimeSpent {
  claim result.total() == spans.sum(span => span.duration())
  claim result.viewing == timeline.viewing_time(spans)
  claim result.paused == timeline.total_time(spans, :paused)
  claim result.starting == time_in(spans, :starting)
  claim result.loading == time_in(spans, :loading)
  claim result.stalled == time_in(spans, :stalled)
  claim result.scanning == time_in(spans, :scanning)

  // With the total, this leaves `ads` the time that an ad is playing or buffering.
  claim result.unknown == timeline.total_time(spans, :unknown)

  var time = TimeSpent {}
  for span in spans {
    duration = span.duration()
    match span.activity {
      :unknown => time.unknown += duration
      :paused => time.paused += duration
      _ if span.ad is not none => time.ads += duration
      :playing(_) => time.viewing += duration
      :starting => time.starting += duration
      :loading => time.loading += duration
      :stalled => time.stalled += duration
      :scanning => time.scanning += duration
    }
  }

  time
}

// How many of the program's first `upto` milliseconds are story, and were shown.
pub spec fn count_story_shown(spans: [Span], scenes: [outline.Scene], upto: Int) -> Int {
  claim 0 <= result <= max(upto, 0)

  if upto <= 0 { return 0 }
  count_story_shown(spans, scenes, upto - 1)
    + Int(outline.is_story(scenes, upto - 1) and is_shown(spans, upto - 1))
}

pub spec fn story_shown(spans: [Span], outline: Outline) -> Int {
  count_story_shown(spans, outline.scenes, units.max_position)
}

pub fn summarize(timeline: Timeline, outline: Outline) -> Summary {
  // Each millisecond of the program that was shown counts once, however often it was shown.
  claim result.covered == coverage.count_covered(shown(timeline.spans), outline.length())
  claim result.covered == coverage_of(timeline.spans, outline.length())
  claim 0 <= result.covered <= outline.length()

  claim result.story_covered == story_shown(timeline.spans, outline)
  claim result.story_covered <= outline.story_length
  claim result.is_finished == (result.story_covered * 20 >= outline.story_length * 19)
  claim result.time == time_spent(timeline.spans)
  claim result.stalls == count_stalls(timeline.spans)

  // A version may play on past the end of its program.
  stretches = coverage.cut_at(shown(timeline.spans), outline.length())
  covered = coverage.covered_length(stretches)
  extras = coverage.without(stretches, outline.story)
  story_covered = covered - coverage.covered_length(extras)
  proof story_is_the_rest(timeline.spans, extras, outline, units.max_position)
  proof counts_agree(shown(timeline.spans), timeline.spans, outline.length())
  Summary {
    covered,
    story_covered,
    is_finished: story_covered * 100 >= outline.story_length * finishing_percent,
    stalls: timeline.spans.count(span => span.ad is none and span.activity is :stalled),
    time: time_spent(timeline.spans),
  }
}

proof fn counts_agree(stretches: [Range], spans: [Span], upto: Position) {
  require every at: Int { coverage.covers(stretches, at) == is_shown(spans, at) }
  claim coverage.count_covered(stretches, upto) == count_shown(spans, 0, upto, 1)

  if upto > 0 { counts_agree(stretches, spans, upto - 1) }
}

proof fn story_is_the_rest(spans: [Span], extras: [Range], outline: Outline, upto: Position) {
  require every at: Int {
    coverage.covers(extras, at)
      == (is_shown(spans, at) and at < outline.length() and not coverage.covers(outline.story, at))
  }

  spec story = count_story_shown(spans, outline.scenes, upto)
  claim story
    == count_shown(spans, 0, min(upto, outline.length()), 1) - coverage.count_covered(extras, upto)
  claim story <= coverage.count_covered(outline.story, upto)

  if upto > 0 { story_is_the_rest(spans, extras, outline, upto - 1) }
}

pub proof fn stories_match(one: [Span], other: [Span], scenes: [outline.Scene], upto: Position) {
  require every at: Int {
    if outline.is_story(scenes, at) { is_shown(one, at) == is_shown(other, at) }
  }

  claim count_story_shown(one, scenes, upto) == count_story_shown(other, scenes, upto)

  if upto > 0 { stories_match(one, other, scenes, upto - 1) }
}

pub proof fn all_is_story(
  spans: [Span],
  scenes: [outline.Scene],
  length: Position,
  upto: Position,
) {
  require every at: Int { outline.is_story(scenes, at) == (0 <= at < length) }
  claim count_story_shown(spans, scenes, upto) == count_shown(spans, 0, min(upto, length), 1)

  if upto > 0 { all_is_story(spans, scenes, length, upto - 1) }
}

// Whatever a player reports, coverage never exceeds the program's length.
pub proof fn coverage_fits_the_program(events: [Event], outline: Outline) {
  require events.size > 0 and every i in 1..events.size { events[i - 1].time <= events[i].time }
  claim summarize(timeline.rebuild(events), outline).covered <= outline.length()
}
