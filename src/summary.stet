// Adds up a timeline into the figures that an analyst wants for one viewing.

part terms/summary, proofs/summary

import ./coverage { Range }
import ./outline { Outline }
import ./player { Span }
import ./timeline {
  Timeline, count_shown, count_stalls, coverage_of, is_shown, last_shown_to, time_in,
}
import ./units { Position }

// Of the story. It's less than all, since without a scene list that includes the credits.
const finishing_percent = 95

// Where a viewing's clock time went.
pub data TimeSpent {
  viewing: Int = 0,
  ads: Int = 0,  // including buffering inside them, but not pauses
  paused: Int = 0,
  starting: Int = 0,
  loading: Int = 0,
  stalled: Int = 0,
  scanning: Int = 0,
  unknown: Int = 0,
}

pub data Summary {
  covered: Int,
  story_covered: Int,
  is_finished: Bool,
  stalls: Int,
  time: TimeSpent,
}

fn shown_range(span: Span) -> Range? {
  if not span.shows_program() { return none }
  Range { from: span.from, to: span.to }
}

// The stretches of the program that were shown, in the order that they were shown.
pub fn shown(spans: [Span]) -> List<Range> {
  claim every at: Int { coverage.covers(result, at) == is_shown(spans, at) }
  claim every at: Int {
    coverage.count_covering(result, at) == timeline.times_shown(spans, at)
  }

  claim if result.last() is some(last) {
    last_shown_to(spans) == last.to
  } else {
    last_shown_to(spans) is none
  }

  spans.filter_map(shown_range)
}

fn time_spent(spans: [Span]) -> TimeSpent {
  claim result.total() == spans.sum(span => span.duration())
  claim result.viewing == timeline.viewing_time(spans)
  claim result.paused == timeline.total_time(spans, :paused)
  claim result.starting == time_in(spans, :starting)
  claim result.loading == time_in(spans, :loading)
  claim result.stalled == time_in(spans, :stalled)
  claim result.scanning == time_in(spans, :scanning)

  // With the total, this leaves `ads` the time that an ad is playing or buffering.
  claim result.unknown == timeline.total_time(spans, :unknown)

  var time = TimeSpent {}
  for span in spans {
    duration = span.duration()
    match span.activity {
      :unknown => time.unknown += duration
      :paused => time.paused += duration
      _ if span.ad is not none => time.ads += duration
      :playing(_) => time.viewing += duration
      :starting => time.starting += duration
      :loading => time.loading += duration
      :stalled => time.stalled += duration
      :scanning => time.scanning += duration
    }
  }

  time
}

pub fn summarize(timeline: Timeline, outline: Outline) -> Summary {
  // Each millisecond of the program that was shown counts once, however often it was shown.
  claim result.covered == coverage.count_covered(shown(timeline.spans), outline.length())
  claim result.covered == coverage_of(timeline.spans, outline.length())
  claim 0 <= result.covered <= outline.length()

  claim result.story_covered == story_shown(timeline.spans, outline)
  claim result.story_covered <= outline.story_length
  claim result.is_finished == (result.story_covered * 20 >= outline.story_length * 19)
  claim result.time == time_spent(timeline.spans)
  claim result.stalls == count_stalls(timeline.spans)

  // A version may play on past the end of its program.
  stretches = coverage.cut_at(shown(timeline.spans), outline.length())
  covered = coverage.covered_length(stretches)
  extras = coverage.without(stretches, outline.story)
  story_covered = covered - coverage.covered_length(extras)
  proof story_is_the_rest(timeline.spans, extras, outline, units.max_position)
  proof counts_agree(shown(timeline.spans), timeline.spans, outline.length())
  Summary {
    covered,
    story_covered,
    is_finished: story_covered * 100 >= outline.story_length * finishing_percent,
    stalls: timeline.spans.count(span => span.ad is none and span.activity is :stalled),
    time: time_spent(timeline.spans),
  }
}
