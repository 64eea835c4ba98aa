// Adds up a timeline into the figures that an analyst wants for one viewing.

import ./coverage { Range }
import ./player { Span }
import ./timeline { Timeline }
import ./units { Length }

// Less than all of it, since most people don't sit through the credits.
const finishing_percent = 95

// Where a viewing's clock time went.
pub data TimeSpent {
  viewing: Int = 0,
  ads: Int = 0,  // including pauses and buffering inside them
  paused: Int = 0,
  starting: Int = 0,
  loading: Int = 0,
  stalled: Int = 0,
  scanning: Int = 0,
  unknown: Int = 0,
}

pub data Summary { covered: Int, is_finished: Bool, stalls: Int, time: TimeSpent }

fn shown_range(span: Span) -> Range? {
  if span.ad is not none or span.activity is not :playing(_) { return none }
  Range { from: span.from, to: span.to }
}

// The stretches of the program that were shown, in the order that they were shown.
pub fn shown(spans: [Span]) -> List<Range> { spans.filter_map(shown_range) }

fn time_spent(spans: [Span]) -> TimeSpent {
  var time = TimeSpent {}
  for span in spans {
    duration = span.duration()
    match span.activity {
      :unknown => time.unknown += duration
      _ if span.ad is not none => time.ads += duration
      :playing(_) => time.viewing += duration
      :paused => time.paused += duration
      :starting => time.starting += duration
      :loading => time.loading += duration
      :stalled => time.stalled += duration
      :scanning => time.scanning += duration
    }
  }

  time
}

pub fn summarize(timeline: Timeline, length: Length) -> Summary {
  covered = coverage.total_length(coverage.merged(shown(timeline.spans)))
  Summary {
    covered,
    is_finished: covered * 100 >= length * finishing_percent,
    stalls: timeline.spans.count(span => span.ad is none and span.activity is :stalled),
    time: time_spent(timeline.spans),
  }
}
