// The terms that claims about a timeline use.

part of timeline

// Whether the program's millisecond `at` was played in any of the spans.
pub spec fn is_shown(spans: [Span], at: Int) -> Bool {
  any span in spans {
    span.ad is none and span.activity is :playing(_) and span.from <= at < span.to
  }
}

pub spec fn times_shown(spans: [Span], at: Int) -> Int {
  spans.count(
    span => span.ad is none and span.activity is :playing(_) and span.from <= at < span.to
  )
}

// How many of the program's milliseconds in `from..to` were shown at least this many times.
pub spec fn count_shown(spans: [Span], from: Int, to: Int, times: Int) -> Int {
  decreases to - from
  claim 0 <= result <= max(to - from, 0)

  if to <= from { return 0 }
  count_shown(spans, from, to - 1, times) + if times_shown(spans, to - 1) >= times { 1 } else { 0 }
}

// How much of a program of this length was shown.
pub spec fn coverage_of(spans: [Span], length: Int) -> Int { count_shown(spans, 0, length, 1) }

// Whether the playhead went forward over the program's millisecond `at`, which was never shown.
pub spec fn Timeline.skips(self, at: Int) -> Bool {
  coverage.covers(@crossed, at) and not is_shown(@spans, at)
}

pub spec fn Timeline.count_skipped(self, from: Int, to: Int) -> Int {
  decreases to - from
  claim 0 <= result <= max(to - from, 0)

  if to <= from { return 0 }
  @count_skipped(from, to - 1) + Int(@skips(to - 1))
}

// Where the playhead was when the program was last shown, if it ever was.
pub spec fn last_shown_to(spans: [Span]) -> Int? {
  last = try spans.last()
  if last.ad is none and last.activity is :playing(_) {
    last.to
  } else {
    last_shown_to(spans[..spans.size - 1])
  }
}

// The clock time that the spans give to an activity, outside ads.
pub spec fn time_in(spans: [Span], activity: Activity) -> Int {
  spans.sum(span => if span.ad is none and span.activity == activity { span.duration() } else { 0 })
}

// The same, with ads included.
pub spec fn total_time(spans: [Span], activity: Activity) -> Int {
  spans.sum(span => if span.activity == activity { span.duration() } else { 0 })
}

// Whether any of the spans has this activity at the clock time `at`.
pub spec fn is_doing(spans: [Span], activity: Activity, at: Int) -> Bool {
  any span in spans { span.activity == activity and span.start <= at < span.end }
}

pub spec fn count_stalls(spans: [Span]) -> Int {
  spans.count(span => span.ad is none and span.activity is :stalled)
}

pub spec fn viewing_time(spans: [Span]) -> Int {
  spans.sum(span => if span.ad is none and span.activity is :playing(_) {
    span.duration()
  } else {
    0
  })
}

// Whether the spans show all of the program that's played in the gaps, and no more.
pub spec fn shows_what_played(spans: [Span], gaps: [Gap]) -> Bool {
  viewing_time(spans) == playing.time_watched(gaps)
    and last_shown_to(spans) == playing.last_played_to(gaps)
    and every at: Int { times_shown(spans, at) == playing.times_played(gaps, at) }
}

pub spec fn shows_ads(spans: [Span], gaps: [Gap]) -> Bool {
  every id: Text {
    every at: Int {
      is_shown_in_ad(spans, id, at) == playing.is_played_in_ad(gaps, id, at)
    }
  }
}

// Whether the spans have each of the waits as the right kind, and no others.
pub spec fn shows_waits(spans: [Span], waits: [Wait]) -> Bool {
  count_stalls(spans) == waiting.count_stalls(waits) and every activity: Activity {
    if activity is not :playing(_) {
      time_in(spans, activity) == waiting.time_in(waits, activity)
        and total_time(spans, activity) == waiting.total_time(waits, activity)
        and every at: Int {
          is_doing(spans, activity, at) == waiting.is_waiting(waits, activity, at)
        }
    }
  }
}

// Whether the playhead went over the program's millisecond `at` between one event and the next,
// with no ad on screen. A seek's jump happens within one event, so it isn't between two.
spec fn was_crossed_between_events(events: [Event], at: Int) -> Bool {
  any i in 1..events.size {
    (events[i - 1].ad is none or events[i - 1].action is :ad_end)
      and events[i - 1].position_after() <= at < events[i].position
  }
}

// Whether the millisecond `at` of an ad was played in any of the spans.
pub spec fn is_shown_in_ad(spans: [Span], id: Text, at: Int) -> Bool {
  any span in spans {
    span.ad == id and span.activity is :playing(_) and span.from <= at < span.to
  }
}

// Whether any event has that ad on screen, this far into it.
spec fn was_reported(events: [Event], id: Text, position: Int) -> Bool {
  any event in events {
    event.ad is some(ad) and ad.id == id and ad.position == position
  }
}

// Whether any of an ad's spans begins or ends at this position.
spec fn names_ad_position(spans: [Span], id: Text, position: Int) -> Bool {
  any span in spans {
    span.ad == id and (span.from == position or span.to == position)
  }
}

spec fn has_whole_stalls(spans: [Span]) -> Bool {
  every i in 1..spans.size {
    spans[i - 1].activity is not :stalled
      or spans[i].activity is not :stalled
      or spans[i - 1].ad != spans[i].ad
  }
}

// Whether any of the spans has the viewer buffering or scanning at the clock time `at`.
spec fn is_kept_waiting(spans: [Span], at: Int) -> Bool {
  any span in spans {
    span.activity is :stalled | :loading | :starting | :scanning and span.start <= at < span.end
  }
}

// Whether the clock time `at` is between two events in a row that are at most 10 minutes apart, of
// which the first isn't an ending.
spec fn was_in_touch(events: [Event], at: Int) -> Bool {
  any i in 1..events.size {
    events[i - 1].time <= at < events[i].time
      and events[i].time - events[i - 1].time <= 600_000
      and events[i - 1].action is not :end
  }
}

// Whether the spans run from `start` to `end` with no gap and no overlap.
pub spec fn fills(spans: [Span], start: Int, end: Int) -> Bool {
  if spans.size == 0 { return start == end }

  spans[0].start == start
    and spans[spans.size - 1].end == end
    and every i in 1..spans.size { spans[i - 1].end == spans[i].start }
}

spec fn distance_played(spans: [Span]) -> Int { spans.sum(span => span.distance_played()) }

// Whether two timelines differ only in how their other time was spent.
pub spec fn Timeline.plays_like(self, other: Timeline) -> Bool {
  viewing_time(@spans) == viewing_time(other.spans)
    and last_shown_to(@spans) == last_shown_to(other.spans)
    and @stopped_at == other.stopped_at
    and @has_ended == other.has_ended
    and @is_interrupted_by_ad == other.is_interrupted_by_ad
    and (every at: Int {
      coverage.covers(@crossed, at) == coverage.covers(other.crossed, at)
    })
    and every at: Int { times_shown(@spans, at) == times_shown(other.spans, at) }
}
