// Turns one viewing's events into spans that fill its clock time.

import ./events { Event }
import ./player { Activity, Player, Span }
import ./rules/playing { Gap }
import ./units { Position }

pub data Timeline {
  spans: List<Span>,
  stopped_at: Position,  // the last position that the player reported
  has_ended: Bool,       // false if the player just went silent
  is_in_ad: Bool,        // whether the last event left an advertisement on screen
}

// Whether the program's millisecond `at` was played in any of the spans.
pub spec fn is_shown(spans: [Span], at: Int) -> Bool {
  any span in spans {
    span.ad is none and span.activity is :playing(_) and span.from <= at < span.to
  }
}

pub spec fn times_shown(spans: [Span], at: Int) -> Int {
  spans.count(
    span => span.ad is none and span.activity is :playing(_) and span.from <= at < span.to
  )
}

// How many of the program's milliseconds in `from..to` were shown at least this many times.
pub spec fn count_shown(spans: [Span], from: Int, to: Int, times: Int) -> Int {
  decreases to - from
  claim 0 <= result <= max(to - from, 0)

  if to <= from { return 0 }
  count_shown(spans, from, to - 1, times) + if times_shown(spans, to - 1) >= times { 1 } else { 0 }
}

pub spec fn coverage_of(spans: [Span]) -> Int { count_shown(spans, 0, units.max_position, 1) }

// Where the playhead was when the program was last shown, if it ever was.
pub spec fn last_shown_to(spans: [Span]) -> Int? {
  last = try spans.last()
  if last.ad is none and last.activity is :playing(_) {
    last.to
  } else {
    last_shown_to(spans[..spans.size - 1])
  }
}

// The clock time that the spans give to an activity, outside ads.
pub spec fn time_in(spans: [Span], activity: Activity) -> Int {
  spans.sum(span => if span.ad is none and span.activity == activity { span.duration() } else { 0 })
}

pub spec fn count_stalls(spans: [Span]) -> Int {
  spans.count(span => span.ad is none and span.activity is :stalled)
}

pub spec fn viewing_time(spans: [Span]) -> Int {
  spans.sum(span => if span.ad is none and span.activity is :playing(_) {
    span.duration()
  } else {
    0
  })
}

// Whether the spans show all of the program that's played in the gaps, and no more.
pub spec fn shows_what_played(spans: [Span], gaps: [Gap]) -> Bool {
  viewing_time(spans) == playing.time_watched(gaps)
    and last_shown_to(spans) == playing.last_played_to(gaps)
    and every at: Int { times_shown(spans, at) == playing.times_played(gaps, at) }
}

// Whether the playhead went over the program's millisecond `at` between one event and the next,
// with no ad on screen. A seek's jump happens within one event, so it isn't between two.
spec fn was_passed_over(events: [Event], at: Int) -> Bool {
  any i in 1..events.size {
    (events[i - 1].ad is none or events[i - 1].action is :ad_end)
      and events[i - 1].position_after() <= at < events[i].position
  }
}

// Whether the millisecond `at` of an ad was played in any of the spans.
pub spec fn is_shown_in_ad(spans: [Span], id: Text, at: Int) -> Bool {
  any span in spans {
    span.ad == id and span.activity is :playing(_) and span.from <= at < span.to
  }
}

// Whether any event has that ad on screen, this far into it.
spec fn was_reported(events: [Event], id: Text, position: Int) -> Bool {
  any event in events {
    event.ad is some(ad) and ad.id == id and ad.position == position
  }
}

spec fn is_on_reported_positions(span: Span, events: [Event]) -> Bool {
  id = span.ad else return true
  was_reported(events, id, span.from) and was_reported(events, id, span.to)
}

// Whether any of the spans has the viewer buffering or scanning at the clock time `at`.
spec fn is_kept_waiting(spans: [Span], at: Int) -> Bool {
  any span in spans {
    span.activity is :stalled | :loading | :starting | :scanning and span.start <= at < span.end
  }
}

// Whether the clock time `at` is between two events in a row that are at most 10 minutes apart, of
// which the first isn't an ending.
spec fn was_in_touch(events: [Event], at: Int) -> Bool {
  any i in 1..events.size {
    events[i - 1].time <= at < events[i].time
      and events[i].time - events[i - 1].time <= 600_000
      and events[i - 1].action is not :end
  }
}

// Whether the spans run from `start` to `end` with no gap and no overlap.
spec fn fills(spans: [Span], start: Int, end: Int) -> Bool {
  if spans.size == 0 { return start == end }

  spans[0].start == start
    and spans[spans.size - 1].end == end
    and every i in 1..spans.size { spans[i - 1].end == spans[i].start }
}

spec fn distance_played(spans: [Span]) -> Int { spans.sum(span => span.distance_played()) }

pub fn rebuild(events: [Event]) -> Timeline {
  require not events.is_empty()
    and every i in 1..events.size { events[i - 1].time <= events[i].time }

  spec first = events[0]
  spec last = events[events.size - 1]
  claim result.stopped_at == if last.action is :seek(target) { target } else { last.position }
  claim fills(result.spans, first.time, last.time)

  spec gaps = playing.gaps_in(events)
  claim shows_what_played(result.spans, gaps)
  claim result.has_ended == gaps[events.size - 1].after().has_ended
  claim result.is_in_ad == (last.ad is not none and last.action is not :ad_end)

  // Nothing is shown that was skipped, that an ad hid, or that lies beyond the last report.
  claim every at: Int {
    if is_shown(result.spans, at) { was_passed_over(events, at) }
  }

  // An ad's spans are on its own timeline, and show all of it that was played.
  claim every span in result.spans { is_on_reported_positions(span, events) }
  claim every id: Text {
    every at: Int {
      is_shown_in_ad(result.spans, id, at) == playing.is_played_in_ad(gaps, id, at)
    }
  }

  // The stream is never blamed for time when the set may have been off.
  claim every at: Int {
    if is_kept_waiting(result.spans, at) { was_in_touch(events, at) }
  }

  // Whatever the events say, no more is played than the clock had room for: 4x, with 2% for drift
  // and 8 seconds of grace in all.
  claim 100 * distance_played(result.spans) <= 408 * (last.time - first.time) + 100 * 8000

  var player = Player.new(events[0]), spans = List<Span>()
  for done, event in events {
    invariant if done == 0 {
      player.time == first.time and player.position == first.position
    } else {
      player.time == events[done - 1].time
        and player.position == events[done - 1].position_after()
        and player.ad == events[done - 1].ad_after()
        and player.has_just_ended == (events[done - 1].action is :end)
    }

    invariant player.playback()
      == if done == 0 { playing.at_first(first) } else { gaps[done - 1].after() }
    invariant shows_what_played(spans, gaps[..done])
    invariant every span in spans { is_on_reported_positions(span, events) }
    invariant every id: Text {
      every at: Int {
        is_shown_in_ad(spans, id, at) == playing.is_played_in_ad(gaps[..done], id, at)
      }
    }

    invariant fills(spans, first.time, player.time)

    invariant 100 * distance_played(spans) + 400 * player.grace
      <= 408 * (player.time - first.time) + 800_000

    span = player.advance(event)
    add_span(edit spans, span)
    if span.end < event.time {
      rest = Span { ..span, start: span.end, end: event.time, activity: :unknown, from: span.to }
      add_span(edit spans, rest)
    }
  }

  Timeline {
    spans,
    stopped_at: player.position,
    has_ended: player.has_ended,
    is_in_ad: player.ad is not none,
  }
}

// Stalls are counted by their spans, so jitter in the playhead mustn't cut one in two. A real skip
// ends a stall anyway.
fn carries_on(last: Span, next: Span) -> Bool {
  last.activity == next.activity
    and last.ad == next.ad
    and (last.to == next.from or next.activity is :stalled)
}

// Joins the span to the last one if it carries on from it, so that heartbeats leave no seams.
fn add_span(edit spans: List<Span>, span: Span) {
  proved require if spans.last() is some(last) { last.end == span.start }

  claim every start: Int {
    if fills(old spans, start, span.start) { fills(spans, start, span.end) }
  }

  claim every at: Int {
    is_shown(spans, at) == (is_shown(old spans, at) or is_shown([span], at))
  }

  claim every at: Int {
    times_shown(spans, at)
      == times_shown(old spans, at) + Int(span.shows_program() and span.from <= at < span.to)
  }

  claim viewing_time(spans)
    == viewing_time(old spans) + if span.shows_program() { span.duration() } else { 0 }
  claim if span.shows_program() {
    last_shown_to(spans) == span.to
  } else {
    last_shown_to(spans) == last_shown_to(old spans)
  }

  claim every id: Text {
    every at: Int {
      is_shown_in_ad(spans, id, at)
        == (is_shown_in_ad(old spans, id, at) or is_shown_in_ad([span], id, at))
    }
  }

  claim distance_played(spans) == distance_played(old spans) + span.distance_played()

  if span.duration() == 0 and span.activity is not :playing(_) { return }

  if spans.last() is some(last) and carries_on(last, span) {
    spans[spans.size - 1] = Span { ..span, start: last.start, from: last.from }
  } else {
    spans.push(span)
  }
}
