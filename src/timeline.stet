// Turns one viewing's events into spans that fill its clock time.

part terms/timeline, proofs/timeline

import ./coverage { Range }
import ./events { Event }
import ./player { Activity, Player, Span }
import ./playhead
import ./rules/playing { Gap }
import ./rules/waiting { Wait }
import ./units { Instant, Position }

pub data Timeline {
  spans: List<Span>,
  crossed: List<Range>,        // what the program's playhead went forward over, shown or not
  stopped_at: Position,        // the last position that the player reported
  has_ended: Bool,             // false if the player just went silent
  is_interrupted_by_ad: Bool,  // whether an ad was left on screen, other than a closing one
}

pub fn rebuild(events: [Event]) -> Timeline {
  require not events.is_empty()
    and every i in 1..events.size { events[i - 1].time <= events[i].time }

  spec first = events[0]
  spec last = events[events.size - 1]
  claim result.stopped_at == if last.action is :seek(target) { target } else { last.position }
  claim fills(result.spans, first.time, last.time)

  spec gaps = playing.gaps_in(events)
  spec waits = waiting.waits_in(gaps)
  claim shows_what_played(result.spans, gaps)
  claim shows_waits(result.spans, waits)
  claim result.has_ended == gaps[events.size - 1].after().has_ended
  claim result.is_interrupted_by_ad
    == (last.ad_after() is not none and not gaps[events.size - 1].after().is_ad_closing)
  claim every at: Int {
    coverage.covers(result.crossed, at) == playhead.was_crossed(events, at)
  }

  // Nothing is shown that was skipped, that an ad hid, or that lies beyond the last report.
  claim every at: Int {
    if is_shown(result.spans, at) { was_crossed_between_events(events, at) }
  }

  // An ad's spans are on its own timeline, and show all of it that was played.
  claim shows_ads(result.spans, gaps)
  claim every id: Text {
    every at: Int {
      if names_ad_position(result.spans, id, at) { was_reported(events, id, at) }
    }
  }

  // One stall is never counted as two.
  claim has_whole_stalls(result.spans)

  // The stream is never blamed for time when the set may have been off.
  claim every at: Int {
    if is_kept_waiting(result.spans, at) { was_in_touch(events, at) }
  }

  // Whatever the events say, no more is played than the clock had room for: 4x, with 2% for drift
  // and 8 seconds of grace in all.
  claim 100 * distance_played(result.spans) <= 408 * (last.time - first.time) + 100 * 8000

  var player = Player.new(events[0]), spans = List<Span>()
  for done, event in events {
    invariant has_followed(player, events, done) and follows_rules(player, waits[..done], first)
    invariant shows_so_far(spans, gaps[..done], waits[..done])
    invariant keeps_to_reports(spans, events)
    invariant keeps_to_clock(spans, first.time, player)

    span = player.advance(event, is_last: done == events.size - 1) else {
      proof shows_no_wait(spans, waits[..done + 1])
      continue
    }

    spec before = spans
    add_span(edit spans, span)
    spec between = spans
    if time_left_over(span, event.time) is some(rest) { add_span(edit spans, rest) }
    proof shows_next_wait(before, between, spans, span, waits[..done + 1])
  }

  Timeline {
    spans,
    crossed: playhead.forward_moves(events),
    stopped_at: player.position,
    has_ended: player.status.has_ended,
    is_interrupted_by_ad: player.ad is not none and not player.is_ad_closing,
  }
}

// A span of playing ends early if its playhead didn't get far enough to fill the time up to the
// next event. Nothing says what happened in the rest, but every moment has to be in some span.
fn time_left_over(span: Span, next_event: Instant) -> Span? {
  if span.end >= next_event { return none }
  Span { ..span, start: span.end, end: next_event, activity: :unknown, from: span.to }
}

// Stalls are counted by their spans, so jitter in the playhead mustn't cut one in two. A real skip
// ends a stall anyway.
fn carries_on(last: Span, next: Span) -> Bool {
  last.activity == next.activity
    and last.ad == next.ad
    and (last.to == next.from or next.activity is :stalled)
}

// Joins the span to the last one if it carries on from it, so that heartbeats leave no seams.
fn add_span(edit spans: List<Span>, span: Span) {
  proved require if spans.last() is some(last) { last.end == span.start }

  claim every start: Int {
    if fills(old spans, start, span.start) { fills(spans, start, span.end) }
  }

  claim every at: Int {
    is_shown(spans, at) == (is_shown(old spans, at) or is_shown([span], at))
  }

  claim adds_playing(old spans, span, spans) and adds_waiting(old spans, span, spans)
  claim adds_ad(old spans, span, spans)
  claim if has_whole_stalls(old spans) { has_whole_stalls(spans) }
  claim distance_played(spans) == distance_played(old spans) + span.distance_played()

  if span.duration() == 0 and span.activity is not :playing(_) { return }

  if spans.last() is some(last) and carries_on(last, span) {
    spans[spans.size - 1] = Span { ..span, start: last.start, from: last.from }
  } else {
    spans.push(span)
  }
}
