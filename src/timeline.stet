// Turns one viewing's events into spans that fill its clock time.

import ./events { Event }
import ./player { Player, Span }
import ./units { Position }

pub data Timeline {
  spans: List<Span>,
  stopped_at: Position,  // the last position that the player reported
  has_ended: Bool,       // false if the player just went silent
  is_in_ad: Bool,        // whether the last event left an advertisement on screen
}

// Whether the program's millisecond `at` was played in any of the spans.
pub spec fn is_shown(spans: [Span], at: Int) -> Bool {
  any span in spans {
    span.ad is none and span.activity is :playing(_) and span.from <= at < span.to
  }
}

pub fn rebuild(events: [Event]) -> Timeline {
  require not events.is_empty()
    and every i in 1..events.size { events[i - 1].time <= events[i].time }

  var player = Player.new(events[0]), spans = List<Span>()
  for event in events {
    span = player.advance(event)
    add_span(edit spans, span)
    if span.end < event.time {
      rest = Span { ..span, start: span.end, end: event.time, activity: :unknown, from: span.to }
      add_span(edit spans, rest)
    }
  }

  Timeline {
    spans,
    stopped_at: player.position,
    has_ended: player.has_ended,
    is_in_ad: player.ad is not none,
  }
}

fn carries_on(last: Span, next: Span) -> Bool {
  last.activity == next.activity and last.ad == next.ad and last.to == next.from
}

// Joins the span to the last one if it carries on from it, so that heartbeats leave no seams.
fn add_span(edit spans: List<Span>, span: Span) {
  if span.duration() == 0 and span.activity is not :playing(_) { return }

  if spans.last() is some(last) and carries_on(last, span) {
    spans[spans.size - 1] = Span { ..span, start: last.start, from: last.from }
  } else {
    spans.push(span)
  }
}
