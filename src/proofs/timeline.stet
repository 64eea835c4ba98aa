part of timeline

// The next five are what `rebuild` keeps true as it goes.

// Whether the player is where the first `done` events left it. Its time is behind theirs only after
// a heartbeat that it ignored.
spec fn has_followed(player: Player, events: [Event], done: Int) -> Bool {
  if not 0 <= done <= events.size or events.size == 0 { return false }
  if done == 0 {
    return player.time == events[0].time and player.position == events[0].position
  }

  (last, playback) = (events[done - 1], player.playback())
  player.time <= last.time
    and (player.time == last.time or (playback.is_running() and done < events.size))
    and player.position == last.position_after()
    and player.ad == last.ad_after()
    and playback.has_just_ended == (last.action is :end)
    and (playback.is_player_paused or not playback.has_just_ended)
}

// Whether the player is in the state that the rules give after these waits.
spec fn follows_rules(player: Player, waits: [Wait], first: Event) -> Bool {
  if waits.last() is some(last) {
    player.playback() == last.gap.after() and player.rules_run() == last.run_after()
  } else {
    player.playback() == playing.at_first(first) and player.rules_run() == waiting.fresh_run()
  }
}

spec fn shows_so_far(spans: [Span], gaps: [Gap], waits: [Wait]) -> Bool {
  shows_what_played(spans, gaps)
    and shows_ads(spans, gaps)
    and shows_waits(spans, waits)
    and ends_in_stall(spans) == waiting.ends_in_stall(waits)
    and has_whole_stalls(spans)
}

// Whether the events bear out each ad's positions, and each wait that's blamed on the stream.
spec fn keeps_to_reports(spans: [Span], events: [Event]) -> Bool {
  (every id: Text {
    every at: Int {
      if names_ad_position(spans, id, at) { was_reported(events, id, at) }
    }
  })
    and every at: Int {
      if is_kept_waiting(spans, at) { was_in_touch(events, at) }
    }
}

// Whether the spans fill the time up to the player's, and have paid for all that they played.
spec fn keeps_to_clock(spans: [Span], start: Int, player: Player) -> Bool {
  fills(spans, start, player.time)
    and 100 * distance_played(spans) + 400 * player.allowance.grace
      <= 408 * (player.time - start) + 800_000
}

spec fn ends_in_stall(spans: [Span]) -> Bool {
  spans.last() is some(last) and last.ad is none and last.activity is :stalled
}

// The next three say that `after` is `before` and one more span, whether or not that was joined on.
spec fn adds_playing(before: [Span], span: Span, after: [Span]) -> Bool {
  viewing_time(after)
      == viewing_time(before) + (if span.shows_program() { span.duration() } else { 0 })
    and (if span.shows_program() {
      last_shown_to(after) == span.to
    } else {
      last_shown_to(after) == last_shown_to(before)
    })
    and every at: Int {
      times_shown(after, at)
        == times_shown(before, at) + Int(span.shows_program() and span.from <= at < span.to)
    }
}

spec fn adds_ad(before: [Span], span: Span, after: [Span]) -> Bool {
  every id: Text {
    every at: Int {
      is_shown_in_ad(after, id, at)
          == (is_shown_in_ad(before, id, at) or is_shown_in_ad([span], id, at))
        and if names_ad_position(after, id, at) {
          names_ad_position(before, id, at) or names_ad_position([span], id, at)
        }
    }
  }
}

spec fn adds_waiting(before: [Span], span: Span, after: [Span]) -> Bool {
  is_stall = span.ad is none and span.activity is :stalled and span.duration() > 0
  is_empty = span.duration() == 0 and span.activity is not :playing(_)
  count_stalls(after) == count_stalls(before) + Int(is_stall and not ends_in_stall(before))
    and ends_in_stall(after) == (if is_empty { ends_in_stall(before) } else { is_stall })
    and every activity: Activity {
      time_in(after, activity)
          == time_in(before, activity)
            + (if span.ad is none and span.activity == activity { span.duration() } else { 0 })
        and total_time(after, activity)
          == total_time(before, activity)
            + (if span.activity == activity { span.duration() } else { 0 })
        and every at: Int {
          is_doing(after, activity, at)
            == (is_doing(before, activity, at)
              or (span.activity == activity and span.start <= at < span.end))
        }
    }
}

// Adding the player's span for the last of the waits, and then any time that it leaves over.
proof fn shows_next_wait(
  before: [Span],
  between: [Span],
  after: [Span],
  span: Span,
  waits: [Wait],
) {
  require waits.size > 0

  spec earlier = waits[..waits.size - 1]
  spec wait = waits[waits.size - 1]
  spec end = wait.gap.next.time

  require shows_waits(before, earlier) and ends_in_stall(before) == waiting.ends_in_stall(earlier)
  require not wait.gap.is_ignored
  require span.start == wait.gap.before.time
    and span.end <= end
    and span.ad == wait.gap.before.ad?.id
  require if span.activity is :playing(_) {
    wait.gap.plays() and span.duration() == wait.gap.time_played()
  } else {
    not wait.gap.plays() and span.end == end and span.activity == wait.activity()
  }

  require adds_waiting(before, span, between)
  require if span.end < end {
    adds_waiting(
      between,
      Span { ..span, start: span.end, end, activity: :unknown, from: span.to },
      after,
    )
  } else {
    identical(after, between)
  }

  claim shows_waits(after, waits) and ends_in_stall(after) == waiting.ends_in_stall(waits)
}

// The last of the waits is that of a heartbeat that's ignored.
proof fn shows_no_wait(spans: [Span], waits: [Wait]) {
  require waits.size > 0

  spec earlier = waits[..waits.size - 1]
  spec gap = waits[waits.size - 1].gap

  require shows_waits(spans, earlier) and ends_in_stall(spans) == waiting.ends_in_stall(earlier)
  require gap.duration() == 0 and not gap.plays()

  claim shows_waits(spans, waits) and ends_in_stall(spans) == waiting.ends_in_stall(waits)
}

pub proof fn counts_match(
  one: Timeline,
  other: Timeline,
  from: Position,
  to: Position,
  times: Int,
) {
  require one.plays_like(other)
  claim count_shown(one.spans, from, to, times) == count_shown(other.spans, from, to, times)
  claim one.count_skipped(from, to) == other.count_skipped(from, to)

  if from < to { counts_match(one, other, from, to - 1, times) }
}

pub proof fn same_moments_are_shown(one: Timeline, other: Timeline) {
  require one.plays_like(other)
  claim every at: Int { is_shown(one.spans, at) == is_shown(other.spans, at) }
}

pub proof fn durations_add_up(spans: [Span], start: Instant, end: Instant) {
  require fills(spans, start, end)
  claim spans.sum(span => span.duration()) == end - start

  if spans.last() is some(last) { durations_add_up(spans[..spans.size - 1], start, last.start) }
}
