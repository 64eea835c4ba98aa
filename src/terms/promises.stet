// The terms that the promises use.

part of promises

spec fn is_viewing(events: [Event]) -> Bool {
  events.size > 0 and every i in 1..events.size { events[i - 1].time <= events[i].time }
}

// What the player last said.

spec fn stops_program(event: Event) -> Bool {
  event.action is :end or (event.action is :pause and event.ad is none)
}

spec fn asks_for_program(event: Event) -> Bool { event.action is :play and event.ad is none }

// Whether the program was stopped, and hasn't been asked for since.
spec fn says_program_paused(events: [Event]) -> Bool {
  last = events.last() else return false
  stops_program(last)
    or (not asks_for_program(last) and says_program_paused(events[..events.size - 1]))
}

// Whether the last word on pausing was a `pause` or an `end`.
spec fn says_player_paused(events: [Event]) -> Bool {
  last = events.last() else return false
  match last.action {
    :pause | :end => true
    :play => false
    else => says_player_paused(events[..events.size - 1])
  }
}

spec fn says_paused(events: [Event]) -> Bool {
  last = events.last() else return false
  says_player_paused(events) or (last.ad_after() is none and says_program_paused(events))
}

// Whether the last word on buffering was a `buffer_start`, and the player has been in touch since.
spec fn says_buffering(events: [Event]) -> Bool {
  last = events.last() else return false
  match last.action {
    :buffer_start => true
    :buffer_end => false
    else => is_in_touch(events, events.size - 1) and says_buffering(events[..events.size - 1])
  }
}

// The last speed that was reported, which is 0 for scanning.
spec fn says_speed(events: [Event]) -> Int {
  last = events.last() else return 1000
  match last.pace {
    some(:watching(speed)) => speed
    some(:scanning) => 0
    none => says_speed(events[..events.size - 1])
  }
}

// Silences and breaks.

// Whether the event at `index` is a heartbeat that may have been ignored.
spec fn may_be_repeat(events: [Event], index: Int) -> Bool {
  0 < index < events.size
    and events[index].action is :heartbeat
    and events[index].position == events[index - 1].position_after()
    and events[index].ad == events[index - 1].ad_after()
    and events[index].time - events[index - 1].time <= 2000
}

// The longest that the silence before the event at `index` can count as. It takes in up to
// 2 seconds of heartbeats that were ignored.
spec fn longest_silence(events: [Event], index: Int) -> Int {
  if not 0 < index < events.size { return 0 }
  events[index].time - events[index - 1].time + 2000 * Int(may_be_repeat(events, index - 1))
}

// Whether the gap before the event at `index` is too short to be a break, and doesn't follow an
// `end`.
spec fn is_in_touch(events: [Event], index: Int) -> Bool {
  0 < index < events.size
    and events[index].time - events[index - 1].time <= 600_000
    and events[index - 1].action is not :end
}

// Whether it also has no ad at either end.
spec fn is_in_touch_without_ads(events: [Event], index: Int) -> Bool {
  is_in_touch(events, index) and events[index - 1].ad is none and events[index].ad is none
}

// Whether it also can't be a break by taking in heartbeats that were ignored.
spec fn is_routine(events: [Event], index: Int) -> Bool {
  is_in_touch_without_ads(events, index) and longest_silence(events, index) <= 600_000
}

// Whether a step is over a minute, and playing it would leave over 10 minutes of the time unused.
spec fn is_lost_in_a_break(step: Int, elapsed: Int, speed: Int) -> Bool {
  step > 60_000 and step * 1000 <= (elapsed - 600_001) * speed
}

// Playing.

// Whether the player had said nothing to stop it before the event at `index`, and the program's
// playhead moved on by then, no faster than the clock allowed and no further than a break does.
spec fn plays_up_to(events: [Event], index: Int) -> Bool {
  if not 0 < index < events.size { return false }

  (before, next) = (events[index - 1], events[index])
  (step, elapsed) = (next.position - before.position_after(), next.time - before.time)
  not says_paused(events[..index])
    and not says_buffering(events[..index])
    and before.ad_after() is none
    and 0 < step * 1000 <= elapsed * says_speed(events[..index])
    and not is_lost_in_a_break(step, longest_silence(events, index), says_speed(events[..index]))
}

// Whether the heartbeat at `index` has the playhead just where playing at this speed would put it.
spec fn keeps_time(events: [Event], index: Int, speed: Speed) -> Bool {
  is_in_touch_without_ads(events, index)
    and events[index].action is :heartbeat
    and says_speed(events[..index]) == speed
    and 0
      < (events[index].position - events[index - 1].position_after()) * 1000
      == (events[index].time - events[index - 1].time) * speed
}

// Whether the event at `index` is a heartbeat that gives no speed, with no ad on screen before it.
spec fn is_bare_heartbeat(events: [Event], index: Int) -> Bool {
  0 < index < events.size
    and events[index].action is :heartbeat
    and events[index].pace is none
    and events[index - 1].ad_after() is none
}

// Whether it has the playhead just where playing at normal speed would put it.
spec fn keeps_normal_time(events: [Event], index: Int) -> Bool {
  is_bare_heartbeat(events, index)
    and events[index - 1].action is not :end
    and 0
      < events[index].position - events[index - 1].position_after()
      == events[index].time - events[index - 1].time
}

// How long it would take to play a step of the program, at the speed that the events last gave.
spec fn time_to_play(step: Int, events: [Event]) -> Int {
  speed = if says_speed(events) == 0 { 1000 } else { says_speed(events) }
  (step * 1000).ceil_div(speed)
}

// How long it would take to play every step forward that the playhead on screen made, at the speed
// that was reported for it.
spec fn time_to_cover(events: [Event]) -> Int {
  if events.size < 2 { return 0 }

  (earlier, next) = (events[..events.size - 1], events[events.size - 1])
  before = earlier[earlier.size - 1]
  step = if before.ad_after() is some(ad) {
    (next.ad?.position else 0) - ad.position
  } else {
    time_to_play(next.position - before.position_after(), earlier)
  }

  time_to_cover(earlier) + max(step, 0)
}

// Scanning.

// Whether only heartbeats with no speed follow the event at `from`, up to the one at `to`, and take
// the playhead 5 seconds on at about normal speed.
spec fn runs_normally(events: [Event], from: Int, to: Int) -> Bool {
  if not 0 <= from < to < events.size { return false }

  distance = events[to].position - events[from].position_after()
  elapsed = events[to].time - events[from].time
  distance >= 5000
    and 100 * (distance - 2000) <= 102 * elapsed
    and 100 * (elapsed - 2000) <= 102 * distance
    and every i in from + 1..=to { is_bare_heartbeat(events, i) }
}

// Whether the last word on speed before the event at `index` was fast-forward or rewind, and the
// playhead hasn't run normally between then and that event.
spec fn scans_up_to(events: [Event], index: Int) -> Bool {
  decreases index

  if not 0 < index < events.size { return false }
  if any from in 0..index { runs_normally(events, from, index) } { return false }

  before = events[index - 1]
  if before.pace is some(pace) { return pace is :scanning }
  before.action is not :play and scans_up_to(events, index - 1)
}

// Whether the player was scanning before the event at `index`, or should have been playing but got
// no further.
spec fn winds_up_to(events: [Event], index: Int) -> Bool {
  is_routine(events, index)
    and (scans_up_to(events, index)
      or (events[index].position <= events[index - 1].position_after()
        and not says_paused(events[..index])
        and not says_buffering(events[..index])))
}

// Buffering.

// Whether the playhead stays where the event at `from` left it, up to the one at `to`.
spec fn stands_still(events: [Event], from: Int, to: Int) -> Bool {
  0 <= from <= to < events.size and every i in from + 1..=to {
    is_routine(events, i) and events[i].position == events[i - 1].position_after()
  }
}

spec fn has_seek(events: [Event], from: Int, to: Int) -> Bool {
  any i in 0..events.size { from <= i < to and events[i].action is :seek(_) }
}

// Whether the viewer is kept waiting before the event at `index`, by buffering that was reported
// since the playhead stopped at the event at `since`.
spec fn buffers_up_to(events: [Event], since: Int, index: Int) -> Bool {
  stands_still(events, since, index)
    and says_buffering(events[since..index])
    and not says_paused(events[..index])
}

// Whether the event at `index` is a seek whose `buffer_start` came just before it.
spec fn buffers_for_seek(events: [Event], index: Int) -> Bool {
  0 < index < events.size
    and events[index - 1].action is :buffer_start
    and events[index].action is :seek(_)
    and events[index].time - events[index - 1].time <= 500
}

// Whether all the time before the event at `index`, since the one before it, has this activity.
spec fn is_spent(spans: [Span], activity: Activity, events: [Event], index: Int) -> Bool {
  0 < index < events.size
    and every at in events[index - 1].time..events[index].time { is_doing(spans, activity, at) }
}

// Whether any of that time is blamed on the stream.
spec fn has_buffering(spans: [Span], events: [Event], index: Int) -> Bool {
  0 < index < events.size and any at in events[index - 1].time..events[index].time {
    is_doing(spans, :starting, at) or is_doing(spans, :loading, at) or is_doing(spans, :stalled, at)
  }
}

// Pauses, endings and ads.

// Whether the program's playhead may have kept up with the clock before the event at `index`. That
// takes a step of over half a second, or else a row of heartbeats. A `play` or a `buffer_end` says
// that it had been waiting.
spec fn may_keep_up(events: [Event], index: Int) -> Bool {
  if not 0 < index < events.size { return false }

  (before, next) = (events[index - 1], events[index])
  step = next.position - before.position_after()
  before.ad_after() is none
    and next.action is not :play | :buffer_end
    and (step > 500 or (step > 0 and before.action is :heartbeat))
    and next.time - before.time <= time_to_play(step, events[..index]) + 2000
}

spec fn may_resume(events: [Event], index: Int) -> Bool {
  0 < index < events.size and (asks_for_program(events[index]) or may_keep_up(events, index))
}

// Whether the event at `index` starts an ad, or is the first to name one.
spec fn begins_ad(events: [Event], index: Int) -> Bool {
  0 < index < events.size
    and events[index].ad is some(ad)
    and (events[index].action is :ad_start or events[index - 1].ad_after()?.id != ad.id)
}

// Logs that differ in how long a break lasts. Only these terms use src/rules.

// Whether the playhead had time for its move. Unless the silence is a break of over 10 minutes, it
// takes over 2 seconds to spare, in which the playhead earns back its allowance. A scanning
// playhead that kept to normal speed had none to spare.
spec fn has_time(gap: Gap) -> Bool {
  if gap.fits(playing.no_recovery()) and not gap.is_break() { return false }

  gap.duration() > gap.time_needed() + 2000
    or (gap.is_break() and gap.duration() > 600_000 and gap.time_needed() <= gap.time_allowed())
}

// Whether a silence may stand in for another. Two breaks may, however long they are. So may a break
// and a hiccup, if the playhead comes back within a minute and no buffering is carried over.
spec fn are_alike(gap: Gap, other: Gap) -> Bool {
  if gap.duration() == other.duration() { return true }

  carries_buffering = gap.before.is_buffering and gap.next.action is not :buffer_start | :buffer_end
  could_be_either = gap.to() - gap.from() <= 60_000 and not carries_buffering
  has_time(gap) and has_time(other) and (gap.is_break() == other.is_break() or could_be_either)
}

// Whether the logs are the same but for how long some silences are.
spec fn differ_in_silences(events: [Event], others: [Event]) -> Bool {
  (gaps, other_gaps) = (playing.gaps_in(events), playing.gaps_in(others))
  events.size == others.size and every i, gap in gaps {
    others[i] == Event { ..events[i], time: others[i].time } and are_alike(gap, other_gaps[i])
  }
}
