// What an analyst can rely on, from a viewing's events to its figures. These are worded from the
// events alone, so they would catch a slip that the code and src/rules had in common.

import ./events { AdPlayhead, Event }
import ./player { Span }
import ./rules/playing { Gap }
import ./timeline { is_shown, is_shown_in_ad, rebuild }

spec fn is_viewing(events: [Event]) -> Bool {
  events.size > 0 and every i in 1..events.size { events[i - 1].time <= events[i].time }
}

// Whether the last word on pausing was a `pause` or an `end`.
spec fn says_paused(events: [Event]) -> Bool {
  last = events.last() else return false
  match last.action {
    :pause | :end => true
    :play => false
    else => says_paused(events[..events.size - 1])
  }
}

spec fn says_buffering(events: [Event]) -> Bool {
  last = events.last() else return false
  match last.action {
    :buffer_start => true
    :buffer_end => false
    else => says_buffering(events[..events.size - 1])
  }
}

// The last speed that was reported, which is 0 for scanning.
spec fn says_speed(events: [Event]) -> Int {
  last = events.last() else return 1000
  match last.pace {
    some(:watching(speed)) => speed
    some(:scanning) => 0
    none => says_speed(events[..events.size - 1])
  }
}

// Whether the player had said nothing to stop it before the event at `index`, and the program's
// playhead moved on by then, no faster than the clock allowed.
spec fn plays_up_to(events: [Event], index: Int) -> Bool {
  if not 0 < index < events.size { return false }

  (before, next) = (events[index - 1], events[index])
  not says_paused(events[..index])
    and not says_buffering(events[..index])
    and before.ad_after() is none
    and 0
      < (next.position - before.position_after()) * 1000
      <= (next.time - before.time) * says_speed(events[..index])
}

pub proof fn ordinary_playing_is_shown(events: [Event], index: Int) {
  require is_viewing(events) and plays_up_to(events, index)
  claim every at in events[index - 1].position_after()..events[index].position {
    is_shown(rebuild(events).spans, at)
  }

  is_believed(events, index)
  gaps = playing.gaps_in(events)
  prove gaps[index].plays_program()
  played_is_shown(rebuild(events).spans, gaps, index)
}

// An ad is shown on its own positions, whatever the program's playhead and speed are.
pub proof fn an_ordinary_ad_is_shown(
  events: [Event],
  index: Int,
  from: AdPlayhead,
  to: AdPlayhead,
) {
  require is_viewing(events) and 0 < index < events.size
  require not says_paused(events[..index]) and not says_buffering(events[..index])
  require events[index - 1].ad_after() == from and events[index].ad == to and from.id == to.id
  require to.position - from.position <= events[index].time - events[index - 1].time
  claim every at in from.position..to.position {
    is_shown_in_ad(rebuild(events).spans, from.id, at)
  }

  is_believed(events, index)
  prove if from.position < to.position { playing.gaps_in(events)[index].plays() }
}

proof fn is_believed(events: [Event], index: Int) {
  require is_viewing(events) and 0 <= index < events.size

  spec playback = playing.gaps_in(events)[index].before
  claim if playback.is_paused { says_paused(events[..index]) }
  claim if playback.is_buffering { says_buffering(events[..index]) }
  claim says_speed(events[..index]) == 0
    or (playback.pace is :watching(speed) and speed == says_speed(events[..index]))
  claim playback.grace >= 0

  if index > 0 { is_believed(events, index - 1) }
}

proof fn played_is_shown(spans: [Span], gaps: [Gap], index: Int) {
  require 0 <= index < gaps.size and gaps[index].plays_program()
  require timeline.shows_what_played(spans, gaps)
  claim every at: Int {
    if gaps[index].from() <= at < gaps[index].to() { is_shown(spans, at) }
  } by {
    prove playing.times_played(gaps, at) > 0
    prove timeline.times_shown(spans, at) > 0
  }
}
