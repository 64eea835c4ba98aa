// What an analyst can rely on, from a viewing's events to its figures. A promise is its `require`
// and `claim` lines, in words that terms/promises.stet defines, and the lines after them are its
// proof. All but the last section are worded from the events alone, so they would catch a slip that
// the code and src/rules had in common.

part terms/promises, proofs/promises

import ./curve
import ./events { AdPlayhead, Event }
import ./outline { Outline, is_story }
import ./player { Activity, Span }
import ./rules/playing { Gap }
import ./rules/waiting { Wait }
import ./scene_list { SceneList }
import ./summary { summarize }
import ./timeline { Timeline, is_doing, is_shown, is_shown_in_ad, rebuild }
import ./units { Length, Speed }
import ./viewings { Viewing }

// What's always counted as shown.

pub proof fn ordinary_playing_is_shown(events: [Event], index: Int) {
  require is_viewing(events) and plays_up_to(events, index)
  claim every at in events[index - 1].position_after()..events[index].position {
    is_shown(rebuild(events).spans, at)
  }

  ordinary_gap_plays(events, index)
  played_is_shown(rebuild(events).spans, playing.gaps_in(events), index)
}

// An ad is shown on its own positions, whatever the program's playhead and speed are.
pub proof fn an_ordinary_ad_is_shown(
  events: [Event],
  index: Int,
  from: AdPlayhead,
  to: AdPlayhead,
) {
  require is_viewing(events) and 0 < index < events.size
  require not says_paused(events[..index]) and not says_buffering(events[..index])
  require events[index - 1].ad_after() == from and events[index].ad == to and from.id == to.id

  spec (step, elapsed) = (to.position - from.position, events[index].time - events[index - 1].time)

  require step <= elapsed and not is_lost_in_a_break(step, longest_silence(events, index), 1000)

  claim every at in from.position..to.position {
    is_shown_in_ad(rebuild(events).spans, from.id, at)
  }

  is_believed(events, index)
  gap_begins(events, index)
  prove if from.position < to.position { playing.gaps_in(events)[index].plays() }
}

// A lost `play` or `buffer_end` hides at most half a second, however close the heartbeats are.
pub proof fn steady_playing_is_shown(events: [Event], from: Int, index: Int, speed: Speed) {
  require is_viewing(events) and 0 <= from < index < events.size
  require every i in from + 1..=index { keeps_time(events, i, speed) }
  require events[index].position - events[from].position_after() > 500
  claim every at in events[index - 1].position_after()..events[index].position {
    is_shown(rebuild(events).spans, at)
  }

  small_steps_add_up(events, from, index, speed)
  played_is_shown(rebuild(events).spans, playing.gaps_in(events), index)
}

// Losing the `play` that ends a fast-forward or a rewind hides less than 5 seconds, however close
// the heartbeats are, and whatever else the player last said.
pub proof fn steady_playing_is_shown_after_scanning(events: [Event], from: Int, index: Int) {
  require is_viewing(events) and 0 <= from < index < events.size
  require says_speed(events[..from + 1]) is 0 | 1000
  require every i in from + 1..=index { keeps_normal_time(events, i) }
  require events[index].position - events[from].position_after() >= 5000
  claim every at in events[index - 1].position_after()..events[index].position {
    is_shown(rebuild(events).spans, at)
  }

  normal_steps_add_up(events, from, index)
  played_is_shown(rebuild(events).spans, playing.gaps_in(events), index)
}

// What can't run up viewing time or coverage.

// A picture that's frozen or crawling can't run up viewing time, however often it reports.
pub proof fn watching_takes_a_moving_playhead(events: [Event], outline: Outline) {
  require is_viewing(events)
  claim 100 * (summarize(rebuild(events), outline).time.viewing - 2000)
    <= 102 * time_to_cover(events)

  leeway_is_earned(events, events.size)
}

// A playhead that never moves, except in a seek, adds no viewing time at all.
pub proof fn standing_still_is_not_watching(events: [Event], outline: Outline) {
  require is_viewing(events)
  require every i in 1..events.size { events[i].position == events[i - 1].position_after() }
  claim summarize(rebuild(events), outline).time.viewing == 0

  standing_plays_nothing(events, events.size)
}

// The last event ends a break: over 10 minutes of the time before it aren't viewing time. The other
// kind of break, after an `end`, has nothing playing in it.
pub proof fn a_break_adds_a_minute_at_most(events: [Event], outline: Outline) {
  require is_viewing(events) and events.size > 1

  spec (earlier, back) = (events[..events.size - 1], events[events.size - 1])
  spec left = earlier[earlier.size - 1]
  spec (before, after) = (summarize(rebuild(earlier), outline), summarize(rebuild(events), outline))

  require back.time - left.time - (after.time.viewing - before.time.viewing) > 600_000

  claim after.covered <= before.covered + 60_000
  claim if back.position - left.position_after() > 60_000 {
    after.covered == before.covered and after.time.viewing == before.time.viewing
  }

  gap = playing.gaps_in(events)[events.size - 1]
  last_gap_adds_its_own(events)
  long_break_plays_a_minute(events)
  coverage_grows_by(rebuild(earlier).spans, rebuild(events).spans, gap, outline.length())
}

// Which buffering is starting, loading or a stall.

pub proof fn buffering_after_a_seek_is_loading(events: [Event], seek: Int, index: Int) {
  require is_viewing(events) and buffers_up_to(events, seek, index)
  require events[seek].action is :seek(_)
  claim is_spent(rebuild(events).spans, :loading, events, index)

  standing_keeps_the_run(events, seek, index)
  is_believed(events, index)
  gap_begins(events, index)
  wait_is_shown(rebuild(events).spans, events, index)
}

// The playhead winds over a second from the event at `from` to the one at `to`, in steps of any
// size.
pub proof fn buffering_after_winding_is_loading(events: [Event], from: Int, to: Int, index: Int) {
  require is_viewing(events) and 0 <= from < to and buffers_up_to(events, to, index)
  require every i in from + 1..=to { winds_up_to(events, i) }
  require not (-1000 <= events[to].position_after() - events[from].position_after() <= 1000)
  claim is_spent(rebuild(events).spans, :loading, events, index)

  winding_adds_up(events, from, to)
  run_is_in_range(events, from)
  run_is_in_range(events, to)
  standing_keeps_the_run(events, to, index)
  is_believed(events, index)
  gap_begins(events, index)
  prove waits_of(events)[index].activity() is :loading
  wait_is_shown(rebuild(events).spans, events, index)
}

// Whatever came before, and wherever the playhead is, in the program or in an ad.
pub proof fn buffering_for_a_seek_is_no_stall(events: [Event], index: Int) {
  require is_viewing(events) and buffers_for_seek(events, index)
  claim every at in events[index - 1].time..events[index].time {
    not is_doing(rebuild(events).spans, :stalled, at)
  }

  gap_begins(events, index)
  no_other_wait_is_shown(rebuild(events).spans, events, index)
}

// The picture runs at one speed from the event at `from` to the one at `to`, for at least half a
// second, and then freezes. Any number of heartbeats can come in between.
pub proof fn buffering_during_playback_is_a_stall(
  events: [Event],
  from: Int,
  to: Int,
  index: Int,
  speed: Speed,
) {
  require is_viewing(events) and 0 <= from < to and buffers_up_to(events, to, index)
  require every i in from + 1..=to {
    is_routine(events, i) and plays_up_to(events, i) and says_speed(events[..i]) == speed
  }

  require (events[to].position - events[from].position_after()) * 1000 >= 500 * speed
  require not has_seek(events, from + 1, index)

  spec activity = if buffers_for_seek(events, index) { Activity.loading } else { Activity.stalled }
  claim is_spent(rebuild(events).spans, activity, events, index)

  playing_adds_to_the_run(events, from, to, speed)
  standing_keeps_the_run(events, to, index)
  is_believed(events, index)
  gap_begins(events, index)
  prove waits_of(events)[to].run_after().time_played >= 500
  prove waits_of(events)[index].activity() == activity
  wait_is_shown(rebuild(events).spans, events, index)
}

// The event at `back` follows an `end` or a long silence, with the playhead no further on.
pub proof fn buffering_after_a_break_is_starting(events: [Event], back: Int, index: Int) {
  require is_viewing(events) and back > 0 and buffers_up_to(events, back, index)
  require events[back - 1].action is :end or events[back].time - events[back - 1].time > 600_000
  require events[back].position <= events[back - 1].position_after()
  require not has_seek(events, back, index)
  claim is_spent(rebuild(events).spans, :starting, events, index)

  gap_begins(events, back)
  standing_keeps_the_run(events, back, index)
  is_believed(events, index)
  gap_begins(events, index)
  wait_is_shown(rebuild(events).spans, events, index)
}

pub proof fn buffering_takes_a_buffer_start_since_the_break(events: [Event], index: Int) {
  require is_viewing(events) and 0 < index < events.size and not says_buffering(events[..index])
  claim not has_buffering(rebuild(events).spans, events, index)

  is_believed(events, index)
  no_other_wait_is_shown(rebuild(events).spans, events, index)
}

// The program goes on by over 10 seconds, in time enough to play them. Whatever the events at each
// end are, that isn't buffering, and it's shown if it kept up with the clock and wasn't paused.
pub proof fn playing_on_is_not_buffering(events: [Event], index: Int) {
  require is_viewing(events) and 0 < index < events.size and events[index - 1].ad_after() is none

  spec (from, to) = (events[index - 1].position_after(), events[index].position)
  spec (elapsed, speed) = (events[index].time - events[index - 1].time, says_speed(events[..index]))

  require to - from > 10_000 and (to - from) * 1000 <= elapsed * speed

  claim not has_buffering(rebuild(events).spans, events, index)
  claim if not says_paused(events[..index]) and (elapsed - 2000) * speed <= (to - from) * 1000 {
    every at in from..to { is_shown(rebuild(events).spans, at) }
  }

  is_believed(events, index)
  gap_begins(events, index)
  gap = playing.gaps_in(events)[index]
  step_fits_the_clock(gap, speed, to - from, elapsed)
  no_other_wait_is_shown(rebuild(events).spans, events, index)
  if gap.plays() {
    played_is_shown(rebuild(events).spans, playing.gaps_in(events), index)
  }
}

// Pauses and endings, and the ads that follow them.

// Whatever ads follow a pause or an ending, and wherever the playhead goes, no more of the program
// is watched up to the `play` that asks for it.
pub proof fn no_ad_lifts_a_pause(events: [Event], stop: Int) {
  require is_viewing(events) and 0 <= stop < events.size and stops_program(events[stop])
  require every i in stop + 1..events.size - 1 { not may_resume(events, i) }
  require not may_keep_up(events, events.size - 1)

  spec (before, after) = (rebuild(events[..stop + 1]).spans, rebuild(events).spans)
  claim timeline.viewing_time(after) == timeline.viewing_time(before)
  claim every at: Int {
    timeline.times_shown(after, at) == timeline.times_shown(before, at)
  }

  gaps_agree(events, stop + 1, stop)
  prove identical(playing.gaps_in(events[..stop + 1]), playing.gaps_in(events)[..stop + 1])
  pause_plays_nothing(events, stop, events.size)
}

// However many ads are played after an `end`, and whatever their events are, the viewing has ended.
pub proof fn no_ad_cancels_an_ending(events: [Event], end: Int) {
  require is_viewing(events) and 0 <= end < events.size and events[end].action is :end
  require every i in end + 1..events.size { not may_resume(events, i) }
  claim rebuild(events).has_ended

  pause_stands(events, end, events.size - 1)
}

pub proof fn nobody_leaves_in_a_closing_ad(events: [Event], end: Int, start: Int) {
  require is_viewing(events) and 0 <= end < start and events.size > start
  require events[end].action is :end and begins_ad(events, start)
  require every i in end + 1..events.size { not may_resume(events, i) }
  claim not rebuild(events).is_interrupted_by_ad

  ad_stays_closing(events, end, start, events.size - 1)
}

pub proof fn going_back_to_the_program_cancels_an_ending(events: [Event]) {
  require is_viewing(events)

  spec last = events[events.size - 1]

  require asks_for_program(last)
    or (last.action is not :end and plays_up_to(events, events.size - 1))

  claim not rebuild(events).has_ended

  if plays_up_to(events, events.size - 1) { ordinary_gap_plays(events, events.size - 1) }
}

// Finishing, scenes and skipping.

pub proof fn only_the_story_decides_finishing(one: Timeline, other: Timeline, outline: Outline) {
  require every at: Int {
    if is_story(outline.scenes, at) { is_shown(one.spans, at) == is_shown(other.spans, at) }
  }

  claim summarize(one, outline).story_covered == summarize(other, outline).story_covered
  claim summarize(one, outline).is_finished == summarize(other, outline).is_finished
}

// With no rows for a program, finishing is 95% of all of it.
pub proof fn an_unlisted_program_is_all_story(events: [Event], length: Length, slice: Length) {
  require is_viewing(events)

  spec figures = summarize(rebuild(events), Outline.sliced(length, slice))
  claim figures.story_covered == figures.covered <= length
  claim figures.is_finished == (figures.covered * 20 >= length * 19)

  summary.all_is_story(
    rebuild(events).spans,
    Outline.sliced(length, slice).scenes,
    length,
    units.max_position,
  )
}

// The timeline, with its stopping position, is rebuilt without a list.
pub proof fn a_list_changes_no_coverage_or_time(events: [Event], one: Outline, other: Outline) {
  require is_viewing(events) and one.length() == other.length()

  spec (figures, others) = (summarize(rebuild(events), one), summarize(rebuild(events), other))
  claim figures.covered == others.covered
  claim figures.time == others.time and figures.stalls == others.stalls
}

// Nobody is blamed for what came before they joined, or after they left.
pub proof fn joining_late_or_leaving_skips_nothing(events: [Event], at: Int) {
  require is_viewing(events)
  require (every event in events { at < min(event.position, event.position_after()) })
    or every event in events { at >= max(event.position, event.position_after()) }
  claim not rebuild(events).skips(at)
}

// Promises that are worded with src/rules.

// The totals are sums of the waits that the rules find, each under its own name.
pub proof fn figures_follow_the_events(events: [Event], outline: Outline) {
  require is_viewing(events)

  spec figures = summarize(rebuild(events), outline)
  spec gaps = playing.gaps_in(events)
  spec waits = waiting.waits_in(gaps)
  claim figures.time.viewing == playing.time_watched(gaps)
  claim figures.time.paused == waiting.total_time(waits, :paused)
  claim figures.time.starting == waiting.time_in(waits, :starting)
  claim figures.time.loading == waiting.time_in(waits, :loading)
  claim figures.time.stalled == waiting.time_in(waits, :stalled)
  claim figures.time.scanning == waiting.time_in(waits, :scanning)
  claim figures.time.unknown == waiting.total_time(waits, :unknown)
  claim figures.stalls == waiting.count_stalls(waits)

  // Every moment is in one total, so `ads` is just what the others leave.
  claim figures.time.total() == events[events.size - 1].time - events[0].time

  // No stall takes no time, and no stalled time goes without a stall.
  claim 0 <= figures.stalls <= figures.time.stalled
    and (figures.stalls == 0) == (figures.time.stalled == 0)

  prove every i in 1..events.size { gaps[i].duration() >= 0 } by { gap_begins(events, i) }
  stalls_take_time(waits)
  timeline.durations_add_up(rebuild(events).spans, events[0].time, events[events.size - 1].time)
}

pub proof fn a_breaks_length_changes_nothing_watched(
  one: Viewing,
  other: Viewing,
  events: [Event],
  others: [Event],
  scene_length: Length,
  list: SceneList?,
  outline: Outline,
) {
  require is_viewing(events) and is_viewing(others) and differ_in_silences(events, others)
  require one.timeline == rebuild(events) and other.timeline == rebuild(others)
  require one.program == other.program and one.length == other.length
  require curve.by_program([one], scene_length, list) returns _
  require curve.by_program([other], scene_length, list) returns _

  spec figures = summarize(one.timeline, outline)
  spec other_figures = summarize(other.timeline, outline)
  claim figures.covered == other_figures.covered
    and figures.story_covered == other_figures.story_covered
    and figures.is_finished == other_figures.is_finished
  claim figures.time.viewing == other_figures.time.viewing
  claim one.timeline.stopped_at == other.timeline.stopped_at
  claim curve.by_program([one], scene_length, list)[one.program].scenes
    == curve.by_program([other], scene_length, list)[one.program].scenes

  silences_play_alike(events, others, events.size)
  timeline.counts_match(one.timeline, other.timeline, 0, outline.length(), 1)
  timeline.same_moments_are_shown(one.timeline, other.timeline)
  curve.only_playing_counts(one, other, scene_length, list)
}
