part of promises

proof fn is_believed(events: [Event], index: Int) {
  require is_viewing(events) and 0 <= index < events.size

  spec playback = playing.gaps_in(events)[index].before
  claim if playback.is_player_paused { says_player_paused(events[..index]) }
  claim if playback.is_program_paused { says_program_paused(events[..index]) }
  claim if playback.is_paused() { says_paused(events[..index]) }
  claim if playback.is_buffering { says_buffering(events[..index]) }
  claim says_speed(events[..index]) == 0
    or (playback.pace is :watching(speed) and speed == says_speed(events[..index]))
  claim if playback.pace is :watching(speed) and says_speed(events[..index]) == 0 { speed == 1000 }
  claim 0 <= playback.recovery.distance < 5000
  claim if index == 0 or events[index - 1].action is not :heartbeat {
    playback.crept == 0 and playback.recovery.distance == 0
  }

  claim 0 <= playback.recovery.grace <= 2000 and 0 <= playback.recovery.leeway <= 2000
  claim 0 <= playback.leeway <= 2000
  claim playback.grace >= 0 and 0 <= playback.crept <= 500 and 0 <= playback.creep_lag <= 2000

  if index > 0 {
    is_believed(events, index - 1)
    gap_begins(events, index)
  }

  if index > 1 { gap_begins(events, index - 1) }
}

// The gap before an event begins at the one before it, or at most 2 seconds earlier if that one was
// ignored.
proof fn gap_begins(events: [Event], index: Int) {
  require is_viewing(events) and 0 < index < events.size

  spec (before, last) = (playing.gaps_in(events)[index].before, events[index - 1])
  claim before.position == last.position_after() and before.ad == last.ad_after()
  claim before.has_just_ended == (last.action is :end)
  claim before.has_just_buffered == (last.action is :buffer_start)
  claim if before.has_just_ended { before.is_player_paused }
  claim if before.has_just_buffered { before.is_buffering }
  claim last.time - 2000 <= before.time <= last.time
  claim before.time == last.time or (before.is_running() and may_be_repeat(events, index - 1))

  if index > 1 { gap_begins(events, index - 1) }
}

// Cutting a log short only changes whether its last event is ignored.
proof fn gaps_agree(events: [Event], count: Int, index: Int) {
  require 0 <= index < count <= events.size

  spec (gaps, cut) = (playing.gaps_in(events), playing.gaps_in(events[..count]))
  claim identical(gaps[..index], cut[..index]) and identical(gaps[index].before, cut[index].before)

  if index > 0 { gaps_agree(events, count, index - 1) }
}

proof fn ordinary_gap_plays(events: [Event], index: Int) {
  require is_viewing(events) and plays_up_to(events, index)

  spec gap = playing.gaps_in(events)[index]
  claim gap.from() == events[index - 1].position_after() and gap.to() == events[index].position
  claim gap.speed() is some(speed) and speed == says_speed(events[..index])
  claim gap.time_needed() <= gap.duration() and gap.plays_program()

  is_believed(events, index)
  gap_begins(events, index)
  prove gap.before.ad is none and not gap.is_ignored
  prove events[index].time - events[index - 1].time
    <= gap.duration()
    <= longest_silence(events, index)
  if gap.speed() is some(speed) { step_is_believed(gap, speed, longest_silence(events, index)) }
}

proof fn step_fits_the_clock(gap: Gap, speed: Int, step: Int, elapsed: Int) {
  require gap.speed() is some(own) and own == speed
  require step == gap.to() - gap.from() and elapsed <= gap.duration()
  require 0 < step * 1000 <= elapsed * speed
  claim gap.time_needed() <= elapsed
  claim if (elapsed - 2000) * speed <= step * 1000 { elapsed - 2000 <= gap.time_needed() }
}

proof fn step_is_believed(gap: Gap, speed: Speed, silence: Int) {
  require gap.speed() == speed and gap.from() < gap.to() and gap.duration() <= silence
  require not is_lost_in_a_break(gap.to() - gap.from(), silence, speed)
  claim not gap.resumes_further_on()
}

proof fn played_is_shown(spans: [Span], gaps: [Gap], index: Int) {
  require 0 <= index < gaps.size and gaps[index].plays_program()
  require timeline.shows_what_played(spans, gaps)
  claim every at: Int {
    if gaps[index].from() <= at < gaps[index].to() { is_shown(spans, at) }
  }
}

proof fn small_steps_add_up(events: [Event], from: Int, index: Int, speed: Speed) {
  require is_viewing(events) and 0 <= from < index < events.size
  require every i in from + 1..=index { keeps_time(events, i, speed) }

  spec gap = playing.gaps_in(events)[index]
  spec distance = events[index].position - events[from].position_after()
  claim if distance > 500 { gap.plays_program() }
  claim if gap.after().is_paused() or gap.after().is_buffering { gap.after().crept >= distance }

  if from + 1 < index { small_steps_add_up(events, from, index - 1, speed) }
  is_believed(events, index)
  gap_begins(events, index)
  prove keeps_time(events, index, speed)
  prove gap.from() == events[index - 1].position_after() and gap.to() == events[index].position
  prove gap.time_needed() == events[index].time - events[index - 1].time
}

proof fn normal_steps_add_up(events: [Event], from: Int, index: Int) {
  require is_viewing(events) and 0 <= from < index < events.size
  require says_speed(events[..from + 1]) is 0 | 1000
  require every i in from + 1..=index { keeps_normal_time(events, i) }

  spec gap = playing.gaps_in(events)[index]
  spec distance = events[index].position - events[from].position_after()
  claim says_speed(events[..index + 1]) is 0 | 1000
  claim if distance >= 5000 { gap.plays_program() }
  claim gap.from() == events[index - 1].position_after() and gap.to() == events[index].position
  claim if gap.after().pace is :scanning {
    gap.after().recovery.distance >= distance
  } else if gap.after().is_paused() or gap.after().is_buffering {
    gap.after().crept >= distance or events[index].ad is not none
  }

  if from + 1 < index { normal_steps_add_up(events, from, index - 1) }
  is_believed(events, index)
  gap_begins(events, index)
  prove keeps_normal_time(events, index)
}

// The event from which the recovery that ends at `index` began.
spec fn recovery_start(gaps: [Gap], index: Int) -> Int {
  decreases index

  if not 0 < index < gaps.size { return index }

  gap = gaps[index]
  if gap.fits(gap.before.recovery) and gap.before.recovery != playing.no_recovery() {
    recovery_start(gaps, index - 1)
  } else {
    index - Int(gap.fits(playing.no_recovery()))
  }
}

proof fn recovery_runs_normally(events: [Event], index: Int) {
  require is_viewing(events) and 0 <= index < events.size

  spec gaps = playing.gaps_in(events)
  spec (recovery, from) = (gaps[index].recovery(), recovery_start(gaps, index))
  claim 0 <= from <= index
  claim if index > 0 {
    spec elapsed = events[index].time - events[from].time
    recovery.distance == events[index].position_after() - events[from].position_after()
      and 100 * (recovery.distance + recovery.grace - 2000) <= 102 * elapsed
      and 100 * (elapsed + recovery.leeway - 2000) <= 102 * recovery.distance
  }

  claim every i in from + 1..=index { is_bare_heartbeat(events, i) }
  claim gaps[index].after().recovery == recovery
    or gaps[index].after().recovery == playing.no_recovery()
    or gaps[index].after().is_running()

  is_believed(events, index)
  if index > 0 {
    recovery_runs_normally(events, index - 1)
    gap_begins(events, index)
  }
}

proof fn scanning_goes_on(events: [Event], index: Int) {
  require is_viewing(events) and scans_up_to(events, index)

  spec gap = playing.gaps_in(events)[index]
  claim gap.before.pace is :scanning and not gap.recovers()

  if scans_up_to(events, index - 1) { scanning_goes_on(events, index - 1) }
  recovery_runs_normally(events, index)
}

proof fn leeway_is_earned(events: [Event], count: Int) {
  require is_viewing(events) and 0 < count <= events.size

  spec gaps = playing.gaps_in(events)[..count]
  spec gap = gaps[count - 1]
  claim gap.after().leeway >= 0
  claim 100 * (playing.time_watched(gaps) + gap.after().leeway - 2000)
    <= 102 * time_to_cover(events[..count])

  is_believed(events, count - 1)
  if count > 1 {
    leeway_is_earned(events, count - 1)
    gap_begins(events, count - 1)
  }
}

proof fn standing_plays_nothing(events: [Event], count: Int) {
  require is_viewing(events) and 0 < count <= events.size
  require every i in 1..events.size { events[i].position == events[i - 1].position_after() }
  claim playing.time_watched(playing.gaps_in(events)[..count]) == 0

  if count > 1 {
    standing_plays_nothing(events, count - 1)
    gap_begins(events, count - 1)
  }
}

spec fn waits_of(events: [Event]) -> [Wait] { waiting.waits_in(playing.gaps_in(events)) }

proof fn run_is_in_range(events: [Event], index: Int) {
  require is_viewing(events) and 0 <= index < events.size

  spec run = waits_of(events)[index].run_after()
  claim run.time_played >= 0 and -500 <= run.strayed <= 500

  if index > 0 {
    run_is_in_range(events, index - 1)
    gap_begins(events, index)
  }
}

proof fn wait_is_shown(spans: [Span], events: [Event], index: Int) {
  require is_viewing(events) and 0 < index < events.size
  require timeline.shows_waits(spans, waits_of(events))

  spec wait = waits_of(events)[index]

  require not wait.gap.plays() and not wait.gap.is_ignored

  claim is_spent(spans, wait.activity(), events, index)

  gap_begins(events, index)
  prove every at in events[index - 1].time..events[index].time {
    waiting.is_waiting(waits_of(events), wait.activity(), at)
  }
}

proof fn no_other_wait_is_shown(spans: [Span], events: [Event], index: Int) {
  require is_viewing(events) and 0 < index < events.size
  require timeline.shows_waits(spans, waits_of(events))
  claim if has_buffering(spans, events, index) {
    waits_of(events)[index].activity() is :starting | :loading | :stalled
  }

  claim every at in events[index - 1].time..events[index].time {
    if is_doing(spans, :stalled, at) { waits_of(events)[index].activity() is :stalled }
  }

  waits = waits_of(events)
  (start, end) = (events[index - 1].time, events[index].time)
  prove every i, wait in waits {
    i == index
      or wait.activity() is not :starting | :loading | :stalled
      or wait.gap.next.time <= start
      or end <= wait.gap.next.time - wait.duration()
  } by {
    if i > index { gap_begins(events, i) }
    if i < index { times_are_in_order(events, i, index - 1) }
  }
}

proof fn times_are_in_order(events: [Event], from: Int, to: Int) {
  require is_viewing(events) and 0 <= from <= to < events.size
  claim events[from].time <= events[to].time

  if from < to { times_are_in_order(events, from, to - 1) }
}

proof fn standing_keeps_the_run(events: [Event], since: Int, index: Int) {
  require is_viewing(events) and since < index and stands_still(events, since, index)

  spec (first, wait) = (waits_of(events)[since], waits_of(events)[index])
  claim wait.run
    == if has_seek(events, since + 1, index) { waiting.after_skip() } else { first.run_after() }

  claim if says_buffering(events[since..index]) { wait.gap.before.is_buffering }

  if since + 1 < index {
    standing_keeps_the_run(events, since, index - 1)
    is_believed(events, index - 1)
    gap_begins(events, index - 1)
    run_is_in_range(events, since)
    last = waits_of(events)[index - 1]
    prove wait.run == last.run_after() and wait.gap.before == last.gap.after()
    prove is_routine(events, index - 1) and last.gap.from() == last.gap.to()
    prove not last.gap.plays() and not last.gap.is_break()
  }
}

proof fn winding_adds_up(events: [Event], from: Int, to: Int) {
  require is_viewing(events) and 0 <= from <= to < events.size
  require every i in from + 1..=to { winds_up_to(events, i) }

  spec (first, run) = (waits_of(events)[from].run_after(), waits_of(events)[to].run_after())
  claim (run.began_with_skip and run.time_played == 0)
    or run.strayed == first.strayed + events[to].position_after() - events[from].position_after()

  if from < to {
    winding_adds_up(events, from, to - 1)
    is_believed(events, to)
    gap_begins(events, to)
    if scans_up_to(events, to) { scanning_goes_on(events, to) }
    wait = waits_of(events)[to]
    prove wait.run == waits_of(events)[to - 1].run_after()
    prove not wait.gap.plays() and not wait.gap.is_break()
  }
}

proof fn playing_adds_to_the_run(events: [Event], from: Int, to: Int, speed: Speed) {
  require is_viewing(events) and 0 <= from <= to < events.size
  require every i in from + 1..=to {
    is_routine(events, i) and plays_up_to(events, i) and says_speed(events[..i]) == speed
  }

  require not has_seek(events, from + 1, to + 1)
  claim waits_of(events)[to].run_after().time_played * speed
    >= (events[to].position_after() - events[from].position_after()) * 1000

  run_is_in_range(events, from)
  if from < to {
    playing_adds_to_the_run(events, from, to - 1, speed)
    ordinary_gap_plays(events, to)
    gap_begins(events, to)
    wait = waits_of(events)[to]
    prove wait.run == waits_of(events)[to - 1].run_after()

    // The gap is just this step, so all of the step's time goes to the run.
    prove wait.gap.from() == events[to - 1].position_after()
      and wait.gap.to() == events[to].position_after()
    prove wait.gap.speed() == speed and wait.gap.time_needed() <= wait.gap.duration()
    prove wait.gap.plays() and not wait.gap.is_break()
    prove wait.run_after().time_played == wait.run.time_played + wait.gap.time_needed()
  }
}

proof fn paused_gap_is_not_played(events: [Event], index: Int) {
  require is_viewing(events) and 0 < index < events.size and not may_keep_up(events, index)

  spec gap = playing.gaps_in(events)[index]

  require gap.before.is_program_paused

  claim not gap.plays_program()

  is_believed(events, index)
}

proof fn pause_stands(events: [Event], stop: Int, index: Int) {
  require is_viewing(events) and 0 <= stop <= index < events.size and stops_program(events[stop])
  require every i in stop + 1..=index { not may_resume(events, i) }

  spec after = playing.gaps_in(events)[index].after()
  claim after.is_program_paused
  claim if events[stop].action is :end { after.has_ended }

  if stop < index {
    pause_stands(events, stop, index - 1)
    paused_gap_is_not_played(events, index)
  }
}

proof fn pause_plays_nothing(events: [Event], stop: Int, count: Int) {
  require is_viewing(events) and 0 <= stop < count <= events.size and stops_program(events[stop])
  require every i in stop + 1..events.size - 1 { not may_resume(events, i) }
  require not may_keep_up(events, events.size - 1)

  spec (before, after) = (playing.gaps_in(events)[..stop + 1], playing.gaps_in(events)[..count])
  claim playing.time_watched(after) == playing.time_watched(before)
  claim every at: Int {
    playing.times_played(after, at) == playing.times_played(before, at)
  }

  if stop + 1 < count {
    pause_plays_nothing(events, stop, count - 1)
    pause_stands(events, stop, count - 2)
    paused_gap_is_not_played(events, count - 1)
  }
}

proof fn ad_stays_closing(events: [Event], end: Int, start: Int, index: Int) {
  require is_viewing(events) and 0 <= end < start <= index < events.size
  require events[end].action is :end and begins_ad(events, start)
  require every i in end + 1..events.size { not may_resume(events, i) }

  spec after = playing.gaps_in(events)[index].after()
  claim after.ad is none or after.is_ad_closing

  if start < index { ad_stays_closing(events, end, start, index - 1) }
  pause_stands(events, end, index - 1)
  paused_gap_is_not_played(events, index)
}

// One more event adds what's played in its own gap, and changes nothing that was played before.
proof fn last_gap_adds_its_own(events: [Event]) {
  require is_viewing(events) and events.size > 1

  spec (gaps, cut) = (playing.gaps_in(events), playing.gaps_in(events[..events.size - 1]))
  spec gap = gaps[events.size - 1]
  claim every at: Int {
    playing.times_played(gaps, at)
      == playing.times_played(cut, at) + playing.times_played([gap], at)
  }

  claim playing.time_watched(gaps) == playing.time_watched(cut) + playing.time_watched([gap])

  last = events.size - 2
  gaps_agree(events, last + 1, last)
  prove if gaps[last].is_ignored {
    not gaps[last].plays() and not cut[last].plays()
  } else {
    identical(gaps[last], cut[last])
  }

  prove identical(gaps, cut[..last] + [gaps[last]] + [gap])
}

// The last gap is a break, even if it began before a heartbeat that was ignored.
proof fn long_break_plays_a_minute(events: [Event]) {
  require is_viewing(events) and events.size > 1

  spec (left, back) = (events[events.size - 2], events[events.size - 1])
  spec gap = playing.gaps_in(events)[events.size - 1]

  require back.time - left.time - playing.time_watched([gap]) > 600_000

  claim if gap.plays_program() {
    gap.to() - gap.from() == back.position - left.position_after() <= 60_000
  }

  gap_begins(events, events.size - 1)
}

proof fn coverage_grows_by(before: [Span], after: [Span], gap: Gap, upto: Int) {
  require upto >= 0 and every at: Int {
    timeline.times_shown(after, at)
      == timeline.times_shown(before, at) + playing.times_played([gap], at)
  }

  spec added = timeline.count_shown(after, 0, upto, 1) - timeline.count_shown(before, 0, upto, 1)
  claim 0 <= added <= if gap.plays_program() { max(min(gap.to(), upto) - gap.from(), 0) } else { 0 }

  if upto > 0 { coverage_grows_by(before, after, gap, upto - 1) }
}

proof fn stalls_take_time(waits: [Wait]) {
  require every wait in waits { wait.gap.duration() >= 0 }

  spec (stalls, time) = (waiting.count_stalls(waits), waiting.time_in(waits, :stalled))
  claim 0 <= stalls <= time and (stalls == 0) == (time == 0)
  claim if waiting.ends_in_stall(waits) { stalls > 0 }

  if waits.size > 0 { stalls_take_time(waits[..waits.size - 1]) }
}

proof fn silences_play_alike(events: [Event], others: [Event], count: Int) {
  require differ_in_silences(events, others) and 0 < count <= events.size
  require is_viewing(events) and is_viewing(others)

  spec (gaps, other_gaps) = (playing.gaps_in(events)[..count], playing.gaps_in(others)[..count])
  claim other_gaps[count - 1].after()
    == playing.Playback { ..gaps[count - 1].after(), time: other_gaps[count - 1].after().time }
  claim playing.time_watched(gaps) == playing.time_watched(other_gaps)
  claim playing.last_played_to(gaps) == playing.last_played_to(other_gaps)
  claim every at: Int {
    playing.times_played(gaps, at) == playing.times_played(other_gaps, at)
  }

  if count > 1 { silences_play_alike(events, others, count - 1) }
  is_believed(events, count - 1)
  gaps_play_alike(gaps[count - 1], other_gaps[count - 1])
}

proof fn gaps_play_alike(gap: Gap, other: Gap) {
  require other.before == playing.Playback { ..gap.before, time: other.before.time }
    and gap.before.grace >= 0
    and gap.before.creep_lag >= 0
    and gap.before.leeway <= 2000
    and gap.before.recovery.grace <= 2000
    and gap.before.recovery.leeway <= 2000
  require other.next == Event { ..gap.next, time: other.next.time }
  require are_alike(gap, other) and gap.is_ignored == other.is_ignored
  claim other.after() == playing.Playback { ..gap.after(), time: other.after().time }
  claim gap.plays_program() == other.plays_program() and gap.time_played() == other.time_played()
  claim gap.from() == other.from() and gap.to() == other.to()
}
