// What NOTES.md and README.md say about the time that isn't playing, restated for the claims. It's
// never built, and shares no code or limits with the player that's proved to follow it.

import ../player { Activity }
import ./playing { Gap }

// What has happened since the last start, break, skip or ad.
pub spec data Run {
  began_with_skip: Bool,
  time_played: Int,
  strayed: Int,  // how far small steps have taken the playhead since it last played
}

// The part of a gap that isn't playing, which comes last and may be empty.
pub spec data Wait { gap: Gap, run: Run }

pub spec fn waits_in(gaps: [Gap]) -> [Wait] {
  claim result.size == gaps.size
  claim every i, wait in result {
    wait.gap == gaps[i] and wait.run == if i == 0 { fresh_run() } else { result[i - 1].run_after() }
  }

  gap = gaps.last() else return []
  earlier = waits_in(gaps[..gaps.size - 1])
  last = earlier.last() else return [Wait { gap, run: fresh_run() }]
  earlier + [Wait { gap, run: last.run_after() }]
}

pub spec fn fresh_run() -> Run { Run { began_with_skip: false, time_played: 0, strayed: 0 } }

pub spec fn after_skip() -> Run { Run { began_with_skip: true, time_played: 0, strayed: 0 } }

pub spec fn Wait.duration(self) -> Int { @gap.duration() - @gap.time_played() }

pub spec fn Wait.activity(self) -> Activity {
  if @gap.plays() or @gap.loses_ad() { return :unknown }
  if @gap.is_wait() and @gap.before.is_paused() { return :paused }
  if @gap.is_break() { return :unknown }
  if not @gap.is_wait() {
    return if @gap.speed() is none { :scanning } else { :unknown }
  }

  is_for_seek =
    @gap.before.has_just_buffered and @gap.next.action is :seek(_) and @gap.duration() <= 500
  if @run.time_played >= 500 {
    if is_for_seek { :loading } else { :stalled }
  } else if @run.began_with_skip {
    :loading
  } else {
    :starting
  }
}

pub spec fn Wait.run_after(self) -> Run {
  if @gap.is_ignored { return @run }
  if @gap.next.action is :seek(_) { return after_skip() }
  if @gap.is_break() or @gap.after().ad?.id != @gap.before.ad?.id { return fresh_run() }
  if not @gap.plays() {
    is_held = (@gap.before.is_paused() or @gap.before.is_buffering) and @gap.speed() is not none
    strayed = @run.strayed + if is_held { 0 } else { @gap.to() - @gap.from() }
    is_skip = @gap.has_moved() or not (-500 <= strayed <= 500)
    return if is_skip { after_skip() } else { Run { ..@run, strayed } }
  }

  Run {
    ..@run,
    time_played: @run.time_played + min(@gap.time_needed(), @gap.duration()),
    strayed: 0,
  }
}

// The time that's spent on one kind of waiting, outside ads.
pub spec fn time_in(waits: [Wait], activity: Activity) -> Int {
  waits.sum(wait => if wait.gap.before.ad is none and wait.activity() == activity {
    wait.duration()
  } else {
    0
  })
}

// The same, with ads included.
pub spec fn total_time(waits: [Wait], activity: Activity) -> Int {
  waits.sum(wait => if wait.activity() == activity { wait.duration() } else { 0 })
}

pub spec fn Wait.is_stall(self) -> Bool {
  @gap.before.ad is none and @activity() is :stalled and @duration() > 0
}

// Whether the last thing that happened was a stall. Two events at one instant may have nothing
// between them.
pub spec fn ends_in_stall(waits: [Wait]) -> Bool {
  last = waits.last() else return false
  if last.gap.duration() == 0 and not last.gap.plays() {
    ends_in_stall(waits[..waits.size - 1])
  } else {
    last.is_stall()
  }
}

// A stall is counted when it begins, however many events arrive during it.
pub spec fn count_stalls(waits: [Wait]) -> Int {
  last = waits.last() else return 0
  earlier = waits[..waits.size - 1]
  count_stalls(earlier) + Int(last.is_stall() and not ends_in_stall(earlier))
}

// Whether the viewer is in this kind of wait at the clock time `at`.
pub spec fn is_waiting(waits: [Wait], activity: Activity, at: Int) -> Bool {
  any wait in waits {
    wait.activity() == activity and wait.gap.next.time - wait.duration() <= at < wait.gap.next.time
  }
}
