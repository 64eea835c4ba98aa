// What NOTES.md says is played between two events, restated for the claims. It's never built, and
// shares no code or limits with the player that's proved to follow it.

import ../events { AdPlayhead, Event, Pace }
import ../units { Speed }

// What's known about a player just after an event.
pub spec data Playback {
  time: Int,  // of the last event that wasn't ignored
  position: Int,
  ad: AdPlayhead?,
  pace: Pace,
  is_player_paused: Bool,
  is_program_paused: Bool,
  is_buffering: Bool,
  has_just_buffered: Bool,
  has_ended: Bool,
  has_just_ended: Bool,
  is_ad_closing: Bool,
  grace: Int,      // how far the playhead may still outrun the clock
  leeway: Int,     // how far it may still fall behind while it plays
  crept: Int,      // how far a paused or buffering playhead has moved in small steps
  creep_lag: Int,  // how much longer that took than playing would have
  recovery: Recovery,
}

// The latest steps in a row that a scanning playhead made at normal speed, with their own
// allowances.
pub spec data Recovery { distance: Int, grace: Int, leeway: Int }

pub spec fn no_recovery() -> Recovery { Recovery { distance: 0, grace: 2000, leeway: 2000 } }

pub spec fn Playback.is_paused(self) -> Bool {
  @is_player_paused or (@ad is none and @is_program_paused)
}

// Whether the player should be playing whatever is on screen.
pub spec fn Playback.is_running(self) -> Bool {
  not @is_paused() and not @is_buffering and (@ad is not none or @pace is :watching(_))
}

// Whether the event is a heartbeat that soon repeats what's known of a running player.
spec fn Playback.is_repeated_by(self, event: Event) -> Bool {
  is_news = event.position != @position or event.ad != @ad or (event.pace else @pace) != @pace
  @is_running() and event.action is :heartbeat and not is_news and event.time <= @time + 2000
}

// The time from one event to the next.
pub spec data Gap { before: Playback, next: Event, is_ignored: Bool }

// A repeat is ignored, unless it's the viewing's last event.
pub spec fn Playback.gap_to(self, next: Event, is_last: Bool) -> Gap {
  Gap { before: self, next, is_ignored: not is_last and @is_repeated_by(next) }
}

// The gap that leads up to each event. The first is empty, and so is that of a heartbeat that's
// ignored, whose time goes to the next gap.
pub spec fn gaps_in(events: [Event]) -> [Gap] { first_gaps(events, events.size) }

spec fn first_gaps(events: [Event], count: Int) -> [Gap] {
  decreases count
  claim if 0 <= count <= events.size { result.size == count }
  claim if count <= events.size {
    every i, gap in result {
      gap.next == events[i]
        and gap.is_ignored == (i < events.size - 1 and gap.before.is_repeated_by(events[i]))
        and gap.before == if i == 0 { at_first(events[0]) } else { result[i - 1].after() }
    }
  }

  if not 0 < count <= events.size { return [] }

  earlier = first_gaps(events, count - 1)
  before = if earlier.last() is some(last) { last.after() } else { at_first(events[0]) }
  earlier + [before.gap_to(events[count - 1], is_last: count == events.size)]
}

pub spec fn at_first(first: Event) -> Playback {
  Playback {
    time: first.time,
    position: first.position,
    ad: none,
    pace: :watching(1000),
    is_player_paused: false,
    is_program_paused: false,
    is_buffering: false,
    has_just_buffered: false,
    has_ended: false,
    has_just_ended: false,
    is_ad_closing: false,
    grace: 2000,
    leeway: 2000,
    crept: 0,
    creep_lag: 0,
    recovery: no_recovery(),
  }
}

pub spec fn Gap.duration(self) -> Int {
  if @is_ignored { 0 } else { @next.time - @before.time }
}

// Whether an ad went without saying how far it got.
pub spec fn Gap.loses_ad(self) -> Bool { @before.ad is some(ad) and @next.ad?.id != ad.id }

// The playhead of whatever was on screen, at each end of the gap.
pub spec fn Gap.from(self) -> Int {
  if @before.ad is some(ad) { ad.position } else { @before.position }
}

pub spec fn Gap.to(self) -> Int {
  if @before.ad is none { return @next.position }
  if @next.ad is some(ad) and not @loses_ad() { ad.position } else { @from() }
}

pub spec fn Gap.has_moved(self) -> Bool { not (-500 <= @to() - @from() <= 500) }

// Whether the program is being scanned, but this step could be the next of the recovery.
pub spec fn Gap.fits(self, recovery: Recovery) -> Bool {
  step = @to() - @from()
  @before.ad is none
    and @before.pace is :scanning
    and @next.action is :heartbeat
    and @next.pace is none
    and 0 <= step <= @duration() + @duration() / 50 + min(recovery.grace, @before.grace)
    and @duration() <= step + recovery.leeway
}

// The recovery once the step is added to it, or has begun a new one.
pub spec fn Gap.recovery(self) -> Recovery {
  earlier = if @fits(@before.recovery) { @before.recovery } else { no_recovery() }
  if not @fits(earlier) { return no_recovery() }

  step = @to() - @from()
  Recovery {
    distance: earlier.distance + step,
    grace: min(earlier.grace + @duration() + @duration() / 50 - step, 2000),
    leeway: min(earlier.leeway + step + step / 50 - @duration(), 2000),
  }
}

// Whether scanning ends here without a `play`.
pub spec fn Gap.recovers(self) -> Bool { @recovery().distance >= 5000 }

// Whether the playhead's step could be one of a row of small ones that keep up with the clock.
pub spec fn Gap.creeps(self) -> Bool {
  not @loses_ad() and @speed() is not none and @from() <= @to() and @keeps_up()
}

// Whether it adds to those before it, or else begins a new row.
pub spec fn Gap.creeps_on(self) -> Bool { @before.creep_lag + @duration() - @time_needed() <= 2000 }

pub spec fn Gap.creep_lag(self) -> Int {
  max(@duration() - @time_needed() + if @creeps_on() { @before.creep_lag } else { 0 }, 0)
}

pub spec fn Gap.crept(self) -> Int {
  if not @creeps() { return 0 }
  @to() - @from() + if @creeps_on() { @before.crept } else { 0 }
}

// Whether an unpaused playhead went too far to have been buffering all along.
pub spec fn Gap.outruns_buffering(self) -> Bool {
  not @before.is_paused()
    and @to() - @from() > 10_000
    and @speed() is not none
    and @time_needed() <= @time_allowed()
}

// Whether the player was paused or buffering, and the next event bears that out.
pub spec fn Gap.is_wait(self) -> Bool {
  (@before.is_paused() or @before.is_buffering)
    and (not (@has_moved() or @crept() > 500) or @next.action is :play | :buffer_end)
    and not @outruns_buffering()
    and not @recovers()
}

// This is none while the program is being scanned.
pub spec fn Gap.speed(self) -> Speed? {
  if @before.ad is not none or @recovers() { return 1000 }
  if @before.pace is :watching(speed) { speed } else { none }
}

// How long it would take to play as far as the playhead got.
pub spec fn Gap.time_needed(self) -> Int {
  speed = @speed() else return 0
  max(((@to() - @from()) * 1000).ceil_div(speed), 0)
}

pub spec fn Gap.time_allowed(self) -> Int { @duration() + @duration() / 50 + @before.grace }

pub spec fn Gap.keeps_up(self) -> Bool { @duration() - @time_needed() <= 2000 }

// Whether playing would leave a break, from which the playhead comes back too far on to be
// believed.
pub spec fn Gap.resumes_further_on(self) -> Bool {
  @duration() - @time_needed() > 600_000 and @to() - @from() > 60_000
}

pub spec fn Gap.plays(self) -> Bool {
  @speed() is not none
    and @from() < @to()
    and @time_needed() <= @time_allowed()
    and not @is_wait()
    and not @resumes_further_on()
    and (@keeps_up() or not (@before.is_paused() or @before.is_buffering))
}

pub spec fn Gap.time_played(self) -> Int {
  if not @plays() { return 0 }
  if @duration() <= @time_needed() + @before.leeway { @duration() } else { @time_needed() }
}

pub spec fn Gap.plays_program(self) -> Bool { @before.ad is none and @plays() }

pub spec fn Gap.is_break(self) -> Bool {
  @duration() - @time_played() > 600_000 or (@before.has_just_ended and not @plays())
}

pub spec fn Gap.after(self) -> Playback {
  if @is_ignored { return @before }

  action = @next.action
  ad = if action is :ad_end { none } else { @next.ad }
  ends_scanning = @recovers() or (action is :play and @before.pace is :scanning)
  resumes_program = @plays_program() or (action is :play and @next.ad is none)
  keeps_creeping = action is :heartbeat and @is_wait() and @creeps()
  leeway_earned = if @plays() { @time_needed() + @time_needed() / 50 } else { 0 }
  Playback {
    time: @next.time,
    position: if action is :seek(target) { target } else { @next.position },
    ad,
    pace: @next.pace else if ends_scanning { :watching(1000) } else { @before.pace },
    is_player_paused: action is :pause | :end
      or (@before.is_player_paused and action is not :play and not @plays()),
    is_program_paused: action is :end
      or (action is :pause and @next.ad is none)
      or (@before.is_program_paused and not resumes_program),
    is_buffering: action is :buffer_start
      or (@before.is_buffering and action is not :buffer_end and not @plays() and not @is_break()),
    has_just_buffered: action is :buffer_start,
    has_ended: action is :end or (@before.has_ended and not resumes_program),
    has_just_ended: action is :end,
    is_ad_closing: if action is :ad_start or ad?.id != @before.ad?.id {
      @before.has_ended and not @plays_program()
    } else {
      @before.is_ad_closing
    },
    grace: min(@time_allowed() - if @plays() { @time_needed() } else { 0 }, 2000),
    leeway: min(@before.leeway + leeway_earned - @time_played(), 2000),
    crept: if keeps_creeping { @crept() } else { 0 },
    creep_lag: if keeps_creeping { @creep_lag() } else { 0 },
    recovery: if @recovers() or (@is_break() and @duration() > 2000) {
      no_recovery()
    } else {
      @recovery()
    },
  }
}

// How often the program's millisecond `at` was played.
pub spec fn times_played(gaps: [Gap], at: Int) -> Int {
  gaps.count(gap => gap.plays_program() and gap.from() <= at < gap.to())
}

pub spec fn time_watched(gaps: [Gap]) -> Int {
  gaps.sum(gap => if gap.plays_program() { gap.time_played() } else { 0 })
}

pub spec fn last_played_to(gaps: [Gap]) -> Int? {
  last = try gaps.last()
  if last.plays_program() { last.to() } else { last_played_to(gaps[..gaps.size - 1]) }
}

pub spec fn is_played_in_ad(gaps: [Gap], id: Text, at: Int) -> Bool {
  any gap in gaps {
    gap.before.ad?.id == id and gap.plays() and gap.from() <= at < gap.to()
  }
}
