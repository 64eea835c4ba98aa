// Follows a player's state, and decides what was on its screen between one event and the next.

part terms/player

import ./allowance { Allowance, Slack, max_slack }
import ./events { Action, AdPlayhead, Event, Pace }
import ./rules/playing { Gap, Playback }
import ./rules/waiting { Wait }
import ./units { Instant, Position, Speed, normal_speed }

// A playhead that moves no further than this hasn't really moved.
const jitter = 500

// A position in whole seconds may stand still for this long while it plays, at half speed.
const max_repeat_delay = 2000

// Buffering is only a stall once the picture has run for this long since a start or a skip. Players
// often show a few frames before they find that they have to load.
const settling_time = 500

// Some players say that they're buffering up to this long before they report the seek that's why.
const max_seek_delay = 500

// A playhead may move a little as it buffers. If it goes further than this, and had time to play
// that far, the events in between were probably lost.
const max_buffering_step = 10_000

// The events can't show when a set was off. It may have been if it's silent, with nothing playing,
// for longer than these 10 minutes.
const max_idle_time = 600_000

// A set may play on for this much of the program after its last report, and then lose power. A
// playhead that comes back from a break any further on may as well have been put there.
const max_unreported_playing = 60_000

// A playhead that goes this far at normal speed isn't scanning, so the `play` was probably lost.
const recovery_distance = 5000

// How far a paused or buffering playhead has edged forward over a row of heartbeats, and how much
// further it may fall behind the clock. One that keeps up is playing, in small steps.
data Creep { distance: Int = 0, leeway: Slack = max_slack }

// This is none if the step takes the row too far behind the clock.
fn Creep.after(self, step: Int, behind: Int) -> Creep? {
  if behind > @leeway { return none }
  Creep { distance: @distance + step, leeway: min(@leeway - behind, max_slack) }
}

// How far a scanning playhead has gone at normal speed over a row of heartbeats, and how much
// further it may get ahead of the clock or behind it.
data Recovery { distance: Int = 0, allowance: Allowance = Allowance {} }

// This is none if the step takes the row too far from normal speed.
fn Recovery.after(self, step: Int, elapsed: Int) -> Recovery? {
  if not (@allowance.has_time(step, elapsed) and @allowance.fills_time(step, elapsed)) {
    return none
  }

  Recovery { distance: @distance + step, allowance: @allowance.after(step, elapsed, elapsed) }
}

pub type Activity =
  | playing(Speed)
  | paused
  | starting  // buffering at the start, after a break, or on the way into or out of an ad
  | loading   // buffering after a skip
  | stalled   // buffering in the middle of playback
  | scanning
  | unknown  // The events don't explain this time, so it counts as nothing.

// A period of clock time, and where the playhead was at each end of it.
pub data Span {
  start: Instant,
  end: Instant,
  activity: Activity,
  ad: Text?,  // the advertisement whose timeline `from` and `to` are on, or none for the program
  from: Position,
  to: Position,
} where start <= end and (from < to or activity is not :playing(_))

pub fn Span.duration(self) -> Int { @end - @start }

pub fn Span.shows_program(self) -> Bool { @ad is none and @activity is :playing(_) }

fn Span.has_moved(self) -> Bool { (@to - @from).abs() > jitter }

// How long the clock says that the span played for, and how long its playhead does.
fn Span.time_played(self) -> Int {
  if @activity is :playing(_) { @duration() } else { 0 }
}

fn Span.time_needed(self) -> Int {
  if @activity is :playing(speed) { time_to_play(@to - @from, speed) } else { 0 }
}

// What has happened since the last start, break, skip or ad, which decides what buffering is.
data Run {
  began_with_skip: Bool = false,
  time_played: Int = 0,
  strayed: Int = 0,  // how far the playhead has got without playing, in steps too small to be skips
}

const after_skip = Run { began_with_skip: true }

// Small steps add up to a skip, as one large one is.
fn Run.after_straying(self, step: Int) -> Run {
  strayed = @strayed + step
  if strayed.abs() > jitter { after_skip } else { Run { ..self, strayed } }
}

// Why the player has stopped, if it has.
pub data Status {
  // Anything that plays lifts the player's pause, but the program's outlasts any ads.
  is_player_paused: Bool = false,
  is_program_paused: Bool = false,

  is_buffering: Bool = false,
  has_ended: Bool = false,
}

fn Status.resume_program(edit self) { (@is_program_paused, @has_ended) = (false, false) }

// A playhead that plays outweighs whatever the player last said.
fn Status.note_playing(edit self, is_program: Bool) {
  (@is_player_paused, @is_buffering) = (false, false)
  if is_program { @resume_program() }
}

fn Status.apply(edit self, event: Event) {
  match event.action {
    :play => {
      @is_player_paused = false
      if event.ad is none { @resume_program() }
    }
    :pause => {
      @is_player_paused = true
      if event.ad is none { @is_program_paused = true }
    }
    :end => (@is_player_paused, @is_program_paused, @has_ended) = (true, true, true)
    :buffer_start => @is_buffering = true
    :buffer_end => @is_buffering = false
    :seek(_) | :speed | :ad_start | :ad_end | :heartbeat => {}
  }
}

pub type Player {
  // What the events have said.
  pub readonly time: Instant,
  pub readonly position: Position,
  pub readonly last_action: Action? = none,
  pub readonly ad: AdPlayhead? = none,
  pub readonly is_ad_closing: Bool = false,  // whether the latest ad began after an ending
  pub readonly status: Status = Status {},
  pace: Pace = :watching(normal_speed),

  // What the playhead's steps have added up to.
  pub readonly allowance: Allowance = Allowance {},
  run: Run = Run {},
  creep: Creep = Creep {},
  recovery: Recovery = Recovery {},
}
  claim @run.time_played >= 0 and -jitter <= @run.strayed <= jitter
  claim 0 <= @creep.distance <= jitter and 0 <= @recovery.distance < recovery_distance

// A log may begin partway through a viewing, so a player isn't paused until it says so.
pub fn Player.new(first: Event) -> Player { Player { time: first.time, position: first.position } }

// The clock time that it takes to play this much of a program.
fn time_to_play(distance: Int, speed: Speed) -> Int { (distance * normal_speed).ceil_div(speed) }

// Whether what's on screen is paused.
fn Player.is_paused(self) -> Bool {
  @status.is_player_paused or (@status.is_program_paused and @ad is none)
}

// Whether the playhead should be standing still.
fn Player.is_waiting(self) -> Bool { @is_paused() or @status.is_buffering }

// A position in whole seconds stands still between its ticks, though the picture is playing. So a
// heartbeat that soon repeats the last event says nothing, and the next tick accounts for its time.
// A viewing's last event has no next tick, and the timeline has to reach it.
fn Player.ignores(self, event: Event, is_last: Bool) -> Bool {
  not is_last
    and event.action is :heartbeat
    and event.position == @position
    and event.ad == @ad
    and (event.pace is none or event.pace == @pace)
    and event.time - @time <= max_repeat_delay
    and not @is_waiting()
    and @current_pace() is not :scanning
}

// Where the event puts the playhead of whatever is on screen. That's none for an ad that has gone
// without saying how far it got.
fn Player.next_position(self, event: Event) -> Position? {
  ad = @ad else return event.position
  if event.ad is some(next) and next.id == ad.id { next.position } else { none }
}

// The viewer's pace only applies to the program.
fn Player.current_pace(self) -> Pace {
  if @ad is none { @pace } else { :watching(normal_speed) }
}

// Where the playhead of whatever is on screen was last reported.
fn Player.current_position(self) -> Position { @ad?.position else @position }

// The creep once the event's step is added. If that's too slow in all, it starts again from this
// step.
fn Player.creep_by(self, event: Event) -> Creep {
  to = @next_position(event) else return Creep {}
  :watching(speed) = @current_pace() else return Creep {}
  step = to - @current_position()
  if step < 0 { return Creep {} }

  behind = event.time - @time - time_to_play(step, speed)
  @creep.after(step, behind) else Creep {}.after(step, behind) else Creep {}
}

// The recovery once the event's step is added. If that's too fast or too slow in all, it starts
// again from this step.
fn Player.recovery_by(self, event: Event) -> Recovery {
  if @current_pace() is not :scanning { return Recovery {} }
  if event.action is not :heartbeat or event.pace is not none { return Recovery {} }

  (step, elapsed) = (event.position - @position, event.time - @time)
  if step < 0 or not @allowance.has_time(step, elapsed) { return Recovery {} }

  @recovery.after(step, elapsed) else Recovery {}.after(step, elapsed) else Recovery {}
}

// Ends scanning if the event shows that the program is playing again, from the last event on.
fn Player.follow_scanning(edit self, event: Event) {
  recovery = @recovery_by(event)
  if recovery.distance >= recovery_distance {
    (@pace, @recovery) = (:watching(normal_speed), Recovery {})
    @status.note_playing(is_program: true)
  } else if @is_idle_break(event.time) and event.time - @time > max_slack {
    @recovery = Recovery {}  // Otherwise how long a break lasted would decide when scanning ends.
  } else {
    @recovery = recovery
  }
}

// Whether the viewer may have been away between the last event and `now`, if nothing played.
fn Player.is_idle_break(self, now: Instant) -> Bool {
  @last_action is some(:end) or now - @time > max_idle_time
}

// The same, given the span that followed that event.
fn Player.is_break(self, span: Span, now: Instant) -> Bool {
  if span.activity is :playing(_) { now - span.end > max_idle_time } else { @is_idle_break(now) }
}

// Whether the event shows that a wait lasted until then, though the playhead made this step.
fn Player.confirms_wait(self, event: Event, step: Int) -> Bool {
  if event.action is not :play | :buffer_end { return false }
  if @is_paused() or step <= max_buffering_step { return true }

  :watching(speed) = @current_pace() else return true
  not @allowance.has_time(time_to_play(step, speed), event.time - @time)
}

// Whether the event is the seek that the player began to buffer for.
fn Player.was_buffering_for(self, event: Event) -> Bool {
  @last_action is some(:buffer_start)
    and event.action is :seek(_)
    and event.time - @time <= max_seek_delay
}

// The kind of a wait that lasted until the event. Buffering behind a pause keeps nobody waiting, so
// it's just a pause, and in a break the set may have been off.
fn Player.kind_of_wait(self, event: Event) -> Activity {
  if @is_paused() { return :paused }
  if @is_idle_break(event.time) { return :unknown }
  if @run.time_played < settling_time {
    return if @run.began_with_skip { :loading } else { :starting }
  }

  if @was_buffering_for(event) { :loading } else { :stalled }
}

// Says what followed the last event, judging by the next one. Only a span of playing can end
// before that event does, when the playhead didn't get far enough to fill the time.
fn Player.explain(self, event: Event) -> Span {
  require @time <= event.time

  from = @current_position()
  blank = Span { start: @time, end: event.time, activity: :unknown, ad: @ad?.id, from, to: from }
  to = @next_position(event) else return blank
  gap = Span { ..blank, to }
  if @is_waiting() {
    has_moved = gap.has_moved() or @creep_by(event).distance > jitter
    if @confirms_wait(event, to - from) or not has_moved {
      return Span { ..gap, activity: @kind_of_wait(event) }
    }
  }

  :watching(speed) = @current_pace() else {
    return if @is_idle_break(event.time) { gap } else { Span { ..gap, activity: :scanning } }
  }

  needed = time_to_play(to - from, speed)
  if to <= from or not @allowance.has_time(needed, gap.duration()) { return gap }

  // A playhead that kept up with the clock was playing, even if the event that said so was lost.
  behind = gap.duration() - needed
  if @is_waiting() and behind > max_slack { return gap }

  // A break has time for any move, so the clock can't vouch for a long one.
  if behind > max_idle_time and to - from > max_unreported_playing { return gap }

  end = if @allowance.fills_time(needed, gap.duration()) { gap.end } else { @time + needed }
  Span { ..gap, end, activity: :playing(speed) }
}

// Moves on to the next event, and returns what followed the one before. A heartbeat that's ignored
// leaves the player as it was, and has no span.
pub fn Player.advance(edit self, event: Event, is_last: Bool) -> Span? {
  require @time <= event.time

  spec wait = Wait {
    gap: (old self).playback().gap_to(event, is_last),
    run: (old self).rules_run(),
  }

  claim (result is none) == wait.gap.is_ignored
  claim if result is some(span) {
    spec step = Step { before: old self, event, span, after: self }

    // Only the first of these uses src/rules, so the rest would catch a slip that it had too.
    step.follows(wait)
      and step.reaches_the_event()
      and step.pays_for_playing()
      and step.counts_ordinary_playing()
      and step.settles_by_playing()
      and step.starts_afresh_after_a_break()
      and step.has_a_reason_for_its_buffering()
      and step.names_a_standstill()
  } else {
    self == old self
  }

  if @ignores(event, is_last) { return none }

  // This comes first, since the step that ends scanning is itself playing.
  @follow_scanning(event)
  span = @explain(event)
  @account_for(span, event)
  @apply(event)
  span
}

// Takes in what happened before the event. Each part is worked out from the player as it was.
fn Player.account_for(edit self, span: Span, event: Event) {
  (@allowance, @run, @creep, @status) = (
    @allowance.after(span.time_needed(), event.time - @time, span.time_played()),
    @run_after(span, event.time),
    @creep_after(event),
    @status_after(span, event.time),
  )
}

fn Player.run_after(self, span: Span, now: Instant) -> Run {
  if @is_break(span, now) { return Run {} }
  if span.activity is :playing(_) {
    played = min(span.time_needed(), span.duration())  // The clock and the playhead have to agree.
    return Run { ..@run, time_played: @run.time_played + played, strayed: 0 }
  }

  if span.has_moved() { return after_skip }

  // A stall may let frames through, so a wait's small steps only add up while scanning.
  if @is_waiting() and @current_pace() is not :scanning { return @run }
  @run.after_straying(span.to - span.from)
}

fn Player.creep_after(self, event: Event) -> Creep {
  if not @is_waiting() or event.action is not :heartbeat { return Creep {} }

  creep = @creep_by(event)
  if creep.distance <= jitter { creep } else { Creep {} }
}

fn Player.status_after(self, span: Span, now: Instant) -> Status {
  var status = @status
  if span.activity is :playing(_) { status.note_playing(is_program: span.ad is none) }
  if @is_break(span, now) { status.is_buffering = false }
  status
}

// Takes in what the event itself says. That comes last, so that a break doesn't wipe out the seek
// or the `buffer_start` that ends it.
fn Player.apply(edit self, event: Event) {
  @time = event.time
  @position = event.position_after()
  @last_action = event.action
  if event.pace is some(pace) {
    @pace = pace
  } else if event.action is :play and @pace is :scanning {
    @pace = :watching(normal_speed)  // On a remote control, play is how fast-forward ends.
  }

  changes_ad = event.ad_after()?.id != @ad?.id
  if changes_ad { @run = Run {} }
  if changes_ad or event.action is :ad_start { @is_ad_closing = @status.has_ended }
  @ad = event.ad_after()

  if event.action is :seek(_) { @run = after_skip }
  @status.apply(event)
}
