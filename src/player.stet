// Follows a player's state, and decides what was on its screen between one event and the next.

import ./events { Event, Pace }
import ./units { Instant, Position, Speed, normal_speed }

// A playhead that moves no further than this hasn't really moved.
const jitter = 500

// Timestamps and positions are sampled at slightly different moments, so the playhead may get this
// far ahead of the clock or behind it.
const max_grace = 2000

// A player's clock may also be slow by one part in this many.
const drift_divisor = 50

type Grace = Int where 0 <= it <= max_grace

pub type Activity =
  | playing(Speed)
  | paused
  | scanning
  | unknown  // The events don't explain this time, so it counts as nothing.

// A period of clock time, and where the playhead was at each end of it.
pub data Span { start: Instant, end: Instant, activity: Activity, from: Position, to: Position }
  where start <= end

pub fn Span.duration(self) -> Int { @end - @start }

pub type Player {
  pub readonly time: Instant,
  pub readonly position: Position,
  pub readonly has_ended: Bool = false,
  pace: Pace = :watching(normal_speed),
  is_paused: Bool = false,

  // Grace is spent when the playhead outruns the clock, and only clock time earns it back.
  // Otherwise a burst of tiny skips could pass for watching a whole program.
  grace: Grace = max_grace,
}

// A log may begin partway through a viewing, so a player isn't paused until it says so.
pub fn Player.new(first: Event) -> Player { Player { time: first.time, position: first.position } }

// The clock time that it takes to play this much of a program.
fn time_to_play(distance: Int, speed: Speed) -> Int { (distance * normal_speed).ceil_div(speed) }

// The most playing time that could fit between the last event and `now`.
fn Player.time_available(self, now: Instant) -> Int {
  elapsed = now - @time
  elapsed + elapsed / drift_divisor + @grace
}

// Why the playhead should be standing still, if it should.
fn Player.wait(self) -> Activity? {
  if @is_paused { :paused } else { none }
}

// Says what followed the last event, judging by the next one. Only a span of playing can end
// before that event does, when the playhead didn't get far enough to fill the time.
fn Player.explain(self, event: Event) -> Span {
  require @time <= event.time

  (from, to) = (@position, event.position)
  gap = Span { start: @time, end: event.time, activity: :unknown, from, to }
  if @wait() is some(wait) and ((to - from).abs() <= jitter or event.action is :play) {
    return Span { ..gap, activity: wait }
  }

  :watching(speed) = @pace else return Span { ..gap, activity: :scanning }
  needed = time_to_play(to - from, speed)
  if to <= from or needed > @time_available(event.time) { return gap }

  // A playhead that kept up with the clock was playing, even if the event that said so was lost.
  if gap.duration() <= needed + max_grace { return Span { ..gap, activity: :playing(speed) } }
  if @wait() is not none { return gap }

  Span { ..gap, end: @time + needed, activity: :playing(speed) }
}

// Moves on to the next event, and returns what followed the one before.
pub fn Player.advance(edit self, event: Event) -> Span {
  require @time <= event.time

  span = @explain(event)
  var unspent = @time_available(event.time)
  if span.activity is :playing(speed) {
    unspent -= time_to_play(span.to - span.from, speed)
    @is_paused = false
    @has_ended = false
  }

  @grace = min(unspent, max_grace)
  @apply(event)
  span
}

fn Player.apply(edit self, event: Event) {
  @time = event.time
  @position = event.position_after()
  if event.pace is some(pace) { @pace = pace }

  match event.action {
    :play => (@is_paused, @has_ended) = (false, false)
    :pause => @is_paused = true
    :end => (@is_paused, @has_ended) = (true, true)
    :seek(_) | :speed | :heartbeat => {}
  }
}
