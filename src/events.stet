// What a player reports.

import ./units { Instant, Position, Speed }

pub type Action =
  | play
  | pause
  | seek(to: Position)
  | speed
  | buffer_start
  | buffer_end
  | heartbeat
  | end

// Scanning is fast-forward or rewind, which moves the playhead without showing the program.
pub type Pace = watching(Speed) | scanning

pub data Event {
  time: Instant,
  action: Action,
  position: Position,  // where the program's playhead was, before any seek
  pace: Pace? = none,  // the pace from now on, if the event gives one
}

// Where the event leaves the program's playhead.
pub fn Event.position_after(self) -> Position {
  if @action is :seek(target) { target } else { @position }
}
