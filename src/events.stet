// What a player reports.

import ./units { Instant, Position, Speed }

pub type Action =
  | play
  | pause
  | seek(to: Position)
  | speed
  | buffer_start
  | buffer_end
  | ad_start
  | ad_end
  | heartbeat
  | end

// Scanning is fast-forward or rewind, which moves the playhead without showing the program.
pub type Pace = watching(Speed) | scanning

// An advertisement, and how far into it the player is.
pub data AdPlayhead { id: Text, position: Position }

pub data Event {
  time: Instant,
  action: Action,
  position: Position,      // where the program's playhead was, before any seek
  pace: Pace? = none,      // the pace from now on, if the event gives one
  ad: AdPlayhead? = none,  // the advertisement on screen, if there is one
}

// Where the event leaves the program's playhead.
pub fn Event.position_after(self) -> Position {
  if @action is :seek(target) { target } else { @position }
}

// The advertisement that the event leaves on screen.
pub fn Event.ad_after(self) -> AdPlayhead? {
  if @action is :ad_end { none } else { @ad }
}
