// How far a playhead may get ahead of the clock or behind it, and still be playing.

// Timestamps and positions are sampled at slightly different moments, so they may disagree by this
// much either way.
pub const max_slack = 2000

// A player's clock may also be slow or fast by one part in this many.
const drift_divisor = 50

pub type Slack = Int where 0 <= it <= max_slack

pub data Allowance {
  // Grace is spent when the playhead outruns the clock, and only clock time earns it back.
  // Otherwise a burst of tiny skips could pass for watching a whole program.
  grace: Slack = max_slack,

  // Leeway is spent when a playing playhead falls behind the clock, and only playing earns it back.
  // Otherwise a frozen picture that jitters could pass for hours of watching.
  leeway: Slack = max_slack,
}

fn with_drift(time: Int) -> Int { time + time / drift_divisor }

// Whether a step that takes `needed` to play could have been played while `elapsed` went by.
pub fn Allowance.has_time(self, needed: Int, elapsed: Int) -> Bool {
  needed <= with_drift(elapsed) + @grace
}

// Whether playing that step could have taken up all of that time.
pub fn Allowance.fills_time(self, needed: Int, elapsed: Int) -> Bool { elapsed - needed <= @leeway }

// What's left once `elapsed` has gone by, of which `played` is counted as playing that step.
pub fn Allowance.after(self, needed: Int, elapsed: Int, played: Int) -> Allowance {
  Allowance {
    grace: min(@grace + with_drift(elapsed) - needed, max_slack),
    leeway: min(@leeway + with_drift(needed) - played, max_slack),
  }
}
