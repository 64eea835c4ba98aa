// The terms that claims about a player use.

part of player

pub spec fn Span.distance_played(self) -> Int {
  if @activity is :playing(_) { @to - @from } else { 0 }
}

// The player, as src/rules describes one.
pub spec fn Player.playback(self) -> Playback {
  Playback {
    time: @time,
    position: @position,
    ad: @ad,
    pace: @pace,
    is_player_paused: @status.is_player_paused,
    is_program_paused: @status.is_program_paused,
    is_buffering: @status.is_buffering,
    has_just_buffered: @last_action is some(:buffer_start),
    has_ended: @status.has_ended,
    has_just_ended: @last_action is some(:end),
    is_ad_closing: @is_ad_closing,
    grace: @allowance.grace,
    leeway: @allowance.leeway,
    crept: @creep.distance,
    creep_lag: max_slack - @creep.leeway,
    recovery: playing.Recovery {
      distance: @recovery.distance,
      grace: @recovery.allowance.grace,
      leeway: @recovery.allowance.leeway,
    },
  }
}

pub spec fn Player.rules_run(self) -> waiting.Run {
  waiting.Run {
    began_with_skip: @run.began_with_skip,
    time_played: @run.time_played,
    strayed: @run.strayed,
  }
}

// A call of `advance` that returns a span.
spec data Step { before: Player, event: Event, span: Span, after: Player }

// The span and the player's next state are exactly what the rules say.
spec fn Step.follows(self, wait: Wait) -> Bool {
  gap = wait.gap
  @after.playback() == gap.after()
    and @after.rules_run() == wait.run_after()
    and @span.ad == gap.before.ad?.id
    and @span.from == gap.from()
    and @span.to == gap.to()
    and if @span.activity is :playing(speed) {
      gap.plays() and gap.speed() == speed and @span.duration() == gap.time_played()
    } else {
      not gap.plays() and @span.end == @event.time and @span.activity == wait.activity()
    }
}

// The player ends up where the event says, and any program that's shown lies on the way there.
spec fn Step.reaches_the_event(self) -> Bool {
  @span.start == @before.time
    and @span.end <= @event.time
    and @after.time == @event.time
    and @after.position == @event.position_after()
    and @after.ad == @event.ad_after()
    and @after.last_action == @event.action
    and if @span.shows_program() {
      @before.ad is none and @span.from == @before.position and @span.to == @event.position
    }
}

spec fn Step.elapsed(self) -> Int { @event.time - @before.time }

// Even at 4x, whatever is played has to be paid for in clock time or in grace.
spec fn Step.pays_for_playing(self) -> Bool {
  50 * @span.distance_played() + 200 * (@after.allowance.grace - @before.allowance.grace)
    <= 204 * @elapsed()
}

// Ordinary playing is always counted, unless it's over a minute's worth in a break.
spec fn Step.counts_ordinary_playing(self) -> Bool {
  if @before.ad is not none or @before.is_waiting() { return true }

  :watching(speed) = @before.pace else return true
  moved = @event.position - @before.position
  if 0 < moved * 1000 <= @elapsed() * speed {
    @span.shows_program() == (moved <= 60_000 or (@elapsed() - 600_001) * speed < moved * 1000)
  }
}

// A seek begins a new run, and only playing makes one longer. Nothing but a skip counts as one.
spec fn Step.settles_by_playing(self) -> Bool {
  is_seek = @event.action is :seek(_)
  has_skipped =
    is_seek or @span.has_moved() or (@before.run.strayed + @span.to - @span.from).abs() > 500
  played = if @span.activity is :playing(_) { @span.duration() } else { 0 }
  @after.run.time_played <= @before.run.time_played + played
    and (if is_seek { @after.run.time_played == 0 })
    and (if @after.run.began_with_skip { @before.run.began_with_skip or has_skipped })
}

spec fn Step.is_break(self) -> Bool {
  if @span.activity is :playing(_) { return @event.time - @span.end > 600_000 }
  @elapsed() > 600_000 or @before.last_action is some(:end)
}

// A break is never a wait for the stream, and a new run follows it. Only a seek that ends the break
// makes that run begin with a skip.
spec fn Step.starts_afresh_after_a_break(self) -> Bool {
  if @is_break() {
    @span.activity is :playing(_) | :paused | :unknown
      and @after.run.time_played == 0
      and @after.run.began_with_skip == (@event.action is :seek(_))
  }
}

spec fn Step.buffers_for_seek(self) -> Bool {
  @before.last_action is some(:buffer_start) and @event.action is :seek(_) and @elapsed() <= 500
}

// It takes half a second of playing before buffering can be a stall, and buffering that's reported
// just before a seek isn't one either.
spec fn Step.has_a_reason_for_its_buffering(self) -> Bool {
  has_settled = @before.run.time_played >= 500
  match @span.activity {
    :stalled => has_settled and not @buffers_for_seek()
    :starting => not has_settled
    :loading => if has_settled { @buffers_for_seek() } else { @before.run.began_with_skip }
    else => true
  }
}

// A playhead that stands still in a pause is always paused. In the middle of playback, and outside
// a break, one that stands still to buffer is always stalled, unless that's for a seek.
spec fn Step.names_a_standstill(self) -> Bool {
  if @before.ad is not none or @event.position != @before.position { return true }
  if @before.is_paused() { return @span.activity is :paused }

  if @before.status.is_buffering and @before.run.time_played >= 500 and not @is_break() {
    if @buffers_for_seek() { @span.activity is :loading } else { @span.activity is :stalled }
  }
}
