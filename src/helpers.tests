import ./events { Action, AdPlayhead, Event }

pub const day = 24 * 3600

// An event whose time and position are in whole seconds.
pub fn at(time: Int, action: Action, position: Int) -> Event {
  Event { time: time * 1000, action, position: position * 1000 }
}

pub fn seek(time: Int, from: Int, to: Int) -> Event { at(time, :seek(to * 1000), from) }

pub fn in_ad(event: Event, id: Str, position: Int) -> Event {
  Event { ..event, ad: AdPlayhead { id, position: position * 1000 } }
}

// The heartbeats that follow an event, `period` ms apart, as the playhead moves `step` ms in each.
pub fn heartbeats(after: Event, count: Int, period: Int, step: Int) -> List<Event> {
  List.filled_by(count, i => Event {
    time: after.time + (i + 1) * period,
    action: :heartbeat,
    position: after.position + (i + 1) * step,
  })
}
