// Gathers a log's events, which arrive mixed together and in any order, into viewings.

import ./event_line { Entry }
import ./events { Event }
import ./timeline { Timeline }
import ./units { Instant, Length }

pub data Viewing { id: Text, program: Text, length: Length, started: Instant, timeline: Timeline }

// A player that goes on to the next episode may keep its id, so the program is part of the key.
data Identity { viewing: Text, program: Text, length: Length }

pub type EventLog { events: Map<Identity, List<Event>> }

pub fn EventLog.new() -> EventLog { EventLog { events: Map() } }

pub fn EventLog.add(edit self, take entry: Entry) {
  Entry { viewing, program, length, event } = take entry
  @events.get_or_insert(Identity { viewing, program, length }, []).push(event)
}

// Returns the viewings in the order that they started.
pub fn EventLog.viewings(self) -> List<Viewing> {
  var viewings = List<Viewing>()
  for identity, received in @events {
    events = in_order(received)
    viewings.push(Viewing {
      id: identity.viewing,
      program: identity.program,
      length: identity.length,
      started: events[0].time,
      timeline: timeline.rebuild(events),
    })
  }

  viewings.sort_by(viewing => (viewing.started, viewing.id[..], viewing.program[..]))
  viewings
}

// Drops the copies that a player's retries leave. Events at one instant keep their order.
fn in_order(received: [Event]) -> List<Event> {
  Set.of(received).keys().sorted_by(event => event.time)
}
