// Gathers a log's events, which arrive mixed together and in any order, into viewings.

import ./event_line { Entry }
import ./events { Event }
import ./timeline { Timeline }
import ./units { Instant, Length }

pub data Viewing { id: Text, program: Text, length: Length, started: Instant, timeline: Timeline }

// A player that goes on to the next episode may keep its id, so the program is part of the key.
data Identity { viewing: Text, program: Text, length: Length }

pub type EventLog { events: Map<Identity, List<Event>> }

spec fn Viewing.identity(self) -> Identity {
  Identity { viewing: @id, program: @program, length: @length }
}

pub fn EventLog.new() -> EventLog { EventLog { events: Map() } }

pub fn EventLog.add(edit self, take entry: Entry) {
  spec added = old entry
  spec own = Identity { viewing: added.viewing, program: added.program, length: added.length }
  claim @events.get(own) is some(events)
    and events == ((old @events).get(own) else []) + [added.event]
  claim every other: Identity {
    other == own or @events.get(other) == (old @events).get(other)
  }

  Entry { viewing, program, length, event } = take entry
  @events.get_or_insert(Identity { viewing, program, length }, []).push(event)
}

// Returns the viewings in the order that they started.
pub fn EventLog.viewings(self) -> List<Viewing> {
  // Everyone in the log is there once, with a timeline of their own events.
  claim every identity: Identity {
    result.count(viewing => viewing.identity() == identity) == Int(@events.has(identity))
  }

  claim every viewing in result {
    @events.get(viewing.identity()) is some(received)
      and viewing.timeline == timeline.rebuild(in_order(received))
  }

  var viewings = List<Viewing>()
  for identity, received in @events {
    events = in_order(received)
    viewings.push(Viewing {
      id: identity.viewing,
      program: identity.program,
      length: identity.length,
      started: events[0].time,
      timeline: timeline.rebuild(events),
    })
  }

  viewings.sort_by(viewing => (viewing.started, viewing.id[..], viewing.program[..]))
  viewings
}

// Drops the copies that a player's retries leave. Events at one instant keep their order.
fn in_order(received: [Event]) -> List<Event> {
  claim every i in 1..result.size { result[i - 1].time <= result[i].time }
  claim every event: Event { result.count_of(event) == Int(received.has(event)) }

  Set.of(received).keys().sorted_by(event => event.time)
}
