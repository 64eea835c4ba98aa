// Reads one line of an event log, and checks everything in it.

import json { Json }
import ./catalog { Catalog }
import ./events { Action, AdPlayhead, Event, Pace }
import ./units { Instant, Length, Position, Speed }

// A player's idea of where a program ends differs a little from the catalog's.
const max_overrun = 2000

// `program` and `length` are the program's, whichever of its versions the line named.
pub data Entry { viewing: Text, program: Text, length: Length, event: Event }

pub type BadLine { pub message: Text }

type Name = Text where not it.is_empty(), "can't be empty"

type Kind =
  | play
  | pause
  | seek
  | speed
  | buffer_start
  | buffer_end
  | ad_start
  | ad_end
  | heartbeat
  | end

data Line is Json {
  viewing: Name,
  program: Name,
  time: Moment,
  event: Kind,
  position: F64,
  to: json.RawJson?,  // A number that's too large for a float is still past one end.
  speed: F64?,
  ad: Name?,
  ad_position: F64?,
}

pub fn parse(bytes: [u8], catalog: Catalog) -> Entry {
  claim if succeeds { catalog.get(result.program)?.length == result.length }

  line = json.decode<Line>(bytes, accepts_non_finite: false) catch e { fail bad("{e}") }
  line.entry(catalog)
}

// The line is read against the row that it names, and from there on it belongs to the program.
fn Line.entry(take self, catalog: Catalog) -> Entry {
  spec named = old @program
  claim if succeeds {
    catalog.get(named) is some(row)
      and result.event.position <= row.length
      and result.event.position_after() <= row.length
      and result.program == (row.version_of else named)
      and catalog.get(result.program)?.length == result.length
  }

  listing = catalog.get(@program) else fail bad("{@program} isn't in the catalog")
  event = Event {
    time: Instant.of(@time.ms()) else fail bad("time must be in the years 0 to 9999"),
    action: @action(listing.length),
    position: program_position(@position, listing.length),
    pace: @pace(),
    ad: @ad_playhead(),
  }

  if listing.version_of is some(program) {
    return Entry { viewing: @viewing, program, length: catalog[program].length, event }
  }

  Entry { viewing: @viewing, program: @program, length: listing.length, event }
}

// Whether `name` is the program, or a version of it that's just as long.
spec fn stands_for(name: Text, program: Text, catalog: Catalog) -> Bool {
  catalog.get(name) is some(row)
    and catalog.get(program) is some(original)
    and (row.version_of else name) == program
    and row.length == original.length
}

// Only entries reach the reports, so among such versions it can't matter which one a line names.
pub proof fn equal_versions_read_alike(line: Line, other: Name, program: Text, catalog: Catalog) {
  require stands_for(line.program, program, catalog) and stands_for(other, program, catalog)

  spec renamed = Line { ..line, program: other }
  claim (line.entry(catalog) returns _) == (renamed.entry(catalog) returns _)
  claim if line.entry(catalog) returns _ { line.entry(catalog) == renamed.entry(catalog) }
}

fn bad(message: Str) -> BadLine { BadLine { message } }

fn program_position(seconds: F64, length: Length) -> Position {
  if units.position_of(seconds) is some(position) and position <= length + max_overrun {
    return min(position, length)
  }

  fail bad("position is outside the program")
}

// A `to` that's past either end of the program means that end.
fn Line.seek_target(self, length: Length) -> Position? {
  text = try @to?.text()
  if text == "null" { return none }
  if text.to_float() is some(seconds) {
    return (seconds * 1000.0).round().to_int_clamped(0, length)
  }

  if json.Number.of(text) is none { fail bad(`"to": must be a number`) }
  if text.starts_with("-") { 0 } else { length }
}

fn Line.action(self, length: Length) -> Action {
  target = @seek_target(length)
  if @event is :speed and @speed is none { fail bad("a speed event needs speed") }
  if @event is :ad_start | :ad_end and @ad is none { fail bad("{@event} needs ad") }

  match @event {
    :play => :play
    :pause => :pause
    :seek => :seek(target else fail bad("a seek needs to"))
    :speed => :speed
    :buffer_start => :buffer_start
    :buffer_end => :buffer_end
    :ad_start => :ad_start
    :ad_end => :ad_end
    :heartbeat => :heartbeat
    :end => :end
  }
}

fn Line.pace(self) -> Pace? {
  speed = try @speed

  // Some players report 0 while they're paused, which says nothing about how they'll resume.
  if speed == 0.0 { return none }

  thousandths = (speed * 1000.0).round().to_int() else fail bad("speed is out of range")
  if Speed.of(thousandths) is some(watchable) { :watching(watchable) } else { :scanning }
}

fn Line.ad_playhead(self) -> AdPlayhead? {
  if @ad is none and @ad_position is none { return none }

  (some(id), some(seconds)) = (@ad, @ad_position) else fail bad("ad and ad_position go together")
  position = units.position_of(seconds) else fail bad("ad_position must be 0 to 1000000 seconds")
  AdPlayhead { id, position }
}
