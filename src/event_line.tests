import ./catalog { Listing }

const programs: Catalog = Map.of_pairs([
  ("news", Listing { length: 100_000 }),
  ("short", Listing { length: 90_000, version_of: "news" }),
  ("long", Listing { length: 110_000, version_of: "news" }),
])

fn event_with(fields: Str) -> Event {
  start = `{"viewing":"v","program":"news","time":"1970-01-01T01:00:02.5+01:00",`
  parse(start + fields + `}`, programs).event
}

test "an event's time and positions become milliseconds" {
  expect event_with(`"event":"seek","position":1.23456,"to":50,"device":"tv"`)
    == Event { time: 2500, action: :seek(50_000), position: 1235 }
  expect event_with(`"event":"ad_end","position":5,"ad":"soap","ad_position":300`).ad
    == AdPlayhead { id: "soap", position: 300_000 }
}

test "each kind of event is read as its own action" {
  action = each(
    Action.play, :pause, :speed, :buffer_start, :buffer_end, :ad_start, :ad_end, :heartbeat, :end,
  )
  fields = `"position":0,"speed":1,"ad":"soap","ad_position":0,"event":` + json.quote("{action}")
  expect event_with(fields).action == action
}

test "a position just past the end is the end" {
  expect event_with(`"event":"end","position":102`).position == 100_000
}

fn seek_to(seconds: Str) -> Action {
  event_with(`"event":"seek","position":8,"to":` + seconds).action
}

test "a seek past either end goes to that end, however far" {
  expect seek_to(each("100.001", "102.001", "110", "1000001", "1e300", "1e999")) == :seek(100_000)
  expect seek_to(each("-0.001", "-2", "-1e300", "-1e999")) == :seek(0)
}

type Power = Int where -5 <= it <= 400

test "a seek to any number is kept, and lands as near to it as the program allows" (
  digits: i32,
  power: Power,
) {
  :seek(target) = seek_to("{digits}e{power}") else panic("it's a seek")
  milliseconds = F64(digits) * F64(10).powi(min(power + 3, 300))
  if milliseconds <= 0.0 {
    expect target == 0
  } else if milliseconds >= 100_000.0 {
    expect target == 100_000
  } else {
    expect (F64(target) - milliseconds).abs() < 0.501
  }
}

fn pace_of(speed: Str) -> Pace? {
  event_with(`"event":"speed","position":0,"speed":` + speed).pace
}

test "speeds above 4x, or backward, are scanning" {
  expect pace_of("1.25") == :watching(1250) and pace_of("4") == :watching(4000)
  expect pace_of("4.01") == :scanning and pace_of("-1") == :scanning
  expect pace_of("0") is none
}

fn refusal(fields: Str) -> Text {
  _ = event_with(fields) catch e { return e.message }
  "accepted"
}

test "a refusal says what's wrong" {
  expect refusal(`"event":"end","position":102.001`) == "position is outside the program"
  expect refusal(`"event":"end","position":-1`) == "position is outside the program"
  expect refusal(`"event":"seek","position":102.001,"to":1`) == "position is outside the program"
  expect refusal(`"event":"seek","position":1,"to":"12"`) == `"to": must be a number`
  expect refusal(`"event":"seek","position":1`) == "a seek needs to"
  expect refusal(`"event":"seek","position":1,"to":null`) == "a seek needs to"
  expect refusal(`"event":"play","position":1,"to":null`) == "accepted"
  expect refusal(`"event":"speed","position":1`) == "a speed event needs speed"
  expect refusal(`"event":"speed","position":1,"speed":1e300`) == "speed is out of range"
  expect refusal(`"event":"ad_start","position":1`) == "ad_start needs ad"
  expect refusal(`"event":"play","position":1,"ad":"soap"`) == "ad and ad_position go together"
  expect refusal(`"event":"play","position":1,"ad_position":2`) == "ad and ad_position go together"
  expect refusal(`"event":"play","position":1,"ad":"soap","ad_position":-2`)
    == "ad_position must be 0 to 1000000 seconds"
  expect refusal(`"event":"dance","position":1`).contains("event")
  expect refusal(`"event":"play"`).contains("position")
}

test "a program has to be in the catalog" {
  line =
    `{"viewing":"v","program":"film","time":"2027-01-05T20:00:00Z","event":"play","position":0}`
  expect parse(line, programs) fails BadLine { message: "film isn't in the catalog" }
}

fn seek_in(version: Str, position: Str) -> Entry {
  line = """
    \{"viewing":"v","program":"{version}","time":"1970-01-01T00:00:00Z","event":"seek","position":{position},"to":5000}
    """
  parse(line, programs)
}

test "a line is read against its version's length, and then belongs to the program" {
  (version, end) = each(("short", 90), ("news", 100), ("long", 110))
  expect seek_in(version, "{end + each(0, 2)}") == Entry {
    viewing: "v",
    program: "news",
    length: 100_000,
    event: Event { time: 0, action: :seek(end * 1000), position: end * 1000 },
  }

  expect seek_in(version, "{end + 2}.001") fails BadLine {
    message: "position is outside the program",
  }
}
