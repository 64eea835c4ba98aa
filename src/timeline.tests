import ./helpers { at, in_ad, seek }

fn seconds(ms: Int) -> F64 { F64(ms) / 1000.0 }

// Each span as its clock times, its activity and its positions, all in seconds.
fn story(events: [Event]) -> List<Text> {
  rebuild(events).spans.map(span => {
    activity = if span.activity is :playing(speed) {
      "{seconds(speed)}x"
    } else {
      "{span.activity}"
    }

    clock = "{seconds(span.start)}-{seconds(span.end)}"
    ad = if span.ad is some(id) { "{id}:" } else { "" }
    "{clock} {activity} {ad}{seconds(span.from)}-{seconds(span.to)}"
  })
}

test "heartbeats join into one stretch, and a pause splits it" {
  events = [
    at(0, :play, 0),
    at(10, :heartbeat, 10),
    at(15, :pause, 15),
    at(30, :heartbeat, 15),
    at(60, :play, 15),
    at(65, :end, 20),
  ]
  expect story(events) == ["0-15 1x 0-15", "15-60 paused 15-15", "60-65 1x 15-20"]
  expect rebuild(events).has_ended
}

test "a skip and a rewind each start a new stretch" {
  expect story([at(0, :play, 0), seek(10, 10, 100), seek(20, 110, 5), at(30, :end, 15)])
    == ["0-10 1x 0-10", "10-20 1x 100-110", "20-30 1x 5-15"]
}

test "a change of speed changes how clock time maps onto the program" {
  double = Event { ..at(10, :speed, 10), pace: :watching(2000) }
  half = Event { ..at(20, :speed, 30), pace: :watching(500) }
  expect story([at(0, :play, 0), double, half, at(30, :end, 35)])
    == ["0-10 1x 0-10", "10-20 2x 10-30", "20-30 0.5x 30-35"]
}

test "fast-forward shows nothing" {
  expect story([Event { ..at(0, :play, 0), pace: :scanning }, at(10, :end, 320)])
    == ["0-10 scanning 0-320"]
}

test "play ends fast-forward, but keeps a speed that the viewer chose" {
  expect story([
    Event { ..at(0, :speed, 0), pace: :scanning },
    at(10, :play, 320),
    at(20, :end, 330),
  ]) == ["0-10 scanning 0-320", "10-20 1x 320-330"]
  expect story([
    Event { ..at(0, :pause, 0), pace: :watching(2000) },
    at(10, :play, 0),
    at(20, :end, 20),
  ]) == ["0-10 paused 0-0", "10-20 2x 0-20"]
}

test "a viewing with no ending stops at its last reported position" {
  timeline = rebuild([at(0, :play, 0), at(10, :heartbeat, 10)])
  expect timeline.stopped_at == 10_000 and not timeline.has_ended
  expect timeline.spans.map(span => span.to) == [10_000]
  expect rebuild([at(0, :play, 0), seek(10, 10, 50)]).stopped_at == 50_000
  expect rebuild([at(0, :play, 7)])
    == Timeline { spans: [], stopped_at: 7000, has_ended: false, is_in_ad: false }
}

test "an ending stands until the player plays again" {
  expect rebuild([at(0, :play, 0), at(5, :end, 5), at(6, :heartbeat, 5)]).has_ended
  expect not rebuild([at(0, :play, 0), at(5, :end, 5), at(6, :play, 0)]).has_ended
}

test "a jump that no seek reported shows nothing" {
  expect story([at(0, :play, 0), at(10, :heartbeat, 900), at(20, :heartbeat, 910)])
    == ["0-10 unknown 0-900", "10-20 1x 900-910"]
  expect story([at(0, :play, 50), at(10, :heartbeat, 20)]) == ["0-10 unknown 50-20"]
}

test "a jump during a pause shows nothing, however long the pause" {
  expect story([at(0, :pause, 0), at(5000, :end, 1800)]) == ["0-5000 unknown 0-1800"]
  expect story([at(0, :pause, 0), at(30, :play, 30)]) == ["0-30 paused 0-30"]
}

test "time that the playhead doesn't account for isn't viewing time" {
  expect story([at(0, :play, 0), at(3600, :end, 8)]) == ["0-8 1x 0-8", "8-3600 unknown 8-8"]
}

test "playing is noticed again after a lost play event" {
  expect story([at(0, :pause, 0), at(10, :heartbeat, 4), at(20, :heartbeat, 14), at(30, :end, 17)])
    == ["0-10 unknown 0-4", "10-23 1x 4-17", "23-30 unknown 17-17"]
}

test "a burst of tiny jumps only gets the grace once" {
  expect story(List.filled_by(1000, i => at(0, :heartbeat, i))) == ["0-0 1x 0-2"]
}

test "rough timestamps and a slow clock don't break up an hour of playing" {
  // The clock loses 1%, and is cut to whole seconds.
  events = List.filled_by(361, i => at(i * 990 / 100, :heartbeat, i * 10))
  expect story(events) == ["0-3564 1x 0-3600"]
}

test "buffering is starting, stalling or loading, by what came before it" {
  events = [
    at(0, :play, 0),
    at(0, :buffer_start, 0),
    at(2, :buffer_end, 0),
    at(12, :buffer_start, 10),
    at(15, :buffer_end, 10),
    seek(20, 15, 100),
    at(20, :buffer_start, 100),
    at(24, :buffer_end, 100),
    at(25, :buffer_start, 101),
    at(26, :end, 101),
  ]
  expect story(events) == [
    "0-2 starting 0-0",
    "2-12 1x 0-10",
    "12-15 stalled 10-10",
    "15-20 1x 10-15",
    "20-24 loading 100-100",
    "24-25 1x 100-101",
    "25-26 stalled 101-101",
  ]
}

test "a skip out of a stall ends the stall and starts loading" {
  events = [at(0, :play, 0), at(10, :buffer_start, 10), seek(13, 10, 50), at(15, :buffer_end, 50)]
  expect story(events) == ["0-10 1x 0-10", "10-13 stalled 10-10", "13-15 loading 50-50"]
}

test "a few frames after a skip don't turn loading into a stall" {
  frames = Event { time: 10_100, action: :buffer_start, position: 50_100 }
  events = [at(0, :play, 0), seek(10, 10, 50), frames, at(13, :buffer_end, 52)]
  expect story(events) == ["0-10 1x 0-10", "10-10.1 1x 50-50.1", "10.1-13 loading 50.1-52"]
}

test "nor does a buffer_start that's sent a second late" {
  late = Event { time: 11_000, action: :buffer_start, position: 50_040 }
  events = [at(0, :play, 0), seek(10, 10, 50), late, at(13, :buffer_end, 50)]
  expect story(events).last() == "11-13 loading 50.04-50"
}

test "buffering after an unreported skip is loading" {
  events = [at(0, :play, 0), at(9, :heartbeat, 9), at(10, :buffer_start, 90), at(12, :end, 90)]
  expect story(events) == ["0-9 1x 0-9", "9-10 unknown 9-90", "10-12 loading 90-90"]
}

test "buffering behind a pause only counts once play is pressed" {
  events = [
    at(0, :play, 0),
    at(10, :pause, 10),
    seek(11, 10, 50),
    at(11, :buffer_start, 50),
    at(60, :play, 50),
    at(62, :buffer_end, 50),
  ]
  expect story(events)
    == ["0-10 1x 0-10", "10-11 paused 10-10", "11-60 paused 50-50", "60-62 loading 50-50"]
}

test "a lost buffer_end doesn't make the rest of the program a stall" {
  events = [at(0, :play, 0), at(5, :buffer_start, 5), at(15, :heartbeat, 9), at(25, :end, 19)]
  expect story(events) == ["0-5 1x 0-5", "5-15 unknown 5-9", "15-25 1x 9-19"]
}

test "each ad has its own timeline, and plays at normal speed" {
  events = [
    Event { ..at(0, :play, 0), pace: :watching(2000) },
    in_ad(at(5, :ad_start, 10), "soap", 0),
    in_ad(at(20, :ad_end, 10), "soap", 15),
    in_ad(at(20, :ad_start, 10), "cars", 0),
    in_ad(at(30, :ad_end, 10), "cars", 10),
    at(35, :end, 20),
  ]
  expect story(events)
    == ["0-5 2x 0-10", "5-20 1x soap:0-15", "20-30 1x cars:0-10", "30-35 2x 10-20"]
}

test "an ad can stall, and buffering on the way back to the program is no stall" {
  events = [
    at(0, :play, 0),
    in_ad(at(10, :ad_start, 10), "soap", 0),
    in_ad(at(15, :buffer_start, 10), "soap", 5),
    in_ad(at(17, :buffer_end, 10), "soap", 5),
    in_ad(at(20, :ad_end, 10), "soap", 8),
    at(20, :buffer_start, 10),
    at(21, :buffer_end, 10),
  ]
  expect story(events) == [
    "0-10 1x 0-10",
    "10-15 1x soap:0-5",
    "15-17 stalled soap:5-5",
    "17-20 1x soap:5-8",
    "20-21 starting 10-10",
  ]
}

test "a program position that runs on during an ad isn't program shown" {
  events = [in_ad(at(0, :ad_start, 0), "soap", 0), in_ad(at(30, :ad_end, 30), "soap", 30)]
  expect story(events) == ["0-30 1x soap:0-30"]
}

test "an ad is followed without its ad_start and ad_end" {
  events = [
    at(0, :play, 0),
    in_ad(at(20, :heartbeat, 12), "soap", 8),
    in_ad(at(30, :heartbeat, 12), "soap", 18),
    at(40, :heartbeat, 20),
    at(50, :end, 30),
  ]
  expect story(events) == [
    "0-12 1x 0-12",
    "12-20 unknown 12-12",
    "20-30 1x soap:8-18",
    "30-40 unknown soap:18-18",
    "40-50 1x 20-30",
  ]
}

test "power lost during an ad stops the viewing at the break" {
  events = [
    at(0, :play, 0),
    in_ad(at(10, :ad_start, 10), "soap", 0),
    in_ad(at(35, :heartbeat, 10), "soap", 25),
  ]
  expect rebuild(events).stopped_at == 10_000
}
