import ./events { Action }
import ./helpers { at, day, heartbeats, in_ad, scan, seek }

fn seconds(ms: Int) -> F64 { F64(ms) / 1000.0 }

// Each span as its clock times, its activity and its positions, all in seconds.
fn spans_of(events: [Event]) -> List<Text> {
  rebuild(events).spans.map(span => {
    activity = if span.activity is :playing(speed) {
      "{seconds(speed)}x"
    } else {
      "{span.activity}"
    }

    clock = "{seconds(span.start)}-{seconds(span.end)}"
    ad = if span.ad is some(id) { "{id}:" } else { "" }
    "{clock} {activity} {ad}{seconds(span.from)}-{seconds(span.to)}"
  })
}

// A player that's told to play, and buffers for 3 seconds first.
fn coming_back(time: Int, position: Int) -> List<Event> {
  [
    at(time, :play, position),
    at(time, :buffer_start, position),
    at(time + 3, :buffer_end, position),
  ]
}

// Playing, skipping and changing speed.

test "heartbeats join into one stretch, and a pause splits it" {
  events = [
    at(0, :play, 0),
    at(10, :heartbeat, 10),
    at(15, :pause, 15),
    at(30, :heartbeat, 15),
    at(60, :play, 15),
    at(65, :end, 20),
  ]
  expect spans_of(events) == ["0-15 1x 0-15", "15-60 paused 15-15", "60-65 1x 15-20"]
  expect rebuild(events).has_ended
}

test "a skip and a rewind each start a new stretch" {
  expect spans_of([at(0, :play, 0), seek(10, 10, 100), seek(20, 110, 5), at(30, :end, 15)])
    == ["0-10 1x 0-10", "10-20 1x 100-110", "20-30 1x 5-15"]
}

test "a change of speed changes how clock time maps onto the program" {
  double = Event { ..at(10, :speed, 10), pace: :watching(2000) }
  half = Event { ..at(20, :speed, 30), pace: :watching(500) }
  expect spans_of([at(0, :play, 0), double, half, at(30, :end, 35)])
    == ["0-10 1x 0-10", "10-20 2x 10-30", "20-30 0.5x 30-35"]
}

test "fast-forward shows nothing" {
  expect spans_of([Event { ..at(0, :play, 0), pace: :scanning }, at(10, :end, 320)])
    == ["0-10 scanning 0-320"]
}

test "play ends fast-forward, but keeps a speed that the viewer chose" {
  expect spans_of([scan(0, 0), at(10, :play, 320), at(20, :end, 330)])
    == ["0-10 scanning 0-320", "10-20 1x 320-330"]
  expect spans_of([
    Event { ..at(0, :pause, 0), pace: :watching(2000) },
    at(10, :play, 0),
    at(20, :end, 20),
  ]) == ["0-10 paused 0-0", "10-20 2x 0-20"]
}

test "a jump that no seek reported shows nothing" {
  expect spans_of([at(0, :play, 0), at(10, :heartbeat, 900), at(20, :heartbeat, 910)])
    == ["0-10 unknown 0-900", "10-20 1x 900-910"]
  expect spans_of([at(0, :play, 50), at(10, :heartbeat, 20)]) == ["0-10 unknown 50-20"]
}

// The allowances for a playhead that's ahead of the clock or behind it.

test "time that the playhead doesn't account for isn't viewing time" {
  expect spans_of([at(0, :play, 0), at(3600, :end, 8)]) == ["0-8 1x 0-8", "8-3600 unknown 8-8"]
}

test "a burst of tiny jumps only gets the grace once" {
  expect spans_of(List.filled_by(1000, i => at(0, :heartbeat, i))) == ["0-0 1x 0-2"]
}

test "a playhead that keeps falling behind only gets the 2 seconds once" {
  start = at(0, :play, 0)
  before: List<Event> = [start]
  expect spans_of(before + heartbeats(start, count: 3, period: 2000, step: 100))
    == ["0-2.1 1x 0-0.2", "2.1-4 unknown 0.2-0.2", "4-4.1 1x 0.2-0.3", "4.1-6 unknown 0.3-0.3"]
}

test "rough timestamps and a slow clock don't break up an hour of playing" {
  // The clock loses 1%, and is cut to whole seconds.
  events = List.filled_by(361, i => at(i * 990 / 100, :heartbeat, i * 10))
  expect spans_of(events) == ["0-3564 1x 0-3600"]
}

test "rough timestamps and a fast clock don't break up an hour of playing" {
  // The clock gains 1%, and is cut to whole seconds.
  events = List.filled_by(361, i => at(i * 1010 / 100, :heartbeat, i * 10))
  expect spans_of(events) == ["0-3636 1x 0-3600"]
}

// Pauses and endings.

test "a jump during a pause shows nothing, however long the pause" {
  expect spans_of([at(0, :pause, 0), at(5000, :end, 1800)]) == ["0-5000 unknown 0-1800"]
  expect spans_of([at(0, :pause, 0), at(30, :play, 30)]) == ["0-30 paused 0-30"]
}

test "playing is noticed again after a lost play event" {
  expect spans_of([
    at(0, :pause, 0),
    at(10, :heartbeat, 4),
    at(20, :heartbeat, 14),
    at(30, :end, 17),
  ]) == ["0-10 unknown 0-4", "10-23 1x 4-17", "23-30 unknown 17-17"]
}

test "scrubbing while paused isn't playing, though each seek lands a little late" {
  seeks = List.filled_by(5, i => Event {
    time: (i + 1) * 300,
    action: :seek((i + 1) * 10_000),
    position: i * 10_000 + 300,
  })

  before: List<Event> = [at(0, :pause, 0)]
  expect rebuild(before + seeks).spans.all(span => span.activity is :paused)
}

test "buffering behind a pause only counts once play is pressed" {
  events = [
    at(0, :play, 0),
    at(10, :pause, 10),
    seek(11, 10, 50),
    at(11, :buffer_start, 50),
    at(60, :play, 50),
    at(62, :buffer_end, 50),
  ]
  expect spans_of(events)
    == ["0-10 1x 0-10", "10-11 paused 10-10", "11-60 paused 50-50", "60-62 loading 50-50"]
}

test "a viewing with no ending stops at its last reported position" {
  timeline = rebuild([at(0, :play, 0), at(10, :heartbeat, 10)])
  expect timeline.stopped_at == 10_000 and not timeline.has_ended
  expect timeline.spans.map(span => span.to) == [10_000]
  expect rebuild([at(0, :play, 0), seek(10, 10, 50)]).stopped_at == 50_000
  expect rebuild([at(0, :play, 7)]) == Timeline {
    spans: [],
    crossed: [],
    stopped_at: 7000,
    has_ended: false,
    is_interrupted_by_ad: false,
  }
}

test "an ending stands until the player plays again" {
  expect rebuild([at(0, :play, 0), at(5, :end, 5), at(6, :heartbeat, 5)]).has_ended
  expect not rebuild([at(0, :play, 0), at(5, :end, 5), at(6, :play, 0)]).has_ended
}

// Ads.

test "each ad has its own timeline, and plays at normal speed" {
  events = [
    Event { ..at(0, :play, 0), pace: :watching(2000) },
    in_ad(at(5, :ad_start, 10), "soap", 0),
    in_ad(at(20, :ad_end, 10), "soap", 15),
    in_ad(at(20, :ad_start, 10), "cars", 0),
    in_ad(at(30, :ad_end, 10), "cars", 10),
    at(35, :end, 20),
  ]
  expect spans_of(events)
    == ["0-5 2x 0-10", "5-20 1x soap:0-15", "20-30 1x cars:0-10", "30-35 2x 10-20"]
}

test "a program position that runs on during an ad isn't program shown" {
  events = [in_ad(at(0, :ad_start, 0), "soap", 0), in_ad(at(30, :ad_end, 30), "soap", 30)]
  expect spans_of(events) == ["0-30 1x soap:0-30"]
}

test "an ad is followed without its ad_start and ad_end" {
  events = [
    at(0, :play, 0),
    in_ad(at(20, :heartbeat, 12), "soap", 8),
    in_ad(at(30, :heartbeat, 12), "soap", 18),
    at(40, :heartbeat, 20),
    at(50, :end, 30),
  ]
  expect spans_of(events) == [
    "0-12 1x 0-12",
    "12-20 unknown 12-12",
    "20-30 1x soap:8-18",
    "30-40 unknown soap:18-18",
    "40-50 1x 20-30",
  ]
}

test "an ad can stall, and buffering on the way back to the program is no stall" {
  events = [
    at(0, :play, 0),
    in_ad(at(10, :ad_start, 10), "soap", 0),
    in_ad(at(15, :buffer_start, 10), "soap", 5),
    in_ad(at(17, :buffer_end, 10), "soap", 5),
    in_ad(at(20, :ad_end, 10), "soap", 8),
    at(20, :buffer_start, 10),
    at(21, :buffer_end, 10),
  ]
  expect spans_of(events) == [
    "0-10 1x 0-10",
    "10-15 1x soap:0-5",
    "15-17 stalled soap:5-5",
    "17-20 1x soap:5-8",
    "20-21 starting 10-10",
  ]
}

test "buffering carries on into an ad, which is no break" {
  events = [
    at(0, :play, 0),
    at(10, :buffer_start, 10),
    in_ad(at(12, :ad_start, 10), "soap", 0),
    in_ad(at(15, :buffer_end, 10), "soap", 0),
  ]
  expect spans_of(events) == ["0-10 1x 0-10", "10-12 stalled 10-10", "12-15 starting soap:0-0"]
}

test "power lost during an ad stops the viewing where the ad began" {
  events = [
    at(0, :play, 0),
    in_ad(at(10, :ad_start, 10), "soap", 0),
    in_ad(at(35, :heartbeat, 10), "soap", 25),
  ]
  expect rebuild(events).stopped_at == 10_000
}

// Ads after a pause or an ending.

test "the program stays paused through a row of ads, which play and buffer as usual" {
  events = [
    at(0, each(Action.pause, :end), 300),
    in_ad(at(0, :ad_start, 300), "soap", 0),
    in_ad(at(15, :ad_end, 300), "soap", 15),
    in_ad(Event { ..at(16, :ad_start, 300), position: 300_040 }, "cars", 0),
    in_ad(at(16, :buffer_start, 300), "cars", 0),
    in_ad(at(18, :buffer_end, 300), "cars", 0),
    in_ad(at(28, :ad_end, 300), "cars", 10),
    at(128, :heartbeat, 350),
    at(138, :heartbeat, 360),
  ]
  expect spans_of(events) == [
    "0-15 1x soap:0-15",
    "15-16 paused 300-300.04",
    "16-18 starting cars:0-0",
    "18-28 1x cars:0-10",
    "28-128 unknown 300-350",
    "128-138 1x 350-360",
  ]
}

test "an end in an ad pauses the program, but a pause in one doesn't" {
  stop = each(Action.pause, :end)
  events = [
    in_ad(at(0, stop, 300), "soap", 10),
    in_ad(at(60, :play, 300), "soap", 10),
    in_ad(at(80, :ad_end, 300), "soap", 30),
    at(180, :play, 350),
  ]
  expect spans_of(events)[2]
    == if stop is :end { "80-180 paused 300-350" } else { "80-130 1x 300-350" }
}

test "a closing ad doesn't cancel an ending" {
  before: List<Event> = [
    at(0, :play, 0),
    at(1800, :end, 1800),
    in_ad(at(1801, :ad_start, 1800), "soap", 0),
  ]
  whole = before + [in_ad(at(1831, :ad_end, 1800), "soap", 30)]
  expect spans_of(whole)
    == ["0-1800 1x 0-1800", "1800-1801 paused 1800-1800", "1801-1831 1x soap:0-30"]
  expect rebuild(whole).has_ended

  cut_off = before
    + [in_ad(at(1801, :play, 1800), "soap", 0), in_ad(at(1811, :heartbeat, 1800), "soap", 10)]
  expect spans_of(cut_off).last() == "1801-1811 1x soap:0-10"
  expect rebuild(cut_off).has_ended
}

test "the program playing after the ad does, and so does a play that names no ad" {
  before: List<Event> = [
    at(0, :play, 0),
    at(300, :end, 300),
    in_ad(at(301, :ad_start, 300), "soap", 0),
    in_ad(at(331, :ad_end, 300), "soap", 30),
  ]
  expect spans_of(before + [at(361, :heartbeat, 330)]).last() == "331-361 1x 300-330"
  expect not rebuild(before + [at(361, :heartbeat, 330)]).has_ended
  expect not rebuild(before + [at(331, :play, 300)]).has_ended
  expect not rebuild(before[..3] + [at(310, :play, 300)]).has_ended
}

test "an ad is only closing if it begins after an ending that still stands" {
  left: List<Event> = [in_ad(at(0, :ad_start, 9), "soap", 0), in_ad(at(5, :end, 9), "soap", 5)]
  expect rebuild(left + [in_ad(at(6, :heartbeat, 9), "soap", 5)]).is_interrupted_by_ad
  expect not rebuild(left + [in_ad(at(6, :ad_start, 9), "soap", 0)]).is_interrupted_by_ad
  expect not rebuild(left + [in_ad(at(6, :end, 9), "cars", 0)]).is_interrupted_by_ad

  expect rebuild([at(0, :play, 0), in_ad(at(9, :end, 9), "soap", 0)]).is_interrupted_by_ad
  expect rebuild([at(0, :end, 0), in_ad(at(9, :ad_start, 9), "soap", 0)]).is_interrupted_by_ad
}

// Starting, loading and stalling.

test "buffering is starting, stalling or loading, by what came before it" {
  events = [
    at(0, :play, 0),
    at(0, :buffer_start, 0),
    at(2, :buffer_end, 0),
    at(12, :buffer_start, 10),
    at(15, :buffer_end, 10),
    seek(20, 15, 100),
    at(20, :buffer_start, 100),
    at(24, :buffer_end, 100),
    at(25, :buffer_start, 101),
    at(26, :end, 101),
  ]
  expect spans_of(events) == [
    "0-2 starting 0-0",
    "2-12 1x 0-10",
    "12-15 stalled 10-10",
    "15-20 1x 10-15",
    "20-24 loading 100-100",
    "24-25 1x 100-101",
    "25-26 stalled 101-101",
  ]
}

test "a skip out of a stall ends the stall and starts loading" {
  events = [at(0, :play, 0), at(10, :buffer_start, 10), seek(13, 10, 50), at(15, :buffer_end, 50)]
  expect spans_of(events) == ["0-10 1x 0-10", "10-13 stalled 10-10", "13-15 loading 50-50"]
}

test "only a stall's time becomes loading, and only if the seek is the very next event" {
  skip = Event { ..seek(10, 10, 50), time: 10_400 }
  stall: List<Event> = [at(0, :play, 0), at(10, :buffer_start, 10)]
  expect spans_of(stall + [skip]).last() == "10-10.4 loading 10-10"
  expect spans_of(stall + [at(10, :heartbeat, 10), skip]).last() == "10-10.4 stalled 10-10"
  expect spans_of([at(10, :buffer_start, 10), skip]) == ["10-10.4 starting 10-10"]
  expect spans_of([at(0, :play, 0), at(10, :pause, 10), at(10, :buffer_start, 10), skip]).last()
    == "10-10.4 paused 10-10"
}

test "a few frames after a skip don't turn loading into a stall" {
  frames = Event { time: 10_100, action: :buffer_start, position: 50_100 }
  events = [at(0, :play, 0), seek(10, 10, 50), frames, at(13, :buffer_end, 52)]
  expect spans_of(events) == ["0-10 1x 0-10", "10-10.1 1x 50-50.1", "10.1-13 loading 50.1-52"]
}

test "nor does a buffer_start that's sent a second late" {
  late = Event { time: 11_000, action: :buffer_start, position: 50_040 }
  events = [at(0, :play, 0), seek(10, 10, 50), late, at(13, :buffer_end, 50)]
  expect spans_of(events).last() == "11-13 loading 50.04-50"
}

test "buffering after an unreported skip is loading" {
  events = [at(0, :play, 0), at(9, :heartbeat, 9), at(10, :buffer_start, 90), at(12, :end, 90)]
  expect spans_of(events) == ["0-9 1x 0-9", "9-10 unknown 9-90", "10-12 loading 90-90"]
}

test "a long stall with heartbeats is one stall" {
  events = [
    at(0, :play, 0),
    at(60, :buffer_start, 60),
    at(420, :heartbeat, 60),
    at(780, :buffer_end, 60),
    at(790, :end, 70),
  ]
  expect spans_of(events) == ["0-60 1x 0-60", "60-780 stalled 60-60", "780-790 1x 60-70"]
}

test "a stall stays whole when two events at one instant differ a little in position" {
  events = [
    at(0, :play, 0),
    at(10, :buffer_start, 10),
    at(20, :heartbeat, 10),
    Event { time: 20_000, action: :buffer_start, position: 10_040 },
    Event { time: 30_000, action: :buffer_end, position: 10_040 },
  ]
  expect spans_of(events) == ["0-10 1x 0-10", "10-30 stalled 10-10.04"]
}

// Buffering whose events were lost.

test "a lost buffer_end doesn't make the rest of the program a stall" {
  events = [at(0, :play, 0), at(5, :buffer_start, 5), at(15, :heartbeat, 9), at(25, :end, 19)]
  expect spans_of(events) == ["0-5 1x 0-5", "5-15 unknown 5-9", "15-25 1x 9-19"]
}

test "minutes of playing aren't a stall, though the events between two stalls were lost" {
  events = [
    at(0, :play, 0),
    at(10, :buffer_start, 10),
    at(515, :buffer_end, 505),
    at(525, :end, 515),
  ]
  expect spans_of(events) == ["0-10 1x 0-10", "10-515 unknown 10-505", "515-525 1x 505-515"]
}

test "they're playing if the playhead kept up with the clock" {
  events = [
    at(0, :play, 0),
    at(10, :buffer_start, 10),
    at(13, :play, 10),
    at(313, each(Action.play, :buffer_end), 310),
    at(323, :end, 320),
  ]
  expect spans_of(events) == ["0-10 1x 0-10", "10-13 stalled 10-10", "13-323 1x 10-320"]
  expect spans_of([
    in_ad(at(0, :buffer_start, 5), "soap", 0),
    in_ad(at(20, :buffer_end, 5), "soap", 20),
  ]) == ["0-20 1x soap:0-20"]
}

test "a buffer_end confirms a stall for a move of 10 seconds and no further" {
  before: List<Event> = [at(0, :play, 0), at(10, :buffer_start, 10)]
  after: List<Event> = [at(40, :buffer_end, 20), at(50, :end, 30)]
  expect spans_of(before + after) == ["0-10 1x 0-10", "10-40 stalled 10-20", "40-50 1x 20-30"]
  expect spans_of(before + after.map(event => Event { ..event, position: event.position + 1 }))
    == ["0-10 1x 0-10", "10-40 unknown 10-20.001", "40-50 1x 20.001-30.001"]
}

test "the time to play that far has the usual 2% and 2 seconds" {
  start = Event { ..at(0, :buffer_start, 0), pace: :watching(2000) }
  expect spans_of([start, at(100, :buffer_end, 208)]) == ["0-100 2x 0-208"]
  expect spans_of([start, at(100, :buffer_end, 209)]) == ["0-100 starting 0-209"]
}

test "a jump, a move backward, a fast-forward and a pause are still confirmed" {
  expect spans_of([at(0, :play, 0), at(0, :buffer_start, 0), at(3, :buffer_end, 1200)])
    == ["0-3 starting 0-1200"]
  expect spans_of([at(0, :buffer_start, 50), at(30, :buffer_end, 20)]) == ["0-30 starting 50-20"]
  expect spans_of([Event { ..at(0, :buffer_start, 0), pace: :scanning }, at(30, :play, 30)])
    == ["0-30 starting 0-30"]
  expect spans_of([at(10, :pause, 10), at(515, :play, 505)]) == ["10-515 paused 10-505"]
  expect spans_of([at(0, :buffer_start, 0), at(0, :pause, 0), at(30, :buffer_end, 30)])
    == ["0-30 paused 0-30"]
}

// Breaks: the viewer switches off or loses power, and comes back.

test "a night without power isn't a stall, though the set was buffering" {
  before: List<Event> = [at(0, :play, 0), at(300, :buffer_start, 300)]
  expect spans_of(before + coming_back(day, 300) + [at(day + 303, :end, 600)]) == [
    "0-300 1x 0-300",
    "300-86400 unknown 300-300",
    "86400-86403 starting 300-300",
    "86403-86703 1x 300-600",
  ]
}

test "playing again after an end is starting, however soon" {
  before: List<Event> = [at(0, :play, 0), at(300, :end, 300)]
  expect spans_of(before + coming_back(360, 300) + [at(463, :end, 400)]) == [
    "0-300 1x 0-300",
    "300-360 paused 300-300",
    "360-363 starting 300-300",
    "363-463 1x 300-400",
  ]
  expect spans_of(before + coming_back(300, 300)) == ["0-300 1x 0-300", "300-303 starting 300-300"]
}

test "an end that the player plays on through is no break" {
  events = [
    at(0, :play, 0),
    at(300, :end, 300),
    at(310, :buffer_start, 310),
    at(314, :buffer_end, 310),
    at(324, :end, 320),
  ]
  expect spans_of(events) == ["0-310 1x 0-310", "310-314 stalled 310-310", "314-324 1x 310-320"]
}

test "a player starts afresh after a break, wherever its playhead comes back" {
  before: List<Event> = [at(0, :play, 0), at(270, :heartbeat, 270)]
  expect spans_of(before + coming_back(day, 290) + [at(day + 13, :end, 300)]) == [
    "0-290 1x 0-290",
    "290-86400 unknown 290-290",
    "86400-86403 starting 290-290",
    "86403-86413 1x 290-300",
  ]
  expect spans_of(before + coming_back(day, 265) + [at(day + 38, :end, 300)]) == [
    "0-270 1x 0-270",
    "270-86400 unknown 270-265",
    "86400-86403 starting 265-265",
    "86403-86438 1x 265-300",
  ]
}

test "a playhead that comes back from a break is believed for 60 seconds and no further" {
  before: List<Event> = [at(0, :play, 0), at(100, :heartbeat, 100)]
  after = coming_back(day, 160) + [at(day + 13, :end, 170)]
  expect spans_of(before + after) == [
    "0-160 1x 0-160",
    "160-86400 unknown 160-160",
    "86400-86403 starting 160-160",
    "86403-86413 1x 160-170",
  ]
  expect spans_of(before + after.map(event => Event { ..event, position: event.position + 1 })) == [
    "0-100 1x 0-100",
    "100-86400 unknown 100-160.001",
    "86400-86403 starting 160.001-160.001",
    "86403-86413 1x 160.001-170.001",
  ]
}

test "that's 60 seconds of the program at any speed, or of an ad" {
  double = Event { ..at(0, :play, 0), pace: :watching(2000) }
  half = Event { ..at(0, :play, 0), pace: :watching(500) }
  expect spans_of([double, at(day, :play, 61)]) == ["0-86400 unknown 0-61"]
  expect spans_of([half, at(day, :play, 60)]) == ["0-120 0.5x 0-60", "120-86400 unknown 60-60"]
  expect spans_of([in_ad(at(0, :ad_start, 5), "soap", 0), in_ad(at(day, :ad_end, 5), "soap", 61)])
    == ["0-86400 unknown soap:0-61"]
}

test "a silence is believed however far the playhead went, until it's a break" {
  start: List<Event> = [at(0, :play, 0)]
  after: List<Event> = [at(900, :heartbeat, 300), at(910, :end, 310)]
  expect spans_of(start + after)
    == ["0-300 1x 0-300", "300-900 unknown 300-300", "900-910 1x 300-310"]
  expect spans_of(start + after.map(event => Event { ..event, time: event.time + 1 }))
    == ["0-900.001 unknown 0-300", "900.001-910.001 1x 300-310"]
}

test "a silent stall is a break once it's longer than 10 minutes" {
  before: List<Event> = [at(0, :play, 0), at(60, :buffer_start, 60)]
  expect spans_of(before + [at(660, :buffer_end, 60), at(670, :end, 70)])
    == ["0-60 1x 0-60", "60-660 stalled 60-60", "660-670 1x 60-70"]

  late = Event { time: 660_001, action: :buffer_end, position: 60_000 }
  expect spans_of(before + [late, Event { time: 670_001, action: :end, position: 70_000 }])
    == ["0-60 1x 0-60", "60-660.001 unknown 60-60", "660.001-670.001 1x 60-70"]
}

test "only the part of a silence that isn't playing counts toward a break" {
  events = [
    at(0, :play, 0),
    at(1200, :buffer_start, 1200),
    at(1205, :buffer_end, 1200),
    at(1215, :end, 1210),
  ]
  expect spans_of(events)
    == ["0-1200 1x 0-1200", "1200-1205 stalled 1200-1200", "1205-1215 1x 1200-1210"]
  expect spans_of([at(0, :play, 0)] + coming_back(900, 300)).last() == "900-903 stalled 300-300"
  expect spans_of([at(0, :play, 0)] + coming_back(901, 300)).last() == "901-904 starting 300-300"
}

test "a long pause stays a pause, but is a break" {
  before: List<Event> = [at(0, :play, 0), at(60, :pause, 60)]
  expect spans_of(before + coming_back(3600, 60) + [at(3613, :end, 70)])
    == ["0-60 1x 0-60", "60-3600 paused 60-60", "3600-3603 starting 60-60", "3603-3613 1x 60-70"]
  expect spans_of(before + coming_back(120, 60) + [at(133, :end, 70)])
    == ["0-60 1x 0-60", "60-120 paused 60-60", "120-123 stalled 60-60", "123-133 1x 60-70"]
}

test "a pause stays a pause, though the playhead comes back much further on" {
  expect spans_of([at(0, :pause, 10), at(day, :play, 1795)]) == ["0-86400 paused 10-1795"]
}

test "a seek that ends a break is a skip, and one that begins it is forgotten" {
  before: List<Event> = [at(0, :play, 0), at(60, :pause, 60), seek(3600, 60, 200)]
  after: List<Event> = [
    at(3703, :buffer_start, 300),
    at(3708, :buffer_end, 300),
    at(3718, :end, 310),
  ]
  expect spans_of(before + coming_back(3600, 200) + after) == [
    "0-60 1x 0-60",
    "60-3600 paused 60-60",
    "3600-3603 loading 200-200",
    "3603-3703 1x 200-300",
    "3703-3708 stalled 300-300",
    "3708-3718 1x 300-310",
  ]
  expect spans_of(before + coming_back(day, 200)).last() == "86400-86403 starting 200-200"
}

test "a break inside an ad is unknown, unless it's paused" {
  events = [
    at(0, :play, 0),
    in_ad(at(60, :ad_start, 60), "soap", 0),
    in_ad(at(70, :buffer_start, 60), "soap", 10),
    in_ad(at(day, :buffer_end, 60), "soap", 10),
    in_ad(at(day + 20, :ad_end, 60), "soap", 30),
    at(day + 30, :end, 70),
  ]
  expect spans_of(events) == [
    "0-60 1x 0-60",
    "60-70 1x soap:0-10",
    "70-86400 unknown soap:10-10",
    "86400-86420 1x soap:10-30",
    "86420-86430 1x 60-70",
  ]
  expect spans_of([in_ad(at(0, :pause, 60), "soap", 10), in_ad(at(day, :play, 60), "soap", 10)])
    == ["0-86400 paused soap:10-10"]
}

test "a break isn't fast-forward" {
  before: List<Event> = [at(0, :play, 0), scan(60, 60)]
  expect spans_of(before + coming_back(day, 220) + [at(day + 13, :end, 230)]) == [
    "0-60 1x 0-60",
    "60-86400 unknown 60-220",
    "86400-86403 starting 220-220",
    "86403-86413 1x 220-230",
  ]
}

test "speed and pausing carry over a break" {
  events = [
    Event { ..at(0, :play, 0), pace: :watching(2000) },
    at(10, :buffer_start, 20),
    at(day, :heartbeat, 20),
    at(day + 3, :buffer_end, 20),
    at(day + 13, :pause, 40),
    at(2 * day, :heartbeat, 40),
    at(2 * day + 5, :heartbeat, 40),
  ]
  expect spans_of(events) == [
    "0-10 2x 0-20",
    "10-86403 unknown 20-20",
    "86403-86413 2x 20-40",
    "86413-172805 paused 40-40",
  ]
}

test "a power cut in a stall doesn't lose the next day's viewing" {
  events = [
    at(0, :play, 0),
    at(60, :buffer_start, 60),
    at(day, :play, 60),
    at(day + 1743, :end, 1800),
  ]
  expect spans_of(events) == [
    "0-60 1x 0-60",
    "60-86400 unknown 60-60",
    "86400-88140 1x 60-1800",
    "88140-88143 unknown 1800-1800",
  ]
}

test "nor does switching off in one" {
  events = [
    at(0, :play, 0),
    at(60, :buffer_start, 60),
    at(70, :end, 60),
    at(100, :play, 60),
    at(203, :end, 160),
  ]
  expect spans_of(events) == [
    "0-60 1x 0-60",
    "60-70 stalled 60-60",
    "70-100 paused 60-60",
    "100-200 1x 60-160",
    "200-203 unknown 160-160",
  ]
}

test "after a break it takes a new buffer_start to be buffering, which may end the break" {
  before: List<Event> = [at(0, :play, 0), at(60, :buffer_start, 60)]
  after: List<Event> = [at(725, :buffer_end, 60), at(735, :end, 70)]
  expect spans_of(before + [at(720, :heartbeat, 60)] + after)
    == ["0-60 1x 0-60", "60-725 unknown 60-60", "725-735 1x 60-70"]
  expect spans_of(before + [at(720, :buffer_start, 60)] + after)
    == ["0-60 1x 0-60", "60-720 unknown 60-60", "720-725 starting 60-60", "725-735 1x 60-70"]
}

// Frequent heartbeats: each step is within a tolerance, but together they aren't.

test "frequent heartbeats don't hide playing after a lost buffer_end" {
  stall = at(10, :buffer_start, 10)
  before: List<Event> = [at(0, :play, 0), stall]
  expect spans_of(before + heartbeats(stall, count: 2360, period: 250, step: 250))
    == ["0-10 1x 0-10", "10-10.5 stalled 10-10.5", "10.5-600 1x 10.5-600"]
}

test "nor after a lost play, at half speed" {
  pause = Event { ..at(0, :pause, 0), pace: :watching(500) }
  before: List<Event> = [pause]
  expect spans_of(before + heartbeats(pause, count: 1200, period: 1000, step: 500))
    == ["0-1 paused 0-0.5", "1-1200 0.5x 0.5-600"]
}

test "nor after losing power in a stall" {
  back = at(day, :play, 10)
  before: List<Event> = [at(0, :play, 0), at(10, :buffer_start, 10), back]
  expect spans_of(before + heartbeats(back, count: 2360, period: 250, step: 250)).last()
    == "86400-86990 1x 10-600"
}

test "a step that leaves a wait too far behind the clock begins a new count" {
  stall = at(0, :buffer_start, 0)
  beats = [(2000, 0), (2000, 346), (3000, 693), (3000, 1039)].map(((time, position)) => Event {
    time,
    action: :heartbeat,
    position,
  })

  before: List<Event> = [stall]
  expect spans_of(before + beats)
    == ["0-2 starting 0-0", "2-3 starting 0.346-0.693", "3-3 1x 0.693-1.039"]
}

test "a stall that lets a frame through now and then is still one stall" {
  stall = at(10, :buffer_start, 10)
  before: List<Event> = [at(0, :play, 0), stall]
  expect spans_of(before + heartbeats(stall, count: 100, period: 1000, step: 40))
    == ["0-10 1x 0-10", "10-110 stalled 10-14"]
}

// Plays for 100 seconds, sends `start`, goes back 40 seconds in small steps, and then buffers.
fn rewinding(start: [Event]) -> List<Event> {
  [at(0, :play, 0)]
    + start
    + heartbeats(start[0], count: 80, period: 250, step: -500)
    + coming_back(120, 60)
}

test "buffering after a rewind is loading, however small its steps" {
  expect spans_of(rewinding([scan(100, 100)]))
    == ["0-100 1x 0-100", "100-120 scanning 100-60", "120-123 loading 60-60"]
}

test "so is buffering after one that wasn't reported" {
  expect spans_of(rewinding([at(100, :heartbeat, 100)]))
    == ["0-100 1x 0-100", "100-120 unknown 100-60", "120-123 loading 60-60"]
}

test "rewinding out of a stall ends it" {
  start = [at(100, :buffer_start, 100), scan(100, 100)]
  expect spans_of(rewinding(start))
    == ["0-100 1x 0-100", "100-100.5 stalled 100-99", "100.5-123 loading 99-60"]
}

test "jitter doesn't add up to a skip" {
  frozen = List.filled_by(101, i => Event {
    time: 10_000 + i * 1000,
    action: :heartbeat,
    position: 10_000 + i % 2 * 400,
  })

  before: List<Event> = [at(0, :play, 0)]
  expect spans_of(before + frozen + coming_back(110, 10)).last() == "110-113 stalled 10-10"
}

// Heartbeats that repeat the last event.

test "a repeat is ignored for 2 seconds after the last event that wasn't" {
  repeat = at(2, :heartbeat, 0)
  expect spans_of([at(0, :play, 0), repeat, at(3, :end, 3)]) == ["0-3 1x 0-3"]
  expect spans_of([
    at(0, :play, 0),
    at(1, :heartbeat, 0),
    Event { ..repeat, time: 2001 },
    at(3, :end, 2),
  ]) == ["0-2.001 unknown 0-0", "2.001-3 1x 0-2"]
  expect spans_of([at(0, :play, 0), repeat]) == ["0-2 unknown 0-0"]
}

test "a new speed or ad isn't a repeat, and nor is any other event" {
  double = Event { ..at(1, :heartbeat, 0), pace: :watching(2000) }
  expect spans_of([at(0, :play, 0), double, at(2, :end, 2)]) == ["0-1 unknown 0-0", "1-2 2x 0-2"]
  expect spans_of([at(0, :play, 0), at(1, :play, 0), at(2, :end, 1)])
    == ["0-1 unknown 0-0", "1-2 1x 0-1"]
  expect spans_of([
    at(0, :play, 0),
    in_ad(at(1, :heartbeat, 0), "soap", 0),
    in_ad(at(2, :ad_end, 0), "soap", 1),
  ]) == ["0-1 unknown 0-0", "1-2 1x soap:0-1"]
}

test "nothing is ignored while the player is paused, buffering or scanning" {
  after: List<Event> = [at(2, :heartbeat, 0), at(7, :heartbeat, 5)]
  expect spans_of([at(0, :pause, 0)] + after) == ["0-2 paused 0-0", "2-7 1x 0-5"]
  expect spans_of([at(0, :buffer_start, 0)] + after) == ["0-2 starting 0-0", "2-7 1x 0-5"]
  expect spans_of([scan(0, 0)] + after) == ["0-2 scanning 0-0", "2-7 1x 0-5"]
}

test "a silence is measured from before a heartbeat that's ignored" {
  expect spans_of([at(0, :play, 0), at(2, :heartbeat, 0), at(701, :end, 100)])
    == ["0-701 unknown 0-100"]
}

// Scanning that ends without a `play`.

test "scanning ends after 5 seconds at normal speed and no less, whatever the speed was before" {
  before: List<Event> = [Event { ..at(0, :play, 0), pace: :watching(2000) }, scan(0, 0)]
  expect spans_of(before + [at(5, :heartbeat, 5), at(15, :end, 15)]) == ["0-15 1x 0-15"]
  expect spans_of(before + heartbeats(before[1], count: 1, period: 5000, step: 4999))
    == ["0-5 scanning 0-4.999"]
}

test "normal speed has the usual 2% and 2 seconds" {
  before: List<Event> = [scan(0, 0)]
  step = each(97_999, 98_000, 104_000, 104_001)
  activity = if 98_000 <= step <= 104_000 { "1x" } else { "scanning" }
  expect spans_of(before + heartbeats(before[0], count: 1, period: 100_000, step: step))
    == ["0-100 {activity} 0-{seconds(step)}"]
}

test "the 2 seconds are for the whole row, and not for each step" {
  before: List<Event> = [scan(0, 0)]
  step = each(500, 2000)
  expect spans_of(before + heartbeats(before[0], count: 100, period: 1000, step: step))
    == ["0-100 scanning 0-{step / 10}"]
}

test "a step that overspends what the fast-forward left of them begins a new row" {
  beats = [(1, 3), (1, 4), (4, 7), (5, 8)].map(((time, to)) => at(time, :heartbeat, to))
  before: List<Event> = [scan(0, 0)]
  expect spans_of(before + beats) == ["0-1 scanning 0-3", "1-4 scanning 4-7", "4-5 1x 7-8"]
}

test "anything but a step forward to a heartbeat with no speed ends the row" {
  other =
    each(at(4, :buffer_end, 4), seek(4, 4, 4), Event { ..at(4, :heartbeat, 4), pace: :scanning })
  expect spans_of([
    scan(0, 0),
    at(3, :heartbeat, 3),
    other,
    at(8, :heartbeat, 8),
    at(9, :heartbeat, 9),
  ]) == ["0-8 scanning 0-8", "8-9 1x 8-9"]
  expect spans_of([scan(0, 0), at(4, :heartbeat, 4), at(4, :heartbeat, 3), at(7, :heartbeat, 6)])
    == ["0-4 scanning 0-4", "4-7 scanning 3-6"]
  expect spans_of([scan(0, 0), at(60, :end, 60)]) == ["0-60 scanning 0-60"]
}

test "an ad that plays doesn't end scanning" {
  events = [
    in_ad(scan(0, 0), "soap", 0),
    in_ad(at(10, :heartbeat, 10), "soap", 10),
    in_ad(at(15, :ad_end, 10), "soap", 15),
    at(20, :heartbeat, 50),
  ]
  expect spans_of(events) == ["0-15 1x soap:0-15", "15-20 scanning 10-50"]
}

test "the step that ends scanning lifts a pause or buffering, however small it is" {
  before: List<Event> = [scan(0, 0), at(0, each(Action.pause, :end, :buffer_start), 0)]
  events = before + heartbeats(before[1], count: 40, period: 250, step: 250)
  expect spans_of(events).last() == "4.75-10 1x 4.75-10" and not rebuild(events).has_ended
}

test "how long a break lasts doesn't decide when scanning ends" {
  back = each(3, 5, day)
  events =
    [scan(0, 0), at(0, :end, 0)] + List.filled_by(4, i => at(back + 3 * i, :heartbeat, 3 + 3 * i))
  expect spans_of(events).last() == "{back + 3}-{back + 9} 1x 6-12"
}
