import ./events { Action, Event }
import ./helpers { Cut, at, day, in_ad, scan, seek }
import ./outline { Kind }

// Summarizes a viewing of a program that's 100 seconds long.
fn summary_of(events: [Event]) -> Summary {
  summarize(timeline.rebuild(events), Outline.whole(100_000))
}

// The same for an episode of 30 minutes.
fn episode_of(events: [Event]) -> Summary {
  summarize(timeline.rebuild(events), Outline.whole(1_800_000))
}

// Coverage and finishing.

test "skipping to the end isn't finishing" {
  reported = summary_of([at(0, :play, 0), seek(10, 10, 98), at(12, :end, 100)])
  expect reported.covered == 12_000 and not reported.is_finished

  unreported = summary_of([at(0, :play, 0), at(10, :heartbeat, 10), at(12, :end, 100)])
  expect unreported.covered == 10_000 and not unreported.is_finished
}

test "nor is coming back near the end, whichever event says so" {
  before: List<Event> = [at(0, :play, 0), at(10, :heartbeat, 10)]
  expect episode_of(before + [at(day, :play, 1795), at(day + 5, :end, 1800)]) == Summary {
    covered: 15_000,
    story_covered: 15_000,
    is_finished: false,
    stalls: 0,
    time: TimeSpent { viewing: 15_000, unknown: 86_390_000 },
  }

  action = each(Action.end, :heartbeat, :pause, :seek(0), :buffer_start, :buffer_end)
  expect episode_of(before + [at(day, action, 1800)]) == Summary {
    covered: 10_000,
    story_covered: 10_000,
    is_finished: false,
    stalls: 0,
    time: TimeSpent { viewing: 10_000, unknown: 86_390_000 },
  }
}

test "nor is a burst of endings and small jumps, though each ending begins a break" {
  events = List.filled_by(50, i => i * 2).flat_map(from => {
    steps: List<Event> = [at(0, :play, from), at(0, :end, from + 2)]
    steps
  })

  expect summary_of(events).covered == 2000
}

test "finishing takes 95 percent" {
  expect summary_of([at(0, :play, 0), at(95, :end, 95)]).is_finished
  expect not summary_of([
    at(0, :play, 0),
    Event { ..at(95, :end, 0), position: 94_999 },
  ]).is_finished
}

test "rewatching adds viewing time but no coverage" {
  twice = summary_of([at(0, :play, 0), seek(100, 100, 0), at(200, :end, 100)])
  expect twice.covered == 100_000 and twice.time.viewing == 200_000

  half = summary_of([at(0, :play, 0), seek(50, 50, 0), at(100, :end, 50)])
  expect half.covered == 50_000 and not half.is_finished
}

test "playing past the program's end is viewing time, but isn't coverage" {
  whole = summary_of([at(0, :play, 0), at(110, :end, 110)])
  expect whole.covered == 100_000 and whole.story_covered == 100_000 and whole.is_finished
  expect whole.time == TimeSpent { viewing: 110_000 }

  // It can't make up for what was skipped.
  skipper = summary_of([at(0, :play, 0), seek(10, 10, 20), at(100, :end, 110)])
  expect skipper.covered == 90_000 and not skipper.is_finished
  expect summary_of([at(0, :play, each(100, 101)), at(100, :end, 200)]).covered == 0
}

test "a jump past the program's end isn't playing, though there was time to reach that end" {
  expect summary_of([at(0, :play, 0), at(100, :end, 200)]).covered == 0
}

// Stalls and viewing time.

test "stalls are counted in the program only, and loading isn't one" {
  events = [
    at(0, :play, 0),
    at(5, :buffer_start, 5),
    at(6, :heartbeat, 5),
    at(7, :buffer_end, 5),
    seek(10, 8, 50),
    at(10, :buffer_start, 50),
    at(12, :buffer_end, 50),
    in_ad(at(20, :ad_start, 58), "soap", 0),
    in_ad(at(25, :buffer_start, 58), "soap", 5),
    in_ad(at(30, :end, 58), "soap", 5),
  ]
  expect summary_of(events).stalls == 1
}

test "a pause splits a stall in two, unless it lasts no time" {
  before: List<Event> = [at(0, :play, 0), at(5, :buffer_start, 5), at(7, :pause, 5)]
  expect summary_of(before + [at(8, :play, 5), at(9, :buffer_end, 5)]).stalls == 2
  expect summary_of(before + [at(7, :play, 5), at(9, :buffer_end, 5)]).stalls == 1
}

test "a frozen picture isn't viewing time, though its playhead jitters" {
  start = at(0, :play, 0)
  frozen = List.filled_by(1801, i => Event {
    time: 10_000 + i * 2000,
    action: :heartbeat,
    position: 10_000 + i % 2 * 40,
  })

  // 10 seconds, 900 steps of 40 ms, and at most 2 seconds and 2% more.
  expect 46_000 <= summary_of([start] + frozen).time.viewing <= 48_920
}

// A make-believe set, which knows what it really showed, a second at a time. It shares nothing with
// the code that has to work that out from its events.

type Seconds = Int where 1 <= it <= 30
type Target = Int where 0 <= it <= 100
type Multiple = Int where 1 <= it <= 4
type Outage = Int where 600 < it <= 200_000
type Doing = playback | buffering | fast_forwarding | an_ad

type Interruption = a_pause | an_end | a_stall

type Step =
  | watch(Seconds)
  | rest(Seconds)
  | buffer(Seconds)
  | skip(Target)
  | change_speed(Multiple)
  | fast_forward(Seconds)
  | advertise(Seconds)
  | interrupt_an_ad(Interruption, Seconds, away: Outage)
  | switch_off(Seconds, resume_at: Target)
  | lose_power(during: Doing, Outage, resume_at: Target)

type LastSeen = nothing | a_skip | picture

type Television {
  sent: List<Event> = [],
  clock: Int = 0,
  position: Int = 0,
  speed: Int = 1,
  last_seen: LastSeen = :nothing,
  seconds_shown: Set<Int> = Set(),
  time: TimeSpent = TimeSpent {},
  stalls: Int = 0,
  is_frozen: Bool = false,  // whether it has stalled, and neither played nor paused since
}

fn Television.send(edit self, action: Action) { @sent.push(at(@clock, action, @position)) }

fn Television.send_speed(edit self) {
  @sent.push(Event { ..at(@clock, :speed, @position), pace: :watching(@speed * 1000) })
}

fn Television.send_in_ad(edit self, action: Action, position: Int) {
  @sent.push(in_ad(at(@clock, action, @position), "soap", position))
}

fn Television.wait(edit self, before: Action, seconds: Int, after: Action) {
  @send(before)
  @clock += seconds
  @send(after)
}

fn Television.play_a_second(edit self) {
  if @position + @speed > 100 { return }

  for second in @position..@position + @speed { @seconds_shown.add(second) }
  @position += @speed
  @clock += 1
  @time.viewing += 1000
  (@last_seen, @is_frozen) = (:picture, false)
}

fn Television.come_back(edit self, seconds: Int, position: Int) {
  (@clock, @position, @last_seen) = (@clock + seconds, position, :nothing)
  @send(:play)
}

fn Television.perform(edit self, step: Step) {
  match step {
    :watch(seconds) => for _ in 0..seconds { @play_a_second() }
    :rest(seconds) => {
      @wait(:pause, seconds, :play)
      @time.paused += seconds * 1000
      @is_frozen = false
    }
    :buffer(seconds) => {
      @wait(:buffer_start, seconds, :buffer_end)
      match @last_seen {
        :nothing => @time.starting += seconds * 1000
        :a_skip => @time.loading += seconds * 1000
        :picture => {
          @time.stalled += seconds * 1000
          if not @is_frozen { @stalls += 1 }
          @is_frozen = true
        }
      }
    }
    :skip(target) => {
      @send(:seek(target * 1000))
      (@position, @last_seen) = (target, :a_skip)
    }
    :change_speed(speed) => {
      @speed = speed
      @send_speed()
    }
    :fast_forward(seconds) => if @position + seconds <= 100 {
      @sent.push(scan(@clock, @position))
      (@clock, @position, @last_seen) = (@clock + 1, @position + seconds, :a_skip)
      @time.scanning += 1000
      @send_speed()
    }
    :advertise(seconds) => {
      @send_in_ad(:ad_start, 0)
      (@clock, @last_seen) = (@clock + seconds, :nothing)
      @time.ads += seconds * 1000
      @send_in_ad(:ad_end, seconds)
    }
    :interrupt_an_ad(interruption, seconds, away) => {
      @send_in_ad(:ad_start, 0)
      (@clock, @last_seen) = (@clock + seconds, :nothing)
      @time.ads += seconds * 1000
      if interruption is :a_stall {
        @send_in_ad(:buffer_start, seconds)
        @clock += seconds
        @time.ads += seconds * 1000
        @send_in_ad(:buffer_end, seconds)
      } else {
        @send_in_ad(if interruption is :a_pause { :pause } else { :end }, seconds)
        @clock += away
        @time.paused += away * 1000
        @send_in_ad(:play, seconds)
      }

      @send_in_ad(:ad_end, seconds)
      if interruption is :an_end { @send(:play) }
    }
    :switch_off(seconds, resume_at) => {
      @send(:end)
      @time.paused += seconds * 1000
      @come_back(seconds, resume_at)
    }
    :lose_power(during, seconds, resume_at) => {
      @sent.push(match during {
        :playback => at(@clock, :heartbeat, @position)
        :buffering => at(@clock, :buffer_start, @position)
        :fast_forwarding => scan(@clock, @position)
        :an_ad => in_ad(at(@clock, :buffer_start, @position), "soap", 0)
      })

      @time.unknown += seconds * 1000

      // It never saved a position beyond the last that it reported.
      @come_back(seconds, min(resume_at, @position))
      @send(:buffer_end)
      @send_speed()
    }
  }
}

test "the summary is what a set really showed, whenever it loses power" (steps: List<Step>) {
  var set = Television {}
  set.send(:play)
  for step in steps {
    set.perform(step)

    // This heartbeat is the last that's heard in one run, and is lost in the longer ones.
    rebuilt = timeline.rebuild(set.sent + [at(set.clock, :heartbeat, set.position)])
    summary = summarize(rebuilt, Outline.whole(100_000))
    expect summary.covered == set.seconds_shown.size * 1000
    expect summary.is_finished == (set.seconds_shown.size >= 95)
    expect summary.time == set.time and summary.stalls == set.stalls
    expect rebuilt.stopped_at == set.position * 1000 and not rebuilt.has_ended
  }
}

test "the story that a set really showed decides finishing, and changes no other figure" (
  steps: List<Step>,
  cuts: List<(Cut, Kind)>,
  story: Cut,
) {
  var set = Television {}
  set.send(:play)
  for step in steps { set.perform(step) }
  set.send(:heartbeat)

  kinds = helpers.kinds_by_second(cuts, story)
  seconds = set.seconds_shown.count(second => kinds[second] is :story)
  expect summarize(timeline.rebuild(set.sent), helpers.outline_of(kinds)) == Summary {
    ..summary_of(set.sent),
    story_covered: seconds * 1000,
    is_finished: seconds * 100 >= kinds.count(kind => kind is :story) * 95,
  }
}

test "a set whose file is longer than the program covers just the program's seconds" (
  steps: List<Step>,
  last_second: Cut,
) {
  var set = Television {}
  set.send(:play)
  for step in steps { set.perform(step) }
  set.send(:heartbeat)

  length = last_second + 1
  seconds = set.seconds_shown.count(second => second < length)
  expect summarize(timeline.rebuild(set.sent), Outline.whole(length * 1000)) == Summary {
    covered: seconds * 1000,
    story_covered: seconds * 1000,
    is_finished: seconds * 100 >= length * 95,
    stalls: set.stalls,
    time: set.time,
  }
}

// Players that send heartbeats at any rate, with lost events or rough positions.

type Period = Int where 50 <= it <= 10_000
type Quarters = Int where 1 <= it <= 8
type Beats = Int where 0 <= it <= 20

test "playing is noticed after a lost event, at any rate of heartbeats" (
  is_paused: Bool,
  waited: Beats,
  period: Period,
  quarters: Quarters,
  has_rough_clock: Bool,
) {
  speed = quarters * 250
  stop = Event {
    ..at(0, if is_paused { :pause } else { :buffer_start }, 0),
    pace: :watching(speed),
  }

  var events: List<Event> = [stop], time = 0
  while events[events.size - 1].position < 60_000 {
    time += period
    events.push(Event {
      time: if has_rough_clock { time - time % 1000 } else { time },
      action: :heartbeat,
      position: max(time - waited * period, 0) * speed / 1000,
    })
  }

  // The first half second passes for jitter, and so can another if the wait has only just ended.
  expect summary_of(events).covered >= events[events.size - 1].position - 1000
}

type WindingSpeed = Int where 5 <= it.abs() <= 32
type WindingTime = Int where 0 <= it <= 20_000

// Winds from 700 seconds for a while, and then plays at normal speed until 40 seconds have passed.
// All that it says about the playing is in its heartbeats.
fn winding(speed: Int, lasts: Int, period: Int, in_whole_seconds: Bool) -> List<Event> {
  start: List<Event> = [scan(0, 700)]
  start + List.filled_by(40_000 / period, i => {
    time = (i + 1) * period
    position = 700_000 + min(time, lasts) * speed + max(time - lasts, 0)
    Event {
      time,
      action: :heartbeat,
      position: if in_whole_seconds { position - position % 1000 } else { position },
    }
  })
}

test "playing is noticed after scanning, at any rate of heartbeats, and scanning isn't playing" (
  speed: WindingSpeed,
  lasts: WindingTime,
  period: Period,
  in_whole_seconds: Bool,
) {
  events = winding(speed, lasts, period, in_whole_seconds)
  played = events[events.size - 1].time - lasts

  // The step in which the winding stops may go either way. A rounded position may be a second
  // short, and may overspend what that step left of the allowance, so that the count starts again
  // once.
  unnoticed = period + if in_whole_seconds { 11_000 } else { 5000 }
  expect played - unnoticed <= episode_of(events).covered <= played + period + 1000
  expect episode_of(events.filter(event => event.time <= lasts)).covered == 0
}

type SteadySpeed = Int where 500 <= it <= 4000

// Plays a minute of the program without a hitch, and rounds its position down to a whole second.
fn rounding(speed: SteadySpeed, period: Int, repeats_speed: Bool) -> List<Event> {
  play = Event { ..at(0, :play, 0), pace: :watching(speed) }
  end = Event { ..at(0, :end, 60), time: 60_000_000.ceil_div(speed) }
  beats = List.filled_by((end.time - 1) / period, i => Event {
    ..at(0, :heartbeat, (i + 1) * period * speed / 1_000_000),
    time: (i + 1) * period,
    pace: if repeats_speed { play.pace } else { none },
  })

  [play] + beats + [end]
}

test "steady playing is all viewing time, however often a rounded position is reported" (
  speed: SteadySpeed,
  period: Period,
  repeats_speed: Bool,
) {
  events = rounding(speed, period, repeats_speed)
  expect summary_of(events).covered == 60_000
  expect summary_of(events).time == TimeSpent { viewing: events[events.size - 1].time }
}

test "and a steady ad is all advertising" (period: Period, repeats_speed: Bool) {
  events = rounding(1000, period, repeats_speed)
    .map(event => in_ad(Event { ..event, position: 0 }, "soap", event.position / 1000))

  expect summary_of(events).time == TimeSpent { ads: 60_000 }
}
