import ./coverage { Range }
import ./events { Action, AdPlayhead, Event }
import ./outline { Kind, Outline, Scene }

pub const day = 24 * 3600

// An event whose time and position are in whole seconds.
pub fn at(time: Int, action: Action, position: Int) -> Event {
  Event { time: time * 1000, action, position: position * 1000 }
}

pub fn seek(time: Int, from: Int, to: Int) -> Event { at(time, :seek(to * 1000), from) }

// The start of a fast-forward or a rewind.
pub fn scan(time: Int, position: Int) -> Event {
  Event { ..at(time, :speed, position), pace: :scanning }
}

pub fn in_ad(event: Event, id: Str, position: Int) -> Event {
  Event { ..event, ad: AdPlayhead { id, position: position * 1000 } }
}

// The heartbeats that follow an event, `period` ms apart, as the playhead moves `step` ms in each.
pub fn heartbeats(after: Event, count: Int, period: Int, step: Int) -> List<Event> {
  List.filled_by(count, i => Event {
    time: after.time + (i + 1) * period,
    action: :heartbeat,
    position: after.position + (i + 1) * step,
  })
}

pub type Cut = Int where 0 <= it < 100

// The kind of each second of a program of 100 seconds, whose scenes begin at the cuts. The scene at
// `story` is story, so that there's some.
pub fn kinds_by_second(cuts: [(Cut, Kind)], story: Cut) -> List<Kind> {
  starts = Map.of_pairs(
    [(0, Kind.recap)] + cuts.map(((at, kind)) => (Int(at), kind)) + [(Int(story), Kind.story)]
  )
  var kinds = List<Kind>()
  for second in 0..100 { kinds.push(starts.get(second) else kinds[second - 1]) }
  kinds
}

// An outline with a scene for each run of seconds of one kind.
pub fn outline_of(kinds: [Kind]) -> Outline {
  var scenes = List<Scene>(), from = 0
  for run in kinds.chunks_by(kind => kind) {
    to = from + run.size * 1000
    scenes.push(Scene { range: Range { from, to }, name: "{run[0]}", kind: run[0] })
    from = to
  }

  Outline.new(scenes)
}
