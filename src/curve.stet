// Adds a program's viewings up, scene by scene. The events don't say where scenes begin, so a scene
// is just a slice of a fixed length.

import ./coverage { Range }
import ./summary
import ./timeline { Timeline }
import ./units { Length, Position }
import ./viewings { Viewing }

// Someone who gets this close to the end stayed to the end.
const end_margin = 2000

// `seen` and `replayed` are milliseconds of the scene, to which each viewing adds at most the
// scene's length. So one person's loop can't pass for a popular scene.
pub data Scene {
  range: Range,
  seen: Int = 0,
  replayed: Int = 0,
  left: Int = 0,
  left_in_ad: Int = 0,     // those of `left` that had an advertisement on screen
  left_silently: Int = 0,  // those of `left` that sent no ending
}

pub type Curve {
  length: Length,
  scene_length: Length,
  pub readonly viewings: Int = 0,
  pub readonly scenes: List<Scene>,
}

fn Curve.new(length: Length, scene_length: Length) -> Curve {
  scenes = List.filled_by(length.ceil_div(scene_length), index => {
    from = index * scene_length
    Scene { range: Range { from, to: min(from + scene_length, length) } }
  })

  Curve { length, scene_length, scenes }
}

// Calls `add` for each scene that the parts touch, with how much of it they cover.
fn Curve.spread(edit self, parts: [Range], add: fn(edit Scene, Int)) {
  for part in parts {
    for index in part.from / @scene_length..part.to.ceil_div(@scene_length) {
      edit scene = @scenes[index]
      overlap = min(part.to, scene.range.to) - max(part.from, scene.range.from)
      add(edit scene, overlap)
    }
  }
}

// The moment of the program during which the viewer left, or none if they finished it or stayed to
// the end. It's the last one shown, so skipping ahead and giving up counts against the scene that
// they skipped out of.
fn left_during(timeline: Timeline, length: Length) -> Position? {
  if summary.summarize(timeline, length).is_finished { return none }

  last = summary.shown(timeline.spans).last() else {
    return if timeline.stopped_at < length { timeline.stopped_at } else { none }
  }

  if last.to + end_margin < length { last.to - 1 } else { none }
}

fn Curve.add(edit self, timeline: Timeline) {
  shown = summary.shown(timeline.spans)
  @viewings += 1
  @spread(coverage.merged(shown), (scene, overlap) => scene.seen += overlap)
  @spread(coverage.repeated(shown), (scene, overlap) => scene.replayed += overlap)

  position = left_during(timeline, @length) else return
  edit scene = @scenes[position / @scene_length]
  scene.left += 1
  if timeline.is_in_ad { scene.left_in_ad += 1 }
  if not timeline.has_ended { scene.left_silently += 1 }
}

// Returns a curve for each program that has a viewing, by the program's name.
pub fn by_program(viewings: [Viewing], scene_length: Length) -> Map<Text, Curve> {
  var curves = Map<Text, Curve>()
  for viewing in viewings {
    edit curve =
      curves.get_or_insert_by(viewing.program, () => Curve.new(viewing.length, scene_length))
    curve.add(viewing.timeline)
  }

  curves
}
