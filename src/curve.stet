// Adds a program's viewings up, scene by scene.

part terms/curve, proofs/curve

import ./coverage { Range, overlap }
import ./outline { Outline }
import ./player { Span }
import ./scene_list { SceneList }
import ./summary
import ./timeline { Timeline, count_shown, coverage_of, is_shown, last_shown_to, times_shown }
import ./units { Length, Position }
import ./viewings { Viewing }

// Someone who gets this close to the end of the story stayed to the end.
const end_margin = 2000

// `seen`, `replayed` and `skipped` are milliseconds of the scene, to which each viewing adds at
// most the scene's length. So one person's loop can't pass for a popular scene.
pub data SceneTotals {
  range: Range,
  seen: Int = 0,
  replayed: Int = 0,
  skipped: Int = 0,
  left: Int = 0,
  left_in_ad: Int = 0,     // those of `left` that had an ad on screen, other than a closing one
  left_silently: Int = 0,  // those of `left` that sent no ending
}

pub type Curve {
  pub readonly outline: Outline,
  counts_skipping: Bool,  // only if it's reported, since one long skip touches many scenes
  pub readonly viewings: Int = 0,
  pub readonly scenes: List<SceneTotals>,
}
  // The scenes are the outline's, so they fill the program, with no gap or overlap.
  claim @scenes.size == @outline.scenes.size
  claim every index, scene in @scenes { scene.range == @outline.scenes[index].range }

type Tally = seen | replayed | skipped

fn Curve.new(take outline: Outline, counts_skipping: Bool) -> Curve {
  scenes = outline.scenes.map(scene => SceneTotals { range: scene.range })
  Curve { outline, counts_skipping, scenes }
}

// Adds to each scene's tally how much of that scene the parts cover. What a version has past the
// end of its program is in no scene.
fn Curve.spread(edit self, parts: [Range], tally: Tally) {
  claim self == Curve { ..old self, scenes: @scenes } and @scenes.size == (old @scenes).size
  claim every index, scene in old @scenes {
    @scenes[index].has_grown(scene, tally, overlap(parts, scene.range.from, scene.range.to))
  }

  for done, part in parts {
    invariant every at, scene in old @scenes {
      @scenes[at].has_grown(scene, tally, overlap(parts[..done], scene.range.from, scene.range.to))
    }

    end = min(part.to, @outline.length())
    if end <= part.from { continue }

    for index in @outline.scene_at(part.from)..@outline.scene_at(end - 1) + 1 {
      edit scene = @scenes[index]
      covered = min(part.to, scene.range.to) - max(part.from, scene.range.from)
      match tally {
        :seen => scene.seen += covered
        :replayed => scene.replayed += covered
        :skipped => scene.skipped += covered
      }
    }
  }
}

// The moment of the program during which the viewer left, or none if they finished it or stayed to
// the end of the story. It's the last one shown, so skipping ahead and giving up counts against the
// scene that they skipped out of.
fn left_during(timeline: Timeline, outline: Outline) -> Position? {
  claim every from: Int {
    every to in 0..=outline.length() {
      left_within(timeline, outline, from, to) == (result is some(at) and from <= at < to)
    }
  }

  claim if result is some(at) { at < outline.story_end() }

  // Nobody is said to leave during a moment that they skipped, unless they were shown nothing.
  claim if result is some(at) {
    is_shown(timeline.spans, at) or coverage_of(timeline.spans, units.max_position) == 0
  }

  if summary.summarize(timeline, outline).is_finished { return none }

  end = outline.story_end()
  last = summary.shown(timeline.spans).last() else {
    return if timeline.stopped_at < end { timeline.stopped_at } else { none }
  }

  if last.to + end_margin < end { last.to - 1 } else { none }
}

fn Curve.add(edit self, timeline: Timeline) {
  claim @viewings == old @viewings + 1
  claim @outline == old @outline and @counts_skipping == old @counts_skipping
  claim @scenes.size == (old @scenes).size
  claim every index, scene in old @scenes {
    @scenes[index].seen == scene.seen + scene.shown_to(timeline, 1)
      and @scenes[index].replayed == scene.replayed + scene.shown_to(timeline, 2)
  }

  claim every index, scene in old @scenes {
    spec added = timeline.count_skipped(scene.range.from, scene.range.to)
    @scenes[index].skipped == scene.skipped + if @counts_skipping { added } else { 0 }
  }

  claim @scenes.sum(scene => scene.seen)
    == (old @scenes).sum(scene => scene.seen) + coverage_of(timeline.spans, @outline.length())

  claim every index, scene in old @scenes {
    spec has_left = left_within(timeline, @outline, scene.range.from, scene.range.to)
    @scenes[index].left == scene.left + Int(has_left)
      and @scenes[index].left_in_ad
        == scene.left_in_ad + Int(has_left and timeline.is_interrupted_by_ad)
      and @scenes[index].left_silently
        == scene.left_silently + Int(has_left and not timeline.has_ended)
  }

  claim @scenes.sum(scene => scene.left)
    == (old @scenes).sum(scene => scene.left)
      + Int(left_within(timeline, @outline, 0, @outline.length()))

  spec before = @scenes
  shown = summary.shown(timeline.spans)
  (seen, replayed) = (coverage.merged(shown), coverage.repeated(shown))
  proof overlaps_count_moments(@scenes, seen, timeline, 1)
  proof overlaps_count_moments(@scenes, replayed, timeline, 2)

  @viewings += 1
  @spread(seen, :seen)
  @spread(replayed, :replayed)
  if @counts_skipping {
    skipped = coverage.without(timeline.crossed, seen)
    proof overlaps_count_skips(@scenes, skipped, timeline)
    @spread(skipped, :skipped)
  }

  proof seen_adds_up(before, @scenes, timeline, @scenes.size)

  // So far, nobody has been added to those who left.
  prove @scenes.sum(scene => scene.left) == before.sum(scene => scene.left)

  position = left_during(timeline, @outline) else return
  edit scene = @scenes[@outline.scene_at(position)]
  scene.left += 1
  if timeline.is_interrupted_by_ad { scene.left_in_ad += 1 }
  if not timeline.has_ended { scene.left_silently += 1 }
}

fn outline_of(viewing: Viewing, scene_length: Length, list: SceneList?) -> Outline {
  if list?.get(viewing.program) is some(listed) { return listed }
  Outline.sliced(viewing.length, scene_length)
}

// Returns a curve for each program that has a viewing, by the program's name.
pub fn by_program(viewings: [Viewing], scene_length: Length, list: SceneList?) -> Map<Text, Curve> {
  claim every viewing in viewings { result.has(viewing.program) }
  claim every program, curve in result {
    if list?.get(program) is some(listed) {
      curve.outline == listed
    } else {
      any viewing in viewings {
        viewing.program == program and curve.outline.is_sliced(viewing.length, scene_length)
      }
    }
  }

  claim every _, curve in result { curve.counts_skipping == (list is not none) }
  claim every program, curve in result { curve.adds_up(of_program(viewings, program)) }

  // Nobody is counted twice or leaves twice, and nothing is replayed that wasn't seen.
  claim every _, curve in result {
    curve.scenes.sum(scene => scene.left) <= curve.viewings and every scene in curve.scenes {
      0 <= scene.replayed <= scene.seen <= curve.viewings * scene.range.length()
        and scene.left_in_ad <= scene.left
        and scene.left_silently <= scene.left
    }
  }

  // Nobody both sees and skips a moment.
  claim every _, curve in result {
    every scene in curve.scenes {
      0 <= scene.skipped and scene.seen + scene.skipped <= curve.viewings * scene.range.length()
    }
  }

  var curves = Map<Text, Curve>()
  for done, viewing in viewings {
    invariant every _, curve in curves {
      every scene in curve.scenes { scene.replayed <= scene.seen }
    }

    invariant every other in viewings[..done] { curves.has(other.program) }
    invariant every program, curve in curves {
      curve.adds_up(of_program(viewings[..done], program))
    }

    edit curve = curves.get_or_insert_by(
      viewing.program,
      () => Curve.new(outline_of(viewing, scene_length, list), counts_skipping: list is not none),
    )
    spec earlier = of_program(viewings[..done], viewing.program)
    prove curve.adds_up(earlier)
    proof replays_were_seen(curve.scenes, viewing.timeline)
    curve.add(viewing.timeline)
    prove curve.adds_up(earlier + [viewing])
    prove identical(of_program(viewings[..done + 1], viewing.program), earlier + [viewing])
  }

  prove every program, curve in curves {
    every scene in curve.scenes {
      0 <= scene.skipped and scene.seen + scene.skipped <= curve.viewings * scene.range.length()
    }
  } by {
    seen_and_skipped_fit(curve, of_program(viewings, program))
  }

  curves
}
