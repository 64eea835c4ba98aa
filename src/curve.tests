import ./events { Event }
import ./helpers { Cut, at, in_ad, seek }
import ./outline { Kind }

// The curve of a program of 100 seconds, whose scenes are 30, 30, 30 and 10 seconds long.
fn scenes_of(viewings: [List<Event>]) -> List<SceneTotals> {
  var curve = Curve.new(Outline.sliced(100_000, 30_000), counts_skipping: true)
  for events in viewings { curve.add(timeline.rebuild(events)) }
  curve.scenes
}

fn leavers(events: List<Event>) -> List<Int> { scenes_of([events]).map(scene => scene.left) }

test "a scene that one person loops is replayed once" {
  scenes = scenes_of([[at(0, :play, 20), seek(20, 40, 25), seek(35, 40, 25), at(50, :end, 40)]])
  expect scenes.map(scene => scene.seen) == [10_000, 10_000, 0, 0]
  expect scenes.map(scene => scene.replayed) == [5000, 10_000, 0, 0]
}

test "people leave during the last scene that they were shown" {
  expect leavers([at(0, :play, 0), at(30, :end, 30)]) == [1, 0, 0, 0]
  expect leavers([at(0, :play, 0), at(31, :end, 31)]) == [0, 1, 0, 0]
  expect leavers([at(0, :play, 0), seek(40, 40, 100), at(40, :end, 100)]) == [0, 1, 0, 0]
  expect leavers([at(0, :play, 0), seek(70, 70, 0), at(75, :end, 5)]) == [1, 0, 0, 0]
}

test "someone who was shown nothing leaves where the playhead was" {
  expect leavers([at(0, :buffer_start, 60), at(9, :end, 60)]) == [0, 0, 1, 0]
  expect leavers([at(0, :end, 100)]) == [0, 0, 0, 0]
}

test "finishing, or staying to the end, isn't leaving" {
  expect leavers([at(0, :play, 0), at(96, :end, 96)]) == [0, 0, 0, 0]
  expect leavers([at(0, :play, 50), at(48, :end, 98)]) == [0, 0, 0, 0]
  expect leavers([at(0, :play, 50), at(47, :end, 97)]) == [0, 0, 0, 1]
}

test "leaving in an ad, and going silent, are told apart" {
  ad_start = in_ad(at(10, :ad_start, 10), "soap", 0)
  scene = scenes_of([
    [at(0, :play, 0), ad_start, in_ad(at(15, :end, 10), "soap", 5)],
    [at(0, :play, 0), ad_start, in_ad(at(15, :ad_end, 10), "soap", 5)],
    [at(0, :play, 0), at(10, :heartbeat, 10)],
    [at(0, :play, 0), at(10, :end, 10)],
  ])[0]
  expect (scene.left, scene.left_in_ad, scene.left_silently) == (4, 1, 2)
}

test "someone who says goodbye, and is then shown an ad, didn't go silent" {
  scene = scenes_of([
    [
      at(0, :play, 0),
      at(10, :end, 10),
      in_ad(at(11, :ad_start, 10), "soap", 0),
      in_ad(at(41, :ad_end, 10), "soap", 30),
    ],
  ])[0]
  expect (scene.left, scene.left_in_ad, scene.left_silently) == (1, 0, 0)
}

test "what's seen, replayed or skipped past the program's end is in no scene" {
  scenes = scenes_of([
    [at(0, :play, 95), seek(15, 110, 98), seek(22, 105, 120), at(27, :end, 125)],
    [at(0, :play, 96), seek(0, 96, 120)],
  ])
  expect scenes.map(scene => (scene.seen, scene.replayed, scene.skipped, scene.left))
    == [(0, 0, 0, 0), (0, 0, 0, 0), (0, 0, 0, 0), (5000, 2000, 4000, 0)]
}

// This goes past the program's end, as a longer version may.
type Second = Int where 0 <= it <= 110

// Plays from the lower second of each pair to the higher.
fn playing(pairs: [(Second, Second)]) -> List<Event> {
  var events: List<Event> = [at(0, :play, 0)], clock = 0, position = 0
  for (a, b) in pairs {
    events.push(seek(clock, position, min(a, b)))
    clock += (a - b).abs()
    position = max(a, b)
  }

  events + [at(clock, :end, position)]
}

test "the curve agrees with counting each viewing's seconds" (
  viewings: List<List<(Second, Second)>>,
) {
  var seen = [0; 4], replayed = [0; 4]
  for pairs in viewings {
    for second in 0..100 {
      times = pairs.count(((a, b)) => min(a, b) <= second < max(a, b))
      if times >= 1 { seen[second / 30] += 1000 }
      if times >= 2 { replayed[second / 30] += 1000 }
    }
  }

  scenes = scenes_of(viewings.map(pairs => playing(pairs)))
  expect scenes.map(scene => scene.seen) == seen and scenes.map(scene => scene.replayed) == replayed
  expect scenes.sum(scene => scene.left) <= viewings.size
}

// Adds one viewing as README.md words it, a second at a time.
fn count_by_second(edit scenes: List<SceneTotals>, pairs: [(Second, Second)], kinds: [Kind]) {
  stretches = pairs.map(((a, b)) => (Int(min(a, b)), Int(max(a, b))))
  path = [0] + stretches.flat_map(((from, to)) => [from, to])
  shown = List.filled_by(100, second => stretches.count(((from, to)) => from <= second < to))
  story = List.filled_by(100, second => second).filter(second => kinds[second] is :story)

  has_finished = story.count(second => shown[second] > 0) * 100 >= story.size * 95
  end = story[story.size - 1] + 1
  var left_in: Int? = none
  if stretches.last_where(((from, to)) => from < to) is some((_, to)) {
    if to + 2 < end and not has_finished { left_in = to - 1 }
  } else if path[path.size - 1] < end {
    left_in = path[path.size - 1]
  }

  for edit scene in scenes {
    for second in scene.range.from / 1000..scene.range.to / 1000 {
      was_crossed = List.filled_by(path.size - 1, i => path[i] <= second < path[i + 1]).has(true)
      if shown[second] >= 1 { scene.seen += 1000 }
      if shown[second] >= 2 { scene.replayed += 1000 }
      if shown[second] == 0 and was_crossed { scene.skipped += 1000 }
      if left_in == second { scene.left += 1 }
    }
  }
}

test "so does a curve of listed scenes, in who skipped them and who left" (
  viewings: List<List<(Second, Second)>>,
  cuts: List<(Cut, Kind)>,
  story: Cut,
) {
  kinds = helpers.kinds_by_second(cuts, story)
  var curve = Curve.new(helpers.outline_of(kinds), counts_skipping: true)
  var expected = copy curve.scenes
  for pairs in viewings {
    curve.add(timeline.rebuild(playing(pairs)))
    count_by_second(edit expected, pairs, kinds)
  }

  expect curve.scenes == expected
}
