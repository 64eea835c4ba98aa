import ./catalog { Listing }
import ./event_line { Entry }
import ./events { Action, AdPlayhead, Event, Pace }
import ./viewings { EventLog }

type Near = Int where 0 <= it <= 20_000

// An event with few enough times and positions that some of them play.
data Noise { time: Near, action: Action, position: Near, pace: Pace?, ad: (Bool, Near)? }

// A list with a recap, and with credits between two scenes of story.
fn list_for(length: units.Length) -> SceneList {
  rows = [(0, "recap"), (1, "story"), (6, "credits"), (9, "story")].map(
    ((tenths, kind)) => "news,{length / 10_000 * tenths},,{kind}\n"
  )
  scene_list.parse("program,from,name,kind\n" + rows.join(""), Map.of_pairs([
    ("news", Listing { length }),
  ]))
}

fn check_reports(events: [Event], length: units.Length) {
  list: SceneList? = if each(false, true) { list_for(length) } else { none }
  var log = EventLog.new()
  for event in events {
    log.add(Entry { viewing: "v", program: "news", length, event })
  }

  all_viewings = log.viewings()
  curves = curve.by_program(all_viewings, length.ceil_div(7), list)
  is_csv = each(false, true)
  for sheet in [
    viewings_sheet(all_viewings, list, is_csv),
    timeline_sheet(all_viewings),
    curve_sheet(curves, list is not none, is_csv),
  ] {
    expect sheet.rows.all(row => row.size == sheet.headings.size)
    expect sheet.aligned().lines().size == sheet.rows.size + 1
  }

  for viewing in all_viewings {
    scenes = (curves.get(viewing.program) else panic("each program has a curve")).scenes
    covered = summary.summarize(viewing.timeline, Outline.whole(length)).covered
    expect scenes.sum(scene => scene.seen) == covered
    expect scenes.all(scene => scene.replayed <= scene.seen <= scene.range.length())
    expect scenes.all(scene => scene.seen + scene.skipped <= scene.range.length())
    expect scenes.sum(scene => scene.left) <= 1
  }
}

test "events that make no sense still give a curve that agrees with the viewing" (
  noise: List<Noise>,
) {
  events = noise.map(each_one => Event {
    time: each_one.time,
    action: if each_one.action is :seek(to) { :seek(to % 20_001) } else { each_one.action },
    position: each_one.position,
    pace: each_one.pace,
    ad: each_one.ad.map(((is_soap, position)) => AdPlayhead { id: "{is_soap}", position }),
  })

  check_reports(events, each(20_000, 10_000))  // The second has positions past its end.
}

test "so do events at any time and position" (events: List<Event>) {
  check_reports(events, each(units.max_position, 10_000))
}
