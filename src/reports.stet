// Lays out what each command prints.

import time
import ./curve { Curve, SceneTotals }
import ./outline { Outline }
import ./player { Activity }
import ./scene_list { SceneList }
import ./sheet { Cell, Sheet }
import ./summary
import ./units { Instant }
import ./viewings { Viewing }

type Multiple = Decimal(3)
type Percent = Decimal(1)

table activity_name(activity: Activity) -> Str {
  :playing(_) => "playing"
  :paused     => "paused"
  :starting   => "starting"
  :loading    => "loading"
  :stalled    => "stalled"
  :scanning   => "scanning"
  :unknown    => "unknown"
}

fn clock_cell(instant: Instant) -> Cell { :words(time.format(Moment.from_ms(instant))) }

// This rounds down, so that an unfinished viewing never shows the finishing percentage.
fn percent_cell(part: Int, whole: Int) -> Cell {
  tenths = part.mul_div(1000, whole, :down) else panic("a part is at most its whole")
  :number(Percent.units(tenths).text())
}

fn speed_cell(activity: Activity) -> Cell {
  :playing(speed) = activity else return :number("")
  :number(Multiple.units(speed).text().without_trailing_zeros())
}

pub fn timeline_sheet(viewings: [Viewing]) -> Sheet {
  var rows = List<List<Cell>>()
  for viewing in viewings {
    for span in viewing.timeline.spans {
      rows.push([
        :words(viewing.id),
        :words(viewing.program),
        clock_cell(span.start),
        :millis(span.duration()),
        :words(activity_name(span.activity)),
        :words(span.ad else ""),
        :millis(span.from),
        :millis(span.to),
        speed_cell(span.activity),
      ])
    }
  }

  Sheet {
    headings: ["viewing", "program", "start", "lasted", "activity", "ad", "from", "to", "speed"],
    rows,
  }
}

// The columns that a terminal has no room for.
pub const viewing_details: List<Text> = [
  "started", "length", "covered", "paused", "starting", "scanning",
]

fn viewing_headings(with_story: Bool) -> List<Text> {
  if with_story { headings_with_story } else { plain_headings }
}

const plain_headings: List<Text> = [
  "viewing", "program", "started", "length", "covered", "percent", "finished", "watched", "ads",
  "paused", "starting", "loading", "stalled", "stalls", "scanning", "unknown", "stopped_at",
  "ending",
]

// With a scene list, `story%` follows `percent`.
const story_column = 6

const headings_with_story: List<Text> =
  plain_headings[..story_column] + ["story%"] + plain_headings[story_column..]

pub fn viewings_sheet(viewings: [Viewing], list: SceneList?) -> Sheet {
  with_story = list is not none
  rows = viewings.map(viewing => if list?.get(viewing.program) is some(outline) {
    viewing_row(viewing, outline, with_story)
  } else {
    viewing_row(viewing, Outline.whole(viewing.length), with_story)
  })

  Sheet { headings: viewing_headings(with_story), rows }
}

// The cell of a viewing's row that's printed under a heading.
spec fn under(row: [Cell], heading: Str) -> Cell? {
  row.get(try viewing_headings(row.size > plain_headings.size).find(heading))
}

fn viewing_row(viewing: Viewing, outline: Outline, with_story: Bool) -> List<Cell> {
  spec figures = summary.summarize(viewing.timeline, outline)
  claim result.size == viewing_headings(with_story).size
  claim if with_story {
    under(result, "story%") == percent_cell(figures.story_covered, outline.story_length)
  }

  claim under(result, "covered") == :millis(figures.covered)
  claim under(result, "finished") == :words(if figures.is_finished { "yes" } else { "no" })
  claim under(result, "watched") == :millis(figures.time.viewing)
  claim under(result, "ads") == :millis(figures.time.ads)
  claim under(result, "paused") == :millis(figures.time.paused)
  claim under(result, "starting") == :millis(figures.time.starting)
  claim under(result, "loading") == :millis(figures.time.loading)
  claim under(result, "stalled") == :millis(figures.time.stalled)
  claim under(result, "stalls") is some(:number(digits))
    and digits == signed_decimal(figures.stalls)
  claim under(result, "scanning") == :millis(figures.time.scanning)
  claim under(result, "unknown") == :millis(figures.time.unknown)
  claim under(result, "stopped_at") == :millis(viewing.timeline.stopped_at)

  totals = summary.summarize(viewing.timeline, outline)
  var row: List<Cell> = [
    :words(viewing.id),
    :words(viewing.program),
    clock_cell(viewing.started),
    :millis(viewing.length),
    :millis(totals.covered),
    percent_cell(totals.covered, viewing.length),
    :words(if totals.is_finished { "yes" } else { "no" }),
    :millis(totals.time.viewing),
    :millis(totals.time.ads),
    :millis(totals.time.paused),
    :millis(totals.time.starting),
    :millis(totals.time.loading),
    :millis(totals.time.stalled),
    :number("{totals.stalls}"),
    :millis(totals.time.scanning),
    :millis(totals.time.unknown),
    :millis(viewing.timeline.stopped_at),
    :words(if viewing.timeline.has_ended { "ended" } else { "silent" }),
  ]
  if with_story {
    row.insert(story_column, percent_cell(totals.story_covered, outline.story_length))
  }

  row
}

const audience_bar_width = 24
const leaving_bar_width = 10

pub fn curve_sheet(curves: Map<Text, Curve>, has_list: Bool, with_bars: Bool) -> Sheet {
  var headings: List<Text> = ["program"]
  if has_list { headings += ["scene", "kind"] }
  headings += ["from", "to", "viewings", "seen%", "replayed%"]
  if has_list { headings += ["skipped%"] }
  headings += ["left", "in_ad", "silent"]
  if with_bars { headings += ["█ replayed ░ seen once", "× left"] }

  var rows = List<List<Cell>>()
  for program, curve in curves {
    most_left = curve.scenes.map(scene => scene.left).max() else panic("a program has a scene")
    for index, scene in curve.scenes {
      possible = curve.viewings * scene.range.length()
      var row = List<Cell>()
      row.reserve(headings.size)
      row.push(:words(program))
      if has_list {
        listed = curve.outline.scenes[index]
        row.push(:words(listed.name))
        row.push(:words(listed.kind.name))
      }

      row.push(:millis(scene.range.from))
      row.push(:millis(scene.range.to))
      row.push(:number("{curve.viewings}"))
      row.push(percent_cell(scene.seen, possible))
      row.push(percent_cell(scene.replayed, possible))
      if has_list { row.push(percent_cell(scene.skipped, possible)) }
      row.push(:number("{scene.left}"))
      row.push(:number("{scene.left_in_ad}"))
      row.push(:number("{scene.left_silently}"))
      if with_bars {
        row.push(:words(audience_bar(scene, possible)))
        row.push(:words("×".repeat(bar_size(scene.left, most_left, leaving_bar_width))))
      }

      rows.push(row)
    }
  }

  Sheet { headings, rows }
}

// This rounds up, so that only nothing looks like nothing.
fn bar_size(part: Int, whole: Int, width: Int) -> Int {
  if part == 0 { 0 } else { (part * width).ceil_div(whole) }
}

fn audience_bar(scene: SceneTotals, possible: Int) -> Text {
  seen = bar_size(scene.seen, possible, audience_bar_width)
  replayed = bar_size(scene.replayed, possible, audience_bar_width)
  "█".repeat(replayed) + "░".repeat(seen - replayed)
}
