// Lays out what each command prints. A report with optional columns has a table of all of its
// columns, in order, and a match that gives the cell for each.

import time
import ./curve { Curve, SceneTotals }
import ./outline { Outline }
import ./player { Activity }
import ./scene_list { SceneList }
import ./sheet { Cell, Sheet }
import ./summary
import ./units { Instant }
import ./viewings { Viewing }

type Multiple = Decimal(3)
type Percent = Decimal(1)

// When a column is printed. A terminal has no room for every figure, and CSV has no use for bars.
type When = always | with_list | in_csv | in_terminal

fn When.holds(self, has_list: Bool, is_csv: Bool) -> Bool {
  match self {
    :always => true
    :with_list => has_list
    :in_csv => is_csv
    :in_terminal => not is_csv
  }
}

table activity_name(activity: Activity) -> Str {
  :playing(_) => "playing"
  :paused     => "paused"
  :starting   => "starting"
  :loading    => "loading"
  :stalled    => "stalled"
  :scanning   => "scanning"
  :unknown    => "unknown"
}

fn clock_cell(instant: Instant) -> Cell { :words(time.format(Moment.from_ms(instant))) }

// This rounds down, so that an unfinished viewing never shows the finishing percentage.
fn percent_cell(part: Int, whole: Int) -> Cell {
  tenths = part.mul_div(1000, whole, :down) else panic("a part is at most its whole")
  :number(Percent.units(tenths).text())
}

fn speed_cell(activity: Activity) -> Cell {
  :playing(speed) = activity else return :number("")
  :number(Multiple.units(speed).text().without_trailing_zeros())
}

pub fn timeline_sheet(viewings: [Viewing]) -> Sheet {
  var rows = List<List<Cell>>()
  for viewing in viewings {
    for span in viewing.timeline.spans {
      rows.push([
        :words(viewing.id),
        :words(viewing.program),
        clock_cell(span.start),
        :millis(span.duration()),
        :words(activity_name(span.activity)),
        :words(span.ad else ""),
        :millis(span.from),
        :millis(span.to),
        speed_cell(span.activity),
      ])
    }
  }

  Sheet {
    headings: ["viewing", "program", "start", "lasted", "activity", "ad", "from", "to", "speed"],
    rows,
  }
}

table ViewingColumn | when: When = :always | heading: Str = name {
  viewing
  program
  started           | :in_csv
  length            | :in_csv
  covered           | :in_csv
  percent
  story             | :with_list           | "story%"
  finished
  watched
  ads
  paused            | :in_csv
  starting          | :in_csv
  loading
  stalled
  stalls
  scanning          | :in_csv
  unknown
  stopped_at
  ending
}

fn viewing_columns(has_list: Bool, is_csv: Bool) -> List<ViewingColumn> {
  claim if has_list { has_heading(result, "story%") }
  claim every heading in [
    "finished", "watched", "ads", "loading", "stalled", "stalls", "unknown", "stopped_at",
  ] {
    has_heading(result, heading)
  }

  claim if is_csv {
    every heading in ["covered", "paused", "starting", "scanning"] { has_heading(result, heading) }
  }

  ViewingColumn.all.filter(column => column.when.holds(has_list, is_csv))
}

spec fn has_heading(columns: [ViewingColumn], heading: Str) -> Bool {
  any column in columns { column.heading == heading }
}

pub fn viewings_sheet(viewings: [Viewing], list: SceneList?, is_csv: Bool) -> Sheet {
  columns = viewing_columns(has_list: list is not none, is_csv: is_csv)
  rows = viewings.map(viewing => if list?.get(viewing.program) is some(outline) {
    viewing_row(viewing, outline, columns)
  } else {
    viewing_row(viewing, Outline.whole(viewing.length), columns)
  })

  Sheet { headings: columns.map(column => column.heading), rows }
}

fn viewing_row(viewing: Viewing, outline: Outline, columns: [ViewingColumn]) -> List<Cell> {
  spec figures = summary.summarize(viewing.timeline, outline)
  claim result.size == columns.size
  claim every index, cell in result {
    match columns[index].heading {
      "story%" => cell == percent_cell(figures.story_covered, outline.story_length)
      "covered" => cell == :millis(figures.covered)
      "finished" => cell == :words(if figures.is_finished { "yes" } else { "no" })
      "watched" => cell == :millis(figures.time.viewing)
      "ads" => cell == :millis(figures.time.ads)
      "paused" => cell == :millis(figures.time.paused)
      "starting" => cell == :millis(figures.time.starting)
      "loading" => cell == :millis(figures.time.loading)
      "stalled" => cell == :millis(figures.time.stalled)
      "stalls" => cell is :number(digits) and digits == signed_decimal(figures.stalls)
      "scanning" => cell == :millis(figures.time.scanning)
      "unknown" => cell == :millis(figures.time.unknown)
      "stopped_at" => cell == :millis(viewing.timeline.stopped_at)
      else => true
    }
  }

  totals = summary.summarize(viewing.timeline, outline)
  columns.map(column => match column {
    :viewing => :words(viewing.id)
    :program => :words(viewing.program)
    :started => clock_cell(viewing.started)
    :length => :millis(viewing.length)
    :covered => :millis(totals.covered)
    :percent => percent_cell(totals.covered, viewing.length)
    :story => percent_cell(totals.story_covered, outline.story_length)
    :finished => :words(if totals.is_finished { "yes" } else { "no" })
    :watched => :millis(totals.time.viewing)
    :ads => :millis(totals.time.ads)
    :paused => :millis(totals.time.paused)
    :starting => :millis(totals.time.starting)
    :loading => :millis(totals.time.loading)
    :stalled => :millis(totals.time.stalled)
    :stalls => :number("{totals.stalls}")
    :scanning => :millis(totals.time.scanning)
    :unknown => :millis(totals.time.unknown)
    :stopped_at => :millis(viewing.timeline.stopped_at)
    :ending => :words(if viewing.timeline.has_ended { "ended" } else { "silent" })
  })
}

table CurveColumn | when: When = :always | heading: Str = name {
  program
  scene           | :with_list
  kind            | :with_list
  from
  to
  viewings
  seen            | _                    | "seen%"
  replayed        | _                    | "replayed%"
  skipped         | :with_list           | "skipped%"
  left
  in_ad
  silent
  audience_bar    | :in_terminal         | "█ replayed ░ seen once"
  leaving_bar     | :in_terminal         | "× left"
}

const audience_bar_width = 24
const leaving_bar_width = 10

pub fn curve_sheet(curves: Map<Text, Curve>, has_list: Bool, is_csv: Bool) -> Sheet {
  columns = CurveColumn.all.filter(column => column.when.holds(has_list, is_csv))
  var rows = List<List<Cell>>()
  for program, curve in curves {
    most_left = curve.scenes.map(scene => scene.left).max() else panic("a program has a scene")
    for index, scene in curve.scenes {
      listed = curve.outline.scenes[index]
      possible = curve.viewings * scene.range.length()
      rows.push(columns.map(column => match column {
        :program => :words(program)
        :scene => :words(listed.name)
        :kind => :words(listed.kind.name)
        :from => :millis(scene.range.from)
        :to => :millis(scene.range.to)
        :viewings => :number("{curve.viewings}")
        :seen => percent_cell(scene.seen, possible)
        :replayed => percent_cell(scene.replayed, possible)
        :skipped => percent_cell(scene.skipped, possible)
        :left => :number("{scene.left}")
        :in_ad => :number("{scene.left_in_ad}")
        :silent => :number("{scene.left_silently}")
        :audience_bar => :words(audience_bar(scene, possible))
        :leaving_bar => :words("×".repeat(bar_size(scene.left, most_left, leaving_bar_width)))
      }))
    }
  }

  Sheet { headings: columns.map(column => column.heading), rows }
}

// This rounds up, so that only nothing looks like nothing.
fn bar_size(part: Int, whole: Int, width: Int) -> Int {
  if part == 0 { 0 } else { (part * width).ceil_div(whole) }
}

fn audience_bar(scene: SceneTotals, possible: Int) -> Text {
  seen = bar_size(scene.seen, possible, audience_bar_width)
  replayed = bar_size(scene.replayed, possible, audience_bar_width)
  "█".repeat(replayed) + "░".repeat(seen - replayed)
}
