// Lays out what each command prints.

import time
import ./player { Activity }
import ./sheet { Cell, Sheet }
import ./summary
import ./units { Instant }
import ./viewings { Viewing }

type Multiple = Decimal(3)
type Percent = Decimal(1)

table activity_name(activity: Activity) -> Str {
  :playing(_) => "playing"
  :paused     => "paused"
  :starting   => "starting"
  :loading    => "loading"
  :stalled    => "stalled"
  :scanning   => "scanning"
  :unknown    => "unknown"
}

fn clock_cell(instant: Instant) -> Cell { :words(time.format(Moment.from_ms(instant))) }

fn speed_cell(activity: Activity) -> Cell {
  :playing(speed) = activity else return :number("")
  :number(Multiple.units(speed).text().without_trailing_zeros())
}

pub fn timeline_sheet(viewings: [Viewing]) -> Sheet {
  var rows = List<List<Cell>>()
  for viewing in viewings {
    for span in viewing.timeline.spans {
      rows.push([
        :words(viewing.id),
        :words(viewing.program),
        clock_cell(span.start),
        :millis(span.duration()),
        :words(activity_name(span.activity)),
        :words(span.ad else ""),
        :millis(span.from),
        :millis(span.to),
        speed_cell(span.activity),
      ])
    }
  }

  Sheet {
    headings: ["viewing", "program", "start", "lasted", "activity", "ad", "from", "to", "speed"],
    rows,
  }
}

// The columns that a terminal has no room for.
pub const viewing_details: List<Text> = [
  "started", "length", "covered", "paused", "starting", "scanning",
]

pub fn viewings_sheet(viewings: [Viewing]) -> Sheet {
  Sheet {
    headings: [
      "viewing", "program", "started", "length", "covered", "percent", "finished", "watched", "ads",
      "paused", "starting", "loading", "stalled", "stalls", "scanning", "unknown", "stopped_at",
      "ending",
    ],
    rows: viewings.map(viewing_row),
  }
}

fn viewing_row(viewing: Viewing) -> List<Cell> {
  totals = summary.summarize(viewing.timeline, viewing.length)
  [
    :words(viewing.id),
    :words(viewing.program),
    clock_cell(viewing.started),
    :millis(viewing.length),
    :millis(totals.covered),

    // This rounds down, so that an unfinished viewing never shows the finishing percentage.
    :number(Percent.units(totals.covered * 1000 / viewing.length).text()),
    :words(if totals.is_finished { "yes" } else { "no" }),
    :millis(totals.time.viewing),
    :millis(totals.time.ads),
    :millis(totals.time.paused),
    :millis(totals.time.starting),
    :millis(totals.time.loading),
    :millis(totals.time.stalled),
    :number("{totals.stalls}"),
    :millis(totals.time.scanning),
    :millis(totals.time.unknown),
    :millis(viewing.timeline.stopped_at),
    :words(if viewing.timeline.has_ended { "ended" } else { "silent" }),
  ]
}
