// The command line. This is the only module that reads or prints.

import cli
import io
import system
import ./catalog { Catalog }
import ./curve
import ./event_line
import ./reports
import ./scene_list { SceneList }
import ./units
import ./viewings { EventLog, Viewing }

// Rebuilds television viewings from player events, in JSON Lines files or on standard input.
data Options {
  catalog: cli.File,      // CSV with the columns program, length in seconds, and perhaps version_of
  scene_list: cli.File?,  // CSV with the columns program, from, name and kind
  program: Text?,         // report on this program only, with all of its versions
  viewing: Text?,         // report on this viewing only
  csv: Bool,              // print CSV, with exact times in seconds
  command: Command,
}

type Command =
  | viewings(logs: List<cli.File>)  // list each viewing's coverage and where its time went
  | timeline(logs: List<cli.File>)  // list what was on screen, stretch by stretch
  | curve(logs: List<cli.File>, CurveOptions)  // show the scenes that people replay or leave during

data CurveOptions {
  scene: SceneSeconds = 60,  // the length of each slice of the curve
}

type SceneSeconds = Int where 1 <= it <= units.max_position / 1000

CurveOptions is cli.Cli { scene as "--scene SECONDS" }

Options is cli.Cli {
  catalog as "-c --catalog FILE",
  scene_list as "--scene-list FILE",
  program as "--program ID",
  viewing as "--viewing ID",
  command as "COMMAND"
}

const exit_lines_skipped = 1
const exit_no_report = 2
const exit_output_lost = 3

// Stops the run before anything is printed.
type Unreadable { message: LogLine }

type Input { log: EventLog, scene_list: SceneList?, skipped_lines: Int = 0 }

fn Options.selects(self, entry: event_line.Entry) -> Bool {
  (@program is none or @program == entry.program)
    and (@viewing is none or @viewing == entry.viewing)
}

fn read_text(file: cli.File) -> Text {
  io.read_text(file.path()) catch e { fail Unreadable { message: "{file}: {e.reason}" } }
}

fn read_catalog(options: Options) -> Catalog {
  text = read_text(options.catalog)
  programs = catalog.parse(text) catch e {
    fail Unreadable { message: "{options.catalog}: {system.unquoted_line(e.message)}" }
  }

  if options.program is some(program) and not programs.has(program) {
    fail Unreadable { message: "{system.unquoted_line(program)} isn't in the catalog" }
  }

  programs
}

fn read_scene_list(options: Options, programs: Catalog) -> SceneList? {
  file = try options.scene_list
  text = read_text(file)
  scene_list.parse(text, programs) catch e {
    fail Unreadable { message: "{file}: {system.unquoted_line(e.message)}" }
  }
}

// A set that loses power can leave half a line, so a bad line is reported and the rest are read.
fn Input.read(edit self, path: Path?, name: LogLine, programs: Catalog, options: Options) {
  var line_number = 0
  io.reader_or_stdin(path).each_line(line => {
    line_number += 1
    if line.trim().is_empty() { return }

    entry = event_line.parse(line, programs) catch e {
      Log.line("watched: {name}: line {line_number}: {system.unquoted_line(e.message)}")
      @skipped_lines += 1
      return
    }

    if options.selects(entry) { @log.add(entry) }
  }) catch e {
    fail Unreadable { message: "{name}: {e.reason}" }
  }
}

fn read_input(take options: Options) -> Input {
  programs = read_catalog(options)
  if options.program is some(name) and programs[name].version_of is some(program) {
    options.program = program
  }

  logs = match options.command {
    :viewings(files) | :timeline(files) | :curve(files, _) => files
  }

  var input = Input { log: EventLog.new(), scene_list: read_scene_list(options, programs) }
  if logs.is_empty() { input.read(none, "standard input", programs, options) }
  for log in logs { input.read(log.path(), "{log}", programs, options) }
  input
}

fn report(viewings: [Viewing], list: SceneList?, options: Options) -> Text {
  sheet = match options.command {
    :viewings(_) => reports.viewings_sheet(viewings, list, is_csv: options.csv)
    :timeline(_) => reports.timeline_sheet(viewings)
    :curve(_, slices) => {
      curves = curve.by_program(viewings, slices.scene * 1000, list)
      reports.curve_sheet(curves, has_list: list is not none, is_csv: options.csv)
    }
  }

  if options.csv { sheet.csv() } else { sheet.aligned() }
}

fn main() -> u8 {
  options = cli.read<Options>("watched") catch e { return cli.report(e) }
  input = read_input(options) catch e { return io.report(exit_no_report, "watched: {e.message}") }
  io.with_stdout(add => add(report(input.log.viewings(), input.scene_list, options))) catch e {
    return io.report(exit_output_lost, "watched: the report is incomplete: {e}")
  }

  if input.skipped_lines == 0 { return 0 }

  io.report(exit_lines_skipped, "watched: bad lines left out of the report: {input.skipped_lines}")
}
