// These tests run the real main on a simulated machine.
import server/scenarios { CommandResult, run_command }

const example_catalog: [u8] = embed "../example/programs.csv"
const example_scenes: [u8] = embed "../example/scenes.csv"
const example_events: [u8] = embed "../example/events.jsonl"
const readme: [u8] = embed "../README.md"

const episode_scenes = """
  program,from,name,kind
  ep,0,Previously,recap
  ep,45,Cold open,story
  ep,180,Titles,titles
  ep,225,"The storm, at sea",story
  ep,1000,Rescue,story
  ep,1690,Credits,credits

  """

const version_catalog = """
  program,version_of,length
  ep-sub,ep,1800
  ep,,1800
  ep-sd,ep,1790
  ep-long,ep,1900
  news,,100

  """

const storm_scenes = """
  program,from,name,kind
  ep,0,Titles,titles
  ep,60,The storm,story
  ep,1000,Rescue,story
  ep,1700,Credits,credits

  """

// Runs a command on a new machine, which has these files and the usual ones.
fn run(command: Str, input: Str = "", files: [(Str, Str)] = []) -> CommandResult {
  usual: [(Str, [u8])] = [
    ("programs", example_catalog),
    ("events", example_events),
    ("harbor", example_scenes),
    ("two", "program,length\nnews,100\nfilm,200\n"),
    ("twice", "program,length\nnews,100\nnews,200\n"),
    ("start", log("v news: play 0 @0")),
    ("finish", log("v news: end 9 @9")),
    ("episodes", "program,length\nep,1800\nnews,100\n"),
    ("scenes", episode_scenes),
    ("versions", version_catalog),
    ("storm", storm_scenes),
  ]
  var outcome: CommandResult? = none
  scenarios.run(main, autostart: false, files: usual, () => {
    for (name, text) in files { scenarios.write_file(name, text) }
    outcome = run_command(command, input: input)
  })

  outcome else panic("the command was run")
}

// Writes out a log. Each row names a viewing and a program, and lists some of its events, as in
// `ann ep: play 0 @0, seek 100 to 900 @100.5`.
fn log(rows: Str) -> Text {
  var lines = ""
  for row in rows.lines() {
    (names, some(events)) = row.cut(':') else panic("a row has a colon")
    (viewing, some(program)) = names.cut(' ') else panic("a row names a viewing and a program")
    for event in events.split(',') { lines.add(log_line(viewing, program, event)) }
  }

  lines
}

// An event is its kind, its position and its time in seconds past 20:00. Before the time it may
// have a `to`, a `speed` or an ad, where `soap 10` is 10 seconds into that ad.
fn log_line(viewing: Str, program: Str, event: Str) -> Text {
  (what, some(when)) = event.cut('@') else panic("an event has a time")
  words = what.words().list()
  rest = match words[2..] {
    [] => ""
    ["to" | "speed", value] => ",\"{words[2]}\":{value}"
    [ad, position] => ",\"ad\":\"{ad}\",\"ad_position\":{position}"
    else => panic("an event has at most one more field")
  }

  offset = units.position_of(when.to_float() else panic("a time")) else panic("a time")
  moment = Moment.from_ms(1_799_179_200_000 + offset)
  """
    \{"viewing":"{viewing}","program":"{program}","time":"{moment}","event":"{words[0]}","position":{words[1]}{rest}}

    """
}

fn refused(message: Str) -> CommandResult {
  CommandResult { exit_code: 2, stderr: "watched: {message}\n" }
}

// Reading the input, and refusing it.

const nine_seconds = """
  viewing,program,start,lasted,activity,ad,from,to,speed
  v,news,2027-01-05T20:00:00.000Z,9,playing,,0,9,1

  """

test "a viewing can span files, and --program leaves out the others" with scenarios {
  expect run("timeline -c two --csv finish start") == CommandResult { stdout: nine_seconds }

  input = ["film", "news"].map(name => log("v {name}: play 0 @0, end 9 @9")).join("\n")
  expect run("timeline -c two --csv --program news", input)
    == CommandResult { stdout: nine_seconds }
}

test "a bad line is named and left out, and the exit code says so" with scenarios {
  input = log("v news: play 0 @0\nv quiz: play 0 @5\nv news: end 9 @9")
  expect run("timeline -c two --csv", input) == CommandResult {
    exit_code: 1,
    stdout: nine_seconds,
    stderr: """
      watched: standard input: line 2: quiz isn't in the catalog
      watched: bad lines left out of the report: 1

      """,
  }

  cut_off = log("v news: play 0 @0, end 9 @9") + `{"viewing":"v","pro`
  outcome = run("timeline -c two --csv", cut_off)
  expect outcome.exit_code == 1
    and outcome.stdout == nine_seconds
    and outcome.stderr.contains("line 3")
}

test "each log is named in its own errors" with scenarios {
  early = log("eve ep: play 0 @0, seek 100 to 40 @100\neve news: play 0 @0, end 95 @95")
  late = log("eve ep: seek 100 to 40 @100, end 100 @160") + `{"viewing":"eve","pro`
  outcome = run("viewings late early --csv -c episodes", files: [("early", early), ("late", late)])
  expect outcome.exit_code == 1 and outcome.stderr.starts_with("watched: late: line 3: ")
  expect outcome.stdout == """
    viewing,program,started,length,covered,percent,finished,watched,ads,paused,starting,loading,stalled,stalls,scanning,unknown,stopped_at,ending
    eve,ep,2027-01-05T20:00:00.000Z,1800,100,5.5,no,160,0,0,0,0,0,0,0,0,100,ended
    eve,news,2027-01-05T20:00:00.000Z,100,95,95.0,yes,95,0,0,0,0,0,0,0,0,95,ended

    """

  expect run("curve early absent -c episodes", files: [("early", early)])
    == refused("absent: no such file or folder")
}

test "a skip past either end is a good line, and isn't watching" with scenarios {
  input = log("""
    gus ep: play 0 @0, seek 12 to 1810 @12, end 1800 @1920
    hal ep: play 0 @0, seek 8 to -2 @8, buffer_start 0 @8, buffer_end 0 @10, end 20 @30
    """)
  expect run("viewings -c episodes --csv", input) == CommandResult {
    stdout: """
      viewing,program,started,length,covered,percent,finished,watched,ads,paused,starting,loading,stalled,stalls,scanning,unknown,stopped_at,ending
      gus,ep,2027-01-05T20:00:00.000Z,1800,12,0.6,no,12,0,0,0,0,0,0,0,1908,1800,ended
      hal,ep,2027-01-05T20:00:00.000Z,1800,20,1.1,no,28,0,0,0,2,0,0,0,0,20,ended

      """,
  }
}

test "there's no report if an input can't be used" with scenarios {
  expect run("timeline -c two start absent") == refused("absent: no such file or folder")
  expect run("timeline -c absent") == refused("absent: no such file or folder")
  expect run("timeline -c twice") == refused("twice: news is listed twice")
  expect run("timeline -c two --program quiz") == refused("quiz isn't in the catalog")
  expect run("timeline").exit_code == 2
}

test "an empty log gives just the headings" with scenarios {
  outcome = run("{each("viewings", "timeline", "curve")} -c two")
  expect outcome.exit_code == 0 and outcome.stdout.lines().size == 1
}

// The layout of each report.

test "timeline lists a viewing's stretches" with scenarios {
  expect run("timeline -c programs --viewing dev events") == CommandResult {
    stdout: """
      viewing  program   start                     lasted  activity  ad      from      to  speed
      dev      harbor-1  2027-01-05T20:03:00.000Z  3:00.0  playing         0:00.0  3:00.0      1
      dev      harbor-1  2027-01-05T20:06:00.000Z  0:12.0  playing   soap  0:00.0  0:12.0      1

      """,
  }
}

test "viewings gives every figure as CSV, and the main ones as a table" with scenarios {
  expect run("viewings -c programs --csv events") == CommandResult {
    stdout: """
      viewing,program,started,length,covered,percent,finished,watched,ads,paused,starting,loading,stalled,stalls,scanning,unknown,stopped_at,ending
      ann,harbor-1,2027-01-05T20:00:00.000Z,600,600,100.0,yes,660,30,0,2,3,8,1,0,0,600,ended
      bob,harbor-1,2027-01-05T20:01:00.000Z,600,100,16.6,no,100,0,0,0,4,0,0,0,0,600,ended
      cho,harbor-1,2027-01-05T20:02:00.000Z,600,480,80.0,no,315,30,60,0,0,0,0,0,0,480,silent
      dev,harbor-1,2027-01-05T20:03:00.000Z,600,180,30.0,no,180,12,0,0,0,0,0,0,0,180,ended

      """,
  }

  input = log("v news: play 0 @0, heartbeat 9 @50")
  expect run("viewings -c two", input) == CommandResult {
    stdout: """
      viewing  program  percent  finished  watched     ads  loading  stalled  stalls  unknown  stopped_at  ending
      v        news         9.0  no         0:09.0  0:00.0   0:00.0   0:00.0       0   0:41.0      0:09.0  silent

      """,
  }
}

test "curve draws bars in a terminal, and leaves them out of CSV" with scenarios {
  expect run("curve -c programs --scene 250 events") == CommandResult {
    stdout: """
      program     from       to  viewings  seen%  replayed%  left  in_ad  silent  █ replayed ░ seen once  × left
      harbor-1  0:00.0   4:10.0         4   77.0        0.0     1      1       0  ░░░░░░░░░░░░░░░░░░░     ××××××××××
      harbor-1  4:10.0   8:20.0         4   48.0       15.0     1      0       1  ████░░░░░░░░            ××××××××××
      harbor-1  8:20.0  10:00.0         4   27.5        0.0     0      0       0  ░░░░░░░

      """,
  }

  input = log("v news: play 0 @0, end 6 @6\nv film: play 130 @7")
  expect run("curve -c two --csv", input) == CommandResult {
    stdout: """
      program,from,to,viewings,seen%,replayed%,left,in_ad,silent
      news,0,60,1,10.0,0.0,1,0,0
      news,60,100,1,0.0,0.0,0,0,0
      film,0,60,1,0.0,0.0,0,0,0
      film,60,120,1,0.0,0.0,0,0,0
      film,120,180,1,0.0,0.0,1,0,1
      film,180,200,1,0.0,0.0,0,0,0

      """,
  }

  expect run("curve -c two --scene 0").exit_code == 2
}

// Someone who sees just the story, someone who sees it all twice, and someone who leaves in an ad.
fn three_viewers() -> Text {
  log("""
    ann ep: play 60 @0, end 1700 @1640
    bob ep: play 0 @0, seek 1800 to 0 @1800, seek 1800 to 1000 @3600, end 1350 @3950
    cho ep: play 0 @0, buffer_start 200 @200, buffer_end 200 @207.25, ad_start 500 soap 0 @507.25
    cho ep: heartbeat 500 soap 10 @517.25
    """)
}

test "with a scene list, the tables gain columns for the story and its scenes" with scenarios {
  expect run("viewings --scene-list storm -c episodes", three_viewers()) == CommandResult {
    stdout: """
      viewing  program  percent  story%  finished    watched     ads  loading  stalled  stalls  unknown  stopped_at  ending
      ann      ep          91.1   100.0  yes         27:20.0  0:00.0   0:00.0   0:00.0       0   0:00.0     28:20.0  ended
      bob      ep         100.0   100.0  yes       1:05:50.0  0:00.0   0:00.0   0:00.0       0   0:00.0     22:30.0  ended
      cho      ep          27.7    26.8  no           8:20.0  0:10.0   0:00.0   0:07.2       1   0:00.0      8:20.0  silent

      """,
  }

  expect run("curve --scene-list storm -c episodes", three_viewers()) == CommandResult {
    stdout: """
      program  scene      kind        from       to  viewings  seen%  replayed%  skipped%  left  in_ad  silent  █ replayed ░ seen once  × left
      ep       Titles     titles    0:00.0   1:00.0         3   66.6       33.3       0.0     0      0       0  ████████░░░░░░░░
      ep       The storm  story     1:00.0  16:40.0         3   82.2       33.3       0.0     1      1       1  ████████░░░░░░░░░░░░    ××××××××××
      ep       Rescue     story    16:40.0  28:20.0         3   66.6       33.3       0.0     0      0       0  ████████░░░░░░░░
      ep       Credits    credits  28:20.0  30:00.0         3   33.3       33.3       0.0     0      0       0  ████████

      """,
  }
}

test "a table's columns widen for times of over an hour" with scenarios {
  input = three_viewers() + log("""
    dev ep: play 0 speed 1.5 @0, seek 30 to 600 @20, buffer_start 600 @20, buffer_end 600 @22.5
    dev ep: ad_start 630 soap 0 @42.5, ad_end 630 soap 15 @57.5, pause 630 @57.5, end 630 @4000
    """)
  expect run("timeline --viewing dev -c episodes", input) == CommandResult {
    stdout: """
      viewing  program  start                        lasted  activity  ad       from       to  speed
      dev      ep       2027-01-05T20:00:00.000Z     0:20.0  playing          0:00.0   0:30.0    1.5
      dev      ep       2027-01-05T20:00:20.000Z     0:02.5  loading         10:00.0  10:00.0
      dev      ep       2027-01-05T20:00:22.500Z     0:20.0  playing         10:00.0  10:30.0    1.5
      dev      ep       2027-01-05T20:00:42.500Z     0:15.0  playing   soap   0:00.0   0:15.0      1
      dev      ep       2027-01-05T20:00:57.500Z  1:05:42.5  paused          10:30.0  10:30.0

      """,
  }
}

test "with the example's scene list, the curve keeps its bars" with scenarios {
  expect run("viewings -c programs --scene-list harbor events") == CommandResult {
    stdout: """
      viewing  program   percent  story%  finished  watched     ads  loading  stalled  stalls  unknown  stopped_at  ending
      ann      harbor-1    100.0   100.0  yes       11:00.0  0:30.0   0:03.0   0:08.0       1   0:00.0     10:00.0  ended
      bob      harbor-1     16.6    13.9  no         1:40.0  0:00.0   0:04.0   0:00.0       0   0:00.0     10:00.0  ended
      cho      harbor-1     80.0    97.6  yes        5:15.0  0:30.0   0:00.0   0:00.0       0   0:00.0      8:00.0  silent
      dev      harbor-1     30.0    27.9  no         3:00.0  0:12.0   0:00.0   0:00.0       0   0:00.0      3:00.0  ended

      """,
  }

  expect run("curve -c programs --scene-list harbor events") == CommandResult {
    stdout: """
      program   scene           kind       from       to  viewings  seen%  replayed%  skipped%  left  in_ad  silent  █ replayed ░ seen once    × left
      harbor-1  Previously      recap    0:00.0   0:30.0         4  100.0        0.0       0.0     0      0       0  ░░░░░░░░░░░░░░░░░░░░░░░░
      harbor-1  Fog             story    0:30.0   1:30.0         4  100.0        0.0       0.0     0      0       0  ░░░░░░░░░░░░░░░░░░░░░░░░
      harbor-1  Titles          titles   1:30.0   2:00.0         4   75.0        0.0      25.0     0      0       0  ░░░░░░░░░░░░░░░░░░
      harbor-1  The pilot boat  story    2:00.0   5:30.0         4   57.1        0.0      25.0     1      1       0  ░░░░░░░░░░░░░░            ××××××××××
      harbor-1  The wreck       story    5:30.0   8:10.0         4   48.4       23.4      25.0     0      0       0  ██████░░░░░░
      harbor-1  Credits         credits  8:10.0  10:00.0         4   27.2        0.0      22.7     0      0       0  ░░░░░░░

      """,
  }
}

test "each command in README.md prints what's shown below it" with scenarios {
  examples = readme.utf8_lossy().split_text("\n    $ tmp/watched ").list()[1..]
  expect examples.size == 5
  for example in examples {
    (block, _) = example.cut_text("\n\n")
    (command, some(shown)) = block.cut('\n') else panic("a command has its output")
    here = command
      .replace("example/programs.csv", "programs")
      .replace("example/scenes.csv", "harbor")
      .replace("example/events.jsonl", "events")
    expect run(here)
      == CommandResult { stdout: shown.lines().map(line => line[4..] + "\n").join("") }
  }
}

test "a scene's name can't run as a formula" with scenarios {
  list = "program,from,name,kind\nnews,0,=1+1,story\n"
  outcome =
    run("curve --csv -c episodes --scene-list list", log("v news: play 0 @0"), [("list", list)])
  expect outcome.exit_code == 0 and outcome.stdout.contains("'=1+1")
}

// Stalls, loading and breaks.

test "coming back the next evening isn't reported as a stall" with scenarios {
  input = log("""
    ann ep: play 0 @0, buffer_start 300 @300, play 300 @86400, buffer_start 300 @86400
    ann ep: buffer_end 300 @86403, end 600 @86703
    """)
  expect run("viewings -c episodes --csv", input) == CommandResult {
    stdout: """
      viewing,program,started,length,covered,percent,finished,watched,ads,paused,starting,loading,stalled,stalls,scanning,unknown,stopped_at,ending
      ann,ep,2027-01-05T20:00:00.000Z,1800,600,33.3,no,600,0,0,3,0,0,0,0,86100,600,ended

      """,
  }
}

test "a buffer_start up to half a second before a seek is part of its loading" with scenarios {
  input = log("""
    max ep: play 0 @0, buffer_start 100 @100, seek 100 to 900 @100.005, buffer_end 900 @103
    max ep: end 910 @113
    ned ep: play 0 @0, buffer_start 100 @100, seek 100 to 900 @100.5, buffer_end 900 @103
    ned ep: end 910 @113
    oli ep: play 0 @0, buffer_start 100 @100, seek 100 to 900 @100.501, buffer_end 900 @103
    oli ep: end 910 @113
    """)
  expect run("viewings -c episodes --csv", input) == CommandResult {
    stdout: """
      viewing,program,started,length,covered,percent,finished,watched,ads,paused,starting,loading,stalled,stalls,scanning,unknown,stopped_at,ending
      max,ep,2027-01-05T20:00:00.000Z,1800,110,6.1,no,110,0,0,0,3,0,0,0,0,910,ended
      ned,ep,2027-01-05T20:00:00.000Z,1800,110,6.1,no,110,0,0,0,3,0,0,0,0,910,ended
      oli,ep,2027-01-05T20:00:00.000Z,1800,110,6.1,no,110,0,0,0,2.499,0.501,1,0,0,910,ended

      """,
  }
}

// Ads, pauses and endings.

test "time paused in an ad isn't advertising, but buffering in one is" with scenarios {
  input = log("""
    tom ep: play 0 @0, ad_start 300 soap 0 @300, pause 300 soap 10 @310, play 300 soap 10 @39910
    tom ep: ad_end 300 soap 30 @39930, end 400 @40030
    una ep: play 0 @0, ad_start 300 soap 0 @300, end 300 soap 10 @310, play 300 soap 10 @39910
    una ep: ad_end 300 soap 30 @39930, end 400 @40030
    val ep: play 0 @0, ad_start 300 soap 0 @300, buffer_start 300 soap 5 @305
    val ep: buffer_end 300 soap 5 @309, pause 300 soap 10 @314, play 300 soap 10 @334
    val ep: ad_end 300 soap 30 @354, end 400 @454
    """)
  expect run("viewings -c episodes --csv", input) == CommandResult {
    stdout: """
      viewing,program,started,length,covered,percent,finished,watched,ads,paused,starting,loading,stalled,stalls,scanning,unknown,stopped_at,ending
      tom,ep,2027-01-05T20:00:00.000Z,1800,400,22.2,no,400,30,39600,0,0,0,0,0,0,400,ended
      una,ep,2027-01-05T20:00:00.000Z,1800,400,22.2,no,400,30,39600,0,0,0,0,0,0,400,ended
      val,ep,2027-01-05T20:00:00.000Z,1800,400,22.2,no,400,34,20,0,0,0,0,0,0,400,ended

      """,
  }
}

test "buffering in an ad after a pause is paused, until an ad has played" with scenarios {
  input = log("""
    hal ep: play 0 @0, pause 300 @300, ad_start 300 cars 0 @300, buffer_start 300 cars 0 @300
    hal ep: buffer_end 300 cars 0 @302, ad_end 300 cars 10 @312
    ida ep: play 0 @0, pause 300 @300, ad_start 300 soap 0 @300, ad_end 300 soap 15 @315
    ida ep: ad_start 300 cars 0 @315, buffer_start 300 cars 0 @315, buffer_end 300 cars 0 @317
    ida ep: ad_end 300 cars 10 @327
    """)
  expect run("viewings --csv -c episodes", input) == CommandResult {
    stdout: """
      viewing,program,started,length,covered,percent,finished,watched,ads,paused,starting,loading,stalled,stalls,scanning,unknown,stopped_at,ending
      hal,ep,2027-01-05T20:00:00.000Z,1800,300,16.6,no,300,10,2,0,0,0,0,0,0,300,silent
      ida,ep,2027-01-05T20:00:00.000Z,1800,300,16.6,no,300,27,0,0,0,0,0,0,0,300,silent

      """,
  }
}

test "an ad doesn't set someone who has stopped watching" with scenarios {
  input = log("""
    ann ep: play 0 @0, end 10 @10, ad_start 10 soap 0 @10, ad_end 10 soap 15 @25, play 1795 @1900
    ann ep: end 1800 @1905
    bob ep: play 0 @0, pause 10 @10, ad_start 10 soap 0 @10, ad_end 10 soap 15 @25, play 1795 @1900
    bob ep: end 1800 @1905
    cho ep: play 0 @0, end 600 @600, ad_start 600 soap 0 @600, ad_end 600 soap 15 @615
    cho ep: heartbeat 600.1 @620
    dev ep: play 0 @0, end 600 @600, ad_start 600 soap 0 @600, ad_end 600 soap 15 @615
    dev ep: heartbeat 630 @645
    eve ep: play 0 @0, end 600 @600, ad_start 600 soap 0 @600, play 600 soap 0 @600
    eve ep: ad_end 600 soap 15 @615, play 660 @86400
    """)
  expect run("viewings -c episodes --csv", input) == CommandResult {
    stdout: """
      viewing,program,started,length,covered,percent,finished,watched,ads,paused,starting,loading,stalled,stalls,scanning,unknown,stopped_at,ending
      ann,ep,2027-01-05T20:00:00.000Z,1800,15,0.8,no,15,15,1875,0,0,0,0,0,0,1800,ended
      bob,ep,2027-01-05T20:00:00.000Z,1800,15,0.8,no,15,15,1875,0,0,0,0,0,0,1800,ended
      cho,ep,2027-01-05T20:00:00.000Z,1800,600,33.3,no,600,15,5,0,0,0,0,0,0,600.1,ended
      dev,ep,2027-01-05T20:00:00.000Z,1800,630,35.0,no,630,15,0,0,0,0,0,0,0,630,silent
      eve,ep,2027-01-05T20:00:00.000Z,1800,600,33.3,no,600,15,85785,0,0,0,0,0,0,660,silent

      """,
  }
}

test "someone who said goodbye before an ad didn't leave in it" with scenarios {
  input = log("""
    cho ep: play 0 @0, end 600 @600, ad_start 600 soap 0 @600, ad_end 600 soap 15 @615
    cho ep: heartbeat 600.1 @620
    fay ep: play 0 @0, end 600 @600, ad_start 600 soap 0 @601
    gus ep: play 0 @0, ad_start 900 soap 0 @900, end 900 soap 10 @910
    hal ep: play 0 @0, end 600 @600, play 600 @610, ad_start 1500 soap 0 @1510
    """)
  expect run("curve --scene 600 -c episodes --csv", input) == CommandResult {
    stdout: """
      program,from,to,viewings,seen%,replayed%,left,in_ad,silent
      ep,0,600,4,100.0,0.0,2,0,0
      ep,600,1200,4,37.5,0.0,1,1,0
      ep,1200,1800,4,12.5,0.0,1,1,1

      """,
  }
}

test "an ad that starts again after an ending is a closing one" with scenarios {
  input = log("""
    jon ep: play 0 @0, ad_start 900 soap 0 @900, end 900 soap 5 @905, ad_start 900 soap 0 @906
    kim ep: play 0 @0, ad_start 1500 soap 0 @1500, end 1500 soap 5 @1505
    kim ep: heartbeat 1500 soap 5 @1506
    """)
  expect run("curve --scene 600 --csv -c episodes", input) == CommandResult {
    stdout: """
      program,from,to,viewings,seen%,replayed%,left,in_ad,silent
      ep,0,600,2,100.0,0.0,0,0,0
      ep,600,1200,2,75.0,0.0,1,0,0
      ep,1200,1800,2,25.0,0.0,1,1,0

      """,
  }
}

// Heartbeats, and scanning that ends without a `play`.

test "positions in whole seconds lose no viewing time, and a frozen picture gains none"
    with scenarios {
  input = log("""
    pam ep: play 0 @0, heartbeat 0 @0.5, heartbeat 1 @1, heartbeat 1 @1.5, end 2 @2
    quin ep: play 0 speed 0.75 @0, heartbeat 0 @1, heartbeat 1 @2, heartbeat 2 @3, heartbeat 3 @4
    quin ep: heartbeat 3 @5, heartbeat 4 @6, heartbeat 5 @7, heartbeat 6 @8, heartbeat 6 @9
    quin ep: heartbeat 7 @10, heartbeat 8 @11, end 9 @12
    ray ep: play 0 @0, heartbeat 100 @100, heartbeat 100 @101, heartbeat 100 @102
    ray ep: heartbeat 100 @103, heartbeat 100 @104, heartbeat 100 @105, heartbeat 100 @106
    ray ep: heartbeat 100 @107, heartbeat 100 @108, heartbeat 100 @109, heartbeat 100 @110
    sue ep: play 0 @0, heartbeat 0 @0.5, heartbeat 1 @1, heartbeat 1 @1.5
    """)
  expect run("viewings -c episodes --csv", input) == CommandResult {
    stdout: """
      viewing,program,started,length,covered,percent,finished,watched,ads,paused,starting,loading,stalled,stalls,scanning,unknown,stopped_at,ending
      pam,ep,2027-01-05T20:00:00.000Z,1800,2,0.1,no,2,0,0,0,0,0,0,0,0,2,ended
      quin,ep,2027-01-05T20:00:00.000Z,1800,9,0.5,no,12,0,0,0,0,0,0,0,0,9,ended
      ray,ep,2027-01-05T20:00:00.000Z,1800,100,5.5,no,100,0,0,0,0,0,0,0,10,100,silent
      sue,ep,2027-01-05T20:00:00.000Z,1800,1,0.0,no,1,0,0,0,0,0,0,0,0.5,1,silent

      """,
  }
}

test "watching is noticed after the play that ends scanning is lost" with scenarios {
  input = log("""
    ida ep: play 0 @0, speed 100 speed 8 @100, heartbeat 150 @115, heartbeat 160 @125
    ida ep: heartbeat 1790 @1755, end 1800 @1765
    jon ep: play 0 @0, speed 100 speed -8 @100, heartbeat 70 @115, heartbeat 80 @125
    jon ep: buffer_start 100 @145, buffer_end 100 @165, end 200 @265
    """)
  expect run("viewings -c episodes --csv", input) == CommandResult {
    stdout: """
      viewing,program,started,length,covered,percent,finished,watched,ads,paused,starting,loading,stalled,stalls,scanning,unknown,stopped_at,ending
      ida,ep,2027-01-05T20:00:00.000Z,1800,1750,97.2,yes,1750,0,0,0,0,0,0,15,0,1800,ended
      jon,ep,2027-01-05T20:00:00.000Z,1800,200,11.1,no,230,0,0,0,0,20,1,15,0,200,ended

      """,
  }
}

test "it takes 5 seconds at normal speed, which small steps of a fast-forward never are"
    with scenarios {
  input = log("""
    kim ep: play 0 @0, speed 100 speed 8 @100, heartbeat 108 @101, heartbeat 116 @102
    kim ep: heartbeat 117 @103, heartbeat 118 @104, heartbeat 119 @105, heartbeat 120 @106
    kim ep: heartbeat 121 @107, heartbeat 122 @108, heartbeat 123 @109, end 133 @119
    lee ep: play 0 @0, speed 100 speed 8 @100, heartbeat 102 @100.25, heartbeat 104 @100.5
    lee ep: heartbeat 106 @100.75, heartbeat 108 @101, heartbeat 110 @101.25, heartbeat 112 @101.5
    lee ep: heartbeat 114 @101.75, heartbeat 116 @102, end 1800 @312.5
    """)
  expect run("timeline -c episodes --csv", input) == CommandResult {
    stdout: """
      viewing,program,start,lasted,activity,ad,from,to,speed
      kim,ep,2027-01-05T20:00:00.000Z,100,playing,,0,100,1
      kim,ep,2027-01-05T20:01:40.000Z,6,scanning,,100,120,
      kim,ep,2027-01-05T20:01:46.000Z,13,playing,,120,133,1
      lee,ep,2027-01-05T20:00:00.000Z,100,playing,,0,100,1
      lee,ep,2027-01-05T20:01:40.000Z,212.5,scanning,,100,1800,

      """,
  }
}

test "a break of over 2 seconds doesn't count toward those 5 seconds" with scenarios {
  input = log("""
    fay ep: play 0 @0, speed 100 speed 8 @100, end 180 @110, heartbeat 183 @113, heartbeat 186 @116
    fay ep: heartbeat 189 @119
    gus ep: play 0 @0, speed 100 speed 8 @100, end 180 @110, heartbeat 182 @112, heartbeat 185 @115
    gus ep: heartbeat 188 @118
    """)
  expect run("timeline --csv -c episodes", input) == CommandResult {
    stdout: """
      viewing,program,start,lasted,activity,ad,from,to,speed
      fay,ep,2027-01-05T20:00:00.000Z,100,playing,,0,100,1
      fay,ep,2027-01-05T20:01:40.000Z,10,scanning,,100,180,
      fay,ep,2027-01-05T20:01:50.000Z,3,unknown,,180,183,
      fay,ep,2027-01-05T20:01:53.000Z,3,scanning,,183,186,
      fay,ep,2027-01-05T20:01:56.000Z,3,playing,,186,189,1
      gus,ep,2027-01-05T20:00:00.000Z,100,playing,,0,100,1
      gus,ep,2027-01-05T20:01:40.000Z,10,scanning,,100,180,
      gus,ep,2027-01-05T20:01:50.000Z,2,unknown,,180,182,
      gus,ep,2027-01-05T20:01:52.000Z,6,playing,,182,188,1

      """,
  }
}

// Scene lists.

test "every command checks the whole scene list, whatever it selects" with scenarios {
  command = each("viewings", "timeline --program ep", "curve --viewing v")
  input = log("v ep: play 0 @0, end 9 @9")
  late = episode_scenes + "news,5,Headlines,story\n"
  expect run("{command} -c episodes --scene-list list", input, [("list", late)])
    == refused("list: news has no scene from 0")

  no_story = episode_scenes + "news,0,,titles\nnews,20,,credits\n"
  expect run("{command} -c episodes --scene-list list", input, [("list", no_story)])
    == refused("list: news has no story scene")
  expect run("{command} -c episodes --scene-list absent", input)
    == refused("absent: no such file or folder")
}

test "a scene list doesn't change the timeline" with scenarios {
  list = episode_scenes + "news,0,Titles,titles\nnews,5,Headlines,story\n"
  input = log("v news: play 0 @0, end 9 @9")
  expect run("timeline --csv -c episodes --scene-list list", input, [("list", list)])
    == CommandResult { stdout: nine_seconds }
}

// Skips the recap and the titles, watches all of the story and stops at the credits.
fn just_the_story() -> Text {
  log("ann ep: play 0 @0, seek 0 to 45 @0, seek 180 to 225 @135, end 1690 @1600")
}

test "finishing is 95% of the story, whatever percent is" with scenarios {
  input = just_the_story() + log("""
    bob ep: play 0 @0, seek 500 to 585 @500, end 1800 @1715
    cho ep: play 45 @0, seek 180 to 225 @135, end 1610 @1520
    dev ep: play 45 @0, seek 180 to 225 @135, end 1609.999 @1519.999
    eve ep: play 0 @0, seek 45 to 1690 @45, end 1800 @155
    fay news: play 0 @0, end 95 @95
    """)
  expect run("viewings --csv -c episodes --scene-list scenes", input) == CommandResult {
    stdout: """
      viewing,program,started,length,covered,percent,story%,finished,watched,ads,paused,starting,loading,stalled,stalls,scanning,unknown,stopped_at,ending
      ann,ep,2027-01-05T20:00:00.000Z,1800,1600,88.8,100.0,yes,1600,0,0,0,0,0,0,0,0,1690,ended
      bob,ep,2027-01-05T20:00:00.000Z,1800,1715,95.2,94.6,no,1715,0,0,0,0,0,0,0,0,1800,ended
      cho,ep,2027-01-05T20:00:00.000Z,1800,1520,84.4,95.0,yes,1520,0,0,0,0,0,0,0,0,1610,ended
      dev,ep,2027-01-05T20:00:00.000Z,1800,1519.999,84.4,94.9,no,1519.999,0,0,0,0,0,0,0,0,1609.999,ended
      eve,ep,2027-01-05T20:00:00.000Z,1800,155,8.6,0.0,no,155,0,0,0,0,0,0,0,0,1800,ended
      fay,news,2027-01-05T20:00:00.000Z,100,95,95.0,95.0,yes,95,0,0,0,0,0,0,0,0,95,ended

      """,
  }

  expect run("viewings --viewing ann -c episodes --scene-list scenes", input) == CommandResult {
    stdout: """
      viewing  program  percent  story%  finished  watched     ads  loading  stalled  stalls  unknown  stopped_at  ending
      ann      ep          88.8   100.0  yes       26:40.0  0:00.0   0:00.0   0:00.0       0   0:00.0     28:10.0  ended

      """,
  }
}

test "with only headings in the list, every program is all story" with scenarios {
  input = just_the_story()
  list = "program,from,name,kind\n"
  expect run("viewings --csv -c episodes --scene-list list", input, [("list", list)])
    == CommandResult {
      stdout: """
        viewing,program,started,length,covered,percent,story%,finished,watched,ads,paused,starting,loading,stalled,stalls,scanning,unknown,stopped_at,ending
        ann,ep,2027-01-05T20:00:00.000Z,1800,1600,88.8,88.8,no,1600,0,0,0,0,0,0,0,0,1690,ended

        """,
    }
}

test "curve has a row for each listed scene, and people leave in one of any kind" with scenarios {
  input = just_the_story() + log("""
    gus ep: play 0 @0, seek 1690 to 1000 @1690, end 1800 @2490
    hal ep: play 0 @0, end 180 @180
    ida ep: play 0 @0, ad_start 200 soap 0 @200, heartbeat 200 soap 10 @210
    """)
  expect run("curve --csv -c episodes --scene-list scenes", input) == CommandResult {
    stdout: """
      program,scene,kind,from,to,viewings,seen%,replayed%,skipped%,left,in_ad,silent
      ep,Previously,recap,0,45,4,75.0,0.0,25.0,0,0,0
      ep,Cold open,story,45,180,4,100.0,0.0,0.0,1,0,0
      ep,Titles,titles,180,225,4,36.1,0.0,25.0,1,1,1
      ep,"The storm, at sea",story,225,1000,4,50.0,0.0,0.0,0,0,0
      ep,Rescue,story,1000,1690,4,50.0,25.0,0.0,0,0,0
      ep,Credits,credits,1690,1800,4,25.0,0.0,0.0,0,0,0

      """,
  }
}

test "story may follow the credits, and --scene only slices programs with no rows" with scenarios {
  list = """
    kind,name,from,program,note
    story,Harbor,1700.5,ep,after the credits
    credits,Credits,1600,ep,
    story,Harbor,0,ep,
    """
  input = log("""
    sue ep: play 0 @0, end 1600 @1600
    tom ep: play 100 @0, end 1650 @1550
    uma ep: play 100 @0, seek 1600 to 1700.5 @1500, end 1800 @1599.5
    vic news: play 0 @0, seek 10 to 60 @10, end 90 @40
    """)
  expect run("curve --scene 40 --csv -c episodes --scene-list list", input, [("list", list)])
    == CommandResult {
      stdout: """
        program,scene,kind,from,to,viewings,seen%,replayed%,skipped%,left,in_ad,silent
        ep,Harbor,story,0,1600,3,95.8,0.0,0.0,1,0,0
        ep,Credits,credits,1600,1700.5,3,16.5,0.0,33.3,1,0,0
        ep,Harbor,story,1700.5,1800,3,33.3,0.0,0.0,0,0,0
        news,,story,0,40,1,25.0,0.0,75.0,0,0,0
        news,,story,40,80,1,50.0,0.0,50.0,0,0,0
        news,,story,80,100,1,50.0,0.0,0.0,1,0,0

        """,
    }
}

test "staying to the end of the story isn't leaving" with scenarios {
  input = log("""
    jon ep: play 1000 @0, end 1688 @688
    kim ep: play 1000 @0, end 1687.999 @687.999
    lee ep: play 1000 @0, end 1745 @745
    max ep: play 1690 @0
    ned ep: play 1689.999 @0
    """)
  expect run("curve --csv -c episodes --scene-list scenes", input) == CommandResult {
    stdout: """
      program,scene,kind,from,to,viewings,seen%,replayed%,skipped%,left,in_ad,silent
      ep,Previously,recap,0,45,5,0.0,0.0,0.0,0,0,0
      ep,Cold open,story,45,180,5,0.0,0.0,0.0,0,0,0
      ep,Titles,titles,180,225,5,0.0,0.0,0.0,0,0,0
      ep,"The storm, at sea",story,225,1000,5,0.0,0.0,0.0,0,0,0
      ep,Rescue,story,1000,1690,5,59.8,0.0,0.0,2,0,1
      ep,Credits,credits,1690,1800,5,10.0,0.0,0.0,0,0,0

      """,
  }
}

test "seeking, scanning and unexplained moves skip what's never shown" with scenarios {
  input = log("""
    oda ep: play 0 @0, seek 180 to 225 @180, seek 225 to 180 @180, end 225 @225
    pam ep: play 225 @0, seek 1000 to 1800 @775, end 1800 @775
    quy ep: play 0 @0, speed 45 speed 16 @45, play 225 @55, end 1000 @830
    ray ep: play 0 @0, heartbeat 180 @180, heartbeat 225 @181, end 1000 @956
    """)
  expect run("curve --csv -c episodes --scene-list scenes", input) == CommandResult {
    stdout: """
      program,scene,kind,from,to,viewings,seen%,replayed%,skipped%,left,in_ad,silent
      ep,Previously,recap,0,45,4,75.0,0.0,0.0,0,0,0
      ep,Cold open,story,45,180,4,50.0,0.0,25.0,0,0,0
      ep,Titles,titles,180,225,4,25.0,0.0,50.0,1,0,0
      ep,"The storm, at sea",story,225,1000,4,75.0,0.0,0.0,3,0,0
      ep,Rescue,story,1000,1690,4,0.0,0.0,25.0,0,0,0
      ep,Credits,credits,1690,1800,4,0.0,0.0,25.0,0,0,0

      """,
  }
}

// Versions.

test "every command checks all of the versions, whatever it selects" with scenarios {
  command = each("viewings", "timeline --program news", "curve --viewing v")
  input = log("v news: play 0 @0, end 9 @9")
  expect run("{command} -c bad", input, [("bad", version_catalog + "signed,ep-sub,1800\n")])
    == refused("bad: signed is a version of ep-sub, which is itself a version")
  expect run("{command} -c bad", input, [("bad", version_catalog + "signed,film,1800\n")])
    == refused("bad: signed is a version of film, which isn't in the catalog")

  list = storm_scenes + "ep-sub,0,All of it,story\n"
  expect run("{command} -c versions --scene-list list", input, [("list", list)])
    == refused("list: ep-sub is a version of ep, so it can't have scenes")
}

// Two people who change to subtitles partway, and one of them also watches the news.
fn changing_version() -> Text {
  log("""
    ann ep: play 0 @0, end 900 @900
    ann ep-sub: play 900 @905, end 1800 @1805
    bob ep: play 0 @0, end 600 @600
    bob ep-sub: play 300 @610, end 900 @1210
    ann news: play 0 @0, end 95 @95
    """)
}

test "lines with one id make one viewing, whichever versions they name" with scenarios {
  input = changing_version() + log("cho ep-sub: play 0 @0, end 450 @450")
  expect run("viewings -c versions --csv", input) == CommandResult {
    stdout: """
      viewing,program,started,length,covered,percent,finished,watched,ads,paused,starting,loading,stalled,stalls,scanning,unknown,stopped_at,ending
      ann,ep,2027-01-05T20:00:00.000Z,1800,1800,100.0,yes,1800,0,5,0,0,0,0,0,0,1800,ended
      ann,news,2027-01-05T20:00:00.000Z,100,95,95.0,yes,95,0,0,0,0,0,0,0,0,95,ended
      bob,ep,2027-01-05T20:00:00.000Z,1800,900,50.0,no,1200,0,10,0,0,0,0,0,0,900,ended
      cho,ep,2027-01-05T20:00:00.000Z,1800,450,25.0,no,450,0,0,0,0,0,0,0,0,450,ended

      """,
  }
}

test "changing version isn't an event, and a copy may name another version" with scenarios {
  input = log("""
    dev ep: play 0 @0, speed 30 speed 2 @30, seek 90 to 200 @60
    dev ep-sub: seek 90 to 200 @60, buffer_start 200 @60, buffer_end 200 @63, heartbeat 260 @93
    ann news: play 0 @0, end 95 @95
    """)
  expect run("timeline --program ep -c versions --csv", input) == CommandResult {
    stdout: """
      viewing,program,start,lasted,activity,ad,from,to,speed
      dev,ep,2027-01-05T20:00:00.000Z,30,playing,,0,30,1
      dev,ep,2027-01-05T20:00:30.000Z,30,playing,,30,90,2
      dev,ep,2027-01-05T20:01:00.000Z,3,loading,,200,200,
      dev,ep,2027-01-05T20:01:03.000Z,30,playing,,200,260,2

      """,
  }
}

test "--program selects the whole program by any of its names" with scenarios {
  name = each("ep", "ep-sub", "ep-long")
  input = changing_version() + log("""
    eve ep-sd: play 0 @0, seek 0 to 60 @0, end 1700 @1640
    fay ep: play 0 @0, end 1350 @1350
    """)
  expect run("curve --program {name} --scene-list storm -c versions --csv", input)
    == CommandResult {
      stdout: """
        program,scene,kind,from,to,viewings,seen%,replayed%,skipped%,left,in_ad,silent
        ep,Titles,titles,0,60,4,75.0,0.0,25.0,0,0,0
        ep,The storm,story,60,1000,4,97.3,7.9,0.0,1,0,0
        ep,Rescue,story,1000,1700,4,62.5,0.0,0.0,1,0,0
        ep,Credits,credits,1700,1800,4,25.0,0.0,0.0,0,0,0

        """,
    }
}

test "a shorter version's lines stop at its own end" with scenarios {
  input = log("""
    gus ep-sd: play 0 @0, end 1792 @1790
    hal ep-sd: play 0 @0, seek 100 to 5000 @100
    ida ep-sd: play 0 @0, heartbeat 1700 @1700, end 1792.001 @1792
    """)
  expect run("viewings -c versions --csv", input) == CommandResult {
    exit_code: 1,
    stdout: """
      viewing,program,started,length,covered,percent,finished,watched,ads,paused,starting,loading,stalled,stalls,scanning,unknown,stopped_at,ending
      gus,ep,2027-01-05T20:00:00.000Z,1800,1790,99.4,yes,1790,0,0,0,0,0,0,0,0,1790,ended
      hal,ep,2027-01-05T20:00:00.000Z,1800,100,5.5,no,100,0,0,0,0,0,0,0,0,1790,silent
      ida,ep,2027-01-05T20:00:00.000Z,1800,1700,94.4,no,1700,0,0,0,0,0,0,0,0,1700,silent

      """,
    stderr: """
      watched: standard input: line 7: position is outside the program
      watched: bad lines left out of the report: 1

      """,
  }
}

test "a longer version plays on past the program's end, which adds no coverage" with scenarios {
  input = log("""
    jon ep-long: play 0 @0, heartbeat 1902 @1900
    kim ep-long: play 100 @0, end 1900 @1800
    lee ep-long: play 0 @0, seek 100 to 5000 @100
    """)
  expect run("viewings -c versions --csv", input) == CommandResult {
    stdout: """
      viewing,program,started,length,covered,percent,finished,watched,ads,paused,starting,loading,stalled,stalls,scanning,unknown,stopped_at,ending
      jon,ep,2027-01-05T20:00:00.000Z,1800,1800,100.0,yes,1900,0,0,0,0,0,0,0,0,1900,silent
      kim,ep,2027-01-05T20:00:00.000Z,1800,1700,94.4,no,1800,0,0,0,0,0,0,0,0,1900,ended
      lee,ep,2027-01-05T20:00:00.000Z,1800,100,5.5,no,100,0,0,0,0,0,0,0,0,1900,silent

      """,
  }

  expect run("timeline --viewing jon -c versions --csv", input) == CommandResult {
    stdout: """
      viewing,program,start,lasted,activity,ad,from,to,speed
      jon,ep,2027-01-05T20:00:00.000Z,1900,playing,,0,1900,1

      """,
  }

  expect run("curve --scene-list storm -c versions --csv", input) == CommandResult {
    stdout: """
      program,scene,kind,from,to,viewings,seen%,replayed%,skipped%,left,in_ad,silent
      ep,Titles,titles,0,60,3,66.6,0.0,0.0,0,0,0
      ep,The storm,story,60,1000,3,66.6,0.0,31.9,1,0,1
      ep,Rescue,story,1000,1700,3,66.6,0.0,33.3,0,0,0
      ep,Credits,credits,1700,1800,3,66.6,0.0,33.3,0,0,0

      """,
  }
}

type Version = Int where 0 <= it < 3

// Sends each of the example's lines under the version that's picked for it, and then again as a
// copy under the next.
fn example_under(picks: [Version]) -> Text {
  names = ["harbor-1", "harbor-1-sub", "harbor-1-sd"]
  var log = ""
  for index, text in example_events.utf8_lossy().lines() {
    pick = picks[index % picks.size]
    for name in [names[pick], names[(pick + 1) % 3]] {
      log.add(text.replace("harbor-1", name) + "\n")
    }
  }

  log
}

test "versions as long as their program change no report" (first: Version, picks: List<Version>)
    with scenarios {
  equal = "program,length,version_of\nharbor-1-sd,600,harbor-1\nharbor-1,600,\nharbor-1-sub,600,harbor-1\n"
  mixed = example_under([first] + picks)
  for command in ["viewings --csv", "timeline", "curve", "curve --scene-list harbor"] {
    expect run("{command} -c equal mixed", files: [("equal", equal), ("mixed", mixed)])
      == run("{command} -c programs events")
  }
}

test "nor does a version_of column that's empty" with scenarios {
  command = each("viewings --csv", "timeline", "curve", "curve --scene-list harbor")
  empty = "program,length,version_of\nharbor-1,600,\n"
  expect run("{command} -c empty events", files: [("empty", empty)])
    == run("{command} -c programs events")
}
