# What Was Really Watched

`watched` is a command for the analysts of a television portal. It reads the events that the portal's
players report, and works out which stretches of a program were really shown, through skips, rewinds,
speed changes, stalls, advertisements and power cuts. It tells you how much of a program each viewing
covered, where its time went, and which scenes people replay or leave during.

Before you rely on a figure, read about the [limits](#other-limits) and
[what's proved](#whats-proved-and-whats-tested).

## Try it
Build the program, from the top of this project:

    stet build -o tmp/watched

The folder example/ has a catalog with one program of 10 minutes, and a log of four viewings of it.
The command `viewings` lists them:

    $ tmp/watched viewings -c example/programs.csv example/events.jsonl
    viewing  program   percent  finished  watched     ads  loading  stalled  stalls  unknown  stopped_at  ending
    ann      harbor-1    100.0  yes       11:00.0  0:30.0   0:03.0   0:08.0       1   0:00.0     10:00.0  ended
    bob      harbor-1     16.6  no         1:40.0  0:00.0   0:04.0   0:00.0       0   0:00.0     10:00.0  ended
    cho      harbor-1     80.0  no         5:15.0  0:30.0   0:00.0   0:00.0       0   0:00.0      8:00.0  silent
    dev      harbor-1     30.0  no         3:00.0  0:12.0   0:00.0   0:00.0       0   0:00.0      3:00.0  ended

Ann saw all of it, and one minute twice. Bob reached the end by skipping, so he didn't finish. Cho's set
went silent at 8:00, and Dev left during an ad. The command `timeline` shows what Ann had on screen:

    $ tmp/watched timeline -c example/programs.csv --viewing ann example/events.jsonl
    viewing  program   start                     lasted  activity  ad      from       to  speed
    ann      harbor-1  2027-01-05T20:00:00.000Z  0:02.0  starting        0:00.0   0:00.0
    ann      harbor-1  2027-01-05T20:00:02.000Z  3:00.0  playing         0:00.0   3:00.0      1
    ann      harbor-1  2027-01-05T20:03:02.000Z  0:30.0  playing   soap  0:00.0   0:30.0      1
    ann      harbor-1  2027-01-05T20:03:32.000Z  4:00.0  playing         3:00.0   7:00.0      1
    ann      harbor-1  2027-01-05T20:07:32.000Z  0:03.0  loading         6:00.0   6:00.0
    ann      harbor-1  2027-01-05T20:07:35.000Z  1:40.0  playing         6:00.0   7:40.0      1
    ann      harbor-1  2027-01-05T20:09:15.000Z  0:08.0  stalled         7:40.0   7:40.0
    ann      harbor-1  2027-01-05T20:09:23.000Z  2:20.0  playing         7:40.0  10:00.0      1

The command `curve` adds all four up, a minute at a time:

    $ tmp/watched curve -c example/programs.csv example/events.jsonl
    program     from       to  viewings  seen%  replayed%  left  in_ad  silent  █ replayed ░ seen once    × left
    harbor-1  0:00.0   1:00.0         4  100.0        0.0     0      0       0  ░░░░░░░░░░░░░░░░░░░░░░░░
    harbor-1  1:00.0   2:00.0         4   87.5        0.0     0      0       0  ░░░░░░░░░░░░░░░░░░░░░
    harbor-1  2:00.0   3:00.0         4   75.0        0.0     1      1       0  ░░░░░░░░░░░░░░░░░░        ××××××××××
    harbor-1  3:00.0   4:00.0         4   50.0        0.0     0      0       0  ░░░░░░░░░░░░
    harbor-1  4:00.0   5:00.0         4   50.0        0.0     0      0       0  ░░░░░░░░░░░░
    harbor-1  5:00.0   6:00.0         4   50.0       12.5     0      0       0  ███░░░░░░░░░
    harbor-1  6:00.0   7:00.0         4   50.0       50.0     0      0       0  ████████████
    harbor-1  7:00.0   8:00.0         4   50.0        0.0     1      0       1  ░░░░░░░░░░░░              ××××××××××
    harbor-1  8:00.0   9:00.0         4   25.0        0.0     0      0       0  ░░░░░░
    harbor-1  9:00.0  10:00.0         4   29.1        0.0     0      0       0  ░░░░░░░

## Options and exit codes
Each command takes any number of logs, or reads standard input. `--program ID` and `--viewing ID`
narrow the report, `--scene-list FILE` gives programs their [real scenes](#scene-lists), and `--csv`
prints exact times in seconds. **If you repeat an option, only the last one counts,** and there's no
warning, so `--viewing ann --viewing bob` reports on Bob alone.

A bad line is named on standard error and left out, and the report is still printed, with exit code 1.
Code 2 means that there's no report because of a wrong option or an unusable file, and 3 that the report
couldn't be written.

## Input
The catalog (`-c`) is CSV with the columns `program` and `length`, in seconds, and perhaps
[`version_of`](#versions). A log has one JSON object on each line. Other columns and fields are ignored.

Lines can come in any order, except that **a viewing's events in the same millisecond have to be in the
order that they happened.** Finer times don't order them. A log that's newest first can give wrong
figures, so reverse it. Copies of an event count once, even if they differ in a field that's ignored.
Players don't number their events, so a real repeat at one time and position is dropped as a copy too.
For example, `buffer_start`, `buffer_end`, `buffer_start` at one instant turns the stall that follows into
`unknown`, and `pause`, `play`, `pause` does the same to a pause.

    {"viewing":"ann","program":"harbor-1","time":"2027-01-05T20:07:32Z","event":"seek","position":420,"to":360}

| Field | Meaning |
|-|-|
| `viewing`, `program` | Together, they name the viewing. A version stands for its program. |
| `time` | Clock time, in RFC 3339. |
| `event` | `play`, `pause`, `seek`, `speed`, `buffer_start`, `buffer_end`, `ad_start`, `ad_end`, `heartbeat` or `end`. |
| `position` | Seconds into the program, even during an ad. For a seek, it's where the seek began. |
| `to` | Where a seek went. Before the start or past the end, however far, means that start or end. |
| `speed` | The speed from now on, such as 1.5. A `speed` event needs it, and any other may repeat it. |
| `ad`, `ad_position` | The ad on screen and the seconds into it, on each event from `ad_start` to `ad_end`. |

## The reports
This section describes the reports without a scene list.

**`viewings`** has a row for each viewing. `percent` is its coverage, and 95 makes it `finished`.
`watched` is clock time spent playing the program, replays included. `loading` is buffering after a
skip, and `stalled` is buffering in the middle of playback. `unknown` is time that the events don't
explain. `ads` includes buffering in an ad, but time paused in one goes under `paused`, which is one of
the CSV's six more columns. `ending` is `silent` if the player never said goodbye, or went back to the
program after it did. A closing ad doesn't count as going back: after an `end`, or a `pause` that names
no ad, the program stays paused through any ads.

**`timeline`** maps clock time onto position, with a row for each stretch of playing or waiting. If a
row names an `ad`, its `from` and `to` are on that ad's own timeline.

**`curve`** cuts each program into scenes of `--scene` seconds, 60 by default. `seen%` is the share of
viewings that were shown the scene's average moment, and `replayed%` the share that were shown it
more than once. `left` counts those who left during it, and of those, `in_ad` had an ad on screen and
`silent` sent no ending. An ad that begins after an ending that still stands isn't counted in `in_ad`.

Someone who finished didn't leave. Nor did someone whose last stretch came within 2 seconds of the end
of the story, or went beyond it, or who was shown nothing and stopped there or beyond. Everyone else
leaves in a scene. The story ends with the program, unless a scene list ends it at the last story scene.

## Versions
An episode may be carried under several ids, such as plain, subtitled and low definition. The catalog's
optional column `version_of` makes them one program:

    program,length,version_of
    ep,1800,
    ep-sub,1800,ep
    ep-sd,1790,ep

A row where it's empty is a program, and so is every row if there's no such column. A row that names a
program there is a **version** of it. Rows come in any order. A position means the same moment in every
version, but each row has its own `length`.

A line is read against the row that it names. That row's length decides whether its `position` is bad,
and is the end for a `position` up to 2 seconds past it, and for any seek past it. From there on, the
event belongs to the program. Lines with one `viewing` id make one viewing, whichever versions they
name. Changing version isn't an event, and events that differ only in their version are copies.

All three reports give the program's name, and use its length and its scenes. `--program` takes a
program or any of its versions, and selects the whole program.

**What a longer version shows past the program's end isn't coverage,** and is in no scene. It's still in
the timeline and in `watched`, and `stopped_at` can be there. The end of a shorter version isn't the
program's end, so someone who stops there unfinished can count as leaving. To have all of a longer
version counted, give the program that version's length.

There's no report, whatever is selected, if a `version_of` names something that isn't in the catalog or
is itself a version, or if a scene list has a row for a version.

## Scene lists
`--scene-list FILE` is CSV with the columns `program`, `from`, `name` and `kind`, as in
example/scenes.csv:

    program,from,name,kind
    harbor-1,0,Previously,recap
    harbor-1,30,Fog,story
    harbor-1,90,Titles,titles
    harbor-1,120,The pilot boat,story
    harbor-1,330,The wreck,story
    harbor-1,490,Credits,credits

Columns and rows come in any order, and other columns are ignored. `from` is in seconds, and a scene
runs up to its program's next scene, or to the end. Names may repeat or be empty. `kind` is `story`,
`recap`, `titles` or `credits`. A program's **story** is all its `story` scenes, and a program with no
rows is all story.

Every command checks the whole list, whatever it selects, and gives no report if it's unusable. A
listed program has to be in the catalog, can't be a version, and needs a scene from 0 and a `story`
scene. Each of its scenes has to begin before its end, on a millisecond of its own.

**`viewings`** gains `story%`, the share of the story that was shown, and it's 95 of that which makes a
viewing `finished`, whatever `percent` is.

    $ tmp/watched viewings -c example/programs.csv --scene-list example/scenes.csv example/events.jsonl
    viewing  program   percent  story%  finished  watched     ads  loading  stalled  stalls  unknown  stopped_at  ending
    ann      harbor-1    100.0   100.0  yes       11:00.0  0:30.0   0:03.0   0:08.0       1   0:00.0     10:00.0  ended
    bob      harbor-1     16.6    13.9  no         1:40.0  0:00.0   0:04.0   0:00.0       0   0:00.0     10:00.0  ended
    cho      harbor-1     80.0    97.6  yes        5:15.0  0:30.0   0:00.0   0:00.0       0   0:00.0      8:00.0  silent
    dev      harbor-1     30.0    27.9  no         3:00.0  0:12.0   0:00.0   0:00.0       0   0:00.0      3:00.0  ended

**`curve`** has a row for each listed scene, and people can leave in a scene of any kind. `--scene` only
slices programs with no rows.

    $ tmp/watched curve -c example/programs.csv --scene-list example/scenes.csv example/events.jsonl
    program   scene           kind       from       to  viewings  seen%  replayed%  skipped%  left  in_ad  silent  █ replayed ░ seen once    × left
    harbor-1  Previously      recap    0:00.0   0:30.0         4  100.0        0.0       0.0     0      0       0  ░░░░░░░░░░░░░░░░░░░░░░░░
    harbor-1  Fog             story    0:30.0   1:30.0         4  100.0        0.0       0.0     0      0       0  ░░░░░░░░░░░░░░░░░░░░░░░░
    harbor-1  Titles          titles   1:30.0   2:00.0         4   75.0        0.0      25.0     0      0       0  ░░░░░░░░░░░░░░░░░░
    harbor-1  The pilot boat  story    2:00.0   5:30.0         4   57.1        0.0      25.0     1      1       0  ░░░░░░░░░░░░░░            ××××××××××
    harbor-1  The wreck       story    5:30.0   8:10.0         4   48.4       23.4      25.0     0      0       0  ██████░░░░░░
    harbor-1  Credits         credits  8:10.0  10:00.0         4   27.2        0.0      22.7     0      0       0  ░░░░░░░

`skipped%` is the share of viewings that skipped the scene's average moment: their playhead went
forward over it, and they were never shown it, before or afterward. Seeking, scanning and unexplained
moves all count. Joining late doesn't skip the start, and leaving doesn't skip the rest. The limit is
that **watching that lost events hide can pass for skipping.**

**`timeline`** is the same with a list as without.

## Breaks
People switch off or lose power, and come back. The events can't show when a set was off, so the time
between two events in a row is a **break** if either of these is true:
- More than 10 minutes of it is spent playing neither the program nor an ad. Exactly 10 isn't a break.
- The first of the two is an `end`, and nothing plays between them, however close they are.

A heartbeat that's [ignored](#lost-events) isn't one of those two events.

Time in a break that's playing or `paused` stays so. The rest is `unknown`, inside an ad too, so a
break is never a stall, loading, starting or scanning.

But if the playhead comes back more than 60 seconds further on, the time that would have been playing
is `unknown` too, and nothing in it was shown, whichever event ends the break. Exactly 60 seconds is
believed. This is a guess, and its limit is that **a player without heartbeats can lose what it really
played before a power cut.**

After a break the player starts afresh, wherever its playhead comes back. Until half a second has
played, buffering is `starting`, or `loading` if there has been a skip since the break. A seek counts
even when it's the event that ends the break. The player's speed and a pause carry over, but buffering
doesn't: that takes a new `buffer_start`, which may be the event that ends the break.

A long stall with heartbeats at most 10 minutes apart is still one stall. The rule's limit is that a
real stall that's silent for longer comes out as `unknown`, and so does the rest of it.

## Lost events
If a playing player goes quiet, and then reports a position that it had time to play to, it's
believed, however far that is, unless the silence is a break. So a skip whose event was lost in a long
silence can pass for watching. So can one whose line was left out as bad.

If a `play` or a `buffer_end` is lost, playing is noticed once the playhead keeps up with the clock
again. With heartbeats far apart, the time up to the next one can come out as `unknown`. If the events
between two stalls are lost, up to 10 seconds of playing can pass for part of one long stall.

Every move that the events don't explain is a skip. So if a `buffer_end` is lost and no heartbeat comes
before the next stall, that stall can be `loading`.

If the `play` that ends a fast-forward or a rewind is lost, scanning ends once the playhead has gone
5 seconds forward at normal speed, over a row of heartbeats that give no `speed`. Only the step that
reaches 5 seconds is playing, and the earlier ones stay `scanning`. This is a guess, and has limits:
- Up to 5 seconds of watching are lost, and so is the step in which the scanning really stopped. With
  rough positions or times, the count can start again, which loses up to 5 seconds more.
- It's never noticed without such heartbeats, or if they go on repeating the scanning speed.
- Normal speed has the usual allowance of 2% and 2 seconds, so with frequent heartbeats anything from
  about 0.7x to 1.7x can pass for it. So can **scanning to and fro between two heartbeats, if it happens
  to keep time with the clock.** Any more scanning is then taken for unexplained moves.

**A lost change of speed can leave the rest of a viewing `unknown`,** since no other speed is guessed.
Repeating `speed` on heartbeats prevents that.

If a `seek` is the very next event after a `buffer_start`, at most half a second later, time between them
that would be stalled is `loading`. This is a guess too. **A real stall that the viewer skips out of
within half a second isn't counted,** and a skip still gets a stall if its `seek` comes later than that,
or after another event, even a heartbeat.

Positions may be in whole seconds. While the player is playing, a heartbeat with no new position, speed
or ad is ignored for 2 seconds after the last event that wasn't, unless it's the viewing's last. Below
half speed a position can stand for longer than that, and then some of the playing is `unknown`.

A player's `position` has to stand still during an ad. If it ran on, and the `ad_start` was lost, the
ad would count as program up to its first event.

NOTES.md has the finer rules.

## Other limits
[Breaks](#breaks) and [Lost events](#lost-events) give the limits of each guess. These ones can mislead
you too:
- **A power cut with under 10 minutes to spare can pass for watching.** Say that a set goes silent
  10 seconds into a program of 30 minutes, and comes back 35 minutes later near the end. It had time to
  play that far, and too little is left over to be a break, so the viewing is finished.
- **A seek that lands late can give a stall.** If a player seeks to 900, and reports buffering at 902 a
  second later, it seems to have played first. That happens even if it was paused.
- **One heartbeat can erase a stall.** If a stalled playhead slips over half a second from one event to
  the next heartbeat, that step can be `unknown`, and the rest of the stall `loading`. A player that
  reports whole seconds can slip that far.
- **A frozen picture whose position jitters runs up `watched`,** since each step forward counts. With a
  heartbeat every second and 0.4 seconds of jitter, an hour of it gives about 12 minutes.
- Two lines that differ only in their version are two events, and not copies, if those versions' ends
  give them different positions. So a seek past the end that's sent under both can add coverage.
- A catalog's row has to have a cell for every heading, even an empty `version_of`, or there's no report.
  A heading with a space in front, as in `length, version_of`, is ignored without a warning, so the
  versions stay separate programs.
- `timeline` joins a fast-forward and a rewind straight after it into one row, which hides how far they
  went.
- In CSV, a name that a spreadsheet would run as a formula gets a `'` in front. That can go inside a name
  too, so `Fog;-the end` comes out as `Fog;'-the end`.

## Time and memory
The log and the report are both held in memory. An ordinary log of a million events takes about
0.6 seconds and under 150 MB, but a report with many rows takes much more. Each of these logs has about
a million events, and was measured on a machine with four cores.

| The log | The command | Seconds | Memory |
|-|-|-|-|
| 10,000 viewings of 20 programs, mostly heartbeats | any of the three | 0.5 to 0.7 | 115 to 140 MB |
| 50,000 viewings full of jumps, ads and stalls | `timeline` | 1.3 | 550 MB |
| a million viewings | `viewings` | 2 | 1 GB |
| 100,000 programs of an hour, which make 6 million rows | `curve` | 7.5 | 4.2 GB |
| 500,000 whole viewings of a two-hour program | `curve --scene 1` | 7 | 300 MB |

A table pads every row to its longest name, so one very long id can make a report of gigabytes. CSV
isn't padded.

## What's proved, and what's tested
These things are proved for any events once they've been read, on every run that doesn't crash:
- Coverage counts each moment that was shown once. Rewatching adds none, and it never exceeds the
  program's length.
- A moment only counts as shown if the playhead went over it between two events, starting with no ad
  on screen. So the jump of a reported seek adds nothing, and nothing is guessed past the last report.
- A viewing is finished exactly when it was shown at least 95% of the story.
- A viewing's times add up to the time from its first event to its last.
- The curve counts each viewing once, and has it leave at most once.

"Shown" means that the timeline counts a moment as played. No proof can say that it was really on screen,
so a skip that was never reported can still pass for watching. Which buffering is a stall is proved to
follow the rules, and those rules include guesses. Most of reading the files, choosing the viewings to
report and printing the figures is only tested.

### In detail
The proofs begin once the events have been read and their copies dropped, and end at the figures. They
cover every run that doesn't stop with a panic. Where a promise needs a silence not to be a break, one
that follows a repeated heartbeat is taken to be 2 seconds longer, since that heartbeat may have been
ignored.

**What was watched**
- A moment only counts as shown if the playhead went over it between one event and the next, starting
  with no ad on screen. So a reported skip adds nothing, and nothing is guessed past the last report.
- Even with unreported skips, no more is played than 4x speed had time for, plus 2% and 8 seconds.
- Ordinary playing is always shown, in the program or in an ad. Playing is **ordinary** if the player
  hadn't said that it was paused, buffering or scanning, and its playhead moved on no faster than its
  speed. In a break, it also has to move no more than 60 seconds.
- Whatever the player last said about pausing or buffering, heartbeats that keep exact time with the
  program are shown after the first half second. If it said that it was scanning, those that keep exact
  time at normal speed and give no `speed` are shown from the step that reaches 5 seconds, not counting
  a step that follows an `end`. With rougher timing, both are only tested.
- Coverage counts each moment of the program that was shown exactly once, so rewatching adds none. It
  never exceeds the program's length, even if a longer version plays on past that.
- A viewing is finished exactly when it was shown at least 95% of the story, counting each moment once.
  For a program with no listed scenes, that's 95% coverage. Two viewings that were shown the same
  moments of the story have the same `story%` and `finished`.
- How a program is divided into scenes changes nothing in a viewing's coverage, times or stalls. Its
  timeline and stopping position are worked out from its events alone.
- Viewing time is all the time that the timeline has the program playing, and none of an ad's.
- Viewing time is at most 2% and 2 seconds more than it would take to play every step forward that was
  reported, in the program and its ads. A playhead that never moves adds none at all, but one
  that jitters back and forth can run it up.
- An ad's rows begin and end at positions that were reported for that ad.
- A viewing stops at its last reported position.
- After an `end`, or a `pause` that names no ad, no more of the program is watched, whatever ads follow,
  until a `play` comes without an ad or the program's playhead keeps up with the clock. That takes a step
  forward that's within 2 seconds of the clock or ahead of it, and is over half a second or follows a
  heartbeat.
- Until then an ending stands too, and no ad that begins after it counts under `in_ad`. Such a `play`
  cancels the ending, and so does ordinary playing of the program.

**Where the time went**
- The timeline runs from the first event to the last with no gap or overlap, and a viewing's times
  add up to that.
- Buffering is named as follows while the playhead stands exactly still, outside pauses, ads and breaks.
  (If it slips over half a second, the rest of a stall can come out as `loading` or `unknown`.)
  - It's `loading` after a seek, or after scanning through more than a second of program, unless the
    playhead ran for 5 seconds at about normal speed.
  - It's `stalled` after half a second of ordinary playing at one speed, but `loading` from a
    `buffer_start` to a `seek` that's the next event and at most half a second later.
  - It's `starting` on coming back from a break with the playhead no further on.
- The time between such a `buffer_start` and its `seek` is never a stall, wherever the playhead is.
- The timeline never has a stall, loading, starting or scanning between two events in a row that are
  more than 10 minutes apart, or of which the first is an `end`.
- If the program goes on by over 10 seconds from one event to the next, no faster than its speed
  allowed, that time is never starting, loading or stalled. It's shown if it kept within 2 seconds of
  the clock, and the player hadn't said that it was paused.
- An unbroken stall counts once, and a viewing has stalls exactly when it has stalled time.
- In `viewings`, each total of time is put under the right heading, and so are `stalls`, `covered`,
  `story%`, `finished` and `stopped_at`.

**Any events at all,** with jumps, jitter and lost events too, give just what the rules here and in
NOTES.md say: how often each moment was shown, the kind of each wait, every total and the number of
stalls. The proof is against a second statement of those rules, in src/rules, so it can't show that a
rule is a good one.

**Breaks**
- The event that ends a break of over 10 minutes adds at most 60 seconds to coverage. If the program
  is further on than that, it adds no coverage and no viewing time.
- How long a break lasts changes nothing in coverage, viewing time, finishing, the stopping position or
  the viewing's part in the curve, if there was time to play as far as the playhead moved. A break of 10
  minutes or less, after an `end`, has to last over 2 seconds longer than that playing would take.
- Those figures are also the same after a shorter silence that isn't a break, if it too has over 2
  seconds to spare, the playhead comes back at most 60 seconds further on, and the player wasn't buffering.
  If it was scanning, the move mustn't be one that could count toward ending that.
- After a break, no time is starting, loading or stalled until there's a new `buffer_start`, and
  ordinary playing is shown even if the player was buffering before it.

**The curve**
- Each viewing in the log is listed once, and is rebuilt from its own events, in order of time and
  with no copies. Its program's curve counts it once.
- The scenes are the listed ones, or else slices of the program, with no gap or overlap.
- A moment counts as seen once for each viewing that was shown it, and as replayed once for each that
  was shown it at least twice. What's seen adds up to the viewings' coverage.
- With a list, a moment counts as skipped once for each viewing whose playhead went forward over it, and
  that was never shown it. So no viewing both sees and skips a moment, or skips anything before its
  lowest reported position or beyond its highest.
- A viewing leaves at most once, in the scene that NOTES.md says, and never if it finished. Unless it
  was shown nothing, it leaves during a moment that it was shown. `in_ad` and `silent` count just
  those leavers who had an ad on screen that wasn't a closing one, or whose ending was never sent or
  was cancelled.

**Versions,** from a line whose JSON has been decoded
- In a catalog that's accepted, every version is of a program that's in it, and never of a version.
- A line that's accepted gets its program's name and length, and its `position` and `to` are within the
  length of the program or version that it names.
- Among versions as long as their program, which one a line names changes neither whether it's accepted
  nor anything that's read from it. That the reports then come out the same is only tested.

**What's only tested**
- The rest of reading the catalog, the scene list and the lines is only tested. That includes that a
  program's listed scenes end at its length, and that an empty `version_of` column changes no report.
- So are `--program` and `--viewing`, and passing what's read on to the reports. That includes finding a
  program's listed scenes for `viewings`.
- So are the order of events at one instant, and the order of the viewings.
- It's only tested that positions in whole seconds lose no viewing time, from half speed up.
- In the timeline, the speed and clock times of a row that's playing are only tested, and so are the
  positions of one that's waiting in the program.
- Printing is only tested, which includes the percentages, the bars and the columns that aren't named
  above.

The rules themselves are tested against a simulated set that knows what it showed, and that stalls,
switches off, loses power and comes back.

As it runs, the program checks that listed scenes join up from 0 and include some story, and that a
viewing has events. It also checks ranges and overflow where they aren't proved.

To check all of this yourself, run `stet prove --thorough` and then `stet test --thorough --scripts`.
