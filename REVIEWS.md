# Reviews

## 2027-01-07, at 1bade73
One bug, and seven limits for the owner to decide on. An event is written here as `event position @time`,
both in seconds. The program is `ep`, of 1800 seconds, and `sd` is a version of it, of 1790.

**Tried,** all on the built program:
- 400 random logs with versions and scene lists. `viewings` and `curve` matched a separate count made from
  `timeline` and the events. Shuffling the lines, and repeating them under an equally long version, changed
  no report. `--program` and `--viewing` selected just their own rows.
- About 40 viewings written by hand, where endings, pauses, ads, stalls, speeds and versions meet.
- Odd CSV, JSON, times and names; bad `version_of` rows; a log cut short, or with 300 MB of zeros in it;
  a pipe that stops for 75 seconds, on either side; 300,000 bad lines; a million events in six shapes.

Nothing panicked, and every bad line was named.

### Bug: after a closing ad, someone who said goodbye is taken to be watching
Each log is right without its two ad events, and wrong with them. The exit code is 0.

**a. They finish a program that they saw 15 seconds of.**

    {"viewing":"a","program":"ep","time":"2027-01-05T20:00:00Z","event":"play","position":0}
    {"viewing":"a","program":"ep","time":"2027-01-05T20:00:10Z","event":"end","position":10}
    {"viewing":"a","program":"ep","time":"2027-01-05T20:00:10Z","event":"ad_start","position":10,"ad":"x","ad_position":0}
    {"viewing":"a","program":"ep","time":"2027-01-05T20:00:25Z","event":"ad_end","position":10,"ad":"x","ad_position":15}
    {"viewing":"a","program":"ep","time":"2027-01-05T20:31:40Z","event":"play","position":1795}
    {"viewing":"a","program":"ep","time":"2027-01-05T20:31:45Z","event":"end","position":1800}

- Right: 0.8%, not finished, 15 seconds watched, as without the ad. The player said that it had stopped, and
  next said `play` near the end. Skipping to the end never counts as finishing (SPEC.md, rule 1).
- Got: 100.0%, finished, 30:00 watched. It's the same with `pause` in place of the first `end`.
- A smaller jump needs no particular timing. `play 0 @0`, `end 600 @600`, the ad, and `play 660` next day
  cover 660 seconds, and 600 without the ad.

**b. Their goodbye becomes a power cut.** `play 0 @0`, `end 600 @600`, `ad_start 600 @600`,
`ad_end 600 @615`, `heartbeat 600.1 @620`.
- Right: `ended`, as without the ad, where the tenth of a second is jitter. Playing an ad never cancels an
  ending (rule 11).
- Got: `silent`. The curve counts them under `silent`, and has them leave in the scene after 10:00, and not
  the one before. A step of 0.04 seconds between two closing ads also gives `silent`.

NOTES.md does say that an ad that plays ends the pause of an `end`, and a program that really plays on after
the ad should still count. But no owner would want these answers, and that line doesn't cover a `pause`.

### For the owner to decide
These follow README.md or NOTES.md, or are left open by them, but could mislead an analyst.

1. **A power cut can still finish a program.** `play 0 @0`, `heartbeat 10 @10`, `play 1795 @2100`,
   `end 1800 @2105` is 100% and finished. Under 10 minutes of the silence is left over, so it isn't a break.
   Should a `play` that ends a long silence count against believing it?
2. **One heartbeat can erase a stall.** `buffer_start 100 @100`, `buffer_end 100.6 @160` is one stall of 60
   seconds. Add `heartbeat 100.6 @110`, and there's no stall, but 50 seconds of `loading`. Put the heartbeat
   at 101, and there's no stall, but 59 seconds of `unknown`, which README.md's "Lost events" doesn't mention.
   A player that reports whole seconds can slip this far.
3. **A seek that lands a little late turns loading into a stall.** `seek 100 to 900 @100`,
   `buffer_start 902 @101`, `buffer_end 902 @104` is a stall of 3 seconds. It happens to a paused player too.
4. **A frozen picture that jitters runs up `watched`.** An hour of heartbeats that alternate between 100 and
   100.4 gives 72 seconds if they're 10 seconds apart, 12 minutes if 1 second, and 24 minutes if half a second.
5. **Order can lose a viewing's figures without warning.** Times are cut to the millisecond, so a `seek` at
   .0001 and its `buffer_start` at .0009 have to be in order in the log. Swapped, they turned 66.6% into 33.3%.
   And `pause`, `play`, `pause` at one time and position loses the second `pause`, so the wait is `unknown`.
6. **One seek, sent under two versions, adds coverage.** `play 0 @0`, `seek 100 to 5000 @100`, `end 1800 @110`
   covers 100 seconds. Repeat the seek's line under `sd`, and it covers 110. The ticket calls events that differ
   only in their version copies, but NOTES.md makes these two events.
7. **The catalog's `version_of`.** The ticket says that a row where it's "empty or missing" is a program, but
   `ep,1800` under three headings is refused, with code 2. And a heading with a space before it, as in
   `program,length, version_of`, is ignored without warning, so the versions stay apart.

### Small things
- README.md gives two seconds and up to 900 MB for a million events. As a million viewings, the `viewings`
  table took 4 seconds and 1.6 GB. Over 100,000 programs, the `curve` table took 9 seconds and 3.7 GB.
  `curve --scene 1` took 11 seconds for 500,000 whole viewings of two hours, and 43 for 100,000 of a day.
- A `position` of -0.0004 and a scene from -1e-400 are taken as 0, though NOTES.md refuses negative ones.

## 2027-01-07, at 9519e0c
A second review of the same code, which looked where the first didn't. Two bugs, and four limits for the
owner to decide on. Events are written as above, and `ep` is again 1800 seconds long.

**Tried,** all on the built program:
- 900 viewings from a simulated set that knows what it showed, with heartbeats 1 to 60 seconds apart or
  none, and timestamps up to 50 ms late. With nothing lost, every count of stalls was right, and coverage
  and the times were out by at most the time between two heartbeats.
- About 3,900 of those with one event taken out, of each kind in turn. Only losing a change of speed, or
  the `play` that ends scanning, cost over a minute of coverage.
- Positions and times in whole seconds, a clock that's set back, and scanning that runs into an ad or an `end`.
- Repeated and bad options; a log given twice, through a link, as a folder, in UTF-16, or with the report
  piped back in; closed standard streams; terminal escapes and formulas in names.
- A million events at one instant, as copies, newest first, or each with its own ad, and a million rows
  in both the catalog and the scene list. None took over 2 seconds.

Nothing panicked.

### Bug 1: if the `play` that ends a fast-forward is lost, no more of the program counts as watched
    {"viewing":"a","program":"ep","time":"2027-01-05T20:00:00Z","event":"play","position":0}
    {"viewing":"a","program":"ep","time":"2027-01-05T20:01:40Z","event":"speed","position":100,"speed":8}
    {"viewing":"a","program":"ep","time":"2027-01-05T20:01:55Z","event":"heartbeat","position":150}
    {"viewing":"a","program":"ep","time":"2027-01-05T20:02:05Z","event":"heartbeat","position":160}
    ... and so on, 10 seconds further every 10 seconds, up to 1790 ...
    {"viewing":"a","program":"ep","time":"2027-01-05T20:29:25Z","event":"end","position":1800}

The lost event is `play 140 @105`. With it, the viewing is 97.7% and finished.
- Right: about 97%, and finished. README.md says, "If a `play` or a `buffer_end` is lost, playing is noticed
  once the playhead keeps up with the clock again", and here it keeps exact time for over 27 minutes.
- Got: 5.5%, not finished, 1:40 watched and 1665 seconds of `scanning`. `unknown` is 0 and the exit code is
  0, and the table has no `scanning` column, so nothing warns the analyst. The curve has them leave at 1:40.
  With a scene list, the scene from 2:20 on is 100% skipped.
- A real stall of 20 seconds at 900 then comes out as `loading`, with no stalls, against rule 5.
- It's the same after a rewind (`speed` -8), though the playhead is going forward. It also lasts through
  an ad, and through an `end` and a night, if the player comes back without a `play`.

### Bug 2: frequent heartbeats with positions in whole seconds lose viewing time
`play 0 @0`, `heartbeat 0 @0.5`, `heartbeat 1 @1`, `heartbeat 1 @1.5`, `end 2 @2`.
- Right: 2 seconds watched, as without the two heartbeats on the half second. NOTES.md lets a playing
  playhead fall 2 seconds behind the clock, and makes time `unknown` "if it falls further behind". This one
  is never more than half a second behind, and catches up each time.
- Got: 1 second watched, and 1 `unknown`.

It adds up over a whole program, though coverage stays right. With positions rounded down to the second:

| Speed | Heartbeats | Right | Got |
|-|-|-|-|
| 0.75 | one a second | 40:00 | 30:00 |
| 0.5 | one a second | 1:00:00 | 30:00 |
| 1 | one a second, within 20 ms of when the position ticks | 30:00 | 22:43 |
| 1 | four a second | 30:00 | 7:30 |

The first is right with exact positions, or with just every other heartbeat.

### For the owner to decide
1. **One lost `speed` event can lose the rest of a viewing,** and README.md's "Lost events" doesn't say so.
   Someone who goes to 2x at 100 and watches to the end, with heartbeats every 10 seconds, gets 5.5%, and
   the rest is `unknown`. It's the same if a set that ended at 0.75x comes back next day at normal speed,
   or if one at 2x goes back to 2x on the `play` after a fast-forward, without saying so. Losing the change
   from 2x to normal halves `watched`. Should steady heartbeats be allowed to correct the speed?
2. **A closing ad is blamed for a leaving that came before it.** `play 0 @0`, `end 600 @600`, and
   `ad_start 600 @601` with nothing after it counts under `in_ad`, though they'd already said goodbye.
3. **A skip counts as a stall if its `buffer_start` is stamped just before its `seek`.** `play 0 @0`,
   `buffer_start 100 @100`, `seek 100 to 900 @100.005`, `buffer_end 900 @103` has a stall, of 5 ms. A player
   that reports in that order adds one to `stalls` for every skip.
4. **A repeated option drops the earlier one without warning.** `--viewing a --viewing b` reports on `b`
   alone, with exit code 0.

### Small things
- A table pads every row to its longest name. One `viewing` id of 20,000 characters among 100,000 viewings
  made a report of 2 GB, and took as much memory.
- In CSV, the `'` can go inside a name as well as in front: the scene `Fog;-the end` is `Fog;'-the end`.
- `timeline` joins a fast-forward from 100 to 900 and the rewind back into one row, from 100 to 100.
