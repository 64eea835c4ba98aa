# Reviews

## 2027-01-07, at 1bade73
One bug, and seven limits for the owner to decide on. An event is written here as `event position @time`,
both in seconds. The program is `ep`, of 1800 seconds, and `sd` is a version of it, of 1790.

**Tried,** all on the built program:
- 400 random logs with versions and scene lists. `viewings` and `curve` matched a separate count made from
  `timeline` and the events. Shuffling the lines, and repeating them under an equally long version, changed
  no report. `--program` and `--viewing` selected just their own rows.
- About 40 viewings written by hand, where endings, pauses, ads, stalls, speeds and versions meet.
- Odd CSV, JSON, times and names; bad `version_of` rows; a log cut short, or with 300 MB of zeros in it;
  a pipe that stops for 75 seconds, on either side; 300,000 bad lines; a million events in six shapes.

Nothing panicked, and every bad line was named.

### Bug: after a closing ad, someone who said goodbye is taken to be watching
Each log is right without its two ad events, and wrong with them. The exit code is 0.

**a. They finish a program that they saw 15 seconds of.**

    {"viewing":"a","program":"ep","time":"2027-01-05T20:00:00Z","event":"play","position":0}
    {"viewing":"a","program":"ep","time":"2027-01-05T20:00:10Z","event":"end","position":10}
    {"viewing":"a","program":"ep","time":"2027-01-05T20:00:10Z","event":"ad_start","position":10,"ad":"x","ad_position":0}
    {"viewing":"a","program":"ep","time":"2027-01-05T20:00:25Z","event":"ad_end","position":10,"ad":"x","ad_position":15}
    {"viewing":"a","program":"ep","time":"2027-01-05T20:31:40Z","event":"play","position":1795}
    {"viewing":"a","program":"ep","time":"2027-01-05T20:31:45Z","event":"end","position":1800}

- Right: 0.8%, not finished, 15 seconds watched, as without the ad. The player said that it had stopped, and
  next said `play` near the end. Skipping to the end never counts as finishing (SPEC.md, rule 1).
- Got: 100.0%, finished, 30:00 watched. It's the same with `pause` in place of the first `end`.
- A smaller jump needs no particular timing. `play 0 @0`, `end 600 @600`, the ad, and `play 660` next day
  cover 660 seconds, and 600 without the ad.

**b. Their goodbye becomes a power cut.** `play 0 @0`, `end 600 @600`, `ad_start 600 @600`,
`ad_end 600 @615`, `heartbeat 600.1 @620`.
- Right: `ended`, as without the ad, where the tenth of a second is jitter. Playing an ad never cancels an
  ending (rule 11).
- Got: `silent`. The curve counts them under `silent`, and has them leave in the scene after 10:00, and not
  the one before. A step of 0.04 seconds between two closing ads also gives `silent`.

NOTES.md does say that an ad that plays ends the pause of an `end`, and a program that really plays on after
the ad should still count. But no owner would want these answers, and that line doesn't cover a `pause`.

### For the owner to decide
These follow README.md or NOTES.md, or are left open by them, but could mislead an analyst.

1. **A power cut can still finish a program.** `play 0 @0`, `heartbeat 10 @10`, `play 1795 @2100`,
   `end 1800 @2105` is 100% and finished. Under 10 minutes of the silence is left over, so it isn't a break.
   Should a `play` that ends a long silence count against believing it?
2. **One heartbeat can erase a stall.** `buffer_start 100 @100`, `buffer_end 100.6 @160` is one stall of 60
   seconds. Add `heartbeat 100.6 @110`, and there's no stall, but 50 seconds of `loading`. Put the heartbeat
   at 101, and there's no stall, but 59 seconds of `unknown`, which README.md's "Lost events" doesn't mention.
   A player that reports whole seconds can slip this far.
3. **A seek that lands a little late turns loading into a stall.** `seek 100 to 900 @100`,
   `buffer_start 902 @101`, `buffer_end 902 @104` is a stall of 3 seconds. It happens to a paused player too.
4. **A frozen picture that jitters runs up `watched`.** An hour of heartbeats that alternate between 100 and
   100.4 gives 72 seconds if they're 10 seconds apart, 12 minutes if 1 second, and 24 minutes if half a second.
5. **Order can lose a viewing's figures without warning.** Times are cut to the millisecond, so a `seek` at
   .0001 and its `buffer_start` at .0009 have to be in order in the log. Swapped, they turned 66.6% into 33.3%.
   And `pause`, `play`, `pause` at one time and position loses the second `pause`, so the wait is `unknown`.
6. **One seek, sent under two versions, adds coverage.** `play 0 @0`, `seek 100 to 5000 @100`, `end 1800 @110`
   covers 100 seconds. Repeat the seek's line under `sd`, and it covers 110. The ticket calls events that differ
   only in their version copies, but NOTES.md makes these two events.
7. **The catalog's `version_of`.** The ticket says that a row where it's "empty or missing" is a program, but
   `ep,1800` under three headings is refused, with code 2. And a heading with a space before it, as in
   `program,length, version_of`, is ignored without warning, so the versions stay apart.

### Small things
- README.md gives two seconds and up to 900 MB for a million events. As a million viewings, the `viewings`
  table took 4 seconds and 1.6 GB. Over 100,000 programs, the `curve` table took 9 seconds and 3.7 GB.
  `curve --scene 1` took 11 seconds for 500,000 whole viewings of two hours, and 43 for 100,000 of a day.
- A `position` of -0.0004 and a scene from -1e-400 are taken as 0, though NOTES.md refuses negative ones.
