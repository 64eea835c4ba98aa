# Notes

## Rules that must always hold
1. What was skipped is never coverage, so skipping to the end never counts as finishing. A reported skip
   adds no coverage, wherever it goes, and no break adds more than 60 seconds of it.
2. Rewatching adds viewing time but no new coverage, so coverage never exceeds the program's length.
3. A viewing with no ending stops at its last reported position. Nothing is guessed beyond it.
4. An ad never counts as program, in coverage or in viewing time. Nor does it lift the program's pause,
   or cancel an ending.
5. Loading after a skip is never counted as a stall, and a stall never as loading. Time in a break is
   never a stall, and nor is the buffering before the picture comes back.
6. Every moment from a viewing's first event to its last is accounted for exactly once.
7. The curve agrees with the viewings: nobody is counted twice, leaves twice, or both sees and skips a
   moment. So a scene's `seen%` and `skipped%` never add up to over 100.
8. How long a break lasts changes nothing in coverage, viewing time, finishing, the stopping position
   or the curve, so long as the playhead had time for its move. This leaves out a restart within
   2 seconds of an `end`, which is too soon to earn back the playhead's 2-second allowance.
9. Only the story decides finishing: two viewings that were shown the same moments of the story have
   the same `story%` and `finished`, whatever else they saw.
10. A scene list never changes a viewing's timeline, coverage, times or stopping position.
11. Among versions as long as their program, which one a line names changes nothing in any report.
12. Heartbeats that keep exact time at normal speed, and give no `speed`, are shown after their first
    5 seconds, even if the player said that it was scanning.
13. A playhead that never moves adds no viewing time.

## Other rules
These are the rules that neither SPEC.md nor README.md gives.

Reading
- Times and positions are kept to the millisecond. Lengths and positions go up to 1,000,000 seconds.
- A line is bad if its program isn't in the catalog. So is one whose `position`, rounded to the nearest
  millisecond, is negative or over 2 seconds past the end, in a seek too. Bad lines are reported even if
  `--program` or `--viewing` would have left them out.
- Of the copies of an event, the first is kept.
- A scene's `from` is rounded to the nearest millisecond before it's compared with another, or with the
  program's end. One that's negative is refused, even if it would round to 0.
- A catalog's `version_of`, and a scene's `program` and `kind`, have to be spelled exactly, and a cell of
  spaces isn't empty. Only the first mistake in a catalog or a scene list is reported.

Playing
- A player counts as playing, at normal speed, until it says otherwise.
- Up to 4x is watching. Faster or backward is `scanning`, a way of skipping, which a `play` ends. A
  speed of 0 is ignored.
- The playhead may outrun the clock by 2%, and by 2 seconds more that it then has to earn back. A
  larger jump, or any move backward without a seek, makes the time between the two events `unknown`.
- A playing playhead may fall 2 seconds behind the clock in all, and earns that back by catching up,
  and at 2% of what it plays. If it falls further behind, the part that it covered is put first, and
  the time left over is `unknown`.
- If a paused or buffering playhead moves more than half a second, it was playing if it kept up with
  the clock, and otherwise the time is `unknown`. Smaller steps forward add up from one heartbeat to
  the next, for as long as they stay within 2 seconds of the clock. Those that came before the half
  second was passed are still part of the wait.
- A `play` or a `buffer_end` confirms the wait instead, unless the player isn't paused, and the playhead
  went forward more than 10 seconds and had time to play that far, with the allowance above. That goes
  for an ad's playhead too. A player that's scanning can't have played, so its wait is confirmed.
- The 60 seconds that are believed of a break are measured on the playhead, at any speed. During an
  ad, that's the ad's playhead.
- The row of heartbeats that ends scanning has the allowances above in all, and not for each step. A step
  that overspends them begins a new row, if it's within them by itself. A step backward, or an ad, ends
  the row, and a break of over 2 seconds is never part of one. The step that reaches 5 seconds is
  playing, even if the player was paused or buffering.
- Events after an `end` belong to the same viewing.
- An ending, or the program's pause, stands until there's a `play` that names no ad, or the program's
  playhead keeps up with the clock.

Buffering
- It's a stall once half a second has played since the last start, break, skip or ad. Before that
  it's `loading` if the last of those was a skip, reported or not, and otherwise `starting`.
- Moving over half a second without playing is a skip. Smaller steps add up to one while the player
  is scanning, or is neither paused nor buffering.
- Buffering behind a pause is `paused`, so a stall that's split by a pause counts as two. Stalled time
  with no other time in between is one stall, even if the playhead jitters, or the player pauses or
  stops buffering and goes back at the same instant.

Advertisements
- Ads play at normal speed, and their repeated heartbeats are ignored, even if the program was being
  scanned or stays paused.
- An ad begins at an `ad_start`, or at an event that names it when it wasn't on screen. If it goes
  without an `ad_end`, the time from its last event to the next event is `unknown`.
- An ad that follows a `pause` or an `end` is paused too, until there's a `play` or an ad keeps up with
  the clock. That also lifts a `pause` that names an ad, for the program too.
- Buffering in an ad isn't in `stalls`. The timeline names the ad while it's paused too.

Reports
- A program that has no viewing in the report has no rows in the curve, even if it's listed.
- For `skipped%`, the playhead goes through each `position`, during an ad too, and each seek's `to`.
- Someone leaves during the last moment that they were shown, or at their last reported position if they
  were shown nothing. After a skip, that can differ from `stopped_at`, which is always the last reported
  position.
- Viewings are listed by when they started. Percentages round down, and the curve's bars round up.
