# Notes

## Open question
Should a step that's a break count toward the 5 seconds that end scanning? The ticket counts every step
that ends in a heartbeat with no `speed`. But if a scanning player sends `end`, and a heartbeat 3 seconds
later and 3 further on, counting that step would let the break's length change coverage, against rule 9.
Rule 9 is kept: a break of over 2 seconds isn't counted, so the 5 seconds begin at that heartbeat.

## Rules that must always hold
1. Skipping to the end never counts as finishing a program: what was skipped is never coverage.
2. Rewatching adds viewing time but no new coverage, so coverage never exceeds the program's length.
3. A viewing with no ending stops at its last reported position. Nothing is guessed beyond it.
4. An advertisement never counts as program, in coverage or in viewing time.
5. Loading after a skip is never counted as a stall, and a stall never as loading.
6. Every moment from a viewing's first event to its last is accounted for exactly once.
7. The curve tells the same story as the viewings: nobody is counted twice, or leaves twice.
8. Time in a break is never counted as a stall, and nor is the buffering before the picture comes back.
9. How long a break lasts changes nothing in coverage, viewing time, finishing, the stopping position
   or the curve, so long as the playhead had time for its move. This leaves out a restart within
   2 seconds of an `end`, which is too soon to earn back the playhead's 2-second allowance.
10. No break adds more than 60 seconds to a viewing's coverage, and a reported skip adds none, wherever
    it goes.
11. An ad never lifts the program's pause, or cancels an ending.
12. Only the story decides finishing: two viewings that were shown the same moments of the story have
    the same `story%` and `finished`, whatever else they saw.
13. No viewing both sees and skips a moment, so a scene's `seen%` and `skipped%` never add up to over
    100.
14. A scene list never changes a viewing's timeline, coverage, times or stopping position.
15. Among versions as long as their program, which one a line names changes nothing in any report.
16. A catalog with no versions gives the same reports as one with no `version_of` column.
17. Heartbeats that keep exact time at normal speed, and give no `speed`, are shown after their first
    5 seconds, even if the player said that it was scanning.
18. A playhead that never moves adds no viewing time.

## Other rules
Reading
- Events are JSON Lines, as README.md describes, and each program's length comes from a CSV catalog.
- Times and positions are kept to the millisecond. Lengths and positions go up to 1,000,000 seconds.
- A `position` up to 2 seconds past the end of the program or version that its line names is that end.
  Further out, or negative, is a bad line, in a seek too.
- An event for a program that isn't in the catalog is a bad line. Bad lines are reported even if
  `--program` or `--viewing` would have left them out.
- Events with the same time keep the log's order. Of the copies of an event, the first is kept.
- A scene's `from` is rounded to the nearest millisecond before it's compared with another, or with the
  program's end. One that's negative by however little is refused.
- A scene's `program` and `kind` have to be spelled exactly. Only a list's first mistake is reported.

Versions
- What a longer version shows past its program's end is in no `covered`, `percent`, `story%` or scene,
  and doesn't help anyone finish. It's still playing: it's in the timeline and in `watched`, `stopped_at`
  can be there, and someone whose last stretch went there didn't leave.
- The end of a shorter version isn't the program's. Someone who stops there unfinished, over 2 seconds
  before the end of the story, left.
- Copies are found after each line is read against its own row. So two lines that differ only in their
  version are two events if those versions' ends give them different positions.
- `version_of` has to be spelled exactly, and a cell of spaces isn't empty. The column may be missing,
  but a row with fewer cells than the headings is refused. Only a catalog's first mistake is reported.

Playing
- A player counts as playing, at normal speed, until it says otherwise.
- The playhead may outrun the clock by 2%, and by 2 seconds more that it then has to earn back. A
  larger jump, or any move backward without a seek, makes the time between the two events `unknown`.
- A playing playhead may fall 2 seconds behind the clock in all, and earns that back by catching up,
  and at 2% of what it plays. If it falls further behind, the part that it covered is put first, and
  the time left over is `unknown`.
- While the player isn't paused, buffering or scanning, a heartbeat changes nothing if it reports no new
  position, speed or ad, and comes at most 2 seconds after the last event that wasn't passed over in this
  way. So a break is measured from that event too. A viewing's last event is never passed over.
- Heartbeats in an ad are passed over too, even if the program was being scanned or stays paused.
- If a paused or buffering playhead moves more than half a second, it was playing if it kept up with
  the clock, and otherwise the time is `unknown`. Smaller steps forward add up from one heartbeat to
  the next, for as long as they stay within 2 seconds of the clock. Those that came before the half
  second was passed are still part of the wait.
- A `play` or a `buffer_end` confirms the wait instead, unless the player isn't paused, and the playhead
  went forward more than 10 seconds and had time to play that far, with the allowance above. That goes
  for an ad's playhead too. A player that's scanning can't have played, so its wait is confirmed.
- The 60 seconds that are believed of a break are measured on the playhead, at any speed. During an
  ad, that's the ad's playhead.
- Up to 4x is watching. Faster or backward is `scanning`, a way of skipping, which a `play` ends. A
  speed of 0 is ignored.
- Scanning also ends, as if by a `play`, once the program's playhead has gone 5 seconds forward at normal
  speed, in a row of steps that each end in a heartbeat with no `speed`. The step that reaches 5 seconds
  is playing, even if the player was paused or buffering, and earlier ones stay as they were.
- That row has the allowances above, in all and not for each step. A step that overspends them begins a
  new row, if it's within them by itself. A step backward, or an ad, ends the row. A break of over
  2 seconds is never part of one, which keeps rule 9.
- Events after an `end` belong to the same viewing. Only the program playing again, or a `play` that
  names no ad, cancels that ending.
- After any `end`, or a `pause` that names no ad, the program stays paused through whatever ads follow.
  A `play` that names no ad lifts that, and so does the program's playhead keeping up with the clock.
- An ad that follows a `pause` or an `end` is paused too, until there's a `play` or an ad keeps up with
  the clock. That also lifts a `pause` that names an ad, for the program too.

Buffering
- It's a stall once half a second has played since the last start, break, skip or ad. Before that
  it's `loading` if the last of those was a skip, reported or not, and otherwise `starting`.
- If a `seek` is the very next event after a `buffer_start`, at most half a second later, time between
  them that would be stalled is `loading`.
- Moving over half a second without playing is a skip. Smaller steps add up to one while the player
  is scanning, or is neither paused nor buffering.
- Buffering behind a pause is `paused`. A stall that's split by a pause counts as two.
- Stalled time with no other time in between is one stall, even if the playhead jitters, or the player
  pauses or stops buffering and goes back at the same instant.

Advertisements
- Ads play at normal speed. `ads` includes buffering inside them, which isn't in `stalls`. Time paused
  in an ad is under `paused`, and the timeline still names the ad.
- If an ad goes without an `ad_end`, the time from its last event to the next event is `unknown`.

Reports
- Finishing is being shown 95% of the story, wherever the playhead ends up. The story is all of a
  program's `story` scenes, or all of a program that has no listed scenes.
- The curve has a program's listed scenes, or else slices of a fixed length. A program that has no
  viewing in the report has no rows, even if it's listed.
- A viewing skipped a moment if its playhead ever went forward over it, and it was never shown it. The
  playhead goes through each `position`, during an ad too, and each seek's `to`.
- Someone leaves during the last moment that they were shown. After a skip, that can differ from
  `stopped_at`, which is always the last reported position.
- Someone who finished didn't leave. Nor did someone whose last stretch came within 2 seconds of the
  end of the last story scene, or went beyond it, even if it began beyond it.
- Someone who was shown none of the program left at their last reported position, unless that's at or
  beyond the end of the last story scene.
- An ad that begins after an ending that still stands never counts under `in_ad`. An ad begins at an
  `ad_start`, or at an event that names it when it wasn't on screen.
- Viewings are listed by when they started. Percentages round down, and the curve's bars round up.
- In CSV, a name that a spreadsheet would run as a formula gets a `'` in front.
