# Notes

## Open questions
SPEC.md is a brief, so these were decided here. The owner may want other answers.
- **What do the players send?** SPEC.md gives no format. The program reads JSON Lines of its own
  design, and takes each program's length from a CSV catalog.
- **How much is "finishing"?** 95% coverage, wherever the playhead ends up. Someone who watches 95%
  and skips the credits has finished, but would have without the skip too.
- **Is fast-forward watching?** Up to 4x it is. Anything faster, or backward, is a way of skipping.
- **Is a long silence watching?** If a playing player goes quiet, and then reports a position that
  it had time to play to, it's believed. A skip whose event was lost in that silence can't be seen.

## Rules that must always hold
1. Skipping to the end never counts as finishing a program: what was skipped is never coverage.
2. Rewatching adds viewing time but no new coverage, so coverage never exceeds the program's length.
3. A viewing with no ending stops at its last reported position. Nothing is guessed beyond it.
4. An advertisement never counts as program, in coverage or in viewing time.
5. Loading after a skip is never counted as a stall, and a stall never as loading.
6. Every moment from a viewing's first event to its last is accounted for exactly once.
7. The curve tells the same story as the viewings: nobody is counted twice, or leaves twice.
