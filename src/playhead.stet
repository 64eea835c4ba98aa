// Follows the program's playhead through each `position`, and each seek's `to`, however it got
// there.

import ./coverage { Range, covers }
import ./events { Event }
import ./units { Position }

// Whether the playhead ever went forward over the program's millisecond `at`, in a seek or from one
// event to the next.
pub spec fn was_crossed(events: [Event], at: Int) -> Bool {
  any i in 0..events.size {
    events[i].position <= at < events[i].position_after()
      or (i > 0 and events[i - 1].position_after() <= at < events[i].position)
  }
}

// Returns the stretches that the playhead went forward over, shown or not. They may overlap.
pub fn forward_moves(events: [Event]) -> List<Range> {
  claim every at: Int { covers(result, at) == was_crossed(events, at) }

  var moves = List<Range>()
  for index, event in events {
    if index > 0 {
      add_move(edit moves, events[index - 1].position_after(), event.position)
    }

    add_move(edit moves, event.position, event.position_after())
  }

  moves
}

// Joins the move to the last one if they meet, so that most viewings keep just one.
fn add_move(edit moves: List<Range>, from: Position, to: Position) {
  claim every at: Int {
    covers(moves, at) == (covers(old moves, at) or from <= at < to)
  }

  if to <= from { return }

  if moves.last() is some(last) and from <= last.to and last.from <= to {
    moves[moves.size - 1] = Range { from: min(last.from, from), to: max(last.to, to) }
  } else {
    moves.push(Range { from, to })
  }
}
