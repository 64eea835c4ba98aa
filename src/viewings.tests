import ./helpers { at, seek }

fn viewings_of(sent: [(Str, Str, Event)]) -> List<Viewing> {
  var log = EventLog.new()
  for (viewing, program, event) in sent {
    log.add(Entry { viewing, program, length: 100_000, event })
  }

  log.viewings()
}

test "viewings are told apart by id and program, and listed by when they started" {
  viewings = viewings_of([
    ("b", "news", at(9, :play, 0)),
    ("a", "film", at(20, :play, 0)),
    ("a", "news", at(9, :play, 0)),
    ("c", "news", at(30, :end, 25)),
    ("c", "news", at(5, :play, 0)),
  ])
  expect viewings.map(viewing => "{viewing.id} {viewing.program}")
    == ["c news", "a news", "b news", "a film"]
}

test "events at one instant keep their order, and a repeated one counts once" {
  rewind = seek(10, 10, 9)
  expect in_order([at(10, :pause, 10), rewind, at(0, :play, 0), rewind])
    == [at(0, :play, 0), at(10, :pause, 10), rewind]
}

type Index = Int where 0 <= it < 5

test "late and repeated deliveries change nothing" (early: List<Index>) {
  events = [
    at(0, :play, 0),
    seek(10, 10, 9),
    at(12, :pause, 11),
    at(20, :play, 11),
    at(25, :end, 16),
  ]
  sent = events.map(event => ("a"[..], "news"[..], event))
  expect viewings_of(early.map(index => sent[index]) + sent) == viewings_of(sent)
}
