import ./helpers { at, in_ad, seek }

fn seconds_crossed(events: [Event]) -> List<(Int, Int)> {
  coverage.merged(forward_moves(events)).map(move => (move.from / 1000, move.to / 1000))
}

test "the playhead doesn't cross what's before its first position or beyond its last" {
  expect seconds_crossed([at(0, :play, 40)]).is_empty()
  expect seconds_crossed([at(0, :play, 40), at(10, :end, 50)]) == [(40, 50)]
}

test "a seek counts, even as the only event" {
  expect seconds_crossed([seek(0, 40, 90)]) == [(40, 90)]
}

test "going backward crosses nothing" {
  expect seconds_crossed([
    at(0, :play, 80),
    seek(5, 85, 10),
    at(10, :heartbeat, 15),
    at(11, :end, 2),
  ]) == [(10, 15), (80, 85)]
}

test "the program's position counts during an ad, and the ad's doesn't" {
  events = [in_ad(at(0, :ad_start, 40), "soap", 0), in_ad(at(30, :ad_end, 45), "soap", 30)]
  expect seconds_crossed(events) == [(40, 45)]
}
