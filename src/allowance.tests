test "a playhead may be ahead by 2% and 2 seconds, or behind by 2 seconds" {
  full = Allowance {}
  expect full.has_time(104_000, elapsed: 100_000) and not full.has_time(104_001, elapsed: 100_000)
  expect full.fills_time(98_000, elapsed: 100_000) and not full.fills_time(97_999, elapsed: 100_000)
}

test "only clock time earns back grace, and only playing earns back leeway" {
  spent = Allowance { grace: 0, leeway: 0 }
  expect spent.after(needed: 0, elapsed: 1000, played: 0) == Allowance { grace: 1020, leeway: 0 }
  expect spent.after(needed: 1000, elapsed: 1000, played: 1000)
    == Allowance { grace: 20, leeway: 20 }
  expect spent.after(needed: 500_000, elapsed: 500_000, played: 500_000) == Allowance {}
}
