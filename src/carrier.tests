test "a message takes as long as its tighter limit needs" {
  pace = Pace { parts: 10, messages: 4 }
  expect pace.ticks_per_second() == 40
  expect pace.slot(2) == 10
  expect pace.tighter_limit(2) == Limit { max: 4, unit: :messages, per: :second }
  expect pace.slot(3) == 12
  expect pace.tighter_limit(3) == Limit { max: 10, unit: :parts, per: :second }
}

test "a message may have more parts than one second allows" {
  pace = Pace { parts: 1, messages: none }
  expect pace.slot(3) == 3 * pace.ticks_per_second()
}

test "a limit on messages alone ignores their parts" {
  pace = Pace { parts: none, messages: 5 }
  expect pace.slot(max_parts) * 5 == pace.ticks_per_second()
}

test "the tighter limit is used to the full" (pace: Pace, parts: Parts) {
  limit = pace.tighter_limit(parts)
  expect i128(pace.slot(parts)) * limit.max == pace.ticks_per_second() * limit.unit.cost(parts)
}

test "earlier traffic only counts in its own period" {
  quota = Quota { limit: Limit { max: 100, unit: :parts, per: :day }, used: 30, first_period: 7 }
  expect quota.allowance(7) == 70
  expect quota.allowance(8) == 100
}
