import tzdata
import ./helpers { at, clock_in }

fn period_end(name: Str, from: Str, length: PeriodLength) -> Int {
  clock_in(name).period_at(at(from), length).end
}

test "a day ends at local midnight" {
  expect period_end("Africa/Nairobi", "2027-01-08T23:59:59+03:00", day)
    == at("2027-01-09T00:00:00+03:00")
  expect period_end("Africa/Nairobi", "2027-01-09T00:00:00+03:00", day)
    == at("2027-01-10T00:00:00+03:00")
}

test "an hour ends on the local hour" {
  expect period_end("Asia/Kathmandu", "2027-01-08T10:20:00+05:45", hour)
    == at("2027-01-08T11:00:00+05:45")
}

test "a day is shorter or longer when the clocks change" {
  expect period_end("Europe/London", "2027-03-28T00:00:00Z", day) == at("2027-03-28T23:00:00Z")
  expect period_end("Europe/London", "2027-10-30T23:00:00Z", day) == at("2027-11-01T00:00:00Z")
}

test "an hour that's shown twice is one period" {
  expect period_end("Europe/London", "2027-10-31T00:30:00Z", hour) == at("2027-10-31T02:00:00Z")
}

test "the clock agrees with its zone all year" {
  name = each("Africa/Nairobi", "Africa/Casablanca", "Europe/London", "Australia/Lord_Howe")
  source = tzdata.load(name) else panic("that's a zone")
  clock = clock_in(name)
  for half_hours in 1..365 * 48 {
    turn = at("2027-01-01T00:00:00Z") + half_hours * 30 * minute
    for second in [turn - 1, turn] {
      expect clock.steady_from(second, second + 1).reading
        == second + source.offset_at(Moment.from_seconds(second)).seconds
    }
  }
}

// WallClock.of panics at a change that isn't on a whole second.
test "every zone has a clock, from 1970 until its yearly rule has taken over" {
  last = at("2100-01-01T00:00:00Z")
  for name in tzdata.names() {
    source = tzdata.load(name) else panic("that's a zone")
    expect WallClock.of(name, source, 0, last).steady_from(last, last + 1).reading
      == last + source.offset_at(Moment.from_seconds(last)).seconds
  }
}
