// Short ways to write times and clocks in tests.
import time
import tzdata
import ./wall_clock { WallClock }

// Returns the second that an RFC 3339 time names.
pub fn at(text: Str) -> Int { (time.parse(text) else panic("that's a time")).seconds() }

// Returns a zone's clock for the year 2027.
pub fn clock_in(name: Str) -> WallClock {
  first = Moment.from_seconds(at("2027-01-01T00:00:00Z"))
  WallClock.of(name, tzdata.load(name) else panic("that's a zone"), first, first + 24h * 365)
}
