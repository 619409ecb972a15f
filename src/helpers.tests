// Short ways to write times and clocks in tests.
import time
import tzdata
import ./sending_hours { SendingHours, Window }
import ./wall_clock { WallClock, day }

// Returns the second that an RFC 3339 time names.
pub fn at(text: Str) -> Int { (time.parse(text) else panic("that's a time")).seconds() }

// Returns a zone's clock for the year 2027.
pub fn clock_in(name: Str) -> WallClock {
  first = at("2027-01-01T00:00:00Z")
  WallClock.of(name, tzdata.load(name) else panic("that's a zone"), first, first + 365 * day)
}

// Returns sending hours from windows that are separated by spaces.
pub fn hours_in(name: Str, windows: Str) -> SendingHours {
  SendingHours {
    clock: Frozen.of(clock_in(name)),
    windows: windows.words().map(text => Window.parse(text) else panic("that's a window")),
  }
}
