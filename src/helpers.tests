// Short ways to write times and clocks in tests.
import time
import tzdata
import ./sending_hours { SendingHours, Window }
import ./wall_clock { WallClock, day }

// Returns the second that an RFC 3339 time names.
pub fn at(text: Str) -> Int { (time.parse(text) else panic("that's a time")).seconds() }

// Returns a zone's clock for the year 2027.
pub fn clock_in(name: Str) -> WallClock {
  first = at("2027-01-01T00:00:00Z")
  WallClock.of(name, tzdata.load(name) else panic("that's a zone"), first, first + 365 * day)
}

// Returns sending hours from windows that are separated by spaces.
pub fn hours_in(name: Str, windows: Str) -> SendingHours {
  SendingHours {
    clock: Frozen.of(clock_in(name)),
    windows: windows.words().map(text => Window.parse(text) else panic("that's a window")),
  }
}

// Returns a plan for Nairobi that starts at 17:00 on 8 January, with sending from 07:00 to 19:00.
// Safaricom has the limits given, and Airtel takes one message a second.
pub fn plan_json(limits: Str, campaigns: Str) -> Text {
  `{"time_zone": "Africa/Nairobi", "start": "2027-01-08 17:00", "sending_hours": ["07:00-19:00"], `
    + `"carriers": [{"name": "Safaricom", "limits": [`
    + limits
    + `]}, `
    + `{"name": "Airtel", "limits": [{"max": 1, "unit": "messages", "per": "second"}]}], `
    + `"campaigns": [`
    + campaigns
    + `]}`
}

// The campaign has a group on Safaricom for each of the counts.
pub fn campaign(name: Str, counts: [Int], more: Str = "") -> Text {
  groups = counts.map(count => "\{\"carrier\": \"Safaricom\", \"count\": {count}}")
  "\{\"name\": \"{name}\", \"parts\": 1, {more} \"recipients\": [{groups.join(",")}]}"
}

pub fn due(time: Str) -> Text { "\"deadline\": \"2027-01-{time}\"," }

pub fn expiring(time: Str) -> Text { due(time) + `"expires": true,` }
