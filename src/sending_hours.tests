import ./helpers { at, hours_in }

fn in_nairobi(windows: Str, from: Str) -> Stretch {
  hours_in("Africa/Nairobi", windows).stretch_at(at("2027-01-{from}+03:00"))
}

fn open_until(end: Str) -> Stretch { Stretch { is_open: true, end: at("2027-01-{end}+03:00") } }
fn quiet_until(end: Str) -> Stretch { Stretch { is_open: false, end: at("2027-01-{end}+03:00") } }

test "reads a window" {
  expect Window.parse("07:30-19:00") == Window { opens: 27_000, closes: 68_400 }
  expect Window.parse("00:00-24:00") == Window { opens: 0, closes: 86_400 }
}

// The claims about a plan take each window as it's parsed.
test "a window can open or close at any minute" {
  for hours in 0..24 {
    for minutes in 0..60 {
      text = "{hours.zero_pad(2)}:{minutes.zero_pad(2)}"
      second = hours * 3600 + minutes * 60
      expect Window.parse("{text}-24:00") == Window { opens: second, closes: 86_400 }
      if text != "12:34" {
        expect Window.parse("12:34-{text}") == Window { opens: 45_240, closes: second }
      }
    }
  }
}

test "refuses a window that's malformed, or could mean either always or never" {
  text =
    each("", "07:00", "7:00-19:00", "07:00-24:01", "07:00:30-19:00", "08:00-08:00", "24:00-00:00")
  expect Window.parse(text) is none
}

test "a window includes its first second, and not its last" {
  expect in_nairobi("07:00-19:00", "08T06:59:59") == quiet_until("08T07:00:00")
  expect in_nairobi("07:00-19:00", "08T07:00:00") == open_until("08T19:00:00")
  expect in_nairobi("07:00-19:00", "08T18:59:59") == open_until("08T19:00:00")
  expect in_nairobi("07:00-19:00", "08T19:00:00") == quiet_until("09T07:00:00")
}

test "midnight, and windows that touch or overlap, make no pause" {
  expect in_nairobi("21:00-06:00", "08T22:00:00") == open_until("09T06:00:00")
  expect in_nairobi("00:00-06:00 21:00-24:00", "08T22:00:00") == open_until("09T06:00:00")
  expect in_nairobi("12:00-15:00 08:00-12:00 09:00-10:00", "08T08:00:00")
    == open_until("08T15:00:00")
}

test "hours that never change are followed for a day" {
  expect in_nairobi("00:00-24:00", "08T10:00:00") == open_until("09T10:00:00")
  expect in_nairobi("", "08T10:00:00") == quiet_until("09T10:00:00")
}

test "quiet hours follow the recipient's clock when it changes" {
  expect hours_in("Europe/London", "08:00-20:00").stretch_at(at("2027-03-27T20:00:00Z"))
    == Stretch { is_open: false, end: at("2027-03-28T07:00:00Z") }
  expect hours_in("Europe/London", "01:30-20:00").stretch_at(at("2027-03-27T20:00:00Z"))
    == Stretch { is_open: false, end: at("2027-03-28T01:00:00Z") }
}
