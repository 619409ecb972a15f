// The hours in which recipients may be sent messages. All other hours are quiet.
import time
import ./wall_clock { WallClock, day, minute }

type SecondOfDay = Int where 0 <= it <= day

// Part of every day, from `opens` to just before `closes`. It runs through midnight if it closes
// at an earlier time than it opens.
pub data Window { opens: SecondOfDay, closes: SecondOfDay } where opens != closes and opens < day

pub const all_day = Window { opens: 0, closes: day }

// Reads a window such as 07:00-19:00.
pub fn Window.parse(text: Str) -> Window? {
  (first, second) = text.cut('-')
  opens = try parse_time(first)
  closes = try parse_time(try second)
  if opens == closes or opens == day { none } else { Window { opens, closes } }
}

fn parse_time(text: Str) -> SecondOfDay? {
  if text == "24:00" { return day }
  if text.size != "hh:mm".size { return none }
  parsed = try time.TimeOfDay.parse(text)
  (parsed.hour * 60 + parsed.minute) * minute
}

fn Window.covers(self, time_of_day: Int) -> Bool {
  if @opens < @closes {
    @opens <= time_of_day < @closes
  } else {
    time_of_day >= @opens or time_of_day < @closes
  }
}

pub spec fn Window.includes(self, time_of_day: Int) -> Bool {
  if @opens < @closes {
    @opens <= time_of_day < @closes
  } else {
    not (@closes <= time_of_day < @opens)
  }
}

pub spec fn include(windows: [Window], time_of_day: Int) -> Bool {
  any window in windows { window.includes(time_of_day) }
}

// Whether they're in order within one day, with quiet hours between each and the next. Then a
// stretch has only a few pieces, however many windows there are.
pub spec fn are_apart(windows: [Window]) -> Bool {
  (every window in windows { window.opens < window.closes })
    and every i in 1..windows.size { windows[i - 1].closes < windows[i].opens }
}

// Joins the windows that touch or overlap.
pub fn join_windows(windows: [Window]) -> List<Window> {
  claim are_apart(result)
  claim every second in 0..day { include(result, second) == include(windows, second) }

  sorted = split_at_midnight(windows).sorted_by(window => window.opens)
  var joined = List<Window>()
  for at, window in sorted {
    invariant are_apart(joined)
    invariant every second in 0..day { include(joined, second) == include(sorted[..at], second) }

    if joined.last() is some(last) and window.opens <= last.closes {
      joined[joined.size - 1] = Window {
        opens: last.opens,
        closes: max(last.closes, window.closes),
      }
    } else {
      joined.push(window)
    }
  }

  joined
}

fn split_at_midnight(windows: [Window]) -> List<Window> {
  claim every window in result { window.opens < window.closes }
  claim every second in 0..day { include(result, second) == include(windows, second) }

  var split = List<Window>()
  for window in windows {
    if window.opens < window.closes {
      split.push(window)
    } else {
      split.push(Window { opens: window.opens, closes: day })
      if window.closes > 0 { split.push(Window { opens: 0, closes: window.closes }) }
    }
  }

  split
}

pub data SendingHours { clock: Frozen<WallClock>, windows: List<Window> }

// Whether the recipient's clock shows a time inside one of the windows at this second.
pub spec fn SendingHours.allow(self, second: Int) -> Bool {
  opaque
  include(@windows, @clock.shows(second).floor_mod(day))
}

pub spec fn SendingHours.keep_time(self, first: Int, last: Int) -> Bool {
  @clock.keeps_time(@clock.name, first, last)
}

// Hours that have the same zone and windows allow the same seconds.
pub proof fn same_hours(a: SendingHours, b: SendingHours, first: Int, last: Int) {
  require a.keep_time(first, last), b.keep_time(first, last)
  require a.clock.name == b.clock.name and a.windows == b.windows
  claim every second in first..=last { a.allow(second) == b.allow(second) }
}

// Sending is allowed, or isn't, at every second before `end`.
pub data Stretch { is_open: Bool, end: Int }

// Returns how long the hours stay open, or stay quiet. It looks no more than a day ahead.
pub fn SendingHours.stretch_at(self, from: Int) -> Stretch {
  claim from < result.end <= from + day
  claim every second in from..result.end { @allow(second) == result.is_open }
  claim result.end == from + day or @allow(result.end) != result.is_open

  limit = from + day
  var stretch = @piece_at(from, limit)
  while stretch.end < limit {
    next = @piece_at(stretch.end, limit)
    if next.is_open != stretch.is_open { break }
    stretch = next
  }

  stretch
}

// Returns a stretch that stops at the next midnight, clock change or edge of any window.
fn SendingHours.piece_at(self, from: Int, limit: Int) -> Stretch {
  require from < limit
  claim from < result.end <= limit
  claim every second in from..result.end { @allow(second) == result.is_open }

  steady = @clock.steady_from(from, limit)
  time_of_day = steady.reading.floor_mod(day)
  Stretch {
    is_open: @windows.any(window => window.covers(time_of_day)),
    end: min(steady.end, from + next_edge(@windows, time_of_day) - time_of_day),
  }
}

fn next_edge(windows: [Window], after: Int) -> Int {
  require after < day
  claim after < result <= day
  claim every window in windows {
    not (after < window.opens < result) and not (after < window.closes < result)
  }

  var edge = day
  for window in windows {
    if window.opens > after { edge = min(edge, window.opens) }
    if window.closes > after { edge = min(edge, window.closes) }
  }

  edge
}
