// What the clocks show in one time zone. A `second` counts from 1970 in UTC, and a `reading` counts
// from 1970 on the local clock.
import tzdata
import zone

pub const minute = 60
pub const hour = 3600
pub const day = 86_400

// The length of a clock hour or a calendar day, in seconds.
pub type PeriodLength = Int where it == hour or it == day

// The clocks are `offset` seconds ahead of UTC from the second `at` on.
data Change { at: Int, offset: zone.OffsetSeconds }

// A zone's changes are copied into a list, so that proofs can rely on there being no others.
pub type WallClock {
  pub readonly name: Text,
  first_offset: zone.OffsetSeconds,
  changes: List<Change>,
}
  claim every i in 0..@changes.size {
    every j in 0..i { @changes[j].at < @changes[i].at }
  }

// Returns a clock that agrees with the zone from the second `first` to the second `last`.
pub fn WallClock.of(name: Str, source: zone.Zone, first: Int, last: Int) -> WallClock {
  claim result.name == name and result.follows(source, first, last)

  var changes = List<Change>(), after = Moment.from_seconds(first)
  end = Moment.from_seconds(last)
  first_offset = source.offset_at(after).seconds
  while source.next_change(after) is some(at) and at <= end {
    invariant first <= after.seconds() and after == Moment.from_seconds(after.seconds())
    invariant every change in changes { change.at <= after.seconds() }
    invariant every moment: Moment {
      if first <= moment.seconds() and moment <= after {
        offset_in(first_offset, changes, moment.seconds()) == source.offset_at(moment).seconds
      }
    }

    if at != Moment.from_seconds(at.seconds()) { panic("a zone changes on a whole second") }
    changes.push(Change { at: at.seconds(), offset: source.offset_at(at).seconds })
    after = at
  }

  WallClock { name, first_offset, changes }
}

// Whether the clock shows the zone's local time at every second from `first` to `last`.
pub spec fn WallClock.follows(self, source: zone.Zone, first: Int, last: Int) -> Bool {
  opaque
  every second in first..=last {
    Moment.checked_from_seconds(second) is some(moment)
      and @shows(second) == second + source.offset_at(moment).seconds
  }
}

// Whether this is the clock of the named zone, from the second `first` to the second `last`.
pub spec fn WallClock.keeps_time(self, name: Str, first: Int, last: Int) -> Bool {
  @name == name
    and name.size <= Size.max_items()
    and tzdata.load(name) returns _
    and tzdata.load(name) is some(source)
    and @follows(source, first, last)
}

spec fn offset_in(first_offset: Int, changes: [Change], second: Int) -> Int {
  match changes.find_last_where(change => change.at <= second) {
    some(index) => changes[index].offset
    none => first_offset
  }
}

// What the clock shows at this second.
pub spec fn WallClock.shows(self, second: Int) -> Int {
  opaque
  second + offset_in(@first_offset, @changes, second)
}

// The clock shows `reading`, and runs on without a jump until the second `end`.
pub data Steady { reading: Int, end: Int }

// Reads the clock at `from`, and looks for a jump as far ahead as `limit`.
pub fn WallClock.steady_from(self, from: Int, limit: Int) -> Steady {
  require from < limit
  claim from < result.end <= limit
  claim result.reading == @shows(from)
  claim every second in from..result.end { @shows(second) == result.reading + (second - from) }

  passed = @changes.partition_point(change => change.at <= from)
  offset = if passed == 0 { @first_offset } else { @changes[passed - 1].offset }
  end = if passed == @changes.size { limit } else { min(limit, @changes[passed].at) }
  Steady { reading: from + offset, end }
}

// Numbers the clock hours, or the calendar days. An hour that the clock shows twice has one number.
pub spec fn WallClock.period_number(self, second: Int, length: PeriodLength) -> Int {
  @shows(second).floor_div(length)
}

// A clock hour or a calendar day, and the first second that's outside it.
pub data Period { number: Int, end: Int }

pub fn WallClock.period_at(self, from: Int, length: PeriodLength) -> Period {
  claim from < result.end
  claim every second in from..result.end { @period_number(second, length) == result.number }
  claim @period_number(result.end, length) != result.number

  number = periods_in(@steady_from(from, from + 1).reading, length)
  var end = from
  loop {
    steady = @steady_from(end, end + length)
    elapsed = steady.reading - number * length
    if not (0 <= elapsed < length) { return Period { number, end } }
    end = min(steady.end, end + length - elapsed)
  }
}

// Dividing by a constant is much faster, and a forecast spends a lot of its time here.
fn periods_in(reading: Int, length: PeriodLength) -> Int {
  if length == hour { reading.floor_div(hour) } else { reading.floor_div(day) }
}
