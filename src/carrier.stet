// A carrier's limits, and the pace that its per-second limits set.
import json { Json }
import ./wall_clock { WallClock, day, hour }

// Up to this size, times can be worked out exactly in a Tick.
pub const max_count = 1_000_000_000_000

// The header that joins a message's parts counts them in one byte.
pub const max_parts = 255

pub type Count = Int where 0 <= it <= max_count
pub type PositiveCount = Int where 1 <= it <= max_count
pub type Parts = Int where 1 <= it <= max_parts

// A time since 1970, or a length of time, in the fractions of a second that a Pace chooses.
pub type Tick = i128

// The ticks that one message takes.
pub type Slot = Int where 1 <= it <= max_parts * max_count

pub table Unit | noun: Str {
  parts        | "part"
  messages     | "message"
}

pub table Per | seconds: Int | phrase: Str {
  second      | 1            | "a second"
  hour        | hour         | "an hour"
  day         | day          | "a day"
}

pub data Limit { max: PositiveCount, unit: Unit, per: Per }

pub Unit is Json
pub Per is Json
pub Limit is Json

// How much of a limit one message uses.
pub fn Unit.cost(self, parts: Parts) -> Parts {
  match self {
    :parts => parts
    :messages => 1
  }
}

// The per-second limits, of which a carrier has one or both. Sending is spread evenly: at 4 parts a
// second, a part leaves every quarter of a second. So a message can run on into the next second.
pub data Pace { parts: PositiveCount?, messages: PositiveCount? }
  where parts is not none or messages is not none

pub fn Pace.max_per_second(self, unit: Unit) -> PositiveCount? {
  match unit {
    :parts => @parts
    :messages => @messages
  }
}

// Both limits divide this, so no time is ever rounded.
pub fn Pace.ticks_per_second(self) -> Tick {
  claim 1 <= result <= max_count * max_count

  i128(@parts else 1) * (@messages else 1)
}

// The least time from one part to the next, or from one message to the next.
pub fn Pace.gap(self, unit: Unit) -> Count {
  claim match @max_per_second(unit) {
    some(max) => result * max == @ticks_per_second()
    none => result == 0
  }

  match unit {
    :parts => if @parts is none { 0 } else { @messages else 1 }
    :messages => if @messages is none { 0 } else { @parts else 1 }
  }
}

// How long one message takes up the carrier.
pub fn Pace.slot(self, parts: Parts) -> Slot {
  claim every unit: Unit { result >= unit.cost(parts) * @gap(unit) }

  // It's no longer than one of the limits needs.
  claim result == parts * @gap(:parts) or result == @gap(:messages)
  claim result <= max_parts * @ticks_per_second()

  max(parts * @gap(:parts), @gap(:messages))
}

// The per-second limit that sets the speed for messages of this size. A tie goes to parts.
pub fn Pace.tighter_limit(self, parts: Parts) -> Limit {
  unit: Unit = if parts * @gap(:parts) >= @gap(:messages) { :parts } else { :messages }
  Limit { max: @max_per_second(unit) else panic("only a limit makes a gap"), unit, per: :second }
}

// An hourly or daily limit. Other traffic has `used` some of it in the hour or day that's numbered
// `first_period`, which is when the forecast starts.
pub data Quota { limit: Limit, used: Count, first_period: Int }
  where limit.per != :second and used <= limit.max

pub fn Quota.allowance(self, period: Int) -> Count {
  if period == @first_period { @limit.max - @used } else { @limit.max }
}

// Its hours and days go by `clock`.
pub data Carrier { name: Text, clock: Frozen<WallClock>, pace: Pace, quotas: List<Quota> }

// Lists them by second, hour and day, with parts before messages.
pub fn Carrier.limits(self) -> List<Limit> {
  per_second = Unit.all.filter_map(unit => @pace.max_per_second(unit)
    .map(max => Limit { max, unit, per: :second }))
  (per_second + @quotas.map(quota => quota.limit)).sorted_by(
    limit => (limit.per.seconds, Int(limit.unit))
  )
}

// Gives one of its limits a new figure. What's been used stays spent.
pub fn Carrier.set_max(edit self, limit: Limit, max: PositiveCount) {
  match (limit.per, limit.unit) {
    (:second, :parts) => @pace = Pace { ..@pace, parts: max }
    (:second, :messages) => @pace = Pace { ..@pace, messages: max }
    else => for edit quota in @quotas {
      if quota.limit.per == limit.per and quota.limit.unit == limit.unit { quota.limit.max = max }
    }
  }
}
