// Accounts for the time between a batch's start and its finish.
import ./carrier { Limit, Tick }

// `limit` is waiting for an hourly or daily limit, or sending at a per-second one. `queue` is
// waiting while other campaigns send at a per-second limit.
pub type Cause = quiet_hours | limit(Limit) | queue(Limit)

pub type Delays { ticks: Map<Cause, Tick> = Map() }

pub fn Delays.zero() -> Delays { Delays {} }

pub fn Delays.add(edit self, cause: Cause, ticks: Tick) { @ticks.get_or_insert(cause, 0) += ticks }

pub fn Delays.add_all(edit self, other: Delays) {
  for cause, ticks in other.ticks { @add(cause, ticks) }
}

pub fn Delays.subtract_all(edit self, other: Delays) {
  for cause, ticks in other.ticks { @add(cause, -ticks) }
}

pub fn Delays.longest_first(self) -> List<(Cause, Tick)> {
  @ticks
    .map((cause, ticks) => (cause, ticks))
    .filter(entry => entry.1 != 0)
    .sorted_by(entry => -entry.1)
}

pub fn seconds_on(time_spent: [(Cause, Int)], cause: Cause) -> Int {
  time_spent.first_where(entry => entry.0 == cause)?.1 else 0
}
