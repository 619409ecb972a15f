// One carrier's schedule. It can only grow by `send`, which keeps to the limits and the sending
// hours, so no choice of who goes next can break them.
import ./carrier { Carrier, Count, Parts, Quota, Slot, Tick }
import ./delays { Cause }
import ./sending_hours { SendingHours }

// Messages that are alike in size and sending hours, and go through the same carrier. They join
// its queue at the second `ready`.
pub data Batch { messages: Count, parts: Parts, hours: SendingHours, ready: Int }

// A period of constant rate, in which messages of one batch leave back to back. Each takes `slot`
// ticks.
pub data Run { batch: Size, messages: Count, parts: Parts, from: Tick, slot: Slot }

pub fn Run.end(self) -> Tick { @from + i128(@messages) * @slot }

// What a batch may do from now on. The answer can change at `until`, or when anything is sent.
pub data Outlook { room: Count, obstacle: Cause?, until: Tick }

pub type Schedule {
  pub readonly carrier: Carrier,
  pub readonly batches: List<Batch>,
  pub readonly runs: List<Run>,
  pub readonly waiting: List<Count>,  // For each batch, the messages that aren't in a run.
  pub readonly now: Tick,
  pub readonly horizon: Int,   // Nothing is scheduled from this second on.
  spent: List<Map<Int, Int>>,  // For each quota, what the runs use of it in each period.
}

pub fn Schedule.new(
  take carrier: Carrier,
  take batches: List<Batch>,
  start: Int,
  horizon: Int,
) -> Schedule {
  require start >= 0

  Schedule {
    runs: [],
    waiting: batches.map(batch => batch.messages),
    now: carrier.pace.ticks_per_second() * start,
    horizon,
    spent: List.filled(carrier.quotas.size, Map<Int, Int>()),
    carrier,
    batches,
  }
}

pub fn Schedule.tick_at(self, second: Int) -> Tick { @carrier.pace.ticks_per_second() * second }

// These convert ticks to whole seconds.
pub fn Schedule.rounded_down(self, ticks: Tick) -> Int { Int(ticks.floor_div(@tick_at(1))) }
pub fn Schedule.rounded_up(self, ticks: Tick) -> Int { @rounded_down(ticks + @tick_at(1) - 1) }

// Returns how many of a batch's messages could leave back to back, starting now. A message only
// starts if all of it fits before the sending hours close, and inside one period of each quota.
pub fn Schedule.outlook(self, batch: Size) -> Outlook {
  parts = @batches[batch].parts
  second = @rounded_down(@now)
  var room = @waiting[batch], edge = @horizon
  var cause_at_edge = Cause.limit(@carrier.pace.tighter_limit(parts))

  for index, quota in @carrier.quotas {
    period = @carrier.clock.period_at(second, quota.limit.per.seconds)
    left = quota.allowance(period.number) - (@spent[index].get(period.number) else 0)
    affordable = left / quota.limit.unit.cost(parts)
    if affordable == 0 { return @held(:limit(quota.limit), period.end) }
    room = min(room, affordable)
    if period.end < edge {
      edge = period.end
      cause_at_edge = :limit(quota.limit)
    }
  }

  stretch = @batches[batch].hours.stretch_at(second)
  if not stretch.is_open { return @held(:quiet_hours, stretch.end) }
  if stretch.end <= edge {
    edge = stretch.end
    cause_at_edge = :quiet_hours
  }

  slot = @carrier.pace.slot(parts)
  last_start = @tick_at(edge) - slot
  if @now > last_start { return @held(cause_at_edge, edge) }
  fitting = (last_start - @now) / slot + 1
  Outlook { room: Count(min(i128(room), fitting)), obstacle: none, until: last_start + 1 }
}

fn Schedule.held(self, cause: Cause, until_second: Int) -> Outlook {
  Outlook { room: 0, obstacle: cause, until: @tick_at(until_second) }
}

// Sends as many of a batch's messages as there's room for, but starts none at or after `until`.
pub fn Schedule.send(edit self, batch: Size, until: Tick) {
  require until > @now

  parts = @batches[batch].parts
  slot = @carrier.pace.slot(parts)
  messages = Count(min(i128(@outlook(batch).room), (until - @now - 1) / slot + 1))
  if messages == 0 { return }

  second = @rounded_down(@now)
  for index, quota in @carrier.quotas {
    period = @carrier.clock.period_at(second, quota.limit.per.seconds)
    @spent[index].get_or_insert(period.number, 0) += messages * quota.limit.unit.cost(parts)
  }

  run = Run { batch, messages, parts, from: @now, slot }
  @runs.push(run)
  @waiting[batch] -= messages
  @now = run.end()
}

// Leaves the carrier idle.
pub fn Schedule.wait(edit self, until: Tick) {
  require until > @now

  @now = until
}
