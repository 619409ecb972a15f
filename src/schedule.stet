// One carrier's schedule. It can only grow by `send`, which keeps to the limits and the sending
// hours, so no choice of who goes next can break them.
part blocked, per_second

import ./carrier { Carrier, Count, Parts, Quota, Slot, Tick, Unit }
import ./delays { Cause }
import ./sending_hours { SendingHours }

// Messages that are alike in size and sending hours, and go through the same carrier. They join
// its queue at the second `ready`. Any that haven't ended by the second `expiry` are never sent.
pub data Batch {
  messages: Count,
  parts: Parts,
  hours: SendingHours,
  ready: Int,
  expiry: Int? = none,
}

// A period of constant rate, in which messages of one batch leave back to back. Each takes `slot`
// ticks.
pub data Run { batch: Size, messages: Count, parts: Parts, from: Tick, slot: Slot }

pub fn Run.end(self) -> Tick { @from + i128(@messages) * @slot }

// What a batch may do from now on. The answer can change at `until`, or when anything is sent.
pub data Outlook { room: Count, obstacle: Cause?, until: Tick }

pub type Schedule {
  pub readonly carrier: Carrier,
  pub readonly batches: List<Batch>,
  pub readonly runs: List<Run>,
  pub readonly waiting: List<Count>,  // For each batch, the messages that aren't in a run.
  pub readonly now: Tick,
  pub readonly horizon: Int,   // Nothing is scheduled from this second on.
  spent: List<Map<Int, Int>>,  // For each quota, what the runs use of it in each period.
}
  claim @waiting.size == @batches.size and @spent.size == @carrier.quotas.size
  claim every run in @runs {
    run.batch < @batches.size
      and run.messages > 0
      and run.parts == @batches[run.batch].parts
      and run.slot == @carrier.pace.slot(run.parts)
  }

  // Sent and waiting messages add up to the number submitted.
  claim every index, batch in @batches { sent(@runs, index) + @waiting[index] == batch.messages }

  // Runs never overlap.
  claim every i in 1..@runs.size { end_of(@runs[i - 1]) <= @runs[i].from }
  claim every run in @runs { end_of(run) <= @now }

  // Nothing is sent before its batch is ready, or after the forecast ends.
  claim every run in @runs { tick_of(@carrier, @batches[run.batch].ready) <= run.from }
  claim every run in @runs { end_of(run) <= tick_of(@carrier, @horizon) }

  // No part of a message goes out after its batch expires.
  claim every run in @runs {
    if @batches[run.batch].expiry is some(second) { end_of(run) <= tick_of(@carrier, second) }
  }

  // No run touches a second of its recipients' quiet hours.
  claim every run in @runs { is_in_hours(@carrier, run, @batches[run.batch].hours) }

  // No hourly or daily limit is exceeded, and no run crosses from one of its periods to the next.
  claim every quota in @carrier.quotas {
    every run in @runs { is_in_one_period(@carrier, run, quota) }
  }
  claim every quota in @carrier.quotas {
    every period: Int {
      earlier_usage(quota, period) + usage(@carrier, @runs, quota, period) <= quota.limit.max
    }
  }

  claim every index, quota in @carrier.quotas {
    every period: Int {
      (@spent[index].get(period) else 0) == usage(@carrier, @runs, quota, period)
    }
  }

  // The limits and the batches are never swapped for others, and time only goes forward.
  claim every method {
    identical(@carrier, old @carrier)
      and identical(@batches, old @batches)
      and @horizon == old @horizon
      and @now >= old @now
  }

pub spec fn sent(runs: [Run], batch: Int) -> Int {
  runs.sum(run => if run.batch == batch { run.messages } else { 0 })
}

pub spec fn end_of(run: Run) -> Int { run.from + run.messages * run.slot }

// How many of a run's messages have ended by this tick.
pub spec fn ended_in(run: Run, tick: Int) -> Int {
  claim 0 <= result <= run.messages
  claim if run.messages > 0 { (result == run.messages) == (end_of(run) <= tick) }

  if tick <= run.from { 0 } else { min((tick - run.from) / run.slot, run.messages) }
}

pub spec fn ended(runs: [Run], batch: Int, tick: Int) -> Int {
  runs.sum(run => if run.batch == batch { ended_in(run, tick) } else { 0 })
}

// Whether every one of a batch's messages is scheduled, and has ended by this second.
pub spec fn Schedule.is_done_by(self, batch: Int, second: Int) -> Bool {
  0 <= batch < @batches.size
    and sent(@runs, batch) == @batches[batch].messages
    and every run in @runs {
      if run.batch == batch { end_of(run) <= tick_of(@carrier, second) }
    }
}

pub spec fn tick_of(carrier: Carrier, second: Int) -> Int {
  carrier.pace.ticks_per_second() * second
}

spec fn second_of(carrier: Carrier, tick: Int) -> Int {
  tick.floor_div(carrier.pace.ticks_per_second())
}

spec fn is_in_hours(carrier: Carrier, run: Run, hours: SendingHours) -> Bool {
  every second in second_of(carrier, run.from)..=second_of(carrier, end_of(run) - 1) {
    hours.allow(second)
  }
}

spec fn period_of(carrier: Carrier, quota: Quota, second: Int) -> Int {
  carrier.clock.period_number(second, quota.limit.per.seconds)
}

spec fn is_in_one_period(carrier: Carrier, run: Run, quota: Quota) -> Bool {
  first = second_of(carrier, run.from)
  every second in first..=second_of(carrier, end_of(run) - 1) {
    period_of(carrier, quota, second) == period_of(carrier, quota, first)
  }
}

// The parts or messages that the runs send in one of a quota's periods.
spec fn usage(carrier: Carrier, runs: [Run], quota: Quota, period: Int) -> Int {
  runs.sum(run => if period_of(carrier, quota, second_of(carrier, run.from)) != period {
    0
  } else if quota.limit.unit == :parts {
    run.messages * run.parts
  } else {
    run.messages
  })
}

spec fn earlier_usage(quota: Quota, period: Int) -> Int {
  if period == quota.first_period { quota.used } else { 0 }
}

// Whether a quota has room for this many messages in one period, from the second `first` to just
// before `end`.
spec fn Schedule.quota_has_room(
  self,
  index: Int,
  parts: Parts,
  messages: Int,
  first: Int,
  end: Int,
) -> Bool {
  require 0 <= index < @carrier.quotas.size

  quota = @carrier.quotas[index]
  period = period_of(@carrier, quota, first)
  (every second in first..end { period_of(@carrier, quota, second) == period })
    and earlier_usage(quota, period)
        + (@spent[index].get(period) else 0)
        + messages * quota.limit.unit.cost(parts)
      <= quota.limit.max
}

// Whether this many of a batch's messages, sent from this tick, would keep to its hours, to every
// quota and to the horizon.
pub spec fn Schedule.has_room(self, batch: Int, messages: Int, from: Int) -> Bool {
  require 0 <= batch < @batches.size

  parts = @batches[batch].parts
  first = second_of(@carrier, from)
  end = second_of(@carrier, from + messages * @carrier.pace.slot(parts) - 1) + 1
  end <= @horizon
    and (every second in first..end { @batches[batch].hours.allow(second) })
    and every index in 0..@carrier.quotas.size {
      @quota_has_room(index, parts, messages, first, end)
    }
}

// Whether none of a batch's messages could start at any tick from now to just before `until`.
pub spec fn Schedule.is_blocked(self, batch: Int, until: Int) -> Bool {
  0 <= batch < @batches.size and every tick in @now..until { not @has_room(batch, 1, tick) }
}

// Whether a message that started now, or later, would end after its batch expires.
pub spec fn Schedule.is_out_of_time(self, batch: Int) -> Bool {
  0 <= batch < @batches.size
    and @batches[batch].expiry is some(second)
    and @now + @carrier.pace.slot(@batches[batch].parts) > tick_of(@carrier, second)
}

// Whether a batch has nothing that could start from now to just before `until`.
pub spec fn Schedule.is_stopped(self, batch: Int, until: Int) -> Bool {
  0 <= batch < @batches.size
    and (@waiting[batch] == 0
      or tick_of(@carrier, @batches[batch].ready) >= until
      or @is_out_of_time(batch)
      or @is_blocked(batch, until))
}

// Whether no message may run on from the second `first` into the second `edge`.
spec fn Schedule.turns_at(self, first: Int, edge: Int) -> Bool {
  edge == @horizon or any quota in @carrier.quotas {
    every second in first..edge {
      period_of(@carrier, quota, second) != period_of(@carrier, quota, edge)
    }
  }
}

pub spec fn Schedule.is_ready(self, batch: Int) -> Bool {
  0 <= batch < @batches.size and tick_of(@carrier, @batches[batch].ready) <= @now
}

pub fn Schedule.new(
  take carrier: Carrier,
  take batches: List<Batch>,
  start: Int,
  horizon: Int,
) -> Schedule {
  require start >= 0
  claim identical(result.carrier, carrier) and identical(result.batches, batches)
  claim result.horizon == horizon and result.now == tick_of(carrier, start)
  claim result.runs.is_empty()

  Schedule {
    runs: [],
    waiting: batches.map(batch => batch.messages),
    now: carrier.pace.ticks_per_second() * start,
    horizon,
    spent: List.filled(carrier.quotas.size, Map<Int, Int>()),
    carrier,
    batches,
  }
}

pub fn Schedule.tick_at(self, second: Int) -> Tick { @carrier.pace.ticks_per_second() * second }

// These convert ticks to whole seconds.
pub fn Schedule.rounded_down(self, ticks: Tick) -> Int { Int(ticks.floor_div(@tick_at(1))) }
pub fn Schedule.rounded_up(self, ticks: Tick) -> Int { @rounded_down(ticks + @tick_at(1) - 1) }

// What's left of the carrier's quota at this position, in one of its periods.
pub fn Schedule.quota_left(self, index: Size, period: Int) -> Int {
  @carrier.quotas[index].allowance(period) - (@spent[index].get(period) else 0)
}

// Whether the time has reached an expiry, which is a second, or none for never.
pub fn Schedule.has_reached(self, expiry: Int?) -> Bool {
  expiry is some(second) and @tick_at(second) <= @now
}

// Whether a message that started now would end by its batch's expiry. That stops being so just
// before the expiry is reached, once there's less time left than a message takes.
pub fn Schedule.has_time_for_one(self, batch: Size) -> Bool {
  claim result == not @is_out_of_time(batch)

  @unexpired(batch, 1) == 1
}

// Returns the ticks from now until a batch expires, which are negative once that's past.
pub fn Schedule.time_left(self, batch: Size) -> Tick? {
  @tick_at(try @batches[batch].expiry) - @now
}

// Returns how many of these messages, sent back to back from now, would end before they expire.
fn Schedule.unexpired(self, batch: Size, messages: Count) -> Count {
  claim result <= messages
  claim (result > 0) == (messages > 0 and not @is_out_of_time(batch))
  claim if result > 0 and @batches[batch].expiry is some(second) {
    @now + result * @carrier.pace.slot(@batches[batch].parts) <= tick_of(@carrier, second)
  }

  ticks = @time_left(batch) else return messages
  if ticks < 0 { return 0 }
  Count(min(i128(messages), ticks / @carrier.pace.slot(@batches[batch].parts)))
}

// Returns how many of a batch's messages could leave back to back, starting now. A message only
// starts if all of it fits before the sending hours close, and inside one period of each quota.
// Expiry is left to `send`, so that batches which expire at different times can share an outlook.
pub fn Schedule.outlook(self, batch: Size) -> Outlook {
  require batch < @batches.size
  claim result.room <= @waiting[batch]
  claim result.room == 0 or @has_room(batch, result.room, @now)

  // A batch is only held while not even one of its messages could start.
  claim (result.room > 0) == (result.obstacle is none and @waiting[batch] > 0)
  claim if result.obstacle is not none { @is_blocked(batch, result.until) }
  claim result.until > @now or not @has_room(batch, 1, @now)

  parts = @batches[batch].parts
  second = @rounded_down(@now)
  var room = @waiting[batch], edge = @horizon
  var cause_at_edge = Cause.limit(@carrier.pace.tighter_limit(parts))

  for index, quota in @carrier.quotas {
    invariant room <= @waiting[batch] and edge <= @horizon
    invariant (room > 0) == (@waiting[batch] > 0) and @turns_at(second, edge)
    invariant every done in 0..index { @quota_has_room(done, parts, room, second, edge) }

    period = @carrier.clock.period_at(second, quota.limit.per.seconds)
    affordable = @quota_left(index, period.number) / quota.limit.unit.cost(parts)
    if affordable == 0 {
      proof quota_blocks(self, batch, index, period.end)
      return @held(:limit(quota.limit), period.end)
    }

    room = min(room, affordable)
    if period.end < edge {
      edge = period.end
      cause_at_edge = :limit(quota.limit)
    }
  }

  stretch = @batches[batch].hours.stretch_at(second)
  if not stretch.is_open {
    // Look again at the edge, since the clocks may go back into a period that's used up.
    end = min(stretch.end, edge)
    proof quiet_blocks(self, batch, end)
    return @held(:quiet_hours, end)
  }

  if stretch.end <= edge {
    edge = stretch.end
    cause_at_edge = :quiet_hours
  }

  slot = @carrier.pace.slot(parts)
  last_start = @tick_at(edge) - slot
  if @now > last_start {
    proof edge_blocks(self, batch, edge)
    return @held(cause_at_edge, edge)
  }

  fitting = (last_start - @now) / slot + 1
  messages = Count(min(i128(room), fitting))
  prove @now + messages * slot <= edge * @carrier.pace.ticks_per_second()
  prove second_of(@carrier, @now + messages * slot - 1) < edge
  prove every index in 0..@carrier.quotas.size {
    @quota_has_room(index, parts, messages, second, edge)
  }

  Outlook { room: messages, obstacle: none, until: last_start + 1 }
}

fn Schedule.held(self, cause: Cause, until_second: Int) -> Outlook {
  Outlook { room: 0, obstacle: cause, until: @tick_at(until_second) }
}

// Sends as many of a batch's messages as there's room and time for, but starts none from `until`
// on.
pub fn Schedule.send(edit self, batch: Size, until: Tick) {
  require until > @now
  proved require @is_ready(batch)

  // It sends something just when a waiting message has room, and would end before it expires.
  claim (@runs.size > old @runs.size)
    == ((old @waiting)[batch] > 0
      and (old self).has_room(batch, 1, old @now)
      and not (old self).is_out_of_time(batch))

  // It adds at most one run, which starts now, and time only moves to the end of that.
  claim if @runs.size == old @runs.size {
    @runs == old @runs and @now == old @now
  } else {
    @runs.last() is some(run)
      and @runs == old @runs + [run]
      and run.batch == batch
      and run.from == old @now
      and end_of(run) - run.slot < until
      and end_of(run) == @now
  }

  claim every index in 0..@waiting.size { @waiting[index] <= (old @waiting)[index] }

  parts = @batches[batch].parts
  slot = @carrier.pace.slot(parts)
  room = @outlook(batch).room
  messages = @unexpired(batch, Count(min(i128(room), (until - @now - 1) / slot + 1)))
  if messages == 0 { return }

  prove second_of(@carrier, @now + messages * slot - 1)
    <= second_of(@carrier, @now + room * slot - 1)
  prove @has_room(batch, messages, @now)  // Fewer messages than there's room for end no later.
  proof has_room_for_one(self, batch, messages)  // The first claim asks about a single message.
  run = Run { batch, messages, parts, from: @now, slot }
  prove is_in_hours(@carrier, run, @batches[batch].hours)
  prove every quota in @carrier.quotas { is_in_one_period(@carrier, run, quota) }
  second = @rounded_down(@now)
  for index, quota in @carrier.quotas {
    invariant @spent.size == @carrier.quotas.size
    invariant every later in index..@spent.size { identical(@spent[later], (old @spent)[later]) }
    invariant every done in 0..index {
      every period: Int {
        (@spent[done].get(period) else 0)
          == usage(@carrier, @runs + [run], @carrier.quotas[done], period)
      }
    }

    period = @carrier.clock.period_at(second, quota.limit.per.seconds)
    @spent[index].get_or_insert(period.number, 0) += messages * quota.limit.unit.cost(parts)
  }

  @runs.push(run)
  @waiting[batch] -= messages
  @now = run.end()
}

// Leaves the carrier idle.
pub fn Schedule.wait(edit self, until: Tick) {
  require until > @now
  claim @now == until and @runs == old @runs and @waiting == old @waiting

  @now = until
}
