// The proof that a batch is only held while none of its messages could start. Nothing here is run.
part of schedule

proof fn quota_blocks(schedule: Schedule, batch: Int, index: Int, end: Int) {
  require 0 <= batch < schedule.batches.size, 0 <= index < schedule.carrier.quotas.size

  spec quota = schedule.carrier.quotas[index]
  spec first = second_of(schedule.carrier, schedule.now)
  spec period = period_of(schedule.carrier, quota, first)

  require every second in first..end { period_of(schedule.carrier, quota, second) == period }
  require earlier_usage(quota, period)
      + (schedule.spent[index].get(period) else 0)
      + quota.limit.unit.cost(schedule.batches[batch].parts)
    > quota.limit.max

  claim schedule.is_blocked(batch, tick_of(schedule.carrier, end))
}

proof fn quiet_blocks(schedule: Schedule, batch: Int, end: Int) {
  require 0 <= batch < schedule.batches.size
  require every second in second_of(schedule.carrier, schedule.now)..end {
    not schedule.batches[batch].hours.allow(second)
  }

  claim schedule.is_blocked(batch, tick_of(schedule.carrier, end))

  prove every tick in schedule.now..tick_of(schedule.carrier, end) {
    not schedule.has_room(batch, 1, tick)
  } by {
    lies_between(schedule.carrier, schedule.now, tick, end)
    prove second_of(schedule.carrier, tick) <= second_of(
      schedule.carrier,
      tick + schedule.carrier.pace.slot(schedule.batches[batch].parts) - 1,
    )
  }
}

// Any message that started before the edge would run over it.
proof fn edge_blocks(schedule: Schedule, batch: Int, edge: Int) {
  require 0 <= batch < schedule.batches.size

  spec carrier = schedule.carrier
  spec slot = carrier.pace.slot(schedule.batches[batch].parts)

  require schedule.now + slot > tick_of(carrier, edge)
  require schedule.turns_at(second_of(carrier, schedule.now), edge)
    or not schedule.batches[batch].hours.allow(edge)

  claim schedule.is_blocked(batch, tick_of(carrier, edge))
}

proof fn lies_between(carrier: Carrier, now: Int, tick: Int, end: Int) {
  require now <= tick < tick_of(carrier, end)
  claim second_of(carrier, now) <= second_of(carrier, tick) < end
}

// Whatever blocks one batch blocks another whose messages have the same size and sending hours.
pub proof fn blocks_alike(schedule: Schedule, a: Int, b: Int, start: Int, until: Int) {
  require schedule.is_blocked(a, until), 0 <= b < schedule.batches.size
  require tick_of(schedule.carrier, start) <= schedule.now
  require schedule.batches[a].parts == schedule.batches[b].parts
  require every second in start..schedule.horizon {
    schedule.batches[a].hours.allow(second) == schedule.batches[b].hours.allow(second)
  }

  claim schedule.is_blocked(b, until)

  prove every tick in schedule.now..until { not schedule.has_room(b, 1, tick) } by {
    prove second_of(schedule.carrier, tick) >= start
  }
}

// A batch that has room for some messages has room for the first of them.
proof fn has_room_for_one(schedule: Schedule, batch: Int, messages: Int) {
  require 0 <= batch < schedule.batches.size, messages > 0
  require schedule.has_room(batch, messages, schedule.now)
  claim schedule.has_room(batch, 1, schedule.now)

  // The first message ends no later than the last.
  spec slot = schedule.carrier.pace.slot(schedule.batches[batch].parts)
  prove second_of(schedule.carrier, schedule.now + slot - 1)
    <= second_of(schedule.carrier, schedule.now + messages * slot - 1)
}

// Sending never makes room for a batch that's blocked.
pub proof fn stays_blocked(earlier: Schedule, later: Schedule, batch: Int, until: Int) {
  require earlier.is_blocked(batch, until), later.now >= earlier.now
  require identical(later.carrier, earlier.carrier), identical(later.batches, earlier.batches)
  require later.horizon == earlier.horizon
  require later.runs == earlier.runs
    or (later.runs.last() is some(run) and later.runs == earlier.runs + [run])

  claim later.is_blocked(batch, until)

  prove every index in 0..later.spent.size {
    every period: Int {
      (later.spent[index].get(period) else 0) >= (earlier.spent[index].get(period) else 0)
    }
  }
}
