// The terms and lemmas that serve's proof needs along the way. Nothing here is run.
part of queue

// Whether these batches are alike, and the one that's furthest ahead in the queue is first.
spec fn is_lane(members: [Size], batches: [Batch]) -> Bool {
  members.size > 0
    and is_heap(members, is_ahead)
    and (every member in members { member < batches.size })
    and every member in members { share_a_lane(batches[members[0]], batches[member]) }
}

// Whether the lane's latest outlook is still right about how long it can't send.
spec fn Lane.is_held_as_noted(self, schedule: Schedule) -> Bool {
  opaque
  @obstacle is none
    or (@batches.items().first() is some(first) and schedule.is_blocked(first, @until))
}

// Whether the lane's first batch has yet to expire.
spec fn Lane.is_waiting(self, schedule: Schedule) -> Bool {
  @batches.items().first() is some(first)
    and schedule.batches.get(first) is some(batch)
    and if batch.expiry is some(second) { schedule.now < tick_of(schedule.carrier, second) }
}

// Whether the lane's first batch expires no sooner than `expiry`, which is none for never.
spec fn Lane.lasts_until(self, expiry: Int?, batches: [Batch]) -> Bool {
  @batches.items().first() is some(first)
    and batches.get(first) is some(batch)
    and if batch.expiry is some(own) { expiry is some(second) and second <= own }
}

spec fn are_arrivals(arrivals: [Size], batches: [Batch]) -> Bool {
  (every batch in arrivals { batch < batches.size }) and every later in 0..arrivals.size {
    every earlier in 0..later {
      batches[arrivals[earlier]].ready >= batches[arrivals[later]].ready
    }
  }
}

proof fn blocks_lane(schedule: Schedule, members: [Size], start: Int, until: Int) {
  require is_lane(members, schedule.batches), schedule.is_blocked(members[0], until)
  require tick_of(schedule.carrier, start) <= schedule.now
  require every batch in schedule.batches { batch.hours.keep_time(start, schedule.horizon) }
  claim every member in members { schedule.is_blocked(member, until) } by {
    same_hours(
      schedule.batches[members[0]].hours,
      schedule.batches[member].hours,
      start,
      schedule.horizon,
    )
    blocks_alike(schedule, members[0], member, start, until)
  }
}
