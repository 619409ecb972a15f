// Decides who goes next on one carrier: the first batch in the queue that's able to send.
part queue_proof

import ./carrier { Carrier, Limit, Tick }
import ./delays { Cause, Delays }
import ./lineup { Entry, Lineup, batches_of }
import ./schedule { Batch, Schedule, blocks_alike, stays_blocked, tick_of }
import ./sending_hours { same_hours }
import ./waits { LastRun, Wait }

// Waiting batches whose messages have the same size and sending hours. Whatever holds one holds
// them all, so each step only has to look at the first of each lane, and add to the lane's delays.
// An expired batch stays in its lane until it comes to the front. A lane is never empty.
type Lane {
  batches: Heap<Size>,
  delays: Delays = Delays.zero(),

  // For each campaign that has joined, how long the lane has queued behind that one's messages.
  queued_behind: Map<Size, Tick> = Map(),
  obstacle: Cause? = none,  // This and `until` are from the lane's latest outlook.
  until: Tick = 0,
}

fn Lane.first(self) -> Size { @batches.peek() else panic("an empty lane is removed") }

// Adds the lane's delays to those of a batch that's being settled. While the lane queued behind the
// batch's own campaign, that batch was sending at `speed`.
fn Lane.settle(self, edit delays: Delays, owner: Size, speed: Limit) {
  sending = @queued_behind[owner]
  if sending > 0 {
    delays.add(:queue(speed), -sending)
    delays.add(:limit(speed), sending)
  }

  delays.add_all(@delays)
}

fn is_ahead(a: Size, b: Size) -> Bool { a < b }

data Expiry { tick: Tick, batch: Size }

fn is_sooner(a: Expiry, b: Expiry) -> Bool { a.tick < b.tick }

// An expiry is a second, and is none if it never comes.
fn sooner_of(a: Int?, b: Int?) -> Int? { a.map(second => min(second, b else second)) else b }

fn share_a_lane(a: Batch, b: Batch) -> Bool {
  a.parts == b.parts
    and a.hours.clock.name == b.hours.clock.name
    and a.hours.windows == b.hours.windows
}

// A batch's delays are what its lane's grow by while it's in it. So the lane's are subtracted from
// the batch's when it joins, and added when it's settled, which is when it leaves or expires.
type Queue {
  schedule: Schedule,
  entries: [Entry],
  keeps_delays: Bool,
  delays: List<Delays>,
  is_settled: List<Bool>,
  expiries: Heap<Expiry> = Heap(),  // For batches that have joined a lane, if delays are kept.
  arrivals: List<Size>,  // The batches that aren't ready yet. The last one is ready first.
  lanes: List<Lane> = [],
  next_expiry: Int? = none,  // No lane's first batch expires before this second.
  looked_at: Tick? = none,   // When the lanes' outlooks were last updated.
  start: ProofOnly<Int>,
}
  claim tick_of(@schedule.carrier, @start) <= @schedule.now
  claim every batch in @schedule.batches { batch.hours.keep_time(@start, @schedule.horizon) }
  claim every lane in @lanes { is_lane(lane.batches.items(), @schedule.batches) }
  claim every lane in @lanes {
    every batch in lane.batches.items() { @schedule.is_ready(batch) }
  }
  claim every lane in @lanes { lane.is_held_as_noted(@schedule) }
  claim every lane in @lanes { lane.lasts_until(@next_expiry, @schedule.batches) }
  claim are_arrivals(@arrivals, @schedule.batches)

  // No batch is forgotten.
  claim every batch, waiting in @schedule.waiting {
    waiting == 0
      or @schedule.is_out_of_time(batch)
      or @arrivals.has(batch)
      or any lane in @lanes { lane.batches.items().has(batch) }
  }
  claim every method {
    identical(@schedule.carrier, old @schedule.carrier)
      and identical(@schedule.batches, old @schedule.batches)
      and @schedule.horizon == old @schedule.horizon
  }

pub data Served { schedule: Schedule, delays: List<Delays> }

// Schedules a lineup under the carrier's limits. Without `keeps_delays` it's much faster, and the
// delays are all zero. With a `stop`, the schedule is only worked out as far as that second.
pub fn serve(
  take carrier: Carrier,
  lineup: Lineup,
  keeps_delays: Bool = true,
  stop: Int? = none,
) -> Served {
  require lineup.entries.all(entry => lineup.start <= entry.batch.ready <= lineup.horizon)
  require (stop else lineup.horizon) <= lineup.horizon
  claim identical(result.schedule.carrier, carrier)
  claim identical(result.schedule.batches, batches_of(lineup.entries))
  claim result.schedule.horizon == lineup.horizon

  claim before Schedule.new(_, _, from, _) { from == lineup.start }

  // The carrier is only idle while no batch has a message that could start.
  claim before Schedule.wait(schedule, until) {
    every batch in 0..schedule.batches.size { schedule.is_stopped(batch, until) }
  }

  // A batch only starts messages while none that's ahead of it in the queue could.
  claim before Schedule.send(schedule, batch, until) {
    every ahead in 0..batch { schedule.is_stopped(ahead, until) }
  }

  // It goes on until everything is sent or out of time, or the forecast ends, unless it's told to
  // stop sooner.
  claim result.schedule.now >= tick_of(carrier, stop else lineup.horizon)
    or every batch, waiting in result.schedule.waiting {
      waiting == 0 or result.schedule.is_out_of_time(batch)
    }

  batches = lineup.entries.map(entry => entry.batch)
  var arrivals = List.filled_by(batches.size, index => Size(index))
  arrivals.retain(index => batches[index].messages > 0)
  arrivals.sort_by(index => -batches[index].ready)

  var queue = Queue {
    delays: List.filled(batches.size, Delays.zero()),
    is_settled: List.filled(batches.size, false),
    schedule: Schedule(carrier, batches, lineup.start, lineup.horizon),
    entries: lineup.entries,
    keeps_delays,
    arrivals,
    start: proof_only(lineup.start),
  }

  loop {
    queue.admit_arrivals()
    queue.drop_expired()
    if queue.is_empty() or queue.schedule.now >= queue.schedule.tick_at(stop else lineup.horizon) {
      break
    }

    queue.advance()
  }

  for lane in queue.lanes {
    for batch in lane.batches.unordered() {
      if queue.is_settled[batch] { continue }
      speed = queue.speed_of(batch)
      lane.settle(edit queue.delays[batch], lineup.entries[batch].owner, speed)
    }
  }

  Served { schedule: queue.schedule, delays: queue.delays }
}

fn Queue.is_empty(self) -> Bool { @lanes.is_empty() and @arrivals.is_empty() }

fn Queue.next_arrival(self) -> Tick? {
  @arrivals.last().map(batch => @schedule.tick_at(@schedule.batches[batch].ready))
}

fn Queue.speed_of(self, batch: Size) -> Limit {
  @schedule.carrier.pace.tighter_limit(@schedule.batches[batch].parts)
}

fn Queue.expiry_of(self, batch: Size) -> Int? { @schedule.batches[batch].expiry }

fn Queue.find_lane(self, batch: Size) -> Size? {
  batches = @schedule.batches[..]
  @lanes.find_where(lane => share_a_lane(batches[lane.first()], batches[batch]))
}

fn Queue.admit_arrivals(edit self) {
  while @next_arrival() is some(tick) and tick <= @schedule.now {
    batch = @arrivals.last() else panic("there's a next arrival")
    if @keeps_delays and tick < @schedule.now {
      // Only another campaign's message that's under way delays an arrival, which may expire before
      // that ends.
      to = @schedule.now + min(@schedule.time_left(batch) else 0, 0)
      wait = Wait { batch, from: tick, to, obstacle: none, until: tick }
      if tick < to {
        _ = LastRun.of(@schedule).add_wait(edit @delays[batch], wait)
      }
    }

    if not @schedule.has_reached(@expiry_of(batch)) { @join_lane(batch) }
    @arrivals.pop()
  }
}

fn Queue.join_lane(edit self, batch: Size) {
  proved require @schedule.is_ready(batch)
  claim any lane in @lanes { lane.batches.items().has(batch) }
  claim @arrivals == old @arrivals

  if @keeps_delays and @schedule.batches[batch].expiry is some(second) {
    @expiries.push(Expiry { tick: @schedule.tick_at(second), batch }, is_sooner)
  }

  @next_expiry = sooner_of(@next_expiry, @expiry_of(batch))
  index = @find_lane(batch) else return @lanes.push(Lane {
    batches: Heap.of([batch], is_ahead),
    queued_behind: Map.of_pairs([(@entries[batch].owner, 0)]),
  })

  @lanes[index].batches.push(batch, is_ahead)
  @lanes[index].queued_behind[@entries[batch].owner] = 0
  @lanes[index].obstacle = none
  @delays[batch].subtract_all(@lanes[index].delays)
}

// Drops expired batches from the front of every lane, even one whose turn may never come.
fn Queue.drop_expired(edit self) {
  claim every lane in @lanes { lane.is_waiting(@schedule) }

  if not @schedule.has_reached(@next_expiry) { return }

  var index = 0, soonest: Int? = none
  while index < @lanes.size {
    invariant not @schedule.has_reached(soonest)
    invariant every done in 0..index { @lanes[done].lasts_until(soonest, @schedule.batches) }

    expiry = @expiry_of(@lanes[index].first())
    if @schedule.has_reached(expiry) {
      @leave_lane(index)
    } else {
      soonest = sooner_of(soonest, expiry)
      index += 1
    }
  }

  @next_expiry = soonest
}

// Moves through one period of constant rate, in which one batch sends or the carrier is idle. Or,
// if the batch that's next is out of time, it only drops that.
fn Queue.advance(edit self) {
  // A step takes time for every lane, so each has to have a batch that's still waiting.
  proved require every lane in @lanes { lane.is_waiting(@schedule) }

  // These are serve's claims. Its proof is many times slower without them.
  claim before Schedule.wait(schedule, end) {
    every batch in 0..schedule.batches.size { schedule.is_stopped(batch, end) }
  }

  claim before Schedule.send(schedule, batch, end) {
    every ahead in 0..batch { schedule.is_stopped(ahead, end) }
  }

  from = @schedule.now
  until = @update_outlooks()
  chosen = @lanes.find_min_by(lane => (lane.obstacle is not none, lane.first()))
  if chosen is some(index) and @lanes[index].obstacle is none {
    if not @schedule.has_time_for_one(@lanes[index].first()) { return @drop_first(index) }
    return @send(index, until)
  }

  @schedule.wait(until)
  if not @keeps_delays { return }
  @settle_expired(from, was_idle: true)
  for edit lane in @lanes {
    lane.delays.add(lane.obstacle else panic("no lane is able to send"), until - from)
  }
}

// Notes which lanes are held, and returns the first tick at which another batch might get to send.
fn Queue.update_outlooks(edit self) -> Tick {
  claim identical(@schedule, old @schedule)
  claim every batch in 0..@schedule.batches.size {
    @schedule.is_stopped(batch, result)
      or any lane in @lanes { lane.obstacle is none and lane.batches.items()[0] <= batch }
  }

  // Dropping a batch is the only step that takes no time, and it changes no outlook.
  has_moved = @looked_at != @schedule.now
  @looked_at = @schedule.now

  var until = @next_arrival() else @schedule.tick_at(@schedule.horizon)
  var leader = @schedule.batches.size  // The foremost batch that's been found able to send.
  for at, edit lane in @lanes {
    invariant @lanes.size == (old @lanes).size
    invariant every i in 0..@lanes.size { identical(@lanes[i].batches, (old @lanes)[i].batches) }
    invariant every batch in @arrivals {
      tick_of(@schedule.carrier, @schedule.batches[batch].ready) >= until
    }

    invariant every i in 0..@lanes.size { @lanes[i].is_held_as_noted(@schedule) }
    invariant leader == @schedule.batches.size or any i in 0..at {
      @lanes[i].obstacle is none and @lanes[i].batches.items()[0] == leader
    }

    invariant every i in 0..at {
      @lanes[i].batches.items()[0] >= leader
        or (@lanes[i].obstacle is not none and until <= @lanes[i].until)
    }

    // Only the delays depend on the lanes behind the leader, or on why a lane is still held.
    if not @keeps_delays and lane.first() > leader { continue }
    may_be_free = lane.obstacle is none or lane.until <= @schedule.now
    is_stale = if @keeps_delays { has_moved } else { may_be_free }
    if is_stale {
      outlook = @schedule.outlook(lane.first())
      lane.obstacle = outlook.obstacle
      lane.until = outlook.until
    }

    until = min(until, lane.until)
    if lane.obstacle is none { leader = min(leader, lane.first()) }
  }

  prove every lane in @lanes {
    lane.batches.items()[0] >= leader
      or every batch in lane.batches.items() { @schedule.is_blocked(batch, until) }
  } by {
    if lane.batches.items()[0] < leader {
      blocks_lane(@schedule, lane.batches.items(), @start, until)
    }
  }

  until
}

fn Queue.send(edit self, index: Size, until: Tick) {
  require @lanes[index].obstacle is none

  batch = @lanes[index].first()
  from = @schedule.now
  @schedule.send(batch, until)
  prove every lane in @lanes { lane.is_held_as_noted(@schedule) } by {
    if lane.obstacle is not none {
      stays_blocked(old @schedule, @schedule, lane.batches.items()[0], lane.until)
    }
  }

  if @keeps_delays {
    @settle_expired(from, was_idle: false)
    run = LastRun.of(@schedule)
    for edit lane in @lanes {
      // Only the lanes' delays change.
      invariant @lanes.size == (old @lanes).size
      invariant every i in 0..@lanes.size {
        identical(@lanes[i].batches, (old @lanes)[i].batches)
          and @lanes[i].obstacle == (old @lanes)[i].obstacle
          and @lanes[i].until == (old @lanes)[i].until
      }

      wait = Wait {
        batch: lane.first(),
        from,
        to: @schedule.now,
        obstacle: lane.obstacle,
        until: lane.until,
      }

      queued = run.add_wait(edit lane.delays, wait)
      if edit lane.queued_behind.get(@entries[batch].owner) is some(ticks) { ticks += queued }
    }
  }

  if @schedule.waiting[batch] == 0 { @leave_lane(index) }
}

// The batch would have spent the time that it has left on a message, so that counts as sending.
fn Queue.drop_first(edit self, index: Size) {
  proved require index < @lanes.size and @schedule.is_out_of_time(@lanes[index].first())

  batch = @lanes[index].first()
  @leave_lane(index)
  if @keeps_delays and @schedule.time_left(batch) is some(ticks) {
    @delays[batch].add(:limit(@speed_of(batch)), ticks)
  }
}

fn Queue.leave_lane(edit self, index: Size) {
  proved require index < @lanes.size
  proved require @schedule.waiting[@lanes[index].first()] == 0
    or @schedule.is_out_of_time(@lanes[index].first())

  batch = @lanes[index].first()
  if not @is_settled[batch] { @settle(index, batch) }

  // Whatever held the first batch also holds the one that takes its place.
  spec lane = @lanes[index]
  prove if lane.obstacle is not none {
    every member in lane.batches.items() { @schedule.is_blocked(member, lane.until) }
  } by {
    blocks_lane(@schedule, lane.batches.items(), @start, lane.until)
  }

  @lanes[index].batches.pop(is_ahead)
  if @lanes[index].batches.peek() is some(next) {
    @next_expiry = sooner_of(@next_expiry, @expiry_of(next))
  } else {
    _ = @lanes.swap_remove(index)
  }
}

fn Queue.settle(edit self, index: Size, batch: Size) {
  speed = @speed_of(batch)
  @lanes[index].settle(edit @delays[batch], @entries[batch].owner, speed)
  @is_settled[batch] = true
}

// Settles the batches that expired during the period since `from`, each with its own share of that
// period. The lanes' delays mustn't include the period yet.
fn Queue.settle_expired(edit self, from: Tick, was_idle: Bool) {
  while @expiries.peek() is some(Expiry { tick, batch }) and tick < @schedule.now {
    @expiries.pop(is_sooner)
    if @is_settled[batch] { continue }

    index = @find_lane(batch) else panic("a batch is in its lane until it's settled")
    @settle(index, batch)
    lane = @lanes[index]
    if was_idle {
      @delays[batch].add(lane.obstacle else panic("no lane was able to send"), tick - from)
    } else {
      wait = Wait { batch, from, to: tick, obstacle: lane.obstacle, until: lane.until }
      _ = LastRun.of(@schedule).add_wait(edit @delays[batch], wait)
    }
  }
}
