// Decides who goes next on one carrier: the first batch in the queue that's able to send.
// Where each batch's time went is left to time_spent.stet, which watches the queue.
part queue_proof

import ./carrier { Carrier, Tick }
import ./delays { Cause }
import ./lineup { Lineup, batches_of }
import ./schedule { Batch, Schedule, blocks_alike, stays_blocked, tick_of }
import ./sending_hours { same_hours }

// Lanes are numbered from 0 as they open, and a number is never used again.
pub type LaneId = Size

// Waiting batches whose messages have the same size and sending hours. Whatever holds one holds
// them all, so each step only has to look at the first of each lane. An expired batch stays in its
// lane until it comes to the front. A lane is never empty.
pub type Lane {
  pub readonly id: LaneId,
  batches: Heap<Size>,
  pub readonly obstacle: Cause? = none,  // This and `until` are from the lane's latest outlook.
  pub readonly until: Tick = 0,
}

pub fn Lane.first(self) -> Size { @batches.peek() else panic("an empty lane is closed") }

// Is told what happens in a queue, and has no say in who is sent.
pub trait Watcher {
  // Whether every lane's outlook has to hold for the whole of each period. That's much slower.
  const needs_every_outlook: Bool = false

  // The queue has seen that a batch is ready. It joins a lane next, unless it has already expired.
  on_arrival(edit self, _schedule: Schedule, _batch: Size) {}
  on_join(edit self, _batch: Size, _lane: LaneId) {}

  // From this tick until now, one batch has sent, or if there's no sender, the carrier was idle.
  on_period(edit self, _schedule: Schedule, _lanes: [Lane], _from: Tick, _sender: Size?) {}

  // A batch has sent everything, or is out of time. Its lane closes next, if that leaves it empty.
  on_leave(edit self, _schedule: Schedule, _batch: Size) {}
  on_close(edit self, _lane: LaneId) {}
}

data Nobody is Watcher {}

fn is_ahead(a: Size, b: Size) -> Bool { a < b }

// An expiry is a second, and is none if it never comes.
fn sooner_of(a: Int?, b: Int?) -> Int? { a.map(second => min(second, b else second)) else b }

fn share_a_lane(a: Batch, b: Batch) -> Bool {
  a.parts == b.parts
    and a.hours.clock.name == b.hours.clock.name
    and a.hours.windows == b.hours.windows
}

type Queue<W: Watcher> {
  schedule: Schedule,
  watcher: W,
  arrivals: List<Size>,  // The batches that aren't ready yet. The last one is ready first.
  lanes: List<Lane> = [],
  next_lane_id: LaneId = 0,
  next_expiry: Int? = none,  // No lane's first batch expires before this second.
  looked_at: Tick? = none,   // When the lanes' outlooks were last updated.
  start: ProofOnly<Int>,
}
  claim tick_of(@schedule.carrier, @start) <= @schedule.now
  claim every batch in @schedule.batches { batch.hours.keep_time(@start, @schedule.horizon) }
  claim every lane in @lanes { is_lane(lane.batches.items(), @schedule.batches) }
  claim every lane in @lanes {
    every batch in lane.batches.items() { @schedule.is_ready(batch) }
  }
  claim every lane in @lanes { lane.is_held_as_noted(@schedule) }
  claim every lane in @lanes { lane.lasts_until(@next_expiry, @schedule.batches) }
  claim are_arrivals(@arrivals, @schedule.batches)

  // No batch is forgotten.
  claim every batch, waiting in @schedule.waiting {
    waiting == 0
      or @schedule.is_out_of_time(batch)
      or @arrivals.has(batch)
      or any lane in @lanes { lane.batches.items().has(batch) }
  }
  claim every method {
    identical(@schedule.carrier, old @schedule.carrier)
      and identical(@schedule.batches, old @schedule.batches)
      and @schedule.horizon == old @schedule.horizon
  }

// Returns just the schedule, which is the quickest way to serve a queue.
pub fn schedule_of(carrier: Carrier, lineup: Lineup, stop: Int? = none) -> Schedule {
  serve(carrier, lineup, Nobody {}, stop).schedule
}

pub data Watched<W> { schedule: Schedule, watcher: W }

// Schedules a lineup under the carrier's limits. With a `stop`, the schedule is only worked out as
// far as that second.
pub fn serve<W: Watcher>(
  take carrier: Carrier,
  lineup: Lineup,
  take watcher: W,
  stop: Int? = none,
) -> Watched<W> {
  require lineup.entries.all(entry => lineup.start <= entry.batch.ready <= lineup.horizon)
  require (stop else lineup.horizon) <= lineup.horizon
  claim identical(result.schedule.carrier, carrier)
  claim identical(result.schedule.batches, batches_of(lineup.entries))
  claim result.schedule.horizon == lineup.horizon

  claim before Schedule.new(_, _, from, _) { from == lineup.start }

  // The carrier is only idle while no batch has a message that could start.
  claim before Schedule.wait(schedule, until) {
    every batch in 0..schedule.batches.size { schedule.is_stopped(batch, until) }
  }

  // A batch only starts messages while none that's ahead of it in the queue could.
  claim before Schedule.send(schedule, batch, until) {
    every ahead in 0..batch { schedule.is_stopped(ahead, until) }
  }

  // It goes on until everything is sent or out of time, or the forecast ends, unless it's told to
  // stop sooner.
  claim result.schedule.now >= tick_of(carrier, stop else lineup.horizon)
    or every batch, waiting in result.schedule.waiting {
      waiting == 0 or result.schedule.is_out_of_time(batch)
    }

  batches = lineup.entries.map(entry => entry.batch)
  var arrivals = List.filled_by(batches.size, index => Size(index))
  arrivals.retain(index => batches[index].messages > 0)
  arrivals.sort_by(index => -batches[index].ready)

  var queue = Queue {
    schedule: Schedule(carrier, batches, lineup.start, lineup.horizon),
    watcher,
    arrivals,
    start: proof_only(lineup.start),
  }

  loop {
    queue.admit_arrivals()
    queue.drop_expired()
    if queue.is_empty() or queue.schedule.now >= queue.schedule.tick_at(stop else lineup.horizon) {
      break
    }

    queue.advance()
  }

  Watched { schedule: queue.schedule, watcher: queue.watcher }
}

fn Queue.is_empty(self) -> Bool { @lanes.is_empty() and @arrivals.is_empty() }

fn Queue.next_arrival(self) -> Tick? {
  @arrivals.last().map(batch => @schedule.tick_at(@schedule.batches[batch].ready))
}

fn Queue.find_lane(self, batch: Size) -> Size? {
  batches = @schedule.batches[..]
  @lanes.find_where(lane => share_a_lane(batches[lane.first()], batches[batch]))
}

fn Queue.admit_arrivals(edit self) {
  while @next_arrival() is some(tick) and tick <= @schedule.now {
    batch = @arrivals.last() else panic("there's a next arrival")
    @watcher.on_arrival(@schedule, batch)
    if not @schedule.has_reached(@schedule.batches[batch].expiry) { @join_lane(batch) }
    @arrivals.pop()
  }
}

fn Queue.join_lane(edit self, batch: Size) {
  proved require @schedule.is_ready(batch)
  claim any lane in @lanes { lane.batches.items().has(batch) }
  claim @arrivals == old @arrivals

  @next_expiry = sooner_of(@next_expiry, @schedule.batches[batch].expiry)
  if @find_lane(batch) is some(index) {
    @lanes[index].batches.push(batch, is_ahead)
    @lanes[index].obstacle = none
    @watcher.on_join(batch, @lanes[index].id)
  } else {
    id = @next_lane_id
    @next_lane_id += 1
    @lanes.push(Lane { id, batches: Heap.of([batch], is_ahead) })
    @watcher.on_join(batch, id)
  }
}

// Drops expired batches from the front of every lane, even one whose turn may never come.
fn Queue.drop_expired(edit self) {
  claim every lane in @lanes { lane.is_waiting(@schedule) }

  if not @schedule.has_reached(@next_expiry) { return }

  var index = 0, soonest: Int? = none
  while index < @lanes.size {
    invariant not @schedule.has_reached(soonest)
    invariant every done in 0..index { @lanes[done].lasts_until(soonest, @schedule.batches) }

    expiry = @schedule.batches[@lanes[index].first()].expiry
    if @schedule.has_reached(expiry) {
      @leave_lane(index)
    } else {
      soonest = sooner_of(soonest, expiry)
      index += 1
    }
  }

  @next_expiry = soonest
}

// Moves through one period of constant rate, in which one batch sends or the carrier is idle. Or,
// if the batch that's next is out of time, it only drops that.
fn Queue.advance(edit self) {
  // A step takes time for every lane, so each has to have a batch that's still waiting.
  proved require every lane in @lanes { lane.is_waiting(@schedule) }

  // These are serve's claims. Its proof is many times slower without them.
  claim before Schedule.wait(schedule, end) {
    every batch in 0..schedule.batches.size { schedule.is_stopped(batch, end) }
  }

  claim before Schedule.send(schedule, batch, end) {
    every ahead in 0..batch { schedule.is_stopped(ahead, end) }
  }

  from = @schedule.now
  until = @update_outlooks()
  chosen = @lanes.find_min_by(lane => (lane.obstacle is not none, lane.first()))
  if chosen is some(index) and @lanes[index].obstacle is none {
    if not @schedule.has_time_for_one(@lanes[index].first()) { return @leave_lane(index) }
    return @send(index, until)
  }

  @schedule.wait(until)
  @watcher.on_period(@schedule, @lanes, from, none)
}

// Notes which lanes are held, and returns the first tick at which another batch might get to send.
fn Queue.update_outlooks(edit self) -> Tick {
  claim identical(@schedule, old @schedule)
  claim every batch in 0..@schedule.batches.size {
    @schedule.is_stopped(batch, result)
      or any lane in @lanes { lane.obstacle is none and lane.batches.items()[0] <= batch }
  }

  // Dropping a batch is the only step that takes no time, and it changes no outlook.
  has_moved = @looked_at != @schedule.now
  @looked_at = @schedule.now

  var until = @next_arrival() else @schedule.tick_at(@schedule.horizon)
  var leader = @schedule.batches.size  // The foremost batch that's been found able to send.
  for at, edit lane in @lanes {
    invariant @lanes.size == (old @lanes).size
    invariant every i in 0..@lanes.size { identical(@lanes[i].batches, (old @lanes)[i].batches) }
    invariant every batch in @arrivals {
      tick_of(@schedule.carrier, @schedule.batches[batch].ready) >= until
    }

    invariant every i in 0..@lanes.size { @lanes[i].is_held_as_noted(@schedule) }
    invariant leader == @schedule.batches.size or any i in 0..at {
      @lanes[i].obstacle is none and @lanes[i].batches.items()[0] == leader
    }

    invariant every i in 0..at {
      @lanes[i].batches.items()[0] >= leader
        or (@lanes[i].obstacle is not none and until <= @lanes[i].until)
    }

    // Who goes next doesn't depend on the lanes behind the leader, or on why one is still held.
    if not W.needs_every_outlook and lane.first() > leader { continue }
    may_be_free = lane.obstacle is none or lane.until <= @schedule.now
    is_stale = if W.needs_every_outlook { has_moved } else { may_be_free }
    if is_stale {
      outlook = @schedule.outlook(lane.first())
      lane.obstacle = outlook.obstacle
      lane.until = outlook.until
    }

    until = min(until, lane.until)
    if lane.obstacle is none { leader = min(leader, lane.first()) }
  }

  prove every lane in @lanes {
    lane.batches.items()[0] >= leader
      or every batch in lane.batches.items() { @schedule.is_blocked(batch, until) }
  } by {
    if lane.batches.items()[0] < leader {
      blocks_lane(@schedule, lane.batches.items(), @start, until)
    }
  }

  until
}

fn Queue.send(edit self, index: Size, until: Tick) {
  require @lanes[index].obstacle is none

  batch = @lanes[index].first()
  from = @schedule.now
  @schedule.send(batch, until)
  prove every lane in @lanes { lane.is_held_as_noted(@schedule) } by {
    if lane.obstacle is not none {
      stays_blocked(old @schedule, @schedule, lane.batches.items()[0], lane.until)
    }
  }

  @watcher.on_period(@schedule, @lanes, from, batch)
  if @schedule.waiting[batch] == 0 { @leave_lane(index) }
}

fn Queue.leave_lane(edit self, index: Size) {
  proved require index < @lanes.size
  proved require @schedule.waiting[@lanes[index].first()] == 0
    or @schedule.is_out_of_time(@lanes[index].first())

  @watcher.on_leave(@schedule, @lanes[index].first())

  // Whatever held the first batch also holds the one that takes its place.
  spec lane = @lanes[index]
  prove if lane.obstacle is not none {
    every member in lane.batches.items() { @schedule.is_blocked(member, lane.until) }
  } by {
    blocks_lane(@schedule, lane.batches.items(), @start, lane.until)
  }

  @lanes[index].batches.pop(is_ahead)
  if @lanes[index].batches.peek() is some(next) {
    @next_expiry = sooner_of(@next_expiry, @schedule.batches[next].expiry)
  } else {
    closed = @lanes.swap_remove(index)
    @watcher.on_close(closed.id)
  }
}
