// Keeps the accounts for "Time spent", by watching a queue as it's served.
import ./carrier { Carrier, Limit, Tick }
import ./delays { Delays }
import ./lineup { Entry, Lineup }
import ./queue { Lane, LaneId, Watcher }
import ./schedule { Schedule }
import ./waits { LastRun, Wait }

// `delays` has each batch's, from when it's ready until it's done, expires or the forecast ends.
pub data Served { schedule: Schedule, delays: List<Delays> }

pub fn serve(carrier: Carrier, lineup: Lineup) -> Served {
  var watched = queue.serve(carrier, lineup, Ledger(lineup.entries))
  for batch in 0..lineup.entries.size { watched.watcher.settle(watched.schedule, batch) }
  Served { schedule: watched.schedule, delays: watched.watcher.delays }
}

// What a lane has waited for since it opened.
data Account {
  delays: Delays = Delays.zero(),

  // For each campaign that has joined, how long the lane has queued behind that one's messages.
  queued_behind: Map<Size, Tick> = Map(),
}

// A batch's delays are what its lane's grow by while it's in it. So the lane's are subtracted from
// the batch's when it joins, and added when it's settled, which is when it leaves or expires.
type Ledger {
  entries: [Entry],
  delays: List<Delays>,
  lane_of: List<LaneId?>,        // For each batch that has joined a lane, until it's settled.
  accounts: List<Account> = [],  // For each lane. It's emptied when the lane closes.
  expiring: List<Size>,          // The batches that have yet to expire. The last one expires first.
}

fn Ledger.new(entries: [Entry]) -> Ledger {
  var expiring = List.filled_by(entries.size, index => Size(index))
  expiring.retain(index => entries[index].batch.expiry is not none)
  expiring.sort_by_int(index => -(entries[index].batch.expiry else panic("it expires")))

  Ledger {
    entries,
    delays: List.filled(entries.size, Delays.zero()),
    lane_of: List<LaneId?>.filled(entries.size, none),
    expiring,
  }
}

Ledger is Watcher {
  needs_every_outlook = true

  // Only another campaign's message that's under way delays an arrival.
  fn on_arrival(edit self, schedule: Schedule, batch: Size) {
    from = schedule.tick_at(schedule.batches[batch].ready)
    to = end_of_wait(schedule, batch)
    if from < to {
      wait = Wait { batch, from, to, obstacle: none, until: from }
      _ = waits.add(edit @delays[batch], wait, during: LastRun.of(schedule))
    }
  }

  fn on_join(edit self, batch: Size, lane: LaneId) {
    if lane == @accounts.size { @accounts.push(Account {}) }
    edit account = @accounts[lane]
    account.queued_behind[@entries[batch].owner] = 0
    @delays[batch].subtract_all(account.delays)
    @lane_of[batch] = lane
  }

  fn on_period(edit self, schedule: Schedule, lanes: [Lane], from: Tick, sender: Size?) {
    run: LastRun? = if sender is none { none } else { LastRun.of(schedule) }

    // A batch that expired partway through is settled first, and only has its share of the period.
    while @expiring.last() is some(batch) and end_of_wait(schedule, batch) < schedule.now {
      _ = @expiring.pop()
      id = @lane_of[batch] else continue
      lane = lanes.first_where(each => each.id == id) else panic("a lane is open until it's empty")
      @settle(schedule, batch)
      _ = waits.add(edit @delays[batch], wait_in(lane, from, end_of_wait(schedule, batch)), run)
    }

    sending = sender.map(batch => @entries[batch].owner)
    for lane in lanes {
      edit account = @accounts[lane.id]
      queued = waits.add(edit account.delays, wait_in(lane, from, schedule.now), run)
      if queued > 0 and sending is some(owner) {
        if edit account.queued_behind.get(owner) is some(ticks) { ticks += queued }
      }
    }
  }

  fn on_leave(edit self, schedule: Schedule, batch: Size) {
    @settle(schedule, batch)

    // It would have spent any time that it has left on a message, so that counts as sending.
    if schedule.waiting[batch] > 0 and schedule.time_left(batch) is some(ticks) and ticks > 0 {
      @delays[batch].add(:limit(speed_of(schedule, batch)), ticks)
    }
  }

  fn on_close(edit self, lane: LaneId) { @accounts[lane] = Account {} }
}

// Adds its lane's delays to a batch's, unless that's been done. While the lane queued behind the
// batch's own campaign, the batch was sending.
fn Ledger.settle(edit self, schedule: Schedule, batch: Size) {
  lane = @lane_of[batch].take() else return
  account = @accounts[lane]
  sending = account.queued_behind[@entries[batch].owner]
  if sending > 0 {
    speed = speed_of(schedule, batch)
    @delays[batch].add(:queue(speed), -sending)
    @delays[batch].add(:limit(speed), sending)
  }

  @delays[batch].add_all(account.delays)
}

// A batch has waited until now, or until it expired if that was sooner.
fn end_of_wait(schedule: Schedule, batch: Size) -> Tick {
  schedule.now + min(schedule.time_left(batch) else 0, 0)
}

fn wait_in(lane: Lane, from: Tick, to: Tick) -> Wait {
  Wait { batch: lane.first(), from, to, obstacle: lane.obstacle, until: lane.until }
}

fn speed_of(schedule: Schedule, batch: Size) -> Limit {
  schedule.carrier.pace.tighter_limit(schedule.batches[batch].parts)
}
