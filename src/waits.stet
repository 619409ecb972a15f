// Puts one wait down to its causes, for "Time spent". The cause can change partway through a run.
import ./carrier { Limit, Parts, Tick }
import ./delays { Cause, Delays }
import ./schedule { Run, Schedule }

// A batch waits between the ticks `from` and `to`. Before `until` it's held by `obstacle`, or if
// that's none, its sending hours are known to be open.
pub data Wait { batch: Size, from: Tick, to: Tick, obstacle: Cause?, until: Tick }

// Adds a wait that's `during` a run, or else while the carrier is idle. Returns how much of it was
// put down to the queue. It's inline since it runs for every lane in every period.
pub inline fn add(edit delays: Delays, wait: Wait, during: LastRun?) -> Tick {
  if during is some(run) { return run.add_wait(edit delays, wait) }
  delays.add(
    wait.obstacle else panic("an idle carrier's batches are all held"),
    wait.to - wait.from,
  )
  0
}

// What a run leaves of an hourly or daily limit.
data Remainder { limit: Limit, left: Int }

// The run that a schedule has just ended with. `remainders` are in the order in which they
// take the blame.
pub type LastRun { schedule: read Schedule, run: Run, speed: Limit, remainders: List<Remainder> }

pub fn LastRun.of(schedule: Schedule) -> LastRun {
  run = schedule.runs.last() else panic("something has been sent")
  carrier = schedule.carrier
  second = schedule.rounded_down(run.from)
  var remainders = List<Remainder>()
  for index, quota in carrier.quotas {
    period = carrier.clock.period_at(second, quota.limit.per.seconds)
    remainders.push(Remainder {
      limit: quota.limit,
      left: schedule.quota_left(index, period.number),
    })
  }

  LastRun { schedule, run, speed: carrier.pace.tighter_limit(run.parts), remainders }
}

fn LastRun.add_wait(self, edit delays: Delays, wait: Wait) -> Tick {
  batch = @schedule.batches[wait.batch]
  var end = wait.to
  for remainder in @remainders {
    since = max(wait.from, @used_up_at(remainder, batch.parts))
    if since < end {
      delays.add(:limit(remainder.limit), end - since)
      end = since
    }
  }

  var tick = min(wait.until, end)
  delays.add(wait.obstacle else :queue(@speed), tick - wait.from)
  var queued: Tick = if wait.obstacle is none { tick - wait.from } else { 0 }
  while tick < end {
    stretch = batch.hours.stretch_at(@schedule.rounded_down(tick))
    next = min(@schedule.tick_at(stretch.end), end)
    delays.add(if stretch.is_open { :queue(@speed) } else { :quiet_hours }, next - tick)
    if stretch.is_open { queued += next - tick }
    tick = next
  }

  queued
}

// Counts back from the run's end to when the limit last had room for a message of this size. A run
// lies inside one period of the limit, so what it uses up stays used up until it ends.
fn LastRun.used_up_at(self, remainder: Remainder, parts: Parts) -> Tick {
  unit = remainder.limit.unit
  shortfall = unit.cost(parts) - remainder.left
  sent_since = if shortfall > 0 { (shortfall - 1) / unit.cost(@run.parts) } else { 0 }
  @run.end() - i128(sent_since) * @run.slot
}
