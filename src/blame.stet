// Works out what each batch was waiting for during a run, which can change partway through it.
import ./carrier { Limit, Parts, Tick }
import ./delays { Cause, Delays }
import ./schedule { Run, Schedule }

// What a run leaves of an hourly or daily limit.
data Remainder { limit: Limit, left: Int }

// `remainders` are in the order in which they take the blame.
pub type Blame {
  schedule: read Schedule,
  run: Run,
  pub readonly speed: Limit,
  remainders: List<Remainder>,
}

pub fn Blame.for_last_run(schedule: Schedule) -> Blame {
  run = schedule.runs.last() else panic("something has been sent")
  carrier = schedule.carrier
  second = schedule.rounded_down(run.from)
  var remainders = List<Remainder>()
  for index, quota in carrier.quotas {
    period = carrier.clock.period_at(second, quota.limit.per.seconds)
    remainders.push(Remainder {
      limit: quota.limit,
      left: schedule.quota_left(index, period.number),
    })
  }

  Blame { schedule, run, speed: carrier.pace.tighter_limit(run.parts), remainders }
}

// Accounts for a batch's wait during the run. `obstacle` is what held it when the run began.
pub fn Blame.add_wait(self, edit delays: Delays, batch: Size, obstacle: Cause?) {
  var end = @run.end()
  for remainder in @remainders {
    since = max(@run.from, @used_up_at(remainder, @schedule.batches[batch].parts))
    if since < end {
      delays.add(:limit(remainder.limit), end - since)
      end = since
    }
  }

  delays.add(obstacle else :queue(@speed), end - @run.from)
}

// Counts back from the run's end to when the limit last had room for a message of this size. A run
// lies inside one period of the limit, so what it uses up stays used up until it ends.
fn Blame.used_up_at(self, remainder: Remainder, parts: Parts) -> Tick {
  unit = remainder.limit.unit
  shortfall = unit.cost(parts) - remainder.left
  sent_since = if shortfall > 0 { (shortfall - 1) / unit.cost(@run.parts) } else { 0 }
  @run.end() - i128(sent_since) * @run.slot
}
