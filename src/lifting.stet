// Finds what really held each campaign back on a carrier, by serving its queue again with one
// restriction lifted at a time.
import ./carrier { Carrier, Limit, Pace, Unit, max_count }
import ./queue
import ./schedule { Batch, Schedule }
import ./sending_hours { SendingHours, all_day }
import ./tally

pub type Restriction = quiet_hours | limit(Limit)

// How all of a campaign's messages on one carrier fare, where less is better. `finish` is a second,
// and is 0 if any are left at the end, so that two such standings tie.
data Standing { left_at_deadline: Int = 0, left_at_end: Int = 0, finish: Int = 0 }

Standing is Ordered

// Returns the restriction whose lifting helps most, for each campaign that any lifting helps.
// `real` began at the second `start`. Each of its batches has an owner and a deadline, which is the
// horizon for a campaign that has none.
pub fn most_helpful(
  real: Schedule,
  owners: [Size],
  deadlines: [Int],
  start: Int,
) -> Map<Size, Restriction> {
  proved require every batch in real.batches { batch.hours.keep_time(start, real.horizon) }

  var best = standings(real, owners, deadlines), found = Map<Size, Restriction>()
  for restriction in restrictions(real.carrier) {
    lifted = schedule_without(restriction, real, owners, start)
    for owner, standing in standings(lifted, owners, deadlines) {
      if standing < best[owner] {
        best[owner] = standing
        found[owner] = restriction
      }
    }
  }

  found
}

// They're in the order that wins a tie. A carrier's quotas are already in that order.
fn restrictions(carrier: Carrier) -> List<Restriction> {
  var listed = carrier.quotas.map(quota => Restriction.limit(quota.limit))
  listed.push(:quiet_hours)
  for unit in [Unit.parts, Unit.messages] {
    if carrier.pace.max_per_second(unit) is some(max) {
      listed.push(:limit(Limit { max, unit, per: :second }))
    }
  }

  listed
}

fn schedule_without(
  restriction: Restriction,
  real: Schedule,
  owners: [Size],
  start: Int,
) -> Schedule {
  proved require every batch in real.batches { batch.hours.keep_time(start, real.horizon) }

  (carrier, batches) = match restriction {
    :quiet_hours => (real.carrier, real.batches.map(at_any_hour))
    :limit(limit) => (without(real.carrier, limit), real.batches)
  }

  queue.serve(carrier, batches, owners, start, real.horizon, keeps_delays: false).schedule
}

fn at_any_hour(batch: Batch) -> Batch {
  Batch { ..batch, hours: SendingHours { clock: batch.hours.clock, windows: [all_day] } }
}

// A carrier has to have a limit per second, so that's raised as far as it goes.
fn without(carrier: Carrier, limit: Limit) -> Carrier {
  if limit.per != :second {
    return Carrier { ..carrier, quotas: carrier.quotas.filter(quota => quota.limit != limit) }
  }

  pace = match limit.unit {
    :parts => Pace { ..carrier.pace, parts: max_count }
    :messages => Pace { ..carrier.pace, messages: max_count }
  }

  Carrier { ..carrier, pace }
}

fn standings(schedule: Schedule, owners: [Size], deadlines: [Int]) -> Map<Size, Standing> {
  var by_owner = Map<Size, Standing>()
  for batch, counted in tally.count(schedule, deadlines.map(second => schedule.tick_at(second))) {
    edit standing = by_owner.get_or_insert(owners[batch], Standing {})
    standing.left_at_deadline += counted.left_at_deadline()
    standing.left_at_end += counted.waiting
  }

  for run in schedule.runs {
    edit standing = by_owner[owners[run.batch]]
    if standing.left_at_end == 0 { standing.finish = schedule.rounded_up(run.end()) }
  }

  by_owner
}
