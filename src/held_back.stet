// Decides what "Held back by" names. A carrier's queue is served again with each thing lifted that
// could hold it up, and a campaign was held back by the one whose lifting helps it most.
import ./carrier { Carrier, Limit, Per, max_count }
import ./delays { Cause, seconds_on }
import ./lineup { Lineup }
import ./queue
import ./schedule { Schedule }

// A pair is both of a carrier's limits for the same period.
type Lifting = nothing | quiet_hours | limit(Limit) | pair(parts: Limit, messages: Limit)

// They're in the order that wins a tie. Each period's limits come with parts before messages.
fn liftings(carrier: Carrier) -> List<Lifting> {
  limits = carrier.limits()
  [Lifting.nothing].list()
    + each_alone(limits, :day)
    + each_alone(limits, :hour)
    + [Lifting.quiet_hours]
    + each_alone(limits, :second)
    + [Per.day, Per.hour, Per.second].filter_map(per => as_pair(limits, per))
}

fn each_alone(limits: [Limit], per: Per) -> List<Lifting> {
  limits.filter(limit => limit.per == per).map(limit => Lifting.limit(limit))
}

fn as_pair(limits: [Limit], per: Per) -> Lifting? {
  [parts, messages] = limits.filter(limit => limit.per == per) else return none
  :pair(parts, messages)
}

// How all of a campaign's messages on one carrier fare, where less is better. `finish` is a second,
// and is 0 if any are left at the end, so that two such standings tie.
data Standing { left_at_deadline: Int = 0, left_at_end: Int = 0, finish: Int = 0 }

Standing is Ordered

// `standings` is by the campaign's position in the plan.
data Attempt { lifting: Lifting, standings: Map<Size, Standing> }

// How each campaign on one carrier fares with each lifting.
pub type Comparison { attempts: List<Attempt> }

// `real` is the lineup's schedule with nothing lifted.
pub fn compare_liftings(lineup: Lineup, real: Schedule) -> Comparison {
  attempts = liftings(real.carrier).map(lifting => Attempt {
    lifting,
    standings: match lifting {
      :nothing => standings_in(lineup, real)
      :quiet_hours => standings_without([], real.carrier, lineup.without_quiet_hours())
      :limit(limit) => standings_without([limit], real.carrier, lineup)
      :pair(parts, messages) => standings_without([parts, messages], real.carrier, lineup)
    },
  })

  Comparison { attempts }
}

// `time_spent` is the campaign's on this carrier, with the longest first. It can't be empty.
pub fn Comparison.held_back_by(self, owner: Size, time_spent: [(Cause, Int)]) -> Cause {
  best = @attempts.min_by(attempt => attempt.standings[owner]) else panic("the real one is there")
  limit = match best.lifting {
    :nothing => return time_spent[0].0
    :quiet_hours => return :quiet_hours
    :limit(only) => only
    :pair(parts, messages) =>
      @better_alone(owner, parts, messages) else first_spent_on(time_spent, parts.per) else parts
  }

  is_mostly_queuing = seconds_on(time_spent, :queue(limit)) > seconds_on(time_spent, :limit(limit))
  if is_mostly_queuing { :queue(limit) } else { :limit(limit) }
}

// Returns none if lifting either of them alone does equally well.
fn Comparison.better_alone(self, owner: Size, a: Limit, b: Limit) -> Limit? {
  without_a = @standing_without(owner, a)
  without_b = @standing_without(owner, b)
  if without_a == without_b { return none }
  if without_a < without_b { a } else { b }
}

fn Comparison.standing_without(self, owner: Size, limit: Limit) -> Standing {
  attempt = @attempts.first_where(each => each.lifting == :limit(limit))
    else panic("each limit is lifted alone")
  attempt.standings[owner]
}

// Returns the first limit for this period that any time was put down to, even as queuing.
fn first_spent_on(time_spent: [(Cause, Int)], per: Per) -> Limit? {
  for (cause, _) in time_spent {
    if cause is :limit(limit) | :queue(limit) and limit.per == per { return limit }
  }

  none
}

// Serves the lineup with these of the carrier's limits lifted.
fn standings_without(limits: [Limit], real: Carrier, lineup: Lineup) -> Map<Size, Standing> {
  var carrier = real
  for limit in limits { lift(edit carrier, limit) }
  standings_in(lineup, queue.schedule_of(carrier, lineup))
}

// A carrier has to have a limit per second, so that's raised as far as it goes.
fn lift(edit carrier: Carrier, limit: Limit) {
  if limit.per == :second {
    carrier.set_max(limit, max_count)
  } else {
    carrier.quotas.retain(quota => quota.limit != limit)
  }
}

fn standings_in(lineup: Lineup, schedule: Schedule) -> Map<Size, Standing> {
  var by_owner = Map<Size, Standing>()
  for batch, counted in lineup.tallies(schedule) {
    edit standing = by_owner.get_or_insert(lineup.entries[batch].owner, Standing {})
    standing.left_at_deadline += counted.left_at_deadline()
    standing.left_at_end += counted.waiting
  }

  for run in schedule.runs {
    edit standing = by_owner[lineup.entries[run.batch].owner]
    if standing.left_at_end == 0 { standing.finish = schedule.rounded_up(run.end()) }
  }

  by_owner
}
