// Finds what really held each campaign back on a carrier, by serving its queue again with one
// restriction lifted at a time, and then with each pair of limits for the same period.
import ./carrier { Carrier, Limit, Per, Unit, max_count }
import ./delays { Cause }
import ./lineup { Lineup }
import ./queue
import ./schedule { Schedule }

pub type Restriction = quiet_hours | limit(Limit)

// A carrier's two limits for the same period.
pub data Pair { parts: Limit, messages: Limit }

// What would help a campaign most. It's `either` limit of a pair if they do equally well alone.
pub type Culprit = one(Restriction) | either(Pair)

// Settles a tie by which limit comes first in the campaign's time spent, or else for parts.
pub fn Culprit.to_name(self, time_spent: [(Cause, Int)]) -> Restriction {
  match self {
    :one(restriction) => restriction
    :either(pair) => {
      for (cause, _) in time_spent {
        if cause is :limit(limit) | :queue(limit) and limit.per == pair.parts.per {
          return :limit(limit)
        }
      }

      :limit(pair.parts)
    }
  }
}

// How all of a campaign's messages on one carrier fare, where less is better. `finish` is a second,
// and is 0 if any are left at the end, so that two such standings tie.
data Standing { left_at_deadline: Int = 0, left_at_end: Int = 0, finish: Int = 0 }

Standing is Ordered

// Returns the culprit for each campaign that any lifting helps.
pub fn most_helpful(lineup: Lineup, real: Schedule) -> Map<Size, Culprit> {
  var best = standings(lineup, real), found = Map<Size, Culprit>()
  var alone = Map<Restriction, Map<Size, Standing>>()
  for restriction in restrictions(real.carrier) {
    lifted = schedule_without([restriction], lineup, real.carrier)
    alone[restriction] = standings(lineup, lifted)
    for owner, standing in alone[restriction] {
      if standing < best[owner] {
        best[owner] = standing
        found[owner] = :one(restriction)
      }
    }
  }

  for pair in pairs(real.carrier) {
    lifted = schedule_without([:limit(pair.parts), :limit(pair.messages)], lineup, real.carrier)
    by_parts = alone[:limit(pair.parts)]
    by_messages = alone[:limit(pair.messages)]
    for owner, standing in standings(lineup, lifted) {
      if standing < best[owner] {
        best[owner] = standing
        found[owner] = pair.better_alone(by_parts[owner], by_messages[owner])
      }
    }
  }

  found
}

fn Pair.better_alone(self, by_parts: Standing, by_messages: Standing) -> Culprit {
  if by_parts == by_messages { return :either(self) }
  :one(:limit(if by_parts < by_messages { @parts } else { @messages }))
}

// They're in the order that wins a tie. A carrier's quotas are already in that order.
fn restrictions(carrier: Carrier) -> List<Restriction> {
  var listed = carrier.quotas.map(quota => Restriction.limit(quota.limit))
  listed.push(:quiet_hours)
  for unit in [Unit.parts, Unit.messages] {
    if carrier.pace.max_per_second(unit) is some(max) {
      listed.push(:limit(Limit { max, unit, per: :second }))
    }
  }

  listed
}

// They're in the order that wins a tie.
fn pairs(carrier: Carrier) -> List<Pair> {
  [Per.day, Per.hour, Per.second].filter_map(per => {
    [parts, messages] = carrier.limits().filter(limit => limit.per == per) else return none
    Pair { parts, messages }
  })
}

fn schedule_without(lifted: [Restriction], lineup: Lineup, real: Carrier) -> Schedule {
  var carrier = real
  for restriction in lifted {
    if restriction is :limit(limit) { lift(edit carrier, limit) }
  }

  if lifted.has(:quiet_hours) {
    return queue.serve(carrier, lineup.without_quiet_hours(), keeps_delays: false).schedule
  }

  queue.serve(carrier, lineup, keeps_delays: false).schedule
}

// A carrier has to have a limit per second, so that's raised as far as it goes.
fn lift(edit carrier: Carrier, limit: Limit) {
  if limit.per == :second {
    carrier.set_max(limit, max_count)
  } else {
    carrier.quotas.retain(quota => quota.limit != limit)
  }
}

fn standings(lineup: Lineup, schedule: Schedule) -> Map<Size, Standing> {
  var by_owner = Map<Size, Standing>()
  for batch, counted in lineup.tallies(schedule) {
    edit standing = by_owner.get_or_insert(lineup.entries[batch].owner, Standing {})
    standing.left_at_deadline += counted.left_at_deadline()
    standing.left_at_end += counted.waiting
  }

  for run in schedule.runs {
    edit standing = by_owner[lineup.entries[run.batch].owner]
    if standing.left_at_end == 0 { standing.finish = schedule.rounded_up(run.end()) }
  }

  by_owner
}
