// Runs every carrier's queue, and gathers the results for each campaign.
import ./carrier { Limit }
import ./delays { Cause }
import ./plan { Campaign, Group, Plan }
import ./queue { Served }
import ./schedule { Batch, Schedule }
import ./tally { Tally }
import ./timetable { Timetable, batches_on, has_every_group, is_in_order, owned_by }

// Where the time went for one batch, longest first, in seconds that are each rounded up. `carrier`
// is a position in the plan.
pub data Holdup { carrier: Size, delays: List<(Cause, Int)> }

// `last_sent` is the second by which its last scheduled message has left. `holdup` is about the
// batch that's furthest behind, and is none if the campaign has no messages.
pub data Outcome { tally: Tally, last_sent: Int, holdup: Holdup? }

// Returns none if the campaign isn't finished when the forecast ends.
pub fn Outcome.finish(self) -> Int? {
  if @tally.waiting == 0 { @last_sent } else { none }
}

pub table Status | phrase: Str {
  on_time        | "on time"
  late           | "late"
  no_deadline    | "no deadline"
}

pub fn Outcome.status(self, campaign: Campaign) -> Status {
  if campaign.deadline is none { return :no_deadline }
  if @tally.left_at_deadline() == 0 { :on_time } else { :late }
}

// One batch sends without a pause, at the speed of `limit`. The times are rounded outward to whole
// seconds, and `carrier` and `campaign` are positions in the plan.
pub data Sending { from: Int, to: Int, carrier: Size, campaign: Size, messages: Int, limit: Limit }

// The outcomes are in the same order as the plan's campaigns, and the schedule is in order of time.
// `timetables` has the exact schedules that both were worked out from, one for each carrier.
pub data Forecast {
  outcomes: List<Outcome>,
  schedule: List<Sending>,
  timetables: ProofOnly<List<Timetable>>,
}

// A carrier's batches in queue order, and the position of the campaign that each belongs to.
data Lineup { batches: List<Batch> = [], owners: List<Size> = [] }

pub fn predict(plan: Plan) -> Forecast {
  // Each carrier has one schedule, with the plan's limits and every one of its groups. So all that
  // Schedule claims is true of all the campaigns together.
  claim result.timetables.size == plan.carriers.size
  claim every carrier, timetable in result.timetables { timetable.follows(plan, carrier) }

  spec var timetables = List<Timetable>()
  var by_campaign = List.filled(plan.campaigns.size, List<Outcome>())
  var schedule = List<Sending>()
  for index, lineup in line_up(plan) {
    invariant timetables.size == index
    invariant every carrier, timetable in timetables { timetable.follows(plan, carrier) }

    served = queue.serve(plan.carriers[index], lineup.batches, plan.start, plan.horizon)
    spec timetables = timetables + [Timetable { schedule: served.schedule, owners: lineup.owners }]
    schedule.append(list_sending(served.schedule, index, lineup.owners))
    deadlines = lineup.owners.map(owner => plan.campaigns[owner].deadline else plan.horizon)
    for batch, outcome in batch_outcomes(served, index, deadlines) {
      by_campaign[lineup.owners[batch]].push(outcome)
    }
  }

  schedule.sort_by_int(sending => sending.from)
  Forecast {
    schedule,
    timetables: proof_only(timetables),
    outcomes: List.filled_by(
      plan.campaigns.size,
      index => combine(by_campaign[index], max(plan.campaigns[index].start, plan.start)),
    ),
  }
}

// Returns the outcome that each batch would have as a campaign of its own.
fn batch_outcomes(served: Served, carrier: Size, deadlines: [Int]) -> List<Outcome> {
  schedule = served.schedule
  var outcomes = List<Outcome>()
  for batch, counted in tally.count(schedule, deadlines.map(second => schedule.tick_at(second))) {
    delays = served.delays[batch].longest_first()
      .map(((cause, ticks)) => (cause, schedule.rounded_up(ticks)))
    outcomes.push(Outcome {
      tally: counted,
      last_sent: schedule.batches[batch].ready,
      holdup: if delays.is_empty() { none } else { Holdup { carrier, delays } },
    })
  }

  for run in schedule.runs {
    outcomes[run.batch].last_sent = schedule.rounded_up(run.end())
  }

  outcomes
}

fn combine(batches: [Outcome], start: Int) -> Outcome {
  var total = Tally.zero()
  for batch in batches { total = total.plus(batch.tally) }

  slowest = batches.max_by(batch => (batch.tally.waiting, batch.last_sent))
  Outcome {
    tally: total,
    last_sent: batches.map(batch => batch.last_sent).max() else start,
    holdup: slowest?.holdup,
  }
}

// Joins the runs that were only split because something changed for another batch.
fn list_sending(schedule: Schedule, carrier: Size, owners: [Size]) -> List<Sending> {
  var listed = List<Sending>()
  for index, run in schedule.runs {
    to = schedule.rounded_up(run.end())
    if schedule.runs.get(index - 1) is some(before)
        and before.batch == run.batch
        and before.end() == run.from {
      edit last = listed[listed.size - 1]
      last.to = to
      last.messages += run.messages
      continue
    }

    listed.push(Sending {
      from: schedule.rounded_down(run.from),
      to,
      carrier,
      campaign: owners[run.batch],
      messages: run.messages,
      limit: schedule.carrier.pace.tighter_limit(run.parts),
    })
  }

  listed
}

fn line_up(plan: Plan) -> List<Lineup> {
  claim result.size == plan.carriers.size
  claim every carrier, lineup in result {
    has_every_group(plan, carrier, lineup.batches, lineup.owners)
  }

  claim every lineup in result { is_in_order(plan, lineup.owners) }

  var order = List.filled_by(plan.campaigns.size, index => Size(index))
  order.sort_with((a, b) => goes_before(plan.campaigns[a], plan.campaigns[b]))

  var lineups = List.filled(plan.carriers.size, Lineup {})
  for done, owner in order {
    invariant every carrier, lineup in lineups {
      lineup.holds(plan, carrier, order[..done], none, [])
    }

    groups = plan.campaigns[owner].groups[..]
    for listed, group in groups {
      invariant every carrier, lineup in lineups {
        lineup.holds(plan, carrier, order[..done], owner, groups[..listed])
      }

      lineups[group.carrier].batches.push(group.batch)
      lineups[group.carrier].owners.push(owner)
    }
  }

  lineups
}

// Whether it has the groups of the campaigns that are `done`, and then these ones of the `current`.
spec fn Lineup.holds(
  self,
  plan: Plan,
  carrier: Int,
  done: [Size],
  current: Size?,
  groups: [Group],
) -> Bool {
  @batches.size == @owners.size
    and is_in_order(plan, @owners)
    and (every owner in @owners { done.has(owner) or current == owner })
    and every owner, campaign in plan.campaigns {
      joined = if current == owner {
        groups
      } else if done.has(owner) {
        campaign.groups
      } else {
        []
      }

      identical(owned_by(owner, @batches, @owners), batches_on(joined, carrier))
    }
}

// Campaigns that tie keep their order in the plan.
fn goes_before(a: Campaign, b: Campaign) -> Bool {
  if a.priority == b.priority { a.start < b.start } else { a.priority > b.priority }
}
