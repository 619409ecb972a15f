// Runs every carrier's queue, and gathers the results for each campaign.
part forecast_proof

import ./carrier { Carrier, Limit }
import ./delays { Cause }
import ./held_back
import ./lineup { Lineup, batches_of, line_up, owners_of }
import ./plan { Campaign, Plan }
import ./queue
import ./schedule { Run, Schedule, end_of, ended, sent, tick_of }
import ./tally { Tally }
import ./time_spent
import ./timetable {
  Share, Timetable, are_done_by, shares_are_groups, shares_in, shares_of, stays_inside,
}

// Where the time went for one batch, longest first, in seconds that are each rounded up. `carrier`
// is a position in the plan. `held_back_by` is about all of the campaign's batches on that carrier.
pub data Holdup { carrier: Size, delays: List<(Cause, Int)>, held_back_by: Cause }

// `last_sent` is the second by which its last scheduled message has left. `holdup` is about the
// batch that's furthest behind. It's none if holdups weren't asked for, or if the campaign spent no
// time. That's when it has no messages, expires no later than its start or the forecast's, or
// starts just as the forecast ends.
pub data Outcome { tally: Tally, last_sent: Int, holdup: Holdup? }

// Returns none if the campaign isn't finished when the forecast ends.
pub fn Outcome.finish(self) -> Int? {
  if @tally.waiting == 0 { @last_sent } else { none }
}

pub table Status | phrase: Str {
  on_time        | "on time"
  late           | "late"
  no_deadline    | "no deadline"
}

pub fn Outcome.status(self, campaign: Campaign) -> Status {
  claim (result == :no_deadline) == (campaign.deadline is none)

  if campaign.deadline is none { return :no_deadline }
  if @tally.left_at_deadline() == 0 { :on_time } else { :late }
}

// One batch sends without a pause, at the speed of `limit`. The times are rounded outward to whole
// seconds, and `carrier` and `campaign` are positions in the plan.
pub data Sending { from: Int, to: Int, carrier: Size, campaign: Size, messages: Int, limit: Limit }

// The outcomes are in the same order as the plan's campaigns, and the schedule is in order of time.
// `timetables` has the exact schedules that both were worked out from, one for each carrier.
pub data Forecast {
  outcomes: List<Outcome>,
  schedule: List<Sending>,
  timetables: ProofOnly<List<Timetable>>,
}

// Without `finds_holdups` it's many times faster, and no outcome has a holdup.
pub fn predict(plan: Plan, finds_holdups: Bool = true) -> Forecast {
  proved require plan.is_consistent()

  // Each carrier has one schedule, with the plan's limits and every one of its groups. So all that
  // Schedule claims is true of all the campaigns together.
  claim result.timetables.size == plan.carriers.size
  claim every carrier, timetable in result.timetables { timetable.follows(plan, carrier) }

  // No time is lost before a carrier's queue is served, and it's served to the end.
  claim before queue.serve(_, lineup, _, stop) { lineup.start == plan.start and stop is none }

  // Nothing is sent before its campaign starts, after it expires, or outside the forecast.
  claim every timetable in result.timetables { timetable.is_inside(plan) }

  // Each campaign's outcome is what those schedules do with its groups.
  claim result.outcomes.size == plan.campaigns.size
  claim every owner, outcome in result.outcomes {
    outcome.is_right(plan, plan.campaigns[owner], shares_of(owner, result.timetables))
  }

  spec var timetables = List<Timetable>()
  var by_campaign = List.filled(plan.campaigns.size, List<Outcome>())
  var schedule = List<Sending>()
  for index, lineup in line_up(plan) {
    invariant timetables.size == index
    invariant every carrier, timetable in timetables { timetable.follows(plan, carrier) }
    invariant by_campaign.size == plan.campaigns.size
    invariant every owner, campaign in plan.campaigns {
      describe_each(
        by_campaign[owner],
        shares_of(owner, timetables),
        campaign.deadline else plan.horizon,
      )
    }

    served = serve_lineup(plan.carriers[index], lineup, finds_holdups)
    schedule.append(list_sending(lineup, served.schedule))
    spec owners = owners_of(lineup.entries)
    for batch, outcome in served.outcomes {
      invariant by_campaign.size == plan.campaigns.size
      invariant every owner, campaign in plan.campaigns {
        describe_each(
          by_campaign[owner],
          shares_of(owner, timetables) + shares_in(owner, served.schedule, owners[..batch]),
          campaign.deadline else plan.horizon,
        )
      }

      by_campaign[lineup.entries[batch].owner].push(outcome)
    }

    spec timetables = timetables + [Timetable { schedule: served.schedule, owners }]
  }

  schedule.sort_by_int(sending => sending.from)
  outcomes = List.filled_by(
    plan.campaigns.size,
    index => combine(by_campaign[index], max(plan.campaigns[index].start, plan.start)),
  )
  prove every owner in 0..outcomes.size {
    outcomes[owner].is_right(plan, plan.campaigns[owner], shares_of(owner, timetables))
  } by {
    shares_are_groups(plan, timetables, owner)
    combining_is_right(
      plan,
      plan.campaigns[owner],
      shares_of(owner, timetables),
      by_campaign[owner],
      outcomes[owner],
    )
  }

  prove every carrier in 0..timetables.size { timetables[carrier].is_inside(plan) } by {
    stays_inside(plan, timetables[carrier], carrier)
  }

  Forecast { outcomes, schedule, timetables: proof_only(timetables) }
}

pub spec fn Outcome.is_right(self, plan: Plan, campaign: Campaign, shares: [Share]) -> Bool {
  deadline = campaign.deadline else plan.horizon

  // Every message is counted. Tally claims that those which aren't sent are waiting.
  are_counts_right = @tally.submitted == campaign.groups.sum(group => group.batch.messages)
    and @tally.in_time + @tally.late == shares.sum(share => share.sent())
    and @tally.in_time == shares.sum(share => share.sent_by(deadline))

  // It's on time just when every message is sent by its deadline.
  is_status_right = (@status(campaign) == :on_time)
    == (campaign.deadline is not none and are_done_by(shares, deadline))

  // It finishes in the first second by which every message is sent, if the forecast has one.
  start = max(campaign.start, plan.start)
  is_finish_right = match @finish() {
    some(second) => second >= start
      and are_done_by(shares, second)
      and (second == start or not are_done_by(shares, second - 1))
    none => not are_done_by(shares, plan.horizon)
  }

  are_counts_right and is_status_right and is_finish_right
}

// `outcomes` has the one that each batch would have as a campaign of its own.
data CarrierForecast { schedule: Schedule, outcomes: List<Outcome> }

fn serve_lineup(carrier: Carrier, lineup: Lineup, finds_holdups: Bool) -> CarrierForecast {
  claim identical(result.schedule.carrier, carrier) and result.schedule.horizon == lineup.horizon
  claim identical(result.schedule.batches, batches_of(lineup.entries))
  claim describe_entries(result.outcomes, lineup, result.schedule)

  if not finds_holdups {
    schedule = queue.schedule_of(carrier, lineup)
    return CarrierForecast { outcomes: batch_outcomes(lineup, schedule), schedule }
  }

  served = time_spent.serve(carrier, lineup)
  comparison = held_back.compare_liftings(lineup, served.schedule)
  var outcomes = batch_outcomes(lineup, served.schedule)
  for batch, edit outcome in outcomes {
    delays = served.delays[batch].longest_first()
      .map(((cause, ticks)) => (cause, served.schedule.rounded_up(ticks)))
    if delays.is_empty() { continue }
    held_back_by = comparison.held_back_by(lineup.entries[batch].owner, delays)
    outcome.holdup = Holdup { carrier: lineup.carrier_index, delays, held_back_by }
  }

  CarrierForecast { schedule: served.schedule, outcomes }
}

// None of them has a holdup yet.
fn batch_outcomes(lineup: Lineup, schedule: Schedule) -> List<Outcome> {
  claim describe_entries(result, lineup, schedule)

  var outcomes = List<Outcome>()
  for batch, counted in lineup.tallies(schedule) {
    invariant outcomes.size == batch
    invariant every done, outcome in outcomes {
      counts(outcome.tally, schedule, done, lineup.entries[done].deadline)
        and outcome.last_sent == schedule.batches[done].ready
    }

    outcomes.push(Outcome {
      tally: counted,
      last_sent: schedule.batches[batch].ready,
      holdup: none,
    })
  }

  for at, run in schedule.runs {
    invariant outcomes.size == lineup.entries.size
    invariant every batch, outcome in outcomes {
      counts(outcome.tally, schedule, batch, lineup.entries[batch].deadline)
        and is_last_second(outcome.last_sent, schedule, schedule.runs[..at], batch)
    }

    invariant every earlier in schedule.runs[..at] {
      end_of(earlier) <= end_of(schedule.runs[at - 1])
    }

    outcomes[run.batch].last_sent = schedule.rounded_up(run.end())
  }

  outcomes
}

fn combine(batches: [Outcome], start: Int) -> Outcome {
  claim result.combines(batches, start)

  var total = Tally.zero()
  for at, batch in batches {
    invariant total.submitted == batches[..at].sum(done => done.tally.submitted)
    invariant total.in_time == batches[..at].sum(done => done.tally.in_time)
    invariant total.waiting == batches[..at].sum(done => done.tally.waiting)
    invariant (total.waiting == 0) == every done in batches[..at] { done.tally.waiting == 0 }
    invariant (total.late == 0) == every done in batches[..at] { done.tally.late == 0 }

    total = total.plus(batch.tally)
  }

  slowest = batches.max_by(batch => (batch.tally.waiting, batch.last_sent))
  Outcome {
    tally: total,
    last_sent: batches.map(batch => batch.last_sent).max() else start,
    holdup: slowest?.holdup,
  }
}

// Joins the runs that were only split because something changed for another batch.
fn list_sending(lineup: Lineup, schedule: Schedule) -> List<Sending> {
  var listed = List<Sending>()
  for index, run in schedule.runs {
    to = schedule.rounded_up(run.end())
    if schedule.runs.get(index - 1) is some(before)
        and before.batch == run.batch
        and before.end() == run.from {
      edit last = listed[listed.size - 1]
      last.to = to
      last.messages += run.messages
      continue
    }

    listed.push(Sending {
      from: schedule.rounded_down(run.from),
      to,
      carrier: lineup.carrier_index,
      campaign: lineup.entries[run.batch].owner,
      messages: run.messages,
      limit: schedule.carrier.pace.tighter_limit(run.parts),
    })
  }

  listed
}
