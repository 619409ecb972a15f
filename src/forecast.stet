// Runs every carrier's queue, and gathers the results for each campaign.
import ./plan { Campaign, Plan }
import ./queue
import ./schedule { Batch, Schedule }
import ./tally { Tally }

// `last_sent` is the second by which its last scheduled message has left.
pub data Outcome { tally: Tally, last_sent: Int }

// Returns none if the campaign isn't finished when the forecast ends.
pub fn Outcome.finish(self) -> Int? {
  if @tally.waiting == 0 { @last_sent } else { none }
}

pub table Status | phrase: Str {
  on_time        | "on time"
  late           | "late"
  no_deadline    | "no deadline"
}

pub fn Outcome.status(self, campaign: Campaign) -> Status {
  if campaign.deadline is none { return :no_deadline }
  if @tally.left_at_deadline() == 0 { :on_time } else { :late }
}

// The outcomes are in the same order as the plan's campaigns.
pub data Forecast { outcomes: List<Outcome> }

// A carrier's batches in queue order, and the position of the campaign that each belongs to.
data Lineup { batches: List<Batch> = [], owners: List<Size> = [] }

pub fn predict(plan: Plan) -> Forecast {
  var outcomes = plan.campaigns.map(campaign => Outcome {
    tally: Tally.zero(),
    last_sent: max(campaign.start, plan.start),
  })

  for index, lineup in line_up(plan) {
    schedule = queue.serve(plan.carriers[index], lineup.batches, plan.start, plan.horizon).schedule
    deadlines =
      lineup.owners.map(owner => schedule.tick_at(plan.campaigns[owner].deadline else plan.horizon))
    for batch, counted in tally.count(schedule, deadlines) {
      edit outcome = outcomes[lineup.owners[batch]]
      outcome.tally = outcome.tally.plus(counted)
    }

    for run in schedule.runs {
      edit outcome = outcomes[lineup.owners[run.batch]]
      outcome.last_sent = max(outcome.last_sent, schedule.rounded_up(run.end()))
    }
  }

  Forecast { outcomes }
}

fn line_up(plan: Plan) -> List<Lineup> {
  var order = List.filled_by(plan.campaigns.size, index => Size(index))
  order.sort_with((a, b) => goes_before(plan.campaigns[a], plan.campaigns[b]))

  var lineups = List.filled(plan.carriers.size, Lineup {})
  for owner in order {
    for group in plan.campaigns[owner].groups {
      lineups[group.carrier].batches.push(group.batch)
      lineups[group.carrier].owners.push(owner)
    }
  }

  lineups
}

// Campaigns that tie keep their order in the plan.
fn goes_before(a: Campaign, b: Campaign) -> Bool {
  if a.priority == b.priority { a.start < b.start } else { a.priority > b.priority }
}
