// Answers quickly whether a campaign meets its deadline, for searches that ask hundreds of times.
// Carriers don't affect each other, and nothing after the deadline matters.
import ./carrier { Carrier, Count }
import ./forecast { Lineup }
import ./plan { Plan }
import ./queue
import ./tally { Tally }
import ./timetable { has_plans_clocks }

// The queue at one of a campaign's carriers. `carrier` and `owner` are positions in the plan.
pub type Trial {
  pub readonly carrier: Size,
  owner: Size,
  lineup: Lineup,
  start: Int,
  deadline: Int,
  horizon: Int,
}
  claim every batch in @lineup.batches { batch.hours.keep_time(@start, @horizon) }

// Returns a trial for each carrier that the campaign uses, in the plan's order.
pub fn trials_of(plan: Plan, owner: Size) -> List<Trial> {
  proved require plan.is_consistent()

  deadline = plan.campaigns[owner].deadline else panic("a late campaign has a deadline")
  var trials = List<Trial>()
  for carrier, lineup in take forecast.line_up(plan) {
    if not lineup.owners.has(owner) { continue }
    proof has_plans_clocks(plan, carrier, lineup.batches, lineup.owners)
    trials.push(Trial {
      carrier,
      owner,
      lineup,
      start: plan.start,
      deadline,
      horizon: plan.horizon,
    })
  }

  trials
}

// Returns a tally for each of the campaign's groups here, if the carrier had these limits.
fn Trial.run(self, limits: Carrier) -> List<Tally> {
  schedule = queue.serve(
    limits,
    @lineup.batches,
    @lineup.owners,
    @start,
    @horizon,
    keeps_delays: false,
    stop: @deadline,
  ).schedule
  var own = List<Tally>()
  for batch, counted in tally.count(
    schedule,
    List.filled(schedule.batches.size, schedule.tick_at(@deadline)),
  ) {
    if @lineup.owners[batch] == @owner { own.push(counted) }
  }

  own
}

pub fn Trial.is_on_time(self, limits: Carrier) -> Bool {
  @run(limits).all(counted => counted.left_at_deadline() == 0)
}

// Returns what each of the campaign's groups here sends by the deadline, in the order they're
// listed.
pub fn Trial.sent_in_time(self, limits: Carrier) -> List<Count> {
  @run(limits).map(counted => Count(counted.in_time))
}
