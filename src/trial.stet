// Answers quickly whether a campaign meets its deadline, for searches that ask hundreds of times.
// Carriers don't affect each other, and nothing after the deadline matters.
import ./carrier { Carrier, Count }
import ./lineup { Lineup, line_up }
import ./plan { Plan }
import ./queue
import ./tally { Tally }

// The queue at one of a campaign's carriers. `owner` is the campaign's position in the plan.
pub type Trial { lineup: Lineup, owner: Size, deadline: Int }

// Returns a trial for each carrier that the campaign uses, in the plan's order.
pub fn trials_of(plan: Plan, owner: Size) -> List<Trial> {
  proved require plan.is_consistent()

  deadline = plan.campaigns[owner].deadline else panic("a late campaign has a deadline")
  var trials = List<Trial>()
  for lineup in take line_up(plan) {
    if lineup.entries.any(entry => entry.owner == owner) {
      trials.push(Trial { lineup, owner, deadline })
    }
  }

  trials
}

pub fn Trial.carrier_index(self) -> Size { @lineup.carrier_index }

// Returns a tally for each of the campaign's groups here. `carrier` may have other limits than it
// has in the plan.
fn Trial.run(self, carrier: Carrier) -> List<Tally> {
  schedule = queue.schedule_of(carrier, @lineup, stop: @deadline)
  var own = List<Tally>()
  for batch, counted in @lineup.tallies(schedule) {
    if @lineup.entries[batch].owner == @owner { own.push(counted) }
  }

  own
}

pub fn Trial.is_on_time(self, carrier: Carrier) -> Bool {
  @run(carrier).all(counted => counted.left_at_deadline() == 0)
}

// Returns what each of the campaign's groups here sends by the deadline, in the order they're
// listed.
pub fn Trial.sent_in_time(self, carrier: Carrier) -> List<Count> {
  @run(carrier).map(counted => Count(counted.in_time))
}
