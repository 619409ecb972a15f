// Finds what would get a late campaign on time. Each edit that's proposed is made to the plan, and
// the forecast of that plan decides whether it's offered.
import parallel
import ./carrier { Carrier, Count, Parts, PositiveCount, max_count }
import ./edits { Edit, Raise }
import ./forecast { Forecast, Status }
import ./plan { Plan }
import ./search
import ./trial { Trial, trials_of }

// Campaigns are given by their positions in the plan.
pub data Rescue { campaign: Size, remedies: List<Remedy> }
pub data Remedy { change: Edit, makes_late: List<Size>, more_expired: List<Loss> }

// This many more of a campaign's messages would expire, over all of its carriers.
pub data Loss { campaign: Size, messages: Int }

pub table Refusal | reason: Str {
  unknown         | "isn't one of the campaigns"
  no_deadline     | "has no deadline"
}

// Returns the position of the campaign that's to be rescued.
pub fn choose(plan: Plan, name: Str) -> Size {
  owner = plan.campaigns.find_where(campaign => campaign.name == name) else fail Refusal.unknown
  if plan.campaigns[owner].deadline is none { fail Refusal.no_deadline }
  owner
}

// `predicted` is the forecast of the plan as it's given.
pub fn find(plan: Plan, predicted: Forecast, owner: Size) -> Rescue {
  proved require plan.is_consistent()
  claim result.campaign == owner
  claim every remedy in result.remedies { remedy.is_right(plan, predicted, owner) }

  var remedies = List<Remedy>()
  if status_of(plan, predicted, owner) == :late {
    for change in propose(plan, owner) {
      if as_remedy(plan, predicted, owner, change) is some(remedy) { remedies.push(remedy) }
    }
  }

  Rescue { campaign: owner, remedies }
}

// In the edited plan's forecast the campaign is on time, and `makes_late` has just the campaigns
// that have turned from on time to late, in the plan's order. `more_expired` has just the losses.
pub spec fn Remedy.is_right(self, plan: Plan, now: Forecast, owner: Size) -> Bool {
  opaque
  if not (edits.apply(plan, owner, @change) returns _) { return false }
  edited = edits.apply(plan, owner, @change)
  if not (edited.is_consistent() and forecast.predict(edited, false) returns _) { return false }
  then = forecast.predict(edited, false)

  has_status(edited, then, owner, :on_time)
    and are_losses(@more_expired, plan, now, then)
    and (every other: Size {
      @makes_late.has(other)
        == (has_status(plan, now, other, :on_time) and has_status(edited, then, other, :late))
    })
    and every i in 1..@makes_late.size { @makes_late[i - 1] < @makes_late[i] }
}

// A campaign is listed just if more of its messages expire in `then`, with how many more, in the
// plan's order.
spec fn are_losses(losses: [Loss], plan: Plan, now: Forecast, then: Forecast) -> Bool {
  (every loss in losses {
    loss.messages > 0
      and loss.messages == expired(plan, then, loss.campaign) - expired(plan, now, loss.campaign)
  })
    and (every other in 0..plan.campaigns.size {
      expired(plan, then, other) <= expired(plan, now, other)
        or any loss in losses { loss.campaign == other }
    })
    and every i in 1..losses.size { losses[i - 1].campaign < losses[i].campaign }
}

// An expiring campaign's messages expire unless they're sent.
spec fn expired(plan: Plan, predicted: Forecast, owner: Int) -> Int {
  if plan.campaigns.get(owner)?.expires != true { return 0 }
  tally = predicted.outcomes.get(owner)?.tally else return 0
  tally.submitted - tally.in_time - tally.late
}

spec fn has_status(plan: Plan, predicted: Forecast, owner: Int, status: Status) -> Bool {
  plan.campaigns.get(owner) is some(campaign)
    and predicted.outcomes.get(owner) is some(outcome)
    and outcome.status(campaign) == status
}

fn status_of(plan: Plan, predicted: Forecast, owner: Size) -> Status {
  predicted.outcomes[owner].status(plan.campaigns[owner])
}

// Returns none if the edit isn't enough.
fn as_remedy(plan: Plan, now: Forecast, owner: Size, change: Edit) -> Remedy? {
  proved require plan.is_consistent()
  claim if result is some(remedy) { remedy.is_right(plan, now, owner) }

  edited = edits.apply(plan, owner, change)
  then = forecast.predict(edited, finds_holdups: false)
  if status_of(edited, then, owner) != :on_time { return none }

  var makes_late = List<Size>()
  for other in 0..plan.campaigns.size {
    invariant every done: Size {
      makes_late.has(done)
        == (done < other
          and has_status(plan, now, done, :on_time)
          and has_status(edited, then, done, :late))
    }

    invariant every i in 1..makes_late.size { makes_late[i - 1] < makes_late[i] }

    if status_of(plan, now, other) == :on_time and status_of(edited, then, other) == :late {
      makes_late.push(other)
    }
  }

  Remedy { change, makes_late, more_expired: find_losses(plan, now, then) }
}

fn find_losses(plan: Plan, now: Forecast, then: Forecast) -> List<Loss> {
  claim are_losses(result, plan, now, then)

  var losses = List<Loss>()
  for other, campaign in plan.campaigns {
    messages = then.outcomes[other].tally.waiting - now.outcomes[other].tally.waiting
    if campaign.expires and messages > 0 { losses.push(Loss { campaign: other, messages }) }
  }

  losses
}

fn propose(plan: Plan, owner: Size) -> List<Edit> {
  proved require plan.is_consistent()

  trials = trials_of(plan, owner)
  [
    go_first(plan),
    start_sooner(plan, owner),
    shorten(plan, owner),
    raise_limits(plan, trials),
    send_fewer(plan, owner, trials),
  ].filter_map(change => change)
}

// A plan with a priority that doesn't fit in an Int would be refused.
fn go_first(plan: Plan) -> Edit? {
  highest = try plan.campaigns.map(campaign => campaign.priority).max()
  :go_first(try highest.checked_add(1))
}

fn start_sooner(plan: Plan, owner: Size) -> Edit? {
  proved require plan.is_consistent()

  own = plan.campaigns[owner].start
  if own <= plan.start or not is_enough(plan, owner, :start_sooner(plan.start)) { return none }
  latest = search.bisect(plan.start, own, start => is_enough(plan, owner, :start_sooner(start)))
  :start_sooner(latest)
}

fn shorten(plan: Plan, owner: Size) -> Edit? {
  proved require plan.is_consistent()

  own = plan.campaigns[owner].parts
  if not is_enough(plan, owner, :shorten(1)) { return none }
  most = search.bisect(1, own, parts => is_enough(plan, owner, :shorten(Parts(parts))))
  :shorten(Parts(most))
}

fn is_enough(plan: Plan, owner: Size, change: Edit) -> Bool {
  proved require plan.is_consistent()

  edited = edits.apply(plan, owner, change)
  trials_of(edited, owner).all(trial => trial.is_on_time(edited.carriers[trial.carrier_index()]))
}

fn raise_limits(plan: Plan, trials: [Trial]) -> Edit? {
  by_carrier =
    parallel.map(trials, trial => raises_needed(trial, plan.carriers[trial.carrier_index()]))
  var raises = List<Raise>()
  for needed in by_carrier { raises.extend(try needed) }

  :raise_limits(raises)
}

// Returns none if even the highest limits on this carrier aren't enough.
fn raises_needed(trial: Trial, given: Carrier) -> List<Raise>? {
  var raises = List<Raise>()
  if trial.is_on_time(given) { return raises }

  var raised = given
  for limit in given.limits() { raised.set_max(limit, max_count) }
  if not trial.is_on_time(raised) { return none }

  for limit in given.limits() {
    lowest = search.lowest(limit.max, max_count, max => {
      raised.set_max(limit, PositiveCount(max))
      trial.is_on_time(raised)
    })

    to = PositiveCount(lowest)
    raised.set_max(limit, to)
    if to > limit.max {
      raises.push(Raise { carrier: trial.carrier_index(), limit, to })
    }
  }

  raises
}

fn send_fewer(plan: Plan, owner: Size, trials: [Trial]) -> Edit? {
  // Each carrier's counts are reversed, so that they pop in the order of its groups.
  var sent = Map.of(trials, trial => {
    index = trial.carrier_index()
    (index, trial.sent_in_time(plan.carriers[index]).reversed())
  })

  var counts = List<Count>()
  for group in plan.campaigns[owner].groups {
    counts.push(sent[group.carrier].pop() else panic("each group is in its carrier's queue"))
  }

  if counts.all(count => count == 0) { none } else { :send_fewer(counts) }
}
