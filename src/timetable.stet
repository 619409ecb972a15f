// The terms in which claims describe a whole forecast. Nothing here is run.
import ./plan { Group, Plan }
import ./schedule { Batch, Schedule, end_of, ended, sent, tick_of }

// One carrier's exact schedule, and the position of the campaign that each batch belongs to.
pub spec data Timetable { schedule: Schedule, owners: List<Size> }

// A campaign's groups on one carrier, in the order that they're listed.
pub spec fn batches_on(groups: [Group], carrier: Int) -> [Batch] {
  groups.filter(group => group.carrier == carrier).map(group => group.batch)
}

// The batches in a queue that belong to one campaign, in the queue's order.
pub spec fn owned_by(owner: Int, batches: [Batch], owners: [Size]) -> [Batch] {
  require batches.size == owners.size

  if owners.size == 0 { return [] }
  last = owners.size - 1
  earlier = owned_by(owner, batches[..last], owners[..last])
  if owners[last] == owner { earlier + [batches[last]] } else { earlier }
}

// Whether a queue has each of the plan's groups for this carrier exactly once, and nothing else.
pub spec fn has_every_group(plan: Plan, carrier: Int, batches: [Batch], owners: [Size]) -> Bool {
  batches.size == owners.size
    and (every owner in owners { owner < plan.campaigns.size })
    and every owner, campaign in plan.campaigns {
      identical(owned_by(owner, batches, owners), batches_on(campaign.groups, carrier))
    }
}

// Whether a queue goes by priority, then by start, and then by the order in the plan.
pub spec fn is_in_order(plan: Plan, owners: [Size]) -> Bool {
  every behind in 0..owners.size {
    every ahead in 0..behind { may_lead(plan, owners[ahead], owners[behind]) }
  }
}

pub spec fn may_lead(plan: Plan, ahead: Int, behind: Int) -> Bool {
  plan.campaigns.get(ahead) is some(a)
    and plan.campaigns.get(behind) is some(b)
    and (a.priority > b.priority
      or (a.priority == b.priority
        and (a.start < b.start or (a.start == b.start and ahead <= behind))))
}

// Whether this is a schedule of the plan's groups, under the plan's limits for this carrier.
pub spec fn Timetable.follows(self, plan: Plan, carrier: Int) -> Bool {
  0 <= carrier < plan.carriers.size
    and identical(@schedule.carrier, plan.carriers[carrier])
    and @schedule.horizon == plan.horizon
    and has_every_group(plan, carrier, @schedule.batches, @owners)
    and is_in_order(plan, @owners)
}

// Whether every run lies after the starts of its campaign and of the plan, and before the horizon.
// If its campaign expires, it also has to end by the deadline.
pub spec fn Timetable.is_inside(self, plan: Plan) -> Bool {
  every run in @schedule.runs {
    @owners.get(run.batch) is some(owner)
      and plan.campaigns.get(owner) is some(campaign)
      and run.from >= tick_of(@schedule.carrier, max(campaign.start, plan.start))
      and end_of(run) <= tick_of(@schedule.carrier, plan.horizon)
      and if campaign.expires and campaign.deadline is some(due) {
        end_of(run) <= tick_of(@schedule.carrier, due)
      }
  }
}

pub proof fn stays_inside(plan: Plan, timetable: Timetable, carrier: Int) {
  require plan.is_consistent(), timetable.follows(plan, carrier)
  claim timetable.is_inside(plan)

  prove every batch, owner in timetable.owners {
    timetable.schedule.batches[batch].ready == max(plan.campaigns[owner].start, plan.start)
      and timetable.schedule.batches[batch].expiry == plan.campaigns[owner].expiry()
  } by {
    is_owned(timetable.schedule.batches, timetable.owners, batch)
  }
}

proof fn is_owned(batches: [Batch], owners: [Size], index: Int) {
  require batches.size == owners.size, 0 <= index < owners.size
  claim any batch in owned_by(owners[index], batches, owners) { identical(batch, batches[index]) }

  last = owners.size - 1
  if index < last { is_owned(batches[..last], owners[..last], index) }
}

// One of a campaign's groups, as a batch in its carrier's schedule.
pub spec data Share { schedule: Schedule, batch: Int }

// A campaign's groups among a schedule's first batches, whose owners are given.
pub spec fn shares_in(owner: Int, schedule: Schedule, owners: [Size]) -> [Share] {
  if owners.size == 0 { return [] }
  last = owners.size - 1
  earlier = shares_in(owner, schedule, owners[..last])
  if owners[last] == owner { earlier + [Share { schedule, batch: last }] } else { earlier }
}

// A campaign's groups, on every carrier.
pub spec fn shares_of(owner: Int, timetables: [Timetable]) -> [Share] {
  last = timetables.last() else return []
  shares_of(owner, timetables[..timetables.size - 1]) + shares_in(owner, last.schedule, last.owners)
}

pub spec fn Share.submitted(self) -> Int { @schedule.batches.get(@batch)?.messages else 0 }
pub spec fn Share.sent(self) -> Int { sent(@schedule.runs, @batch) }

pub spec fn Share.is_ready_at(self, second: Int) -> Bool {
  @schedule.batches.get(@batch)?.ready == second
}

pub spec fn Share.sent_by(self, second: Int) -> Int {
  ended(@schedule.runs, @batch, tick_of(@schedule.carrier, second))
}

// Whether every message of every one of these groups has been sent by this second.
pub spec fn are_done_by(shares: [Share], second: Int) -> Bool {
  every share in shares { share.schedule.is_done_by(share.batch, second) }
}

// A campaign's shares are its groups: they have as many messages, and are ready when it starts.
pub proof fn shares_are_groups(plan: Plan, timetables: [Timetable], owner: Int) {
  require plan.is_consistent(), 0 <= owner < plan.campaigns.size
  require every carrier, timetable in timetables { timetable.follows(plan, carrier) }

  spec campaign = plan.campaigns[owner]
  claim shares_of(owner, timetables).sum(share => share.submitted())
    == campaign.groups.sum(group => if group.carrier < timetables.size {
      group.batch.messages
    } else {
      0
    })

  claim every share in shares_of(owner, timetables) {
    share.is_ready_at(max(campaign.start, plan.start))
  }

  if timetables.last() is some(last) {
    carrier = timetables.size - 1
    shares_are_groups(plan, timetables[..carrier], owner)
    shares_are_batches(owner, last.schedule, last.owners, max(campaign.start, plan.start))
    one_more_carrier(campaign.groups, carrier)
  }
}

proof fn shares_are_batches(owner: Int, schedule: Schedule, owners: [Size], ready: Int) {
  require owners.size <= schedule.batches.size

  spec batches = owned_by(owner, schedule.batches[..owners.size], owners)
  spec shares = shares_in(owner, schedule, owners)
  claim shares.sum(share => share.submitted()) == batches.sum(batch => batch.messages)
  claim if (every batch in batches { batch.ready == ready }) {
    every share in shares { share.is_ready_at(ready) }
  }

  if owners.size > 0 {
    shares_are_batches(owner, schedule, owners[..owners.size - 1], ready)
  }
}

proof fn one_more_carrier(groups: [Group], carrier: Int) {
  claim groups.sum(group => if group.carrier < carrier + 1 { group.batch.messages } else { 0 })
    == groups.sum(group => if group.carrier < carrier { group.batch.messages } else { 0 })
      + batches_on(groups, carrier).sum(batch => batch.messages)
}
