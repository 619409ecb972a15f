// The terms in which claims describe a whole forecast. Nothing here is run.
import ./plan { Group, Plan }
import ./schedule { Batch, Schedule }

// One carrier's exact schedule, and the position of the campaign that each batch belongs to.
pub spec data Timetable { schedule: Schedule, owners: List<Size> }

// A campaign's groups on one carrier, in the order that they're listed.
pub spec fn batches_on(groups: [Group], carrier: Int) -> [Batch] {
  groups.filter(group => group.carrier == carrier).map(group => group.batch)
}

// The batches in a queue that belong to one campaign, in the queue's order.
pub spec fn owned_by(owner: Int, batches: [Batch], owners: [Size]) -> [Batch] {
  require batches.size == owners.size

  if owners.size == 0 { return [] }
  last = owners.size - 1
  earlier = owned_by(owner, batches[..last], owners[..last])
  if owners[last] == owner { earlier + [batches[last]] } else { earlier }
}

// Whether a queue has each of the plan's groups for this carrier exactly once, and nothing else.
pub spec fn has_every_group(plan: Plan, carrier: Int, batches: [Batch], owners: [Size]) -> Bool {
  batches.size == owners.size
    and (every owner in owners { owner < plan.campaigns.size })
    and every owner, campaign in plan.campaigns {
      identical(owned_by(owner, batches, owners), batches_on(campaign.groups, carrier))
    }
}

// Whether a queue goes by priority, then by start, and then by the order in the plan.
pub spec fn is_in_order(plan: Plan, owners: [Size]) -> Bool {
  every behind in 0..owners.size {
    every ahead in 0..behind { may_lead(plan, owners[ahead], owners[behind]) }
  }
}

pub spec fn may_lead(plan: Plan, ahead: Int, behind: Int) -> Bool {
  plan.campaigns.get(ahead) is some(a)
    and plan.campaigns.get(behind) is some(b)
    and (a.priority > b.priority
      or (a.priority == b.priority
        and (a.start < b.start or (a.start == b.start and ahead <= behind))))
}

// Whether this is a schedule of the plan's groups, under the plan's limits for this carrier.
pub spec fn Timetable.follows(self, plan: Plan, carrier: Int) -> Bool {
  0 <= carrier < plan.carriers.size
    and identical(@schedule.carrier, plan.carriers[carrier])
    and @schedule.horizon == plan.horizon
    and has_every_group(plan, carrier, @schedule.batches, @owners)
    and is_in_order(plan, @owners)
}
