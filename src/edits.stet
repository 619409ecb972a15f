// The edits to a plan that might get one of its campaigns on time.
import ./plan { Plan }

pub type Edit = | go_first(priority: Int)

// Returns the plan as it would be read if the edit were written into it. `owner` is the position of
// the campaign.
pub fn apply(take plan: Plan, owner: Size, change: Edit) -> Plan {
  claim if (old plan).is_consistent() { result.is_consistent() }

  match change {
    :go_first(priority) => plan.campaigns[owner].priority = priority
  }

  plan
}
