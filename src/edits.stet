// The edits to a plan that might get one of its campaigns on time.
import ./carrier { Count, Limit, Parts, PositiveCount }
import ./plan { Plan }

pub type Edit =
  | go_first(priority: Int)
  | start_sooner(start: Int)
  | shorten(parts: Parts)
  | raise_limits(List<Raise>)
  | send_fewer(counts: List<Count>)  // There's one for each of the campaign's groups.

// `limit` is as the plan gives it, and `carrier` is a position in the plan.
pub data Raise { carrier: Size, limit: Limit, to: PositiveCount } where to > limit.max

// Returns the plan as it would be read if the edit were written into it. `owner` is the position of
// the campaign.
pub fn apply(take plan: Plan, owner: Size, change: Edit) -> Plan {
  require if change is :start_sooner(start) { start <= plan.horizon }
  claim if (old plan).is_consistent() { result.is_consistent() }

  edit campaign = plan.campaigns[owner]
  match change {
    :go_first(priority) => campaign.priority = priority
    :start_sooner(start) => {
      campaign.start = start
      for at, edit group in campaign.groups {
        invariant every done in 0..at {
          campaign.groups[done].batch.ready == max(start, plan.start)
        }

        group.batch.ready = max(start, plan.start)
      }
    }
    :shorten(parts) => {
      campaign.parts = parts
      for at, edit group in campaign.groups {
        invariant every done in 0..at { campaign.groups[done].batch.parts == parts }

        group.batch.parts = parts
      }
    }
    :raise_limits(raises) => for raise in raises {
      plan.carriers[raise.carrier].set_max(raise.limit, raise.to)
    }
    :send_fewer(counts) => for index, edit group in campaign.groups {
      group.batch.messages = counts[index]
    }
  }

  plan
}
