// Sorts the plan's groups into one queue for each carrier.
import ./plan { Campaign, Group, Plan }
import ./schedule { Batch, Schedule }
import ./sending_hours { SendingHours, all_day }
import ./tally { Tally }
import ./timetable { batches_on, has_every_group, is_in_order, owned_by }

// `owner` is the position of the batch's campaign in the plan. `deadline` is that campaign's, or
// the horizon if it has none. A campaign's batches have the same parts, and are ready together.
pub data Entry { batch: Batch, owner: Size, deadline: Int }

// What's waiting for one carrier, in queue order, from the second `start` to the second `horizon`.
// A schedule numbers its batches by their positions in `entries`. The carrier's limits aren't here,
// since one lineup is served under many.
pub type Lineup {
  pub readonly carrier_index: Size,
  pub readonly entries: List<Entry>,
  pub readonly start: Int,
  pub readonly horizon: Int,
}
  claim every entry in @entries { entry.batch.hours.keep_time(@start, @horizon) }

pub fn Lineup.new(
  carrier_index: Size,
  take entries: List<Entry>,
  start: Int,
  horizon: Int,
) -> Lineup {
  proved require every entry in entries { entry.batch.hours.keep_time(start, horizon) }

  Lineup { carrier_index, entries, start, horizon }
}

pub spec fn batches_of(entries: [Entry]) -> [Batch] { entries.map(entry => entry.batch) }
pub spec fn owners_of(entries: [Entry]) -> [Size] { entries.map(entry => entry.owner) }

// Returns a lineup for each of the plan's carriers.
pub fn line_up(plan: Plan) -> List<Lineup> {
  proved require plan.is_consistent()
  claim result.size == plan.carriers.size
  claim every carrier, lineup in result {
    has_every_group(plan, carrier, batches_of(lineup.entries), owners_of(lineup.entries))
  }

  claim every lineup in result { is_in_order(plan, owners_of(lineup.entries)) }
  claim every carrier, lineup in result {
    lineup.has_plans_times(plan) and lineup.carrier_index == carrier
  }

  var order = List.filled_by(plan.campaigns.size, index => Size(index))
  order.sort_with((a, b) => goes_before(plan.campaigns[a], plan.campaigns[b]))

  var lineups =
    List.filled_by(plan.carriers.size, index => Lineup(Size(index), [], plan.start, plan.horizon))
  for done, owner in order {
    invariant every carrier, lineup in lineups {
      lineup.holds(plan, carrier, order[..done], none, [])
    }

    deadline = plan.campaigns[owner].deadline else plan.horizon
    groups = plan.campaigns[owner].groups[..]
    for listed, group in groups {
      invariant every carrier, lineup in lineups {
        lineup.holds(plan, carrier, order[..done], owner, groups[..listed])
      }

      entry = Entry { batch: group.batch, owner, deadline }
      proof one_more_entry(lineups[group.carrier].entries, entry)
      lineups[group.carrier].entries.push(entry)
    }
  }

  lineups
}

// Campaigns that tie keep their order in the plan.
fn goes_before(a: Campaign, b: Campaign) -> Bool {
  if a.priority == b.priority { a.start < b.start } else { a.priority > b.priority }
}

// Returns what became of each entry's messages in a schedule of this lineup.
pub fn Lineup.tallies(self, schedule: Schedule) -> List<Tally> {
  tally.count(schedule, @entries.map(entry => schedule.tick_at(entry.deadline)))
}

pub fn Lineup.without_quiet_hours(self) -> Lineup {
  entries = @entries.map(entry => Entry { ..entry, batch: at_any_hour(entry.batch) })
  Lineup(@carrier_index, entries, @start, @horizon)
}

fn at_any_hour(batch: Batch) -> Batch {
  Batch { ..batch, hours: SendingHours { clock: batch.hours.clock, windows: [all_day] } }
}

pub spec fn Lineup.has_plans_times(self, plan: Plan) -> Bool {
  @start == plan.start and @horizon == plan.horizon and every entry in @entries {
    plan.campaigns.get(entry.owner) is some(campaign)
      and entry.deadline == (campaign.deadline else plan.horizon)
  }
}

// Whether it has every group of the campaigns that are `done`, and these `groups` of the `current`.
spec fn Lineup.holds(
  self,
  plan: Plan,
  carrier: Int,
  done: [Size],
  current: Size?,
  groups: [Group],
) -> Bool {
  owners = owners_of(@entries)
  @carrier_index == carrier
    and @has_plans_times(plan)
    and is_in_order(plan, owners)
    and (every owner in owners { done.has(owner) or current == owner })
    and every owner, campaign in plan.campaigns {
      joined = if current == owner {
        groups
      } else if done.has(owner) {
        campaign.groups
      } else {
        []
      }

      identical(owned_by(owner, batches_of(@entries), owners), batches_on(joined, carrier))
    }
}

proof fn one_more_entry(entries: [Entry], entry: Entry) {
  claim owners_of(entries + [entry]) == owners_of(entries) + [entry.owner]
  claim identical(batches_of(entries + [entry]), batches_of(entries) + [entry.batch])
}
