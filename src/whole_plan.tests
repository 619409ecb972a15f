// Compares the program with the model on whole plans, from their JSON to their JSON report.
import ./decoded_report { Campaign, Deadline, Delay, Limit, Period, report_of }
import ./drawn_plan { DrawnPlan, campaign_name, carrier_name, period_name, unit_name }
import ./forecast
import ./model { beats_per_second }
import ./plan

// What the model did with one group. `ends` has the beat at which each of its messages ended.
data Fate { campaign: Int, carrier: Int, ends: List<Int>, waiting: Int, delays: List<Delay> }

fn whole_seconds(beats: Int) -> Int { beats.ceil_div(beats_per_second) }

fn Fate.last_second(self) -> Int { whole_seconds(@ends.max() else 0) }

fn limit(max: Int, counts_parts: Bool, period_seconds: Int) -> Limit {
  Limit { max, unit: unit_name(counts_parts), per: period_name(period_seconds) }
}

fn delay(reason: model.Reason, carrier: Int, beats: Int) -> Delay {
  (cause, reached): (Str, Limit?) = match reason {
    :quiet => ("quiet_hours", none)
    :limit(max, counts_parts, seconds) => ("limit", limit(max, counts_parts, seconds))
    :behind(max, counts_parts) => ("queue", limit(max, counts_parts, 1))
  }

  Delay { cause, carrier: carrier_name(carrier), limit: reached, seconds: whole_seconds(beats) }
}

fn fates(world: model.World, carrier: Int, result: model.Result) -> List<Fate> {
  List.filled_by(world.groups.size, group => {
    ends = result.sent.filter(message => message.group == group).map(message => message.end)
    Fate {
      campaign: world.groups[group].campaign,
      carrier,
      waiting: world.groups[group].messages - ends.size,
      ends,
      delays: result.delays[group].map((reason, beats) => delay(reason, carrier, beats)),
    }
  })
}

// Returns each unbroken series of one group's messages, with the second in which it begins.
fn periods(drawn: DrawnPlan, carrier: Int, sent: [model.Message]) -> List<(Int, Period)> {
  world = drawn.world_of(carrier)
  var found = List<(Int, Period)>(), first = 0
  for index, message in sent {
    if sent.get(index + 1) is some(next)
        and next.group == message.group
        and next.beat == message.end {
      continue
    }

    from = sent[first].beat / beats_per_second
    (rate, by_parts) = world.speed_limit(message.group)
    found.push(
      (
        from,
        Period {
          from: drawn.iso(from),
          to: drawn.iso(whole_seconds(message.end)),
          carrier: carrier_name(carrier),
          campaign: campaign_name(world.groups[message.group].campaign),
          messages: index + 1 - first,
          rate: limit(rate, by_parts, 1),
        },
      )
    )
    first = index + 1
  }

  found
}

// Checks the counts and the times, and leaves the causes to `expect_causes`.
fn expect_outcome(drawn: DrawnPlan, number: Int, groups: [Fate], reported: Campaign) {
  campaign = drawn.campaigns[number]
  submitted = campaign.groups.sum(group => Int(group.count))
  ends = groups.flat_map(group => group.ends)
  finish = max(max(drawn.start_of(campaign), drawn.begins()), whole_seconds(ends.max() else 0))
  deadline = drawn.deadline_of(campaign).map(second => {
    sent = ends.count(end => end <= second * beats_per_second)
    Deadline { at: drawn.iso(second), sent, left: submitted - sent }
  })

  expect reported == Campaign {
    name: campaign_name(number),
    status: match deadline {
      some(due) => if due.left == 0 { "on_time" } else { "late" }
      none => "no_deadline"
    },
    parts_each: campaign.parts,
    submitted,
    sent: ends.size,
    waiting: submitted - ends.size,
    finishes: if ends.size == submitted { drawn.iso(finish) } else { none },
    deadline,
    held_back_by: reported.held_back_by,
    time_spent: reported.time_spent,
  }
}

fn expires_unstarted(drawn: DrawnPlan, number: Int) -> Bool {
  campaign = drawn.campaigns[number]
  campaign.expires == true
    and drawn.deadline_of(campaign) is some(due)
    and due <= max(drawn.start_of(campaign), drawn.begins())
}

fn expect_causes(drawn: DrawnPlan, groups: [Fate], reported: Campaign) {
  time_spent = reported.time_spent
  with_messages = groups.filter(group => group.waiting + group.ends.size > 0)
  slowest = with_messages
      .filter(group => not expires_unstarted(drawn, group.campaign))
      .max_by(group => (group.waiting, group.last_second())) else {
    expect time_spent.is_empty() and reported.held_back_by is none
    return
  }

  expect time_spent.all(entry => entry.carrier == carrier_name(slowest.carrier))
  expect time_spent.map(entry => -entry.seconds).is_sorted()
  expect Set.of(time_spent) == Set.of(slowest.delays) and time_spent.size == slowest.delays.size

  // What it names is checked in liftings.tests.
  expect reported.held_back_by?.carrier == carrier_name(slowest.carrier)
}

fn expect_agreement(drawn: DrawnPlan) {
  var all_groups = List<Fate>(), all_periods = List<(Int, Period)>()
  for carrier in 0..drawn.carriers.size {
    world = drawn.world_of(carrier)
    result = model.run(world)
    all_groups.append(fates(world, carrier, result))
    all_periods.append(periods(drawn, carrier, result.sent))
  }

  report = report_of(drawn.written())
  expect report.forecast_until == drawn.iso(drawn.horizon())
  expect report.schedule == all_periods.sorted_by(entry => entry.0).map(entry => entry.1)
  expect report.campaigns.size == drawn.campaigns.size
  for number, reported in report.campaigns {
    groups = all_groups.filter(group => group.campaign == number)
    expect_outcome(drawn, number, groups, reported)
    expect_causes(drawn, groups, reported)
  }
}

test "a plan's report says what the model did" (drawn: DrawnPlan) {
  set_time_limit(120s)
  expect_agreement(drawn)
}

test "the report says what the model did when limits are equally tight" (drawn: DrawnPlan) {
  set_time_limit(120s)
  expect_agreement(drawn.with_twin_limits(each(1, 2)))
}

test "a forecast without holdups is otherwise the same" (drawn: DrawnPlan) {
  given = plan.read(drawn.json())
  full = forecast.predict(given)
  quick = forecast.predict(given, finds_holdups: false)
  expect quick.schedule == full.schedule
  expect quick.outcomes
    == full.outcomes.map(outcome => forecast.Outcome { ..outcome, holdup: none })
}
