// Checks "Held back by" on generated plans, by making each lifting in the plan's JSON and
// forecasting it again.
import ./decoded_report { Delay, Limit, report_of }
import ./drawn_plan { DrawnCarrier, DrawnPlan, carrier_name, unit_name }
import ./forecast
import ./plan
import ./written_plan { LimitJson }

// What someone might lift by editing the plan. A pair is both of the limits for one period.
type Lifting = nothing | quiet_hours | limit(unit: Text, per: Text) | pair(per: Text)

// Returns the plan with only one carrier's recipients, and something lifted for them.
fn DrawnPlan.json_with(self, carrier: Int, lifted: Lifting) -> Text {
  var edited = @written()
  for edit campaign in edited.campaigns {
    campaign.recipients.retain(group => group.carrier == carrier_name(carrier))
    if lifted == :quiet_hours {
      for edit group in campaign.recipients { group.sending_hours = ["00:00-24:00"] }
    }
  }

  edit limits = edited.carriers[carrier].limits
  for index in reverse 0..limits.size {
    LimitJson { unit, per, .. } = limits[index]
    if lifted != :limit(unit, per) and lifted != :pair(per) { continue }
    if per == "second" { limits[index].max = 1_000_000_000_000 } else { _ = limits.remove(index) }
  }

  edited.json()
}

// Returns the `max` of a carrier's limit, if it has such a limit.
fn DrawnPlan.max_of(self, carrier: Int, unit: Str, per: Str) -> Int? {
  limits = @written().carriers[carrier].limits
  limits.first_where(limit => limit.unit == unit and limit.per == per)?.max
}

// How a campaign fares on one carrier once the plan is edited, where less is better. The model
// can't count in trillionths of a second, so this uses the program's counts and times, which are
// proved.
fn fares(drawn: DrawnPlan, carrier: Int, campaign: Int, lifted: Lifting) -> (Int, Int, Int) {
  edited = plan.read(drawn.json_with(carrier, lifted))
  outcome = forecast.predict(edited, finds_holdups: false).outcomes[campaign]
  has_deadline = drawn.campaigns[campaign].time_allowed is not none
  (
    if has_deadline { outcome.tally.left_at_deadline() } else { 0 },
    outcome.tally.waiting,
    outcome.finish() else Int.max_value(),
  )
}

// The first of these wins a tie. Lifting a limit that the carrier doesn't have changes nothing, so
// half a pair never wins.
const liftings: List<Lifting> = [
  :nothing,
  :limit("parts", "day"),
  :limit("messages", "day"),
  :limit("parts", "hour"),
  :limit("messages", "hour"),
  :quiet_hours,
  :limit("parts", "second"),
  :limit("messages", "second"),
  :pair("day"),
  :pair("hour"),
  :pair("second"),
]

fn held_back_by(drawn: DrawnPlan, carrier: Int, campaign: Int, time_spent: [Delay]) -> Delay {
  results = liftings.map(lifted => fares(drawn, carrier, campaign, lifted))
  best =
    results.find_where(result => results.all(other => result <= other)) else panic("one is best")
  (unit, per): (Text, Text) = match liftings[best] {
    :nothing => return time_spent[0]
    :quiet_hours => return spent_on(time_spent, "quiet_hours", carrier, none)
    :limit(only, period) => (only, period)
    :pair(period) => {
      by_parts = fares(drawn, carrier, campaign, :limit("parts", period))
      by_messages = fares(drawn, carrier, campaign, :limit("messages", period))
      shown = time_spent.filter_map(entry => entry.limit).filter(each => each.per == period)
      on_a_tie = shown.first()?.unit else "parts"
      (if by_parts == by_messages { on_a_tie } else { unit_name(by_parts < by_messages) }, period)
    }
  }

  max = drawn.max_of(carrier, unit, per) else panic("only a real limit can help")
  own = spent_on(time_spent, "limit", carrier, Limit { max, unit, per })
  queue = spent_on(time_spent, "queue", carrier, Limit { max, unit, per })
  if queue.seconds > own.seconds { queue } else { own }
}

fn spent_on(time_spent: [Delay], cause: Str, carrier: Int, reached: Limit?) -> Delay {
  time_spent.first_where(entry => entry.cause == cause and entry.limit == reached)
    else Delay { cause, carrier: carrier_name(carrier), limit: reached, seconds: 0 }
}

// whole_plan.tests checks that "Time spent" is right, and is about the right carrier.
fn expect_most_helpful(drawn: DrawnPlan) {
  written = drawn.written()
  for campaign, reported in report_of(written).campaigns {
    name = reported.time_spent.first()?.carrier else continue
    carrier = written.carriers.find_where(each => each.name == name) else panic("that's a carrier")
    expect reported.held_back_by == held_back_by(drawn, carrier, campaign, reported.time_spent)
  }
}

test "a plan's report names the lifting that would help most" (drawn: DrawnPlan) {
  set_time_limit(120s)
  expect_most_helpful(drawn)
}

test "the lifting that would help most is named when limits are equally tight" (drawn: DrawnPlan) {
  set_time_limit(120s)
  expect_most_helpful(drawn.with_twin_limits(each(1, 2)))
}

// With one part to a message, twins are one limit written twice. So whatever is named has to be the
// best thing to lift in the plan that only has it once.
test "writing a limit in both units never moves the blame to something that helps less" (
  drawn: DrawnPlan,
) {
  set_time_limit(120s)
  twice = drawn.with_twin_limits(1)
  var once = copy twice
  for edit carrier in once.carriers {
    carrier = DrawnCarrier {
      ..carrier,
      parts_rate: if carrier.messages_rate is none { carrier.parts_rate } else { none },
      hourly_parts: none,
      daily_parts: none,
    }
  }

  for campaign, outcome in forecast.predict(plan.read(twice.json())).outcomes {
    holdup = outcome.holdup else continue
    named: Lifting = match holdup.held_back_by {
      :quiet_hours => :quiet_hours
      :limit(reached) | :queue(reached) => :pair(reached.per.name)
    }

    real = fares(once, holdup.carrier, campaign, :nothing)
    helped = fares(once, holdup.carrier, campaign, named)
    for other in liftings.map(lifted => fares(once, holdup.carrier, campaign, lifted)) {
      expect other >= real or helped <= other
    }
  }
}
