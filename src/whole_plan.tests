// Compares the program with the model on whole plans, from their JSON to both of their reports.
import json { Json }
import tzdata
import ./drawn_plan {
  DrawnCarrier, DrawnPlan, DrawnQuota, Lifted, campaign_name, carrier_name, period_name, unit_name,
}
import ./forecast
import ./helpers { at }
import ./json_report
import ./model { beats_per_second }
import ./plan
import ./samples { Few, Rate }
import ./text_report

data Report is Json { forecast_until: Text, campaigns: List<Campaign>, schedule: List<Period> }

data Campaign {
  name: Text,
  status: Text,
  parts_each: Int,
  submitted: Int,
  sent: Int,
  waiting: Int,
  finishes: Text?,
  deadline: Deadline?,
  held_back_by: Delay?,
  time_spent: List<Delay>,
}

data Deadline { at: Text, sent: Int, left: Int }
data Limit { max: Int, unit: Text, per: Text }
data Delay { cause: Text, carrier: Text, limit: Limit?, seconds: Int }
data Period { from: Text, to: Text, carrier: Text, campaign: Text, messages: Int, rate: Limit }

// What the model did with one group. `ends` has the beat at which each of its messages ended.
data Fate { campaign: Int, carrier: Int, ends: List<Int>, waiting: Int, delays: List<Delay> }

fn whole_seconds(beats: Int) -> Int { beats.ceil_div(beats_per_second) }

fn Fate.last_second(self) -> Int { whole_seconds(@ends.max() else 0) }

fn limit(max: Int, counts_parts: Bool, period_seconds: Int) -> Limit {
  Limit { max, unit: unit_name(counts_parts), per: period_name(period_seconds) }
}

fn delay(reason: model.Reason, carrier: Int, beats: Int) -> Delay {
  (cause, reached): (Str, Limit?) = match reason {
    :quiet => ("quiet_hours", none)
    :limit(max, counts_parts, seconds) => ("limit", limit(max, counts_parts, seconds))
    :behind(max, counts_parts) => ("queue", limit(max, counts_parts, 1))
  }

  Delay { cause, carrier: carrier_name(carrier), limit: reached, seconds: whole_seconds(beats) }
}

fn fates(world: model.World, carrier: Int, result: model.Result) -> List<Fate> {
  List.filled_by(world.groups.size, group => {
    ends = result.sent.filter(message => message.group == group).map(message => message.end)
    Fate {
      campaign: world.groups[group].campaign,
      carrier,
      waiting: world.groups[group].messages - ends.size,
      ends,
      delays: result.delays[group].map((reason, beats) => delay(reason, carrier, beats)),
    }
  })
}

fn show(drawn: DrawnPlan, pattern: Str, second: Int) -> Text {
  home = tzdata.load(drawn.place.zone_name) else panic("that's a zone")
  home.format(pattern, Moment.from_seconds(second))
}

fn iso(drawn: DrawnPlan, second: Int) -> Text { show(drawn, "%Y-%m-%dT%H:%M:%S%:z", second) }

// Returns each unbroken series of one group's messages, with the second in which it begins.
fn periods(drawn: DrawnPlan, carrier: Int, sent: [model.Message]) -> List<(Int, Period)> {
  world = drawn.world_of(carrier)
  var found = List<(Int, Period)>(), first = 0
  for index, message in sent {
    if sent.get(index + 1) is some(next)
        and next.group == message.group
        and next.beat == message.end {
      continue
    }

    from = sent[first].beat / beats_per_second
    (rate, by_parts) = world.speed_limit(message.group)
    found.push(
      (
        from,
        Period {
          from: iso(drawn, from),
          to: iso(drawn, whole_seconds(message.end)),
          carrier: carrier_name(carrier),
          campaign: campaign_name(world.groups[message.group].campaign),
          messages: index + 1 - first,
          rate: limit(rate, by_parts, 1),
        },
      )
    )
    first = index + 1
  }

  found
}

// Checks the counts and the times, and leaves the causes to `expect_causes`.
fn expect_outcome(drawn: DrawnPlan, number: Int, groups: [Fate], reported: Campaign) {
  campaign = drawn.campaigns[number]
  submitted = campaign.groups.sum(group => Int(group.count))
  ends = groups.flat_map(group => group.ends)
  finish = max(max(drawn.start_of(campaign), drawn.begins()), whole_seconds(ends.max() else 0))
  deadline = drawn.deadline_of(campaign).map(second => {
    sent = ends.count(end => end <= second * beats_per_second)
    Deadline { at: iso(drawn, second), sent, left: submitted - sent }
  })

  expect reported == Campaign {
    name: campaign_name(number),
    status: match deadline {
      some(due) => if due.left == 0 { "on_time" } else { "late" }
      none => "no_deadline"
    },
    parts_each: campaign.parts,
    submitted,
    sent: ends.size,
    waiting: submitted - ends.size,
    finishes: if ends.size == submitted { iso(drawn, finish) } else { none },
    deadline,
    held_back_by: reported.held_back_by,
    time_spent: reported.time_spent,
  }
}

fn expires_unstarted(drawn: DrawnPlan, number: Int) -> Bool {
  campaign = drawn.campaigns[number]
  campaign.expires == true
    and drawn.deadline_of(campaign) is some(due)
    and due <= max(drawn.start_of(campaign), drawn.begins())
}

fn expect_causes(drawn: DrawnPlan, groups: [Fate], reported: Campaign) {
  time_spent = reported.time_spent
  with_messages = groups.filter(group => group.waiting + group.ends.size > 0)
  slowest = with_messages
      .filter(group => not expires_unstarted(drawn, group.campaign))
      .max_by(group => (group.waiting, group.last_second())) else {
    expect time_spent.is_empty() and reported.held_back_by is none
    return
  }

  expect time_spent.all(entry => entry.carrier == carrier_name(slowest.carrier))
  expect time_spent.map(entry => -entry.seconds).is_sorted()
  expect Set.of(time_spent) == Set.of(slowest.delays) and time_spent.size == slowest.delays.size
  expect reported.held_back_by == held_back_by(drawn, slowest.carrier, slowest.campaign, time_spent)
}

// How a campaign fares on one carrier once the plan is edited, where less is better. The model
// can't count in trillionths of a second, so this uses the program's counts and times, which are
// proved.
fn fares(drawn: DrawnPlan, carrier: Int, campaign: Int, lifted: Lifted) -> (Int, Int, Int) {
  edited = plan.read(drawn.json_with(carrier, lifted))
  outcome = forecast.predict(edited, finds_holdups: false).outcomes[campaign]
  has_deadline = drawn.campaigns[campaign].time_allowed is not none
  (
    if has_deadline { outcome.tally.left_at_deadline() } else { 0 },
    outcome.tally.waiting,
    outcome.finish() else Int.max_value(),
  )
}

// The first of these wins a tie. Lifting a limit that the carrier doesn't have changes nothing, so
// half a pair never wins.
const edits: List<Lifted> = [
  :nothing,
  :limit("parts", "day"),
  :limit("messages", "day"),
  :limit("parts", "hour"),
  :limit("messages", "hour"),
  :quiet_hours,
  :limit("parts", "second"),
  :limit("messages", "second"),
  :pair("day"),
  :pair("hour"),
  :pair("second"),
]

fn held_back_by(drawn: DrawnPlan, carrier: Int, campaign: Int, time_spent: [Delay]) -> Delay {
  results = edits.map(lifted => fares(drawn, carrier, campaign, lifted))
  best =
    results.find_where(result => results.all(other => result <= other)) else panic("one is best")
  (unit, per): (Text, Text) = match edits[best] {
    :nothing => return time_spent[0]
    :quiet_hours => return spent_on(time_spent, "quiet_hours", carrier, none)
    :limit(only, period) => (only, period)
    :pair(period) => {
      by_parts = fares(drawn, carrier, campaign, :limit("parts", period))
      by_messages = fares(drawn, carrier, campaign, :limit("messages", period))
      shown = time_spent.filter_map(entry => entry.limit).filter(each => each.per == period)
      on_a_tie = shown.first()?.unit else "parts"
      (if by_parts == by_messages { on_a_tie } else { unit_name(by_parts < by_messages) }, period)
    }
  }

  max = drawn.max_of(carrier, unit, per) else panic("only a real limit can help")
  own = spent_on(time_spent, "limit", carrier, Limit { max, unit, per })
  queue = spent_on(time_spent, "queue", carrier, Limit { max, unit, per })
  if queue.seconds > own.seconds { queue } else { own }
}

fn spent_on(time_spent: [Delay], cause: Str, carrier: Int, reached: Limit?) -> Delay {
  time_spent.first_where(entry => entry.cause == cause and entry.limit == reached)
    else Delay { cause, carrier: carrier_name(carrier), limit: reached, seconds: 0 }
}

fn readable(drawn: DrawnPlan, time: Str) -> Text {
  show(drawn, "%a %Y-%m-%d %H:%M:%S %Z", at(time))
}

fn Limit.wording(self) -> Text {
  unit = if @max == 1 { @unit.trim_suffix("s") } else { @unit[..] }
  "{@max} {unit} {if @per == "hour" { "an" } else { "a" }} {@per}"
}

// Returns how it's worded as what held a campaign back, and as a way of spending time.
fn Delay.wording(self) -> (Text, Text) {
  reached = @limit
    else return ("quiet hours, for recipients on {@carrier}", "waiting for quiet hours to end")
  words = reached.wording()
  whose = "{@carrier}'s limit of {words}"
  if @cause == "queue" {
    return ("the queue for {whose}", "queuing behind others at {words}")
  }

  (
    whose,
    if reached.per == "second" { "sending at {words}" } else { "waiting on the limit of {words}" },
  )
}

fn Campaign.wording(self, drawn: DrawnPlan, expires: Bool) -> Text {
  var text = "{@name}: {@status.replace("_", " ")} "
  text += "Messages {@submitted} of {@parts_each} part{if @parts_each == 1 { "" } else { "s" }} each "
  text += match @finishes {
    some(time) => "Finishes {readable(drawn, time)} "
    none if expires => "Finishes never, with {@sent} sent and {@waiting} expired "
    none => "Finishes not by {readable(drawn, iso(drawn, drawn.horizon()))}, "
      + "with {@sent} sent and {@waiting} left "
  }

  if @deadline is some(due) {
    text += "Deadline {readable(drawn, due.at)}, with {due.sent} sent and {due.left} left "
  }

  if @held_back_by is some(named) { text += "Held back by {named.wording().0} Time spent " }
  for entry in @time_spent {
    minutes = entry.seconds / 60
    text += "{minutes / 60}:{(minutes % 60).zero_pad(2)}:{(entry.seconds % 60).zero_pad(2)} "
    text += "{entry.wording().1} "
  }

  text
}

// What the text report has to say. Its layout, and the commas in large numbers, are left to the
// examples in main.tests.
fn Report.wording(self, drawn: DrawnPlan) -> Text {
  if @campaigns.is_empty() { return "There are no campaigns." }
  var text = ""
  for number, written in drawn.written().campaigns {
    text += @campaigns[number].wording(drawn, written.expires == true)
  }

  if not @schedule.is_empty() { text += "From To Carrier Campaign Messages Rate " }
  for period in @schedule {
    text += "{readable(drawn, period.from)} {readable(drawn, period.to)} {period.carrier} "
    text += "{period.campaign} {period.messages} {period.rate.wording()} "
  }

  text
}

fn expect_agreement(drawn: DrawnPlan) {
  var all_groups = List<Fate>(), all_periods = List<(Int, Period)>()
  for carrier in 0..drawn.carriers.size {
    world = drawn.world_of(carrier)
    result = model.run(world)
    all_groups.append(fates(world, carrier, result))
    all_periods.append(periods(drawn, carrier, result.sent))
  }

  given = plan.read(drawn.json())
  predicted = forecast.predict(given)
  report = json.decode_strict<Report>(json_report.write(given, predicted, true))
  expect report.forecast_until == iso(drawn, drawn.horizon())
  expect report.schedule == all_periods.sorted_by(entry => entry.0).map(entry => entry.1)
  expect report.campaigns.size == drawn.campaigns.size
  for number, reported in report.campaigns {
    groups = all_groups.filter(group => group.campaign == number)
    expect_outcome(drawn, number, groups, reported)
    expect_causes(drawn, groups, reported)
  }

  expect text_report.write(given, predicted, true).words().list().join(" ")
    == report.wording(drawn).trim()
}

test "a plan's report says what the model did, and names the edit that would help most" (
  drawn: DrawnPlan,
) {
  set_time_limit(120s)
  expect_agreement(drawn)
}

// Two drawn limits are seldom equally tight. Here every message has the same number of parts, and
// each limit on messages has a twin on parts that allows just as many, if one can be drawn.
fn with_twin_limits(take drawn: DrawnPlan, parts: Rate) -> DrawnPlan {
  for edit campaign in drawn.campaigns { campaign.parts = parts }
  for index, carrier in copy drawn.carriers {
    drawn.carriers[index] = DrawnCarrier {
      ..carrier,
      parts_rate: carrier.messages_rate.map(rate => Rate(min(rate * parts, 6)))
        else carrier.parts_rate,
      hourly_parts: carrier.hourly_messages.map(quota => twin_of(quota, parts)),
      daily_parts: carrier.daily_messages.map(quota => twin_of(quota, parts)),
    }
  }

  drawn
}

fn twin_of(quota: DrawnQuota, parts: Rate) -> DrawnQuota {
  DrawnQuota { ..quota, max: Few(min(quota.max * parts, 120)) }
}

test "the edit that would help most is named when limits are equally tight" (drawn: DrawnPlan) {
  set_time_limit(120s)
  expect_agreement(with_twin_limits(drawn, each(1, 2)))
}

// With one part to a message, twins are one limit written twice. So whatever is named has to be the
// best thing to lift in the plan that only has it once.
test "writing a limit in both units never moves the blame to something that helps less" (
  drawn: DrawnPlan,
) {
  set_time_limit(120s)
  twice = with_twin_limits(drawn, 1)
  var once = copy twice
  for edit carrier in once.carriers {
    carrier = DrawnCarrier {
      ..carrier,
      parts_rate: if carrier.messages_rate is none { carrier.parts_rate } else { none },
      hourly_parts: none,
      daily_parts: none,
    }
  }

  for campaign, outcome in forecast.predict(plan.read(twice.json())).outcomes {
    holdup = outcome.holdup else continue
    named: Lifted = match holdup.held_back_by() {
      :quiet_hours => :quiet_hours
      :limit(reached) | :queue(reached) => :pair(reached.per.name)
    }

    real = fares(once, holdup.carrier, campaign, :nothing)
    helped = fares(once, holdup.carrier, campaign, named)
    for other in edits.map(lifted => fares(once, holdup.carrier, campaign, lifted)) {
      expect other >= real or helped <= other
    }
  }
}

test "a campaign that has a carrier to itself never queues there" (drawn: DrawnPlan) {
  for campaign in drawn.campaigns {
    given = plan.read(DrawnPlan { ..drawn, campaigns: [campaign] }.json())
    expect not json_report.write(given, forecast.predict(given), false).contains("queue")
  }
}

test "expiring changes nothing for a campaign up to its deadline, and leaves nothing after" (
  drawn: DrawnPlan,
) {
  for number, campaign in drawn.campaigns {
    due = drawn.deadline_of(campaign) else continue
    [usual, expiring] = [false, true].map(expires => {
      var written = drawn.written()
      written.campaigns[number].expires = expires
      forecast.predict(plan.read(json.encode(written)))
    }) else panic("there are two")

    outcome = expiring.outcomes[number]
    expect outcome.tally.sent() == usual.outcomes[number].tally.in_time
    expect expiring.schedule.all(period => period.campaign != number or period.to <= due)
    if outcome.tally.waiting == 0 {
      expect expiring.schedule == usual.schedule
    } else if outcome.holdup is some(holdup) {
      // Each entry is rounded up by less than a second.
      allowed = due - max(drawn.start_of(campaign), drawn.begins())
      expect allowed <= holdup.delays.sum(entry => entry.1) < allowed + holdup.delays.size
    }
  }
}

test "a forecast without holdups is otherwise the same" (drawn: DrawnPlan) {
  given = plan.read(drawn.json())
  full = forecast.predict(given)
  quick = forecast.predict(given, finds_holdups: false)
  expect quick.schedule == full.schedule
  expect quick.outcomes
    == full.outcomes.map(outcome => forecast.Outcome { ..outcome, holdup: none })
}
