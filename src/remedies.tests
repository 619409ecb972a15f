// Checks the remedies for generated plans, by writing each into the plan's JSON and forecasting it
// again.
import json { Json }
import ./drawn_plan { DrawnPlan, in_utc }
import ./forecast { Status }
import ./helpers { at }
import ./json_report
import ./plan
import ./rescue
import ./written_plan { CampaignJson, PlanJson }

data Rescue is Json { campaign: Text, remedies: List<Remedy> }

data Remedy {
  kind: Text,
  priority: Int? = none,
  start: Text? = none,
  parts: Int? = none,
  limits: List<Raise> = [],
  counts: List<Int> = [],
  makes_late: List<Text> = [],
  more_expired: List<Loss>? = none,
}

data Loss { campaign: Text, messages: Int }
data Raise { carrier: Text, unit: Text, per: Text, from: Int, to: Int }

fn Raise.is_of(self, carrier: Str, unit: Str, per: Str) -> Bool {
  @carrier == carrier and @unit == unit and @per == per
}

fn PlanJson.statuses(self) -> List<Status> {
  given = plan.read(@json())
  outcomes = forecast.predict(given, finds_holdups: false).outcomes
  List.filled_by(outcomes.size, index => outcomes[index].status(given.campaigns[index]))
}

// Returns how many of each campaign's messages expire, going by what's missing from the schedule.
fn PlanJson.expired(self) -> List<Int> {
  var left = @campaigns.map(campaign => campaign.recipients.sum(group => group.count))
  for period in forecast.predict(plan.read(@json()), finds_holdups: false).schedule {
    left[period.campaign] -= period.messages
  }

  List.filled_by(left.size, index => if @campaigns[index].expires == true {
    left[index]
  } else {
    0
  })
}

fn PlanJson.losses_in(self, edited: PlanJson) -> List<Loss>? {
  now = @expired()
  var losses = List<Loss>()
  for index, count in edited.expired() {
    if count > now[index] {
      losses.push(Loss { campaign: @campaigns[index].name, messages: count - now[index] })
    }
  }

  if losses.is_empty() { none } else { losses }
}

fn PlanJson.after(self, owner: Int, remedy: Remedy) -> PlanJson {
  var edited = self
  edit campaign = edited.campaigns[owner]
  if remedy.priority is some(priority) { campaign.priority = priority }
  if remedy.start is some(start) { campaign.start = start }
  if remedy.parts is some(parts) { campaign.parts = parts }
  for index, count in remedy.counts { campaign.recipients[index].count = count }
  for raise in remedy.limits {
    for edit carrier in edited.carriers {
      for edit limit in carrier.limits {
        if raise.is_of(carrier.name, limit.unit, limit.per) { limit.max = raise.to }
      }
    }
  }

  edited
}

fn PlanJson.is_enough(self, owner: Int, remedy: Remedy) -> Bool {
  @after(owner, remedy).statuses()[owner] == :on_time
}

fn starting(second: Int) -> Remedy { Remedy { kind: "start_sooner", start: in_utc(second) } }
fn shortened(parts: Int) -> Remedy { Remedy { kind: "shorten", parts } }
fn raising(take limits: List<Raise>) -> Remedy { Remedy { kind: "raise_limits", limits } }

// Puts every limit at a trillion, on each carrier where the campaign is late.
fn PlanJson.highest_limits(self, owner: Int) -> List<Raise> {
  var raises = List<Raise>()
  for carrier in @carriers {
    var only_here = copy self
    only_here.campaigns[owner].recipients.retain(group => group.carrier == carrier.name)
    if only_here.statuses()[owner] == :on_time { continue }
    for per in ["second", "hour", "day"] {
      for unit in ["parts", "messages"] {
        own = carrier.limits.first_where(limit => limit.unit == unit and limit.per == per)
          else continue
        raises.push(Raise {
          carrier: carrier.name,
          unit,
          per,
          from: own.max,
          to: 1_000_000_000_000,
        })
      }
    }
  }

  raises
}

// Brings each limit down in turn to the figure that's offered, which has to be only just enough.
fn PlanJson.settle(self, owner: Int, take raises: List<Raise>, offered: [Raise]) -> List<Raise> {
  for index, raise in copy raises {
    raises[index].to = raise.from
    if @is_enough(owner, raising(raises)) { continue }

    to = offered.first_where(other => other.is_of(raise.carrier, raise.unit, raise.per))?.to
      else panic("that limit is raised")
    raises[index].to = to - 1
    expect to > raise.from and not @is_enough(owner, raising(raises))
    raises[index].to = to
    expect @is_enough(owner, raising(raises))
  }

  raises.filter(raise => raise.to > raise.from)
}

// To see what each group sends, this makes it a campaign of its own, in the same place in the
// queue.
fn PlanJson.sent_in_time(self, owner: Int) -> List<Int> {
  whole = @campaigns[owner]
  pieces = List.filled_by(whole.recipients.size, index => CampaignJson {
    ..whole,
    name: "Group {index}",
    recipients: [whole.recipients[index]],
  })

  split = PlanJson { ..self, campaigns: @campaigns[..owner] + pieces + @campaigns[owner + 1..] }
  outcomes = forecast.predict(plan.read(split.json())).outcomes
  outcomes[owner..owner + pieces.size].map(outcome => outcome.tally.in_time)
}

// Returns the remedies that a late campaign should have, apart from whom they harm. Where
// several figures might do, it checks the one that's offered and uses that.
fn PlanJson.remedies_for(self, owner: Int, offered: [Remedy]) -> List<Remedy> {
  campaign = @campaigns[owner]
  highest = @campaigns.map(other => other.priority else 0).max() else panic("there's one")
  var tried: List<Remedy> = [Remedy { kind: "go_first", priority: highest + 1 }]

  own_start = at(campaign.start else @start)
  if own_start > at(@start) and @is_enough(owner, starting(at(@start))) {
    start = offered.filter_map(remedy => remedy.start).first() else panic("a start is offered")
    expect at(@start) <= at(start) < own_start and not @is_enough(owner, starting(at(start) + 1))
    tried.push(Remedy { kind: "start_sooner", start })
  }

  if @is_enough(owner, shortened(1)) {
    parts = offered.filter_map(remedy => remedy.parts).first() else panic("parts are offered")
    own_parts = campaign.parts else panic("a drawn campaign gives its parts")
    expect parts < own_parts and not @is_enough(owner, shortened(parts + 1))
    tried.push(shortened(parts))
  }

  raises = @highest_limits(owner)
  if @is_enough(owner, raising(raises)) {
    tried.push(raising(@settle(owner, raises, offered.flat_map(remedy => remedy.limits))))
  }

  counts = @sent_in_time(owner)
  if counts.sum() > 0 { tried.push(Remedy { kind: "send_fewer", counts }) }

  tried.filter(remedy => @is_enough(owner, remedy))
}

fn expect_remedies(written: PlanJson) {
  given = plan.read(written.json())
  predicted = forecast.predict(given)
  now = written.statuses()
  for owner, campaign in written.campaigns {
    if campaign.deadline is none { continue }
    found = rescue.find(given, predicted, rescue.choose(given, campaign.name))
    report = json.parse(json_report.write(given, predicted, false, found))
    offered = report.at("rescue").decode<Rescue>()

    var remedies = List<Remedy>()
    if now[owner] == :late { remedies = written.remedies_for(owner, offered.remedies) }
    for edit remedy in remedies {
      edited = written.after(owner, remedy)
      remedy.more_expired = written.losses_in(edited)
      for other, status in edited.statuses() {
        if (now[other], status) == (:on_time, :late) {
          remedy.makes_late.push(written.campaigns[other].name)
        }
      }
    }

    expect offered == Rescue { campaign: campaign.name, remedies }
  }
}

test "a remedy is offered just when it's enough, and names whom it harms" (drawn: DrawnPlan) {
  set_time_limit(120s)
  expect_remedies(drawn.written())
}

// Drawn deadlines are seldom close, so few edits decide whether a campaign meets one.
test "remedies are right when one campaign is a little late, and the rest only just on time" (
  drawn: DrawnPlan,
  chosen: u8,
  seconds_late: u8,
) {
  set_time_limit(120s)
  var written = drawn.written()
  for edit campaign in written.campaigns { campaign.expires = none }
  for index, outcome in forecast.predict(plan.read(written.json())).outcomes {
    lateness = if index == Int(chosen) % drawn.campaigns.size { 1 + Int(seconds_late) } else { 0 }
    deadline = max(outcome.last_sent - lateness, drawn.start_of(drawn.campaigns[index]))
    written.campaigns[index].deadline = in_utc(deadline)
    written.campaigns[index].expires = drawn.campaigns[index].expires
  }

  expect_remedies(written)
}

// Drawn campaigns seldom compete for the time before they expire. These are all due together, a
// little before the chosen one would finish.
test "remedies are right when campaigns that expire are short of time together" (
  drawn: DrawnPlan,
  chosen: u8,
  seconds_late: u8,
) {
  set_time_limit(120s)
  if drawn.campaigns.is_empty() { return }
  var written = drawn.written()
  for edit campaign in written.campaigns {
    campaign = CampaignJson { ..campaign, start: none, deadline: none, expires: none }
  }

  outcomes = forecast.predict(plan.read(written.json())).outcomes
  deadline = outcomes[Int(chosen) % outcomes.size].last_sent - 1 - Int(seconds_late)
  for index, edit campaign in written.campaigns {
    campaign.deadline = in_utc(deadline)
    campaign.expires = drawn.campaigns[index].expires else true
  }

  expect_remedies(written)
}
