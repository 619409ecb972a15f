// Checks the remedies for generated plans, by writing each into the plan's JSON and forecasting it
// again.
import json { Json }
import ./drawn_plan { DrawnPlan, PlanJson, in_utc }
import ./forecast { Status }
import ./helpers { at }
import ./json_report
import ./plan
import ./rescue

data Rescue is Json { campaign: Text, remedies: List<Remedy> }

data Remedy {
  kind: Text,
  priority: Int? = none,
  start: Text? = none,
  parts: Int? = none,
  makes_late: List<Text> = [],
}

fn PlanJson.statuses(self) -> List<Status> {
  given = plan.read(json.encode(self))
  outcomes = forecast.predict(given, finds_holdups: false).outcomes
  List.filled_by(outcomes.size, index => outcomes[index].status(given.campaigns[index]))
}

fn PlanJson.after(self, owner: Int, remedy: Remedy) -> PlanJson {
  var edited = self
  edit campaign = edited.campaigns[owner]
  if remedy.priority is some(priority) { campaign.priority = priority }
  if remedy.start is some(start) { campaign.start = start }
  if remedy.parts is some(parts) { campaign.parts = parts }
  edited
}

fn PlanJson.is_enough(self, owner: Int, remedy: Remedy) -> Bool {
  @after(owner, remedy).statuses()[owner] == :on_time
}

fn starting(second: Int) -> Remedy { Remedy { kind: "start_sooner", start: in_utc(second) } }
fn shortened(parts: Int) -> Remedy { Remedy { kind: "shorten", parts } }

// Returns the remedies that a late campaign should have, apart from whom they make late. Where
// several figures might do, it checks the one that's offered and uses that.
fn PlanJson.remedies_for(self, owner: Int, offered: [Remedy]) -> List<Remedy> {
  campaign = @campaigns[owner]
  highest = @campaigns.map(other => other.priority else 0).max() else panic("there's one")
  var tried: List<Remedy> = [Remedy { kind: "go_first", priority: highest + 1 }]

  own_start = at(campaign.start else @start)
  if own_start > at(@start) and @is_enough(owner, starting(at(@start))) {
    start = offered.filter_map(remedy => remedy.start).first() else panic("a start is offered")
    expect at(@start) <= at(start) < own_start and not @is_enough(owner, starting(at(start) + 1))
    tried.push(Remedy { kind: "start_sooner", start })
  }

  if @is_enough(owner, shortened(1)) {
    parts = offered.filter_map(remedy => remedy.parts).first() else panic("parts are offered")
    expect parts < campaign.parts and not @is_enough(owner, shortened(parts + 1))
    tried.push(shortened(parts))
  }

  tried.filter(remedy => @is_enough(owner, remedy))
}

fn expect_remedies(written: PlanJson) {
  given = plan.read(json.encode(written))
  predicted = forecast.predict(given)
  now = written.statuses()
  for owner, campaign in written.campaigns {
    if campaign.deadline is none { continue }
    found = rescue.find(given, predicted, rescue.choose(given, campaign.name))
    report = json.parse(json_report.write(given, predicted, false, found))
    offered = report.at("rescue").decode<Rescue>()

    var remedies = List<Remedy>()
    if now[owner] == :late { remedies = written.remedies_for(owner, offered.remedies) }
    for edit remedy in remedies {
      for other, status in written.after(owner, remedy).statuses() {
        if (now[other], status) == (:on_time, :late) {
          remedy.makes_late.push(written.campaigns[other].name)
        }
      }
    }

    expect offered == Rescue { campaign: campaign.name, remedies }
  }
}

test "a remedy is offered just when it's enough, and names whom it makes late" (drawn: DrawnPlan) {
  set_time_limit(120s)
  expect_remedies(drawn.written())
}

// Drawn deadlines are seldom close, so few edits decide whether a campaign meets one.
test "remedies are right when one campaign is a little late, and the rest only just on time" (
  drawn: DrawnPlan,
  chosen: u8,
  seconds_late: u8,
) {
  set_time_limit(120s)
  var written = drawn.written()
  for index, outcome in forecast.predict(plan.read(drawn.json())).outcomes {
    lateness = if index == Int(chosen) % drawn.campaigns.size { 1 + Int(seconds_late) } else { 0 }
    deadline = max(outcome.last_sent - lateness, drawn.start_of(drawn.campaigns[index]))
    written.campaigns[index].deadline = in_utc(deadline)
  }

  expect_remedies(written)
}
