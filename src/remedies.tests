// Checks the remedies for generated plans, by writing each into the plan's JSON and forecasting it
// again.
import json { Json }
import ./drawn_plan { DrawnPlan, PlanJson }
import ./forecast { Status }
import ./json_report
import ./plan
import ./rescue

data Rescue is Json { campaign: Text, remedies: List<Remedy> }

data Remedy { kind: Text, priority: Int? = none, makes_late: List<Text> = [] }

fn PlanJson.statuses(self) -> List<Status> {
  given = plan.read(json.encode(self))
  outcomes = forecast.predict(given, finds_holdups: false).outcomes
  List.filled_by(outcomes.size, index => outcomes[index].status(given.campaigns[index]))
}

fn PlanJson.after(self, owner: Int, remedy: Remedy) -> PlanJson {
  var edited = self
  edit campaign = edited.campaigns[owner]
  if remedy.priority is some(priority) { campaign.priority = priority }
  edited
}

fn PlanJson.is_enough(self, owner: Int, remedy: Remedy) -> Bool {
  @after(owner, remedy).statuses()[owner] == :on_time
}

// Returns the remedies that a late campaign should have, apart from whom they make late.
fn PlanJson.remedies_for(self, owner: Int) -> List<Remedy> {
  highest = @campaigns.map(campaign => campaign.priority else 0).max() else panic("there's one")
  var tried: List<Remedy> = [Remedy { kind: "go_first", priority: highest + 1 }]

  tried.filter(remedy => @is_enough(owner, remedy))
}

fn expect_remedies(written: PlanJson) {
  given = plan.read(json.encode(written))
  predicted = forecast.predict(given)
  now = written.statuses()
  for owner, campaign in written.campaigns {
    if campaign.deadline is none { continue }
    found = rescue.find(given, predicted, rescue.choose(given, campaign.name))
    report = json.parse(json_report.write(given, predicted, false, found))
    offered = report.at("rescue").decode<Rescue>()

    var remedies = if now[owner] == :late { written.remedies_for(owner) } else { List<Remedy>() }
    for edit remedy in remedies {
      for other, status in written.after(owner, remedy).statuses() {
        if (now[other], status) == (:on_time, :late) {
          remedy.makes_late.push(written.campaigns[other].name)
        }
      }
    }

    expect offered == Rescue { campaign: campaign.name, remedies }
  }
}

test "a remedy is offered just when it's enough, and names whom it makes late" (drawn: DrawnPlan) {
  set_time_limit(120s)
  expect_remedies(drawn.written())
}

// Drawn deadlines are seldom close, so few edits decide whether a campaign meets one.
test "remedies are right when one campaign is a little late, and the rest only just on time" (
  drawn: DrawnPlan,
  chosen: u8,
  seconds_late: u8,
) {
  set_time_limit(120s)
  var written = drawn.written()
  for index, outcome in forecast.predict(plan.read(drawn.json())).outcomes {
    lateness = if index == Int(chosen) % drawn.campaigns.size { 1 + Int(seconds_late) } else { 0 }
    deadline = max(outcome.last_sent - lateness, drawn.start_of(drawn.campaigns[index]))
    written.campaigns[index].deadline = drawn_plan.in_utc(deadline)
  }

  expect_remedies(written)
}
