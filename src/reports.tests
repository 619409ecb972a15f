// Short ways to get from a plan to its reports in tests.
import json
import ./forecast { Forecast, predict }
import ./json_report
import ./plan { Plan }
import ./rescue { Rescue }
import ./text_report
import ./written_plan { LimitJson, PlanJson }

fn run(written: PlanJson, rescuing: Text?) -> (Plan, Forecast, Rescue?) {
  given = plan.read(written.json())
  predicted = predict(given)
  found = rescuing.map(name => rescue.find(given, predicted, rescue.choose(given, name)))
  (given, predicted, found)
}

pub fn report(written: PlanJson, with_schedule: Bool = false, rescuing: Text? = none) -> Text {
  (given, predicted, found) = run(written, rescuing)
  text_report.write(given, predicted, with_schedule, found)
}

// Returns the JSON report without its spaces and line breaks.
pub fn compact_json(
  written: PlanJson,
  with_schedule: Bool = false,
  rescuing: Text? = none,
) -> Text {
  (given, predicted, found) = run(written, rescuing)
  json_report.write(given, predicted, with_schedule, found).words().list().join("")
}

pub fn delay_json(cause: Str, reached: LimitJson?, seconds: Int) -> Text {
  limit = json.encode(reached)
  "\{\"cause\":\"{cause}\",\"carrier\":\"Safaricom\",\"limit\":{limit},\"seconds\":{seconds}}"
}
