// Short ways to get from a plan's JSON to its reports in tests.
import ./forecast { predict }
import ./json_report
import ./plan
import ./text_report

pub fn report(source: Str, with_schedule: Bool = false) -> Text {
  given = plan.read(source)
  text_report.write(given, predict(given), with_schedule)
}

// Returns the JSON report without its spaces and line breaks.
pub fn compact_json(source: Str) -> Text {
  given = plan.read(source)
  json_report.write(given, predict(given), false).words().list().join("")
}

pub fn delay_json(cause: Str, reached: Str, seconds: Int) -> Text {
  "\{\"cause\":\"{cause}\",\"carrier\":\"Safaricom\",\"limit\":{reached},\"seconds\":{seconds}}"
}
