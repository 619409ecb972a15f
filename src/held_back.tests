// Examples of "Held back by" and "Time spent", from a plan's JSON to its report.
import ./forecast { predict }
import ./helpers { plan_json }
import ./plan
import ./text_report

const ten_parts = `{"max": 10, "unit": "parts", "per": "second"}`

// The campaign has a group on Safaricom for each of the counts.
fn campaign(name: Str, counts: [Int], more: Str = "") -> Text {
  groups = counts.map(count => "\{\"carrier\": \"Safaricom\", \"count\": {count}}")
  "\{\"name\": \"{name}\", \"parts\": 1, {more} \"recipients\": [{groups.join(",")}]}"
}

fn due(time: Str) -> Text { "\"deadline\": \"2027-01-{time}\"," }

fn plan_from(start: Str, limits: [Text], campaigns: [Text]) -> Text {
  plan_json(limits.join(","), campaigns.join(",")).replace("08 17:00", "08 {start}")
}

fn report(source: Str) -> Text {
  given = plan.read(source)
  text_report.write(given, predict(given), false)
}

test "a lone campaign's groups don't queue behind each other" {
  reminders = campaign("Reminders", [6000, 3000], due("08 12:00"))
  expect report(plan_from("10:00", [ten_parts], [reminders])) == """
    Reminders: on time
      Messages      9,000 of 1 part each
      Finishes      Fri 2027-01-08 10:15:00 EAT
      Deadline      Fri 2027-01-08 12:00:00 EAT, with 9,000 sent and 0 left
      Held back by  Safaricom's limit of 10 parts a second
      Time spent    0:15:00 sending at 10 parts a second

    """
}
