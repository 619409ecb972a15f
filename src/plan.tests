// These tests are about a plan's text, and its mistakes, so they edit the text and not a PlanJson.
import ./helpers { at }

const sample: Text =
  `{"time_zone": "Africa/Nairobi", "start": "2027-01-08 17:00", "sending_hours": ["07:00-19:00"], `
    + `"carriers": [{"name": "Safaricom", "limits": [{"max": 10, "unit": "parts", "per": "second"}, `
    + `{"max": 500, "unit": "parts", "per": "hour"}, `
    + `{"max": 900, "unit": "messages", "per": "day", "used": 40}]}, `
    + `{"name": "Airtel", "limits": [{"max": 1, "unit": "messages", "per": "second"}]}], `
    + `"campaigns": [{"name": "Clinic", "parts": 2, "deadline": "2027-01-09 08:00", `
    + `"recipients": [{"carrier": "Airtel", "count": 30}]}]}`

// An edit that finds nothing to change fails the test.
fn edited(source: Str, from: Str, to: Str) -> Text {
  expect source.contains(from)
  source.replace(from, to)
}

fn changed(from: Str, to: Str) -> Plan { read(edited(sample, from, to)) }

fn mistake(from: Str, to: Str) -> Text {
  _ = changed(from, to) catch Invalid(e) { return "{e.path}: {e.reason}" }
  "accepted"
}

test "reads a plan" {
  plan = read(sample)
  expect plan.start == at("2027-01-08T14:00:00Z")
  expect plan.horizon == at("2028-01-10T05:00:00Z")
  expect plan.carriers[0].pace == Pace { parts: 10, messages: none }
  expect plan.carriers[0].quotas.map(quota => (quota.limit.max, quota.used))
    == [(900, 40), (500, 0)]
  expect plan.campaigns[0].deadline == at("2027-01-09T05:00:00Z")
  expect plan.campaigns[0].groups.map(group => (group.carrier, group.batch.messages)) == [(1, 30)]
}

test "a text is measured with the plan's part sizes" {
  text = edited(sample, `"parts": 2`, `"text": "Habari yako"`)
  expect read(text).campaigns[0].parts == 1
  small = edited(text, `"carriers"`, `"part_sizes": {"gsm": {"single": 5, "multi": 4}}, "carriers"`)
  expect read(small).campaigns[0].parts == 3
}

test "refuses part sizes that are the wrong way round" {
  alphabet = each("gsm", "unicode")
  sizes = `"part_sizes": {"` + alphabet + `": {"single": 153, "multi": 160}}, "carriers"`
  expect mistake(`"carriers"`, sizes) == "part_sizes.{alphabet}: multi can't be more than single"
  expect mistake(`"carriers"`, edited(sizes, "153", "160")) == "accepted"
}

test "recipients' own hours come before their campaign's, and those before the plan's" {
  expect read(sample).campaigns[0].groups[0].batch.hours.windows[0].opens == 7 * 3600
  plan = changed(
    `"recipients": [`,
    `"sending_hours": ["08:00-18:00"], "recipients": [`
      + `{"carrier": "Airtel", "count": 1, "sending_hours": ["09:00-17:00"], "time_zone": "Asia/Dubai"}, `,
  )
  expect plan.campaigns[0].groups.map(group => group.batch.hours.windows[0].opens / 3600) == [9, 8]
  expect plan.campaigns[0].groups.map(group => group.batch.hours.clock.name)
    == ["Asia/Dubai", "Africa/Nairobi"]
}

test "the horizon stops at the end of the calendar" {
  plan = changed("2027-01-09 08:00", "9999-12-31 23:59:59")
  expect plan.horizon == at("9999-12-31T23:59:59+03:00")
  expect plan.campaigns[0].deadline == plan.horizon
}

test "west of Greenwich, the calendar ends when it does in UTC" {
  western = edited(sample, "Africa/Nairobi", "Pacific/Pago_Pago")
  expect read(edited(western, "2027-01-09 08:00", "9999-12-31 08:00")).horizon
    == at("9999-12-31T23:59:59Z")
  expect read(edited(western, "2027-01-09 08:00", "9999-12-31 13:00")) fails Invalid { .. }
}

test "refuses a mistake in a time" {
  expect mistake("Africa/Nairobi", "Nairobi")
    == "time_zone: must be a time zone such as Africa/Nairobi"
  expect mistake("01-08 17:00", "02-30 17:00") == "start: must be a time such as 2027-01-08 17:00"
  expect mistake("17:00", "17:00:00.5") == "start: must be a whole second"
  expect mistake("2027-01-08", "1969-01-08")
    == "start: must be in the years 1970 to 9999, both locally and in UTC"
  expect mistake("2027-01-09 08:00", "9999-12-31 23:00Z")
    == "campaigns[0].deadline: must be in the years 1970 to 9999, both locally and in UTC"
  expect mistake(
    `Africa/Nairobi", "start": "2027-01-08 17:00`,
    `Europe/London", "start": "2027-10-31 01:30`,
  ) == "start: needs an offset from UTC, since the clocks skip or repeat that time"
  expect mistake(`"parts": 2`, `"parts": 2, "start": "2027-01-10 08:00"`)
    == "campaigns[0].deadline: is before the campaign's start"
  expect mistake("07:00-19:00", "7-19")
    == "sending_hours[0]: must be a range such as 07:00-19:00, or 00:00-24:00 for all day"
  expect mistake(`["07:00-19:00"]`, "[]") == "sending_hours: needs at least one range of hours"
}

test "refuses a mistake in a carrier" {
  expect mistake(`"name": "Airtel"`, `"name": "Safaricom"`)
    == `carriers[1].name: "Safaricom" is used twice`
  expect mistake(`"max": 10,`, `"max": 0,`)
    == "carriers[0].limits[0].max: must be 1 to 1000000000000"
  expect mistake(`"hour"`, `"second"`)
    == "carriers[0].limits[1]: is a second limit on parts a second"
  expect mistake(`"messages", "per": "second"`, `"messages", "per": "day"`)
    == "carriers[1].limits: needs a limit per second"
  expect mistake(`"used": 40`, `"used": 901`)
    == "carriers[0].limits[2].used: is more than the limit"
  expect mistake(`"day"`, `"second"`) == "carriers[0].limits[2].used: is only for an hour or a day"
}

test "refuses a mistake in a campaign" {
  expect mistake(`"parts": 2,`, each("", `"parts": 2, "text": "Hi",`))
    == "campaigns[0]: needs either text or parts, but not both"
  expect mistake(`"parts": 2`, "\"text\": \"{"a".repeat(153 * 255 + 1)}\"")
    == "campaigns[0].text: needs more than the 255 parts that a message can have"
  expect mistake(`"carrier": "Airtel"`, `"carrier": "Telkom"`)
    == `campaigns[0].recipients[0].carrier: "Telkom" isn't one of the carriers`
  expect mistake(`30}`, `1000000000000}, {"carrier": "Airtel", "count": 1}`)
    == "campaigns[0].recipients: add up to more than 1,000,000,000,000"
}

test "refuses a misspelled field, and broken JSON" {
  expect mistake("deadline", "dedline")
    == "campaigns[0].dedline: line 1: dedline isn't allowed here. Did you mean deadline?"
  expect mistake(`"carriers":`, "\n\"carriers\"")
    == "the plan: must be JSON, but has a syntax error at line 2, column 12"
}

test "only a campaign with a deadline can expire" {
  deadline = `"deadline": "2027-01-09 08:00"`
  expect mistake(deadline, `"expires": true`) == "campaigns[0].expires: needs a deadline"
  expect mistake(deadline, `"expires": false`) == "accepted"
  expect mistake(deadline, deadline + `, "expires": ` + each("1", `"true"`, "null"))
    .starts_with("campaigns[0].expires: ")
  expect changed(deadline, deadline + `, "expires": true`).campaigns[0].expires
  expect not read(sample).campaigns[0].expires
}

type DayNumber = Int where 0 <= it <= 3000

// These are all of ISO 8601's ways to write a date, each with a way to add the midnight at its
// start.
const date_forms: List<(Text, Text)> = [
  ("%Y-%m-%d", " 00:00"),
  ("%Y%m%d", "T0000"),
  ("%G-W%V-%u", " 00"),
  ("%GW%V%u", "t00"),
  ("%Y-%j", "T00:00:00+03:00"),
  ("%Y%j", "T00"),
]

test "however a date is written, it means its first midnight, and can't be when a campaign expires" (
  days: DayNumber,
) {
  midnight = at("2027-01-01T00:00:00+03:00") + days * day
  (form, time_of_day) = date_forms[each(0..date_forms.size)]
  date = read(sample).zone.format(form, Moment.from_seconds(midnight))
  usual = `"2027-01-09 08:00"`

  // Its own start may be later than that midnight, which isn't the mistake to report.
  start = each("", `, "start": "2027-01-08 18:00"`)
  expect mistake(usual, "\"{date}\", \"expires\": true{start}")
    .starts_with("campaigns[0].deadline: needs a time of day")

  expect changed(usual, "\"{date}{time_of_day}\", \"expires\": true").campaigns[0].deadline
    == midnight
  expect changed(usual, "\"{date}\", \"expires\": false").campaigns[0].deadline == midnight
  expect changed(usual, "\"{date}\"").campaigns[0].deadline == midnight
  expect changed(
    usual,
    "\"2040-01-01 08:00\", \"expires\": true, \"start\": \"{date}\"",
  ).campaigns[0].start == midnight
  expect changed("2027-01-08 17:00", date).start == midnight
}

test "an expiring deadline that isn't a date is refused as any other time is" {
  expect mistake(`2027-01-09 08:00"`, each("tonight", "2027-02-30", "") + `", "expires": true`)
    == "campaigns[0].deadline: must be a time such as 2027-01-08 17:00"
}
