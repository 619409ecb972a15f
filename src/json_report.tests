import tzdata
import ./helpers { at }
import ./reports { compact_json, delay_json }
import ./written_plan { CampaignJson, PlanJson, campaign, limit, plan_from, safaricom }

const one_part = limit(1, "parts", "second")

fn four_parts_a_day(only: CampaignJson) -> PlanJson {
  plan_from("17:00", [one_part, limit(4, "parts", "day")], [only])
}

test "a late campaign" {
  quiet = `{"cause":"quiet_hours","carrier":"Safaricom","limit":null,"seconds":25200}`
  daily = `{"cause":"limit","carrier":"Safaricom","limit":{"max":4,"unit":"parts","per":"day"},"seconds":25196}`
  late = campaign("A", [safaricom(3)], parts: 2, due: "09 07:00")
  expect compact_json(four_parts_a_day(late))
    == `{"forecast_until":"2028-01-10T07:00:00+03:00","campaigns":[{"name":"A","status":"late",`
      + `"parts_each":2,"submitted":3,"sent":3,"waiting":0,"finishes":"2027-01-09T07:00:02+03:00",`
      + `"deadline":{"at":"2027-01-09T07:00:00+03:00","sent":2,"left":1},`
      + `"held_back_by":`
      + daily
      + `,"time_spent":[`
      + quiet
      + ",{daily}"
      + `,{"cause":"limit","carrier":"Safaricom","limit":{"max":1,"unit":"parts","per":"second"},"seconds":6}]}]}`
}

test "a campaign that has no deadline, and doesn't finish" {
  expect compact_json(four_parts_a_day(campaign("A", [safaricom(3)], parts: 5))).contains(
    `"status":"no_deadline","parts_each":5,"submitted":3,"sent":0,"waiting":3,"finishes":null,"deadline":null`
  )
}

const two_parts = limit(2, "parts", "second")

fn period_json(from: Str, to: Str, name: Str, messages: Int) -> Text {
  "\{\"from\":\"2027-01-08T{from}+03:00\",\"to\":\"2027-01-08T{to}+03:00\","
    + "\"carrier\":\"Safaricom\",\"campaign\":\"{name}\",\"messages\":{messages},"
    + `"rate":{"max":2,"unit":"parts","per":"second"}}`
}

fn holdup_json(sending: Int, queuing: Int) -> Text {
  named = delay_json("limit", two_parts, sending)
  "\"held_back_by\":{named},\"time_spent\":[{named},{delay_json("queue", two_parts, queuing)}]"
}

test "a higher priority waits for the message under way, and periods are rounded outward" {
  campaigns = [
    campaign("Promotion", [safaricom(20)], parts: 3),
    campaign("Alert", [safaricom(8)], priority: 1, start: "08 10:00:10", due: "08 10:00:14"),
  ]
  periods = [
    period_json("10:00:00", "10:00:11", "Promotion", 7),
    period_json("10:00:10", "10:00:15", "Alert", 8),
    period_json("10:00:14", "10:00:34", "Promotion", 13),
  ]
  expect compact_json(plan_from("10:00", [two_parts], campaigns), with_schedule: true)
    == `{"forecast_until":"2028-01-09T10:00:14+03:00","campaigns":[`
      + `{"name":"Promotion","status":"no_deadline","parts_each":3,"submitted":20,"sent":20,`
      + `"waiting":0,"finishes":"2027-01-08T10:00:34+03:00","deadline":null,`
      + holdup_json(sending: 30, queuing: 4)
      + `},{"name":"Alert","status":"late","parts_each":1,"submitted":8,"sent":8,`
      + `"waiting":0,"finishes":"2027-01-08T10:00:15+03:00",`
      + `"deadline":{"at":"2027-01-08T10:00:14+03:00","sent":7,"left":1},`
      + holdup_json(sending: 4, queuing: 1)
      + "}],\"schedule\":[{periods.join(",")}]}"
}

test "a time whose offset isn't whole minutes is written in UTC" {
  in_monrovia = PlanJson {
    ..plan_from("17:00", [one_part], []),
    time_zone: "Africa/Monrovia",
    start: "1970-06-01 12:00Z",
  }

  expect compact_json(in_monrovia).contains("1971-06-02T12:00:00+00:00")
}

test "a time reads back as the same second, at every offset that any zone has had" {
  for name in tzdata.names() {
    home = tzdata.load(name) else panic("that's a zone")
    given = Plan { zone: home, start: 0, horizon: 0, carriers: [], campaigns: [] }
    var next: Moment? = Moment.from_seconds(0)
    while next is some(moment) and moment.seconds() < at("2040-01-01T00:00:00Z") {
      expect at(show_time(given, moment.seconds())) == moment.seconds()
      next = home.next_change(moment)
    }
  }
}
