import tzdata
import ./helpers { at }
import ./reports { compact_json }
import ./written_plan { CampaignJson, PlanJson, campaign, limit, plan_from, safaricom }

const one_part = limit(1, "parts", "second")

fn four_parts_a_day(only: CampaignJson) -> PlanJson {
  plan_from("17:00", [one_part, limit(4, "parts", "day")], [only])
}

test "a late campaign" {
  quiet = `{"cause":"quiet_hours","carrier":"Safaricom","limit":null,"seconds":25200}`
  daily = `{"cause":"limit","carrier":"Safaricom","limit":{"max":4,"unit":"parts","per":"day"},"seconds":25196}`
  late = campaign("A", [safaricom(3)], parts: 2, due: "09 07:00")
  expect compact_json(four_parts_a_day(late))
    == `{"forecast_until":"2028-01-10T07:00:00+03:00","campaigns":[{"name":"A","status":"late",`
      + `"parts_each":2,"submitted":3,"sent":3,"waiting":0,"finishes":"2027-01-09T07:00:02+03:00",`
      + `"deadline":{"at":"2027-01-09T07:00:00+03:00","sent":2,"left":1},`
      + `"held_back_by":`
      + daily
      + `,"time_spent":[`
      + quiet
      + ",{daily}"
      + `,{"cause":"limit","carrier":"Safaricom","limit":{"max":1,"unit":"parts","per":"second"},"seconds":6}]}]}`
}

test "a campaign that has no deadline, and doesn't finish" {
  expect compact_json(four_parts_a_day(campaign("A", [safaricom(3)], parts: 5))).contains(
    `"status":"no_deadline","parts_each":5,"submitted":3,"sent":0,"waiting":3,"finishes":null,"deadline":null`
  )
}

test "a time whose offset isn't whole minutes is written in UTC" {
  in_monrovia = PlanJson {
    ..plan_from("17:00", [one_part], []),
    time_zone: "Africa/Monrovia",
    start: "1970-06-01 12:00Z",
  }

  expect compact_json(in_monrovia).contains("1971-06-02T12:00:00+00:00")
}

test "a time reads back as the same second, at every offset that any zone has had" {
  for name in tzdata.names() {
    home = tzdata.load(name) else panic("that's a zone")
    given = Plan { zone: home, start: 0, horizon: 0, carriers: [], campaigns: [] }
    var next: Moment? = Moment.from_seconds(0)
    while next is some(moment) and moment.seconds() < at("2040-01-01T00:00:00Z") {
      expect at(show_time(given, moment.seconds())) == moment.seconds()
      next = home.next_change(moment)
    }
  }
}
