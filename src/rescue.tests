// Examples of remedies, from a plan's JSON to what's added to its report.
import ./helpers { campaign, due, expiring, limit, plan_from }
import ./json_report
import ./plan
import ./text_report

const one_message = limit(1, "messages", "second")

fn advice(source: Str, name: Str) -> Text {
  given = plan.read(source)
  predicted = forecast.predict(given)
  usual = text_report.write(given, predicted, true) + "\n"
  report = text_report.write(given, predicted, true, find(given, predicted, choose(given, name)))
  expect report.starts_with(usual)
  report.trim_prefix(usual)
}

test "a campaign that's on time needs no remedy" {
  clinic = campaign("Clinic", [each(12_000, 0)], due("08 18:00"))
  expect advice(plan_from("17:00", [limit(200, "parts", "second")], [clinic]), "Clinic")
    == "Clinic is on time, and needs no remedy.\n"
}

test "nothing helps if the deadline comes before the sending hours, or before the forecast" {
  dawn =
    campaign("Dawn", [1000], due(each("09 06:30", "08 12:00"))).replace(`"parts": 1`, `"parts": 2`)
  expect advice(plan_from("20:00", [limit(200, "parts", "second")], [dawn]), "Dawn")
    == "No single remedy gets Dawn on time.\n"
}

fn behind_priority(priority: Int) -> Text {
  ahead = campaign(`A\n`, [60], due("08 10:01") + "\"priority\": {priority},")
  advice(plan_from("10:00", [one_message], [ahead, campaign(`B\t`, [60], due("08 10:01"))]), "B\t")
}

test "going first isn't offered if no higher priority can be written" {
  expect behind_priority(Int.max_value() - 1).contains("with priority 9223372036854775807\n")
  expect not behind_priority(Int.max_value()).contains("Go first")
}

test "control characters in names are replaced" {
  expect behind_priority(0).lines()[..3] == [
    "To get B\u{fffd} on time, any one of these is enough:",
    "  Go first      with priority 1",
    "                but then A\u{fffd} is late",
  ]
}

// Listed first, it wins a tie with the promotion's start. Listed second, it needs a second more.
test "a sooner start gives a new place in the queue" {
  promotion = campaign("Promotion", [7200], `"start": "2027-01-08 11:00",` + due("08 13:00"))
  clinic = campaign("Clinic", [60], `"start": "2027-01-08 12:00",` + due("08 12:30"))
  knock_on = " EAT\n                but then Promotion is late\n"
  expect advice(plan_from("10:00", [one_message], [clinic, promotion]), "Clinic")
    .contains("  Start sooner  at Fri 2027-01-08 11:00:00" + knock_on)
  expect advice(plan_from("10:00", [one_message], [promotion, clinic]), "Clinic")
    .contains("  Start sooner  at Fri 2027-01-08 10:59:59" + knock_on)
}

test "a text is shortened to the most parts that are enough" {
  text = "a".repeat(153 * 255)
  essay = campaign("Essay", [6], due("08 10:01")).replace(`"parts": 1`, "\"text\": \"{text}\"")
  expect advice(plan_from("10:00", [limit(10, "parts", "second")], [essay]), "Essay")
    .contains("  Shorten       to 100 parts each\n")
}

test "what's used of a raised limit stays spent" {
  daily = `{"max": 1000, "unit": "messages", "per": "day", "used": 900}`
  source = plan_from("10:00", [one_message, daily], [campaign("A", [500], due("08 12:00"))])
  expect advice(source, "A").contains("  Raise limits  Safaricom's 1,000 messages a day to 1,400\n")
}

test "a limit may be raised to a trillion, but no further" {
  huge = campaign("Huge", [1_000_000_000_000], due("08 10:00:01"))
  source = plan_from("10:00", [limit(1, "parts", "second")], [huge])
  expect advice(source, "Huge").contains("Safaricom's 1 part a second to 1,000,000,000,000\n")
  expect not advice(source.replace(`"parts": 1`, `"parts": 2`), "Huge").contains("Raise limits")
}

// As it is, A leaves 3 parts of the hour, which is too few for B and enough for C. Cut, it leaves B
// just enough to use up the hour.
test "even sending fewer can make another campaign late" {
  limits = [one_message, limit(10, "parts", "hour")]
  long = campaign("B", [1]).replace(`"parts": 1`, `"parts": 5`)
  campaigns = [
    campaign("A", [4, 0, 2, 1], due("08 10:00:05")),
    long,
    campaign("C", [3], due("08 10:30")),
  ]
  expect advice(plan_from("10:00", limits, campaigns), "A") == """
    To get A on time, any one of these is enough:
      Raise limits  Safaricom's 1 message a second to 2
      Send fewer    group 3, on Safaricom, from 2 to 1
                    group 4, on Safaricom, from 1 to 0
                    but then C is late

    """
}

const on_two_carriers: Text = plan_from(
  "08:00",
  [limit(10, "parts", "second"), limit(50_000, "parts", "day")],
  [
    campaign("Promo", [30_000], `"start": "2027-01-08 10:00",` + due("08 19:00")),
    `{"name": "Clinic", "start": "2027-01-08 16:00", "deadline": "2027-01-08 17:00", `
      + `"text": "Habari Wanjirũ. Your clinic visit is tomorrow at 9:00. Please bring your card.", `
      + `"recipients": [{"carrier": "Airtel", "count": 9000}, `
      + `{"carrier": "Safaricom", "count": 5000}, {"carrier": "Safaricom", "count": 10000}]}`,
  ],
).replace(`"max": 1, "unit": "messages"`, `"max": 4, "unit": "parts"`)

test "remedies cover all of a campaign's carriers" {
  expect advice(on_two_carriers, "Clinic") == """
    To get Clinic on time, any one of these is enough:
      Start sooner  at Fri 2027-01-08 09:59:59 EAT
                    but then Promo is late
      Shorten       to 1 part each
      Raise limits  Safaricom's 50,000 parts a day to 60,000
                    Airtel's 4 parts a second to 5
      Send fewer    group 1, on Airtel, from 9,000 to 7,200
                    group 3, on Safaricom, from 10,000 to 5,000

    """
}

// Returns the JSON report without its spaces and line breaks.
fn advice_in_json(source: Str, name: Str) -> Text {
  given = plan.read(source)
  predicted = forecast.predict(given)
  report = json_report.write(given, predicted, false, find(given, predicted, choose(given, name)))
  report.words().list().join("")
}

test "remedies in JSON" {
  expect advice_in_json(on_two_carriers, "Clinic").ends_with(
    `"rescue":{"campaign":"Clinic","remedies":[`
      + `{"kind":"start_sooner","start":"2027-01-08T09:59:59+03:00","makes_late":["Promo"]},`
      + `{"kind":"shorten","parts":1,"makes_late":[]},`
      + `{"kind":"raise_limits","limits":[`
      + `{"carrier":"Safaricom","unit":"parts","per":"day","from":50000,"to":60000},`
      + `{"carrier":"Airtel","unit":"parts","per":"second","from":4,"to":5}],"makes_late":[]},`
      + `{"kind":"send_fewer","counts":[7200,5000,5000],"makes_late":[]}]}}`
  )
}

test "a limit per second is settled before an hourly one, however they're listed" {
  limits = [
    limit(500_000, "parts", "day"),
    limit(20_000, "messages", "hour"),
    limit(10, "parts", "second"),
  ]
  bills = campaign("Water bills", [81_000], due("08 19:00"))
  expect advice(plan_from("17:30", limits, [bills]), "Water bills") == """
    To get Water bills on time, any one of these is enough:
      Raise limits  Safaricom's 10 parts a second to 15
                    Safaricom's 20,000 messages an hour to 54,000
      Send fewer    group 1, on Safaricom, from 81,000 to 38,000

    """
}

test "only campaigns that are on time now are made late, and nobody is told to send nothing" {
  campaigns = [
    campaign("Bank", [600], due("08 10:10")),
    campaign("Sacco", [600], due("08 10:21") + `"priority": -1,`),
    campaign("Overdue", [60], due("08 10:00") + `"priority": -1,`),
    campaign("Exams", [300], due("08 10:15") + `"priority": -2,`),
    campaign("News", [10], `"start": "2027-01-08 12:00", "priority": 4,`),
  ]
  expect advice(plan_from("10:00", [one_message], campaigns), "Exams") == """
    To get Exams on time, any one of these is enough:
      Go first      with priority 5
                    but then Bank is late
                    but then Sacco is late
      Raise limits  Safaricom's 1 message a second to 2

    """
}

test "a remedy warns that a campaign which is already late would lose more messages" {
  campaigns = [
    campaign("Match", [15_000], expiring("08 17:10")),
    campaign("Fees", [4000], due("08 17:10")),
  ]
  expect advice(plan_from("17:00", [limit(10, "parts", "second")], campaigns), "Fees") == """
    To get Fees on time, any one of these is enough:
      Go first      with priority 1
                    but then Match loses 4,000 more messages
      Raise limits  Safaricom's 10 parts a second to 32

    """
}

// Airtel takes five messages a second.
fn with_faster_airtel(campaigns: [Text]) -> Text {
  plan_from("17:00", [limit(10, "parts", "second")], campaigns).replace(`"max": 1,`, `"max": 5,`)
}

fn also_on_airtel(written: Str, count: Int) -> Text {
  written.replace("}]", "}, \{\"carrier\": \"Airtel\", \"count\": {count}}]")
}

test "losses come after those made late, and only a campaign that expires has any" {
  source = with_faster_airtel([
    campaign("Flash sale", [7000], expiring("08 17:10")),
    campaign("Old bills", [600], due("08 17:05")),
    campaign("Clinic visits", [600], expiring("08 17:02")).replace("Safaricom", "Airtel"),
    also_on_airtel(campaign("Fees", [1200], due("08 17:10")), 1),
  ])
  expect advice(source, "Fees") == """
    To get Fees on time, any one of these is enough:
      Go first      with priority 1
                    but then Clinic visits is late
                    but then Flash sale loses 1,200 more messages
                    but then Clinic visits loses 1 more message
      Raise limits  Safaricom's 10 parts a second to 15
      Send fewer    group 1, on Safaricom, from 1,200 to 0

    """
}

test "in JSON, losses are added up over the carriers, and left out if there are none" {
  source = with_faster_airtel([
    also_on_airtel(campaign("Sale", [7000], expiring("08 17:10")), 3500),
    also_on_airtel(campaign("Fees", [1200], due("08 17:10")), 400),
  ])
  expect advice_in_json(source, "Fees").ends_with(
    `"rescue":{"campaign":"Fees","remedies":[`
      + `{"kind":"go_first","priority":1,"makes_late":[],`
      + `"more_expired":[{"campaign":"Sale","messages":1600}]},`
      + `{"kind":"raise_limits","limits":[`
      + `{"carrier":"Safaricom","unit":"parts","per":"second","from":10,"to":14},`
      + `{"carrier":"Airtel","unit":"messages","per":"second","from":5,"to":7}],"makes_late":[]}]}}`
  )
}

test "control characters are replaced in the name of a campaign that loses messages" {
  campaigns = [campaign(`A\n`, [61], expiring("08 10:01")), campaign("B", [2], due("08 10:01"))]
  expect advice(plan_from("10:00", [one_message], campaigns), "B")
    .contains("but then A\u{fffd} loses 2 more messages\n")
}
