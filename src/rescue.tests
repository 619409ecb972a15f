// Examples of remedies, from a plan's JSON to what's added to its report.
import ./reports { compact_json, report }
import ./written_plan {
  CampaignJson, PlanJson, airtel, campaign, limit, one_message, plan_from, safaricom, ten_parts,
}

fn advice(written: PlanJson, name: Str) -> Text {
  usual = report(written, with_schedule: true) + "\n"
  longer = report(written, with_schedule: true, rescuing: name)
  expect longer.starts_with(usual)
  longer.trim_prefix(usual)
}

test "a campaign that's on time needs no remedy" {
  clinic = campaign("Clinic", [safaricom(each(12_000, 0))], due: "08 18:00")
  expect advice(plan_from("17:00", [limit(200, "parts", "second")], [clinic]), "Clinic")
    == "Clinic is on time, and needs no remedy.\n"
}

test "nothing helps if the deadline comes before the sending hours, or before the forecast" {
  dawn = campaign("Dawn", [safaricom(1000)], parts: 2, due: each("09 06:30", "08 12:00"))
  expect advice(plan_from("20:00", [limit(200, "parts", "second")], [dawn]), "Dawn")
    == "No single remedy gets Dawn on time.\n"
}

fn behind_priority(priority: Int) -> Text {
  ahead = campaign("A\n", [safaricom(60)], priority: priority, due: "08 10:01")
  behind = campaign("B\t", [safaricom(60)], due: "08 10:01")
  advice(plan_from("10:00", [one_message], [ahead, behind]), "B\t")
}

test "going first isn't offered if no higher priority can be written" {
  expect behind_priority(Int.max_value() - 1).contains("with priority 9223372036854775807\n")
  expect not behind_priority(Int.max_value()).contains("Go first")
}

test "control characters in names are replaced" {
  expect behind_priority(0).lines()[..3] == [
    "To get B\u{fffd} on time, any one of these is enough:",
    "  Go first      with priority 1",
    "                but then A\u{fffd} is late",
  ]
}

// Listed first, it wins a tie with the promotion's start. Listed second, it needs a second more.
test "a sooner start gives a new place in the queue" {
  promotion = campaign("Promotion", [safaricom(7200)], start: "08 11:00", due: "08 13:00")
  clinic = campaign("Clinic", [safaricom(60)], start: "08 12:00", due: "08 12:30")
  knock_on = " EAT\n                but then Promotion is late\n"
  expect advice(plan_from("10:00", [one_message], [clinic, promotion]), "Clinic")
    .contains("  Start sooner  at Fri 2027-01-08 11:00:00" + knock_on)
  expect advice(plan_from("10:00", [one_message], [promotion, clinic]), "Clinic")
    .contains("  Start sooner  at Fri 2027-01-08 10:59:59" + knock_on)
}

test "a text is shortened to the most parts that are enough" {
  text = "a".repeat(153 * 255)
  essay = campaign("Essay", [safaricom(6)], text: text, due: "08 10:01")
  expect advice(plan_from("10:00", [ten_parts], [essay]), "Essay")
    .contains("  Shorten       to 100 parts each\n")
}

test "what's used of a raised limit stays spent" {
  daily = limit(1000, "messages", "day", used: 900)
  written =
    plan_from("10:00", [one_message, daily], [campaign("A", [safaricom(500)], due: "08 12:00")])
  expect advice(written, "A")
    .contains("  Raise limits  Safaricom's 1,000 messages a day to 1,400\n")
}

fn advice_for_a_trillion(parts: Int) -> Text {
  huge = campaign("Huge", [safaricom(1_000_000_000_000)], parts, due: "08 10:00:01")
  advice(plan_from("10:00", [limit(1, "parts", "second")], [huge]), "Huge")
}

test "a limit may be raised to a trillion, but no further" {
  expect advice_for_a_trillion(parts: 1)
    .contains("Safaricom's 1 part a second to 1,000,000,000,000\n")
  expect not advice_for_a_trillion(parts: 2).contains("Raise limits")
}

// As it is, A leaves 3 parts of the hour, which is too few for B and enough for C. Cut, it leaves B
// just enough to use up the hour.
test "even sending fewer can make another campaign late" {
  limits = [one_message, limit(10, "parts", "hour")]
  long = campaign("B", [safaricom(1)], parts: 5)
  campaigns = [
    campaign("A", [safaricom(4), safaricom(0), safaricom(2), safaricom(1)], due: "08 10:00:05"),
    long,
    campaign("C", [safaricom(3)], due: "08 10:30"),
  ]
  expect advice(plan_from("10:00", limits, campaigns), "A") == """
    To get A on time, any one of these is enough:
      Raise limits  Safaricom's 1 message a second to 2
      Send fewer    group 3, on Safaricom, from 2 to 1
                    group 4, on Safaricom, from 1 to 0
                    but then C is late

    """
}

const on_two_carriers = plan_from(
  "08:00",
  [ten_parts, limit(50_000, "parts", "day")],
  [
    campaign("Promo", [safaricom(30_000)], start: "08 10:00", due: "08 19:00"),
    campaign(
      "Clinic",
      [airtel(9000), safaricom(5000), safaricom(10_000)],
      text: "Habari Wanjirũ. Your clinic visit is tomorrow at 9:00. Please bring your card.",
      start: "08 16:00",
      due: "08 17:00",
    ),
  ],
  airtel_limit: limit(4, "parts", "second"),
)

test "remedies cover all of a campaign's carriers" {
  expect advice(on_two_carriers, "Clinic") == """
    To get Clinic on time, any one of these is enough:
      Start sooner  at Fri 2027-01-08 09:59:59 EAT
                    but then Promo is late
      Shorten       to 1 part each
      Raise limits  Safaricom's 50,000 parts a day to 60,000
                    Airtel's 4 parts a second to 5
      Send fewer    group 1, on Airtel, from 9,000 to 7,200
                    group 3, on Safaricom, from 10,000 to 5,000

    """
}

test "remedies in JSON" {
  expect compact_json(on_two_carriers, rescuing: "Clinic").ends_with(
    `"rescue":{"campaign":"Clinic","remedies":[`
      + `{"kind":"start_sooner","start":"2027-01-08T09:59:59+03:00","makes_late":["Promo"]},`
      + `{"kind":"shorten","parts":1,"makes_late":[]},`
      + `{"kind":"raise_limits","limits":[`
      + `{"carrier":"Safaricom","unit":"parts","per":"day","from":50000,"to":60000},`
      + `{"carrier":"Airtel","unit":"parts","per":"second","from":4,"to":5}],"makes_late":[]},`
      + `{"kind":"send_fewer","counts":[7200,5000,5000],"makes_late":[]}]}}`
  )
}

test "a limit per second is settled before an hourly one, however they're listed" {
  limits = [limit(500_000, "parts", "day"), limit(20_000, "messages", "hour"), ten_parts]
  bills = campaign("Water bills", [safaricom(81_000)], due: "08 19:00")
  expect advice(plan_from("17:30", limits, [bills]), "Water bills") == """
    To get Water bills on time, any one of these is enough:
      Raise limits  Safaricom's 10 parts a second to 15
                    Safaricom's 20,000 messages an hour to 54,000
      Send fewer    group 1, on Safaricom, from 81,000 to 38,000

    """
}

test "only campaigns that are on time now are made late, and nobody is told to send nothing" {
  campaigns = [
    campaign("Bank", [safaricom(600)], due: "08 10:10"),
    campaign("Sacco", [safaricom(600)], priority: -1, due: "08 10:21"),
    campaign("Overdue", [safaricom(60)], priority: -1, due: "08 10:00"),
    campaign("Exams", [safaricom(300)], priority: -2, due: "08 10:15"),
    campaign("News", [safaricom(10)], priority: 4, start: "08 12:00"),
  ]
  expect advice(plan_from("10:00", [one_message], campaigns), "Exams") == """
    To get Exams on time, any one of these is enough:
      Go first      with priority 5
                    but then Bank is late
                    but then Sacco is late
      Raise limits  Safaricom's 1 message a second to 2

    """
}

test "a remedy warns that a campaign which is already late would lose more messages" {
  campaigns = [
    campaign("Match", [safaricom(15_000)], due: "08 17:10", expires: true),
    campaign("Fees", [safaricom(4000)], due: "08 17:10"),
  ]
  expect advice(plan_from("17:00", [ten_parts], campaigns), "Fees") == """
    To get Fees on time, any one of these is enough:
      Go first      with priority 1
                    but then Match loses 4,000 more messages
      Raise limits  Safaricom's 10 parts a second to 32

    """
}

fn with_faster_airtel(campaigns: [CampaignJson]) -> PlanJson {
  plan_from("17:00", [ten_parts], campaigns, airtel_limit: limit(5, "messages", "second"))
}

test "losses come after those made late, and only a campaign that expires has any" {
  written = with_faster_airtel([
    campaign("Flash sale", [safaricom(7000)], due: "08 17:10", expires: true),
    campaign("Old bills", [safaricom(600)], due: "08 17:05"),
    campaign("Clinic visits", [airtel(600)], due: "08 17:02", expires: true),
    campaign("Fees", [safaricom(1200), airtel(1)], due: "08 17:10"),
  ])
  expect advice(written, "Fees") == """
    To get Fees on time, any one of these is enough:
      Go first      with priority 1
                    but then Clinic visits is late
                    but then Flash sale loses 1,200 more messages
                    but then Clinic visits loses 1 more message
      Raise limits  Safaricom's 10 parts a second to 15
      Send fewer    group 1, on Safaricom, from 1,200 to 0

    """
}

test "in JSON, losses are added up over the carriers, and left out if there are none" {
  written = with_faster_airtel([
    campaign("Sale", [safaricom(7000), airtel(3500)], due: "08 17:10", expires: true),
    campaign("Fees", [safaricom(1200), airtel(400)], due: "08 17:10"),
  ])
  expect compact_json(written, rescuing: "Fees").ends_with(
    `"rescue":{"campaign":"Fees","remedies":[`
      + `{"kind":"go_first","priority":1,"makes_late":[],`
      + `"more_expired":[{"campaign":"Sale","messages":1600}]},`
      + `{"kind":"raise_limits","limits":[`
      + `{"carrier":"Safaricom","unit":"parts","per":"second","from":10,"to":14},`
      + `{"carrier":"Airtel","unit":"messages","per":"second","from":5,"to":7}],"makes_late":[]}]}}`
  )
}

test "control characters are replaced in the name of a campaign that loses messages" {
  campaigns = [
    campaign("A\n", [safaricom(61)], due: "08 10:01", expires: true),
    campaign("B", [safaricom(2)], due: "08 10:01"),
  ]
  expect advice(plan_from("10:00", [one_message], campaigns), "B")
    .contains("but then A\u{fffd} loses 2 more messages\n")
}
