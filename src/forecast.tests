import ./carrier { Limit }
import ./helpers { at }
import ./plan
import ./written_plan {
  CampaignJson, GroupJson, LimitJson, PlanJson, airtel, campaign, limit, plan_from, safaricom,
  ten_parts,
}

// Safaricom takes ten parts a second, and has these hourly and daily limits too.
fn at_five(campaigns: [CampaignJson], quotas: [LimitJson] = []) -> PlanJson {
  plan_from("17:00", quotas + [ten_parts], campaigns)
}

fn outcomes_of(written: PlanJson) -> List<Outcome> { predict(plan.read(written.json())).outcomes }

fn outcomes(campaigns: [CampaignJson], quotas: [LimitJson] = []) -> List<Outcome> {
  outcomes_of(at_five(campaigns, quotas))
}

fn finishes(campaigns: [CampaignJson], quotas: [LimitJson] = []) -> List<Int?> {
  outcomes(campaigns, quotas).map(outcome => outcome.finish())
}

fn january(time: Str) -> Int? { at("2027-01-{time}+03:00") }

test "a finishing time is rounded up to a second" {
  expect finishes([campaign("A", [safaricom(10)], parts: 3)]) == [january("08T17:00:03")]
  expect finishes([campaign("A", [safaricom(11)], parts: 3)]) == [january("08T17:00:04")]
}

test "one message too many waits for the morning" {
  expect finishes([campaign("A", [safaricom(36_000)], parts: 2)]) == [january("08T19:00:00")]
  expect finishes([campaign("A", [safaricom(36_001)], parts: 2)]) == [january("09T07:00:01")]
}

test "campaigns go by priority, then start, then their order in the plan" {
  expect finishes([
    campaign("A", [safaricom(600)]),
    campaign("B", [safaricom(600)]),
    campaign("Under way", [safaricom(600)], start: "08 12:00"),
    campaign("Urgent", [safaricom(600)], priority: 1, start: "08 17:00:30"),
  ]) == ["08T17:03:00", "08T17:04:00", "08T17:02:00", "08T17:01:30"].map(january)
}

test "campaigns share a daily limit with what was sent earlier" {
  daily = limit(1000, "messages", "day", used: 100)
  expect finishes([campaign("A", [safaricom(600)]), campaign("B", [safaricom(1400)])], [daily])
    == [january("08T17:01:00"), january("10T07:00:10")]
}

test "a campaign finishes when its slowest carrier does" {
  both = campaign("A", [airtel(60), safaricom(300)], due: "08 17:00:20")
  outcome = outcomes([both])[0]
  expect outcome.finish() == january("08T17:01:00")
  expect (outcome.tally.submitted, outcome.tally.in_time, outcome.tally.late) == (360, 220, 140)
}

fn left_at(deadline: Str) -> Int {
  outcomes([campaign("A", [safaricom(10)], parts: 3, due: "08 {deadline}")])[0].tally
    .left_at_deadline()
}

test "a message that's partly sent at the deadline is left" {
  expect ["16:00", "17:00", "17:00:01", "17:00:02", "17:00:03"].map(left_at) == [10, 10, 7, 4, 0]
}

test "a message that's larger than a quota waits forever, and holds nobody up" {
  hourly = limit(2, "parts", "hour")
  [stuck, other] = outcomes(
    [campaign("A", [safaricom(5)], parts: 3), campaign("B", [safaricom(2)])],
    [hourly],
  ) else panic("two campaigns")
  expect stuck.finish() is none and stuck.tally.waiting == 5
  expect other.finish() == january("08T17:00:01")
}

fn quota(max: Int, per: Str, used: Int = 0) -> LimitJson { limit(max, "messages", per, used) }

// Returns when a lone campaign finishes. Safaricom's hours and days go by `carrier_zone`.
fn finish_of(
  group: GroupJson,
  allowance: LimitJson,
  carrier_zone: Text? = none,
  start: Str = "17:00",
  hours: Str = "07:00-19:00",
) -> Int? {
  var written = plan_from(start, [allowance, ten_parts], [campaign("A", [group])], hours)
  written.carriers[0].time_zone = carrier_zone
  outcomes_of(written)[0].finish()
}

test "a carrier's hours and days turn by its own clock" {
  expect finish_of(safaricom(110), quota(100, "hour"), carrier_zone: "Asia/Kathmandu")
    == at("2027-01-08T20:00:01+05:45")
  expect finish_of(safaricom(110), quota(100, "day"), carrier_zone: "Asia/Tokyo")
    == at("2027-01-09T00:00:01+09:00")
}

test "what was sent earlier counts in the carrier's hour or day, and not in UTC's" {
  expect finish_of(safaricom(15), quota(100, "hour", used: 95)) == january("08T18:00:01")
  expect finish_of(safaricom(15), quota(100, "day", used: 95), start: "01:00", hours: "00:00-24:00")
    == january("09T00:00:01")
}

fn in_london(count: Int) -> GroupJson {
  GroupJson { ..safaricom(count), time_zone: "Europe/London" }
}

// At one message a day from 8 January, the 100th goes on 17 April and the 300th on 3 November.
test "clocks follow their zones long after the last start or deadline" {
  daily = quota(1, "day")
  expect finish_of(in_london(100), daily) == at("2027-04-17T07:00:01+01:00")
  expect finish_of(in_london(300), daily) == at("2027-11-03T07:00:01Z")
  expect finish_of(safaricom(100), daily, carrier_zone: "Europe/London", hours: "00:00-24:00")
    == at("2027-04-17T00:00:01+01:00")
}

test "a campaign has no finishing time if any one of its groups is stuck" {
  partly_stuck = campaign("A", [airtel(60), safaricom(5), airtel(60)], parts: 3, due: "09 08:00")
  var written = at_five([partly_stuck], [limit(2, "parts", "hour")])

  // Groups are added up in the order of their carriers, so try the stuck one first and last.
  if each(false, true) { written.carriers.reverse() }

  given = plan.read(written.json())
  outcome = predict(given).outcomes[0]
  expect outcome.finish() is none and outcome.status(given.campaigns[0]) == :late
  expect (outcome.tally.in_time, outcome.tally.late, outcome.tally.waiting) == (120, 0, 5)
}

test "a campaign with no recipients finishes as it starts" {
  expect finishes([campaign("A", [safaricom(0)], start: "08 22:00")]) == [january("08T22:00:00")]
  expect finishes([campaign("A", [], start: "08 22:00")]) == [january("08T22:00:00")]
  expect finishes([campaign("A", [], start: "08 12:00")]) == [january("08T17:00:00")]
}

fn main_cause(outcome: Outcome) -> Cause? { outcome.holdup?.held_back_by }

const speed = Limit { max: 10, unit: :parts, per: :second }

test "a small campaign behind a large one is held back by the queue" {
  expect outcomes([campaign("A", [safaricom(600)]), campaign("B", [safaricom(10)])]).map(main_cause)
    == [Cause.limit(speed), Cause.queue(speed)].map(cause => some(cause))
}

test "a used-up limit is to blame even during quiet hours, and the daily one before the hourly" {
  quotas = [limit(100, "parts", "hour"), limit(100, "parts", "day")]
  expect outcomes([campaign("A", [safaricom(110)])], quotas)[0].holdup?.delays == [
    (Cause.quiet_hours, 7 * 3600),
    (:limit(Limit { max: 100, unit: :parts, per: :day }), 7 * 3600 - 10),
    (:limit(speed), 11),
  ]
}

// After 1,790 seconds the hour has 200 parts left, so the long message couldn't go even if it were
// first.
test "a limit is to blame as soon as shorter messages have left too little of it" {
  campaigns = [campaign("Short", [safaricom(18_100)]), campaign("Long", [safaricom(1)], parts: 201)]
  expect outcomes(campaigns, [limit(18_100, "parts", "hour")])[1].holdup?.delays == [
    (Cause.limit(Limit { max: 18_100, unit: :parts, per: :hour }), 1810),
    (:queue(speed), 1790),
    (:limit(speed), 21),
  ]
}

// One message waits behind three that take 25 seconds each, so the last is under way at 17:01.
fn wait_around_17_01(start: Str, hours: Str) -> List<(Cause, Int)>? {
  long = campaign("Long", [safaricom(3)], parts: 250)
  short = campaign("Short", [safaricom(1)], start: "08 {start}", hours: hours)
  outcomes([long, short])[1].holdup?.delays
}

test "quiet hours are to blame for just as long as they last, even with a message under way" {
  expect wait_around_17_01("17:00:50", "17:01-19:00")
    == [(Cause.queue(speed), 15), (:quiet_hours, 10), (:limit(speed), 1)]
  expect wait_around_17_01("17:00:55", "17:01-19:00")
    == [(Cause.queue(speed), 15), (:quiet_hours, 5), (:limit(speed), 1)]
  expect wait_around_17_01("17:00:10", "17:02-17:01")
    == [(Cause.quiet_hours, 60), (:queue(speed), 50), (:limit(speed), 1)]
}

// The clocks go back from 03:45 to 02:45, so they show the used-up hour for 15 minutes, and later
// for 60 more.
test "a used-up hour is to blame again when the clocks come back to it" {
  in_chatham = PlanJson {
    ..at_five([campaign("A", [safaricom(1)])], [quota(5, "hour", used: 5)]),
    time_zone: "Pacific/Chatham",
    start: "2027-04-04 03:30+13:45",
  }

  expect outcomes_of(in_chatham)[0].holdup?.delays == [
    (Cause.quiet_hours, 195 * 60),
    (:limit(Limit { max: 5, unit: :messages, per: :hour }), 75 * 60),
    (:limit(speed), 1),
  ]
}

test "the holdup is about the recipients who are reached last, or never" {
  both = campaign("A", [safaricom(1), airtel(60)], parts: 3)
  expect outcomes([both])[0].holdup?.carrier == 1
  expect outcomes([both], [limit(2, "parts", "hour")])[0].holdup?.carrier == 0
}

test "a group with no recipients isn't the holdup" {
  expect main_cause(outcomes([campaign("A", [safaricom(0)])])[0]) is none
}

test "the schedule only has a new period when the sending changes" {
  campaigns = [
    campaign("A", [safaricom(101)], parts: 3),
    campaign("B", [safaricom(10)], start: "08 17:00:10"),
  ]
  given = plan.read(at_five(campaigns).json())
  expect predict(given).schedule
      .map(sending => (sending.from - given.start, sending.to - given.start, sending.messages))
    == [(0, 31, 101), (30, 32, 10)]
}
