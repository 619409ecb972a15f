import ./carrier { Limit }
import ./helpers { at, plan_json }
import ./plan

const ten_parts = `{"max": 10, "unit": "parts", "per": "second"}`

fn campaign(name: Str, parts: Int, count: Int, more: Str = "") -> Text {
  "\{\"name\": \"{name}\", \"parts\": {parts}, {more} "
    + "\"recipients\": [\{\"carrier\": \"Safaricom\", \"count\": {count}}]}"
}

fn outcomes(campaigns: [Text], quotas: Str = "") -> List<Outcome> {
  predict(plan.read(plan_json("{quotas} {ten_parts}", campaigns.join(",")))).outcomes
}

fn finishes(campaigns: [Text], quotas: Str = "") -> List<Int?> {
  outcomes(campaigns, quotas).map(outcome => outcome.finish())
}

fn january(time: Str) -> Int? { at("2027-01-{time}+03:00") }

test "a finishing time is rounded up to a second" {
  expect finishes([campaign("A", 3, 10)]) == [january("08T17:00:03")]
  expect finishes([campaign("A", 3, 11)]) == [january("08T17:00:04")]
}

test "one message too many waits for the morning" {
  expect finishes([campaign("A", 2, 36_000)]) == [january("08T19:00:00")]
  expect finishes([campaign("A", 2, 36_001)]) == [january("09T07:00:01")]
}

test "campaigns go by priority, then start, then their order in the plan" {
  expect finishes([
    campaign("A", 1, 600),
    campaign("B", 1, 600),
    campaign("Under way", 1, 600, `"start": "2027-01-08 12:00",`),
    campaign("Urgent", 1, 600, `"start": "2027-01-08 17:00:30", "priority": 1,`),
  ]) == ["08T17:03:00", "08T17:04:00", "08T17:02:00", "08T17:01:30"].map(january)
}

test "campaigns share a daily limit with what was sent earlier" {
  daily = `{"max": 1000, "unit": "messages", "per": "day", "used": 100},`
  expect finishes([campaign("A", 1, 600), campaign("B", 1, 1400)], daily)
    == [january("08T17:01:00"), january("10T07:00:10")]
}

test "a campaign finishes when its slowest carrier does" {
  both = `{"name": "A", "parts": 1, "deadline": "2027-01-08 17:00:20", "recipients": [`
    + `{"carrier": "Airtel", "count": 60}, {"carrier": "Safaricom", "count": 300}]}`
  outcome = outcomes([both])[0]
  expect outcome.finish() == january("08T17:01:00")
  expect (outcome.tally.submitted, outcome.tally.in_time, outcome.tally.late) == (360, 220, 140)
}

fn left_at(deadline: Str) -> Int {
  outcomes([campaign("A", 3, 10, "\"deadline\": \"2027-01-08 {deadline}\",")])[0].tally
    .left_at_deadline()
}

test "a message that's partly sent at the deadline is left" {
  expect ["16:00", "17:00", "17:00:01", "17:00:02", "17:00:03"].map(left_at) == [10, 10, 7, 4, 0]
}

test "a message that's larger than a quota waits forever, and holds nobody up" {
  hourly = `{"max": 2, "unit": "parts", "per": "hour"},`
  [stuck, other] =
    outcomes([campaign("A", 3, 5), campaign("B", 1, 2)], hourly) else panic("two campaigns")
  expect stuck.finish() is none and stuck.tally.waiting == 5
  expect other.finish() == january("08T17:00:01")
}

// Returns when the only campaign finishes, once each of the edits has been made to the plan's JSON.
fn finish_after(edits: [(Str, Str)], quotas: Str, count: Int) -> Int? {
  var source = plan_json("{quotas} {ten_parts}", campaign("A", 1, count))
  for (from, to) in edits {
    expect source.contains(from)
    source = source.replace(from, to)
  }

  predict(plan.read(source)).outcomes[0].finish()
}

fn quota(max: Int, per: Str, used: Int = 0) -> Text {
  "\{\"max\": {max}, \"unit\": \"messages\", \"per\": \"{per}\", \"used\": {used}},"
}

test "a carrier's hours and days turn by its own clock" {
  in_kathmandu = (`"name": "Safaricom"`, `"name": "Safaricom", "time_zone": "Asia/Kathmandu"`)
  expect finish_after([in_kathmandu], quota(100, "hour"), 110) == at("2027-01-08T20:00:01+05:45")
  in_tokyo = (`"name": "Safaricom"`, `"name": "Safaricom", "time_zone": "Asia/Tokyo"`)
  expect finish_after([in_tokyo], quota(100, "day"), 110) == at("2027-01-09T00:00:01+09:00")
}

test "what was sent earlier counts in the carrier's hour or day, and not in UTC's" {
  expect finish_after([], quota(100, "hour", used: 95), 15) == january("08T18:00:01")
  after_midnight = [("17:00", "01:00"), ("07:00-19:00", "00:00-24:00")]
  expect finish_after(after_midnight, quota(100, "day", used: 95), 15) == january("09T00:00:01")
}

// At one message a day from 8 January, the 100th goes on 17 April and the 300th on 3 November.
test "clocks follow their zones long after the last start or deadline" {
  to_london = (`"count"`, `"time_zone": "Europe/London", "count"`)
  expect finish_after([to_london], quota(1, "day"), 100) == at("2027-04-17T07:00:01+01:00")
  expect finish_after([to_london], quota(1, "day"), 300) == at("2027-11-03T07:00:01Z")

  by_london = [
    (`"name": "Safaricom"`, `"name": "Safaricom", "time_zone": "Europe/London"`),
    ("07:00-19:00", "00:00-24:00"),
  ]
  expect finish_after(by_london, quota(1, "day"), 100) == at("2027-04-17T00:00:01+01:00")
}

test "a campaign has no finishing time if any one of its groups is stuck" {
  stuck = `{"carrier": "Safaricom", "count": 5}`
  free = `{"carrier": "Airtel", "count": 60}`
  source = plan_json(
    `{"max": 2, "unit": "parts", "per": "hour"},` + ten_parts,
    `{"name": "A", "parts": 3, "deadline": "2027-01-09 08:00", "recipients": [`
      + [free, stuck, free].join(",")
      + "]}",
  )

  // Groups are added up in the order of their carriers, so try the stuck one first and last.
  var given = plan.read(source)
  if each(false, true) {
    given.carriers.reverse()
    for edit group in given.campaigns[0].groups { group.carrier = 1 - group.carrier }
  }

  outcome = predict(given).outcomes[0]
  expect outcome.finish() is none and outcome.status(given.campaigns[0]) == :late
  expect (outcome.tally.in_time, outcome.tally.late, outcome.tally.waiting) == (120, 0, 5)
}

test "a campaign with no recipients finishes as it starts" {
  expect finishes([campaign("A", 1, 0, `"start": "2027-01-08 22:00",`)]) == [january("08T22:00:00")]
  expect finishes([`{"name": "A", "parts": 1, "start": "2027-01-08 22:00", "recipients": []}`])
    == [january("08T22:00:00")]
  expect finishes([`{"name": "A", "parts": 1, "start": "2027-01-08 12:00", "recipients": []}`])
    == [january("08T17:00:00")]
}

fn main_cause(outcome: Outcome) -> Cause? { outcome.holdup.map(holdup => holdup.held_back_by()) }

const speed = Limit { max: 10, unit: :parts, per: :second }

test "a small campaign behind a large one is held back by the queue" {
  expect outcomes([campaign("A", 1, 600), campaign("B", 1, 10)]).map(main_cause)
    == [Cause.limit(speed), Cause.queue(speed)].map(cause => some(cause))
}

test "a used-up limit is to blame even during quiet hours, and the daily one before the hourly" {
  quotas =
    `{"max": 100, "unit": "parts", "per": "hour"}, {"max": 100, "unit": "parts", "per": "day"},`
  expect outcomes([campaign("A", 1, 110)], quotas)[0].holdup?.delays == [
    (Cause.quiet_hours, 7 * 3600),
    (:limit(Limit { max: 100, unit: :parts, per: :day }), 7 * 3600 - 10),
    (:limit(speed), 11),
  ]
}

// After 1,790 seconds the hour has 200 parts left, so the long message couldn't go even if it were
// first.
test "a limit is to blame as soon as shorter messages have left too little of it" {
  campaigns = [campaign("Short", 1, 18_100), campaign("Long", 201, 1)]
  expect outcomes(campaigns, `{"max": 18100, "unit": "parts", "per": "hour"},`)[1].holdup?.delays
    == [
      (Cause.limit(Limit { max: 18_100, unit: :parts, per: :hour }), 1810),
      (:queue(speed), 1790),
      (:limit(speed), 21),
    ]
}

// One message waits behind three that take 25 seconds each, so the last is under way at 17:01.
fn wait_around_17_01(start: Str, hours: Str) -> List<(Cause, Int)>? {
  more = "\"start\": \"2027-01-08 {start}\", \"sending_hours\": [\"{hours}\"],"
  outcomes([campaign("Long", 250, 3), campaign("Short", 1, 1, more)])[1].holdup?.delays
}

test "quiet hours are to blame for just as long as they last, even with a message under way" {
  expect wait_around_17_01("17:00:50", "17:01-19:00")
    == [(Cause.queue(speed), 15), (:quiet_hours, 10), (:limit(speed), 1)]
  expect wait_around_17_01("17:00:55", "17:01-19:00")
    == [(Cause.queue(speed), 15), (:quiet_hours, 5), (:limit(speed), 1)]
  expect wait_around_17_01("17:00:10", "17:02-17:01")
    == [(Cause.quiet_hours, 60), (:queue(speed), 50), (:limit(speed), 1)]
}

// The clocks go back from 03:45 to 02:45, so they show the used-up hour for 15 minutes, and later
// for 60 more.
test "a used-up hour is to blame again when the clocks come back to it" {
  source = plan_json(quota(5, "hour", used: 5) + ten_parts, campaign("A", 1, 1))
    .replace("Africa/Nairobi", "Pacific/Chatham")
    .replace("2027-01-08 17:00", "2027-04-04 03:30+13:45")
  expect predict(plan.read(source)).outcomes[0].holdup?.delays == [
    (Cause.quiet_hours, 195 * 60),
    (:limit(Limit { max: 5, unit: :messages, per: :hour }), 75 * 60),
    (:limit(speed), 1),
  ]
}

test "the holdup is about the recipients who are reached last, or never" {
  both = `{"name": "A", "parts": 3, "recipients": [`
    + `{"carrier": "Safaricom", "count": 1}, {"carrier": "Airtel", "count": 60}]}`
  expect outcomes([both])[0].holdup?.carrier == 1
  expect outcomes([both], `{"max": 2, "unit": "parts", "per": "hour"},`)[0].holdup?.carrier == 0
}

test "a group with no recipients isn't the holdup" {
  expect main_cause(outcomes([campaign("A", 1, 0)])[0]) is none
}

test "the schedule only has a new period when the sending changes" {
  campaigns = [campaign("A", 3, 101), campaign("B", 1, 10, `"start": "2027-01-08 17:00:10",`)]
  given = plan.read(plan_json(ten_parts, campaigns.join(",")))
  expect predict(given).schedule
      .map(sending => (sending.from - given.start, sending.to - given.start, sending.messages))
    == [(0, 31, 101), (30, 32, 10)]
}
