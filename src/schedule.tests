import ./carrier { Limit, Pace, Per }
import ./helpers { at, clock_in, hours_in }

const ten_parts = Pace { parts: 10, messages: none }

fn on_day(time: Str) -> Int { at("2027-01-08T{time}+03:00") }

fn quota(max: Int, unit: Unit, per: Per) -> Quota {
  Quota { limit: Limit { max, unit, per }, used: 0, first_period: 0 }
}

// Starts a schedule with 1,000 three-part messages, which may expire, and 1,000 one-part messages.
fn starting_at(time: Str, quotas: List<Quota> = [], expiry: Int? = none) -> Schedule {
  clock = Frozen.of(clock_in("Africa/Nairobi"))
  hours = hours_in("Africa/Nairobi", "07:00-19:00")
  Schedule(
    Carrier { name: "Safaricom", clock, pace: ten_parts, quotas },
    [
      Batch { messages: 1000, parts: 3, hours, ready: 0, expiry },
      Batch { messages: 1000, parts: 1, hours, ready: 0 },
    ],
    on_day(time),
    on_day("23:00:00"),
  )
}

fn Schedule.send_all(edit self, batch: Size) { @send(batch, Tick.max_value()) }

test "messages run on from one second into the next" {
  var schedule = starting_at("08:00:00")
  schedule.send_all(0)
  expect schedule.now == schedule.tick_at(on_day("08:05:00"))
  expect schedule.waiting == [0, 1000]
}

test "nothing is sent in quiet hours" {
  var schedule = starting_at("06:59:59")
  expect schedule.outlook(0) == schedule.held(:quiet_hours, on_day("07:00:00"))
  schedule.send_all(0)
  expect schedule.runs.is_empty()
}

test "a message that wouldn't end before quiet hours doesn't start, but a shorter one may" {
  var schedule = starting_at("18:59:59")
  schedule.send_all(0)
  expect schedule.outlook(0) == schedule.held(:quiet_hours, on_day("19:00:00"))
  schedule.send_all(1)
  expect schedule.waiting == [997, 999]
}

test "batches share a quota, and no message gets only some of its parts through" {
  hourly = quota(200, :parts, :hour)
  var schedule = starting_at("08:30:00", [hourly])
  schedule.send_all(0)
  expect schedule.outlook(0) == schedule.held(:limit(hourly.limit), on_day("09:00:00"))
  schedule.send_all(1)
  expect schedule.waiting == [934, 998]

  schedule.wait(schedule.outlook(0).until)
  expect schedule.outlook(0).room == 66
}

test "a quota of messages ignores their parts" {
  expect starting_at("08:30:00", [quota(200, :messages, :day)]).outlook(0).room == 200
}

test "a message that has started is finished" {
  var schedule = starting_at("08:00:00")
  schedule.send(0, schedule.tick_at(on_day("08:00:01")))
  expect schedule.waiting[0] == 996
}

test "a message is only sent if all of it ends by its expiry, and the rest use no quota" {
  (expiry, count) = each(("07:00:00", 0), ("08:00:00", 0), ("08:00:01", 3), ("08:00:03", 10))
  var schedule = starting_at("08:00:00", [quota(200, :parts, :day)], on_day(expiry))
  schedule.send_all(0)
  schedule.send_all(0)
  expect schedule.waiting[0] == 1000 - count
  expect schedule.outlook(1).room == 200 - 3 * count
}
