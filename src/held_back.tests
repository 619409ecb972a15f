// Examples of "Held back by" and "Time spent", from a plan's JSON to its report.
import ./drawn_plan { DrawnPlan }
import ./reports { compact_json, delay_json, report }
import ./written_plan { PlanJson, campaign, limit, plan_from, safaricom, ten_parts }

test "a lone campaign's groups don't queue behind each other" {
  reminders = campaign("Reminders", [safaricom(6000), safaricom(3000)], due: "08 12:00")
  expect report(plan_from("10:00", [ten_parts], [reminders])) == """
    Reminders: on time
      Messages      9,000 of 1 part each
      Finishes      Fri 2027-01-08 10:15:00 EAT
      Deadline      Fri 2027-01-08 12:00:00 EAT, with 9,000 sent and 0 left
      Held back by  Safaricom's limit of 10 parts a second
      Time spent    0:15:00 sending at 10 parts a second

    """
}

test "a campaign that has a carrier to itself never queues there" (drawn: DrawnPlan) {
  for only in drawn.campaigns {
    expect not compact_json(DrawnPlan { ..drawn, campaigns: [only] }.written()).contains("queue")
  }
}

test "quiet hours aren't blamed for what a daily limit did" {
  limits = [ten_parts, limit(1000, "messages", "day")]
  survey = campaign("Survey", [safaricom(100_000)])
  expect report(plan_from("14:00", limits, [survey], hours: "14:00-18:00")) == """
    Survey: no deadline
      Messages      100,000 of 1 part each
      Finishes      Sat 2027-04-17 14:01:40 EAT
      Held back by  Safaricom's limit of 1,000 messages a day
      Time spent    1386:00:00 waiting for quiet hours to end
                     987:15:00 waiting on the limit of 1,000 messages a day
                       2:46:40 sending at 10 parts a second

    """
}

test "quiet hours aren't blamed for a deadline that was missed before they began" {
  clinic = campaign("Clinic", [safaricom(80_000)], due: "08 18:00")
  expect report(plan_from("17:00", [ten_parts], [clinic])) == """
    Clinic: late
      Messages      80,000 of 1 part each
      Finishes      Sat 2027-01-09 07:13:20 EAT
      Deadline      Fri 2027-01-08 18:00:00 EAT, with 36,000 sent and 44,000 left
      Held back by  Safaricom's limit of 10 parts a second
      Time spent    12:00:00 waiting for quiet hours to end
                     2:13:20 sending at 10 parts a second

    """
}

test "what's left at the deadline counts for more than the finishing time" {
  limits = [ten_parts, limit(50_000, "parts", "hour")]
  fees = campaign("Fees", [safaricom(120_000)], due: "08 18:00")
  expect report(plan_from("17:00", limits, [fees])) == """
    Fees: late
      Messages      120,000 of 1 part each
      Finishes      Sat 2027-01-09 08:20:00 EAT
      Deadline      Fri 2027-01-08 18:00:00 EAT, with 36,000 sent and 84,000 left
      Held back by  Safaricom's limit of 10 parts a second
      Time spent    12:00:00 waiting for quiet hours to end
                     3:20:00 sending at 10 parts a second

    """
}

test "quiet hours are named when lifting them helps most" {
  limits = [limit(200, "parts", "second"), limit(100_000, "parts", "hour")]
  overnight = campaign("Overnight", [safaricom(250_000)], due: "09 08:00")
  expect report(plan_from("20:00", limits, [overnight])) == """
    Overnight: late
      Messages      250,000 of 1 part each
      Finishes      Sat 2027-01-09 09:04:10 EAT
      Deadline      Sat 2027-01-09 08:00:00 EAT, with 100,000 sent and 150,000 left
      Held back by  quiet hours, for recipients on Safaricom
      Time spent    11:00:00 waiting for quiet hours to end
                     1:43:20 waiting on the limit of 100,000 parts an hour
                     0:20:50 sending at 200 parts a second

    """
}

test "a limit per second is shown as its queue if more time was spent queuing" {
  campaigns = [
    campaign("Promotion", [safaricom(36_000)]),
    campaign("Clinic", [safaricom(1000)], due: "08 10:30"),
  ]
  expect report(plan_from("10:00", [ten_parts], campaigns)) == """
    Promotion: no deadline
      Messages      36,000 of 1 part each
      Finishes      Fri 2027-01-08 11:00:00 EAT
      Held back by  Safaricom's limit of 10 parts a second
      Time spent    1:00:00 sending at 10 parts a second

    Clinic: late
      Messages      1,000 of 1 part each
      Finishes      Fri 2027-01-08 11:01:40 EAT
      Deadline      Fri 2027-01-08 10:30:00 EAT, with 0 sent and 1,000 left
      Held back by  the queue for Safaricom's limit of 10 parts a second
      Time spent    1:00:00 queuing behind others at 10 parts a second
                    0:01:40 sending at 10 parts a second

    """
}

test "limits per second that only help together are named" {
  limits = [ten_parts, limit(10, "messages", "second"), limit(100_000, "parts", "day")]
  expect report(plan_from("10:00", limits, [campaign("Clinic", [safaricom(6000)])])) == """
    Clinic: no deadline
      Messages      6,000 of 1 part each
      Finishes      Fri 2027-01-08 10:10:00 EAT
      Held back by  Safaricom's limit of 10 parts a second
      Time spent    0:10:00 sending at 10 parts a second

    """
}

test "in JSON, what's named has the seconds that were spent on it" {
  speed = limit(200, "parts", "second")
  daily = limit(100_000, "parts", "day")
  fees = campaign("Fees", [safaricom(150_000)], due: "08 19:00")
  time_spent = [
    delay_json("quiet_hours", none, 25_200),
    delay_json("limit", daily, 21_100),
    delay_json("limit", speed, 750),
  ]
  expect compact_json(plan_from("18:00", [speed, daily], [fees]))
    == `{"forecast_until":"2028-01-09T19:00:00+03:00","campaigns":[{"name":"Fees","status":"late",`
      + `"parts_each":1,"submitted":150000,"sent":150000,"waiting":0,`
      + `"finishes":"2027-01-09T07:04:10+03:00",`
      + `"deadline":{"at":"2027-01-08T19:00:00+03:00","sent":100000,"left":50000},`
      + "\"held_back_by\":{time_spent[1]},\"time_spent\":[{time_spent.join(",")}]}]}"
}

// Returns what the last campaign is held back by.
fn named(written: PlanJson) -> Text {
  line = report(written).lines().last_where(line => line.contains("Held back by"))
    else panic("a campaign has messages")
  line.trim().trim_prefix("Held back by").trim()
}

// The promotion goes at the limit on messages, and so does the time that's spent behind it.
test "what's named can be a limit that only slowed the campaign ahead" {
  limits = [ten_parts, limit(5, "messages", "second")]
  long = campaign("Long", [safaricom(10)], parts: 3)
  expect named(plan_from("10:00", limits, [campaign("Promotion", [safaricom(6000)]), long]))
    == "the queue for Safaricom's limit of 5 messages a second"
}

// The message ends at 07:00:01 with quiet hours lifted, and just after 07:00:00 with the speed
// lifted.
test "finishing times tie in whole seconds, and quiet hours then come before the speed" {
  pair = campaign("Pair", [safaricom(1)], parts: 2)
  expect named(plan_from("06:59:59", [limit(1, "parts", "second")], [pair]))
    == "quiet hours, for recipients on Safaricom"
}

// But for the hourly limit, the first campaign would be done before the second starts.
test "in JSON, what's named has 0 seconds if no time was put down to it" {
  limits = [ten_parts, limit(6000, "parts", "hour")]
  second = campaign("Second", [safaricom(10)], start: "08 11:00")
  expect compact_json(plan_from("10:00", limits, [campaign("First", [safaricom(9000)]), second]))
    .contains(`"held_back_by":` + delay_json("limit", limits[1], 0))
}

// The last group misses the deadline whatever is lifted, and would finish soonest with no hourly
// limit.
test "a campaign is judged by all of its groups on the carrier" {
  limits = [ten_parts, limit(5000, "parts", "hour")]
  groups = campaign("A", [safaricom(20_000), safaricom(1)], due: "08 10:01")
  expect named(plan_from("10:00", limits, [groups])) == "Safaricom's limit of 10 parts a second"
}

// Sending faster, or earlier in the day, only brings forward the last of the same messages.
test "a campaign that still wouldn't finish isn't helped by sending the same messages sooner" {
  limits = [ten_parts, limit(10, "parts", "day"), limit(10, "messages", "day")]
  large = campaign("A", [safaricom(100_000)])
  expect named(plan_from("10:00", limits, [large])) == "Safaricom's limit of 10 parts a day"

  // These two aren't a pair, so no lifting helps, and what took longest is named.
  unpaired = [ten_parts, limit(10, "parts", "hour"), limit(10, "messages", "day")]
  one_hour = plan_from("07:30", unpaired, [large], hours: "07:00-08:00")
  expect named(one_hour) == "Safaricom's limit of 10 messages a day"
}

// With either lifted, the last 50 go at the turn of the hour, and not an hour after that.
test "a tie goes to a daily limit before an hourly one, and to that before quiet hours" {
  limits = [limit(200, "parts", "second"), limit(50, "parts", "hour")]
  used_up = limit(1000, "messages", "day", used: 1000)
  hundred = campaign("A", [safaricom(100)])
  expect named(plan_from("23:00", limits + [used_up], [hundred], hours: "00:00-24:00"))
    == "Safaricom's limit of 1,000 messages a day"
  expect named(plan_from("06:00", limits, [hundred])) == "Safaricom's limit of 50 parts an hour"
}

// Each limit slows one of the campaigns by 10 seconds.
test "a tie goes to parts before messages" {
  limits = [limit(5, "messages", "second"), ten_parts]
  long = campaign("Long", [safaricom(50)], parts: 4)
  expect named(plan_from("10:00", limits, [campaign("Short", [safaricom(100)]), long]))
    == "Safaricom's limit of 10 parts a second"

  // With either lifted this ends within a second, so the pair does no better, and "Time spent"
  // doesn't settle the tie.
  one = campaign("One", [safaricom(1)], parts: 5)
  expect named(plan_from("10:00", limits, [campaign("Short", [safaricom(3)]), one]))
    == "Safaricom's limit of 10 parts a second"
}

test "two equally tight daily limits are blamed, and not the quiet hours" {
  limits = [ten_parts, limit(1000, "parts", "day"), limit(1000, "messages", "day")]
  survey = campaign("Survey", [safaricom(100_000)])
  expect report(plan_from("14:00", limits, [survey], hours: "14:00-18:00")) == """
    Survey: no deadline
      Messages      100,000 of 1 part each
      Finishes      Sat 2027-04-17 14:01:40 EAT
      Held back by  Safaricom's limit of 1,000 parts a day
      Time spent    1386:00:00 waiting for quiet hours to end
                     987:15:00 waiting on the limit of 1,000 parts a day
                       2:46:40 sending at 10 parts a second

    """
}

test "two equally tight limits per second are blamed for a deadline before quiet hours" {
  limits = [ten_parts, limit(10, "messages", "second")]
  fees = campaign("Fees", [safaricom(100_000)], due: "08 18:00")
  expect report(plan_from("17:00", limits, [fees])) == """
    Fees: late
      Messages      100,000 of 1 part each
      Finishes      Sat 2027-01-09 07:46:40 EAT
      Deadline      Fri 2027-01-08 18:00:00 EAT, with 36,000 sent and 64,000 left
      Held back by  Safaricom's limit of 10 parts a second
      Time spent    12:00:00 waiting for quiet hours to end
                     2:46:40 sending at 10 parts a second

    """
}

test "of a pair that wins, the limit that does better alone is named" {
  limits = [ten_parts, limit(2020, "parts", "day"), limit(1000, "messages", "day")]
  survey = campaign("Survey", [safaricom(10_000)], parts: 2)
  expect report(plan_from("14:00", limits, [survey], hours: "14:00-18:00")) == """
    Survey: no deadline
      Messages      10,000 of 2 parts each
      Finishes      Sun 2027-01-17 14:03:20 EAT
      Held back by  Safaricom's limit of 1,000 messages a day
      Time spent    126:00:00 waiting for quiet hours to end
                     89:30:00 waiting on the limit of 1,000 messages a day
                      0:33:20 sending at 10 parts a second

    """
}

// With either lifted, Second still ends in the same second. The limit on parts is never used up.
test "if they do equally well alone, the one that time was put down to is named" {
  limits = [ten_parts, limit(2001, "parts", "day"), limit(1000, "messages", "day")]
  first = campaign("First", [safaricom(1000)], parts: 2)
  expect named(plan_from("10:00", limits, [first, campaign("Second", [safaricom(1000)])]))
    == "Safaricom's limit of 1,000 messages a day"
}

// But for the hourly limits, the first campaign would be done before the second starts. Lifting
// both limits per second helps just as much, and loses the tie.
test "if no time was put down to either of the pair, parts are named" {
  hourly = [limit(6000, "messages", "hour"), limit(6000, "parts", "hour")]
  limits = hourly[..] + [ten_parts, limit(10, "messages", "second")]
  second = campaign("Second", [safaricom(10)], start: "08 11:00")
  expect named(plan_from("10:00", limits, [campaign("First", [safaricom(9000)]), second]))
    == "Safaricom's limit of 6,000 parts an hour"
}
