// Campaigns that expire: examples from a plan to its report, and then rules for any plan.
import ./drawn_plan { DrawnPlan }
import ./forecast
import ./plan
import ./reports { compact_json, delay_json, report }
import ./written_plan { PlanJson, airtel, campaign, limit, plan_from, safaricom, ten_parts }

fn match_tonight(expires: Bool) -> PlanJson {
  plan_from(
    "18:50",
    [ten_parts, limit(10_000, "parts", "day")],
    [
      campaign("Match tonight", [safaricom(15_000)], due: "08 19:00", expires: expires),
      campaign("School fees", [safaricom(4000)], due: "09 08:00"),
    ],
  )
}

test "expired messages use none of the next day's limit" {
  expect report(match_tonight(expires: true), with_schedule: true) == """
    Match tonight: late
      Messages      15,000 of 1 part each
      Finishes      never, with 6,000 sent and 9,000 expired
      Deadline      Fri 2027-01-08 19:00:00 EAT, with 6,000 sent and 9,000 left
      Held back by  Safaricom's limit of 10 parts a second
      Time spent    0:10:00 sending at 10 parts a second

    School fees: on time
      Messages      4,000 of 1 part each
      Finishes      Sat 2027-01-09 07:06:40 EAT
      Deadline      Sat 2027-01-09 08:00:00 EAT, with 4,000 sent and 0 left
      Held back by  quiet hours, for recipients on Safaricom
      Time spent    12:00:00 waiting for quiet hours to end
                     0:10:00 queuing behind others at 10 parts a second
                     0:06:40 sending at 10 parts a second

    From                         To                           Carrier    Campaign       Messages  Rate
    Fri 2027-01-08 18:50:00 EAT  Fri 2027-01-08 19:00:00 EAT  Safaricom  Match tonight     6,000  10 parts a second
    Sat 2027-01-09 07:00:00 EAT  Sat 2027-01-09 07:06:40 EAT  Safaricom  School fees       4,000  10 parts a second

    """
}

test "a campaign that doesn't expire goes on past its deadline" {
  expect report(match_tonight(expires: false)) == """
    Match tonight: late
      Messages      15,000 of 1 part each
      Finishes      Sat 2027-01-09 07:15:00 EAT
      Deadline      Fri 2027-01-08 19:00:00 EAT, with 6,000 sent and 9,000 left
      Held back by  Safaricom's limit of 10 parts a second
      Time spent    12:00:00 waiting for quiet hours to end
                     0:25:00 sending at 10 parts a second

    School fees: late
      Messages      4,000 of 1 part each
      Finishes      Sun 2027-01-10 07:05:00 EAT
      Deadline      Sat 2027-01-09 08:00:00 EAT, with 1,000 sent and 3,000 left
      Held back by  quiet hours, for recipients on Safaricom
      Time spent    19:00:00 waiting for quiet hours to end
                    16:43:20 waiting on the limit of 10,000 parts a day
                     0:25:00 queuing behind others at 10 parts a second
                     0:06:40 sending at 10 parts a second

    """
}

test "in JSON, expired messages are waiting, and one that ends at the deadline is sent" {
  sale = campaign("Sale", [safaricom(4000)], parts: 2, due: "08 10:10", expires: true)
  bills = campaign("Bills", [safaricom(1200)], due: "08 10:12", expires: true)
  sending = delay_json("limit", ten_parts, 600)
  queuing = delay_json("queue", ten_parts, 600)
  expect compact_json(plan_from("10:00", [ten_parts], [sale, bills]))
    == `{"forecast_until":"2028-01-09T10:12:00+03:00","campaigns":[{"name":"Sale","status":"late",`
      + `"parts_each":2,"submitted":4000,"sent":3000,"waiting":1000,"finishes":null,`
      + `"deadline":{"at":"2027-01-08T10:10:00+03:00","sent":3000,"left":1000},`
      + "\"held_back_by\":{sending},\"time_spent\":[{sending}]},"
      + `{"name":"Bills","status":"on_time","parts_each":1,"submitted":1200,"sent":1200,`
      + `"waiting":0,"finishes":"2027-01-08T10:12:00+03:00",`
      + `"deadline":{"at":"2027-01-08T10:12:00+03:00","sent":1200,"left":0},`
      + "\"held_back_by\":{queuing},"
      + "\"time_spent\":[{queuing},{delay_json("limit", ten_parts, 120)}]}]}"
}

test "a campaign can expire while it queues or while it sends, and the next takes over" {
  campaigns = [
    campaign("Bank alerts", [safaricom(6000)], priority: 1),
    campaign("Lunch offer", [safaricom(500)], due: "08 10:05", expires: true),
    campaign("Clinic visits", [safaricom(3000)], due: "08 10:12", expires: true),
    campaign("Newsletter", [safaricom(900)]),
  ]
  expect report(plan_from("10:00", [ten_parts], campaigns), with_schedule: true) == """
    Bank alerts: no deadline
      Messages      6,000 of 1 part each
      Finishes      Fri 2027-01-08 10:10:00 EAT
      Held back by  Safaricom's limit of 10 parts a second
      Time spent    0:10:00 sending at 10 parts a second

    Lunch offer: late
      Messages      500 of 1 part each
      Finishes      never, with 0 sent and 500 expired
      Deadline      Fri 2027-01-08 10:05:00 EAT, with 0 sent and 500 left
      Held back by  the queue for Safaricom's limit of 10 parts a second
      Time spent    0:05:00 queuing behind others at 10 parts a second

    Clinic visits: late
      Messages      3,000 of 1 part each
      Finishes      never, with 1,200 sent and 1,800 expired
      Deadline      Fri 2027-01-08 10:12:00 EAT, with 1,200 sent and 1,800 left
      Held back by  the queue for Safaricom's limit of 10 parts a second
      Time spent    0:10:00 queuing behind others at 10 parts a second
                    0:02:00 sending at 10 parts a second

    Newsletter: no deadline
      Messages      900 of 1 part each
      Finishes      Fri 2027-01-08 10:13:30 EAT
      Held back by  the queue for Safaricom's limit of 10 parts a second
      Time spent    0:12:00 queuing behind others at 10 parts a second
                    0:01:30 sending at 10 parts a second

    From                         To                           Carrier    Campaign       Messages  Rate
    Fri 2027-01-08 10:00:00 EAT  Fri 2027-01-08 10:10:00 EAT  Safaricom  Bank alerts       6,000  10 parts a second
    Fri 2027-01-08 10:10:00 EAT  Fri 2027-01-08 10:12:00 EAT  Safaricom  Clinic visits     1,200  10 parts a second
    Fri 2027-01-08 10:12:00 EAT  Fri 2027-01-08 10:13:30 EAT  Safaricom  Newsletter          900  10 parts a second

    """
}

test "a campaign can expire in quiet hours, after it's done on one of its carriers" {
  recipients = [safaricom(3000), airtel(9000)]
  clinic = campaign("Clinic visits", recipients, due: "09 06:00", expires: true)
  written = plan_from("18:40", [ten_parts], [clinic], airtel_limit: limit(5, "messages", "second"))
  expect report(written) == """
    Clinic visits: late
      Messages      12,000 of 1 part each
      Finishes      never, with 9,000 sent and 3,000 expired
      Deadline      Sat 2027-01-09 06:00:00 EAT, with 9,000 sent and 3,000 left
      Held back by  Airtel's limit of 5 messages a second
      Time spent    11:00:00 waiting for quiet hours to end
                     0:20:00 sending at 5 messages a second

    """
}

test "a campaign that expired before the forecast begins spends no time" {
  campaigns = [
    campaign("Breakfast offer", [safaricom(1000)], due: "08 09:00", expires: true),
    campaign("Water bills", [safaricom(900)], due: "08 10:30"),
  ]
  expect report(plan_from("10:00", [ten_parts, limit(1000, "parts", "hour")], campaigns)) == """
    Breakfast offer: late
      Messages      1,000 of 1 part each
      Finishes      never, with 0 sent and 1,000 expired
      Deadline      Fri 2027-01-08 09:00:00 EAT, with 0 sent and 1,000 left

    Water bills: on time
      Messages      900 of 1 part each
      Finishes      Fri 2027-01-08 10:01:30 EAT
      Deadline      Fri 2027-01-08 10:30:00 EAT, with 900 sent and 0 left
      Held back by  Safaricom's limit of 10 parts a second
      Time spent    0:01:30 sending at 10 parts a second

    """
}

test "campaigns expire in what a rescue tries" {
  campaigns = [
    campaign("Flash sale", [safaricom(9000)], due: "08 10:10", expires: true),
    campaign("Clinic visits", [safaricom(1200)], due: "08 10:13", expires: true),
    campaign("Water bills", [safaricom(3000)], due: "08 10:15"),
  ]
  expect report(plan_from("10:00", [ten_parts], campaigns), rescuing: "Water bills") == """
    Flash sale: late
      Messages      9,000 of 1 part each
      Finishes      never, with 6,000 sent and 3,000 expired
      Deadline      Fri 2027-01-08 10:10:00 EAT, with 6,000 sent and 3,000 left
      Held back by  Safaricom's limit of 10 parts a second
      Time spent    0:10:00 sending at 10 parts a second

    Clinic visits: on time
      Messages      1,200 of 1 part each
      Finishes      Fri 2027-01-08 10:12:00 EAT
      Deadline      Fri 2027-01-08 10:13:00 EAT, with 1,200 sent and 0 left
      Held back by  the queue for Safaricom's limit of 10 parts a second
      Time spent    0:10:00 queuing behind others at 10 parts a second
                    0:02:00 sending at 10 parts a second

    Water bills: late
      Messages      3,000 of 1 part each
      Finishes      Fri 2027-01-08 10:17:00 EAT
      Deadline      Fri 2027-01-08 10:15:00 EAT, with 1,800 sent and 1,200 left
      Held back by  the queue for Safaricom's limit of 10 parts a second
      Time spent    0:12:00 queuing behind others at 10 parts a second
                    0:05:00 sending at 10 parts a second

    To get Water bills on time, any one of these is enough:
      Go first      with priority 1
                    but then Flash sale loses 3,000 more messages
      Raise limits  Safaricom's 10 parts a second to 14
      Send fewer    group 1, on Safaricom, from 3,000 to 1,800

    """
}

test "a campaign that expires can itself be rescued" {
  tonight = campaign(
    "Match tonight",
    [safaricom(2500)],
    parts: 3,
    start: "08 17:30",
    due: "08 17:40",
    expires: true,
  )
  expect report(plan_from("17:00", [ten_parts], [tonight]), rescuing: "Match tonight") == """
    Match tonight: late
      Messages      2,500 of 3 parts each
      Finishes      never, with 2,000 sent and 500 expired
      Deadline      Fri 2027-01-08 17:40:00 EAT, with 2,000 sent and 500 left
      Held back by  Safaricom's limit of 10 parts a second
      Time spent    0:10:00 sending at 10 parts a second

    To get Match tonight on time, any one of these is enough:
      Start sooner  at Fri 2027-01-08 17:27:30 EAT
      Shorten       to 2 parts each
      Raise limits  Safaricom's 10 parts a second to 13
      Send fewer    group 1, on Safaricom, from 2,500 to 2,000

    """
}

test "a message that would be cut off leaves its turn to the next campaign" {
  sale = campaign("Sale", [safaricom(9)], parts: 5, due: "08 10:00:14", expires: true)
  written =
    plan_from("10:00", [limit(1, "parts", "second")], [sale, campaign("News", [safaricom(1)])])
  expect report(written) == """
    Sale: late
      Messages      9 of 5 parts each
      Finishes      never, with 2 sent and 7 expired
      Deadline      Fri 2027-01-08 10:00:14 EAT, with 2 sent and 7 left
      Held back by  Safaricom's limit of 1 part a second
      Time spent    0:00:14 sending at 1 part a second

    News: no deadline
      Messages      1 of 1 part each
      Finishes      Fri 2027-01-08 10:00:11 EAT
      Held back by  the queue for Safaricom's limit of 1 part a second
      Time spent    0:00:10 queuing behind others at 1 part a second
                    0:00:01 sending at 1 part a second

    """
}

test "after a campaign expires, another's wait for quiet hours isn't called queuing" {
  campaigns = [
    campaign("Match", [safaricom(100)], due: "08 18:58:10", expires: true),
    campaign("Clinic", [safaricom(110)]),
    campaign("Fees", [safaricom(1)], parts: 6, start: "08 18:58:05"),
  ]
  expect report(plan_from("18:58", [limit(1, "parts", "second")], campaigns)) == """
    Match: late
      Messages      100 of 1 part each
      Finishes      never, with 10 sent and 90 expired
      Deadline      Fri 2027-01-08 18:58:10 EAT, with 10 sent and 90 left
      Held back by  Safaricom's limit of 1 part a second
      Time spent    0:00:10 sending at 1 part a second

    Clinic: no deadline
      Messages      110 of 1 part each
      Finishes      Fri 2027-01-08 19:00:00 EAT
      Held back by  Safaricom's limit of 1 part a second
      Time spent    0:01:50 sending at 1 part a second
                    0:00:10 queuing behind others at 1 part a second

    Fees: no deadline
      Messages      1 of 6 parts each
      Finishes      Sat 2027-01-09 07:00:06 EAT
      Held back by  the queue for Safaricom's limit of 1 part a second
      Time spent    12:00:05 waiting for quiet hours to end
                     0:01:50 queuing behind others at 1 part a second
                     0:00:06 sending at 1 part a second

    """
}

test "expiring changes nothing for a campaign up to its deadline, and leaves nothing after" (
  drawn: DrawnPlan,
) {
  for number, campaign in drawn.campaigns {
    due = drawn.deadline_of(campaign) else continue
    [usual, expiring] = [false, true].map(expires => {
      var written = drawn.written()
      written.campaigns[number].expires = expires
      forecast.predict(plan.read(written.json()))
    }) else panic("there are two")

    outcome = expiring.outcomes[number]
    expect outcome.tally.sent() == usual.outcomes[number].tally.in_time
    expect expiring.schedule.all(period => period.campaign != number or period.to <= due)
    if outcome.tally.waiting == 0 {
      expect expiring.schedule == usual.schedule
    } else if outcome.holdup is some(holdup) {
      // Each entry is rounded up by less than a second.
      allowed = due - max(drawn.start_of(campaign), drawn.begins())
      expect allowed <= holdup.delays.sum(entry => entry.1) < allowed + holdup.delays.size
    }
  }
}
