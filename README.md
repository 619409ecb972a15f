# finish-times

finish-times predicts when bulk text campaigns will finish, so that a messaging gateway can tell its
customers whether their reminders will arrive in time. A long text is sent as several parts. Each
carrier limits the parts or messages that it takes in a second, an hour and a day, and nobody may be
sent a message in their quiet hours.

You give the program a *plan*, which is a JSON file that lists the carriers, their limits and the
campaigns. For each campaign it reports the finishing time, the messages left at the deadline, and
what held it back. It doesn't send anything.

## A first forecast
Run these commands in the project's folder. They build the program, and forecast a plan in which two
campaigns share one carrier, and may send from 07:00 to 19:00.

```sh
stet build -o tmp/finish-times
cat > tmp/plan.json <<'END'
{
  "time_zone": "Africa/Nairobi",
  "start": "2027-01-08 17:00",
  "sending_hours": ["07:00-19:00"],
  "carriers": [
    {"name": "Safaricom", "limits": [
      {"max": 200, "unit": "parts", "per": "second"},
      {"max": 300000, "unit": "parts", "per": "hour"}
    ]}
  ],
  "campaigns": [
    {"name": "Clinic visits", "text": "Your clinic visit is tomorrow at 9:00.",
     "deadline": "2027-01-08 19:00", "recipients": [{"carrier": "Safaricom", "count": 120000}]},
    {"name": "School fees", "parts": 3,
     "deadline": "2027-01-09 08:00", "recipients": [{"carrier": "Safaricom", "count": 300000}]}
  ]
}
END
tmp/finish-times tmp/plan.json
```

The last command prints this report:

    Clinic visits: on time
      Messages      120,000 of 1 part each
      Finishes      Fri 2027-01-08 17:10:00 EAT
      Deadline      Fri 2027-01-08 19:00:00 EAT, with 120,000 sent and 0 left
      Held back by  Safaricom's limit of 200 parts a second
      Time spent    0:10:00 sending at 200 parts a second

    School fees: late
      Messages      300,000 of 3 parts each
      Finishes      Sat 2027-01-09 08:10:00 EAT
      Deadline      Sat 2027-01-09 08:00:00 EAT, with 260,000 sent and 40,000 left
      Held back by  Safaricom's limit of 300,000 parts an hour
      Time spent    12:00:00 waiting for quiet hours to end
                     1:45:00 waiting on the limit of 300,000 parts an hour
                     1:15:00 sending at 200 parts a second
                     0:10:00 queuing behind others at 200 parts a second

School fees will be ten minutes late. "Time spent" says where its time goes. "Held back by" names the
limit, or the quiet hours, whose lifting would help it most. That needn't be what takes longest:
without the hourly limit, School fees would be done before the night began.

| Option | What it does |
|-|-|
| `--schedule` | It also lists each period of sending. |
| `--json` | It prints the report as JSON. |
| `--rescue NAME` | It also says what would get that campaign on time. |

With no file, the plan is read from standard input. The exit code is 0 for a forecast, even a late
one, 1 for a mistake in the plan, 2 for a wrong option or an unreadable file, and 3 if output was
lost. If its reader goes away, as with `| head`, the program ends quietly with 141.

## Writing a plan
The table lists every field, and [examples/reminders.json](examples/reminders.json) is a plan with two
carriers. Fields with a `?` may be left out, and unknown ones are refused. Counts and limits go up to
a trillion.

| In | Field | Meaning |
|-|-|-|
| the plan | `time_zone` | Such as `Africa/Nairobi`. The report uses it too. |
| | `start` | When the forecast begins. |
| | `sending_hours` | Such as `["07:00-12:00", "14:00-19:00"]`, or `["00:00-24:00"]` for all day. Other hours are quiet. |
| | `part_sizes`? | Characters in a lone part, and in each of several, which can't be more. The default is `{"gsm": {"single": 160, "multi": 153}, "unicode": {"single": 70, "multi": 67}}`. |
| | `look_ahead_days`? | How far to go past the last start or deadline. The default is 366. |
| | `carriers`, `campaigns` | Lists of the following. |
| a carrier | `name`, `limits` | It needs a limit per second. Hourly and daily ones are optional. |
| | `time_zone`? | For its hours and days, if it isn't the plan's. |
| a limit | `max`, `unit`, `per` | `unit` is `parts` or `messages`, and `per` is `second`, `hour` or `day`. |
| | `used`? | How much is already spent, in the hour or day in which the forecast begins. |
| a campaign | `name`, `recipients` | `recipients` is a list of groups. |
| | `text` or `parts` | The message, or its number of parts, up to 255. |
| | `start`?, `deadline`? | It starts with the plan by default. |
| | `expires`? | If it's `true`, what's left at the deadline is never sent, so it needs a `deadline` with a time of day. The default is `false`. |
| | `priority`? | Higher goes first, and the default is 0. Among equals, the earlier start does. |
| | `sending_hours`? | In place of the plan's. |
| a group | `carrier`, `count` | The messages that are still to be sent through that carrier. |
| | `time_zone`?, `sending_hours`? | In place of the plan's zone, and the campaign's hours. |

Times look like `2027-01-08 17:00`, and are in the plan's zone unless they have an offset. A date
alone means the midnight at its start, so a deadline of `2027-01-08` leaves none of that day. For a
campaign that expires, such a deadline is refused. A carrier's hour is a clock hour, and its day is a
calendar day.

A campaign that isn't finished when the forecast ends has no finishing time, and its report says how
many messages are left.

## Campaigns that expire
A campaign usually goes on sending past its deadline. With `"expires": true` it's cut off there, on
all of its carriers, and the next in the queue takes over. A message that couldn't end by the deadline
isn't started. Those that are left have expired: they're never sent, and use none of any limit. If
there are any, the campaign is late, and its report has a line like this:

      Finishes      never, with 6,000 sent and 9,000 expired

In JSON, `finishes` is then null, and `waiting` counts the expired messages. "Time spent" stops at the
deadline. Campaigns also expire in every lifting and remedy that the program tries.

## Getting a late campaign on time
`--rescue NAME` prints the usual report, and then the remedies for that campaign. With the plan above,
`tmp/finish-times --rescue "School fees" tmp/plan.json` adds these:

    To get School fees on time, any one of these is enough:
      Go first      with priority 1
                    but then Clinic visits is late
      Shorten       to 2 parts each
      Raise limits  Safaricom's 300,000 parts an hour to 340,002
      Send fewer    group 1, on Safaricom, from 300,000 to 260,000

Each is a separate edit to the plan, and is offered if it gets the whole campaign on time. Under it
are the campaigns that it would turn from on time to late. Then come those that would have more
messages expire, over all of their carriers, even if they're late already:

                    but then Match loses 4,000 more messages

| Remedy | The edit | In JSON |
|-|-|-|
| Go first | A priority one more than the highest in the plan. | `go_first`, with `priority` |
| Start sooner | The latest start that's enough, if starting when the forecast begins is. | `start_sooner`, with `start` |
| Shorten | The most parts that are enough, if one is. They replace its `text` or `parts`. | `shorten`, with `parts` |
| Raise limits | On each carrier where it's late, every limit goes to a trillion. If that's enough, each in turn comes back to its own figure, or else the lowest that's enough: second, hour, then day, with parts before messages. | `raise_limits`, with `limits`. Each has `carrier`, `unit`, `per`, `from` and `to`. |
| Send fewer | Each group is cut to what it now sends by the deadline, unless nothing would be sent. | `send_fewer`, with `counts` for every group |

"Latest", "most" and "lowest" mean that the figure is enough, and one second later, one part more or
a limit one lower isn't. A limit is judged in its turn, with those after it still at a trillion.
Several figures between the plan's own and the first one tried may pass that test, since a change
can let another campaign get in the way. Then any of them may be given.

With `--json`, the report's last field is `rescue`, with `campaign` and `remedies`. A remedy has its
`kind`, its edit and `makes_late`. If more messages would expire, `more_expired` follows, and lists
each `campaign` with its extra `messages`. `remedies` is empty if none is needed or found. If no
campaign has exactly that name, or it has no deadline, there's no report and the exit code is 2.

## How "Held back by" is found
The program forecasts the carrier again with each of its limits lifted alone, and once without quiet
hours. Where a carrier limits both parts and messages for the same period, that pair is also lifted
together. If that helps more than any single lifting, one of the pair is named, though lifting it alone
may not help. No other combinations are tried.

[NOTES.md](NOTES.md) has the finer rules, such as how ties are settled, and what the forecast assumes
about the gateway.

## What's proved, and what's tested
The compiler proves the following of every plan that's accepted, from its decoded JSON to its
forecast. In short, the schedule keeps to every limit and to quiet hours, and the counts and finishing
times are that schedule's. "Held back by" and "Time spent" are only tested.

**The plan is used as it's written.**
- Each campaign has its own start, deadline, `expires`, priority and parts, and one that expires has
  a deadline. Times are read in the plan's zone, and texts are measured with the plan's part sizes.
- The forecast runs for at least `look_ahead_days` past every start and deadline, or to the end of
  the year 9999.
- Each carrier has one schedule, with all of its limits and no others. What's `used` is charged to
  the hour or day that the carrier's own clock shows when the forecast begins.
- Each group is in its carrier's schedule exactly once, with its count and its sending hours.
- Every carrier's and recipient's clock follows its time zone for the whole forecast.

**Each schedule keeps the rules.**
- With all campaigns added together, no second, clock hour or calendar day has more parts or
  messages than its limit. For seconds that holds wherever the second starts.
- No message is being sent at any second of its recipient's quiet hours, before its campaign starts,
  or outside the forecast.
- Every message that an expiring campaign sends has ended by its deadline. Those that expire use none
  of any limit.
- A message's parts go out with no pause between them, and within one hour or day of each such limit.
  It takes as long as the per-second limits need, and no longer.
- A carrier is never idle while these rules would let a waiting message start.
- No message starts while one that's ahead of it in the queue could. The queue goes by priority, then
  start, then the order in the plan.

**Each campaign's outcome is what those schedules do.**
- Its counts of messages submitted, sent, and sent by the deadline are exact. Sent and waiting
  messages add up to the number submitted, and so do those sent by the deadline and those left.
  Expired messages count as waiting.
- It's on time if every message of every group is sent by its deadline, and not otherwise.
- It has a finishing time if every message is sent before the forecast ends, and not otherwise.
  That's the first second, from its start on, by which they all are.
- Its entry in the JSON report gives those counts. The entry says `on_time` if none are left at the
  deadline, has a finishing time if none are waiting, and does neither otherwise.

**A remedy is checked on every call,** by forecasting the plan again with that edit made. It's proved
that a remedy is only offered if the campaign is on time in that forecast, and that it lists exactly
the campaigns that have turned from on time to late there, in the plan's order. It's also proved to
list exactly those that have more messages expire there, in that order, each with how many more.

The proofs take Stet's libraries and its time zone data as right. These are only tested:
- Decoding the JSON, with its defaults for `expires`, `priority`, `used`, `part_sizes` and
  `look_ahead_days`, reading a range of hours, and counting a text's parts. The proofs start from
  whatever those give.
- That the forecast goes no further than it's asked to, and just where the year 9999 ends.
- That a good plan is accepted, that a bad one is refused (such as one that expires on a date alone),
  and that the program comes to an end.
- What held a campaign back, and where its time went. That includes that the lifting that's named
  helps most, alone or with its pair, and that a campaign with a carrier to itself never queues there.
- That the program makes a remedy's edit just as writing it into the JSON would, and that the edited
  JSON is accepted.
- That no remedy is missed, that its figures follow the rules above, and how remedies are printed.
- The periods that `--schedule` lists, the text report, the times in the JSON report, and printing
  each outcome under the right campaign.

A model that sends one message at a time is compared with the program on generated plans, from their
JSON to both reports. Those plans are small, last for days and give `parts`, so texts, local times
and large or long plans are tested by examples. "Held back by" is checked on the same plans, by
lifting each thing and each pair in their JSON and forecasting them again. So are the remedies, by
writing each into the JSON, and then the figure that should just fall short.

It isn't proved that the program never crashes. It checks for overflow, bad indexes and its own
assumptions as it runs, and stops without a report if a check fails.

`stet prove --thorough` checks the proofs, and `stet test --thorough --scripts` runs all of the tests.

## How long it takes
Time and memory grow with the number of campaigns and of sending periods, and not of messages. These
figures are from a machine with four cores, and its slower runs took up to twice as long.

A plan like the one above takes a few milliseconds. On a carrier with all six limits, 50,000 campaigns
with the same hours and zone take about a second and 100 MB, whether or not they expire. With messages
of all 255 sizes, they take up to 5 seconds. A rescue forecasts each carrier many more times. With
three such carriers, it takes 0.2 seconds among 1,000 campaigns, and about 10 among 50,000.

Three shapes of plan are slow, and more limits make them slower:
- **Many different campaigns all wait at once.** Each period takes time for every mix of parts, zone
  and hours that's waiting. With six limits and nearly every campaign different, 2,000 take a second,
  and 20,000 take over two minutes. 50,000 with the same hours in 450 zones take about 50 seconds. A
  rescue among 1,000 different campaigns that wait for weeks takes 12.
- **A message is stuck, and some deadline is far off.** A message that's larger than an hourly limit
  waits until the forecast ends, which is after the last deadline. With a deadline in the year 9999,
  that takes 10 seconds with two limits, and 50 with six.
- **A campaign sends for centuries.** One that's still sending 12 times a day in the year 9999 takes
  nearly two minutes and 9 GB, with two limits.

## Finding your way in the code
| In src/ | Its job |
|-|-|
| plan.stet, lineup.stet | They read the plan, and sort its groups into a queue for each carrier. |
| queue.stet, schedule.stet | The queue chooses who sends next, and the schedule keeps each choice to the rules. |
| time_spent.stet, waits.stet | They watch the queue, and keep the accounts for "Time spent". |
| held_back.stet | It decides "Held back by". |
| forecast.stet | It gathers each campaign's outcome from all of its carriers. |
| rescue.stet, trial.stet, edits.stet | They find the remedies. |
| text_report.stet, json_report.stet | They write the reports. |
| written_plan.tests, drawn_plan.tests | They make plans for the tests, by hand and at random. |
