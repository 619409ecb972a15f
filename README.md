# finish-times

Predicts when bulk text campaigns will finish, under each carrier's limits for a second, an hour and
a day, and the recipients' quiet hours. For each campaign it reports the finishing time, the
messages left at the deadline, and the limit that held it back.

    stet build -o tmp/finish-times
    tmp/finish-times examples/reminders.json

That prints two campaigns. The second is:

    School fees: late
      Messages      350,000 of 3 parts each
      Finishes      Sat 2027-01-09 08:10:00 EAT
      Deadline      Sat 2027-01-09 08:00:00 EAT, with 310,000 sent and 40,000 left
      Held back by  quiet hours, for recipients on Safaricom
      Time spent    12:00:00 waiting for quiet hours to end
                     1:45:00 waiting on the limit of 300,000 parts an hour
                     1:15:00 sending at 200 parts a second
                     0:10:00 queuing behind others at 200 parts a second

`--schedule` also lists each period of sending, and `--json` prints the report as JSON. With no
file, the plan is read from standard input. The exit code is 0 for a forecast, even a late one, 1
for a mistake in the plan, 2 for a wrong option or an unreadable file, and 3 if output was lost.

## The plan
A plan is a JSON file, like [examples/reminders.json](examples/reminders.json). Fields with a `?`
may be left out, and unknown ones are refused. Times look like `2027-01-08 17:00`, and are in the
plan's zone unless they have an offset. Counts and limits go up to a trillion.

| In | Field | Meaning |
|-|-|-|
| the plan | `time_zone` | Such as `Africa/Nairobi`. The report uses it too. |
| | `start` | When the forecast begins. |
| | `sending_hours` | Such as `["07:00-12:00", "14:00-19:00"]`, or `["00:00-24:00"]` for all day. Other hours are quiet. |
| | `part_sizes`? | Characters in a lone part, and in each of several. The default is `{"gsm": {"single": 160, "multi": 153}, "unicode": {"single": 70, "multi": 67}}`. |
| | `look_ahead_days`? | How far to go past the last start or deadline. The default is 366. |
| | `carriers`, `campaigns` | Lists of the following. |
| a carrier | `name`, `limits` | It needs a limit per second. Hourly and daily ones are optional. |
| | `time_zone`? | For its hours and days, if it isn't the plan's. |
| a limit | `max`, `unit`, `per` | `unit` is `parts` or `messages`, and `per` is `second`, `hour` or `day`. |
| | `used`? | How much is already spent, in the hour or day in which the forecast begins. |
| a campaign | `name`, `recipients` | `recipients` is a list of groups. |
| | `text` or `parts` | The message, or its number of parts, up to 255. |
| | `start`?, `deadline`? | It starts with the plan by default. |
| | `priority`? | Higher goes first, and the default is 0. Among equals, the earlier start does. |
| | `sending_hours`? | In place of the plan's. |
| a group | `carrier`, `count` | The messages that are still to be sent through that carrier. |
| | `time_zone`?, `sending_hours`? | In place of the plan's zone, and the campaign's hours. |

[NOTES.md](NOTES.md) has the finer rules, and what the forecast assumes about the gateway.

## What's proved, and what's tested
These are proved of each carrier's schedule, whoever is chosen to go next:
- With all campaigns added together, no second, clock hour or calendar day has more parts or
  messages than its limit. For seconds that holds wherever the second starts.
- No message is being sent at any second of its recipient's quiet hours.
- Each message has one unbroken turn that's long enough for all its parts, inside the sending hours
  and inside one period of each hourly or daily limit.
- Sent and waiting messages add up to the number submitted. So do those sent by the deadline and
  those left, and a group with none left has no message that ends after its deadline.

These are only tested:
- That the forecast is as early as the rules allow, that the queue's order is kept, and what each
  wait is put down to. A model that sends one message at a time checks them on generated plans.
- Reading the plan and the time zones, counting a text's parts, giving each group its carrier and
  deadline, gathering groups into campaigns, and printing.

Overflow and indexes are checked at run time.

Time and memory grow with the number of sending periods, and not of messages. 200,000 campaigns
took 2 seconds and 500 MB. One that was still sending 12 times a day in the year 9999 took 23
seconds and 7 GB.
