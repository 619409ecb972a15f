# Reviews

## 2027-01-08, at fb80063
One small bug, in "Time spent". No count, status, finishing time, schedule or remedy was found wrong.

### Bug: after a campaign expires, another's wait for quiet hours is called queuing

    {"time_zone": "Africa/Nairobi", "start": "2027-01-08 18:58", "sending_hours": ["07:00-19:00"],
     "carriers": [{"name": "S", "limits": [{"max": 1, "unit": "parts", "per": "second"}]}],
     "campaigns": [
      {"name": "Match", "parts": 1, "deadline": "2027-01-08 18:58:10", "expires": true,
       "recipients": [{"carrier": "S", "count": 100}]},
      {"name": "Clinic", "parts": 1, "recipients": [{"carrier": "S", "count": 110}]},
      {"name": "Fees", "parts": 6, "start": "2027-01-08 18:58:05",
       "recipients": [{"carrier": "S", "count": 1}]}]}

Fees's message takes 6 seconds, so from 18:59:55 it can't end before quiet hours. NOTES.md puts that
wait down to those hours.

| Fees's "Time spent" | Right | Printed |
|-|-|-|
| waiting for quiet hours to end | 12:00:05 | 12:00:00 |
| queuing behind others | 0:01:50 | 0:01:55 |

With Match's count at 10, nothing expires, the schedule is the same, and the program prints the right
figures. Three of the random plans below showed this too, each by less than one message takes.

### For the owner to decide
The program follows its written rules in each of these.
1. **Should a remedy warn when it makes more of another campaign's messages expire?** At 10 parts a
   second from 17:00, Match has 15,000 one-part messages and expires at 17:10. Fees has 6,000 behind
   it, also due at 17:10. `--rescue Fees` offers "Go first" with no warning, since Match is already
   late. But Match then goes from 6,000 sent to none, and they're never sent.
2. **Should a date alone be allowed as an expiring deadline?** It means the midnight at the day's
   start, which only NOTES.md says. So "Match tonight", with `"deadline": "2027-01-08"` in a plan that
   starts at 17:00 that day, expires whole, and the others are forecast as if it weren't there.
3. **Should "Held back by" go to the carrier where most messages expire?** It goes by the single
   group with the most left. With five groups of 100 on S and one of 161 on T, each carrier at 1 a
   second, and a minute to the deadline, 440 expire on S and 101 on T. It names T.
4. **The open question in NOTES.md.** At 1 part a second, a six-part message that expires after 5
   seconds shows "0 sent" beside "0:00:05 sending", while another campaign has the carrier.

### What was tried
- 24,720 random plans, against a separate model that sends one message at a time. They mixed expiry,
  priorities, all six limits, `used`, empty groups, several zones and changes of the clocks. Counts,
  finishing times, schedules, "Time spent" and "Held back by" were compared.
- `--rescue` for each late campaign in those plans. Each remedy was written into the JSON, and so was
  the figure that should just fall short. None was wrong or missed.
- Every zone's offset, daily from 2024 to 2031, against tz release 2025b. They differ only in Morocco,
  Cuba and parts of Canada, from late 2026. The program has the newer 2026f, which I took as right.
- Odd times and hours, texts at the edges of a part, control characters in names, repeated fields, a
  file that's cut short, doubled or reached by a link, the report piped back in, a full disk, and the
  largest numbers in the year 9999.
- 50,000 expiring campaigns on one carrier with six limits, in four shapes: about a second with one to
  four parts, and 4 to 8 with all 255 sizes or with a rescue. README.md's two slow shapes took 38
  seconds (20,000 mixed campaigns, two limits), and 92 seconds with 9 GB, which is within its warning.

## 2027-01-08, second review, at 2d873c8
One bug, of speed. No wrong answer was found. The bug and the questions above are still open.

### Bug: campaigns that have already expired make a forecast take two minutes
This Python prints the plan. Big has the carrier for a week. Behind it, a small campaign starts every
10 seconds and expires a minute later, so only six of them are ever waiting at once.

    import json
    from datetime import datetime, timedelta
    at = lambda s: str(datetime(2027, 1, 8, 17) + timedelta(seconds=s))
    to = lambda n: [{"carrier": "S", "count": n}]
    big = {"name": "Big", "parts": 1, "priority": 1, "recipients": to(60_000_000)}
    small = [{"name": f"c{i}", "parts": i % 4 + 1, "recipients": to(100),
              "sending_hours": [f"07:{i // 4 % 60:02}-19:{i // 240 % 60:02}"],
              "start": at(10 * i), "deadline": at(10 * i + 60), "expires": True}
             for i in range(50_000)]
    limits = [{"max": 100, "unit": "parts", "per": "second"},
              {"max": 500_000, "unit": "parts", "per": "hour"}]
    print(json.dumps({"time_zone": "Africa/Nairobi", "start": at(0), "sending_hours": ["00:00-24:00"],
                      "carriers": [{"name": "S", "limits": limits}], "campaigns": [big] + small}))

It should take a few seconds. README.md warns of many different campaigns only when they're "all
waiting at once", and says that a period takes time for each mix "that's waiting". The program took
**122 seconds**, on each of two runs. With 5,000 small campaigns it took 3, and with `07:00-19:00` for
all 50,000 it took 0.5.

It also shows with the same hours, for which TICKET.md and NOTES.md promise a few seconds. With no
`sending_hours` of their own, and each four campaigns' recipients in the next of 453 zones, it took 17
seconds, or 24 with six limits. With Big's priority at -1, so that they're all sent, those took 0.6
and 1. With only Africa's 54 zones they took 3 and 4.

### For the owner to decide
1. **What should "Held back by" name when two limits are equally tight?** Lifting either alone doesn't
   help, so by the written rule the night is blamed. 100,000 one-part messages, sent from 14:00 to 18:00
   at 1,000 parts a day and 1,000 messages a day, are held back by "quiet hours", though they'd take
   100 days without any. That's the answer that an earlier ticket called wrong, with one more limit.
   10 parts and 10 messages a second do the same to 100,000 from 17:00 that are due at 18:00, an hour
   before quiet hours begin. `--rescue` does name both daily limits.
2. **Does "50,000 campaigns with the same sending hours" cover different zones?** NOTES.md promises a
   few seconds, but README.md warns of many zones. With one to four parts, six limits, a long queue
   and no expiry, they took 1 second in one zone, 8 in 54 and 38 in 453. A rescue in 54 took 68.
3. **Should one far-off deadline lengthen everyone's forecast?** With `"deadline": "9999-12-31"` on one
   campaign, another's six-part message that's stuck behind 5 parts an hour takes 16 seconds to
   forecast, or 49 with six limits. That plan sends one message, and README.md says that time grows
   with the number of sending periods.

### What was tried
- 6,000 random plans at up to millions of parts a second, with hours to the minute, around half-hour,
  two-hour and midnight changes of the clocks, and Samoa's skipped day. In each:
  - The text report's counts, times and schedule agreed with the JSON's. The schedule added up to
    what was sent, and "Time spent" to the time that passed.
  - Adding 20 campaigns that expire as they start changed no other answer.
  - For one late campaign, each remedy worked when written into the plan, and named the right
    campaigns as made late. That was 7,052 remedies.
- The 3,002 of those without `expires`, against the program from before that field (6af7562). Both
  reports were the same to the byte. Two plans of 50,000 campaigns were no slower, within the noise.
- Parts of a text, against a separate count: every character up to U+100FF, and 20,000 mixed texts
  with various `part_sizes`.
- Other ways to write numbers, times and zones, nulls, wrong types, other encodings and deep nesting.
  Odd options and file names, a pipe as the file, and closed input and output.
- 2,000 carriers (2 seconds), 12 ranges of hours with all 255 sizes (4), and a rescue of one campaign
  with 200,000 groups (28).
