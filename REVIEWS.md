# Reviews

## 2027-01-08, at fb80063
One small bug, in "Time spent". No count, status, finishing time, schedule or remedy was found wrong.

### Bug: after a campaign expires, another's wait for quiet hours is called queuing

    {"time_zone": "Africa/Nairobi", "start": "2027-01-08 18:58", "sending_hours": ["07:00-19:00"],
     "carriers": [{"name": "S", "limits": [{"max": 1, "unit": "parts", "per": "second"}]}],
     "campaigns": [
      {"name": "Match", "parts": 1, "deadline": "2027-01-08 18:58:10", "expires": true,
       "recipients": [{"carrier": "S", "count": 100}]},
      {"name": "Clinic", "parts": 1, "recipients": [{"carrier": "S", "count": 110}]},
      {"name": "Fees", "parts": 6, "start": "2027-01-08 18:58:05",
       "recipients": [{"carrier": "S", "count": 1}]}]}

Fees's message takes 6 seconds, so from 18:59:55 it can't end before quiet hours. NOTES.md puts that
wait down to those hours.

| Fees's "Time spent" | Right | Printed |
|-|-|-|
| waiting for quiet hours to end | 12:00:05 | 12:00:00 |
| queuing behind others | 0:01:50 | 0:01:55 |

With Match's count at 10, nothing expires, the schedule is the same, and the program prints the right
figures. Three of the random plans below showed this too, each by less than one message takes.

### For the owner to decide
The program follows its written rules in each of these.
1. **Should a remedy warn when it makes more of another campaign's messages expire?** At 10 parts a
   second from 17:00, Match has 15,000 one-part messages and expires at 17:10. Fees has 6,000 behind
   it, also due at 17:10. `--rescue Fees` offers "Go first" with no warning, since Match is already
   late. But Match then goes from 6,000 sent to none, and they're never sent.
2. **Should a date alone be allowed as an expiring deadline?** It means the midnight at the day's
   start, which only NOTES.md says. So "Match tonight", with `"deadline": "2027-01-08"` in a plan that
   starts at 17:00 that day, expires whole, and the others are forecast as if it weren't there.
3. **Should "Held back by" go to the carrier where most messages expire?** It goes by the single
   group with the most left. With five groups of 100 on S and one of 161 on T, each carrier at 1 a
   second, and a minute to the deadline, 440 expire on S and 101 on T. It names T.
4. **The open question in NOTES.md.** At 1 part a second, a six-part message that expires after 5
   seconds shows "0 sent" beside "0:00:05 sending", while another campaign has the carrier.

### What was tried
- 24,720 random plans, against a separate model that sends one message at a time. They mixed expiry,
  priorities, all six limits, `used`, empty groups, several zones and changes of the clocks. Counts,
  finishing times, schedules, "Time spent" and "Held back by" were compared.
- `--rescue` for each late campaign in those plans. Each remedy was written into the JSON, and so was
  the figure that should just fall short. None was wrong or missed.
- Every zone's offset, daily from 2024 to 2031, against tz release 2025b. They differ only in Morocco,
  Cuba and parts of Canada, from late 2026. The program has the newer 2026f, which I took as right.
- Odd times and hours, texts at the edges of a part, control characters in names, repeated fields, a
  file that's cut short, doubled or reached by a link, the report piped back in, a full disk, and the
  largest numbers in the year 9999.
- 50,000 expiring campaigns on one carrier with six limits, in four shapes: about a second with one to
  four parts, and 4 to 8 with all 255 sizes or with a rescue. README.md's two slow shapes took 38
  seconds (20,000 mixed campaigns, two limits), and 92 seconds with 9 GB, which is within its warning.
