# Notes

## Open questions
None.

## Rules that must always hold
1. No carrier's limit for a second, an hour or a day is exceeded, with all campaigns added together.
2. Nobody is sent a message in their quiet hours, by their own clock.
3. A message's parts never straddle a pause.
4. Sent and waiting messages always add up to the number submitted. Expired ones count as waiting.
5. A carrier is never left idle while a waiting message could go, and nobody jumps the queue.
6. A campaign is called on time only if every message is sent by its deadline.
7. Nothing is sent before its campaign starts, or after the forecast ends.
8. A campaign that has a carrier to itself is never said to queue there.
9. Editing the plan to lift what "Held back by" names, alone or with its pair, helps the campaign on
   that carrier at least as much as any single lifting that helps.
10. Writing any one remedy into the plan gives a plan that's accepted, and in which the campaign is
    on time.
11. A remedy names exactly the campaigns that it would turn from on time to late. It also names exactly
    those that would have more messages expire, and how many more.
12. `--rescue` only adds to the report, and costs nothing unless it's asked for.
13. Nothing of an expiring campaign goes out after its deadline.
14. `expires` changes no answer, and costs no time, in a plan where no campaign has it.

## Other rules
- Campaigns queue for a carrier by priority, then start, then their order in the plan.
- A carrier's hour is a clock hour, as its day is a calendar day. So two allowances can be spent
  close together, on either side of the hour.
- A campaign goes on sending past its deadline, and keeps its place in the queue, unless it expires.
- An expiring campaign's message doesn't start unless it can end by the deadline. The next in the
  queue takes over at once, which may be just before that. Expired messages use none of any limit.
- A plan has no size limit. 50,000 campaigns with the same sending hours take only a few seconds,
  even if they expire at different times, unless many zones are all waiting at once. Campaigns that
  have expired don't slow the rest of the forecast, whatever their hours and zones.
- A carrier sends one message at a time, evenly paced. A message may run on into the next second, so
  10 parts a second carries 3⅓ three-part messages a second.
- A message doesn't start unless it can end before quiet hours, before the forecast ends, and within
  the current hour or day of each such limit. A shorter one from further back may go instead.
- A campaign that can't send doesn't hold up the others. One with a higher priority takes over as
  soon as the message under way has ended.
- A campaign's groups on one carrier queue in the order that they're listed.
- A campaign may start before the forecast does, which only gives it its place in the queue.
- A message counts as sent when its turn ends. One that ends exactly at the deadline is in time.
- Sending hours include their opening time, and not their closing time. `21:00-06:00` runs through
  midnight. They're the same on every day of the week.
- When clocks go back, the hour that's shown twice has one hourly allowance. A time in the plan that
  the clocks skip or repeat needs an offset.
- Time zones come from a copy of the tz database that's built into the program.
- A text with any character outside the GSM alphabet, such as ’ or ũ, is counted as Unicode.
  `^{}\[~]|€`, form feed and characters such as emoji count twice, and aren't split between parts.
- A campaign that isn't finished when the forecast ends, such as one whose messages are larger than
  an hourly limit, has no finishing time. The report says how many of its messages are left.
- Each moment of a wait is put down to a used-up daily limit first, then an hourly one, then quiet
  hours, then the queue. A limit is used up for a campaign once the messages that have ended leave
  too little for one of its own.
- Time that would be put down to the queue counts as sending while one of the campaign's own messages
  is under way on that carrier.
- If a message is passed over because it couldn't end before quiet hours, or before a limit's hour
  or day turns, its wait until then is put down to those hours or that limit.
- "Time spent" is that of the group with the most left when the forecast ends, or else the one that
  finishes last, with the longest first, and equals in either order. "Held back by" is about that
  group's carrier. A campaign with no messages has neither.
- An expiring campaign's "Time spent" stops at its deadline. If that's no later than its start or the
  forecast's, all of its messages expire, and it has neither "Time spent" nor "Held back by".
- If an expiring campaign's turn comes with no time left for a whole message, that last moment counts
  as sending, even if the next campaign has taken over.
- Campaigns also expire in every lifting and remedy that's tried.
- "Held back by" keeps to that one carrier, even if the campaign has more left at its deadline on
  another. The remedies cover all of its carriers.
- To find what held a campaign back, each of that carrier's limits, and quiet hours, is lifted alone,
  for every campaign on it. An hourly or daily limit is then gone, a limit per second is a trillion,
  and without quiet hours every recipient may be sent to all day.
- A lifting is judged by all of the campaign's messages on that carrier: the fewest left at its
  deadline, then the fewest left when the forecast ends, then the earliest finishing time in whole
  seconds. If some are still left, there's no finishing time to compare.
- A tie goes to a daily limit, then an hourly one, then quiet hours, then a limit per second, and to
  parts before messages. If no lifting beats the real forecast, the first entry of "Time spent" is
  named.
- A pair of limits only wins if it beats the real forecast and every single lifting. A tie between
  pairs goes to the day, then the hour, then the second.
- Of the winning pair, the limit that does better when lifted alone is named. If they tie, it's the
  one that comes first under "Time spent", where queuing at a limit counts too, or else parts.
- A limit per second that wins is shown as "the queue for" it if "Time spent" shows longer queuing at
  it than sending. In JSON, `held_back_by` has the `seconds` that `time_spent` gives for the same
  cause and limit, or 0.
- Finishing times and time spent are rounded up to a second. The schedule's periods are rounded
  outward, so two may seem to share a second.
- Times run from the start of 1970 in UTC, until 9999 ends in the plan's zone or in UTC.
- The JSON report gives a time in UTC if the zone's offset then wasn't a whole number of minutes.
- "Go first" isn't offered if the plan already has the highest priority that can be written,
  9223372036854775807. A priority is shown without commas.
- "Start sooner" is only for a campaign that starts after the forecast begins.
- A mistake in the plan is reported before a wrong name for `--rescue`.
