# Notes

## Open questions
None.

## Rules that must always hold
1. No carrier's limit for a second, an hour or a day is exceeded, with all campaigns added together.
2. Nobody is sent a message in their quiet hours, by their own clock.
3. A message's parts never straddle a pause.
4. Sent and waiting messages always add up to the number submitted. Expired ones count as waiting.
5. A carrier is never left idle while a waiting message could go, and nobody jumps the queue.
6. A campaign is called on time only if every message is sent by its deadline.
7. Nothing is sent before its campaign starts, after it expires, or after the forecast ends.
8. A campaign that has a carrier to itself is never said to queue there.
9. Editing the plan to lift what "Held back by" names, alone or with its pair, helps the campaign on
   that carrier at least as much as any single lifting that helps.
10. Writing any one remedy into the plan gives a plan that's accepted, and in which the campaign is
    on time.
11. A remedy names exactly the campaigns that it would turn from on time to late. It also names exactly
    those that would have more messages expire, and how many more.

## Other rules
These are the ones that neither SPEC.md nor README.md gives.

### Sending
- **The queue.** A campaign's place goes by its own start, even one from before the forecast begins,
  and it keeps that place past its deadline. Its groups on one carrier queue in the order that they're
  listed. One that can't send doesn't hold up the others, and one that's further ahead takes over as
  soon as the message under way has ended.
- **Pace.** A carrier sends one message at a time, evenly paced. A message may run on into the next
  second, so 10 parts a second carries 3⅓ three-part messages a second. It counts as sent when its turn
  ends, and is in time if that's exactly at the deadline.
- **Pauses.** A message doesn't start unless it can end before quiet hours, before the forecast ends,
  and within the current hour or day of each such limit. A shorter one from further back may go
  instead. So a message that's larger than an hourly or daily limit is never sent.
- **Allowances.** Two can be spent close together, on either side of the hour or of midnight. When
  clocks go back, the hour that's shown twice has only one.
- **Sending hours.** They include their opening time, and not their closing time. `21:00-06:00` runs
  through midnight. They're the same on every day of the week.
- **Expiry.** If an expiring campaign's turn comes with no time left for a whole message, the next in
  the queue takes over at once, and that last moment still counts as the first one's sending. If its
  deadline is no later than its start or the forecast's, all of its messages expire, and it has neither
  "Time spent" nor "Held back by".

### "Time spent"
- **Whose it is.** It's that of the group with the most left when the forecast ends, or else the one
  that finishes last. The longest entry is first, and equals come in either order. A campaign with no
  messages has none, and no "Held back by".
- **What a wait is put down to.** Each moment goes to a used-up daily limit first, then an hourly one,
  then quiet hours, then the queue. A limit is used up for a campaign once the messages that have ended
  leave too little for one of its own. If a message is passed over because it couldn't end before quiet
  hours, or before a limit's hour or day turns, its wait until then goes to those hours or that limit.
  Time that would go to the queue counts as sending while one of the campaign's own messages is under
  way on that carrier.

### "Held back by"
- **What's tried.** It keeps to the carrier that "Time spent" is about, even if the campaign has more
  left at its deadline on another. A lifting applies to every campaign on that carrier. An hourly or
  daily limit is then gone, a limit per second is a trillion, and without quiet hours every recipient
  may be sent to all day.
- **Which wins.** A lifting is judged by all of the campaign's messages on that carrier: the fewest left
  at its deadline, then the fewest left when the forecast ends, then, if none are, the earliest
  finishing time in whole seconds. A tie goes to the first of these: the real forecast, a daily limit,
  an hourly one, quiet hours, a limit per second, and the pairs for a day, an hour and a second. Parts
  come before messages.
- **What's named.** If the real forecast wins, it's the first entry of "Time spent". Of a pair, it's the
  limit that does better when lifted alone. If they tie, it's the one that comes first under "Time
  spent", where queuing at a limit counts too, or else parts. A limit per second is shown as "the queue
  for" it if "Time spent" shows longer queuing at it than sending. In JSON, `held_back_by` has the
  `seconds` that `time_spent` gives for the same cause and limit, or 0.

### Remedies
- "Go first" isn't offered if the plan already has the highest priority that can be written,
  9223372036854775807. A priority is shown without commas.
- "Start sooner" is only for a campaign that starts after the forecast begins.
- A mistake in the plan is reported before a wrong name for `--rescue`.

### Texts, times and sizes
- A text with any character outside the GSM alphabet, such as ’ or ũ, is counted as Unicode.
  `^{}\[~]|€`, form feed and characters such as emoji count twice, and aren't split between parts.
- Times run from the start of 1970 in UTC, until 9999 ends in the plan's zone or in UTC. One that the
  clocks skip or repeat needs an offset. Zones come from a copy of the tz database that's built into
  the program.
- Finishing times and time spent are rounded up to a second. The schedule's periods are rounded
  outward, so two may seem to share a second.
- The JSON report gives a time in UTC if the zone's offset then wasn't a whole number of minutes.
- A plan has no size limit. 50,000 campaigns with the same sending hours take only a few seconds,
  even if they expire at different times, unless many zones are all waiting at once. Campaigns that
  have expired don't slow the rest of the forecast, whatever their hours and zones.
