# Notes

## Open questions
SPEC.md is silent on these. Each has the answer that the program uses today.

- **How do campaigns share a carrier?** They queue: higher priority first, then the earlier start,
  then the order in the plan. A gateway that takes turns among campaigns would finish small ones
  sooner than this forecast says, and the ones at the front later.
- **Is a carrier's hour a clock hour, or any 60 minutes?** A clock hour, as its day is a calendar
  day. So two allowances can be spent close together, on either side of the hour.
- **Does a campaign stop at its deadline?** No. It keeps its place and its share of the limits, so
  that a late campaign still has a finishing time.
- **Which limit "held a campaign back", when several did?** The one that cost the most time, from
  start to finish, for the recipients who are reached last. Quiet hours count as a limit.

## Rules that must always hold
1. No carrier's limit for a second, an hour or a day is exceeded, with all campaigns added together.
2. Nobody is sent a message in their quiet hours, by their own clock.
3. A message's parts never straddle a pause.
4. Sent and waiting messages always add up to the number submitted.
5. A carrier is never left idle while a waiting message could go, and nobody jumps the queue.
6. A campaign is called on time only if every message is sent by its deadline.
