// The terms and lemmas that predict's proof needs along the way. Nothing here is run.
part of forecast

// Whether this is the outcome that the batch would have as a campaign of its own.
spec fn Outcome.describes(self, schedule: Schedule, batch: Int, deadline: Int) -> Bool {
  counts(@tally, schedule, batch, deadline)
    and is_last_second(@last_sent, schedule, schedule.runs, batch)
}

spec fn describe_entries(outcomes: [Outcome], lineup: Lineup, schedule: Schedule) -> Bool {
  outcomes.size == lineup.entries.size
    and outcomes.size == schedule.batches.size
    and every batch, outcome in outcomes {
      outcome.describes(schedule, batch, lineup.entries[batch].deadline)
    }
}

spec fn counts(counted: Tally, schedule: Schedule, batch: Int, deadline: Int) -> Bool {
  0 <= batch < schedule.batches.size
    and counted.submitted == schedule.batches[batch].messages
    and counted.in_time + counted.late == sent(schedule.runs, batch)
    and counted.in_time == ended(schedule.runs, batch, tick_of(schedule.carrier, deadline))
    and (counted.late + counted.waiting == 0) == schedule.is_done_by(batch, deadline)
}

// Whether this is the first second by which the batch is ready and its runs have all ended.
spec fn is_last_second(second: Int, schedule: Schedule, runs: [Run], batch: Int) -> Bool {
  0 <= batch < schedule.batches.size
    and second >= schedule.batches[batch].ready
    and (every run in runs {
      if run.batch == batch { end_of(run) <= tick_of(schedule.carrier, second) }
    })
    and (second == schedule.batches[batch].ready or any run in runs {
      run.batch == batch and end_of(run) > tick_of(schedule.carrier, second - 1)
    })
}

spec fn describe_each(outcomes: [Outcome], shares: [Share], deadline: Int) -> Bool {
  outcomes.size == shares.size and every index, share in shares {
    outcomes[index].describes(share.schedule, share.batch, deadline)
  }
}

spec fn Outcome.combines(self, batches: [Outcome], start: Int) -> Bool {
  @tally.submitted == batches.sum(batch => batch.tally.submitted)
    and @tally.in_time == batches.sum(batch => batch.tally.in_time)
    and @tally.waiting == batches.sum(batch => batch.tally.waiting)
    and (@tally.waiting == 0) == (every batch in batches { batch.tally.waiting == 0 })
    and (@tally.late == 0) == (every batch in batches { batch.tally.late == 0 })
    and (every batch in batches { batch.last_sent <= @last_sent })
    and if batches.is_empty() {
      @last_sent == start
    } else {
      any batch in batches { batch.last_sent == @last_sent }
    }
}

proof fn combining_is_right(
  plan: Plan,
  campaign: Campaign,
  shares: [Share],
  batches: [Outcome],
  outcome: Outcome,
) {
  spec start = max(campaign.start, plan.start)
  spec deadline = campaign.deadline else plan.horizon

  require describe_each(batches, shares, deadline), outcome.combines(batches, start)
  require every share in shares { share.is_ready_at(start) }
  require shares.sum(share => share.submitted())
    == campaign.groups.sum(group => group.batch.messages)

  claim outcome.is_right(plan, campaign, shares)

  counts_add_up(batches, shares, deadline)
}

proof fn counts_add_up(batches: [Outcome], shares: [Share], deadline: Int) {
  require describe_each(batches, shares, deadline)
  claim batches.sum(batch => batch.tally.submitted) == shares.sum(share => share.submitted())
  claim batches.sum(batch => batch.tally.in_time) == shares.sum(share => share.sent_by(deadline))
  claim batches.sum(batch => batch.tally.submitted) - batches.sum(batch => batch.tally.waiting)
    == shares.sum(share => share.sent())

  if shares.size > 0 {
    counts_add_up(batches[..shares.size - 1], shares[..shares.size - 1], deadline)
  }
}
