// Writes a forecast for a program to read. Times have the plan's zone's offset.
import json { Json }
import zone
import ./carrier { Count, Limit, Per, Unit }
import ./delays { Cause, seconds_on }
import ./edits { Edit }
import ./forecast { Forecast, Outcome, Sending, Status }
import ./plan { Campaign, Plan }
import ./rescue { Remedy, Rescue }
import ./wall_clock { minute }

data Report {
  forecast_until: Text,
  campaigns: List<CampaignReport>,
  schedule: List<SendingReport>?,
  rescue: RescueReport?,
}

data CampaignReport {
  name: Text,
  status: Text,
  parts_each: Int,
  submitted: Int,
  sent: Int,
  waiting: Int,
  finishes: Text?,
  deadline: DeadlineReport?,
  held_back_by: DelayReport?,
  time_spent: List<DelayReport>,
}

data DeadlineReport { at: Text, sent: Int, left: Int }
data DelayReport { cause: Text, carrier: Text, limit: Limit?, seconds: Int }

data SendingReport {
  from: Text,
  to: Text,
  carrier: Text,
  campaign: Text,
  messages: Int,
  rate: Limit,
}

data RescueReport { campaign: Text, remedies: List<RemedyReport> }

// Each kind has one of the fields from `priority` to `counts`. A field that's none is left out.
data RemedyReport {
  kind: Text,
  priority: Int? = none,
  start: Text? = none,
  parts: Int? = none,
  limits: List<RaiseReport>? = none,
  counts: List<Count>? = none,
  makes_late: List<Text> = [],
  more_expired: List<LossReport>? = none,
}

data LossReport { campaign: Text, messages: Int }
data RaiseReport { carrier: Text, unit: Unit, per: Per, from: Int, to: Int }

Report is Json
CampaignReport is Json { writes_null = true }
DelayReport is Json { writes_null = true }

pub fn write(plan: Plan, forecast: Forecast, with_schedule: Bool, rescue: Rescue? = none) -> Text {
  report = Report {
    forecast_until: show_time(plan, plan.horizon),
    campaigns: List.filled_by(
      plan.campaigns.size,
      index => describe(plan, plan.campaigns[index], forecast.outcomes[index]),
    ),
    schedule: if with_schedule {
      forecast.schedule.map(sending => describe_sending(plan, sending))
    } else {
      none
    },
    rescue: rescue.map(found => RescueReport {
      campaign: plan.campaigns[found.campaign].name,
      remedies: found.remedies.map(remedy => describe_remedy(plan, remedy)),
    }),
  }

  json.pretty(json.encode(report)) + "\n"
}

fn describe(plan: Plan, campaign: Campaign, outcome: Outcome) -> CampaignReport {
  // The counts are the outcome's, and they add up both at the end and at the deadline.
  claim result.submitted == outcome.tally.submitted and result.waiting == outcome.tally.waiting
  claim result.sent + result.waiting == result.submitted
  claim (result.deadline is none) == (campaign.deadline is none)
  claim if result.deadline is some(due) {
    due.sent == outcome.tally.in_time and due.sent + due.left == result.submitted
  }

  // A report never gives good news while it shows messages left.
  claim (result.finishes is not none) == (result.waiting == 0)
  claim (result.status == "on_time") == (result.deadline is some(due) and due.left == 0)

  tally = outcome.tally
  var held_back_by: DelayReport? = none, time_spent = List<DelayReport>()
  if outcome.holdup is some(holdup) {
    carrier = plan.carriers[holdup.carrier].name
    named = holdup.held_back_by
    held_back_by = describe_delay(named, carrier, seconds_on(holdup.delays, named))
    for (cause, seconds) in holdup.delays {
      time_spent.push(describe_delay(cause, carrier, seconds))
    }
  }

  CampaignReport {
    name: campaign.name,
    status: outcome.status(campaign).name,
    parts_each: campaign.parts,
    submitted: tally.submitted,
    sent: tally.sent(),
    waiting: tally.waiting,
    finishes: outcome.finish().map(second => show_time(plan, second)),
    deadline: campaign.deadline.map(second => DeadlineReport {
      at: show_time(plan, second),
      sent: tally.in_time,
      left: tally.left_at_deadline(),
    }),
    held_back_by,
    time_spent,
  }
}

fn describe_delay(cause: Cause, carrier: Str, seconds: Int) -> DelayReport {
  match cause {
    :quiet_hours => DelayReport { cause: "quiet_hours", carrier, limit: none, seconds }
    :limit(limit) => DelayReport { cause: "limit", carrier, limit, seconds }
    :queue(limit) => DelayReport { cause: "queue", carrier, limit, seconds }
  }
}

fn describe_sending(plan: Plan, sending: Sending) -> SendingReport {
  SendingReport {
    from: show_time(plan, sending.from),
    to: show_time(plan, sending.to),
    carrier: plan.carriers[sending.carrier].name,
    campaign: plan.campaigns[sending.campaign].name,
    messages: sending.messages,
    rate: sending.limit,
  }
}

fn describe_remedy(plan: Plan, remedy: Remedy) -> RemedyReport {
  losses = remedy.more_expired.map(loss => LossReport {
    campaign: plan.campaigns[loss.campaign].name,
    messages: loss.messages,
  })

  RemedyReport {
    ..describe_edit(plan, remedy.change),
    makes_late: remedy.makes_late.map(other => plan.campaigns[other].name),
    more_expired: if losses.is_empty() { none } else { losses },
  }
}

fn describe_edit(plan: Plan, change: Edit) -> RemedyReport {
  match change {
    :go_first(priority) => RemedyReport { kind: "go_first", priority }
    :start_sooner(start) => RemedyReport { kind: "start_sooner", start: show_time(plan, start) }
    :shorten(parts) => RemedyReport { kind: "shorten", parts }
    :raise_limits(raises) => RemedyReport {
      kind: "raise_limits",
      limits: raises.map(raise => RaiseReport {
        carrier: plan.carriers[raise.carrier].name,
        unit: raise.limit.unit,
        per: raise.limit.per,
        from: raise.limit.max,
        to: raise.to,
      }),
    }
    :send_fewer(counts) => RemedyReport { kind: "send_fewer", counts }
  }
}

// RFC 3339 has no way to write an offset with seconds, so such a time is given in UTC.
fn show_time(plan: Plan, second: Int) -> Text {
  moment = Moment.from_seconds(second)
  pattern = "%FT%T%:z"
  if plan.zone.offset_at(moment).seconds % minute != 0 { return zone.format(pattern, moment) }
  plan.zone.format(pattern, moment)
}
