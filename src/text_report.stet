// Writes a forecast for a person to read. Times are in the plan's zone.
import printf
import unicode
import ./carrier { Count, Limit }
import ./delays { Cause }
import ./edits { Edit, Raise }
import ./forecast { Forecast, Holdup, Outcome, Sending }
import ./plan { Campaign, Plan }
import ./rescue { Rescue }
import ./wall_clock { hour, minute }

pub fn write(plan: Plan, forecast: Forecast, with_schedule: Bool, rescue: Rescue? = none) -> Text {
  var blocks = List<Text>()
  for index, campaign in plan.campaigns {
    blocks.push(describe(plan, campaign, forecast.outcomes[index]))
  }

  if with_schedule and not forecast.schedule.is_empty() {
    blocks.push(schedule_table(plan, forecast.schedule))
  }

  if rescue is some(found) { blocks.push(describe_rescue(plan, forecast, found)) }
  if blocks.is_empty() { "There are no campaigns.\n" } else { blocks.join("\n") }
}

fn describe(plan: Plan, campaign: Campaign, outcome: Outcome) -> Text {
  tally = outcome.tally
  var block = "{printf.replace_control_chars(campaign.name)}: {outcome.status(campaign).phrase}\n"
  block += row(
    "Messages",
    "{tally.submitted.with_commas()} of {campaign.parts.with_noun("part", "parts")} each",
  )
  block += row("Finishes", match outcome.finish() {
    some(second) => show_time(plan, second)
    none if campaign.expires =>
      "never, with {tally.sent().with_commas()} sent and {tally.waiting.with_commas()} expired"
    none => "not by {show_time(plan, plan.horizon)}, with {progress(tally.sent(), tally.waiting)}"
  })

  if campaign.deadline is some(second) {
    block += row(
      "Deadline",
      "{show_time(plan, second)}, with {progress(tally.in_time, tally.left_at_deadline())}",
    )
  }

  if outcome.holdup is some(holdup) { block += describe_holdup(plan, holdup) }
  block
}

fn describe_holdup(plan: Plan, holdup: Holdup) -> Text {
  name = carrier_name(plan, holdup.carrier)
  (_, longest) = holdup.delays[0]
  var rows = row("Held back by", match holdup.held_back_by {
    :quiet_hours => "quiet hours, for recipients on {name}"
    :limit(limit) => "{name}'s limit of {show_limit(limit)}"
    :queue(limit) => "the queue for {name}'s limit of {show_limit(limit)}"
  })

  for index, (cause, seconds) in holdup.delays {
    duration = show_duration(seconds).pad_start(show_duration(longest).size)
    rows += row(if index == 0 { "Time spent" } else { "" }, "{duration} {activity(cause)}")
  }

  rows
}

fn activity(cause: Cause) -> Text {
  match cause {
    :quiet_hours => "waiting for quiet hours to end"
    :limit(limit) if limit.per == :second => "sending at {show_limit(limit)}"
    :limit(limit) => "waiting on the limit of {show_limit(limit)}"
    :queue(limit) => "queuing behind others at {show_limit(limit)}"
  }
}

fn schedule_table(plan: Plan, schedule: [Sending]) -> Text {
  var rows: List<List<Text>> = [["From", "To", "Carrier", "Campaign", "Messages", "Rate"]]
  for sending in schedule {
    rows.push([
      show_time(plan, sending.from),
      show_time(plan, sending.to),
      plan.carriers[sending.carrier].name,
      plan.campaigns[sending.campaign].name,
      sending.messages.with_commas(),
      show_limit(sending.limit),
    ])
  }

  unicode.format_table(rows, [:left, :left, :left, :left, :right])
}

fn describe_rescue(plan: Plan, forecast: Forecast, rescue: Rescue) -> Text {
  campaign = plan.campaigns[rescue.campaign]
  name = campaign_name(plan, rescue.campaign)
  if forecast.outcomes[rescue.campaign].status(campaign) == :on_time {
    return "{name} is on time, and needs no remedy.\n"
  }

  if rescue.remedies.is_empty() { return "No single remedy gets {name} on time.\n" }

  var block = "To get {name} on time, any one of these is enough:\n"
  for remedy in rescue.remedies {
    (label, lines) = describe_edit(plan, campaign, remedy.change)
    for index, line in lines {
      block += row(if index == 0 { label } else { "" }, line)
    }

    for other in remedy.makes_late {
      block += row("", "but then {campaign_name(plan, other)} is late")
    }

    for loss in remedy.more_expired {
      lost = loss.messages.with_noun("more message")
      block += row("", "but then {campaign_name(plan, loss.campaign)} loses {lost}")
    }
  }

  block
}

// Returns a label, and the lines that go beside it.
fn describe_edit(plan: Plan, campaign: Campaign, change: Edit) -> (Text, List<Text>) {
  match change {
    :go_first(priority) => ("Go first", ["with priority {priority}"])
    :start_sooner(start) => ("Start sooner", ["at {show_time(plan, start)}"])
    :shorten(parts) => ("Shorten", ["to {parts.with_noun("part", "parts")} each"])
    :raise_limits(raises) => ("Raise limits", raises.map(raise => describe_raise(plan, raise)))
    :send_fewer(counts) => ("Send fewer", describe_cuts(plan, campaign, counts))
  }
}

fn describe_raise(plan: Plan, raise: Raise) -> Text {
  "{carrier_name(plan, raise.carrier)}'s {show_limit(raise.limit)} to {raise.to.with_commas()}"
}

fn describe_cuts(plan: Plan, campaign: Campaign, counts: [Count]) -> List<Text> {
  var lines = List<Text>()
  for index, group in campaign.groups {
    if counts[index] == group.batch.messages { continue }
    cut = "from {group.batch.messages.with_commas()} to {counts[index].with_commas()}"
    lines.push("group {index + 1}, on {carrier_name(plan, group.carrier)}, {cut}")
  }

  lines
}

fn campaign_name(plan: Plan, campaign: Size) -> Text {
  printf.replace_control_chars(plan.campaigns[campaign].name)
}

fn carrier_name(plan: Plan, carrier: Size) -> Text {
  printf.replace_control_chars(plan.carriers[carrier].name)
}

fn row(label: Str, value: Str) -> Text { "  {label.pad_end(14)}{value}\n" }

fn progress(sent: Int, left: Int) -> Text {
  "{sent.with_commas()} sent and {left.with_commas()} left"
}

fn show_time(plan: Plan, second: Int) -> Text {
  plan.zone.format("%a %F %T %Z", Moment.from_seconds(second))
}

fn show_duration(seconds: Int) -> Text {
  "{seconds / hour}:{(seconds % hour / minute).zero_pad(2)}:{(seconds % minute).zero_pad(2)}"
}

fn show_limit(limit: Limit) -> Text {
  noun = if limit.max == 1 { limit.unit.noun } else { limit.unit.name }
  "{limit.max.with_commas()} {noun} {limit.per.phrase}"
}
