// Writes a forecast for a person to read. Times are in the plan's zone.
import printf
import ./forecast { Forecast, Outcome }
import ./plan { Campaign, Plan }

pub fn write(plan: Plan, forecast: Forecast) -> Text {
  var blocks = List<Text>()
  for index, campaign in plan.campaigns {
    blocks.push(describe(plan, campaign, forecast.outcomes[index]))
  }

  if blocks.is_empty() { "There are no campaigns.\n" } else { blocks.join("\n") }
}

fn describe(plan: Plan, campaign: Campaign, outcome: Outcome) -> Text {
  tally = outcome.tally
  var block = "{printf.replace_control_chars(campaign.name)}: {outcome.status(campaign).phrase}\n"
  block += row(
    "Messages",
    "{tally.submitted.with_commas()} of {campaign.parts.with_noun("part", "parts")} each",
  )
  block += row("Finishes", match outcome.finish() {
    some(second) => show_time(plan, second)
    none => "not by {show_time(plan, plan.horizon)}, with {progress(tally.sent(), tally.waiting)}"
  })

  if campaign.deadline is some(second) {
    block += row(
      "Deadline",
      "{show_time(plan, second)}, with {progress(tally.in_time, tally.left_at_deadline())}",
    )
  }

  block
}

fn row(label: Str, value: Str) -> Text { "  {label.pad_end(14)}{value}\n" }

fn progress(sent: Int, left: Int) -> Text {
  "{sent.with_commas()} sent and {left.with_commas()} left"
}

fn show_time(plan: Plan, second: Int) -> Text {
  plan.zone.format("%a %F %T %Z", Moment.from_seconds(second))
}
