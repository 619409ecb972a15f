// Checks on generated plans that the text report says just what the JSON report does.
import ./decoded_report { Campaign, Delay, Limit, Report, report_of }
import ./drawn_plan { DrawnPlan }
import ./helpers { at }
import ./reports { report }

fn readable(drawn: DrawnPlan, time: Str) -> Text { drawn.show("%a %Y-%m-%d %H:%M:%S %Z", at(time)) }

fn Limit.wording(self) -> Text {
  unit = if @max == 1 { @unit.trim_suffix("s") } else { @unit[..] }
  "{@max} {unit} {if @per == "hour" { "an" } else { "a" }} {@per}"
}

// Returns how it's worded as what held a campaign back, and as a way of spending time.
fn Delay.wording(self) -> (Text, Text) {
  reached = @limit
    else return ("quiet hours, for recipients on {@carrier}", "waiting for quiet hours to end")
  words = reached.wording()
  whose = "{@carrier}'s limit of {words}"
  if @cause == "queue" {
    return ("the queue for {whose}", "queuing behind others at {words}")
  }

  (
    whose,
    if reached.per == "second" { "sending at {words}" } else { "waiting on the limit of {words}" },
  )
}

fn Campaign.wording(self, drawn: DrawnPlan, expires: Bool) -> Text {
  var text = "{@name}: {@status.replace("_", " ")} "
  text += "Messages {@submitted} of {@parts_each} part{if @parts_each == 1 { "" } else { "s" }} each "
  text += match @finishes {
    some(time) => "Finishes {readable(drawn, time)} "
    none if expires => "Finishes never, with {@sent} sent and {@waiting} expired "
    none => "Finishes not by {readable(drawn, drawn.iso(drawn.horizon()))}, "
      + "with {@sent} sent and {@waiting} left "
  }

  if @deadline is some(due) {
    text += "Deadline {readable(drawn, due.at)}, with {due.sent} sent and {due.left} left "
  }

  if @held_back_by is some(named) { text += "Held back by {named.wording().0} Time spent " }
  for entry in @time_spent {
    minutes = entry.seconds / 60
    text += "{minutes / 60}:{(minutes % 60).zero_pad(2)}:{(entry.seconds % 60).zero_pad(2)} "
    text += "{entry.wording().1} "
  }

  text
}

// What the text report has to say. Its layout, and the commas in large numbers, are left to the
// examples in main.tests.
fn Report.wording(self, drawn: DrawnPlan) -> Text {
  if @campaigns.is_empty() { return "There are no campaigns." }
  var text = ""
  for number, written in drawn.written().campaigns {
    text += @campaigns[number].wording(drawn, written.expires == true)
  }

  if not @schedule.is_empty() { text += "From To Carrier Campaign Messages Rate " }
  for period in @schedule {
    text += "{readable(drawn, period.from)} {readable(drawn, period.to)} {period.carrier} "
    text += "{period.campaign} {period.messages} {period.rate.wording()} "
  }

  text
}

fn expect_same_facts(drawn: DrawnPlan) {
  written = drawn.written()
  expect report(written, with_schedule: true).words().list().join(" ")
    == report_of(written).wording(drawn).trim()
}

test "the text report says what the JSON report does" (drawn: DrawnPlan) {
  set_time_limit(120s)
  expect_same_facts(drawn)
}

test "both reports say the same when limits are equally tight" (drawn: DrawnPlan) {
  set_time_limit(120s)
  expect_same_facts(drawn.with_twin_limits(each(1, 2)))
}
