// A generated plan, both as JSON for the program and as a world for the model of each carrier.
import tzdata
import ./helpers { at }
import ./model
import ./samples { Few, Hours, Place, Rate, Start }
import ./written_plan { CampaignJson, CarrierJson, GroupJson, LimitJson, PlanJson }

// A time that's counted from the start of the plan.
type Seconds = Int where -20 <= it <= 120
type Days = Int where 0 <= it <= 3
pub data Offset { days: Days, seconds: Seconds }

type Priority = Int where -1 <= it <= 1
type LookAhead = Int where 1 <= it <= 3

pub data DrawnQuota { max: Few, used: u8 }

pub data DrawnCarrier {
  place: Place?,
  parts_rate: Rate?,
  messages_rate: Rate?,
  hourly_messages: DrawnQuota?,
  hourly_parts: DrawnQuota?,
  daily_messages: DrawnQuota?,
  daily_parts: DrawnQuota?,
} where parts_rate is not none or messages_rate is not none

type CarrierNumber = Int where 0 <= it <= 1
pub data DrawnGroup { carrier: CarrierNumber, count: u8, place: Place?, hours: Hours? }

pub data DrawnCampaign {
  parts: Rate,
  priority: Priority?,
  start: Offset?,
  time_allowed: Offset?,
  expires: Bool?,  // This is only written if there's a deadline.
  hours: Hours?,
  groups: List<DrawnGroup>,
} where groups.size <= 3

// The plan begins `days_early` days before `start`, so that the clocks may change well into it.
pub data DrawnPlan {
  place: Place,
  start: Start,
  days_early: Days,
  look_ahead_days: LookAhead,
  hours: Hours,
  carriers: [DrawnCarrier; 2],
  campaigns: List<DrawnCampaign>,
} where campaigns.size <= 4

fn Offset.after(self, second: Int) -> Int { second + @days * 86_400 + @seconds }

pub fn DrawnPlan.begins(self) -> Int { at(@start.text) - @days_early * 86_400 }

pub fn DrawnPlan.start_of(self, campaign: DrawnCampaign) -> Int {
  campaign.start.map(offset => offset.after(@begins())) else @begins()
}

// A deadline may come before the plan begins, but one before a campaign's own start is refused.
pub fn DrawnPlan.deadline_of(self, campaign: DrawnCampaign) -> Int? {
  start = @start_of(campaign)
  deadline = (try campaign.time_allowed).after(start)
  if campaign.start is none { deadline } else { max(deadline, start) }
}

pub fn DrawnPlan.horizon(self) -> Int {
  var last = @begins()
  for campaign in @campaigns {
    last = max(last, max(@start_of(campaign), @deadline_of(campaign) else 0))
  }

  last + @look_ahead_days * 86_400
}

// Two drawn limits are seldom equally tight. Here every message has the same number of parts, and
// each limit on messages has a twin on parts that allows just as many, if one can be drawn.
pub fn DrawnPlan.with_twin_limits(self, parts: Rate) -> DrawnPlan {
  var drawn = self
  for edit campaign in drawn.campaigns { campaign.parts = parts }
  for index, carrier in @carriers {
    drawn.carriers[index] = DrawnCarrier {
      ..carrier,
      parts_rate: carrier.messages_rate.map(rate => Rate(min(rate * parts, 6)))
        else carrier.parts_rate,
      hourly_parts: carrier.hourly_messages.map(quota => twin_of(quota, parts)),
      daily_parts: carrier.daily_messages.map(quota => twin_of(quota, parts)),
    }
  }

  drawn
}

fn twin_of(quota: DrawnQuota, parts: Rate) -> DrawnQuota {
  DrawnQuota { ..quota, max: Few(min(quota.max * parts, 120)) }
}

fn cap(quota: DrawnQuota?, counts_parts: Bool, period_seconds: Int) -> model.Cap? {
  given = try quota
  model.Cap {
    max: given.max,
    used: Int(given.used) % (given.max + 1),
    counts_parts,
    period_seconds,
  }
}

// In the order in which they take the blame for a wait.
fn DrawnCarrier.caps(self) -> List<model.Cap> {
  [
    cap(@daily_parts, true, 86_400),
    cap(@daily_messages, false, 86_400),
    cap(@hourly_parts, true, 3600),
    cap(@hourly_messages, false, 3600),
  ].filter_map(found => found)
}

pub fn DrawnPlan.world_of(self, number: Int) -> model.World {
  queue = List
    .filled_by(@campaigns.size, index => index)
    .sorted_by(index => (-(@campaigns[index].priority else 0), @start_of(@campaigns[index]), index))
  var groups = List<model.Group>()
  for index in queue {
    campaign = @campaigns[index]
    for group in campaign.groups.filter(group => group.carrier == number) {
      groups.push(model.Group {
        campaign: index,
        messages: group.count,
        parts: campaign.parts,
        ready: max(@start_of(campaign), @begins()),
        expiry: if campaign.expires == true { @deadline_of(campaign) } else { none },
        zone_name: (group.place else @place).zone_name,
        open_minutes: (group.hours else campaign.hours else @hours).open_minutes(),
      })
    }
  }

  carrier = @carriers[number]
  model.World {
    zone_name: (carrier.place else @place).zone_name,
    parts_per_second: carrier.parts_rate,
    messages_per_second: carrier.messages_rate,
    caps: carrier.caps(),
    groups,
    start: @begins(),
    horizon: @horizon(),
  }
}

pub fn carrier_name(number: Int) -> Text { "Carrier {number}" }
pub fn campaign_name(number: Int) -> Text { "Campaign {number}" }

pub fn unit_name(counts_parts: Bool) -> Text {
  if counts_parts { "parts" } else { "messages" }
}

pub table period_name(seconds: Int) -> Str {
  1    => "second"
  3600 => "hour"
  else => "day"
}

pub fn in_utc(second: Int) -> Text { "{Moment.from_seconds(second)}" }
fn zone_of(place: Place?) -> Text? { (try place).zone_name }
fn ranges(hours: Hours) -> List<Text> { hours.text.words().map(range => "{range}") }

// The limits are written in the opposite order to their blame, which the program has to put right.
fn DrawnCarrier.limits(self) -> List<LimitJson> {
  var limits = @caps().reversed().map(cap => LimitJson {
    max: cap.max,
    unit: unit_name(cap.counts_parts),
    per: period_name(cap.period_seconds),
    used: cap.used,
  })

  for (rate, unit) in [(@messages_rate, "messages"), (@parts_rate, "parts")] {
    if rate is some(max) { limits.push(LimitJson { max, unit, per: "second" }) }
  }

  limits
}

fn DrawnPlan.campaign_json(self, number: Int) -> CampaignJson {
  campaign = @campaigns[number]
  CampaignJson {
    name: campaign_name(number),
    parts: campaign.parts,
    priority: campaign.priority,
    start: campaign.start.map(_ => in_utc(@start_of(campaign))),
    deadline: @deadline_of(campaign).map(in_utc),
    expires: if campaign.time_allowed is none { none } else { campaign.expires },
    sending_hours: campaign.hours.map(ranges),
    recipients: campaign.groups.map(group => GroupJson {
      carrier: carrier_name(group.carrier),
      count: group.count,
      time_zone: zone_of(group.place),
      sending_hours: group.hours.map(ranges),
    }),
  }
}

pub fn DrawnPlan.written(self) -> PlanJson {
  PlanJson {
    time_zone: @place.zone_name,
    start: in_utc(@begins()),
    sending_hours: ranges(@hours),
    look_ahead_days: @look_ahead_days,
    carriers: List.filled_by(@carriers.size, number => CarrierJson {
      name: carrier_name(number),
      time_zone: zone_of(@carriers[number].place),
      limits: @carriers[number].limits(),
    }),
    campaigns: List.filled_by(@campaigns.size, number => @campaign_json(number)),
  }
}

pub fn DrawnPlan.json(self) -> Text { @written().json() }

// Formats a second as the plan's own clocks show it.
pub fn DrawnPlan.show(self, pattern: Str, second: Int) -> Text {
  home = tzdata.load(@place.zone_name) else panic("that's a zone")
  home.format(pattern, Moment.from_seconds(second))
}

pub fn DrawnPlan.iso(self, second: Int) -> Text { @show("%Y-%m-%dT%H:%M:%S%:z", second) }
