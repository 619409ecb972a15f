// Reads a plan from JSON, and refuses one that doesn't make sense. README.md describes the format.
part as_written

import json { Json }
import time
import tzdata
import zone
import ./carrier {
  Carrier, Count, Limit, Pace, Parts, Per, PositiveCount, Quota, Unit, max_count, max_parts,
}
import ./part_count { PartSizes, count_parts }
import ./schedule { Batch }
import ./sending_hours { SendingHours, Window, are_apart, include, join_windows }
import ./wall_clock { WallClock, day }

// Times are seconds since 1970. The forecast runs from `start` to `horizon`, which is never before
// a deadline.
pub data Plan {
  zone: zone.Zone,
  start: Int,
  horizon: Int,
  carriers: List<Carrier>,
  campaigns: List<Campaign>,
}

pub data Campaign {
  name: Text,
  start: Int,
  deadline: Int?,
  expires: Bool,
  priority: Int,
  parts: Parts,
  groups: List<Group>,
}

// Some of a campaign's recipients, and the position of their carrier in the plan.
pub data Group { carrier: Size, batch: Batch }

// Whether the forecast reaches each campaign's start and deadline, and its groups agree with it and
// have clocks that last as long as the forecast.
pub spec fn Plan.is_consistent(self) -> Bool {
  0 <= @start <= @horizon and every campaign in @campaigns {
    campaign.is_within(@horizon) and every group in campaign.groups {
      group.agrees_with(campaign, @start, @carriers.size)
        and group.batch.hours.keep_time(@start, @horizon)
    }
  }
}

pub spec fn Campaign.is_within(self, last: Int) -> Bool {
  @start <= last and (@deadline else last) <= last
}

pub spec fn Campaign.expiry(self) -> Int? {
  if @expires { @deadline } else { none }
}

pub spec fn Group.agrees_with(self, campaign: Campaign, plan_start: Int, carriers: Int) -> Bool {
  @carrier < carriers
    and @batch.parts == campaign.parts
    and @batch.ready == max(campaign.start, plan_start)
    and @batch.expiry == campaign.expiry()
}

// `path` says where in the JSON the mistake is.
pub data Invalid { path: Text, reason: Text }

type Name = Text where not it.is_blank(), "can't be blank"
type Windows = List<Text> where not it.is_empty(), "needs at least one range of hours"

data PlanInput is Json {
  time_zone: Text,
  start: Text,
  sending_hours: Windows,
  part_sizes: PartSizes = PartSizes {},
  look_ahead_days: PositiveCount = 366,
  carriers: List<CarrierInput>,
  campaigns: List<CampaignInput>,
}

data CarrierInput { name: Name, time_zone: Text?, limits: List<LimitInput> }
data LimitInput { max: PositiveCount, unit: Unit, per: Per, used: Count = 0 }

data CampaignInput {
  name: Name,
  text: Text?,
  parts: Parts?,
  start: Text?,
  deadline: Text?,
  expires: Bool = false,
  priority: Int = 0,
  sending_hours: Windows?,
  recipients: List<GroupInput>,
}

data GroupInput { carrier: Text, count: Count, time_zone: Text?, sending_hours: Windows? }

fn refuse(path: Str, reason: Str) -> never { fail Invalid { path, reason } }

pub fn read(source: [u8]) -> Plan {
  claim if succeeds { result.is_consistent() }
  claim if succeeds and json.decode_strict<PlanInput>(source) returns written {
    result.is_as_written(written)
  }

  input = json.decode_strict<PlanInput>(source) catch e {
    refuse(if e.path.is_empty() { "the plan" } else { e.path }, "{e.reason}")
  }

  from_input(input)
}

fn from_input(input: PlanInput) -> Plan {
  claim if succeeds { result.is_as_written(input) }
  claim if succeeds { result.is_consistent() }

  home = read_zone(input.time_zone, "time_zone")
  start = read_time(input.start, home, "start")
  _ = read_windows(input.sending_hours, "sending_hours")
  refuse_repeats(input.carriers.map(carrier => carrier.name), "carriers")
  refuse_repeats(input.campaigns.map(campaign => campaign.name), "campaigns")

  // The times come first, because the clocks have to reach as far as the horizon.
  var campaigns = List<Campaign>(), latest = start
  for index, given in input.campaigns {
    invariant campaigns.size == index and start <= latest <= last_second(home)

    campaign = read_campaign(given, input.part_sizes, home, start, "campaigns[{index}]")
    latest = max(latest, campaign.deadline else campaign.start)
    campaigns.push(campaign)
  }

  horizon = min(latest + input.look_ahead_days * day, last_second(home))
  var reader = Reader { input, start, horizon }
  var carriers = List<Carrier>()
  for index, given in input.carriers {
    invariant carriers.size == index
    invariant every done, carrier in carriers {
      is_carrier(carrier, input.carriers[done], input, start, horizon)
    }

    carriers.push(reader.read_carrier(given, "carriers[{index}]"))
  }

  for index, given in input.campaigns {
    invariant campaigns.size == input.campaigns.size
    invariant every position, campaign in campaigns {
      is_campaign(campaign, input.campaigns[position], input.part_sizes, home, start)
        and campaign.is_within(latest)
    }

    invariant every done in 0..index {
      are_groups(campaigns[done].groups, input.campaigns[done], input, start, horizon)
        and every group in campaigns[done].groups {
          group.agrees_with(campaigns[done], start, carriers.size)
        }
    }

    campaigns[index].groups = reader.read_groups(given, campaigns[index], "campaigns[{index}]")
  }

  Plan { zone: home, start, horizon, carriers, campaigns }
}

fn refuse_repeats(names: [Name], path: Str) {
  var seen = Set<Text>()
  for index, name in names {
    if seen.has(name) {
      refuse("{path}[{index}].name", "{json.quote(name)} is used twice")
    }

    seen.add(name)
  }
}

fn read_zone(name: Str, path: Str) -> zone.Zone {
  tzdata.load(name) else refuse(path, "must be a time zone such as Africa/Nairobi")
}

// The last second that can be printed with a four-digit year, both locally and in UTC.
fn last_second(home: zone.Zone) -> Int {
  last = Moment.from_ms(time.max_millis)
  last.seconds() - max(home.offset_at(last).seconds, 0)
}

fn read_time(text: Str, home: zone.Zone, path: Str) -> Int {
  claim if succeeds { 0 <= result <= last_second(home) }
  claim if succeeds { is_time(result, text, home) }

  parsed = zone.parse_iso8601(text) else refuse(path, "must be a time such as 2027-01-08 17:00")
  :unique(moment) = parsed.moment_in(home)
    else refuse(path, "needs an offset from UTC, since the clocks skip or repeat that time")
  if parsed.local_time().time.ms != 0 or parsed.extra_nanos != 0 {
    refuse(path, "must be a whole second")
  }

  if not (0 <= moment.seconds() <= last_second(home)) {
    refuse(path, "must be in the years 1970 to 9999, both locally and in UTC")
  }

  moment.seconds()
}

// A date has several forms, but only one that's alone can have an hour added to it.
fn is_date_alone(text: Str) -> Bool { zone.parse_iso8601("{text}T00") is not none }

fn read_windows(texts: [Text], path: Str) -> List<Window> {
  claim if succeeds { are_windows(result, texts) }

  var windows = List<Window>()
  for index, text in texts {
    window = Window.parse(text) else refuse(
      "{path}[{index}]",
      "must be a range such as 07:00-19:00, or 00:00-24:00 for all day",
    )
    windows.push(window)
  }

  join_windows(windows)
}

// Reads all but the recipients.
fn read_campaign(
  given: CampaignInput,
  sizes: PartSizes,
  home: zone.Zone,
  plan_start: Int,
  path: Str,
) -> Campaign {
  claim if succeeds { is_campaign(result, given, sizes, home, plan_start) }
  claim if succeeds and plan_start <= last_second(home) { result.is_within(last_second(home)) }
  claim if succeeds and result.deadline is some(due) { result.start <= max(due, plan_start) }

  start = if given.start is some(text) { read_time(text, home, "{path}.start") } else { plan_start }
  if given.expires and given.deadline is some(text) and is_date_alone(text) {
    refuse(
      "{path}.deadline",
      "needs a time of day, such as 2027-01-08 17:00, since the campaign expires",
    )
  }

  deadline = given.deadline.map(text => read_time(text, home, "{path}.deadline"))
  if given.start is not none and deadline is some(due) and due < start {
    refuse("{path}.deadline", "is before the campaign's start")
  }

  if given.expires and deadline is none { refuse("{path}.expires", "needs a deadline") }

  parts: Parts = match (given.text, given.parts) {
    (some(text), none) => Parts.of(count_parts(text, sizes))
      else refuse("{path}.text", "needs more than the {max_parts} parts that a message can have")
    (none, some(count)) => count
    else => refuse(path, "needs either text or parts, but not both")
  }

  Campaign {
    name: given.name,
    start,
    deadline,
    expires: given.expires,
    priority: given.priority,
    parts,
    groups: [],
  }
}

// Reads the parts of a plan that need clocks. Each zone's clock is made once, and shared.
type Reader {
  input: read PlanInput,
  start: Int,
  horizon: Int,
  clocks: Map<Text, Frozen<WallClock>> = Map(),
}
  claim every name, clock in @clocks { clock.keeps_time(name, @start, @horizon) }
  claim every method {
    identical(@input, old @input) and @start == old @start and @horizon == old @horizon
  }

fn Reader.clock(edit self, given: Text?, path: Str) -> Frozen<WallClock> {
  claim if succeeds {
    result.keeps_time(given else @input.time_zone, @start, @horizon)
  }

  name = given else @input.time_zone
  if not @clocks.has(name) {
    source = read_zone(name, "{path}.time_zone")
    @clocks[name] = Frozen.of(WallClock.of(name, source, @start, @horizon))
  }

  @clocks[name]
}

fn Reader.read_carrier(edit self, given: CarrierInput, path: Str) -> Carrier {
  claim if succeeds { is_carrier(result, given, @input, @start, @horizon) }

  clock = @clock(given.time_zone, path)
  var quotas = List<Quota>()
  for index, entry in given.limits {
    invariant every later in 0..index {
      every earlier in 0..later {
        given.limits[earlier].unit != given.limits[later].unit
          or given.limits[earlier].per != given.limits[later].per
      }
    }

    invariant every done in given.limits[..index] {
      done.per == :second or any quota in quotas { is_quota(quota, done, clock, @start) }
    }

    invariant every quota in quotas {
      any done in given.limits { is_quota(quota, done, clock, @start) }
    }

    here = "{path}.limits[{index}]"
    if given.limits[..index].any(other => other.unit == entry.unit and other.per == entry.per) {
      refuse(here, "is a second limit on {entry.unit.name} {entry.per.phrase}")
    }

    if entry.per == :second {
      if entry.used > 0 { refuse("{here}.used", "is only for an hour or a day") }
      continue
    }

    if entry.used > entry.max { refuse("{here}.used", "is more than the limit") }
    quotas.push(Quota {
      limit: Limit { max: entry.max, unit: entry.unit, per: entry.per },
      used: entry.used,
      first_period: clock.period_at(@start, entry.per.seconds).number,
    })
  }

  parts = per_second(given.limits, :parts)
  messages = per_second(given.limits, :messages)
  if parts is none and messages is none { refuse("{path}.limits", "needs a limit per second") }

  // A wait is put down to the first quota that's used up, which should be the one that lasts
  // longest.
  quotas.sort_by(quota => (-quota.limit.per.seconds, Int(quota.limit.unit)))
  Carrier { name: given.name, clock, pace: Pace { parts, messages }, quotas }
}

fn per_second(limits: [LimitInput], unit: Unit) -> PositiveCount? {
  limits.first_where(limit => limit.per == :second and limit.unit == unit)?.max
}

fn Reader.read_groups(
  edit self,
  given: CampaignInput,
  campaign: Campaign,
  path: Str,
) -> List<Group> {
  claim if succeeds { are_groups(result, given, @input, @start, @horizon) }
  claim if succeeds {
    every group in result { group.agrees_with(campaign, @start, @input.carriers.size) }
  }

  if given.recipients.sum(group => i128(group.count)) > max_count {
    refuse("{path}.recipients", "add up to more than {max_count.with_commas()}")
  }

  usual = read_windows(given.sending_hours else @input.sending_hours, "{path}.sending_hours")
  var groups = List<Group>()
  for index, group in given.recipients {
    here = "{path}.recipients[{index}]"
    carrier = @input.carriers.find_where(carrier => carrier.name == group.carrier)
      else refuse("{here}.carrier", "{json.quote(group.carrier)} isn't one of the carriers")
    windows =
      group.sending_hours.map(texts => read_windows(texts, "{here}.sending_hours")) else usual
    hours = SendingHours { clock: @clock(group.time_zone, here), windows }
    batch = Batch {
      messages: group.count,
      parts: campaign.parts,
      hours,
      ready: max(campaign.start, @start),
      expiry: if campaign.expires { campaign.deadline } else { none },
    }

    groups.push(Group { carrier, batch })
  }

  groups
}
