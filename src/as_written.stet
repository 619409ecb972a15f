// What it means for a Plan to say what its JSON does. Nothing here is run.
part of plan

// Times and ranges of hours are taken as they're parsed, and a text's parts as they're counted.
spec fn Plan.is_as_written(self, input: PlanInput) -> Bool {
  is_zone(@zone, input.time_zone)
    and is_time(@start, input.start, @zone)
    and @looks_ahead(input.look_ahead_days)
    and @carriers.size == input.carriers.size
    and @campaigns.size == input.campaigns.size
    and (every index, given in input.carriers {
      is_carrier(@carriers[index], given, input, @start, @horizon)
    })
    and every index, given in input.campaigns {
      is_campaign(@campaigns[index], given, input.part_sizes, @zone, @start)
        and are_groups(@campaigns[index].groups, given, input, @start, @horizon)
    }
}

spec fn is_zone(home: zone.Zone, name: Str) -> Bool {
  name.size <= Size.max_items()
    and tzdata.load(name) returns _
    and tzdata.load(name) is some(named)
    and identical(named, home)
}

spec fn is_time(second: Int, text: Str, home: zone.Zone) -> Bool {
  opaque
  text.size <= Size.max_items()
    and zone.parse_iso8601(text) returns _
    and zone.parse_iso8601(text) is some(parsed)
    and parsed.moment_in(home) returns _
    and parsed.moment_in(home) is :unique(moment)
    and moment.seconds() == second
}

// The forecast goes on this long after every start and deadline, unless the calendar ends first.
spec fn Plan.looks_ahead(self, days: Int) -> Bool {
  last = @horizon - days * day
  @horizon == last_second(@zone)
    or (@start <= last and every campaign in @campaigns { campaign.is_within(last) })
}

spec fn is_carrier(
  carrier: Carrier,
  given: CarrierInput,
  input: PlanInput,
  start: Int,
  horizon: Int,
) -> Bool {
  carrier.name == given.name
    and carrier.clock.keeps_time(given.time_zone else input.time_zone, start, horizon)
    and has_same_limits(carrier, given.limits, start)
}

// No limit is left out, and none is made up.
spec fn has_same_limits(carrier: Carrier, limits: [LimitInput], start: Int) -> Bool {
  (every entry in limits {
    if entry.per == :second {
      carrier.pace.max_per_second(entry.unit) == entry.max
    } else {
      any quota in carrier.quotas { is_quota(quota, entry, carrier.clock, start) }
    }
  })
    and (every quota in carrier.quotas {
      any entry in limits { is_quota(quota, entry, carrier.clock, start) }
    })
    and every unit: Unit {
      carrier.pace.max_per_second(unit) is none
        or any entry in limits { entry.per == :second and entry.unit == unit }
    }
}

// What's `used` is charged to the hour or day that the carrier's clock shows at the start.
spec fn is_quota(quota: Quota, entry: LimitInput, clock: WallClock, start: Int) -> Bool {
  entry.per != :second
    and quota.limit == Limit { max: entry.max, unit: entry.unit, per: entry.per }
    and quota.limit.per.seconds == (if entry.per == :hour { 60 * 60 } else { 24 * 60 * 60 })
    and quota.used == entry.used
    and quota.first_period == clock.period_number(start, entry.per.seconds)
}

spec fn is_campaign(
  campaign: Campaign,
  given: CampaignInput,
  sizes: PartSizes,
  home: zone.Zone,
  plan_start: Int,
) -> Bool {
  is_start_right = match given.start {
    some(text) => is_time(campaign.start, text, home)
    none => campaign.start == plan_start
  }

  is_deadline_right = match given.deadline {
    some(text) => campaign.deadline is some(due) and is_time(due, text, home)
    none => campaign.deadline is none and not given.expires
  }

  are_parts_right = match given.text {
    some(text) => are_parts_of(campaign.parts, text, sizes) and given.parts is none
    none => given.parts == campaign.parts
  }

  campaign.name == given.name
    and campaign.priority == given.priority
    and campaign.expires == given.expires
    and is_start_right
    and is_deadline_right
    and are_parts_right
}

spec fn are_parts_of(parts: Int, text: Str, sizes: PartSizes) -> Bool {
  opaque
  text.size <= Size.max_items()
    and count_parts(text, sizes) returns _
    and count_parts(text, sizes) == parts
}

spec fn are_groups(
  groups: [Group],
  given: CampaignInput,
  input: PlanInput,
  start: Int,
  horizon: Int,
) -> Bool {
  groups.size == given.recipients.size and every index, written in given.recipients {
    is_group(groups[index], written, given, input, start, horizon)
  }
}

spec fn is_group(
  group: Group,
  written: GroupInput,
  campaign: CampaignInput,
  input: PlanInput,
  start: Int,
  horizon: Int,
) -> Bool {
  hours = group.batch.hours
  input.carriers.get(group.carrier)?.name == written.carrier
    and group.batch.messages == written.count
    and hours.clock.keeps_time(written.time_zone else input.time_zone, start, horizon)
    and are_windows(
      hours.windows,
      written.sending_hours else campaign.sending_hours else input.sending_hours,
    )
}

// The windows allow just the times that the texts do.
spec fn are_windows(windows: [Window], texts: [Text]) -> Bool {
  opaque
  are_apart(windows)
    and (every text in texts {
      text.size <= Size.max_items() and Window.parse(text) is not none
    })
    and every second in 0..day {
      include(windows, second) == any text in texts {
        Window.parse(text) is some(window) and window.includes(second)
      }
    }
}
