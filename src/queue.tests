import ./carrier { Limit, Pace, Per, Quota, Unit }
import ./helpers { at, clock_in, hours_in }
import ./lineup { Entry }
import ./model
import ./samples { Few, Hours, Place, Rate, Start }
import ./time_spent

type Delay = Int where -5 <= it <= 40

// How long after the start of the forecast a group expires.
type WholeHours = Int where 0 <= it <= 26
data Lifetime { hours: WholeHours?, seconds: Delay }

// A group that `continues` the campaign before it has that campaign's parts, delay and lifetime.
data DrawnBatch {
  messages: u8,
  parts: Rate,
  delay: Delay,
  place: Place,
  hours: Hours,
  continues: Bool = false,
  lifetime: Lifetime? = none,
}

data DrawnCap { max: Few, used: u8, unit: Unit, is_daily: Bool }

data DrawnQueue {
  start: Start,
  place: Place,
  parts_rate: Rate?,
  messages_rate: Rate?,
  quotas: List<DrawnCap>,
  groups: List<DrawnBatch>,
}
  where (parts_rate is not none or messages_rate is not none)
    and quotas.size <= 4
    and groups.size <= 6

// A campaign is numbered by the position of its first group.
fn DrawnQueue.campaign_of(self, index: Int) -> Int {
  @groups[..index + 1].find_last_where(group => not group.continues) else 0
}

// `scale` multiplies the numbers of messages and the quotas.
fn DrawnQueue.world(self, scale: Int) -> model.World {
  start = at(@start.text)
  model.World {
    zone_name: @place.zone_name,
    parts_per_second: @parts_rate,
    messages_per_second: @messages_rate,
    caps: @quotas.sorted_by(quota => not quota.is_daily).map(quota => model.Cap {
      max: quota.max * scale,
      used: Int(quota.used) % (quota.max + 1) * scale,
      counts_parts: quota.unit == :parts,
      period_seconds: if quota.is_daily { 86_400 } else { 3600 },
    }),
    groups: List.filled_by(@groups.size, index => {
      group = @groups[index]
      campaign = @campaign_of(index)
      model.Group {
        campaign,
        messages: Int(group.messages) * scale,
        parts: @groups[campaign].parts,
        ready: start + max(@groups[campaign].delay, 0),
        expiry: @groups[campaign].lifetime.map(
          life => start + (life.hours else 0) * 3600 + life.seconds
        ),
        zone_name: group.place.zone_name,
        open_minutes: group.hours.open_minutes(),
      }
    }),
    start,
    horizon: start + 26 * 3600,
  }
}

// Returns the same world in the program's terms.
fn DrawnQueue.for_program(self, world: model.World) -> (Carrier, Lineup) {
  clock = clock_in(world.zone_name)
  quotas = world.caps.map(cap => Quota {
    limit: Limit {
      max: cap.max,
      unit: if cap.counts_parts { :parts } else { :messages },
      per: if cap.period_seconds == 3600 { Per.hour } else { Per.day },
    },
    used: cap.used,
    first_period: clock.period_at(world.start, cap.period_seconds).number,
  })

  var entries = List<Entry>()
  for index, group in world.groups {
    batch = Batch {
      messages: group.messages,
      parts: group.parts,
      hours: hours_in(group.zone_name, @groups[index].hours.text),
      ready: group.ready,
      expiry: group.expiry,
    }

    entries.push(Entry { batch, owner: group.campaign, deadline: group.expiry else world.horizon })
  }

  pace = Pace { parts: @parts_rate, messages: @messages_rate }
  carrier = Carrier { name: "Test", clock: Frozen.of(clock), pace, quotas }
  (carrier, Lineup(0, entries, world.start, world.horizon))
}

fn Schedule.beats(self, ticks: Tick) -> Int { Int(ticks * model.beats_per_second / @tick_at(1)) }

fn Schedule.each_message(self) -> List<model.Message> {
  @runs.flat_map(run => List.filled_by(run.messages, index => model.Message {
    group: run.batch,
    beat: @beats(run.from + run.slot * index),
    end: @beats(run.from + run.slot * (index + 1)),
  }))
}

fn reason_for(cause: Cause) -> model.Reason {
  match cause {
    :quiet_hours => :quiet
    :limit(limit) => :limit(limit.max, limit.unit == :parts, limit.per.seconds)
    :queue(limit) => :behind(limit.max, limit.unit == :parts)
  }
}

fn expect_agreement(drawn: DrawnQueue, scale: Int) {
  world = drawn.world(scale)
  (carrier, lineup) = drawn.for_program(world)
  served = time_spent.serve(carrier, lineup)
  expected = model.run(world)
  expect served.schedule.each_message() == expected.sent
  expect schedule_of(carrier, lineup).each_message() == expected.sent

  for index, delays in served.delays {
    beats = Map.of(
      delays.longest_first(),
      ((cause, ticks)) => (reason_for(cause), served.schedule.beats(ticks)),
    )
    expect beats == expected.delays[index]
  }
}

test "every message leaves when the model sends it, and waits for the same reasons" (
  drawn: DrawnQueue,
) {
  set_time_limit(120s)
  expect_agreement(drawn, 1)
}

test "the model also agrees about campaigns that take many hours" {
  set_time_limit(120s)
  expect_agreement(
    DrawnQueue {
      start: each(Start.all),
      place: each(Place.nairobi, Place.lord_howe),
      parts_rate: 2,
      messages_rate: 1,
      quotas: [
        DrawnCap { max: 65, used: 9, unit: :parts, is_daily: false },
        DrawnCap { max: 120, used: 9, unit: :messages, is_daily: true },
      ],
      groups: [
        DrawnBatch { messages: 40, parts: 5, delay: 30, place: :london, hours: :night },
        DrawnBatch { messages: 70, parts: 3, delay: 0, place: :nairobi, hours: :split },
        DrawnBatch { messages: 90, parts: 1, delay: 0, place: :kathmandu, hours: :always },
      ],
    },
    100,
  )
}

test "the model also agrees about a used-up limit at each turn of each clock" {
  expect_agreement(
    DrawnQueue {
      start: each(Start.all),
      place: each(Place.all),
      parts_rate: 1,
      messages_rate: none,
      quotas: [DrawnCap { max: 1, used: 1, unit: :messages, is_daily: each(false, true) }],
      groups: [DrawnBatch { messages: 2, parts: 1, delay: 0, place: :nairobi, hours: :brief }],
    },
    1,
  )
}

test "the model also agrees about a group that expires before, during or after another's message" {
  ahead = DrawnBatch { messages: 2, parts: 5, delay: 0, place: :nairobi, hours: :always }
  expiring = DrawnBatch {
    ..ahead,
    parts: each(1, 5),
    delay: each(0, 1),
    lifetime: Lifetime { hours: none, seconds: each(0..=10) },
  }

  expect_agreement(
    DrawnQueue {
      start: :midday,
      place: :nairobi,
      parts_rate: 2,
      messages_rate: none,
      quotas: [],
      groups: [ahead, expiring, DrawnBatch { ..expiring, continues: true }, ahead],
    },
    1,
  )
}

// A campaign that may arrive, be passed over or expire in the last seconds before a pause.
type Moments = Int where 0 <= it <= 19
data Jostler { messages: Moments, parts: Rate, delay: Moments?, lasts: Moments? }

// The pauses are quiet hours, and the turn of a limit's hour or day.
test "the model also agrees when campaigns come and go just before a pause" (
  jostlers: [Jostler; 5],
  rate: Rate,
) {
  set_time_limit(120s)
  start = each(Start.dusk, Start.midday, Start.midnight)
  quota = DrawnCap { max: 120, used: 0, unit: :messages, is_daily: start == :midnight }
  groups = jostlers.map(jostler => DrawnBatch {
    messages: u8(jostler.messages),
    parts: jostler.parts,
    delay: jostler.delay else 0,
    place: :nairobi,
    hours: if start == :dusk { :daytime } else { :always },
    lifetime: jostler.lasts.map(seconds => Lifetime { hours: none, seconds }),
  })

  expect_agreement(
    DrawnQueue {
      start,
      place: :nairobi,
      parts_rate: rate,
      messages_rate: none,
      quotas: [quota],
      groups,
    },
    1,
  )
}
