// A slow, plain model of one carrier. It sends a message at a time, and shares no code with the
// program.
import tzdata
import zone

pub data Cap { max: Int, counts_parts: Bool, period_seconds: Int, used: Int = 0 }

// `open_minutes` says, for each minute of the local day, whether sending is allowed.
pub data Group {
  campaign: Int,
  messages: Int,
  parts: Int,
  ready: Int,
  expiry: Int? = none,
  zone_name: Text,
  open_minutes: List<Bool>,
}

pub data World {
  zone_name: Text,
  parts_per_second: Int?,
  messages_per_second: Int?,
  caps: List<Cap>,
  groups: List<Group>,  // In queue order.
  start: Int,
  horizon: Int,
}

// The model's own unit of time. Every rate in a test has to divide it.
pub const beats_per_second = 60

// A message has the carrier from `beat` to `end`.
pub data Message { group: Int, beat: Int, end: Int }

pub type Reason =
  | quiet
  | limit(max: Int, counts_parts: Bool, period_seconds: Int)
  | behind(max: Int, counts_parts: Bool)

// `delays` has the beats that each group spent for each reason.
pub data Result { sent: List<Message>, delays: List<Map<Reason, Int>> }

type Model {
  world: World,
  carrier_zone: zone.Zone,
  group_zones: List<zone.Zone>,
  sent: List<Message> = [],
  left: List<Int>,
  delays: List<Map<Reason, Int>>,
  used: Map<(Int, Int), Int> = Map(),  // By cap and period.
  now: Int,
}

fn load(name: Str) -> zone.Zone { tzdata.load(name) else panic("that's a zone") }

fn local(place: zone.Zone, second: Int) -> Int {
  second + place.offset_at(Moment.from_seconds(second)).seconds
}

fn Model.period(self, cap: Cap, second: Int) -> Int {
  local(@carrier_zone, second) / cap.period_seconds
}

fn cost(cap: Cap, group: Group) -> Int {
  if cap.counts_parts { group.parts } else { 1 }
}

fn World.beats_for_parts(self, group: Group) -> Int {
  @parts_per_second.map(rate => group.parts * beats_per_second / rate) else 0
}

fn World.beats_for(self, group: Group) -> Int {
  max(@beats_for_parts(group), @messages_per_second.map(rate => beats_per_second / rate) else 0)
}

// The per-second limit that a group sends at, and whether it counts parts.
pub fn World.speed_limit(self, index: Int) -> (Int, Bool) {
  group = @groups[index]
  by_parts = @beats_for_parts(group) == @beats_for(group)
  rate = if by_parts { @parts_per_second } else { @messages_per_second }
  (rate else panic("some limit sets the speed"), by_parts)
}

fn Model.is_quiet(self, index: Int, second: Int) -> Bool {
  not @world.groups[index].open_minutes[local(@group_zones[index], second) % 86_400 / 60]
}

fn Model.is_full(self, cap_index: Int, group: Group) -> Bool {
  cap = @world.caps[cap_index]
  used = @used.get((cap_index, @period(cap, @now / beats_per_second))) else 0
  used + cost(cap, group) > cap.max
}

fn Model.is_waiting(self, index: Int) -> Bool {
  @left[index] > 0 and @world.groups[index].ready * beats_per_second <= @now
}

// Returns this beat, or the one at which the group expires if that's sooner.
fn Model.cut_short(self, index: Int, beat: Int) -> Int {
  @world.groups[index].expiry.map(second => min(beat, second * beats_per_second)) else beat
}

fn Model.sending(self, index: Int) -> Reason {
  (rate, by_parts) = @world.speed_limit(index)
  :limit(rate, by_parts, 1)
}

fn Model.behind(self, index: Int) -> Reason {
  (rate, by_parts) = @world.speed_limit(index)
  :behind(rate, by_parts)
}

fn reached(cap: Cap) -> Reason { :limit(cap.max, cap.counts_parts, cap.period_seconds) }

// Why a group's next message can't start now.
fn Model.obstacle(self, index: Int) -> Reason? {
  group = @world.groups[index]
  first = @now / beats_per_second
  for cap_index, cap in @world.caps {
    if @is_full(cap_index, group) { return reached(cap) }
  }

  for second in first..=(@now + @world.beats_for(group) - 1) / beats_per_second {
    if @is_quiet(index, second) { return :quiet }
    if second >= @world.horizon { return @sending(index) }
    for cap in @world.caps {
      if @period(cap, second) != @period(cap, first) { return reached(cap) }
    }
  }

  none
}

fn Model.send(edit self, index: Int) {
  group = @world.groups[index]
  for cap_index, cap in @world.caps {
    period = @period(cap, @now / beats_per_second)
    @used.get_or_insert((cap_index, period), 0) += cost(cap, group)
  }

  @sent.push(Message { group: index, beat: @now, end: @now + @world.beats_for(group) })
  @left[index] -= 1
  @now += @world.beats_for(group)
}

// Hours, days and sending hours all turn on a whole minute.
fn Model.idle(edit self) {
  second = @now / beats_per_second
  var next = min((second / 60 + 1) * 60, @world.horizon)
  for group in @world.groups {
    if group.ready > second { next = min(next, group.ready) }
  }

  @now = next * beats_per_second
}

// Why a group is waiting at one second of the turn that `sender` is about to take.
fn Model.reason_at(self, second: Int, index: Int, sender: Int) -> Reason {
  for cap_index, cap in @world.caps {
    if @is_full(cap_index, @world.groups[index]) { return reached(cap) }
  }

  if @is_quiet(index, second) { return :quiet }

  // A message that was too long to start before a pause goes on waiting for that pause.
  if @is_waiting(index) and @obstacle(index) is some(pause) {
    var is_over = false
    for earlier in @now / beats_per_second..second {
      if pause == :quiet and @is_quiet(index, earlier) { is_over = true }
    }

    if not is_over { return pause }
  }

  is_own = @world.groups[index].campaign == @world.groups[sender].campaign
  if is_own { @sending(sender) } else { @behind(sender) }
}

fn Model.account_for_turn(edit self, index: Int, sender: Int) {
  var beat = max(@now, @world.groups[index].ready * beats_per_second)
  end = @cut_short(index, @now + @world.beats_for(@world.groups[sender]))
  while beat < end {
    second = beat / beats_per_second
    next = min(end, (second + 1) * beats_per_second)
    reason = @reason_at(second, index, sender)
    @delays[index].get_or_insert(reason, 0) += next - beat
    beat = next
  }
}

fn Model.step(edit self) {
  for index, group in @world.groups {
    if group.expiry is some(second) and second * beats_per_second <= @now { @left[index] = 0 }
  }

  unfinished = List.filled_by(@world.groups.size, index => index).filter(index => @left[index] > 0)
  waiting = unfinished.filter(index => @is_waiting(index)).map(index => (index, @obstacle(index)))
  if waiting.first_where(((_, obstacle)) => obstacle is none)?.0 is some(sender) {
    // A message that would be cut off isn't sent, and leaves the carrier free.
    end = @now + @world.beats_for(@world.groups[sender])
    if @cut_short(sender, end) < end {
      @account_for_turn(sender, sender)
      @left[sender] = 0
      return
    }

    for index in unfinished { @account_for_turn(index, sender) }
    return @send(sender)
  }

  from = @now
  @idle()
  for (index, obstacle) in waiting {
    @delays[index].get_or_insert(obstacle else panic("nobody could send"), 0) += @cut_short(
      index, @now,
    ) - from
  }
}

pub fn run(world: World) -> Result {
  var model = Model {
    world,
    carrier_zone: load(world.zone_name),
    group_zones: world.groups.map(group => load(group.zone_name)),
    left: world.groups.map(group => group.messages),
    delays: List.filled(world.groups.size, Map<Reason, Int>()),
    now: world.start * beats_per_second,
  }

  for index, cap in world.caps {
    model.used[(index, model.period(cap, world.start))] = cap.used
  }

  while model.left.any(count => count > 0) and model.now < world.horizon * beats_per_second {
    model.step()
  }

  Result { sent: model.sent, delays: model.delays }
}
