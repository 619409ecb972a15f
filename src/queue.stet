// Decides who goes next on one carrier: the first batch in the queue that's able to send.
import ./carrier { Carrier, Tick }
import ./schedule { Batch, Schedule }

// Waiting batches whose messages have the same size and sending hours. Whatever stops one stops
// them all, so each step only has to look at the first of each lane. A lane is never empty.
type Lane { batches: Heap<Size> }

fn Lane.first(self) -> Size { @batches.peek() else panic("an empty lane is removed") }

fn is_ahead(a: Size, b: Size) -> Bool { a < b }

fn share_a_lane(a: Batch, b: Batch) -> Bool {
  a.parts == b.parts
    and a.hours.clock.name == b.hours.clock.name
    and a.hours.windows == b.hours.windows
}

type Queue {
  schedule: Schedule,
  arrivals: List<Size>,  // The batches that aren't ready yet. The last one is ready first.
  lanes: List<Lane> = [],
}

// Schedules the batches, which are in queue order, from the second `start` to the second `horizon`.
pub fn serve(
  take carrier: Carrier,
  take batches: List<Batch>,
  start: Int,
  horizon: Int,
) -> Schedule {
  var arrivals = List.filled_by(batches.size, index => Size(index))
  arrivals.retain(index => batches[index].messages > 0)
  arrivals.sort_by(index => -batches[index].ready)

  var queue = Queue { schedule: Schedule(carrier, batches, start, horizon), arrivals }
  while not queue.is_empty() and not queue.schedule.is_over() {
    queue.admit_arrivals()
    queue.advance()
  }

  queue.schedule
}

fn Queue.is_empty(self) -> Bool { @lanes.is_empty() and @arrivals.is_empty() }

fn Queue.next_arrival(self) -> Tick? {
  @arrivals.last().map(batch => @schedule.tick_at(@schedule.batches[batch].ready))
}

fn Queue.admit_arrivals(edit self) {
  while @next_arrival() is some(tick) and tick <= @schedule.now {
    batch = @arrivals.pop() else panic("there's a next arrival")
    found = @lanes.find_where(
      lane => share_a_lane(@schedule.batches[lane.first()], @schedule.batches[batch])
    )
    match found {
      some(index) => @lanes[index].batches.push(batch, is_ahead)
      none => @lanes.push(Lane { batches: Heap.of([batch], is_ahead) })
    }
  }
}

// Moves through one period of constant rate, in which one batch sends or the carrier is idle.
fn Queue.advance(edit self) {
  var until = @next_arrival() else Tick.max_value()
  var chosen: Size? = none
  for index, lane in @lanes {
    outlook = @schedule.outlook(lane.first())
    until = min(until, outlook.until)
    if outlook.obstacle is not none { continue }
    if chosen is some(other) and is_ahead(@lanes[other].first(), lane.first()) { continue }
    chosen = index
  }

  index = chosen else return @schedule.wait(until)
  batch = @lanes[index].first()
  @schedule.send(batch, until)
  if @schedule.waiting[batch] == 0 {
    @lanes[index].batches.pop(is_ahead)
    if @lanes[index].batches.is_empty() { _ = @lanes.swap_remove(index) }
  }
}
