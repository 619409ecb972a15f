// Counts what became of the messages that were submitted.
import ./carrier { Count, Tick }
import ./schedule { Run, Schedule }

// Messages are `in_time` or `late` for their deadline, or still `waiting` when the forecast ends.
pub type Tally {
  pub readonly submitted: Int = 0,
  pub readonly in_time: Int = 0,
  pub readonly late: Int = 0,
  pub readonly waiting: Int = 0,
}

pub fn Tally.zero() -> Tally { Tally {} }

pub fn Tally.sent(self) -> Int { @in_time + @late }

pub fn Tally.left_at_deadline(self) -> Int { @late + @waiting }

pub fn Tally.plus(self, other: Tally) -> Tally {
  Tally {
    submitted: @submitted + other.submitted,
    in_time: @in_time + other.in_time,
    late: @late + other.late,
    waiting: @waiting + other.waiting,
  }
}

// Returns a tally for each of the schedule's batches, given each one's deadline.
pub fn count(schedule: Schedule, deadlines: [Tick]) -> List<Tally> {
  require deadlines.size == schedule.batches.size

  var in_time = List.filled(deadlines.size, 0), late = List.filled(deadlines.size, 0)
  for run in schedule.runs {
    done = done_by(run, deadlines[run.batch])
    in_time[run.batch] += done
    late[run.batch] += run.messages - done
  }

  List.filled_by(deadlines.size, batch => Tally {
    submitted: schedule.batches[batch].messages,
    in_time: in_time[batch],
    late: late[batch],
    waiting: schedule.waiting[batch],
  })
}

// A message that's only partly sent at the deadline doesn't count.
fn done_by(run: Run, deadline: Tick) -> Count {
  if deadline >= run.end() { return run.messages }
  if deadline <= run.from { return 0 }
  Count((deadline - run.from) / run.slot)
}
