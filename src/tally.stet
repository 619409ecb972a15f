// Counts what became of the messages that were submitted.
import ./carrier { Count, Tick }
import ./schedule { Run, Schedule, end_of, ended, ended_in, sent }

// Messages are `in_time` or `late` for their deadline, or still `waiting` when the forecast ends.
pub type Tally {
  pub readonly submitted: Int = 0,
  pub readonly in_time: Int = 0,
  pub readonly late: Int = 0,
  pub readonly waiting: Int = 0,
}
  claim @in_time >= 0 and @late >= 0 and @waiting >= 0
  claim @in_time + @late + @waiting == @submitted

pub fn Tally.zero() -> Tally { Tally {} }

pub fn Tally.sent(self) -> Int {
  claim result + @waiting == @submitted

  @in_time + @late
}

pub fn Tally.left_at_deadline(self) -> Int {
  claim @in_time + result == @submitted

  @late + @waiting
}

pub fn Tally.plus(self, other: Tally) -> Tally {
  claim result.submitted == @submitted + other.submitted
  claim result.in_time == @in_time + other.in_time and result.waiting == @waiting + other.waiting

  Tally {
    submitted: @submitted + other.submitted,
    in_time: @in_time + other.in_time,
    late: @late + other.late,
    waiting: @waiting + other.waiting,
  }
}

// Returns a tally for each of the schedule's batches, given each one's deadline.
pub fn count(schedule: Schedule, deadlines: [Tick]) -> List<Tally> {
  require deadlines.size == schedule.batches.size
  claim result.size == deadlines.size
  claim every batch, tally in result {
    tally.submitted == schedule.batches[batch].messages
      and tally.in_time + tally.late == sent(schedule.runs, batch)
      and tally.in_time == ended(schedule.runs, batch, deadlines[batch])
  }

  // If no message is counted as late, none is sent after its deadline.
  claim every run in schedule.runs {
    if result[run.batch].late == 0 and run.messages > 0 { end_of(run) <= deadlines[run.batch] }
  }

  // And a message is only counted as late if one is.
  claim every batch, tally in result {
    tally.late == 0
      or any run in schedule.runs { run.batch == batch and end_of(run) > deadlines[batch] }
  }

  var in_time = List.filled(deadlines.size, 0), late = List.filled(deadlines.size, 0)
  for at, run in schedule.runs {
    invariant every batch in 0..deadlines.size {
      in_time[batch] >= 0
        and late[batch] >= 0
        and in_time[batch] + late[batch] == sent(schedule.runs[..at], batch)
        and in_time[batch] == ended(schedule.runs[..at], batch, deadlines[batch])
    }

    done = done_by(run, deadlines[run.batch])
    in_time[run.batch] += done
    late[run.batch] += run.messages - done
  }

  List.filled_by(deadlines.size, batch => Tally {
    submitted: schedule.batches[batch].messages,
    in_time: in_time[batch],
    late: late[batch],
    waiting: schedule.waiting[batch],
  })
}

// A message that's only partly sent at the deadline doesn't count.
fn done_by(run: Run, deadline: Tick) -> Count {
  claim result <= run.messages and result == ended_in(run, deadline)
  claim result == 0 or run.from + result * run.slot <= deadline
  claim result == run.messages or run.from + (result + 1) * run.slot > deadline

  if deadline >= run.end() { return run.messages }
  if deadline <= run.from { return 0 }
  Count((deadline - run.from) / run.slot)
}
