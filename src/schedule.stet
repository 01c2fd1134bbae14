// Plays the scheduler forward by conservative backfilling. Jobs are placed in order of priority,
// and each takes the earliest room that's left. A placed job never moves, so a later one can only
// slip into a gap that delays nobody ahead of it.
import sorted
import ./cluster { Job, Machine, Time }
import ./timeline { Timeline }

pub type Schedule { pub readonly timelines: List<Timeline> }

// `machines` has positions in the list that the schedule was made from.
pub data Placement { start: Time, machines: List<Size> }

pub fn Schedule.new(machines: [Machine]) -> Schedule {
  Schedule { timelines: machines.map(machine => Timeline(machine)) }
}

// Places a job behind all that are placed already. Returns none if the cluster is too small for it.
pub fn Schedule.place(edit self, job: Job) -> Placement? {
  placement = try first_placement(@timelines, job)
  for index in placement.machines { @timelines[index].plan(job, placement.start) }
  placement
}

fn first_placement(timelines: [Timeline], job: Job) -> Placement? {
  // Each machine's first possible start, from `start` on.
  var starts = timelines.map(timeline => timeline.first_start(job, 0))
  loop {
    // The job needs all of its machines at once, so it can't start before that many are ready.
    start = try nth_earliest(starts, job.machine_count)

    // Those that were ready sooner may be taken by then.
    var machines = List<Size>()
    for index, timeline in timelines {
      if starts[index] is some(ready) and ready < start {
        starts[index] = timeline.first_start(job, start)
      }

      if starts[index] == start { machines.push(index) }
      if machines.size == job.machine_count { return Placement { start, machines } }
    }
  }
}

// Counts from 1, and returns none if there are fewer than `n` times.
fn nth_earliest(starts: [Time?], n: Int) -> Time? {
  var times = starts.filter_map(start => start)
  if times.size < n { return none }

  sorted.select_nth(edit times, n - 1, (a, b) => a < b)
  times[n - 1]
}
