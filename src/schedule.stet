// Plays the scheduler forward by conservative backfilling. Jobs are placed in order of priority,
// and each takes the earliest room that's left. A placed job never moves, so a later one can only
// slip into a gap that delays nobody ahead of it.
import ./cluster { Job, Machine, Positive, Time }
import ./timeline { Timeline }

pub type Schedule { pub readonly timelines: List<Timeline> }

// `machines` has positions in the list that the schedule was made from.
pub data Placement { start: Time, machines: List<Size> }

pub fn Schedule.new(machines: [Machine]) -> Schedule {
  claim result.timelines.size == machines.size
  claim every index, timeline in result.timelines {
    timeline.machine == machines[index] and timeline.planned.is_empty()
  }

  Schedule { timelines: machines.map(machine => Timeline(machine)) }
}

// Places a job behind all that are placed already. Returns none if the cluster is too small for it.
pub fn Schedule.place(edit self, job: Job) -> Placement? {
  // The job starts as soon as enough machines have room, and is refused only if they never do.
  claim every time: Time {
    if is_before(time, result?.start) { not can_start(old @timelines, job, time) }
  }

  claim (result is none) == is_too_large(job, (old @timelines).map(timeline => timeline.machine))
  claim if result is none { @timelines == old @timelines }
  claim if result is some(placement) { takes_first_free(old @timelines, job, placement) }
  claim if result is some(placement) { is_complete(placement, job, @timelines.size) }

  // The job is added to the machines that the result names, and nothing else changes.
  claim @timelines.size == (old @timelines).size
  claim if result is some(placement) {
    every index in 0..@timelines.size {
      is_updated(
        (old @timelines)[index],
        @timelines[index],
        placement.machines.has(index),
        job,
        placement.start,
      )
    }
  }

  placement = try first_placement(@timelines, job)
  for at, chosen in placement.machines {
    invariant every index in 0..@timelines.size {
      is_updated(
        (old @timelines)[index],
        @timelines[index],
        placement.machines[..at].has(index),
        job,
        placement.start,
      )
    }

    @timelines[chosen].plan(job, placement.start)
  }

  placement
}

spec fn is_updated(
  before: Timeline,
  after: Timeline,
  is_chosen: Bool,
  job: Job,
  start: Time,
) -> Bool {
  after.machine == before.machine
    and after.planned
      == if is_chosen { before.planned + [job.use_from(start)] } else { before.planned }
}

// The job has as many machines as it asked for, and they're all different.
spec fn is_complete(placement: Placement, job: Job, machine_count: Int) -> Bool {
  placement.machines.size == job.machine_count
    and are_distinct_below(placement.machines, machine_count)
}

// Even if they were all idle, too few of the machines could hold the job.
pub spec fn is_too_large(job: Job, machines: [Machine]) -> Bool {
  machines.count(machine => machine.capacity.can_hold(job.resources)) < job.machine_count
}

// Each of the job's machines has room, and no machine with room was passed over for a later one.
spec fn takes_first_free(timelines: [Timeline], job: Job, placement: Placement) -> Bool {
  every index, timeline in timelines {
    placement.machines.has(index)
      == (timeline.has_room(job, placement.start)
        and placement.machines.any(chosen => index <= chosen))
  }
}

spec fn are_distinct_below(indexes: [Size], limit: Int) -> Bool {
  every i in 0..indexes.size {
    indexes[i] < limit and every j in 0..i { indexes[j] != indexes[i] }
  }
}

spec fn all_have_room(timelines: [Timeline], job: Job, starts: [Time?]) -> Bool {
  starts.size == timelines.size and every index in 0..starts.size {
    if starts[index] is some(start) { timelines[index].has_room(job, start) }
  }
}

fn first_placement(timelines: [Timeline], job: Job) -> Placement? {
  claim if result is some(placement) {
    is_complete(placement, job, timelines.size)
      and every index in placement.machines { timelines[index].has_room(job, placement.start) }
  }

  claim every time: Time {
    if is_before(time, result?.start) { not can_start(timelines, job, time) }
  }

  claim (result is none) == is_too_large(job, timelines.map(timeline => timeline.machine))
  claim if result is some(placement) { takes_first_free(timelines, job, placement) }

  // Each machine's first possible start, from `start` on.
  var starts = timelines.map(timeline => timeline.first_start(job, 0))
  loop {
    invariant all_have_room(timelines, job, starts) and skip_no_chance(timelines, job, starts)
    invariant lack_only_small(timelines, job, starts)

    // The job needs all of its machines at once, so it can't start before that many are ready.
    soonest = nth_earliest(starts, job.machine_count)
    prove every time: Time {
      if is_before(time, soonest) { not can_start(timelines, job, time) }
    }

    prove starts.count(start => start is not none)
      == timelines
        .map(timeline => timeline.machine)
        .count(machine => machine.capacity.can_hold(job.resources))

    start = try soonest

    // Those that were ready sooner may be taken by then.
    var machines = List<Size>()
    for index, timeline in timelines {
      invariant all_have_room(timelines, job, starts) and are_distinct_below(machines, index)
      invariant skip_no_chance(timelines, job, starts) and lack_only_small(timelines, job, starts)
      invariant machines.size <= timelines[..index].count(each => each.has_room(job, start))
      invariant if can_start(timelines, job, start) {
        every earlier in 0..index {
          machines.has(earlier) == timelines[earlier].has_room(job, start)
        }
      }

      if starts[index] is some(ready) and ready < start {
        starts[index] = timeline.first_start(job, start)
      }

      if starts[index] == start { machines.push(index) }
      if machines.size == job.machine_count { return Placement { start, machines } }
    }
  }
}

// Counts from 1, and returns none if there are fewer than `n` times.
fn nth_earliest(starts: [Time?], n: Positive) -> Time? {
  claim every time: Int {
    if is_before(time, result) { ready_count(starts, time) < n }
  }

  claim (result is none) == (starts.count(start => start is not none) < n)

  var times = starts.filter_map(start => start)
  prove every time: Int {
    ready_count(starts, time) == times.count(each => each <= time)
  }

  if times.size < n { return none }
  if n == 1 { return times.min() }  // Most jobs use one machine, and this saves them the sort.

  times.sort()
  prove every time: Int {
    if time < times[n - 1] { times.count(each => each <= time) < n }
  } by {
    count_join(times[..n - 1], times[n - 1..], each => each <= time)
  }

  times[n - 1]
}

// Here none means never.
spec fn is_before(time: Int, start: Time?) -> Bool { not (start is some(known) and known <= time) }

spec fn can_start(timelines: [Timeline], job: Job, time: Int) -> Bool {
  timelines.count(timeline => timeline.has_room(job, time)) >= job.machine_count
}

spec fn ready_count(starts: [Time?], time: Int) -> Int {
  starts.count(start => not is_before(time, start))
}

// No machine's start has moved past a time when it could have been one of the job's machines.
spec fn skip_no_chance(timelines: [Timeline], job: Job, starts: [Time?]) -> Bool {
  starts.size == timelines.size and every index in 0..starts.size {
    every time: Time {
      if is_before(time, starts[index]) and can_start(timelines, job, time) {
        not timelines[index].has_room(job, time)
      }
    }
  }
}

// The machines that have no start are those that are too small.
spec fn lack_only_small(timelines: [Timeline], job: Job, starts: [Time?]) -> Bool {
  starts.size == timelines.size and every index in 0..starts.size {
    (starts[index] is not none) == timelines[index].machine.capacity.can_hold(job.resources)
  }
}
