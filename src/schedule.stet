// Plays the scheduler forward by conservative backfilling. Jobs are placed in order of priority,
// and each takes the earliest room that's left. A placed job never moves, so a later one can only
// slip into a gap that delays nobody ahead of it.
import ./cluster { Job, Machine, Positive, Time, Use, memory_at, processors_at }
import ./rules {
  Booking, Placement, are_distinct_below, booked_memory, booked_processors, could_hold, free_count,
  is_too_large_for_scope, is_complete, is_free, is_free_place, is_booked_by_rules, may_use,
  take_free_places,
}
import ./timeline { Timeline }

// `bookings` has every job that was given to `place` or `book`, in order. Only the proofs keep it.
pub type Schedule {
  pub readonly timelines: List<Timeline>,
  pub readonly bookings: ProofOnly<List<Booking>>,
}
  claim take_free_places(machines_of(@timelines), @bookings)
  claim carry_bookings(@timelines, @bookings)

pub spec fn Schedule.machines(self) -> [Machine] { machines_of(@timelines) }

spec fn machines_of(timelines: [Timeline]) -> [Machine] {
  timelines.map(timeline => timeline.machine)
}

// The work that's planned on each machine is just what was booked there.
spec fn carry_bookings(timelines: [Timeline], bookings: [Booking]) -> Bool {
  every index, timeline in timelines {
    are_uses_of(timeline.planned, bookings.filter(booking => booking.is_on(index)))
  }
}

spec fn are_uses_of(planned: [Use], bookings: [Booking]) -> Bool {
  planned.size == bookings.size and every at, booking in bookings {
    booking.placement is some(placement) and is_use_of(planned[at], booking.job, placement.start)
  }
}

spec fn is_use_of(use: Use, job: Job, start: Int) -> Bool {
  use.resources == job.resources
    and use.period.start == start
    and use.period.end == start + job.length
}

pub fn Schedule.new(machines: [Machine]) -> Schedule {
  claim result.machines() == machines and result.bookings.is_empty()
  claim result.timelines.size == machines.size
  claim every index, timeline in result.timelines {
    timeline.machine == machines[index] and timeline.planned.is_empty()
  }

  Schedule { timelines: machines.map(machine => Timeline(machine)), bookings: proof_only([]) }
}

// Whether too few of the machines that the job may use could hold it, if they were idle.
pub fn Schedule.lacks_machines_for(self, job: Job) -> Bool {
  claim result == is_too_large_for_scope(job, @machines())

  @timelines.count(timeline => timeline.machine.is_suitable_for(job)) < job.machine_count
}

// Places a job behind all that are placed already. Returns none if there's no place for it.
pub fn Schedule.place(edit self, job: Job) -> Placement? {
  claim @machines() == (old self).machines()
  claim @bookings == old @bookings + [Booking { job, placement: result }]
  claim is_booked_by_rules(@machines(), old @bookings, Booking { job, placement: result })

  // The job is added to the machines that the result names, and nothing else changes.
  claim if result is none { @timelines == old @timelines }
  claim if result is some(placement) { are_updated(old @timelines, @timelines, job, placement) }

  found = first_placement(@timelines, job)
  prove is_booked_by_rules(machines_of(@timelines), @bookings, Booking {
    job,
    placement: found,
  }) by {
    room_is_free(@timelines, @bookings, job)
  }

  @book(job, found)
  found
}

// Adds a job at a place that was found already, here or in another schedule.
pub fn Schedule.book(edit self, job: Job, found: Placement?) {
  proved require if found is some(placement) {
    is_free_place(@machines(), @bookings, job, placement)
  }

  claim @machines() == (old self).machines()
  claim @bookings == old @bookings + [Booking { job, placement: found }]

  // The job is added to the machines that the placement names, and nothing else changes.
  claim if found is none { @timelines == old @timelines }
  claim if found is some(placement) { are_updated(old @timelines, @timelines, job, placement) }

  proof room_is_free(@timelines, @bookings, job)
  @bookings = proof_only(@bookings + [Booking { job, placement: found }])
  placement = found else return
  for at, chosen in placement.machines {
    invariant every index in 0..@timelines.size {
      is_updated(
        (old @timelines)[index],
        @timelines[index],
        placement.machines[..at].has(index),
        job,
        placement.start,
      )
    }

    @timelines[chosen].plan(job, placement.start)
  }
}

spec fn are_updated(before: [Timeline], after: [Timeline], job: Job, placement: Placement) -> Bool {
  after.size == before.size and every index in 0..after.size {
    is_updated(before[index], after[index], placement.machines.has(index), job, placement.start)
  }
}

spec fn is_updated(
  before: Timeline,
  after: Timeline,
  is_chosen: Bool,
  job: Job,
  start: Time,
) -> Bool {
  after.machine == before.machine
    and if is_chosen {
      after.planned.last() is some(use)
        and is_use_of(use, job, start)
        and after.planned == before.planned + [use]
    } else {
      after.planned == before.planned
    }
}

proof fn planned_is_booked(planned: [Use], bookings: [Booking], index: Int, time: Int) {
  require are_uses_of(planned, bookings.filter(booking => booking.is_on(index)))
  claim processors_at(planned, time) == booked_processors(bookings, index, time)
  claim memory_at(planned, time) == booked_memory(bookings, index, time)

  last = bookings.last() else return
  rest = if last.is_on(index) { planned[..planned.size - 1] } else { planned }
  planned_is_booked(rest, bookings[..bookings.size - 1], index, time)
}

// The timelines and the rules agree on where there's room.
proof fn room_is_free(timelines: [Timeline], bookings: [Booking], job: Job) {
  require carry_bookings(timelines, bookings)
  claim every index, timeline in timelines {
    every start: Int {
      timeline.has_room(job, start) == is_free(machines_of(timelines), bookings, index, job, start)
    }
  }

  claim every start: Int {
    can_start(timelines, job, start)
      == (free_count(machines_of(timelines), bookings, job, start) >= job.machine_count)
  }

  prove every index, timeline in timelines {
    every start: Int {
      timeline.has_room(job, start) == is_free(machines_of(timelines), bookings, index, job, start)
    }
  } by {
    prove every time in start..start + job.length {
      processors_at(timeline.planned, time) == booked_processors(bookings, index, time)
        and memory_at(timeline.planned, time) == booked_memory(bookings, index, time)
    } by {
      planned_is_booked(timeline.planned, bookings, index, time)
    }
  }
}

// Each of the job's machines has room, and no machine with room was passed over for a later one.
spec fn takes_first_free(timelines: [Timeline], job: Job, placement: Placement) -> Bool {
  every index, timeline in timelines {
    placement.machines.has(index)
      == (timeline.has_room(job, placement.start)
        and placement.machines.any(chosen => index <= chosen))
  }
}

spec fn all_have_room(timelines: [Timeline], job: Job, starts: [Time?]) -> Bool {
  starts.size == timelines.size and every index in 0..starts.size {
    if starts[index] is some(start) { timelines[index].has_room(job, start) }
  }
}

fn first_placement(timelines: [Timeline], job: Job) -> Placement? {
  claim if result is some(placement) {
    is_complete(placement, job, timelines.size)
      and every index in placement.machines { timelines[index].has_room(job, placement.start) }
  }

  claim every time: Time {
    if is_before(time, result?.start) { not can_start(timelines, job, time) }
  }

  spec lacks_machines = is_too_large_for_scope(job, machines_of(timelines))
  claim if result is none {
    lacks_machines or job.scope.reservation is not none
  } else {
    not lacks_machines
  }

  claim if result is some(placement) { takes_first_free(timelines, job, placement) }

  // Each machine's first possible start, from `start` on.
  var starts = timelines.map(timeline => timeline.first_start(job, 0))
  loop {
    invariant all_have_room(timelines, job, starts) and skip_no_chance(timelines, job, starts)
    invariant lack_only_unfit(timelines, job, starts)

    // The job needs all of its machines at once, so it can't start before that many are ready.
    soonest = nth_earliest(starts, job.machine_count)
    prove every time: Time {
      if is_before(time, soonest) { not can_start(timelines, job, time) }
    }

    spec with_start = starts.count(start => start is not none)
    spec suitable = timelines
      .map(timeline => timeline.machine)
      .count(machine => may_use(job.scope, machine) and could_hold(machine, job))
    prove with_start <= suitable
    prove if job.scope.reservation is none { with_start == suitable }

    start = try soonest

    // Those that were ready sooner may be taken by then.
    var machines = List<Size>()
    for index, timeline in timelines {
      invariant all_have_room(timelines, job, starts) and are_distinct_below(machines, index)
      invariant skip_no_chance(timelines, job, starts) and lack_only_unfit(timelines, job, starts)
      invariant machines.size <= timelines[..index].count(each => each.has_room(job, start))
      invariant if can_start(timelines, job, start) {
        every earlier in 0..index {
          machines.has(earlier) == timelines[earlier].has_room(job, start)
        }
      }

      if starts[index] is some(ready) and ready < start {
        starts[index] = timeline.first_start(job, start)
      }

      if starts[index] == start { machines.push(index) }
      if machines.size == job.machine_count { return Placement { start, machines } }
    }
  }
}

// Counts from 1, and returns none if there are fewer than `n` times.
fn nth_earliest(starts: [Time?], n: Positive) -> Time? {
  claim every time: Int {
    if is_before(time, result) { ready_count(starts, time) < n }
  }

  claim (result is none) == (starts.count(start => start is not none) < n)

  var times = starts.filter_map(start => start)
  prove every time: Int {
    ready_count(starts, time) == times.count(each => each <= time)
  }

  if times.size < n { return none }
  if n == 1 { return times.min() }  // Most jobs use one machine, and this saves them the sort.

  times.sort()
  prove every time: Int {
    if time < times[n - 1] { times.count(each => each <= time) < n }
  } by {
    count_join(times[..n - 1], times[n - 1..], each => each <= time)
  }

  times[n - 1]
}

// Here none means never.
spec fn is_before(time: Int, start: Time?) -> Bool { not (start is some(known) and known <= time) }

spec fn can_start(timelines: [Timeline], job: Job, time: Int) -> Bool {
  timelines.count(timeline => timeline.has_room(job, time)) >= job.machine_count
}

spec fn ready_count(starts: [Time?], time: Int) -> Int {
  starts.count(start => not is_before(time, start))
}

// No machine's start has moved past a time when it could have been one of the job's machines.
spec fn skip_no_chance(timelines: [Timeline], job: Job, starts: [Time?]) -> Bool {
  starts.size == timelines.size and every index in 0..starts.size {
    every time: Time {
      if is_before(time, starts[index]) and can_start(timelines, job, time) {
        not timelines[index].has_room(job, time)
      }
    }
  }
}

// A machine has no start if it's too small or the job may not use it. Any other has one, unless the
// job's reservation ends too soon.
spec fn lack_only_unfit(timelines: [Timeline], job: Job, starts: [Time?]) -> Bool {
  starts.size == timelines.size and every index in 0..starts.size {
    machine = timelines[index].machine
    is_suitable = may_use(job.scope, machine) and could_hold(machine, job)
    if starts[index] is none {
      not is_suitable or job.scope.reservation is not none
    } else {
      is_suitable
    }
  }
}
