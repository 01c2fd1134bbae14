// The scheduler's rules, stated on plain lists for the claims to use. They share no code with the
// schedule that's proved to follow them.
import ./cluster { Job, Machine, Scope, Time, memory_at, processors_at }

// `machines` has positions in the list of machines.
pub data Placement { start: Time, machines: List<Size> }

// A job that has had its turn. It has no placement if it was refused.
pub data Booking { job: Job, placement: Placement? }

// Each job from position `first` on was placed by the rules, around those before it in the list.
pub spec fn follow_rules(machines: [Machine], bookings: [Booking], first: Int) -> Bool {
  every at, booking in bookings {
    if at >= first { is_booked_by_rules(machines, bookings[..at], booking) }
  }
}

// However it was chosen, each job's place was free, around those before it in the list.
pub spec fn take_free_places(machines: [Machine], bookings: [Booking]) -> Bool {
  every at, booking in bookings {
    if booking.placement is some(placement) {
      is_free_place(machines, bookings[..at], booking.job, placement)
    }
  }
}

pub spec fn is_free_place(
  machines: [Machine],
  earlier: [Booking],
  job: Job,
  placement: Placement,
) -> Bool {
  is_complete(placement, job, machines.size) and every index in placement.machines {
    is_free(machines, earlier, index, job, placement.start)
  }
}

// The job starts as soon as enough machines are free, and is refused only if they never are.
pub spec fn is_booked_by_rules(machines: [Machine], earlier: [Booking], booking: Booking) -> Bool {
  job = booking.job
  placement = booking.placement else return has_no_place(machines, earlier, job)
  is_complete(placement, job, machines.size)
    and not is_too_large_for_scope(job, machines)
    and (every time in 0..placement.start {
      free_count(machines, earlier, job, time) < job.machine_count
    })
    and every index in 0..machines.size {
      // Each of its machines is free, and no free one was passed over for a later one.
      placement.machines.has(index)
        == (is_free(machines, earlier, index, job, placement.start)
          and placement.machines.any(chosen => index <= chosen))
    }
}

// Only a job in a reservation can run out of time. Any other waits for as long as it has to.
pub spec fn has_no_place(machines: [Machine], earlier: [Booking], job: Job) -> Bool {
  (job.scope.reservation is not none or is_too_large_for_scope(job, machines))
    and every time: Time { free_count(machines, earlier, job, time) < job.machine_count }
}

// Even if they were all idle, too few of the machines could hold the job.
pub spec fn is_too_large_for_cluster(job: Job, machines: [Machine]) -> Bool {
  machines.count(machine => could_hold(machine, job)) < job.machine_count
}

// The same, of the machines that the job may use.
pub spec fn is_too_large_for_scope(job: Job, machines: [Machine]) -> Bool {
  machines.count(machine => may_use(job.scope, machine) and could_hold(machine, job))
    < job.machine_count
}

pub spec fn could_hold(machine: Machine, job: Job) -> Bool {
  job.resources.processors <= machine.capacity.processors
    and job.resources.memory <= machine.capacity.memory
}

pub spec fn may_use(scope: Scope, machine: Machine) -> Bool {
  (if scope.partition is some(name) { machine.partitions.has(name) } else { true })
    and if scope.reservation is some(name) {
      machine.reservations.any(held => held.name == name)
    } else {
      true
    }
}

// The job keeps to its partition, and to its reservation or else out of them all.
pub spec fn is_open_to(scope: Scope, machine: Machine, time: Int) -> Bool {
  may_use(scope, machine)
    and if scope.reservation is some(name) {
      machine.reservations.first_where(held => held.name == name) is some(own)
        and own.start <= time < own.end
    } else {
      every held in machine.reservations { not held.closed.covers(time) }
    }
}

// The job has as many machines as it asked for, and they're all different.
pub spec fn is_complete(placement: Placement, job: Job, machine_count: Int) -> Bool {
  placement.machines.size == job.machine_count
    and are_distinct_below(placement.machines, machine_count)
}

pub spec fn are_distinct_below(indexes: [Size], limit: Int) -> Bool {
  every i in 0..indexes.size {
    indexes[i] < limit and every j in 0..i { indexes[j] != indexes[i] }
  }
}

pub spec fn free_count(machines: [Machine], bookings: [Booking], job: Job, start: Int) -> Int {
  range_list(0, machines.size).count(index => is_free(machines, bookings, index, job, start))
}

// The machine at `index` could run its share of the job from `start` to the end.
pub spec fn is_free(
  machines: [Machine],
  bookings: [Booking],
  index: Int,
  job: Job,
  start: Int,
) -> Bool {
  machine = machines.get(index) else return false
  start >= job.submitted and every time in start..start + job.length {
    processors_at(machine.running, time)
          + booked_processors(bookings, index, time)
          + job.resources.processors
        <= machine.capacity.processors
      and memory_at(machine.running, time)
          + booked_memory(bookings, index, time)
          + job.resources.memory
        <= machine.capacity.memory
      and is_open_to(job.scope, machine, time)
      and every closed in machine.maintenance { not closed.covers(time) }
  }
}

pub spec fn booked_processors(bookings: [Booking], index: Int, time: Int) -> Int {
  bookings.sum(booking => if booking.holds(index, time) {
    Int(booking.job.resources.processors)
  } else {
    0
  })
}

pub spec fn booked_memory(bookings: [Booking], index: Int, time: Int) -> Int {
  bookings.sum(booking => if booking.holds(index, time) {
    Int(booking.job.resources.memory)
  } else {
    0
  })
}

pub spec fn Booking.is_on(self, index: Int) -> Bool {
  @placement is some(placement) and placement.machines.any(chosen => chosen == index)
}

pub spec fn Booking.holds(self, index: Int, time: Int) -> Bool {
  @is_on(index)
    and @placement is some(placement)
    and placement.start <= time < placement.start + @job.length
}

// Whatever else the rules say, a machine that has a booked job has the processors and memory for
// all that's on it, and isn't in maintenance.
pub proof fn rules_do_no_harm(machines: [Machine], bookings: [Booking], index: Int, time: Int) {
  require take_free_places(machines, bookings)
  require bookings.any(booking => booking.holds(index, time))
  claim machines.get(index) is some(machine)
    and processors_at(machine.running, time) + booked_processors(bookings, index, time)
      <= machine.capacity.processors
    and memory_at(machine.running, time) + booked_memory(bookings, index, time)
      <= machine.capacity.memory
    and every closed in machine.maintenance { not closed.covers(time) }

  last = bookings.size - 1
  if not bookings[last].holds(index, time) {
    rules_do_no_harm(machines, bookings[..last], index, time)
  }
}

// Nor is a job ever on a machine outside its partition or its reservation, or in a reservation if
// it has none.
pub proof fn no_job_trespasses(
  machines: [Machine],
  bookings: [Booking],
  at: Size,
  index: Int,
  time: Int,
) {
  require take_free_places(machines, bookings)
  require at < bookings.size and bookings[at].holds(index, time)

  spec scope = bookings[at].job.scope
  claim 0 <= index < machines.size
  claim if scope.partition is some(name) { machines[index].partitions.has(name) }
  claim if scope.reservation is some(name) {
    machines[index].reservations.any(held => held.name == name and held.start <= time < held.end)
  } else {
    not machines[index].reservations.any(held => held.closed.covers(time))
  }
}

// Nor does a job hold any machine before it's submitted.
pub proof fn no_job_starts_early(
  machines: [Machine],
  bookings: [Booking],
  at: Size,
  index: Int,
  time: Int,
) {
  require take_free_places(machines, bookings)
  require at < bookings.size and bookings[at].holds(index, time)
  claim time >= bookings[at].job.submitted
}

// The rules allow a job only one start and one set of machines, so they decide the whole forecast.
pub proof fn rules_leave_no_choice(
  machines: [Machine],
  earlier: [Booking],
  a: Booking,
  b: Booking,
) {
  require a.job == b.job
    and is_booked_by_rules(machines, earlier, a)
    and is_booked_by_rules(machines, earlier, b)
  claim a.placement?.start == b.placement?.start
  claim every index: Int { a.is_on(index) == b.is_on(index) }

  if a.placement is some(placed) { enough_are_free(machines, earlier, a.job, placed) }
  if b.placement is some(placed) { enough_are_free(machines, earlier, a.job, placed) }
  first = a.placement else return
  second = b.placement else return

  // One's machines are among the other's, and there are as many.
  if every index in first.machines { second.machines.has(index) } {
    pigeonhole(first.machines, index => index, second.machines)
  } else {
    pigeonhole(second.machines, index => index, first.machines)
  }
}

proof fn enough_are_free(machines: [Machine], earlier: [Booking], job: Job, placement: Placement) {
  require is_booked_by_rules(machines, earlier, Booking { job, placement })
  claim free_count(machines, earlier, job, placement.start) >= job.machine_count

  free = range_list(0, machines.size)
    .filter(index => is_free(machines, earlier, index, job, placement.start))
  prove every index in placement.machines { free.has(Int(index)) } by {
    prove range_list(0, machines.size)[index] == index
  }

  pigeonhole(placement.machines, index => Int(index), free)
}
