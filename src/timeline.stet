// One machine, with the work that the forecast has planned on it.
import ./cluster { Job, Machine, Period, Resources, Time, Use, memory_at, processors_at }
import ./rules { could_hold, is_open_to, may_use }
import ./usage { Usage }

// A job in a reservation looks for room in `usage`, and any other in `usage_or_reserved`.
pub type Timeline {
  pub readonly machine: Machine,
  pub readonly planned: List<Use>,
  usage: Usage,
  usage_or_reserved: Usage,
}
  // While any planned work runs, the machine has the processors and memory for all that's on it.
  claim every use in @planned {
    every time in use.period.start..use.period.end {
      processors_at(@machine.running + @planned, time) <= @machine.capacity.processors
        and memory_at(@machine.running + @planned, time) <= @machine.capacity.memory
    }
  }

  // No planned work runs into maintenance.
  claim every use in @planned {
    every closed in @machine.maintenance {
      use.period.end <= closed.start or closed.end <= use.period.start
    }
  }

  claim @usage.added == @machine.running + maintenance_uses(@machine) + @planned
  claim @usage_or_reserved.added
    == @machine.running + maintenance_uses(@machine) + reservation_uses(@machine) + @planned

// Maintenance counts as a use of the whole machine. Every job needs a processor, so none fits
// beside it.
fn maintenance_uses(machine: Machine) -> List<Use> {
  machine.maintenance.map(period => Use { period, resources: machine.capacity })
}

// So does a reservation, to a job that has to keep out of it.
fn reservation_uses(machine: Machine) -> List<Use> {
  machine.reservations.map(held => Use { period: held.closed, resources: machine.capacity })
}

proof fn maintenance_adds_nothing_else(machine: Machine, time: Int) {
  claim if every closed in machine.maintenance { not closed.covers(time) } {
    processors_at(maintenance_uses(machine), time) == 0
      and memory_at(maintenance_uses(machine), time) == 0
  }
}

proof fn reservations_add_nothing_else(machine: Machine, time: Int) {
  claim if every held in machine.reservations { not held.closed.covers(time) } {
    processors_at(reservation_uses(machine), time) == 0
      and memory_at(reservation_uses(machine), time) == 0
  } else {
    processors_at(reservation_uses(machine), time) >= machine.capacity.processors
  }
}

pub fn Timeline.new(machine: Machine) -> Timeline {
  claim result.machine == machine and result.planned.is_empty()

  var usage = Usage()
  for use in machine.running + maintenance_uses(machine) { usage.add(use) }

  var usage_or_reserved = copy usage
  for use in reservation_uses(machine) { usage_or_reserved.add(use) }
  Timeline { machine, planned: [], usage, usage_or_reserved }
}

pub spec fn Timeline.has_room_at(self, need: Resources, time: Int) -> Bool {
  processors_at(@machine.running + @planned, time) + need.processors <= @machine.capacity.processors
    and memory_at(@machine.running + @planned, time) + need.memory <= @machine.capacity.memory
    and every closed in @machine.maintenance { not closed.covers(time) }
}

pub spec fn Timeline.has_room(self, job: Job, start: Int) -> Bool {
  start >= job.submitted and every time in start..start + job.length {
    @has_room_at(job.resources, time) and is_open_to(job.scope, @machine, time)
  }
}

// Returns the first time, from `not_before` on, at which this machine can run its share of the job
// to the end. Returns none if there's no such time.
pub fn Timeline.first_start(self, job: Job, not_before: Time) -> Time? {
  spec is_suitable = may_use(job.scope, @machine) and could_hold(@machine, job)
  claim if result is none {
    not is_suitable or job.scope.reservation is not none
  } else {
    is_suitable
  }

  claim if result is none {
    every start: Int {
      if start >= not_before { not @has_room(job, start) }
    }
  }

  claim if result is some(found) { found >= not_before and @has_room(job, found) }
  claim if result is some(found) {
    every start in not_before..found { not @has_room(job, start) }
  }

  if not @machine.is_suitable_for(job) { return none }

  spare = Resources {
    processors: @machine.capacity.processors - job.resources.processors,
    memory: @machine.capacity.memory - job.resources.memory,
  }

  prove every time: Int {
    @usage.is_within_at(spare, time) == @has_room_at(job.resources, time)
  } by {
    maintenance_adds_nothing_else(@machine, time)
  }

  prove every time: Int {
    @usage_or_reserved.is_within_at(spare, time)
      == (@usage.is_within_at(spare, time)
        and every held in @machine.reservations { not held.closed.covers(time) })
  } by {
    reservations_add_nothing_else(@machine, time)
  }

  earliest = max(not_before, job.submitted)
  name = job.scope.reservation else return @usage_or_reserved.first_gap(spare, job.length, earliest)
  own = try @machine.reservations.first_where(held => held.name == name)
  start = @usage.first_gap(spare, job.length, max(earliest, own.start))
  if start + job.length <= own.end { start } else { none }
}

pub fn Timeline.plan(edit self, job: Job, start: Time) {
  proved require @has_room(job, start)
  claim @machine == old @machine
  claim @planned == old @planned + [job.use_from(start)]

  // If the job overlapped some maintenance, the later of their starts would be in both.
  prove every closed in @machine.maintenance {
    if closed.start < start + job.length and start < closed.end {
      @has_room_at(job.resources, max(start, closed.start))
    }
  }

  use = job.use_from(start)
  @usage.add(use)
  @usage_or_reserved.add(use)
  @planned.push(use)
}
