// Joins what the two servers reported into one picture of the cluster, with times counted from now.
part by_machine, mismatches

import json { Json }
import ./choices { Choices }
import ./cluster {
  Job, Machine, Period, Positive, Reserved, Resources, Scope, Time, Use, memory_at, processors_at,
}
import ./queue { Queue, ReportedLimit, RunningJob, WaitingJob, time_limit }
import ./roster { Roster }
import ./rounding {
  closed_period, is_reserved_as, is_whole_second, micros_at, overrun_by, reserved,
  seconds_rounded_up, touches,
}
import ./windows { Reservation, Window }

pub data ListedMachine {
  name: Text,
  processors: u32,
  memory_mb: u32,
  is_down: Bool = false,
  partitions: List<Text> = [],
}

pub ListedMachine is Json { is_down as "down" }

pub data QueuedJob { priority: Int, job: Job }

// `machines` leaves out those that stay down, and `coming_back` of them are down only until their
// maintenance ends. `waiting` is in the scheduler's order.
pub data Snapshot {
  machines: List<Machine>,
  coming_back: Size = 0,
  waiting: List<QueuedJob>,
  choices: Choices = Choices {},
}

pub fn Snapshot.new(
  queue: Queue,
  listed: [ListedMachine],
  maintenance: [Window],
  reservations: [Reservation],
  now: Moment,
) -> Snapshot {
  // The forecast's seconds have to be the servers' seconds, or rounding would shorten every gap.
  proved require is_whole_second(now)

  // The lists are refused exactly when they disagree about which machines there are, some period
  // that isn't past doesn't end after it starts, or two such reservations have one name.
  spec names = listed.map(entry => entry.name)
  spec unfinished = reservations.filter(entry => not is_ignored(entry.window, now))
  claim succeeds
    == (has_no_repeats(listed)
      and every job in queue.running { are_listed(job.machines, names) }
      and every entry in maintenance { is_ignored(entry, now) or is_accepted(entry, names) }
      and are_accepted(unfinished, names))

  // The machines are those that are up or will come back, and each has all of its own jobs,
  // maintenance, partitions and reservations.
  spec usable =
    listed.filter(entry => not entry.is_down or is_maintained(entry.name, maintenance, now))
  claim if succeeds {
    result.machines.size == usable.size and every index, machine in result.machines {
      has_capacity(machine, usable[index])
        and machine.partitions == usable[index].partitions
        and carries_jobs(machine.running, usable[index].name, queue.running, now)
        and follows_maintenance(machine.maintenance, usable[index].name, maintenance, now)
        and follows_reservations(machine.reservations, usable[index].name, unfinished, now)
    }
  }

  // No job is let into another's reservation by the rounding of its own.
  claim if succeeds {
    every index, machine in result.machines {
      overruns_none(machine.reservations, usable[index].name, unfinished, now)
    }
  }

  // A machine that's down isn't open for work now, or counted as up.
  claim if succeeds {
    every index, machine in result.machines {
      if usable[index].is_down { machine.maintenance.any(period => period.covers(0)) }
    }
  }

  claim if succeeds {
    result.machines.size - result.coming_back == listed.count(entry => not entry.is_down)
  }

  // Every waiting job is there, in the scheduler's order, and asks for what the server said.
  spec in_order = queue.waiting_in_order()
  claim if succeeds {
    result.waiting.size == in_order.size
      and every index, entry in result.waiting { is_same_request(entry, in_order[index]) }
  }

  // The class may name the partitions of any listed machine, and any reservation that isn't past.
  claim if succeeds {
    result.choices.are_those_of(listed)
      and result.choices.reservations == unfinished.map(entry => entry.name)
  }

  current_maintenance = maintenance.filter(window => not window.is_past(now))
  current_reservations = reservations.filter(entry => not entry.window.is_past(now))
  prove current_reservations == unfinished

  known = roster_of(listed)
  check_jobs(queue.running, known)
  check_maintenance(current_maintenance, known)
  check_reservations(current_reservations, known)

  running = jobs_by_machine(queue.running, known, now)
  closed = maintenance_by_machine(current_maintenance, known, now)
  held = reservations_by_machine(current_reservations, known, now)

  // The maintenance that's past would have closed nothing.
  prove every at, name in known.names { follows_maintenance(closed[at], name, maintenance, now) }

  maintained = names_in_maintenance(listed, maintenance, now)
  serving = listed.filter(entry => not entry.is_down or maintained.has(entry.name))
  prove serving == usable
  machines = serving.map(entry => {
    at = known.position_of(entry.name)
    Machine {
      capacity: Resources { processors: entry.processors, memory: entry.memory_mb },
      running: running[at],
      maintenance: closed[at],
      partitions: entry.partitions,
      reservations: held[at],
    }
  })

  Snapshot {
    machines,
    coming_back: serving.count(entry => entry.is_down),
    waiting: queue.waiting_in_order().map(job => queued(job)),
    choices: Choices(listed, current_reservations.map(entry => entry.name)),
  }
}

spec fn has_capacity(machine: Machine, entry: ListedMachine) -> Bool {
  machine.capacity.processors == entry.processors and machine.capacity.memory == entry.memory_mb
}

// A null counts as 0.
spec fn reported_seconds(limit: ReportedLimit) -> Int {
  if limit is some(some(seconds)) { Int(seconds) } else { 0 }
}

spec fn is_ignored(window: Window, now: Moment) -> Bool {
  window.start <= now and window.end <= now
}

// Some maintenance for the machine has begun, and hasn't ended.
spec fn is_maintained(name: Text, maintenance: [Window], now: Moment) -> Bool {
  maintenance.any(entry => entry.is_for(name) and entry.start <= now and now < entry.end)
}

spec fn is_same_request(entry: QueuedJob, reported: WaitingJob) -> Bool {
  seconds = reported_seconds(reported.time_limit_seconds)
  entry.priority == reported.priority
    and entry.job.machine_count == reported.machine_count
    and entry.job.resources.processors == reported.processors
    and entry.job.resources.memory == reported.memory_mb
    and entry.job.length == if seconds == 0 { 365 * 86_400 } else { seconds }
    and entry.job.submitted == 0
    and is_same_name(entry.job.scope.partition, reported.partition)
    and is_same_name(entry.job.scope.reservation, reported.reservation)
}

spec fn is_same_name(name: Text?, reported: Text?) -> Bool {
  if reported == "" { name is none } else { name == reported }
}

fn names_in_maintenance(listed: [ListedMachine], maintenance: [Window], now: Moment) -> Set<Text> {
  claim every machine in listed {
    result.has(machine.name) == is_maintained(machine.name, maintenance, now)
  }

  var names = Set<Text>()
  for entry in maintenance {
    if now < entry.start or entry.is_past(now) { continue }
    if entry.machines.is_empty() { return Set.of(listed.map(machine => machine.name)) }
    names.extend(entry.machines)
  }

  names
}

fn unless_empty(reported: Text?) -> Text? {
  if reported == "" { none } else { reported }
}

fn queued(job: WaitingJob) -> QueuedJob {
  resources = Resources { processors: job.processors, memory: job.memory_mb }
  length = time_limit(job.time_limit_seconds) else unlimited_seconds
  scope = Scope {
    partition: unless_empty(job.partition),
    reservation: unless_empty(job.reservation),
  }

  QueuedJob {
    priority: job.priority,
    job: Job { machine_count: job.machine_count, resources, length, scope },
  }
}
