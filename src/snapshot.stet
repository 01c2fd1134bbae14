// Joins what the two servers reported into one picture of the cluster, with times counted from now.
part reservations

import json { Json }
import ./choices { Choices }
import ./cluster {
  Job, Machine, Period, Positive, Reserved, Resources, Scope, Time, Use, memory_at, processors_at,
}
import ./queue { Queue, ReportedLimit, RunningJob, WaitingJob, time_limit }
import ./rounding {
  closed_period, is_reserved_as, is_whole_second, micros_at, overrun_by, reserved,
  seconds_rounded_up, touches,
}
import ./windows { Reservation, Window }

pub data ListedMachine {
  name: Text,
  processors: u32,
  memory_mb: u32,
  is_down: Bool = false,
  partitions: List<Text> = [],
}

pub ListedMachine is Json { is_down as "down" }

pub data QueuedJob { priority: Int, job: Job }

// `machines` leaves out those that stay down, and `coming_back` of them are down only until their
// maintenance ends. `waiting` is in the scheduler's order.
pub data Snapshot {
  machines: List<Machine>,
  coming_back: Size = 0,
  waiting: List<QueuedJob>,
  choices: Choices = Choices {},
}

// To skip one of these would make a busy machine look free, so each stops the forecast.
pub type Mismatch =
  | repeated_machine(name: Text)
  | job_on_unknown_machine(id: Int, name: Text)
  | maintenance_on_unknown_machine(name: Text)
  | maintenance_without_length(start: Moment, end: Moment)
  | repeated_reservation(name: Text)
  | reservation_on_unknown_machine(reservation: Text, name: Text)
  | reservation_without_length(name: Text)

pub Mismatch is Shown {
  fn text(self) -> LogLine {
    match self {
      :repeated_machine(name) => "machine {name} is listed twice"
      :job_on_unknown_machine(id, name) => "job {id} runs on machine {name}, which isn't listed"
      :maintenance_on_unknown_machine(name) => "machine {name} has maintenance, but isn't listed"
      :maintenance_without_length(start, end) =>
        "the maintenance from {start} to {end} must end after it starts"
      :repeated_reservation(name) => "reservation {name} is listed twice"
      :reservation_on_unknown_machine(reservation, name) =>
        "reservation {reservation} has machine {name}, which isn't listed"
      :reservation_without_length(name) => "reservation {name} must end after it starts"
    }
  }
}

// How long a job that's still running after its time limit is expected to take to stop.
const overdue_seconds = 60

// How much longer a job with no time limit is expected to run.
const unlimited_seconds = 365 * 24 * 60 * 60

pub fn Snapshot.new(
  queue: Queue,
  listed: [ListedMachine],
  maintenance: [Window],
  reservations: [Reservation],
  now: Moment,
) -> Snapshot {
  // The forecast's seconds have to be the servers' seconds, or rounding would shorten every gap.
  proved require is_whole_second(now)

  // The lists are refused exactly when they disagree about which machines there are, some period
  // that isn't past doesn't end after it starts, or two such reservations have one name.
  spec unfinished = reservations.filter(entry => not is_ignored(entry.window, now))
  claim succeeds
    == (has_no_repeats(listed)
      and every job in queue.running { are_listed(job.machines, listed) }
      and every entry in maintenance { is_ignored(entry, now) or is_accepted(entry, listed) }
      and are_accepted(unfinished, listed))

  // The machines are those that are up or will come back, and each has all of its own jobs,
  // maintenance, partitions and reservations.
  spec usable =
    listed.filter(entry => not entry.is_down or is_maintained(entry.name, maintenance, now))
  claim if succeeds {
    result.machines.size == usable.size and every index, machine in result.machines {
      has_capacity(machine, usable[index])
        and machine.partitions == usable[index].partitions
        and carries_jobs(machine.running, usable[index].name, queue.running, now)
        and follows_maintenance(machine.maintenance, usable[index].name, maintenance, now)
        and follows_reservations(machine.reservations, usable[index].name, unfinished, now)
    }
  }

  // No job is let into another's reservation by the rounding of its own.
  claim if succeeds {
    every index, machine in result.machines {
      overruns_none(machine.reservations, usable[index].name, unfinished, now)
    }
  }

  // A machine that's down isn't open for work now, or counted as up.
  claim if succeeds {
    every index, machine in result.machines {
      if usable[index].is_down { machine.maintenance.any(period => period.covers(0)) }
    }
  }

  claim if succeeds {
    result.machines.size - result.coming_back == listed.count(entry => not entry.is_down)
  }

  // Every waiting job is there, in the scheduler's order, and asks for what the server said.
  spec in_order = queue.waiting_in_order()
  claim if succeeds {
    result.waiting.size == in_order.size
      and every index, entry in result.waiting { is_same_request(entry, in_order[index]) }
  }

  // The class may name the partitions of any listed machine, and any reservation that isn't past.
  claim if succeeds {
    result.choices.are_those_of(listed)
      and result.choices.reservations == unfinished.map(entry => entry.name)
  }

  var machines = idle_machines(listed)
  for at, job in queue.running {
    invariant are_those_listed(machines, listed)
    invariant every earlier in queue.running[..at] { are_listed(earlier.machines, listed) }
    invariant every name, machine in machines {
      machine.maintenance.is_empty()
        and carries_jobs(machine.running, name, queue.running[..at], now)
    }

    add_job(edit machines, job, now)
  }

  for at, entry in maintenance {
    invariant are_those_listed(machines, listed)
    invariant every earlier in maintenance[..at] {
      is_ignored(earlier, now) or is_accepted(earlier, listed)
    }

    invariant every name, machine in machines {
      carries_jobs(machine.running, name, queue.running, now)
        and follows_maintenance(machine.maintenance, name, maintenance[..at], now)
    }

    add_maintenance(edit machines, entry, now)
  }

  current = reservations.filter(entry => not entry.window.is_past(now))
  prove current == unfinished
  check_reservations(current, listed)

  maintained = names_in_maintenance(listed, maintenance, now)
  serving = listed.filter(entry => not entry.is_down or maintained.has(entry.name))
  prove serving == usable
  held = reservations_by_machine(serving, current, now)
  Snapshot {
    machines: List.filled_by(serving.size, index => Machine {
      ..machines[serving[index].name],
      partitions: serving[index].partitions,
      reservations: held[index],
    }),
    coming_back: serving.count(entry => entry.is_down),
    waiting: queue.waiting_in_order().map(job => queued(job)),
    choices: Choices(listed, current.map(entry => entry.name)),
  }
}

// Where a server's times are whole seconds, rounding takes nothing from any gap. A running job
// holds no second that ends after its limit.
pub proof fn whole_limit_is_exact(job: RunningJob, now: Moment, time: Time) {
  require is_whole_second(now) and is_whole_second(job.started)

  spec seconds = reported_seconds(job.time_limit_seconds)
  spec limit = micros_at(job.started, seconds)
  claim if seconds > 0 and limit > now.micros() {
    is_running_at(job, now, time) == (micros_at(now, time + 1) <= limit)
  }
}

spec fn has_no_repeats(listed: [ListedMachine]) -> Bool {
  every i in 0..listed.size {
    every j in 0..i { listed[j].name != listed[i].name }
  }
}

spec fn are_listed(names: [Text], listed: [ListedMachine]) -> Bool {
  every name in names { listed.any(entry => entry.name == name) }
}

spec fn has_capacity(machine: Machine, entry: ListedMachine) -> Bool {
  machine.capacity.processors == entry.processors and machine.capacity.memory == entry.memory_mb
}

// In each second from now on, the machine's load is the total of the jobs that are still on it.
spec fn carries_jobs(load: [Use], name: Text, jobs: [RunningJob], now: Moment) -> Bool {
  every time: Time {
    processors_at(load, time) == jobs.sum(job => shares(job, name, now, time) * job.processors)
      and memory_at(load, time) == jobs.sum(job => shares(job, name, now, time) * job.memory_mb)
  }
}

spec fn shares(job: RunningJob, name: Text, now: Moment, time: Int) -> Int {
  if is_running_at(job, now, time) { job.machines.count_of(name) } else { 0 }
}

// A job runs until its time limit, or for one more minute if that has passed. With no limit, it
// runs for 365 more days.
spec fn is_running_at(job: RunningJob, now: Moment, time: Int) -> Bool {
  seconds = reported_seconds(job.time_limit_seconds)
  if seconds == 0 { return time < 365 * 86_400 }

  limit = micros_at(job.started, seconds)
  if limit <= now.micros() { time < 60 } else { micros_at(now, time) < limit }
}

// A null counts as 0.
spec fn reported_seconds(limit: ReportedLimit) -> Int {
  if limit is some(some(seconds)) { Int(seconds) } else { 0 }
}

// The machine is closed in just those seconds that some of its maintenance touches.
spec fn follows_maintenance(
  closed: [Period],
  name: Text,
  maintenance: [Window],
  now: Moment,
) -> Bool {
  every time: Time {
    closed.any(period => period.covers(time))
      == maintenance.any(entry => entry.is_for(name) and touches(entry, now, time))
  }
}

spec fn is_ignored(window: Window, now: Moment) -> Bool {
  window.start <= now and window.end <= now
}

spec fn is_accepted(window: Window, listed: [ListedMachine]) -> Bool {
  window.start < window.end and are_listed(window.machines, listed)
}

// Some maintenance for the machine has begun, and hasn't ended.
spec fn is_maintained(name: Text, maintenance: [Window], now: Moment) -> Bool {
  maintenance.any(entry => entry.is_for(name) and entry.start <= now and now < entry.end)
}

spec fn is_same_request(entry: QueuedJob, reported: WaitingJob) -> Bool {
  seconds = reported_seconds(reported.time_limit_seconds)
  entry.priority == reported.priority
    and entry.job.machine_count == reported.machine_count
    and entry.job.resources.processors == reported.processors
    and entry.job.resources.memory == reported.memory_mb
    and entry.job.length == if seconds == 0 { 365 * 86_400 } else { seconds }
    and entry.job.submitted == 0
    and is_same_name(entry.job.scope.partition, reported.partition)
    and is_same_name(entry.job.scope.reservation, reported.reservation)
}

spec fn is_same_name(name: Text?, reported: Text?) -> Bool {
  if reported == "" { name is none } else { name == reported }
}

spec fn are_those_listed(machines: Map<Text, Machine>, listed: [ListedMachine]) -> Bool {
  (every name, _ in machines { listed.any(entry => entry.name == name) })
    and every entry in listed {
      machines.get(entry.name) is some(machine) and has_capacity(machine, entry)
    }
}

fn idle_machines(listed: [ListedMachine]) -> Map<Text, Machine> {
  claim succeeds == has_no_repeats(listed)
  claim if succeeds {
    are_those_listed(result, listed) and every _, machine in result {
      machine.running.is_empty() and machine.maintenance.is_empty()
    }
  }

  var machines = Map<Text, Machine>()
  for at, entry in listed {
    invariant has_no_repeats(listed[..at]) and are_those_listed(machines, listed[..at])

    if machines.has(entry.name) { fail Mismatch.repeated_machine(entry.name) }
    capacity = Resources { processors: entry.processors, memory: entry.memory_mb }
    machines[entry.name] = Machine { capacity, running: [], maintenance: [] }
  }

  machines
}

fn add_job(edit machines: Map<Text, Machine>, job: RunningJob, now: Moment) {
  claim succeeds == every name in job.machines { (old machines).has(name) }
  claim every name: Text { machines.has(name) == (old machines).has(name) }
  claim if succeeds {
    every name, before in old machines {
      has_job_added(before, machines[name], job, job.machines.count_of(name), now)
    }
  }

  use = remaining_use(job, now)
  for at, name in job.machines {
    invariant every each: Text { machines.has(each) == (old machines).has(each) }
    invariant every each in job.machines[..at] { machines.has(each) }
    invariant every each, before in old machines {
      has_job_added(before, machines[each], job, job.machines[..at].count_of(each), now)
    }

    edit machine = machines.get(name) else fail Mismatch.job_on_unknown_machine(job.id, name)
    machine.running.push(use)
  }
}

spec fn has_job_added(
  before: Machine,
  after: Machine,
  job: RunningJob,
  copies: Int,
  now: Moment,
) -> Bool {
  after.capacity == before.capacity
    and after.maintenance == before.maintenance
    and every time: Time {
      held = if is_running_at(job, now, time) { copies } else { 0 }
      processors_at(after.running, time)
          == processors_at(before.running, time) + held * job.processors
        and memory_at(after.running, time) == memory_at(before.running, time) + held * job.memory_mb
    }
}

fn add_maintenance(edit machines: Map<Text, Machine>, entry: Window, now: Moment) {
  claim succeeds
    == (is_ignored(entry, now)
      or (entry.start < entry.end and every name in entry.machines { (old machines).has(name) }))
  claim every name: Text { machines.has(name) == (old machines).has(name) }
  claim if succeeds {
    every name, before in old machines {
      has_maintenance_added(before, machines[name], entry, entry.is_for(name), now)
    }
  }

  if entry.is_past(now) { return }
  if entry.end <= entry.start {
    fail Mismatch.maintenance_without_length(entry.start, entry.end)
  }

  period = closed_period(entry, now)
  names = if entry.machines.is_empty() { machines.keys() } else { entry.machines }
  for at, name in names {
    invariant every each: Text { machines.has(each) == (old machines).has(each) }
    invariant every each in names[..at] { machines.has(each) }
    invariant every each, before in old machines {
      has_maintenance_added(before, machines[each], entry, names[..at].has(each), now)
    }

    edit machine = machines.get(name) else fail Mismatch.maintenance_on_unknown_machine(name)
    machine.maintenance.push(period)
  }
}

spec fn has_maintenance_added(
  before: Machine,
  after: Machine,
  entry: Window,
  is_named: Bool,
  now: Moment,
) -> Bool {
  after.capacity == before.capacity and after.running == before.running and every time: Time {
    after.maintenance.any(period => period.covers(time))
      == (before.maintenance.any(period => period.covers(time))
        or (is_named and touches(entry, now, time)))
  }
}

fn names_in_maintenance(listed: [ListedMachine], maintenance: [Window], now: Moment) -> Set<Text> {
  claim every machine in listed {
    result.has(machine.name) == is_maintained(machine.name, maintenance, now)
  }

  var names = Set<Text>()
  for entry in maintenance {
    if now < entry.start or entry.is_past(now) { continue }
    if entry.machines.is_empty() { return Set.of(listed.map(machine => machine.name)) }
    names.extend(entry.machines)
  }

  names
}

fn unless_empty(reported: Text?) -> Text? {
  if reported == "" { none } else { reported }
}

fn queued(job: WaitingJob) -> QueuedJob {
  resources = Resources { processors: job.processors, memory: job.memory_mb }
  length = time_limit(job.time_limit_seconds) else unlimited_seconds
  scope = Scope {
    partition: unless_empty(job.partition),
    reservation: unless_empty(job.reservation),
  }

  QueuedJob {
    priority: job.priority,
    job: Job { machine_count: job.machine_count, resources, length, scope },
  }
}

fn remaining_use(job: RunningJob, now: Moment) -> Use {
  claim result.resources.processors == job.processors and result.resources.memory == job.memory_mb
  claim every time: Time { result.period.covers(time) == is_running_at(job, now, time) }

  left = match time_limit(job.time_limit_seconds) {
    some(limit) => seconds_rounded_up(job.started - now) + limit
    none => unlimited_seconds
  }

  Use {
    period: Period { start: 0, end: if left > 0 { left } else { overdue_seconds } },
    resources: Resources { processors: job.processors, memory: job.memory_mb },
  }
}
