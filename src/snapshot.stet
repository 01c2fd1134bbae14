// Joins what the two servers reported into one picture of the cluster, with times counted from now.
import json { Json }
import ./cluster { Job, Machine, Period, Resources, Time, Use }
import ./queue { Queue, RunningJob, WaitingJob }

pub data ListedMachine { name: Text, processors: u32, memory_mb: u32, is_down: Bool = false }

// Maintenance that names no machines is for the whole cluster.
pub data Maintenance { start: Moment, end: Moment, machines: List<Text> = [] }
  where start < end, "must end after it starts"

pub ListedMachine is Json { is_down as "down" }
pub Maintenance is Json

pub data QueuedJob { priority: Int, job: Job }

// `machines` leaves out those that are down, and `waiting` is in the scheduler's order.
pub data Snapshot { machines: List<Machine>, waiting: List<QueuedJob> }

// To skip one of these would make a busy machine look free, so each stops the forecast.
pub type Mismatch =
  | repeated_machine(name: Text)
  | job_on_unknown_machine(id: Int, name: Text)
  | maintenance_on_unknown_machine(name: Text)

pub Mismatch is Shown {
  fn text(self) -> LogLine {
    match self {
      :repeated_machine(name) => "machine {name} is listed twice"
      :job_on_unknown_machine(id, name) => "job {id} runs on machine {name}, which isn't listed"
      :maintenance_on_unknown_machine(name) => "machine {name} has maintenance, but isn't listed"
    }
  }
}

// How long a job that's still running after its time limit is expected to take to stop.
const overdue_seconds = 60

pub fn Snapshot.new(
  queue: Queue,
  listed: [ListedMachine],
  maintenance: [Maintenance],
  now: Moment,
) -> Snapshot {
  var machines = Map<Text, Machine>()
  for entry in listed {
    if machines.has(entry.name) { fail Mismatch.repeated_machine(entry.name) }
    capacity = Resources { processors: entry.processors, memory: entry.memory_mb }
    machines[entry.name] = Machine { capacity, running: [], maintenance: [] }
  }

  for job in queue.running {
    for name in job.machines {
      edit machine = machines.get(name) else fail Mismatch.job_on_unknown_machine(job.id, name)
      machine.running.push(remaining_use(job, now))
    }
  }

  for entry in maintenance {
    period = remaining_period(entry, now) else continue
    names = if entry.machines.is_empty() { machines.keys() } else { entry.machines }
    for name in names {
      edit machine = machines.get(name) else fail Mismatch.maintenance_on_unknown_machine(name)
      machine.maintenance.push(period)
    }
  }

  Snapshot {
    machines: listed.filter(entry => not entry.is_down).map(entry => machines[entry.name]),
    waiting: queue.waiting_in_order().map(job => queued(job)),
  }
}

fn queued(job: WaitingJob) -> QueuedJob {
  resources = Resources { processors: job.processors, memory: job.memory_mb }
  QueuedJob {
    priority: job.priority,
    job: Job { machine_count: job.machine_count, resources, length: job.time_limit_seconds },
  }
}

fn remaining_use(job: RunningJob, now: Moment) -> Use {
  left = (job.started - now).micros().ceil_div(1_000_000) + job.time_limit_seconds
  Use {
    period: Period { start: 0, end: if left > 0 { left } else { overdue_seconds } },
    resources: Resources { processors: job.processors, memory: job.memory_mb },
  }
}

// Returns the part of the maintenance that's still to come, rounded outward to whole seconds.
fn remaining_period(maintenance: Maintenance, now: Moment) -> Period? {
  claim (result is none) == (maintenance.end <= now)
  claim if result is some(period) {
    now.micros() + period.start * 1_000_000 <= max(maintenance.start, now).micros()
      and now.micros() + period.end * 1_000_000 >= maintenance.end.micros()
  }

  if maintenance.end <= now { return none }
  Period {
    start: (max(maintenance.start, now) - now).micros() / 1_000_000,
    end: (maintenance.end - now).micros().ceil_div(1_000_000),
  }
}
