// Short ways to write a cluster in a test.
import ./cluster { Job, Machine, Period, Positive, Reserved, Resources, Scope, Time, Use }
import ./queue { MachineNames, RunningJob, WaitingJob }

pub const now = Moment.from_seconds(1_800_000_000)

pub fn machine(
  processors: u32,
  memory: u32 = 100,
  running: [Use] = [],
  maintenance: [(Time, Time)] = [],
  partitions: [Text] = [],
  reservations: [(Text, Time, Time)] = [],
) -> Machine {
  Machine {
    capacity: Resources { processors, memory },
    running,
    maintenance: maintenance.map(((start, end)) => Period { start, end }),
    partitions,
    reservations: reservations.map(((name, start, end)) => Reserved {
      name,
      closed: Period { start, end },
      start,
      end,
    }),
  }
}

pub fn busy(processors: u32, until: Time, memory: u32 = 0) -> Use {
  Use { period: Period { start: 0, end: until }, resources: Resources { processors, memory } }
}

pub fn job(
  processors: Positive,
  length: Positive,
  memory: u32 = 0,
  machine_count: Positive = 1,
  partition: Text? = none,
  reservation: Text? = none,
  submitted: Time = 0,
) -> Job {
  Job {
    machine_count,
    resources: Resources { processors, memory },
    length,
    scope: Scope { partition, reservation },
    submitted,
  }
}

pub fn waiting_job(id: Int, priority: Int = 0, waited: Duration = 0s) -> WaitingJob {
  WaitingJob {
    id,
    priority,
    submitted: now - waited,
    machine_count: 1,
    processors: 2,
    memory_mb: 50,
    time_limit_seconds: 600,
  }
}

pub fn running_job(id: Int, machines: MachineNames = ["a"], ran: Duration = 0s) -> RunningJob {
  RunningJob {
    id,
    started: now - ran,
    machines,
    processors: 2,
    memory_mb: 50,
    time_limit_seconds: 600,
  }
}
