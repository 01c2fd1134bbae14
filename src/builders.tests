// Short ways to write a cluster in a test.
import ./cluster { Job, Machine, Period, Positive, Resources, Time, Use }

pub fn machine(
  processors: u32,
  memory: u32 = 100,
  running: [Use] = [],
  maintenance: [(Time, Time)] = [],
) -> Machine {
  Machine {
    capacity: Resources { processors, memory },
    running,
    maintenance: maintenance.map(((start, end)) => Period { start, end }),
  }
}

pub fn busy(processors: u32, until: Time, memory: u32 = 0) -> Use {
  Use { period: Period { start: 0, end: until }, resources: Resources { processors, memory } }
}

pub fn job(
  processors: Positive,
  length: Positive,
  memory: u32 = 0,
  machine_count: Positive = 1,
) -> Job {
  Job { machine_count, resources: Resources { processors, memory }, length }
}
