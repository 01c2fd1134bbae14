// The plain values that a forecast is made of. Times are whole seconds from the second on which
// the forecast starts, and memory is in megabytes.

pub type Time = Int where it >= 0
pub type Positive = u32 where it >= 1

// A period includes its start and not its end, so one job can start just as another ends.
pub data Period { start: Time, end: Time } where start < end

pub data Resources { processors: u32, memory: u32 }

// What one job holds of one machine, and when.
pub data Use { period: Period, resources: Resources }

pub spec fn Period.covers(self, time: Int) -> Bool { @start <= time < @end }

pub spec fn processors_at(all_uses: [Use], time: Int) -> Int {
  all_uses.sum(use => if use.period.covers(time) { Int(use.resources.processors) } else { 0 })
}

pub spec fn memory_at(all_uses: [Use], time: Int) -> Int {
  all_uses.sum(use => if use.period.covers(time) { Int(use.resources.memory) } else { 0 })
}

// A reservation, as one of its machines sees it. Jobs with no reservation keep out of `closed`.
// Its own jobs run between `start` and `end`, which are rounded differently and may leave no time.
pub data Reserved { name: Text, closed: Period, start: Time, end: Time }

pub data Machine {
  capacity: Resources,
  running: List<Use>,
  maintenance: List<Period>,
  partitions: List<Text> = [],
  reservations: List<Reserved> = [],
}

// Where a job may run. With no partition, it may use any machine. With no reservation, it keeps out
// of them all.
pub data Scope { partition: Text? = none, reservation: Text? = none }

// What a job asks for: the same resources on each of its machines, all at once, for `length`
// seconds. It can't start before `submitted`, which is 0 for a job that's waiting already.
pub data Job {
  machine_count: Positive = 1,
  resources: Resources,
  length: Positive,
  scope: Scope = Scope {},
  submitted: Time = 0,
} where resources.processors >= 1

pub fn Scope.is_empty(self) -> Bool { @partition is none and @reservation is none }

pub fn Machine.is_in(self, scope: Scope) -> Bool {
  if scope.partition is some(name) and not @partitions.has(name) { return false }

  wanted = scope.reservation else return true
  @reservations.any(held => held.name == wanted)
}

pub fn Machine.is_suitable_for(self, job: Job) -> Bool {
  @capacity.can_hold(job.resources) and @is_in(job.scope)
}

pub fn Resources.can_hold(self, need: Resources) -> Bool {
  need.processors <= @processors and need.memory <= @memory
}

pub fn Job.use_from(self, start: Time) -> Use {
  claim result.resources == @resources
  claim every time: Int {
    result.period.covers(time) == (start <= time < start + @length)
  }

  Use { period: Period { start, end: start + @length }, resources: @resources }
}
