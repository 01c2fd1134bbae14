// The jobs as the queue server reports them. Processors and memory are for each of a job's
// machines.
import json { Json }
import ./cluster { Positive }

pub data WaitingJob {
  id: Int,
  priority: Int,
  submitted: Moment,
  machine_count: Positive,
  processors: Positive,
  memory_mb: u32,
  time_limit_seconds: ReportedLimit,
  partition: Text? = none,
  reservation: Text? = none,
} where time_limit_seconds is not none, "time_limit_seconds is needed"

pub data RunningJob {
  id: Int,
  started: Moment,
  machines: MachineNames,
  processors: Positive,
  memory_mb: u32,
  time_limit_seconds: ReportedLimit,
} where time_limit_seconds is not none, "time_limit_seconds is needed"

// The two levels tell a field that's missing, which is none and is refused, from a null, which is
// some(none). With a plain u32?, a server that left the field out would seem to have no limits.
pub type ReportedLimit = u32??

// Returns none for a null or 0, which mean that the job has no limit.
pub fn time_limit(reported: ReportedLimit) -> Positive? {
  some(some(seconds)) = reported else return none
  Positive.of(seconds)
}

pub type MachineNames = List<Text> where it.size > 0, "can't be empty"

pub WaitingJob is Json
pub RunningJob is Json

pub type Queue { pub readonly waiting: List<WaitingJob>, pub readonly running: List<RunningJob> }
  // No job is counted twice.
  claim every id: Int { times_listed(@waiting, @running, id) <= 1 }

spec fn times_listed(waiting: [WaitingJob], running: [RunningJob], id: Int) -> Int {
  waiting.count(job => job.id == id) + running.count(job => job.id == id)
}

// Joins two lists that were read one after the other. A job that's in both started in between, so
// it counts as running.
pub fn reconcile(waiting: [WaitingJob], running: [RunningJob]) -> Queue {
  // Every job that was seen is counted exactly once, and none is made up.
  claim every id: Int {
    times_listed(result.waiting, result.running, id) == min(times_listed(waiting, running, id), 1)
  }

  claim every job in result.waiting { waiting.has(job) }
  claim every job in result.running { running.has(job) }
  claim every job in running { result.running.any(kept => kept.id == job.id) }

  var seen = Set<Int>(), kept_running = List<RunningJob>(), kept_waiting = List<WaitingJob>()
  for at, job in running {
    invariant every id: Int {
      kept_running.count(kept => kept.id == id)
          == min(running[..at].count(each => each.id == id), 1)
        and seen.has(id) == (kept_running.count(kept => kept.id == id) == 1)
    }

    if seen.add(job.id) { kept_running.push(job) }
  }

  for at, job in waiting {
    invariant every id: Int {
      times_listed(kept_waiting, kept_running, id)
          == min(times_listed(waiting[..at], running, id), 1)
        and seen.has(id) == (times_listed(kept_waiting, kept_running, id) == 1)
    }

    if seen.add(job.id) { kept_waiting.push(job) }
  }

  Queue { waiting: kept_waiting, running: kept_running }
}

// The highest priority goes first, then the job that has waited longest, and then the lowest id.
pub fn Queue.waiting_in_order(self) -> List<WaitingJob> {
  claim is_permutation(result, @waiting)
  claim every i in 0..result.size {
    every j in i + 1..result.size { result[i].priority >= result[j].priority }
  }

  claim every i in 0..result.size {
    every j in i + 1..result.size {
      if result[i].priority == result[j].priority { wins_tie(result[i], result[j]) }
    }
  }

  // `~` reverses the order as negation would, and can't overflow.
  @waiting.sorted_by(job => (~job.priority, job.submitted, job.id))
}

spec fn wins_tie(first: WaitingJob, second: WaitingJob) -> Bool {
  first.submitted < second.submitted
    or (first.submitted == second.submitted and first.id <= second.id)
}
