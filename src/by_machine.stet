// Sorts what the servers reported by machine. Each function returns a list for each machine of the
// roster, in its order.
part of snapshot

// ## Running jobs

// How long a job that's still running after its time limit is expected to take to stop.
const overdue_seconds = 60

// How much longer a job with no time limit is expected to run.
const unlimited_seconds = 365 * 24 * 60 * 60

fn jobs_by_machine(jobs: [RunningJob], known: Roster, now: Moment) -> List<List<Use>> {
  proved require every job in jobs { are_listed(job.machines, known.names) }
  claim result.size == known.names.size
    and every index, load in result { carries_jobs(load, known.names[index], jobs, now) }

  var lists = List.filled(known.names.size, List<Use>())
  for at, job in jobs {
    invariant lists.size == known.names.size
      and every index, list in lists { carries_jobs(list, known.names[index], jobs[..at], now) }

    add_job(edit lists, job, known, now)
  }

  lists
}

fn add_job(edit lists: List<List<Use>>, job: RunningJob, known: Roster, now: Moment) {
  proved require lists.size == known.names.size and are_listed(job.machines, known.names)
  claim lists.size == known.names.size and every index, before in old lists {
    has_job_added(before, lists[index], job, job.machines.count_of(known.names[index]), now)
  }

  use = remaining_use(job, now)
  for at, name in job.machines {
    invariant lists.size == known.names.size and every index, before in old lists {
      has_job_added(before, lists[index], job, job.machines[..at].count_of(known.names[index]), now)
    }

    lists[known.position_of(name)].push(use)
  }
}

fn remaining_use(job: RunningJob, now: Moment) -> Use {
  claim result.resources.processors == job.processors and result.resources.memory == job.memory_mb
  claim every time: Time { result.period.covers(time) == is_running_at(job, now, time) }

  left = match time_limit(job.time_limit_seconds) {
    some(limit) => seconds_rounded_up(job.started - now) + limit
    none => unlimited_seconds
  }

  Use {
    period: Period { start: 0, end: if left > 0 { left } else { overdue_seconds } },
    resources: Resources { processors: job.processors, memory: job.memory_mb },
  }
}

// In each second from now on, the machine's load is the total of the jobs that are still on it.
spec fn carries_jobs(load: [Use], name: Text, jobs: [RunningJob], now: Moment) -> Bool {
  every time: Time {
    processors_at(load, time) == jobs.sum(job => shares(job, name, now, time) * job.processors)
      and memory_at(load, time) == jobs.sum(job => shares(job, name, now, time) * job.memory_mb)
  }
}

spec fn shares(job: RunningJob, name: Text, now: Moment, time: Int) -> Int {
  if is_running_at(job, now, time) { job.machines.count_of(name) } else { 0 }
}

// A job runs until its time limit, or for one more minute if that has passed. With no limit, it
// runs for 365 more days.
spec fn is_running_at(job: RunningJob, now: Moment, time: Int) -> Bool {
  seconds = reported_seconds(job.time_limit_seconds)
  if seconds == 0 { return time < 365 * 86_400 }

  limit = micros_at(job.started, seconds)
  if limit <= now.micros() { time < 60 } else { micros_at(now, time) < limit }
}

spec fn has_job_added(
  before: [Use],
  after: [Use],
  job: RunningJob,
  copies: Int,
  now: Moment,
) -> Bool {
  every time: Time {
    held = if is_running_at(job, now, time) { copies } else { 0 }
    processors_at(after, time) == processors_at(before, time) + held * job.processors
      and memory_at(after, time) == memory_at(before, time) + held * job.memory_mb
  }
}

// Where a server's times are whole seconds, rounding takes nothing from any gap. A running job
// holds no second that ends after its limit.
pub proof fn whole_limit_is_exact(job: RunningJob, now: Moment, time: Time) {
  require is_whole_second(now) and is_whole_second(job.started)

  spec seconds = reported_seconds(job.time_limit_seconds)
  spec limit = micros_at(job.started, seconds)
  claim if seconds > 0 and limit > now.micros() {
    is_running_at(job, now, time) == (micros_at(now, time + 1) <= limit)
  }
}

// ## Maintenance

fn maintenance_by_machine(current: [Window], known: Roster, now: Moment) -> List<List<Period>> {
  proved require every window in current { is_accepted(window, known.names) and now < window.end }
  claim result.size == known.names.size and every index, closed in result {
    follows_maintenance(closed, known.names[index], current, now)
  }

  var lists = List.filled(known.names.size, List<Period>())
  for at, window in current {
    invariant lists.size == known.names.size and every index, list in lists {
      follows_maintenance(list, known.names[index], current[..at], now)
    }

    period = closed_period(window, now)
    positions = known.positions_in(window)
    for count, index in positions {
      invariant lists.size == known.names.size and every each, list in lists {
        done = if positions[..count].has(each) { at + 1 } else { at }
        follows_maintenance(list, known.names[each], current[..done], now)
      }

      lists[index].push(period)
    }
  }

  lists
}

// The machine is closed in just those seconds that some of its maintenance touches.
spec fn follows_maintenance(
  closed: [Period],
  name: Text,
  maintenance: [Window],
  now: Moment,
) -> Bool {
  every time: Time {
    closed.any(period => period.covers(time))
      == maintenance.any(entry => entry.is_for(name) and touches(entry, now, time))
  }
}

// ## Reservations

fn reservations_by_machine(
  current: [Reservation],
  known: Roster,
  now: Moment,
) -> List<List<Reserved>> {
  proved require every entry in current {
    is_accepted(entry.window, known.names) and now < entry.window.end
  }

  claim result.size == known.names.size
    and every index, held in result { follows_reservations(held, known.names[index], current, now) }

  claim every index, held in result { overruns_none(held, known.names[index], current, now) }

  var lists = List.filled(known.names.size, List<Reserved>())
  for at, entry in current {
    invariant lists.size == known.names.size and every index, list in lists {
      name = known.names[index]
      are_reserved_as(list, those_for(name, current[..at]), those_for(name, current), now)
    }

    overrun = overrun_by(entry.window, current, now)
    positions = known.positions_in(entry.window)
    for count, index in positions {
      invariant lists.size == known.names.size and every each, list in lists {
        name = known.names[each]
        done = if positions[..count].has(each) { at + 1 } else { at }
        are_reserved_as(list, those_for(name, current[..done]), those_for(name, current), now)
      }

      is_followed = overrun.any(other => other.window.has_machine(known.names[index]))
      held = reserved(entry, is_followed, now)
      prove is_reserved_as(held, entry, those_for(known.names[index], current), now)
      lists[index].push(held)
    }
  }

  lists
}

// The machine has each reservation that's for it, and no other.
spec fn follows_reservations(
  held: [Reserved],
  name: Text,
  current: [Reservation],
  now: Moment,
) -> Bool {
  own = those_for(name, current)
  are_reserved_as(held, own, own, now)
}

spec fn those_for(name: Text, reservations: [Reservation]) -> [Reservation] {
  reservations.filter(entry => entry.window.is_for(name))
}

spec fn are_reserved_as(
  held: [Reserved],
  entries: [Reservation],
  others: [Reservation],
  now: Moment,
) -> Bool {
  held.size == entries.size
    and every at, each in held { is_reserved_as(each, entries[at], others, now) }
}

// Whatever the rounding, a reservation's own jobs get no instant after its end that another of the
// machine's reservations has.
spec fn overruns_none(held: [Reserved], name: Text, current: [Reservation], now: Moment) -> Bool {
  own = those_for(name, current)
  held.size == own.size and every at, each in held {
    every other in own {
      each.end <= each.start
        or min(micros_at(now, each.end), other.window.end.micros())
          <= max(own[at].window.end, other.window.start).micros()
    }
  }
}
