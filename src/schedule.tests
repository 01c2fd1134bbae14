import ./builders { busy, job, machine }
import ./cluster { Period, Resources, Use }

fn starts_of(machines: [Machine], jobs: [Job]) -> List<Time?> {
  var schedule = Schedule(machines)
  jobs.map(next => schedule.place(next)?.start)
}

test "a small job slips ahead only if it delays nobody" {
  machines = [machine(4, running: [busy(2, until: 10)])]
  expect starts_of(machines, [job(4, 5), job(2, 10)]) == [10, 0]
  expect starts_of(machines, [job(4, 5), job(2, 11)]) == [10, 15]
}

test "a small job doesn't delay the second job ahead of it either" {
  machines = [machine(4, running: [busy(3, until: 10)])]
  expect starts_of(machines, [job(2, 5), job(4, 5), job(1, 16), job(1, 15)]) == [10, 15, 20, 0]
}

test "a job that's submitted later leaves the time before it free" {
  jobs = [job(4, 5, submitted: 10), job(4, 5, submitted: 10), job(4, 10)]
  expect starts_of([machine(4)], jobs) == [10, 15, 0]
}

test "a job on several machines waits until enough are free at once" {
  var schedule = Schedule([
    machine(4, maintenance: [(12, 30)]),
    machine(4, running: [busy(4, until: 10)]),
    machine(4, running: [busy(4, until: 20)]),
  ])
  expect schedule.place(job(4, 5, machine_count: 2)) == Placement { start: 20, machines: [1, 2] }
}

test "a job that can never run holds up nobody" {
  jobs = [job(5, 9), job(3, 9, machine_count: 2), job(4, 9)]
  expect starts_of([machine(4), machine(2)], jobs) == [none, none, 0]
  expect starts_of([], [job(1, 1)]) == [none]
}

test "a job gets the first machines that list its partition, and one with none gets any" {
  var schedule = Schedule([
    machine(4),
    machine(4, partitions: ["gpu"]),
    machine(4, partitions: ["short", "batch"]),
    machine(4, partitions: ["batch"]),
  ])
  expect schedule.place(job(4, 5, partition: "batch")) == Placement { start: 0, machines: [2] }
  expect schedule.place(job(4, 5, partition: "short")) == Placement { start: 5, machines: [2] }
  expect schedule.place(job(4, 5, machine_count: 2)) == Placement { start: 0, machines: [0, 1] }
  expect schedule.place(job(4, 5, partition: each("Batch", "bat", "batch "))) is none
  expect schedule.place(job(4, 5, machine_count: 3, partition: "batch")) is none
}

test "a wide job has no place if its machines are never free together in its reservation" {
  reservations: [(Text, Time, Time)] = [("own", 0, 20)]
  machines = [
    machine(4, maintenance: [(10, 20)], reservations: reservations),
    machine(4, running: [busy(4, until: 8)], reservations: reservations),
    machine(4),
  ]
  jobs = [
    job(4, 3, machine_count: 2, reservation: "own"),
    job(4, 2, machine_count: 2, reservation: "own"),
  ]
  expect starts_of(machines, jobs) == [none, 8]
}

// ## A slow model, which tries every second in turn

type Few = u32 where 1 <= it <= 4
type Length = u32 where 1 <= it <= 9
type Soon = Int where 0 <= it <= 20
type Width = u32 where 1 <= it <= 3

data SmallMachine {
  processors: Few,
  memory: Few,
  running: List<(Few, Few, Length)>,
  maintenance: List<(Soon, Length)>,
}

data SmallJob {
  machine_count: Width,
  processors: Few,
  memory: Few,
  length: Length,
  submitted: Soon?,
}

// Each machine has a list of (start, end, processors, memory).
type Model { machines: List<SmallMachine>, held: List<List<(Int, Int, Int, Int)>> }

fn Model.fits(self, index: Int, wanted: SmallJob, start: Int) -> Bool {
  host = @machines[index]
  for second in start..start + wanted.length {
    if host.maintenance.any(((from, length)) => from <= second < from + length) { return false }

    active = @held[index].filter(each => each.0 <= second < each.1)
    if active.sum(each => each.2) + wanted.processors > host.processors { return false }
    if active.sum(each => each.3) + wanted.memory > host.memory { return false }
  }

  true
}

fn Model.place(edit self, wanted: SmallJob) -> Placement? {
  large_enough = @machines.count(host => {
    host.processors >= wanted.processors and host.memory >= wanted.memory
  })

  if large_enough < wanted.machine_count { return none }

  var start: Int = wanted.submitted else 0
  loop {
    var free = List<Size>()
    for index in 0..@machines.size {
      if free.size < wanted.machine_count and @fits(index, wanted, start) { free.push(index) }
    }

    if free.size == wanted.machine_count {
      for index in free {
        @held[index].push((start, start + wanted.length, wanted.processors, wanted.memory))
      }

      return Placement { start, machines: free }
    }

    start += 1
  }
}

test "every job goes where the model puts it" (hosts: List<SmallMachine>, jobs: List<SmallJob>) {
  var model = Model {
    machines: hosts,
    held: hosts.map(host => host.running.map(run => (0, Int(run.2), Int(run.0), Int(run.1)))),
  }

  var schedule = Schedule(
    hosts.map(
      host => machine(
        host.processors,
        host.memory,
        host.running.map(((processors, memory, until)) => busy(processors, until, memory)),
        host.maintenance.map(((from, length)) => (Time(from), Time(from + length))),
      )
    )
  )
  for wanted in jobs {
    real = Job {
      ..job(wanted.processors, wanted.length, wanted.memory, wanted.machine_count),
      submitted: wanted.submitted else 0,
    }

    expect schedule.place(real) == model.place(wanted)
  }
}
