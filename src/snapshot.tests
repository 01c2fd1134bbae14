import ./builders { busy, job, machine, now, running_job, waiting_job }
import ./queue { reconcile }

const two_machines: List<ListedMachine> = [
  ListedMachine { name: "a", processors: 4, memory_mb: 100 },
  ListedMachine { name: "b", processors: 8, memory_mb: 200 },
]

fn machines_with(running: [RunningJob] = [], maintenance: [Window] = []) -> List<Machine> {
  Snapshot(reconcile([], running), two_machines, maintenance, [], now).machines
}

test "a running job holds each of its machines until its time limit" {
  running = [running_job(1, ["a", "b"], ran: 100.5s), running_job(2, ["b"])]
  expect machines_with(running) == [
    machine(4, 100, [busy(2, until: 500, memory: 50)]),
    machine(8, 200, [busy(2, until: 500, memory: 50), busy(2, until: 600, memory: 50)]),
  ]
}

test "the tasks of a job array each hold their share, though they look alike" {
  task = busy(2, until: 600, memory: 50)
  expect machines_with([running_job(1), running_job(2)])[0].running == [task, task]
}

test "a job that names a machine twice holds two shares of it" {
  share = busy(2, until: 600, memory: 50)
  expect machines_with([running_job(1, ["a", "b", "a"])]).map(each => each.running)
    == [[share, share], [share]]
}

test "a job that's past its limit gets a minute to stop" {
  running = [running_job(1, ran: each(600s, 9h))]
  expect machines_with(running)[0].running == [busy(2, until: 60, memory: 50)]
}

test "a job that seems to start in the future holds its machine already" {
  running = [running_job(1, ran: -5s)]
  expect machines_with(running)[0].running == [busy(2, until: 605, memory: 50)]
}

test "maintenance covers the machines that it names, or else all of them" {
  maintenance = [
    Window { start: now + 10.5s, end: now + 20.5s, machines: ["b"] },
    Window { start: now - 1h, end: now + 5s },
    Window { start: now - 1h, end: now, machines: ["a", "retired"] },
  ]
  expect machines_with(maintenance: maintenance)
    == [machine(4, 100, maintenance: [(0, 5)]), machine(8, 200, maintenance: [(10, 21), (0, 5)])]
}

test "a machine that's down is left out, even if a job is on it" {
  listed = [ListedMachine { ..two_machines[0], is_down: true }, two_machines[1]]
  expect Snapshot(reconcile([], [running_job(1)]), listed, [], [], now).machines
    == [machine(8, 200)]
}

fn with_a_down(maintenance: Window) -> Snapshot {
  listed = [ListedMachine { ..two_machines[0], is_down: true }, two_machines[1]]
  Snapshot(reconcile([], [running_job(1)]), listed, [maintenance], [], now)
}

test "a machine that's down during its maintenance comes back in its place, with its jobs" {
  machines: List<Text> = if each(true, false) { ["a"] } else { [] }
  snapshot = with_a_down(Window { start: now - each(0s, 1h), end: now + 9s, machines })
  expect snapshot.coming_back == 1 and snapshot.machines.size == 2
  expect snapshot.machines[0] == machine(4, 100, [busy(2, until: 600, memory: 50)], [(0, 9)])
}

test "maintenance that's to come, over or for another machine brings none back" {
  snapshot = with_a_down(
    each(
      Window { start: now + 1us, end: now + 1h },
      Window { start: now - 1h, end: now },
      Window { start: now - 1h, end: now + 1h, machines: ["b"] },
    )
  )
  expect snapshot.coming_back == 0
  expect snapshot.machines.map(each => each.capacity) == [machine(8, 200).capacity]
}

test "waiting jobs come in the scheduler's order" {
  wide = WaitingJob { ..waiting_job(2, priority: 7), machine_count: 3 }
  expect Snapshot(reconcile([waiting_job(1), wide], []), [], [], [], now).waiting == [
    QueuedJob { priority: 7, job: job(2, 600, memory: 50, machine_count: 3) },
    QueuedJob { priority: 0, job: job(2, 600, memory: 50) },
  ]
}

test "servers that disagree about the machines are refused" {
  expect machines_with([running_job(7, ["c"])]) fails Mismatch.job_on_unknown_machine(7, "c")
  expect machines_with(maintenance: [
    Window { start: now, end: now + 1s, machines: ["c"] },
  ]) fails Mismatch.wrong_maintenance(:unknown_machine("c"))
  expect Snapshot(
    reconcile([], []),
    two_machines + two_machines,
    [],
    [],
    now,
  ) fails Mismatch.repeated_machine("a")
}

// ## Reservations

fn reserving(reservations: [Reservation]) -> Snapshot {
  Snapshot(reconcile([], []), two_machines, [], reservations, now)
}

fn reservation(name: Text, start: Duration, end: Duration, machines: [Text] = []) -> Reservation {
  Reservation { name, window: Window { start: now + start, end: now + end, machines } }
}

const class = reservation("class", 1h, 2h)

test "a reservation closes the machines that it names, or else all of them" {
  snapshot = reserving([reservation("x", 10.5s, 20.5s, ["b", "b"]), reservation("y", -1h, 5s)])
  expect snapshot.machines.map(each => each.reservations.map(held => held.closed))
    == [[Period { start: 0, end: 5 }], [Period { start: 10, end: 21 }, Period { start: 0, end: 5 }]]
}

test "a reservation's own jobs have the whole seconds that are left of it" {
  (start, end, expected) = each(
    (10.5s, 20.5s, (11, 21)),
    (10.5s, 20.4s, (11, 20)),
    (10s, 20.9s, (10, 20)),
    (-0.5s, 9.5s, (0, 9)),
    (-1h, 0.5s, (0, 0)),
  )
  held = reserving([reservation("class", start, end)]).machines[0].reservations[0]
  expect (Int(held.start), Int(held.end)) == expected
}

test "a reservation loses its last second on just the machines where that would be in another" {
  (start, end, expected) =
    each((20.5s, 1h, 20), (20.9s, 1h, 20), (-1h, 20.6s, 20), (21s, 1h, 21), (-1h, 20.5s, 21))
  snapshot = reserving([reservation("class", 10.5s, 20.5s), reservation("next", start, end, ["b"])])
  expect snapshot.machines.map(each => Int(each.reservations[0].end)) == [21, expected]
}

test "a past reservation is ignored, whatever is wrong with it" {
  past = reservation("class", -each(0s, 1h), -each(0s, 2h), ["c"])
  expect reserving([past, class, past]) == reserving([class])
}

test "a reservation is refused for an unlisted machine, a name that's used twice, or no length" {
  expect reserving([reservation("class", 1h, 2h, ["a", "c"])]) fails Mismatch.wrong_reservation(
    "class",
    :unknown_machine("c"),
  )
  expect reserving([class, reservation("class", -1h, 1s)]) fails Mismatch.repeated_reservation(
    "class"
  )
  expect reserving([reservation("class", 1h, each(1h, 1s, -1h))]) fails Mismatch.wrong_reservation(
    "class",
    :no_length(_, _),
  )
}

test "of a reservation's mistakes, no length is reported first, and an unlisted machine last" {
  empty = reservation("class", 1h, 1h, ["c"])
  expect reserving([class, empty]) fails Mismatch.wrong_reservation("class", :no_length(_, _))

  elsewhere = reservation("class", 1h, 2h, ["c"])
  expect reserving([class, elsewhere]) fails Mismatch.repeated_reservation("class")
}

test "a reservation doesn't bring back a machine that's down" {
  listed = [ListedMachine { ..two_machines[0], is_down: true }]
  machines: List<Text> = if each(true, false) { ["a"] } else { [] }
  begun = reservation("class", -1h, 2h, machines)
  expect Snapshot(reconcile([], []), listed, [], [begun], now).machines.is_empty()
}
