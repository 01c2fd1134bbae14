import ./builders { busy, job, machine }

test "a job waits for processors, or for memory" {
  timeline = Timeline(machine(4, running: [busy(2, until: 10), busy(1, until: 20, memory: 60)]))
  expect timeline.first_start(job(1, 5, memory: 40), 0) == 0
  expect timeline.first_start(job(2, 5), 0) == 10
  expect timeline.first_start(job(1, 5, memory: 41), 0) == 20
}

test "a machine that's too small never starts a job" {
  expect Timeline(machine(4)).first_start(job(5, 1), 0) is none
  expect Timeline(machine(4)).first_start(job(1, 1, memory: 101), 0) is none
}

test "a job may end just as maintenance starts, and no later" {
  timeline = Timeline(machine(4, maintenance: [(40, 60), (10, 30), (20, 35)]))
  expect timeline.first_start(job(1, 10), 0) == 0
  expect timeline.first_start(job(1, 11), 0) == 60
  expect timeline.first_start(job(1, 5), 6) == 35
}

test "a machine that's reported over capacity gets nothing until there's room" {
  timeline = Timeline(machine(4, running: [busy(4, until: 10), busy(3, until: 20)]))
  expect timeline.first_start(job(1, 5), 0) == 10
}

test "planned work takes up room" {
  var timeline = Timeline(machine(4))
  timeline.plan(job(4, 10), 5)
  expect timeline.first_start(job(1, 5), 0) == 0
  expect timeline.first_start(job(1, 6), 0) == 15
}

test "a job with no reservation keeps out of them all" {
  timeline = Timeline(machine(4, reservations: [("b", 30, 40), ("a", 10, 25)]))
  expect timeline.first_start(job(1, 10), 0) == 0
  expect timeline.first_start(job(1, 5), 6) == 25
  expect timeline.first_start(job(1, 11), 0) == 40
}

test "a job runs wholly within its reservation, even where another overlaps it" {
  timeline = Timeline(machine(4, reservations: [("other", 0, 99), ("own", 10, 30)]))
  expect timeline.first_start(job(1, 20, reservation: "own"), 0) == 10
  expect timeline.first_start(job(1, 21, reservation: "own"), 0) is none
  expect timeline.first_start(job(1, 5, reservation: "own"), 25) == 25
  expect timeline.first_start(job(1, 5, reservation: "own"), 26) is none
  expect timeline.first_start(job(1, 5, reservation: "Own"), 0) is none
}

test "a job in a reservation still keeps to its partition, and out of maintenance" {
  timeline = Timeline(machine(4, maintenance: [(14, 20)], partitions: ["batch"], reservations: [
    ("own", 10, 30),
  ]))
  expect timeline.first_start(job(1, 5, partition: "batch", reservation: "own"), 0) == 20
  expect timeline.first_start(job(1, 5, partition: "gpu", reservation: "own"), 0) is none
}

test "a job doesn't start before it's submitted" {
  timeline = Timeline(machine(4, maintenance: [(20, 30)], reservations: [("own", 50, 70)]))
  expect timeline.first_start(job(1, 10, submitted: 10), 0) == 10
  expect timeline.first_start(job(1, 10, submitted: 11), 0) == 30
  expect timeline.first_start(job(1, 10, submitted: 5), 8) == 8
  expect timeline.first_start(job(1, 10, reservation: "own", submitted: 10), 0) == 50
  expect timeline.first_start(job(1, 10, reservation: "own", submitted: 60), 0) == 60
  expect timeline.first_start(job(1, 10, reservation: "own", submitted: 61), 0) is none
}
