import ./builders { busy, job, machine }

fn idle(processors: u32) -> Backlog {
  Backlog(Snapshot { machines: [machine(processors)], waiting: [] }, none)
}

test "a class runs in waves, and its last finish decides" {
  finishes = Finishes { first: 10, middle: 20, last: 30 }
  expect idle(10).forecast(job(1, 10), 30, lesson: 30s) == :recommended(finishes)
  expect idle(10).forecast(job(1, 10), 30, lesson: 29.9s) == :too_slow(finishes)
}

test "the middle student brings the class to half done" {
  for (students, middle) in [(1, 1), (2, 1), (3, 2), (30, 15), (31, 16)] {
    expect idle(1).forecast(job(1, 1), Students(students), 1h)
      == :recommended(Finishes { first: 1, middle, last: students })
  }
}

test "an exercise that no machine can hold isn't recommended" {
  expect idle(4).forecast(each(job(5, 1), job(1, 1, memory: 101)), 30, 1h) == :too_large_for_scope
}

test "one student held back by maintenance spoils the exercise" {
  snapshot = Snapshot { machines: [machine(29, maintenance: [(19, 5000)])], waiting: [] }
  expect Backlog(snapshot, none).forecast(job(1, 10), 30, 1h)
    == :too_slow(Finishes { first: 10, middle: 10, last: 5010 })
}

fn first_finish(class_priority: Int?, exercise: Job) -> Time? {
  waiting = [
    QueuedJob { priority: 9, job: job(4, 100) },
    QueuedJob { priority: 5, job: job(4, 1000) },
  ]
  snapshot = Snapshot { machines: [machine(4, running: [busy(3, until: 20)])], waiting }
  :recommended(finishes) =
    Backlog(snapshot, class_priority).forecast(exercise, 1, 1h) else panic("an hour is enough")
  finishes.first
}

test "the class goes behind jobs of its own priority or higher" {
  expect first_finish(10, job(4, 10)) == 30
  expect first_finish(each(9, 6), job(4, 10)) == 130
  expect first_finish(5, job(4, 10)) == 1130
  expect first_finish(none, job(4, 10)) == 1130
}

test "a small exercise slips past the whole queue" {
  expect first_finish(none, job(1, 20)) == 20
  expect first_finish(none, job(1, 21)) == 1141
}

test "jobs that can never run are counted apart" {
  waiting = [QueuedJob { priority: 1, job: job(5, 1) }, QueuedJob { priority: 1, job: job(4, 1) }]
  expect Backlog(Snapshot { machines: [machine(4)], waiting }, none)
    is Backlog { placed: 1, too_large_for_cluster: 1, .. }
}

test "the jobs behind one that can never run still go before the class" {
  waiting = [job(4, 100), job(5, 1), job(4, 1000)].map(next => QueuedJob { priority: 1, job: next })
  backlog = Backlog(Snapshot { machines: [machine(4)], waiting }, each(none, 1))
  expect backlog is Backlog { placed: 2, too_large_for_cluster: 1, .. }
  expect backlog.forecast(job(4, 10), 1, 1h)
    == :recommended(Finishes { first: 1110, middle: 1110, last: 1110 })
}

// The wide job is behind the class, and holds nothing. But it sent the small one to the second
// machine, which is the only one with memory for the exercise.
test "a job that starts at once keeps the machine that it got in the whole list" {
  machines = [machine(4, memory: 0, running: [busy(2, until: 10)]), machine(2)]
  waiting = [job(4, 100), job(2, 1000)].map(next => QueuedJob { priority: 1, job: next })
  backlog = Backlog(Snapshot { machines, waiting }, 2)
  expect backlog.placed == 1
  expect backlog.forecast(job(1, 10, memory: 1), 1, 1h)
    == :recommended(Finishes { first: 1010, middle: 1010, last: 1010 })
}

test "a job behind the class that can never run isn't counted" {
  waiting = [QueuedJob { priority: 1, job: job(5, 1) }]
  expect Backlog(Snapshot { machines: [machine(4)], waiting }, 2)
    is Backlog { placed: 0, too_large_for_cluster: 0, .. }
}

test "a job with no place is counted apart, unless it's too large for the cluster" {
  machines = [machine(4, partitions: ["batch"]), machine(8, partitions: ["gpu"])]
  jobs = [job(8, 9, partition: "batch"), job(4, 9, partition: "old"), job(9, 9, partition: "old")]
  snapshot = Snapshot { machines, waiting: jobs.map(next => QueuedJob { priority: 1, job: next }) }
  expect Backlog(snapshot, none) is Backlog { placed: 0, too_large_for_cluster: 1, unplaced: 2, .. }
  expect Backlog(snapshot, 2) is Backlog { placed: 0, too_large_for_cluster: 0, unplaced: 0, .. }
}

// The reservation has room for two students, one after the other.
test "students with no place finish last, and nothing is recommended" {
  backlog =
    Backlog(Snapshot { machines: [machine(1, reservations: [("own", 5, 25)])], waiting: [] }, none)
  exercise = job(1, 10, reservation: "own")
  expect backlog.forecast(exercise, 2, 1h)
    == :recommended(Finishes { first: 15, middle: 15, last: 25 })
  expect backlog.forecast(exercise, each(3, 4), each(1s, 1h))
    == :out_of_room(Finishes { first: 15, middle: 25, last: none })
  expect backlog.forecast(exercise, 5, 1h)
    == :out_of_room(Finishes { first: 15, middle: none, last: none })
  expect backlog.forecast(job(1, 21, reservation: "own"), 1, 1h)
    == :out_of_room(Finishes { first: none, middle: none, last: none })
  expect backlog.forecast(job(2, 21, reservation: "own"), 1, 1h) == :too_large_for_scope
}

test "a student may finish just as someone else's reservation starts" {
  snapshot = Snapshot { machines: [machine(1, reservations: [("other", 60, 120)])], waiting: [] }
  expect Backlog(snapshot, none).forecast(job(1, 60), 2, 1m)
    == :too_slow(Finishes { first: 60, middle: 60, last: 180 })
}

// ## A lesson that starts later

fn one_finish(time: Time) -> Finishes { Finishes { first: time, middle: time, last: time } }

test "the finishes and the lesson count from its start" {
  snapshot = Snapshot { machines: [machine(4, running: [busy(4, until: 120)])], waiting: [] }
  expect Backlog(snapshot, none, 60).forecast(job(1, 30), 4, 90s) == :recommended(one_finish(90))
  expect Backlog(snapshot, none, 59).forecast(job(1, 30), 4, 90s) == :too_slow(one_finish(91))
  expect Backlog(snapshot, none, each(120, 500)).forecast(job(1, 30), 4, 90s)
    == :recommended(one_finish(30))
}

test "the class can't use a gap before the lesson" {
  snapshot = Snapshot { machines: [machine(4, maintenance: [(100, 200)])], waiting: [] }
  expect Backlog(snapshot, none, 91).forecast(job(1, 10), 1, 1m) == :too_slow(one_finish(119))
}

// The waiting jobs have the machine from 20 to 120, and from then to 1120.
test "no priority passes a job that has started by the lesson, even one that has ended" {
  waiting = [job(4, 100), job(4, 1000)].map(next => QueuedJob { priority: 1, job: next })
  snapshot = Snapshot { machines: [machine(4, running: [busy(4, until: 20)])], waiting }
  for (lesson_start, ahead, finish) in [
    (19, 0, 11),
    (20, 1, 110),
    (119, 1, 11),
    (120, 2, 1010),
    (5000, 2, 10),
  ] {
    backlog = Backlog(snapshot, 2, Time(lesson_start))
    expect backlog.placed == ahead
    expect backlog.forecast(job(4, 10), 1, 1h) == :recommended(one_finish(Time(finish)))
  }
}

// The wide job is behind the class, but until the lesson it keeps the long one from starting.
test "a job that's held back until the lesson is still behind the class" {
  waiting = [job(4, 10), job(2, 1000)].map(next => QueuedJob { priority: 1, job: next })
  snapshot = Snapshot { machines: [machine(4, running: [busy(2, until: 100)])], waiting }
  backlog = Backlog(snapshot, 2, 50)
  expect backlog.placed == 0
  expect backlog.forecast(job(2, 10), 1, 1h) == :recommended(one_finish(10))
}
