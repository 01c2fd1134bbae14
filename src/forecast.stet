// When the students would finish an exercise, if they all submitted it now.
import ./cluster { Job, Positive, Time }
import ./rules { is_too_large }
import ./schedule { Schedule }
import ./snapshot { QueuedJob, Snapshot }

// The waiting jobs that go before the class. Those behind it can't delay it, so they aren't placed.
pub type Backlog {
  pub readonly schedule: Schedule,
  pub readonly placed: Int,
  pub readonly too_large: Int,
}

// The class submits last, so it loses a tie. With no priority, it's behind every job.
pub fn Backlog.new(snapshot: Snapshot, class_priority: Int?) -> Backlog {
  // Every job that's ahead of the class has had its turn, once and in order, and no other has.
  spec ahead = jobs_ahead(snapshot.waiting, class_priority)
  claim result.schedule.machines() == snapshot.machines
  claim result.schedule.bookings.map(booking => booking.job) == ahead
  claim result.too_large == ahead.count(job => is_too_large(job, snapshot.machines))
  claim result.placed == ahead.size - result.too_large

  var backlog = Backlog { schedule: Schedule(snapshot.machines), placed: 0, too_large: 0 }
  for at, queued in snapshot.waiting {
    invariant backlog.schedule.machines() == snapshot.machines
    invariant backlog.schedule.bookings.map(booking => booking.job)
      == jobs_ahead(snapshot.waiting[..at], class_priority)
    invariant backlog.too_large == jobs_ahead(snapshot.waiting[..at], class_priority)
      .count(job => is_too_large(job, snapshot.machines))
    invariant backlog.placed + backlog.too_large == backlog.schedule.bookings.size

    if class_priority is some(priority) and queued.priority < priority { continue }
    if backlog.schedule.place(queued.job) is none {
      backlog.too_large += 1
    } else {
      backlog.placed += 1
    }
  }

  backlog
}

spec fn jobs_ahead(waiting: [QueuedJob], class_priority: Int?) -> [Job] {
  waiting
    .filter(queued => queued.priority >= (class_priority else queued.priority))
    .map(queued => queued.job)
}

pub data Finishes { first: Time, middle: Time, last: Time }

pub type Verdict = recommended(Finishes) | too_slow(Finishes) | too_large

// Each exercise is tried on its own copy of the schedule, since the class will run only one.
pub fn Backlog.forecast(self, exercise: Job, students: Positive, lesson: Duration) -> Verdict {
  claim if result is :recommended(finishes) { finishes.last * 1_000_000 <= lesson.micros() }
  claim if result is :too_slow(finishes) { finishes.last * 1_000_000 > lesson.micros() }

  var schedule = copy @schedule
  times = submit_class(edit schedule, exercise, students) else return :too_large
  judge(times, lesson)
}

// Places a job for each student, and returns when each would finish.
fn submit_class(edit schedule: Schedule, exercise: Job, students: Positive) -> List<Time>? {
  claim if result is some(times) {
    times.size == students and has_every_new_end(times, old schedule, schedule)
  }

  var times = List<Time>()
  for student in 0..students {
    invariant times.size == student and has_every_new_end(times, old schedule, schedule)

    placement = try schedule.place(exercise)
    times.push(placement.start + exercise.length)
  }

  times
}

// Whatever has been planned between the two schedules ends at one of these times.
spec fn has_every_new_end(times: [Time], before: Schedule, after: Schedule) -> Bool {
  after.timelines.size == before.timelines.size and every index, timeline in after.timelines {
    every at, use in timeline.planned {
      at < before.timelines[index].planned.size or times.has(use.period.end)
    }
  }
}

fn judge(times: [Time], lesson: Duration) -> Verdict {
  require times.size > 0
  claim (result is :recommended(_)) == every time in times { time * 1_000_000 <= lesson.micros() }
  claim result is :recommended(shown) | :too_slow(shown) and shown == summarize(times)

  finishes = summarize(times)
  if finishes.last <= lesson.micros().floor_div(1_000_000) {
    :recommended(finishes)
  } else {
    :too_slow(finishes)
  }
}

// The middle student is the one who brings the class to half done, such as the 15th of 30.
fn summarize(times: [Time]) -> Finishes {
  require times.size > 0
  claim times.has(result.first) and times.has(result.middle) and times.has(result.last)
  claim every time in times { result.first <= time <= result.last }

  in_order = times.sorted()
  Finishes {
    first: in_order[0],
    middle: in_order[(times.size - 1) / 2],
    last: in_order[times.size - 1],
  }
}
