// When the students would finish an exercise, if they all submitted it as the lesson starts.
import ./cluster { Job, Machine, Time }
import ./rounding { seconds_rounded_down }
import ./rules {
  Booking, booked_memory, booked_processors, follow_rules, is_too_large_for_scope,
  is_too_large_for_cluster,
}
import ./schedule { Schedule }
import ./snapshot { QueuedJob, Snapshot }

// The waiting jobs that go before the class. Those behind it can't delay it, so they hold nothing.
// A job with no place is `too_large_for_cluster`, or else `unplaced`.
pub type Backlog {
  pub readonly lesson_start: Time,
  pub readonly schedule: Schedule,
  pub readonly placed: Int,
  pub readonly too_large_for_cluster: Int,
  pub readonly unplaced: Int,
}

// The class submits last, so it loses a tie. With no priority, it's behind every job. It's also
// behind any job that would start by `lesson_start`, since that's no longer waiting when a student
// can submit.
pub fn Backlog.new(snapshot: Snapshot, class_priority: Int?, lesson_start: Time = 0) -> Backlog {
  claim result.schedule.machines() == snapshot.machines and result.lesson_start == lesson_start

  // Every waiting job has its turn without the class, once and in order. Those that are ahead of
  // the class keep just the start and the machines that they got, and no other holds anything.
  claim any turns: List<Booking> {
    turns.map(turn => turn.job) == snapshot.waiting.map(queued => queued.job)
      and follow_rules(snapshot.machines, turns, 0)
      and result.schedule.bookings
        == turns_ahead(turns, snapshot.waiting, class_priority, lesson_start)
  }

  claim result.too_large_for_cluster == result.schedule.bookings.count(
    ahead => is_too_large_for_cluster(ahead.job, snapshot.machines)
  )
  claim result.placed == result.schedule.bookings.count(ahead => ahead.placement is not none)
  claim result.unplaced
    == result.schedule.bookings.size - result.placed - result.too_large_for_cluster

  // The jobs behind the class are played too, since they decide which later ones start by the
  // lesson, and on which machines.
  var without_class = Schedule(snapshot.machines)
  var backlog = Backlog {
    lesson_start,
    schedule: Schedule(snapshot.machines),
    placed: 0,
    too_large_for_cluster: 0,
    unplaced: 0,
  }

  for at, queued in snapshot.waiting {
    invariant backlog.schedule.machines() == snapshot.machines
    invariant without_class.machines() == snapshot.machines
    invariant without_class.bookings.map(turn => turn.job)
      == snapshot.waiting[..at].map(each => each.job)
    invariant follow_rules(snapshot.machines, without_class.bookings, 0)
    invariant backlog.schedule.bookings
      == turns_ahead(without_class.bookings, snapshot.waiting, class_priority, lesson_start)
    invariant holds_no_more(backlog.schedule.bookings, without_class.bookings)
    invariant backlog.too_large_for_cluster == backlog.schedule.bookings.count(
      ahead => is_too_large_for_cluster(ahead.job, snapshot.machines)
    )
    invariant backlog.placed
      == backlog.schedule.bookings.count(ahead => ahead.placement is not none)
    invariant backlog.placed + backlog.too_large_for_cluster + backlog.unplaced
      == backlog.schedule.bookings.size

    placement = without_class.place(queued.job)
    is_outranked = class_priority is some(priority) and queued.priority < priority
    has_started = placement is some(place) and place.start <= lesson_start
    if is_outranked and not has_started { continue }

    backlog.schedule.book(queued.job, placement)
    if placement is not none {
      backlog.placed += 1
    } else if exceeds_cluster(queued.job, snapshot.machines) {
      backlog.too_large_for_cluster += 1
    } else {
      backlog.unplaced += 1
    }
  }

  backlog
}

fn exceeds_cluster(job: Job, machines: [Machine]) -> Bool {
  claim result == is_too_large_for_cluster(job, machines)

  machines.count(machine => machine.capacity.can_hold(job.resources)) < job.machine_count
}

// `turns` and `waiting` have the same jobs at the same positions.
spec fn turns_ahead(
  turns: [Booking],
  waiting: [QueuedJob],
  class_priority: Int?,
  lesson_start: Time,
) -> [Booking] {
  turn = turns.last() else return []
  queued = waiting.get(turns.size - 1) else return []
  earlier = turns_ahead(turns[..turns.size - 1], waiting, class_priority, lesson_start)
  if queued.priority >= (class_priority else queued.priority) or starts_by(turn, lesson_start) {
    earlier + [turn]
  } else {
    earlier
  }
}

spec fn starts_by(turn: Booking, time: Int) -> Bool {
  turn.placement is some(placement) and placement.start <= time
}

// No priority lets the class drop or move a job that would start at once or by the lesson, or count
// it twice.
pub proof fn starting_job_is_kept(
  turns: [Booking],
  waiting: [QueuedJob],
  class_priority: Int?,
  lesson_start: Time,
  starting: Booking,
) {
  require turns.size <= waiting.size
    and starting.placement is some(placement)
    and placement.start <= lesson_start
  claim turns_ahead(turns, waiting, class_priority, lesson_start).count_of(starting)
    == turns.count_of(starting)
}

spec fn holds_no_more(fewer: [Booking], all: [Booking]) -> Bool {
  every index: Int {
    every time: Int {
      booked_processors(fewer, index, time) <= booked_processors(all, index, time)
        and booked_memory(fewer, index, time) <= booked_memory(all, index, time)
    }
  }
}

// This isn't a u32, since a negative --students would then be told that the range starts at 0.
pub type Students = Int where 1 <= it <= 4_294_967_295

// These count from the lesson's start. Students with no place count as finishing last, and a finish
// that falls on one of them is none.
pub data Finishes { first: Time?, middle: Time?, last: Time? }

// With `out_of_room`, some students have no place. With `too_large_for_scope`, the machines that
// the class may use couldn't hold the exercise even if they were idle.
pub type Verdict =
  | recommended(Finishes)
  | too_slow(Finishes)
  | out_of_room(Finishes)
  | too_large_for_scope

// Each exercise is tried on its own copy of the schedule, since the class will run only one.
pub fn Backlog.forecast(self, exercise: Job, students: Students, lesson: Duration) -> Verdict {
  claim if result is :recommended(finishes) {
    finishes.last is some(end) and end * 1_000_000 <= lesson.micros()
  }

  claim if result is :too_slow(finishes) {
    finishes.last is some(end) and end * 1_000_000 > lesson.micros()
  }

  claim (result is :too_large_for_scope) == is_too_large_for_scope(exercise, @schedule.machines())

  // No student gets a head start on the lesson, so no finish is sooner than the exercise is long.
  claim if result is :recommended(finishes) | :too_slow(finishes) | :out_of_room(finishes) {
    if finishes.first is some(first) { first >= exercise.length }
  }

  // The finishes are those of a job for each student, submitted as the lesson starts and placed by
  // the rules behind the backlog. The exercise is recommended exactly when every one of those jobs
  // ends within the lesson.
  spec student_job = Job { ..exercise, submitted: @lesson_start }
  claim if result is :recommended(finishes) | :too_slow(finishes) {
    any class: List<Booking> {
      is_class_of(class, student_job, students)
        and follow_rules(@schedule.machines(), @schedule.bookings + class, @schedule.bookings.size)
        and (every booking in class { booking.placement is not none })
        and is_summary_of(finishes, ends_of(class))
        and (result is :recommended(_)) == all_fit(ends_of(class), lesson)
    }
  }

  // It's out of room only in a reservation, where the rules leave some student with no place.
  claim if result is :out_of_room(finishes) {
    exercise.scope.reservation is not none and any class: List<Booking> {
      is_class_of(class, student_job, students)
        and follow_rules(@schedule.machines(), @schedule.bookings + class, @schedule.bookings.size)
        and ends_of(class).size < students
        and is_finish_of(finishes.first, 1, ends_of(class))
        and is_finish_of(finishes.middle, (students + 1) / 2, ends_of(class))
        and finishes.last is none
    }
  }

  if @schedule.lacks_machines_for(exercise) { return :too_large_for_scope }

  var schedule = copy @schedule
  times = submit_class(edit schedule, Job { ..exercise, submitted: @lesson_start }, students)

  // The class in the claims is the bookings that were just added.
  prove times == ends_of(schedule.bookings[@schedule.bookings.size..])
  judge(summarize(times, students), lesson)
}

spec fn is_class_of(class: [Booking], exercise: Job, students: Int) -> Bool {
  class.size == students and every booking in class { booking.job == exercise }
}

// When the jobs that have a place end, counted from when they were submitted.
spec fn ends_of(class: [Booking]) -> [Int] {
  class
    .filter(booking => booking.placement is not none)
    .map(booking => (booking.placement?.start else 0) + booking.job.length - booking.job.submitted)
}

spec fn all_fit(times: [Int], lesson: Duration) -> Bool {
  every time in times { time * 1_000_000 <= lesson.micros() }
}

// Half of the class is done by the middle finish, and less than half before it.
spec fn is_summary_of(finishes: Finishes, times: [Int]) -> Bool {
  (some(first), some(middle), some(final)) =
    (finishes.first, finishes.middle, finishes.last) else return false
  times.has(first)
    and times.has(middle)
    and times.has(final)
    and (every time in times { first <= time <= final })
    and 2 * times.count(time => time < middle) < times.size
    and 2 * times.count(time => time <= middle) >= times.size
}

// The finish is that of the `n`th student to be done, counting from 1, or none if fewer ever are.
spec fn is_finish_of(finish: Time?, n: Int, times: [Int]) -> Bool {
  known = finish else return times.size < n
  times.count(time => time < known) < n <= times.count(time => time <= known)
}

// Gives each student's job its turn, and returns how long after submitting it those that got a
// place would finish.
fn submit_class(edit schedule: Schedule, exercise: Job, students: Students) -> List<Time> {
  claim schedule.machines() == (old schedule).machines()
  claim follow_rules(schedule.machines(), schedule.bookings, (old schedule.bookings).size)
  claim adds_class(old schedule.bookings, schedule.bookings, exercise, students, result)
  claim if exercise.scope.reservation is none
      and not is_too_large_for_scope(exercise, schedule.machines()) {
    result.size == students
  }

  claim every time in result { time >= exercise.length }

  var times = List<Time>()
  for student in 0..students {
    invariant adds_class(old schedule.bookings, schedule.bookings, exercise, student, times)

    if schedule.place(exercise) is some(placement) {
      times.push(placement.start + exercise.length - exercise.submitted)
    }
  }

  times
}

// The new bookings are the students' jobs, and those with a place end at these times.
spec fn adds_class(
  before: [Booking],
  after: [Booking],
  exercise: Job,
  students: Int,
  times: [Time],
) -> Bool {
  before.is_prefix_of(after)
    and is_class_of(after[before.size..], exercise, students)
    and ends_of(after[before.size..]) == times
}

// `times` are the finishes of the students who have a place. The middle student is the one who
// brings the class to half done, such as the 15th of 30.
fn summarize(times: [Time], students: Students) -> Finishes {
  claim is_finish_of(result.first, 1, times)
  claim is_finish_of(result.middle, (students + 1) / 2, times)
  claim (result.last is none) == (times.size < students)
  claim if times.size == students { is_summary_of(result, times) }

  in_order = times.sorted()
  Finishes {
    first: in_order.get(0),
    middle: in_order.get((students - 1) / 2),
    last: in_order.get(students - 1),
  }
}

fn judge(finishes: Finishes, lesson: Duration) -> Verdict {
  end = finishes.last else return :out_of_room(finishes)
  if end <= seconds_rounded_down(lesson) { :recommended(finishes) } else { :too_slow(finishes) }
}
