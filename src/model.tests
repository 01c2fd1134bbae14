// A small cluster as the servers would send it, and a slow model of the whole command that tries
// each minute in which something changes. It's written from README.md and NOTES.md, and uses none
// of the program.

type Few = Int where 1 <= it <= 3
type Minutes = Int where 1 <= it <= 6
type Soon = Int where 0 <= it <= 7
type Near = Int where -5 <= it <= 7
type JobId = Int where 0 <= it < 14
type Rank = Int where -1 <= it <= 1

// There are always three machines, so that jobs often meet on one.
pub type Name = a | b | c
pub type Names = List<Name> where it.size <= 3

pub type Partition = batch | gpu
pub type Partitions = List<Partition> where it.size <= 3
pub type Course = class | physics
type Term = Int where 1 <= it <= 24

// Memory is in gigabytes.
pub data Demand { processors: Few, memory: Few, minutes: Minutes }
pub data Host { processors: Few, memory: Few, is_down: Bool, partitions: Partitions }
pub data Running { demand: Demand, ran: Soon, on: Name, also_on: Name? }
pub data Waiting { demand: Demand, machine_count: Few, priority: Rank, waited: Few, wish: Wish }
pub data Closure { start: Near, minutes: Minutes, on: Names }
pub data Hire { start: Near, minutes: Term, on: Names }
pub data Wish { partition: Partition? = none, reservation: Course? = none }

// How many milliseconds into a second a reading begins. It takes about 10, and so ends in that
// second too.
pub type Lateness = Int where 0 <= it <= 980

// The running jobs have the first ids. Up to two jobs have no limit, whatever their minutes.
// Each course has a reservation in `hires`, which may be past. Minutes count from the first whole
// second after the reading, and with `has_fractions` the servers' times are half a second off them.
pub data World {
  hosts: [Host; 3],
  running: List<Running>,
  waiting: List<Waiting>,
  closures: List<Closure>,
  hires: [Hire; 2],
  null_limit_id: JobId?,
  zero_limit_id: JobId?,
  has_fractions: Bool,
  lateness: Lateness,
} where running.size <= 6 and waiting.size <= 8 and closures.size <= 3

pub type Students = Int where 1 <= it <= 6
pub type Lesson = Int where 1 <= it <= 40
pub type Delay = Int where 0 <= it <= 15

pub data Class {
  exercises: [Demand; 2],
  students: Students,
  lesson: Lesson,
  starts_in: Delay?,
  priority: Rank?,
  wish: Wish,
}

// The same cluster with no partitions, and no reservation that isn't past.
pub fn World.undivided(self) -> World {
  var world = copy self
  for edit host in world.hosts { host.partitions = [] }
  for edit job in world.waiting { job.wish = Wish {} }
  for edit hire in world.hires { hire = Hire { ..hire, start: -5, minutes: 1 } }
  world
}

// ## What the servers send

fn World.fraction(self) -> Duration {
  if @has_fractions { 500ms } else { 0s }
}

fn Running.names(self) -> List<Name> { Name.all.filter(name => name == @on or name == @also_on) }

fn quoted(names: [Name]) -> Text { "[{names.map(name => "\"{name.name}\"").join(", ")}]" }

fn name_or_null(name: Str?) -> Text {
  if name is some(given) { "\"{given}\"" } else { "null" }
}

fn object(fields: [(Str, Text)]) -> Text {
  "\{{fields.map(((key, value)) => "\"{key}\": {value}").join(", ")}\}"
}

fn World.limit_json(self, id: Int, demand: Demand) -> Text {
  if @null_limit_id == id { return "null" }
  if @zero_limit_id == id { return "0" }

  "{demand.minutes * 60}"
}

fn World.job_json(self, id: Int, demand: Demand, more: [(Str, Text)]) -> Text {
  shared_fields: List<(Str, Text)> = [
    ("id", "{id}"),
    ("processors", "{demand.processors}"),
    ("memory_mb", "{demand.memory * 1024}"),
    ("time_limit_seconds", @limit_json(id, demand)),
  ]
  object(shared_fields + more)
}

pub fn World.jobs_reply(self, state: Str, after: Int?, at: Moment) -> Text {
  var jobs = List<(Int, Text)>()
  if state == "running" {
    for id, job in @running {
      more: List<(Str, Text)> = [
        ("started", "\"{at - 1m * job.ran - @fraction()}\""),
        ("machines", quoted(job.names())),
      ]
      jobs.push((id, @job_json(id, job.demand, more)))
    }
  } else {
    for index, job in @waiting {
      id = @running.size + index
      more: List<(Str, Text)> = [
        ("priority", "{job.priority}"),
        ("submitted", "\"2027-03-01T0{9 - job.waited}:00:00Z\""),
        ("machine_count", "{job.machine_count}"),
        ("partition", name_or_null(job.wish.partition?.name)),
        ("reservation", name_or_null(job.wish.reservation?.name)),
      ]
      jobs.push((id, @job_json(id, job.demand, more)))
    }
  }

  left = jobs.filter(job => job.0 > (after else -1)).map(job => job.1)
  object([("jobs", "[{left.first_items(3).join(", ")}]")])
}

pub fn World.machines_reply(self) -> Text {
  machines = Name.all.map(name => {
    host = @hosts[Int(name)]
    object([
      ("name", "\"{name.name}\""),
      ("processors", "{host.processors}"),
      ("memory_mb", "{host.memory * 1024}"),
      ("down", "{host.is_down}"),
      ("partitions", "[{host.partitions.map(each => name_or_null(each.name)).join(", ")}]"),
    ])
  })

  object([("machines", "[{machines.join(", ")}]")])
}

// Any fraction is inside the period, which is then rounded outward to the minute.
pub fn World.maintenance_reply(self, at: Moment) -> Text {
  periods = @closures.map(closure => object([
    ("start", "\"{at + 1m * closure.start + @fraction()}\""),
    ("end", "\"{at + 1m * (closure.start + closure.minutes) - @fraction()}\""),
    ("machines", quoted(closure.on)),
  ]))
  object([("maintenance", "[{periods.join(", ")}]")])
}

pub fn World.reservations_reply(self, at: Moment) -> Text {
  periods = Course.all.map(course => {
    hire = @hires[Int(course)]
    object([
      ("name", name_or_null(course.name)),
      ("start", "\"{at + 1m * hire.start - @fraction()}\""),
      ("end", "\"{at + 1m * hire.end() - @fraction()}\""),
      ("machines", quoted(hire.on)),
    ])
  })

  object([("reservations", "[{periods.join(", ")}]")])
}

// ## What the command should answer

fn Demand.label(self) -> Text { "{@processors}:{@memory}G:{@minutes}m" }

pub fn Class.command_line(self) -> Text {
  priority = if @priority is some(given) { " --priority {given}" } else { "" }
  partition = if @wish.partition is some(given) { " --partition {given.name}" } else { "" }
  reservation = if @wish.reservation is some(given) { " --reservation {given.name}" } else { "" }
  starts_in = if @starts_in is some(given) { " --starts-in {given}m" } else { "" }
  sizes = @exercises.map(size => size.label()).join(" ")
  "--lesson {@lesson}m{starts_in} --students {@students}{priority}{partition}{reservation} {sizes}"
}

data Hold { on: Name, start: Int, end: Int, demand: Demand }

fn Closure.is_for(self, name: Name) -> Bool { @on.is_empty() or @on.has(name) }

// With fractions, a closure that starts in minute 0 is still half a second away.
fn World.comes_back(self, name: Name) -> Bool {
  @hosts[Int(name)].is_down and @closures.any(closure => {
    has_begun = closure.start < 0 or (closure.start == 0 and not @has_fractions)
    closure.is_for(name) and has_begun and closure.start + closure.minutes > 0
  })
}

fn World.has_no_limit(self, id: Int) -> Bool { @null_limit_id == id or @zero_limit_id == id }

const minutes_in_a_year = 525_600

fn Hire.end(self) -> Int { @start + @minutes }

fn Hire.is_for(self, name: Name) -> Bool { @end() > 0 and (@on.is_empty() or @on.has(name)) }

// The machines that are up or coming back, and in the partition and the reservation.
fn World.allowed(self, wish: Wish) -> List<Name> {
  Name.all.filter(name => {
    host = @hosts[Int(name)]
    if wish.partition is some(partition) and not host.partitions.has(partition) { return false }
    if wish.reservation is some(course) and not @hires[Int(course)].is_for(name) { return false }

    not host.is_down or @comes_back(name)
  })
}

fn World.large_enough(self, wish: Wish, demand: Demand) -> Int {
  @allowed(wish).count(name => {
    host = @hosts[Int(name)]
    host.processors >= demand.processors and host.memory >= demand.memory
  })
}

// A job may end just as a reservation starts or ends. With fractions, that's half a second before
// the minute, so a job that would end on the minute is a moment too long.
fn World.ends_by(self, end: Int, minute: Int) -> Bool {
  if @has_fractions { end < minute } else { end <= minute }
}

// A reservation that hasn't begun keeps its length for its own jobs, whatever its fraction, unless
// another has the machine just after it.
fn World.keeps_to_reservations(self, name: Name, own: Course?, start: Int, end: Int) -> Bool {
  course = own else return @hires.all(hire => {
    not hire.is_for(name) or @ends_by(end, hire.start) or hire.end() <= start
  })

  hire = @hires[Int(course)]
  is_followed = @hires.any(next => next.is_for(name) and next.start <= hire.end() < next.end())
  keeps_length = hire.start > 0 and not is_followed
  hire.start <= start and if keeps_length { end <= hire.end() } else { @ends_by(end, hire.end()) }
}

fn World.fits(self, holds: [Hold], name: Name, demand: Demand, start: Int, end: Int) -> Bool {
  host = @hosts[Int(name)]

  // Room is only lost when a job or a closure begins.
  beginnings =
    [start] + holds.map(hold => hold.start) + @closures.map(closure => Int(closure.start))
  for minute in beginnings.filter(time => start <= time < end) {
    is_closed = @closures.any(closure => {
      closure.is_for(name) and closure.start <= minute < closure.start + closure.minutes
    })

    active = holds.filter(hold => hold.on == name and hold.start <= minute < hold.end)
    if is_closed { return false }
    if active.sum(hold => Int(hold.demand.processors)) + demand.processors > host.processors {
      return false
    }

    if active.sum(hold => Int(hold.demand.memory)) + demand.memory > host.memory { return false }
  }

  true
}

// Returns the minute at which the job finishes, or none if it never can.
fn World.run(
  self,
  edit holds: List<Hold>,
  demand: Demand,
  minutes: Int,
  machine_count: Int,
  wish: Wish,
  submitted: Int = 0,
) -> Int? {
  // Room is only gained when a job or a closure ends, or a reservation starts or ends.
  ends = holds.map(hold => hold.end)
    + @closures.map(closure => closure.start + closure.minutes)
    + @hires.map(hire => Int(hire.start))
    + @hires.map(hire => hire.end())
  for start in [submitted] + ends.filter(time => time > submitted).sorted() {
    end = start + minutes
    free = @allowed(wish).filter(name => {
      @fits(holds, name, demand, start, end)
        and @keeps_to_reservations(name, wish.reservation, start, end)
    })

    if free.size < machine_count { continue }

    for name in free[..machine_count] { holds.push(Hold { on: name, start, end, demand }) }
    return end
  }

  none
}

fn printed(minutes: Int) -> Text {
  if minutes < 60 { "{minutes}m" } else { "{minutes / 60}h{(minutes % 60).zero_pad(2)}m" }
}

// Each row has single spaces between its cells.
pub data Answer {
  coming_back: Int,
  placed: Int,
  left_out: Int = 0,
  no_place: Int = 0,
  may_use: Int,
  rows: List<Text> = [],
}

// The command should exit with 2.
pub fn World.refuses(self, wish: Wish) -> Bool {
  having = Partition.all.map(partition => @hosts.count(host => host.partitions.has(partition)))
  if wish.partition is some(partition) and having[Int(partition)] == 0 { return true }
  if wish.reservation is some(course) and @hires[Int(course)].end() <= 0 { return true }

  wish == Wish {} and having.any(count => 0 < count < 3)
}

pub fn World.answer(self, class: Class) -> Answer {
  lesson_start: Int = class.starts_in else 0
  coming_back = Name.all.count(name => @comes_back(name))
  var holds = List<Hold>()
  var answer = Answer { coming_back, placed: 0, may_use: @allowed(class.wish).size }
  for id, job in @running {
    end = if @has_no_limit(id) { minutes_in_a_year } else { max(job.demand.minutes - job.ran, 1) }
    for name in job.names() {
      holds.push(Hold { on: name, start: 0, end, demand: job.demand })
    }
  }

  // The whole list is played without the class. The sort is stable, and the list is in order of id.
  var without_class = copy holds
  with_ids = List.filled_by(@waiting.size, index => (@running.size + index, @waiting[index]))
  for (id, job) in with_ids.sorted_by(((_, each)) => (-each.priority, -each.waited)) {
    minutes = if @has_no_limit(id) { minutes_in_a_year } else { Int(job.demand.minutes) }
    held_before = without_class.size
    end = @run(edit without_class, job.demand, minutes, job.machine_count, job.wish)
    still_waits = end.map(time => time - minutes > lesson_start) else true
    if job.priority < (class.priority else job.priority) and still_waits { continue }

    holds.extend(without_class[held_before..])
    if @large_enough(Wish {}, job.demand) < job.machine_count {
      answer.left_out += 1
    } else if end is none {
      answer.no_place += 1
    } else {
      answer.placed += 1
    }
  }

  for size in class.exercises {
    var own = copy holds, ends = List<Int>()
    for _ in 0..class.students {
      if @run(edit own, size, size.minutes, 1, class.wish, lesson_start) is some(end) {
        ends.push(end - lesson_start)
      }
    }

    is_too_large = @large_enough(class.wish, size) == 0
    answer.rows.push("{size.label()} {outcome(ends.sorted(), class, is_too_large)}")
  }

  answer
}

fn outcome(ends: [Int], class: Class, is_too_large: Bool) -> Text {
  if is_too_large and class.wish == Wish {} { return "- - - too large for any machine that's up" }
  if is_too_large { return "- - - too large for the machines that it may use" }

  finishes = ends.map(end => printed(end)) + List.filled(class.students - ends.size, Text("-"))
  verdict = if ends.size < class.students {
    "doesn't fit in the reservation"
  } else if ends[ends.size - 1] <= class.lesson {
    "recommended"
  } else {
    "ends after the lesson"
  }

  "{finishes[0]} {finishes[finishes.size.ceil_div(2) - 1]} {finishes[finishes.size - 1]} {verdict}"
}
