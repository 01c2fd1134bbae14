// A small cluster as the servers would send it, and a slow model of the whole command that tries
// each minute in which something changes. It's written from README.md and NOTES.md, and uses none
// of the program.

type Few = Int where 1 <= it <= 3
type Minutes = Int where 1 <= it <= 6
type Soon = Int where 0 <= it <= 7
type Near = Int where -5 <= it <= 7
type JobId = Int where 0 <= it < 14
type Rank = Int where -1 <= it <= 1

// There are always three machines, so that jobs often meet on one.
pub type Name = a | b | c
pub type Names = List<Name> where it.size <= 3

// Memory is in gigabytes.
pub data Demand { processors: Few, memory: Few, minutes: Minutes }
pub data Host { processors: Few, memory: Few, is_down: Bool }
pub data Running { demand: Demand, ran: Soon, on: Name, also_on: Name? }
pub data Waiting { demand: Demand, machine_count: Few, priority: Rank, waited: Few }
pub data Closure { start: Near, minutes: Minutes, on: Names }

// The running jobs have the first ids. Up to two jobs have no limit, whatever their minutes.
pub data World {
  hosts: [Host; 3],
  running: List<Running>,
  waiting: List<Waiting>,
  closures: List<Closure>,
  null_limit_id: JobId?,
  zero_limit_id: JobId?,
} where running.size <= 6 and waiting.size <= 8 and closures.size <= 3

pub type Students = Int where 1 <= it <= 6
pub type Lesson = Int where 1 <= it <= 40

pub data Class { exercises: [Demand; 2], students: Students, lesson: Lesson, priority: Rank? }

// ## What the servers send

fn Running.names(self) -> List<Name> { Name.all.filter(name => name == @on or name == @also_on) }

fn quoted(names: [Name]) -> Text { "[{names.map(name => "\"{name.name}\"").join(", ")}]" }

fn object(fields: [(Str, Text)]) -> Text {
  "\{{fields.map(((key, value)) => "\"{key}\": {value}").join(", ")}\}"
}

fn World.limit_json(self, id: Int, demand: Demand) -> Text {
  if @null_limit_id == id { return "null" }
  if @zero_limit_id == id { return "0" }

  "{demand.minutes * 60}"
}

fn World.job_json(self, id: Int, demand: Demand, more: [(Str, Text)]) -> Text {
  shared_fields: List<(Str, Text)> = [
    ("id", "{id}"),
    ("processors", "{demand.processors}"),
    ("memory_mb", "{demand.memory * 1024}"),
    ("time_limit_seconds", @limit_json(id, demand)),
  ]
  object(shared_fields + more)
}

pub fn World.jobs_reply(self, state: Str, after: Int?, at: Moment) -> Text {
  var jobs = List<(Int, Text)>()
  if state == "running" {
    for id, job in @running {
      more: List<(Str, Text)> = [
        ("started", "\"{at - 1m * job.ran}\""),
        ("machines", quoted(job.names())),
      ]
      jobs.push((id, @job_json(id, job.demand, more)))
    }
  } else {
    for index, job in @waiting {
      id = @running.size + index
      more: List<(Str, Text)> = [
        ("priority", "{job.priority}"),
        ("submitted", "\"2027-03-01T0{9 - job.waited}:00:00Z\""),
        ("machine_count", "{job.machine_count}"),
      ]
      jobs.push((id, @job_json(id, job.demand, more)))
    }
  }

  left = jobs.filter(job => job.0 > (after else -1)).map(job => job.1)
  object([("jobs", "[{left.first_items(3).join(", ")}]")])
}

pub fn World.machines_reply(self) -> Text {
  machines = Name.all.map(name => {
    host = @hosts[Int(name)]
    object([
      ("name", "\"{name.name}\""),
      ("processors", "{host.processors}"),
      ("memory_mb", "{host.memory * 1024}"),
      ("down", "{host.is_down}"),
    ])
  })

  object([("machines", "[{machines.join(", ")}]")])
}

// The command's clock is a little past `at`, and it rounds a start down to a second. The half
// second keeps that on the minute.
pub fn World.maintenance_reply(self, at: Moment) -> Text {
  periods = @closures.map(closure => object([
    ("start", "\"{at + 1m * closure.start + 500ms}\""),
    ("end", "\"{at + 1m * (closure.start + closure.minutes)}\""),
    ("machines", quoted(closure.on)),
  ]))
  object([("maintenance", "[{periods.join(", ")}]")])
}

// ## What the command should answer

fn Demand.label(self) -> Text { "{@processors}:{@memory}G:{@minutes}m" }

pub fn Class.command_line(self) -> Text {
  priority = if @priority is some(given) { " --priority {given}" } else { "" }
  sizes = @exercises.map(size => size.label()).join(" ")
  "--lesson {@lesson}m --students {@students}{priority} {sizes}"
}

data Hold { on: Name, start: Int, end: Int, demand: Demand }

fn Closure.is_for(self, name: Name) -> Bool { @on.is_empty() or @on.has(name) }

// A closure that starts in minute 0 is still half a second away.
fn World.comes_back(self, name: Name) -> Bool {
  @hosts[Int(name)].is_down and @closures.any(closure => {
    closure.is_for(name) and closure.start < 0 < closure.start + closure.minutes
  })
}

fn World.has_no_limit(self, id: Int) -> Bool { @null_limit_id == id or @zero_limit_id == id }

const minutes_in_a_year = 525_600

fn World.fits(self, holds: [Hold], name: Name, demand: Demand, start: Int, end: Int) -> Bool {
  host = @hosts[Int(name)]
  if host.is_down and not @comes_back(name) { return false }

  // Room is only lost when a job or a closure begins.
  beginnings =
    [start] + holds.map(hold => hold.start) + @closures.map(closure => Int(closure.start))
  for minute in beginnings.filter(time => start <= time < end) {
    is_closed = @closures.any(closure => {
      closure.is_for(name) and closure.start <= minute < closure.start + closure.minutes
    })

    active = holds.filter(hold => hold.on == name and hold.start <= minute < hold.end)
    if is_closed { return false }
    if active.sum(hold => Int(hold.demand.processors)) + demand.processors > host.processors {
      return false
    }

    if active.sum(hold => Int(hold.demand.memory)) + demand.memory > host.memory { return false }
  }

  true
}

// Returns the minute at which the job finishes, or none if it never can.
fn World.run(
  self,
  edit holds: List<Hold>,
  demand: Demand,
  minutes: Int,
  machine_count: Int,
) -> Int? {
  // Room is only gained when a job or a closure ends.
  ends = holds.map(hold => hold.end) + @closures.map(closure => closure.start + closure.minutes)
  for start in [0] + ends.filter(time => time > 0).sorted() {
    end = start + minutes
    free = Name.all.filter(name => @fits(holds, name, demand, start, end))
    if free.size < machine_count { continue }

    for name in free[..machine_count] { holds.push(Hold { on: name, start, end, demand }) }
    return end
  }

  none
}

fn printed(minutes: Int) -> Text {
  if minutes < 60 { "{minutes}m" } else { "{minutes / 60}h{(minutes % 60).zero_pad(2)}m" }
}

// Each row has single spaces between its cells.
pub data Answer { coming_back: Int, placed: Int, left_out: Int, rows: List<Text> }

pub fn World.answer(self, class: Class) -> Answer {
  coming_back = Name.all.count(name => @comes_back(name))
  var holds = List<Hold>(), answer = Answer { coming_back, placed: 0, left_out: 0, rows: [] }
  for id, job in @running {
    end = if @has_no_limit(id) { minutes_in_a_year } else { max(job.demand.minutes - job.ran, 1) }
    for name in job.names() {
      holds.push(Hold { on: name, start: 0, end, demand: job.demand })
    }
  }

  // The whole list is played without the class. The sort is stable, and the list is in order of id.
  var without_class = copy holds
  with_ids = List.filled_by(@waiting.size, index => (@running.size + index, @waiting[index]))
  for (id, job) in with_ids.sorted_by(((_, each)) => (-each.priority, -each.waited)) {
    minutes = if @has_no_limit(id) { minutes_in_a_year } else { Int(job.demand.minutes) }
    held_before = without_class.size
    end = @run(edit without_class, job.demand, minutes, job.machine_count)
    starts_at_once = end == minutes
    if job.priority < (class.priority else job.priority) and not starts_at_once { continue }

    holds.extend(without_class[held_before..])
    if end is none { answer.left_out += 1 } else { answer.placed += 1 }
  }

  for size in class.exercises {
    var own = copy holds, ends = List<Int>()
    for _ in 0..class.students {
      if @run(edit own, size, size.minutes, 1) is some(end) { ends.push(end) }
    }

    answer.rows.push("{size.label()} {outcome(ends.sorted(), class.lesson)}")
  }

  answer
}

fn outcome(ends: [Int], lesson: Int) -> Text {
  last = ends.last() else return "- - - too large for any machine that's up"
  verdict = if last <= lesson { "recommended" } else { "ends after the lesson" }
  "{printed(ends[0])} {printed(ends[ends.size.ceil_div(2) - 1])} {printed(last)} {verdict}"
}
