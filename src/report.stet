// What the instructor reads.
import unicode
import ./cluster { Scope, Time }
import ./forecast { Backlog, Finishes, Verdict }
import ./snapshot { Snapshot }

pub data Row { label: Text, verdict: Verdict }

pub fn describe_cluster(snapshot: Snapshot, backlog: Backlog, class: Scope) -> Text {
  machines = (snapshot.machines.size - snapshot.coming_back).with_noun("machine", "machines")
  waiting = snapshot.waiting.size.with_noun("job", "jobs")
  var text =
    "{machines} up, {waiting} waiting, {backlog.placed.with_commas()} ahead of the class.\n"
  if snapshot.coming_back > 0 {
    text.add("Back after maintenance: {snapshot.coming_back.with_noun("machine", "machines")}.\n")
  }

  if backlog.too_large_for_cluster > 0 {
    jobs = backlog.too_large_for_cluster.with_noun("waiting job", "waiting jobs")
    text.add("Left out: {jobs} too large for the machines that are up.\n")
  }

  if backlog.unplaced > 0 {
    jobs = backlog.unplaced.with_noun("waiting job", "waiting jobs")
    text.add("No place in a partition or reservation: {jobs}.\n")
  }

  if not class.is_empty() {
    allowed = snapshot.machines.count(machine => machine.is_in(class))
    text.add("The class may use {allowed.with_noun("machine", "machines")}.\n")
  }

  text
}

pub fn describe_forecasts(
  rows: [Row],
  students: Int,
  lesson: Duration,
  starts_in: Duration,
  scope: Scope,
) -> Text {
  header: List<Text> = ["EXERCISE", "FIRST", "MIDDLE", "LAST", "VERDICT"]
  body = rows.map(row => [row.label] + cells(row.verdict, scope))
  lines = unicode.format_table([header] + body, [:left, :right, :right, :right])
  "{heading(students, lesson, starts_in, scope)}\n\n{lines}"
}

fn heading(students: Int, lesson: Duration, starts_in: Duration, scope: Scope) -> Text {
  class = students.with_noun("student", "students")
  subject = "for {class} and a lesson of {hours_and_minutes(lesson.seconds())}"
  if starts_in == 0s { return "Time from now until each finish, {subject}:" }

  delay = hours_and_minutes(starts_in.seconds())
  line = "Time from the lesson's start until each finish, {subject} that starts in {delay}:"
  if scope.reservation is not none { return line }

  "Jobs submitted between now and the lesson aren't known.\n{line}"
}

fn cells(verdict: Verdict, scope: Scope) -> List<Text> {
  match verdict {
    :recommended(finishes) => time_cells(finishes) + ["recommended"]
    :too_slow(finishes) => time_cells(finishes) + ["ends after the lesson"]
    :out_of_room(finishes) => time_cells(finishes) + ["doesn't fit in the reservation"]
    :too_large_for_scope => {
      machines = if scope.is_empty() {
        "any machine that's up"
      } else {
        "the machines that it may use"
      }

      ["-", "-", "-", "too large for {machines}"]
    }
  }
}

fn time_cells(finishes: Finishes) -> List<Text> {
  [finishes.first, finishes.middle, finishes.last].map(finish => time_or_dash(finish))
}

fn time_or_dash(finish: Time?) -> Text { finish.map(time => hours_and_minutes(time)) else "-" }

// This rounds up, so a finish just after the lesson never looks as if it fits.
fn hours_and_minutes(seconds: Time) -> Text {
  minutes = seconds.ceil_div(60)
  if minutes < 60 { return "{minutes}m" }

  "{minutes / 60}h{(minutes % 60).zero_pad(2)}m"
}
