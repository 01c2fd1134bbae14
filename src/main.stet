import cli
import io
import ./cluster { Positive }
import ./exercise { Exercise }
import ./forecast { Backlog }
import ./report { Row }
import ./servers { Servers }

// Estimates whether a class's jobs would finish during the lesson, if they were submitted now.
// QUEUE_URL and MACHINES_URL say where the cluster's two servers are.
data Options {
  exercises: Exercises,     // a size to try, as PROCESSORS:MEMORY:TIME, such as 4:8G:20m
  lesson: LessonLength,     // how much of the lesson is left, such as 90m
  students: Positive = 30,  // how many students submit a job each
  priority: Int?,           // the priority of their jobs; without it, they go behind every job
}

Options is cli.Cli { exercises as "EXERCISE" }

type Exercises = List<Exercise> where it.size > 0

// Finishes are printed in minutes, so this keeps the verdict in step with the times beside it.
type LessonLength = Duration
  where it > 0s and it.round_down(1m) == it, "must be one or more whole minutes"

table Exit         | code: u8 {
  recommended      | 0
  none_recommended | 1
  bad_setting      | 2
  no_forecast      | 3
}

fn main() -> u8 {
  options = cli.read<Options>("classjobs") catch e { return cli.report(e) }
  sources = Servers.from_settings() catch e { return stop(:bad_setting, "{e}") }
  snapshot = sources.read_cluster() catch e { return stop(:no_forecast, "{e}") }

  backlog = Backlog(snapshot, options.priority)
  rows = options.exercises.map(size => Row {
    label: size.label,
    verdict: backlog.forecast(size.job, options.students, options.lesson),
  })

  text = report.describe_cluster(snapshot, backlog)
    + report.describe_forecasts(rows, options.students, options.lesson)
  io.write_stdout(text) catch e {
    return stop(:no_forecast, "the forecast wasn't printed: {e}")
  }

  if rows.any(row => row.verdict is :recommended(_)) {
    Exit.recommended.code
  } else {
    Exit.none_recommended.code
  }
}

fn stop(exit: Exit, reason: LogLine) -> u8 { io.report(exit.code, "classjobs: {reason}") }
