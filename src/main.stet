import cli
import io
import ./choices { Choices }
import ./cluster { Job, Scope }
import ./forecast { Backlog }
import ./options { Options }
import ./report { Row }
import ./servers { Servers }

table Exit         | code: u8 {
  recommended      | 0
  none_recommended | 1
  bad_setting      | 2
  no_forecast      | 3
}

fn main() -> u8 {
  // Nothing is forecast or printed unless all of the cluster was read.
  claim before io.write_stdout(_) { Servers.read_cluster returned _ }
  claim never uses Stdout except [io.write_stdout, cli.read, cli.report]

  // Nor is it unless the cluster has what the options name, and needs no more of them.
  claim before io.write_stdout(_) {
    any Choices.check(offered, chosen) returned _ {
      (any Servers.read_cluster returned read { read.choices == offered })
        and any cli.read<Options> returned given { chosen == given.scope() }
    }
  }

  // The forecasts are for that cluster, and for the class that the instructor described.
  claim before Backlog.new(cluster, priority, lesson_start) {
    (any Servers.read_cluster returned read { read == cluster })
      and any cli.read<Options> returned given {
        given.priority == priority and given.starts_in.micros() == lesson_start * 1_000_000
      }
  }

  claim before report.describe_forecasts(shown, students, lesson, starts_in, _) {
    any cli.read<Options> returned given {
      any Backlog.new returned ahead {
        students == given.students
          and lesson == given.lesson
          and starts_in == given.starts_in
          and are_forecasts(shown, ahead, given)
      }
    }
  }

  // Once the options are accepted, it exits with 0 exactly when it has printed a recommendation.
  claim if cli.read<Options> returned _ {
    (result == 0)
      == (io.write_stdout returned _
        and any report.describe_forecasts(shown, _, _, _, _) returned _ {
          shown.any(row => row.verdict is :recommended(_))
        })
  }

  options = Options.from_command_line() catch e { return cli.report(e) }
  sources = Servers.from_settings() catch e { return stop(:bad_setting, "{e}") }
  snapshot = sources.read_cluster() catch e { return stop(:no_forecast, "{e}") }
  scope = options.scope()
  snapshot.choices.check(scope) catch e { return stop(:bad_setting, "{e}. {snapshot.choices}") }

  backlog = Backlog(snapshot, options.priority, options.starts_in.seconds())
  rows = options.exercises.map(size => Row {
    label: size.label,
    verdict: backlog.forecast(Job { ..size.job, scope }, options.students, options.lesson),
  })

  text = report.describe_cluster(snapshot, backlog, scope)
    + report.describe_forecasts(rows, options.students, options.lesson, options.starts_in, scope)
  io.write_stdout(text) catch e {
    return stop(:no_forecast, "the forecast wasn't printed: {e}")
  }

  if rows.any(row => row.verdict is :recommended(_)) {
    Exit.recommended.code
  } else {
    Exit.none_recommended.code
  }
}

// Each exercise has a row, with its own label and its own forecast.
spec fn are_forecasts(rows: [Row], backlog: Backlog, options: Options) -> Bool {
  rows.size == options.exercises.size and every index, size in options.exercises {
    job = Job {
      ..size.job,
      scope: Scope { partition: options.partition, reservation: options.reservation },
    }

    rows[index].label == size.label
      and rows[index].verdict == backlog.forecast(job, options.students, options.lesson)
  }
}

fn stop(exit: Exit, reason: LogLine) -> u8 { io.report(exit.code, "classjobs: {reason}") }
