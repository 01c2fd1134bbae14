// The command line. The comments on Options are its --help.
import cli
import ./cluster { Scope }
import ./exercise { Exercise }
import ./forecast { Students }

// Estimates whether a class's jobs would finish during the lesson, if submitted as it starts.
// QUEUE_URL and MACHINES_URL say where the cluster's two servers are.
pub data Options {
  exercises: Exercises,     // a size to try, as PROCESSORS:MEMORY:TIME, such as 4:8G:20m
  lesson: LessonLength,     // how long the lesson is, or how much of it is left, such as 90m
  starts_in: Delay = 0s,    // how long from now the lesson starts, such as 18h
  students: Students = 30,  // how many students submit a job each
  priority: Int?,           // the priority of their jobs; without it, they go behind every job
  partition: Text?,         // the partition that their jobs go to
  reservation: Text?,       // the reservation that their jobs run in
}

pub Options is cli.Cli {
  exercises as "EXERCISE"
  starts_in as "--starts-in TIME"
  partition as "--partition NAME"
  reservation as "--reservation NAME"
}

pub fn Options.scope(self) -> Scope { Scope { partition: @partition, reservation: @reservation } }

type Exercises = List<Exercise> where it.size > 0

// Finishes are printed in minutes, so this keeps the verdict in step with the times beside it.
type LessonLength = Duration
  where it > 0s and it.round_down(1m) == it, "must be one or more whole minutes"

type Delay = Duration
  where it >= 0s and it.round_down(1m) == it, "must be zero or more whole minutes"

pub fn Options.from_command_line() -> Options {
  cli.read<Options>("classjobs") catch refusal {
    if refusal.reason is not :bad_duration { fail refusal }

    // cli would suggest times such as 30s, which LessonLength and Delay refuse.
    fail cli.invalid(
      "classjobs",
      "{refusal.name} has to be a length of time in whole minutes, such as 90m or 2h",
    )
  }
}
