// A lesson that starts later, as --starts-in says.
import server/scenarios { CommandResult, Peers, run_command }
import ./fake_cluster { Closes, Cluster, Node, Reserves, Runs, Waits, busy_for_two_hours }
import ./harness { Printed, first_line, printed_for, unknown_jobs, with_servers }

with scenarios
with Peers = Cluster {}

test "a lesson may start as its reservation opens"
    with Peers = Cluster { reservations: [Reserves { start: 18h, end: 21h, machines: ["n1"] }] } {
  with_servers(story: () => {
    expected = """
      1 machine up, 0 jobs waiting, 0 ahead of the class.
      The class may use 1 machine.
      Time from the lesson's start until each finish, for 30 students and a lesson of 1h30m that starts in 18h00m:

      EXERCISE  FIRST  MIDDLE  LAST  VERDICT
      4:8G:10m    10m     20m   40m  recommended

      """
    expect run_command("--lesson 90m --reservation class --starts-in 18h 4:8G:10m")
      == CommandResult { exit_code: 0, stdout: expected }
    expect printed_for("--reservation class --starts-in 18h 1:1G:3h").rows
      == ["1:1G:3h 3h00m 3h00m 3h00m ends after the lesson"]
  })
}

test "the printed finishes and --lesson count from the lesson's start"
    with Peers = busy_for_two_hours() {
  with_servers(story: () => {
    expected = """
      1 machine up, 0 jobs waiting, 0 ahead of the class.
      Jobs submitted between now and the lesson aren't known.
      Time from the lesson's start until each finish, for 30 students and a lesson of 1h30m that starts in 1h00m:

      EXERCISE  FIRST  MIDDLE   LAST  VERDICT
      1:1G:30m  1h30m   1h30m  1h30m  recommended
      1:1G:31m  1h31m   1h31m  1h31m  ends after the lesson

      """
    expect run_command("--lesson 90m --starts-in 1h 1:1G:30m 1:1G:31m")
      == CommandResult { exit_code: 0, stdout: expected }
    expect printed_for("--starts-in 3h 1:1G:30m 1:1G:31m").rows
      == ["1:1G:30m 30m 30m 30m recommended", "1:1G:31m 31m 31m 31m recommended"]
  })
}

test "a later lesson may meet maintenance, and 0m is the same as no option"
    with Peers = Cluster { maintenance: [Closes { start: 75m, end: 3h }] } {
  with_servers(story: () => {
    summary = first_line(up: 1, waiting: 0, ahead: 0)
    expect printed_for("--starts-in 1h 2:2G:10m") == Printed {
      summary: [summary, unknown_jobs],
      rows: ["2:2G:10m 10m 10m 2h10m ends after the lesson"],
      exit_code: 1,
    }

    expect printed_for("--starts-in 0m 2:2G:10m")
      == Printed { summary: [summary], rows: ["2:2G:10m 10m 10m 20m recommended"], exit_code: 0 }
    expect run_command("--lesson 90m --starts-in 0m 2:2G:10m")
      == run_command("--lesson 90m 2:2G:10m")
  })
}

test "a job is counted as ahead though it will have ended by the lesson"
    with Peers = Cluster {
      running: [Runs { processors: 32, limit: 30m }],
      waiting: [Waits { processors: 32, limit: 20m }, Waits { processors: 32, limit: 1h }],
    } {
  with_servers(story: () => {
    (delay, finish) = each(("1h", "1h00m"), ("2h", "10m"))
    expect printed_for("--starts-in {delay} 1:1G:10m") == Printed {
      summary: [first_line(up: 1, waiting: 2, ahead: 2), unknown_jobs],
      rows: ["1:1G:10m {finish} {finish} {finish} recommended"],
      exit_code: 0,
    }
  })
}

test "a higher priority passes only the jobs that are still waiting when the lesson starts"
    with Peers = Cluster {
      running: [Runs { processors: 32, limit: 2h }],
      waiting: [Waits { processors: 32, limit: 10h }],
    } {
  with_servers(story: () => {
    (options, ahead, finish, verdict, exit_code) = each(
      ("--starts-in 1h", 1, "11h10m", "ends after the lesson", 1),
      ("--starts-in 1h --priority 5", 0, "1h10m", "recommended", 0),
      ("--starts-in 119m --priority 5", 0, "11m", "recommended", 0),
      ("--starts-in 2h --priority 5", 1, "10h10m", "ends after the lesson", 1),
      ("--starts-in 3h --priority 5", 1, "9h10m", "ends after the lesson", 1),
      ("--starts-in 1d --priority 5", 1, "10m", "recommended", 0),
    )
    expect printed_for("{options} 1:1G:10m") == Printed {
      summary: [first_line(up: 1, waiting: 1, ahead: ahead), unknown_jobs],
      rows: ["1:1G:10m {finish} {finish} {finish} {verdict}"],
      exit_code,
    }
  })
}

test "the class's reservation may end during the lesson, or before it"
    with Peers = Cluster { reservations: [Reserves { start: -10m, end: 65m, machines: ["n1"] }] } {
  with_servers(story: () => {
    (delay, finishes) = each(("40m", "10m 20m -"), ("2h", "- - -"))
    expect printed_for("--reservation class --starts-in {delay} 4:8G:10m") == Printed {
      summary: [first_line(up: 1, waiting: 0, ahead: 0), "The class may use 1 machine."],
      rows: ["4:8G:10m {finishes} doesn't fit in the reservation"],
      exit_code: 1,
    }
  })
}

test "the lines above the table describe the cluster now, and not at the lesson"
    with Peers = Cluster {
      nodes: [Node { name: "n1", is_down: true, partitions: ["batch"] }],
      maintenance: [Closes { start: -1h, end: 2h }],
    } {
  with_servers(story: () => {
    expect printed_for("--partition batch --starts-in 3h 1:1G:10m") == Printed {
      summary: [
        first_line(up: 0, waiting: 0, ahead: 0),
        "Back after maintenance: 1 machine.",
        "The class may use 1 machine.",
        unknown_jobs,
      ],
      rows: ["1:1G:10m 10m 10m 10m recommended"],
      exit_code: 0,
    }
  })
}

test "--starts-in may be in seconds that come to whole minutes" {
  with_servers(story: () => {
    run = run_command("--lesson 90m --starts-in 120s 1:1G:10m")
    expect run == run_command("--lesson 90m --starts-in 2m 1:1G:10m")
    expect run.exit_code == 0 and run.stdout.contains("that starts in 2m:\n")
    expect run.stdout.ends_with("1:1G:10m    10m     10m   10m  recommended\n")
  })
}
