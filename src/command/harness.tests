// Runs the real main on a simulated machine, and reads what it printed. Each test begins on
// 2027-03-01 at 09:00 UTC.
import tasks
import server/scenarios { peer_address, run_command }
import ../main
import ../model { Lateness }

pub fn with_servers(more_settings: [Str] = [], story: fn()) {
  urls: [Str] = ["QUEUE_URL={peer_address("queue")}", "MACHINES_URL={peer_address("machines")}"]
  scenarios.run(main.main, autostart: false, settings: urls + more_settings, story)
}

// `summary` is the lines about the cluster, and `rows` have single spaces between their cells.
pub data Printed { summary: List<Text>, rows: List<Text>, exit_code: Int }

pub fn printed_for(arguments: Str) -> Printed {
  run = run_command("--lesson 90m {arguments}")
  expect run.stderr == ""

  lines = run.stdout.lines().map(line => line.words().list().join(" "))
  blank = lines.find("") else panic("a blank line comes before the table")
  Printed { summary: lines[..blank - 1], rows: lines[blank + 2..], exit_code: run.exit_code }
}

// Expects the command to give no forecast, and returns what it said instead.
pub fn refusal_for(arguments: Str, exit_code: Int = 3) -> Text {
  run = run_command("--lesson 90m {arguments}")
  expect run.stdout == "" and run.exit_code == exit_code

  run.stderr
}

pub fn first_line(up: Int, waiting: Int, ahead: Int) -> Text {
  machines = if up == 1 { "machine" } else { "machines" }
  jobs = if waiting == 1 { "job" } else { "jobs" }
  "{up} {machines} up, {waiting} {jobs} waiting, {ahead} ahead of the class."
}

pub const unknown_jobs = "Jobs submitted between now and the lesson aren't known."

// Waits until it's this many milliseconds into the next second, and returns that second.
pub fn wait_for_next_second(lateness: Lateness) -> Moment {
  second = Clock.now().round_down(1s) + 1s
  _ = tasks.sleep(second + 1ms * lateness - Clock.now())
  second
}
