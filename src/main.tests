// These tests run the real main against fakes of the two servers. The rest are in command/, by
// topic.
import server/scenarios {
  Behavior, CommandResult, FakeResponse, PeerRequest, Peers, run_command, set_peer_behavior,
}
import ./command/fake_cluster { Closes, Cluster, Node, Reserves, Runs, Waits, three_jobs }
import ./command/harness {
  Printed, first_line, printed_for, unknown_jobs, wait_for_next_second, with_servers,
}
import ./model { Class, Delay, Lateness, Wish, World }

with scenarios

with Peers = three_jobs()

// Job 2 has "b" until 30m, and job 3 has "a" from 20m to 50m.
test "the command prints the first, middle and last finish for each size" {
  with_servers(story: () => {
    expected = """
      2 machines up, 2 jobs waiting, 2 ahead of the class.
      Time from now until each finish, for 30 students and a lesson of 1h00m:

      EXERCISE   FIRST  MIDDLE   LAST  VERDICT
      1:1G:10m     40m     40m    50m  recommended
      1:16G:10m    40m   1h00m  1h20m  ends after the lesson
      32:1G:10m      -       -      -  too large for any machine that's up

      """
    expect run_command("--lesson 1h 1:1G:10m 1:16G:10m 32:1G:10m")
      == CommandResult { exit_code: 0, stdout: expected }
  })
}

test "the command exits with 1 if the last finish is after the lesson" {
  with_servers(story: () => {
    expect run_command("--lesson 50m 1:1G:10m").exit_code == 0
    expect run_command("--lesson 49m 1:1G:10m").exit_code == 1
  })
}

// ## A cluster that changes, and servers that fail

test "the largest numbers and the farthest dates give a forecast" {
  with_servers(story: () => {
    most = 4_294_967_295
    Peers.nodes = [Node { name: "a", processors: most, memory_mb: most }]
    body = `{"maintenance": [{"start": "0001-01-01T00:00:00Z", "end": "9999-03-01T09:00:00Z"}]}`
    set_peer_behavior("machines", Behavior { path: "/maintenance", body })
    run = run_command("--lesson 1h {most}:{most}M:{most}s")
    expect run.exit_code == 1 and run.stdout.ends_with("ends after the lesson\n")

    later = run_command("--lesson 1h --starts-in 36000y 1:1G:10m")
    expect later.stdout.ends_with("1:1G:10m    10m     10m   10m  recommended\n")
  })
}

// ## Jobs that fit exactly

fn wait_for_any_part_of_a_second() -> Moment { wait_for_next_second(each(0, 500, 980)) }

test "a waiting job takes a gap that it exactly fills, and none that's shorter"
    with Peers = Cluster { running: [Runs { processors: 32, limit: 10m }] } {
  with_servers(story: () => {
    (limit, start, row, exit_code) = each(
      (2h, 130m, "1:1G:10m 12h10m 12h10m 12h10m ends after the lesson", 1),
      (2h + 1s, 130m, "1:1G:10m 20m 20m 20m recommended", 0),
      (2h, 130m - 500ms, "1:1G:10m 20m 20m 20m recommended", 0),
    )
    Peers.waiting = [Waits { processors: 32, limit }]
    Peers.maintenance = [Closes { start, end: 12h }]
    Peers.origin = wait_for_any_part_of_a_second()
    expect printed_for("1:1G:10m")
      == Printed { summary: [first_line(up: 1, waiting: 1, ahead: 1)], rows: [row], exit_code }
  })
}

test "a waiting job takes a night between two reservations"
    with Peers = Cluster { waiting: [Waits { processors: 32, limit: 16h }] } {
  with_servers(story: () => {
    Peers.reservations = List.filled_by(7, day => Reserves {
      name: "day-{day}",
      start: 24h * day + 1h,
      end: 24h * day + 9h,
      machines: ["n1"],
    })

    Peers.origin = wait_for_any_part_of_a_second()
    expect printed_for("--starts-in 10h 1:1G:10m") == Printed {
      summary: [first_line(up: 1, waiting: 1, ahead: 1), unknown_jobs],
      rows: ["1:1G:10m 23h10m 23h10m 23h10m ends after the lesson"],
      exit_code: 1,
    }
  })
}

test "the class may finish just as maintenance starts"
    with Peers = Cluster {
      running: [Runs { processors: 32, limit: 10m }],
      maintenance: [Closes { start: 70m, end: 12h }],
    } {
  with_servers(story: () => {
    Peers.origin = wait_for_any_part_of_a_second()
    expect printed_for("2:1G:30m") == Printed {
      summary: [first_line(up: 1, waiting: 0, ahead: 0)],
      rows: ["2:1G:30m 40m 40m 1h10m recommended"],
      exit_code: 0,
    }
  })
}

fn reserved_until_maintenance() -> Cluster {
  Cluster {
    reservations: [Reserves { start: 1h, end: 150m, machines: ["n1"] }],
    maintenance: [Closes { start: 150m, end: 9h }],
  }
}

test "the class may fill a reservation that maintenance follows"
    with Peers = reserved_until_maintenance() {
  with_servers(story: () => {
    expected = """
      EXERCISE  FIRST  MIDDLE   LAST  VERDICT
      1:1G:90m  2h30m   2h30m  2h30m  recommended
      2:1G:45m  1h45m   1h45m  2h30m  recommended

      """
    Peers.origin = wait_for_any_part_of_a_second()
    run = run_command("--lesson 3h --reservation class 1:1G:90m 2:1G:45m")
    expect run.exit_code == 0 and run.stdout.ends_with(expected)
  })
}

test "a waiting job may fill a reservation that maintenance follows, and leave the class no room"
    with Peers = reserved_until_maintenance() {
  with_servers(story: () => {
    Peers.waiting = [Waits { processors: 32, limit: 90m, reservation: "class" }]
    Peers.origin = wait_for_any_part_of_a_second()
    expect printed_for("--reservation class 1:1G:10m") == Printed {
      summary: [first_line(up: 1, waiting: 1, ahead: 1), "The class may use 1 machine."],
      rows: ["1:1G:10m - - - doesn't fit in the reservation"],
      exit_code: 1,
    }
  })
}

// The job before it ends 0.4 s after the reservation opens, so it would end 0.4 s into physics.
test "a job doesn't overrun its own reservation into the next one"
    with Peers = Cluster {
      running: [Runs { ran: -900ms, processors: 32, limit: 1h }],
      reservations: [
        Reserves { start: 1h + 500ms, end: 150m + 500ms },
        Reserves { name: "physics", start: 150m + 500ms, end: 9h },
      ],
    } {
  with_servers(story: () => {
    Peers.origin = wait_for_any_part_of_a_second()
    expect printed_for("--reservation class 1:1G:90m").rows
      == ["1:1G:90m - - - doesn't fit in the reservation"]
  })
}

type Seconds = Int where 2 <= it <= 2400
type Spare = Int where -1 <= it <= 1
type Opener = job | maintenance | reservation
type Closer = maintenance | reservation

data Gap { opener: Opener, closer: Closer, is_reserved: Bool }

// The machine is taken until `opens` and again from `closes`. The class may have it reserved for
// that time, and for `lead` before it.
fn Gap.cluster(self, opens: Duration, closes: Duration, lead: Duration = 0s) -> Cluster {
  var cluster = Cluster {}
  match @opener {
    :job => cluster.running.push(Runs { ran: 1h - opens, processors: 32, limit: 1h })
    :maintenance => cluster.maintenance.push(Closes { start: -1h, end: opens })
    :reservation => cluster.reservations.push(Reserves { name: "before", start: -1h, end: opens })
  }

  match @closer {
    :maintenance => cluster.maintenance.push(Closes { start: closes, end: 9h })
    :reservation => cluster.reservations.push(Reserves { name: "after", start: closes, end: 9h })
  }

  if @is_reserved {
    cluster.reservations.push(Reserves { start: opens - lead, end: closes })
  }

  cluster
}

fn Gap.takes(self, length: Seconds) -> Bool {
  reservation = if @is_reserved { "--reservation class " } else { "" }
  printed_for("{reservation}--students 1 1:1G:{length}s").exit_code == 0
}

test "with whole seconds, a job gets a gap exactly when it fits" (
  gap: Gap,
  opens: Seconds,
  length: Seconds,
  spare: Spare,
  lateness: Lateness,
) with Peers = gap.cluster(1s * opens, 1s * (opens + length + spare)) {
  with_servers(story: () => {
    Peers.origin = wait_for_next_second(lateness)
    expect gap.takes(length) == (spare >= 0)
  })
}

test "with fractions, a job never gets a gap that it would overrun" with Peers = Cluster {} {
  with_servers(story: () => {
    gap = Gap { opener: each(Opener.all), closer: each(Closer.all), is_reserved: each(true, false) }
    opens = 10m + each(0s, 1us, 500ms, 1s - 1us)
    spare = each(-1us, -400ms, 1s)

    // The class could use a lead that overlaps another reservation.
    lead = if gap.opener is :reservation { 0s } else { each(0s, 400ms) }
    cluster = gap.cluster(opens, opens + 1m + spare, lead)
    Peers.running = cluster.running
    Peers.maintenance = cluster.maintenance
    Peers.reservations = cluster.reservations
    Peers.origin = wait_for_next_second(500)
    expect gap.takes(60) == (spare > 0s)
  })
}

// ## The whole command against a slow model

shared type ModelCluster { world: World }

ModelCluster is Peers {
  fn respond(edit self, request: PeerRequest) -> FakeResponse {
    after = request.query.get("after")?.to_int()
    at = request.at.round_down(1s) + 1s
    body = match (request.peer, request.route) {
      ("queue", ["GET", "jobs"]) => @world.jobs_reply(request.query["state"], after, at)
      ("machines", ["GET", "machines"]) => @world.machines_reply()
      ("machines", ["GET", "maintenance"]) => @world.maintenance_reply(at)
      ("machines", ["GET", "reservations"]) => @world.reservations_reply(at)
      else => return FakeResponse { status: 404 }
    }

    FakeResponse { body }
  }
}

test "the command agrees with a slow model on undivided clusters" (world: World, class: Class)
    with Peers = ModelCluster { world: world.undivided() } {
  with_servers(story: () => expect_model_answer(world.undivided(), Class {
    ..class,
    starts_in: none,
    wish: Wish {},
  }))
}

test "the command agrees with a slow model on clusters with partitions and reservations" (
  world: World,
  class: Class,
) with Peers = ModelCluster { world } {
  with_servers(story: () => expect_model_answers(world, Class { ..class, starts_in: none }))
}

test "the command agrees with a slow model on a lesson that starts later" (
  world: World,
  class: Class,
  delay: Delay,
) with Peers = ModelCluster { world } {
  with_servers(story: () => {
    later = Class { ..class, starts_in: delay }
    expect_model_answers(world, later)

    Peers.world = world.undivided()
    expect_model_answer(world.undivided(), Class { ..later, wish: Wish {} })
  })
}

// The cluster is tried with and without each option, since many choices are refused.
fn expect_model_answers(world: World, class: Class) {
  for partition in [none, class.wish.partition else :batch] {
    for reservation in [none, class.wish.reservation else :class] {
      expect_model_answer(world, Class { ..class, wish: Wish { partition, reservation } })
    }
  }
}

fn expect_model_answer(world: World, class: Class) {
  _ = wait_for_next_second(world.lateness)
  run = run_command(class.command_line())
  if world.refuses(class.wish) {
    expect run.exit_code == 2 and run.stdout == ""
    return
  }

  answer = world.answer(class)
  expect run.stderr == ""
  expect run.exit_code == if answer.rows.any(row => row.ends_with("recommended")) { 0 } else { 1 }

  lines = run.stdout.lines().map(line => line.words().list().join(" "))
  up = world.hosts.count(host => not host.is_down)
  var summary: List<Text> = [first_line(up, world.waiting.size, answer.placed)]
  if answer.coming_back > 0 {
    machines = answer.coming_back.with_noun("machine", "machines")
    summary.push("Back after maintenance: {machines}.")
  }

  if answer.left_out > 0 {
    jobs = answer.left_out.with_noun("waiting job", "waiting jobs")
    summary.push("Left out: {jobs} too large for the machines that are up.")
  }

  if answer.no_place > 0 {
    jobs = answer.no_place.with_noun("waiting job", "waiting jobs")
    summary.push("No place in a partition or reservation: {jobs}.")
  }

  if class.wish != Wish {} {
    summary.push("The class may use {answer.may_use.with_noun("machine", "machines")}.")
  }

  if (class.starts_in else 0) > 0 and class.wish.reservation is none { summary.push(unknown_jobs) }

  expect lines[..lines.size - 5] == summary
  expect lines.last_items(2) == answer.rows
}
