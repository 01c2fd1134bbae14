// These tests run the real main against fakes of the two servers. The rest are in command/, by
// topic.
import server/scenarios {
  Behavior, CommandResult, FakeResponse, PeerRequest, Peers, run_command, set_peer_behavior,
  start_command,
}
import ./command/fake_cluster { Cluster, Node, three_jobs }
import ./command/harness { first_line, unknown_jobs, wait_for_next_second, with_servers }
import ./model { Class, Delay, Wish, World }

with scenarios
with Peers = three_jobs()

// Job 2 has "b" until 30m, and job 3 has "a" from 20m to 50m.
test "the command prints the first, middle and last finish for each size" {
  with_servers(story: () => {
    expected = """
      2 machines up, 2 jobs waiting, 2 ahead of the class.
      Time from now until each finish, for 30 students and a lesson of 1h00m:

      EXERCISE   FIRST  MIDDLE   LAST  VERDICT
      1:1G:10m     40m     40m    50m  recommended
      1:16G:10m    40m   1h00m  1h20m  ends after the lesson
      32:1G:10m      -       -      -  too large for any machine that's up

      """
    expect run_command("--lesson 1h 1:1G:10m 1:16G:10m 32:1G:10m")
      == CommandResult { exit_code: 0, stdout: expected }
  })
}

test "the command exits with 1 if the last finish is after the lesson" {
  with_servers(story: () => {
    expect run_command("--lesson 50m 1:1G:10m").exit_code == 0
    expect run_command("--lesson 49m 1:1G:10m").exit_code == 1
  })
}

// test/run.py tries a full disk too.
test "the command exits with 3 if a recommendation can't be printed" with Peers = Cluster {} {
  with_servers(story: () => {
    command = start_command("--lesson 90m 1:1G:10m")
    command.close_output()
    expect command.wait_for_exit(1m) == 3
    expect command.stderr().contains("the forecast wasn't printed")
  })
}

test "the largest numbers and the farthest dates give a forecast" {
  with_servers(story: () => {
    most = 4_294_967_295
    Peers.nodes = [Node { name: "a", processors: most, memory_mb: most }]
    body = `{"maintenance": [{"start": "0001-01-01T00:00:00Z", "end": "9999-03-01T09:00:00Z"}]}`
    set_peer_behavior("machines", Behavior { path: "/maintenance", body })
    run = run_command("--lesson 1h {most}:{most}M:{most}s")
    expect run.exit_code == 1 and run.stdout.ends_with("ends after the lesson\n")

    later = run_command("--lesson 1h --starts-in 36000y 1:1G:10m")
    expect later.stdout.ends_with("1:1G:10m    10m     10m   10m  recommended\n")
  })
}

// ## The whole command against a slow model

shared type ModelCluster { world: World }

ModelCluster is Peers {
  fn respond(edit self, request: PeerRequest) -> FakeResponse {
    after = request.query.get("after")?.to_int()
    at = request.at.round_down(1s) + 1s
    body = match (request.peer, request.route) {
      ("queue", ["GET", "jobs"]) => @world.jobs_reply(request.query["state"], after, at)
      ("machines", ["GET", "machines"]) => @world.machines_reply()
      ("machines", ["GET", "maintenance"]) => @world.maintenance_reply(at)
      ("machines", ["GET", "reservations"]) => @world.reservations_reply(at)
      else => return FakeResponse { status: 404 }
    }

    FakeResponse { body }
  }
}

test "the command agrees with a slow model on undivided clusters" (world: World, class: Class)
    with Peers = ModelCluster { world: world.undivided() } {
  with_servers(story: () => expect_model_answer(world.undivided(), Class {
    ..class,
    starts_in: none,
    wish: Wish {},
  }))
}

test "the command agrees with a slow model on clusters with partitions and reservations" (
  world: World,
  class: Class,
) with Peers = ModelCluster { world } {
  with_servers(story: () => expect_model_answers(world, Class { ..class, starts_in: none }))
}

test "the command agrees with a slow model on a lesson that starts later" (
  world: World,
  class: Class,
  delay: Delay,
) with Peers = ModelCluster { world } {
  with_servers(story: () => {
    later = Class { ..class, starts_in: delay }
    expect_model_answers(world, later)

    Peers.world = world.undivided()
    expect_model_answer(world.undivided(), Class { ..later, wish: Wish {} })
  })
}

// The cluster is tried with and without each option, since many choices are refused.
fn expect_model_answers(world: World, class: Class) {
  for partition in [none, class.wish.partition else :batch] {
    for reservation in [none, class.wish.reservation else :class] {
      expect_model_answer(world, Class { ..class, wish: Wish { partition, reservation } })
    }
  }
}

fn expect_model_answer(world: World, class: Class) {
  _ = wait_for_next_second(world.lateness)
  run = run_command(class.command_line())
  if world.refuses(class.wish) {
    expect run.exit_code == 2 and run.stdout == ""
    return
  }

  answer = world.answer(class)
  expect run.stderr == ""
  expect run.exit_code == if answer.rows.any(row => row.ends_with("recommended")) { 0 } else { 1 }

  lines = run.stdout.lines().map(line => line.words().list().join(" "))
  up = world.hosts.count(host => not host.is_down)
  var summary: List<Text> = [first_line(up, world.waiting.size, answer.placed)]
  if answer.coming_back > 0 {
    machines = answer.coming_back.with_noun("machine", "machines")
    summary.push("Back after maintenance: {machines}.")
  }

  if answer.left_out > 0 {
    jobs = answer.left_out.with_noun("waiting job", "waiting jobs")
    summary.push("Left out: {jobs} too large for the machines that are up.")
  }

  if answer.no_place > 0 {
    jobs = answer.no_place.with_noun("waiting job", "waiting jobs")
    summary.push("No place in a partition or reservation: {jobs}.")
  }

  if class.wish != Wish {} {
    summary.push("The class may use {answer.may_use.with_noun("machine", "machines")}.")
  }

  if (class.starts_in else 0) > 0 and class.wish.reservation is none { summary.push(unknown_jobs) }

  expect lines[..lines.size - 5] == summary
  expect lines.last_items(2) == answer.rows
}
