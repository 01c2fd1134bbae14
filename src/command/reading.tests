// How the command reads servers that are slow or fail, and a queue that changes meanwhile.
import server/scenarios {
  Behavior, FakeResponse, PeerRequest, Peers, checkpoint, peer_address, run_command, set_peer,
  set_peer_behavior,
}
import ./fake_cluster { Closes, Cluster, Node, Runs, Waits, three_jobs }
import ./harness { printed_for, refusal_for, with_servers }

with scenarios
with Peers = three_jobs()

// ## The calls

// Both servers are two levels down in their sites.
shared type NestedServers {}

NestedServers is Peers {
  fn respond(edit self, request: PeerRequest) -> FakeResponse {
    Cluster {}.reply_to(PeerRequest { ..request, route: request.route[..1] + request.route[3..] })
  }
}

test "a server's address may have a path, with or without a slash at its end"
    with Peers = NestedServers {} {
  urls: [Str] = [
    "QUEUE_URL={peer_address("queue")}/api/v1",
    "MACHINES_URL={peer_address("machines")}/api/v2/",
  ]
  with_servers(urls, () => {
    since = checkpoint()
    printed = printed_for("1:1G:10m")
    expect printed.rows == ["1:1G:10m 10m 10m 10m recommended"] and printed.exit_code == 0
    expect since.outgoing_calls("GET").map(call => Text(call.text.words().list()[1])) == [
      "/api/v1/jobs?state=waiting",
      "/api/v1/jobs?state=running",
      "/api/v2/maintenance",
      "/api/v2/reservations",
      "/api/v2/machines",
    ]
  })
}

test "each token goes only to its own server" {
  with_servers(["QUEUE_TOKEN=queue-placeholder", "MACHINES_TOKEN=machines-placeholder"], () => {
    since = checkpoint()
    expect run_command("--lesson 1h 1:1G:10m").exit_code == 0

    calls = since.outgoing_calls("GET")
    expect calls.size == 8
    for call in calls {
      expect call.contains("Bearer queue-placeholder") == call.contains("/jobs")
      expect call.contains("Bearer machines-placeholder") != call.contains("/jobs")
    }
  })
}

test "a server that keeps failing is tried three times" {
  with_servers(story: () => {
    set_peer(
      "queue",
      if each(true, false) { :status(each(429, 500, 502, 503, 504)) } else { :stall },
    )
    since = checkpoint()
    expect run_command("--lesson 1h 1:1G:10m").exit_code == 3
    expect since.outgoing_calls("GET /jobs").size == 3
  })
}

test "a server that asks for a wait of ten minutes isn't tried again" {
  with_servers(story: () => {
    set_peer_behavior("queue", Behavior {
      response: :status(503),
      headers: [("Retry-After", "600")],
    })

    since = checkpoint()
    expect refusal_for("1:1G:10m").contains("can't read the waiting jobs")
    expect since.outgoing_calls("GET").size == 1
  })
}

test "a call has 30 seconds" {
  with_servers(story: () => {
    peer = each("queue", "machines")
    set_peer(peer, :slow(29s))
    expect run_command("--lesson 2h 1:1G:10m").exit_code == 0

    set_peer(peer, :slow(31s))
    expect run_command("--lesson 2h 1:1G:10m").exit_code == 3
  })
}

// The last finish depends on both waiting jobs and on the maintenance, and not on how long the
// reading takes.
test "whatever fails, the forecast is whole or there is none" {
  with_servers(story: () => {
    Peers.maintenance = [Closes { start: 0s, end: 24h * 8, machines: ["a"] }]
    run = simulate(() => run_command("--lesson 2h 1:1G:10m"))
    is_whole = run.stdout.ends_with("1:1G:10m  1h10m   1h10m  1h20m  recommended\n")
    match run.exit_code {
      0 => expect is_whole
      137 => expect is_whole or run.stdout == ""  // The simulation killed it.
      else => expect run.exit_code == 3 and run.stdout == ""
    }
  })
}

// ## A job that starts during the reading

// Job 2 of `three_jobs` starts on "b" once the queue has sent some pages.
shared type StartingJob { pages_before_start: Int = 0, pages_sent: Int = 0 }

StartingJob is Peers {
  fn respond(edit self, request: PeerRequest) -> FakeResponse {
    if request.peer == "queue" { @pages_sent += 1 }

    var cluster = three_jobs()
    if @pages_sent > @pages_before_start {
      cluster.waiting.remove(0)
      cluster.running.push(Runs { on: "b", processors: 16, limit: 30m })
    }

    cluster.reply_to(request)
  }
}

// If job 2 were missed the last finish would be at 20m, and if it were counted twice, at 1h00m.
test "a job that starts at any point of the reading is counted once" with Peers = StartingJob {} {
  with_servers(story: () => {
    Peers.pages_before_start = each(0..5)
    run = run_command("--lesson 1h 1:1G:10m")
    expect Peers.pages_sent > Peers.pages_before_start
    expect run.stdout.ends_with("1:1G:10m    40m     40m   50m  recommended\n")
  })
}

// Job 2 has "b" until 30m, whichever list it's seen in. If the class took that machine, the first
// finish would be at 10m.
test "a job that starts at any point of the reading keeps its machine from a higher priority"
    with Peers = StartingJob {} {
  with_servers(story: () => {
    Peers.pages_before_start = each(0..6)
    expect run_command("--lesson 1h --priority 101 1:1G:10m").stdout
      .ends_with("1:1G:10m    30m     30m   40m  recommended\n")
  })
}

// ## A queue that never stands still

type PerCall = Int where 0 <= it <= 3
type PageSize = Int where 1 <= it <= 8
type IdStep = u32 where it >= 1
type IdSteps = List<IdStep> where it.size <= 40

// One of the two lists. It has a job for each of `steps` when its reading begins, and `per_call`
// more join it during every call. A step is the distance from one id to the next.
data Traffic { steps: IdSteps, per_call: PerCall, new_step: IdStep = 1, page_size: PageSize = 8 }
  where page_size >= 2 * per_call  // The server sends jobs well faster than they come.

fn Traffic.ids(self, first: Int, calls: Int) -> List<Int> {
  var ids = List<Int>()
  for step in @steps + List.filled(calls * @per_call, @new_step) {
    ids.push((ids.last() else first) + step)
  }

  ids
}

// Only "a" has memory for the class. The jobs that were running from the start leave one of its
// processors free, and all the others go to "b". New waiting jobs are behind the class, since
// they have a lower priority and are too wide to start.
shared type GrowingQueue { waiting: Traffic, running: Traffic, calls: Map<Text, Int> = Map() }

GrowingQueue is Peers {
  fn respond(edit self, request: PeerRequest) -> FakeResponse {
    if request.query.get("state") is some(state) {
      // No list here needs 200 calls, so a reading that would never end is refused there.
      @calls.increment(state)
      if @calls[state] > 200 { return FakeResponse { status: 403 } }
    }

    traffic = if request.query.get("state") == "running" { @running } else { @waiting }
    @cluster_now(traffic.page_size).reply_to(request)
  }
}

fn GrowingQueue.cluster_now(self, page_size: Size) -> Cluster {
  var cluster = Cluster {
    nodes: [
      Node { name: "b", processors: 10_000, memory_mb: 0 },
      Node { name: "a", processors: @running.steps.size + 1 },
    ],
    page_size,
  }

  for at, id in @running.ids(0, @calls.get("running") else 0) {
    on = if at < @running.steps.size { "a" } else { "b" }
    cluster.running.push(Runs { id, on, processors: 1, memory_mb: 0, limit: 24h })
  }

  for at, id in @waiting.ids(1 << 48, @calls.get("waiting") else 0) {
    (priority, machine_count) = if at < @waiting.steps.size { (2, 1) } else { (0, 3) }
    cluster.waiting.push(Waits {
      id,
      priority,
      machine_count,
      processors: 2,
      memory_mb: 0,
      limit: 10m,
    })
  }

  cluster
}

// If a running job were missed, the two students could run side by side.
fn expect_whole_forecast(waiting: Traffic) {
  run = run_command("--lesson 1h --students 2 --priority 1 1:1G:10m")
  expect run.stderr == "" and run.exit_code == 0
  expect run.stdout.contains(" waiting, {waiting.steps.size} ahead of the class.")
  expect run.stdout.ends_with("1:1G:10m    10m     10m   20m  recommended\n")
}

const two_per_call = Traffic { steps: [1, 1, 1], per_call: 2 }

test "there's a forecast though jobs are submitted during every call"
    with Peers = GrowingQueue {
      waiting: two_per_call,
      running: Traffic { steps: [1], per_call: 0 },
    } {
  with_servers(story: () => expect_whole_forecast(two_per_call))
}

test "every job that was there is read, however the lists grow" (waiting: Traffic, running: Traffic)
    with Peers = GrowingQueue { waiting, running } {
  with_servers(story: () => expect_whole_forecast(waiting))
}
