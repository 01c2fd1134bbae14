// How priority, time limits and maintenance decide the forecast.
import server/scenarios { Peers, run_command }
import ./fake_cluster { Closes, Cluster, Node, Runs, Waits, three_jobs }
import ./harness { Printed, first_line, printed_for, with_servers }

with scenarios
with Peers = Cluster {}

// ## Priority

test "a smaller class or a higher priority finishes sooner" with Peers = three_jobs() {
  with_servers(story: () => {
    expect run_command("--lesson 40m --students 16 1:1G:10m").exit_code == 0

    run = run_command("--lesson 40m --priority 101 1:1G:10m")
    expect run.stdout.contains("2 jobs waiting, 1 ahead of the class")
    expect run.stdout.ends_with("1:1G:10m    30m     30m   40m  recommended\n")
  })
}

test "the class doesn't take a machine from a job that's just starting"
    with Peers = Cluster { waiting: [Waits { processors: 32, limit: 10h }] } {
  with_servers(story: () => {
    expect printed_for("--priority 5 1:1G:20m") == Printed {
      summary: [first_line(up: 1, waiting: 1, ahead: 1)],
      rows: ["1:1G:20m 10h20m 10h20m 10h20m ends after the lesson"],
      exit_code: 1,
    }
  })
}

test "the class passes a job of lower priority that can't start at once"
    with Peers = Cluster {
      waiting: [Waits { processors: 32, limit: 10h }],
      running: [Runs { processors: 32, limit: 10m }],
    } {
  with_servers(story: () => {
    expect printed_for("--priority 5 1:1G:20m") == Printed {
      summary: [first_line(up: 1, waiting: 1, ahead: 0)],
      rows: ["1:1G:20m 30m 30m 30m recommended"],
      exit_code: 0,
    }
  })
}

test "a job that has room doesn't start at once if it would delay another"
    with Peers = Cluster {
      waiting: [
        Waits { priority: 3, processors: 32, limit: 1h },
        Waits { priority: 2, processors: 16, limit: 2h },
        Waits { priority: 1, processors: 8, limit: 20m },
      ],
      running: [Runs { processors: 16, limit: 30m }],
    } {
  with_servers(story: () => {
    expect printed_for("--priority 5 1:1G:10m") == Printed {
      summary: [first_line(up: 1, waiting: 3, ahead: 1)],
      rows: ["1:1G:10m 10m 20m 30m recommended"],
      exit_code: 0,
    }
  })
}

// ## Sizes and time limits

test "waiting jobs that can never run are reported" with Peers = three_jobs() {
  with_servers(story: () => {
    Peers.nodes = [Node { name: "a", processors: 8 }]
    expect run_command("--lesson 1h 1:1G:10m").stdout.lines()[..2] == [
      first_line(up: 1, waiting: 2, ahead: 0),
      "Left out: 2 waiting jobs too large for the machines that are up.",
    ]
  })
}

// This is README.md's example.
test "a job that ends early can make the class later"
    with Peers = Cluster {
      waiting: [Waits { processors: 32, limit: 10h }],
      running: [Runs { processors: 16, limit: 2h }],
    } {
  with_servers(story: () => {
    expect printed_for("1:1G:10m").rows == ["1:1G:10m 10m 10m 20m recommended"]

    Peers.running = []
    expect printed_for("1:1G:10m").rows == ["1:1G:10m 10h10m 10h10m 10h10m ends after the lesson"]
  })
}

test "a running job with no limit holds its machine for 365 days from now" {
  with_servers(story: () => {
    Peers.running = [Runs { ran: 24h * each(400, 1), processors: 16, limit: each(none, 0s) }]
    expect printed_for("1:1G:10m 32:1G:10m") == Printed {
      summary: [first_line(up: 1, waiting: 0, ahead: 0)],
      rows: [
        "1:1G:10m 10m 10m 20m recommended",
        "32:1G:10m 8760h10m 8762h30m 8765h00m ends after the lesson",
      ],
      exit_code: 0,
    }
  })
}

test "a waiting job with no limit needs 365 days, so it starts after the maintenance"
    with Peers = Cluster { maintenance: [Closes { start: 2h, end: 3h }] } {
  with_servers(story: () => {
    Peers.waiting = [Waits { processors: 32, limit: each(none, 0s) }]
    expect printed_for("1:1G:20m 1:1G:4h") == Printed {
      summary: [first_line(up: 1, waiting: 1, ahead: 1)],
      rows: [
        "1:1G:20m 20m 20m 20m recommended",
        "1:1G:4h 8767h00m 8767h00m 8767h00m ends after the lesson",
      ],
      exit_code: 0,
    }
  })
}

// ## Maintenance

test "nothing runs into maintenance" with Peers = three_jobs() {
  with_servers(story: () => {
    // Job 3 no longer fits before it, so "a" is free from 20m to 45m, and "b" from 30m.
    Peers.maintenance = [Closes { start: 45m, end: 4h }]
    expect run_command("--lesson 1h 1:1G:20m").stdout
      .ends_with("1:1G:20m    40m     40m  4h20m  ends after the lesson\n")
  })
}

test "an empty maintenance period from yesterday is ignored"
    with Peers = Cluster {
      waiting: [Waits { processors: 32, limit: 0s }],
      maintenance: [Closes { start: -24h, end: -24h }, Closes { start: 2h, end: 3h }],
    } {
  with_servers(story: () => {
    expect printed_for("1:1G:20m") == Printed {
      summary: [first_line(up: 1, waiting: 1, ahead: 1)],
      rows: ["1:1G:20m 20m 20m 20m recommended"],
      exit_code: 0,
    }
  })
}

test "a past period changes nothing, and any other has to end after it starts" {
  with_servers(story: () => {
    without = run_command("--lesson 90m 1:1G:20m")
    start = 1h * each(-2, -1, 1, 2)
    end = 1h * each(-2, -1, 1, 2)
    Peers.maintenance = [Closes { start, end }]
    run = run_command("--lesson 90m 1:1G:20m")
    if start < 0s and end < 0s {
      expect run == without
    } else if start < end {
      finish = if start < 0s { "{end / 1h}h20m" } else { "20m" }
      expect run.stderr == "" and run.stdout.contains(" {finish}  ")
      expect run.exit_code == if finish == "2h20m" { 1 } else { 0 }
    } else {
      expect run.stdout == "" and run.exit_code == 3
      expect run.stderr.contains("must end after it starts")
    }
  })
}

// ## Machines that are down

// With only "a", the waiting jobs have it from 20m to 1h20m, and the class needs two turns.
test "no student is placed on a machine that the server says is down" with Peers = three_jobs() {
  with_servers(story: () => {
    Peers.nodes[1].is_down = true
    run = run_command("--lesson 1h 1:1G:10m")
    expect run.exit_code == 1 and run.stdout.starts_with("1 machine up, ")
    expect run.stdout.ends_with("1:1G:10m  1h30m   1h30m  1h40m  ends after the lesson\n")
  })
}

fn cluster_with_n2_down(maintenance_start: Duration) -> Cluster {
  Cluster {
    nodes: [Node { name: "n1" }, Node { name: "n2", is_down: true }],
    waiting: [Waits { machine_count: 2, processors: 32, limit: 5h }],
    maintenance: [Closes { start: maintenance_start, end: 30m, machines: ["n2"] }],
  }
}

test "a machine that's down for maintenance comes back, and a wide job waits for it"
    with Peers = cluster_with_n2_down(maintenance_start: -1h) {
  with_servers(story: () => {
    expect printed_for("1:1G:45m") == Printed {
      summary: [first_line(up: 1, waiting: 1, ahead: 1), "Back after maintenance: 1 machine."],
      rows: ["1:1G:45m 6h15m 6h15m 6h15m ends after the lesson"],
      exit_code: 1,
    }
  })
}

test "a machine that's down before its maintenance begins stays down"
    with Peers = cluster_with_n2_down(maintenance_start: 10m) {
  with_servers(story: () => {
    expect printed_for("1:1G:45m") == Printed {
      summary: [
        first_line(up: 1, waiting: 1, ahead: 0),
        "Left out: 1 waiting job too large for the machines that are up.",
      ],
      rows: ["1:1G:45m 45m 45m 45m recommended"],
      exit_code: 0,
    }
  })
}
