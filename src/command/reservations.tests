// Reservations, both the class's and other people's.
import server/scenarios { Behavior, CommandResult, Peers, run_command, set_peer, set_peer_behavior }
import ./fake_cluster { Closes, Cluster, Node, Reserves, Runs, Waits, batch_and_gpu, only_batch }
import ./harness { Printed, first_line, printed_for, refusal_for, with_servers }

with scenarios
with Peers = Cluster {}

test "a 404 means that there are no reservations" with Peers = only_batch() {
  with_servers(story: () => {
    set_peer_behavior("machines", Behavior { path: "/reservations", response: :status(404) })
    expect printed_for("1:1G:10m") == Printed {
      summary: [first_line(up: 1, waiting: 0, ahead: 0)],
      rows: ["1:1G:10m 10m 10m 10m recommended"],
      exit_code: 0,
    }
  })
}

test "a class with no reservation keeps out of someone else's"
    with Peers = Cluster {
      reservations: [Reserves { name: "physics", start: 25m, end: 3h, machines: ["n1"] }],
    } {
  with_servers(story: () => {
    expect printed_for("2:2G:20m") == Printed {
      summary: [first_line(up: 1, waiting: 0, ahead: 0)],
      rows: ["2:2G:20m 20m 20m 3h20m ends after the lesson"],
      exit_code: 1,
    }
  })
}

test "the table says which exercises fit in the class's reservation"
    with Peers = Cluster {
      nodes: [Node { name: "n1" }, Node { name: "n2" }],
      running: [Runs { processors: 32, limit: 10h }],
      waiting: [Waits { processors: 32, limit: 2h }],
      reservations: [Reserves { start: -10m, end: 65m, machines: ["n2"] }],
    } {
  with_servers(story: () => {
    expect printed_for("--reservation class 4:8G:10m 4:8G:20m 8:8G:20m 1:1G:120m 64:1G:5m")
      == Printed {
        summary: [first_line(up: 2, waiting: 1, ahead: 1), "The class may use 1 machine."],
        rows: [
          "4:8G:10m 10m 20m 40m recommended",
          "4:8G:20m 20m 40m - doesn't fit in the reservation",
          "8:8G:20m 20m - - doesn't fit in the reservation",
          "1:1G:120m - - - doesn't fit in the reservation",
          "64:1G:5m - - - too large for the machines that it may use",
        ],
        exit_code: 0,
      }
  })
}

test "the class shares its reservation with a waiting job, and keeps out of maintenance"
    with Peers = Cluster {
      running: [Runs { processors: 16, limit: 50m }],
      waiting: [Waits { processors: 16, limit: 30m, reservation: "class" }],
      maintenance: [Closes { start: 55m, end: 1h }],
      reservations: [Reserves { start: 20m, end: 4h, machines: ["n1"] }],
    } {
  with_servers(story: () => {
    (priority, ahead, finishes) =
      each(("", 1, "1h10m 1h10m 1h10m"), ("--priority 5 ", 0, "30m 30m 40m"))
    expect printed_for("--reservation class {priority}1:1G:10m") == Printed {
      summary: [first_line(up: 1, waiting: 1, ahead: ahead), "The class may use 1 machine."],
      rows: ["1:1G:10m {finishes} recommended"],
      exit_code: 0,
    }
  })
}

test "the class may use the machines that are up, and that both options allow"
    with Peers = Cluster {
      nodes: batch_and_gpu() + [Node { name: "n3", is_down: true, partitions: ["batch"] }],
      reservations: [
        Reserves { start: -1h, end: 3h },
        Reserves { name: "physics", start: -1h, end: 3h, machines: ["n1"] },
      ],
    } {
  with_servers(story: () => {
    (partition, machines, last) =
      each(("--partition batch ", "1 machine", "20m"), ("", "2 machines", "10m"))
    expect printed_for("--reservation class {partition}2:2G:10m") == Printed {
      summary: [first_line(up: 2, waiting: 0, ahead: 0), "The class may use {machines}."],
      rows: ["2:2G:10m 10m 10m {last} recommended"],
      exit_code: 0,
    }
  })
}

test "a past reservation is ignored, and can't be chosen" with Peers = only_batch() {
  with_servers(story: () => {
    Peers.reservations = [Reserves { start: -27h, end: -24h, machines: ["n9"] }]
    expect printed_for("1:1G:10m").exit_code == 0
    _ = refusal_for("--reservation class 1:1G:10m", exit_code: 2)

    Peers.reservations.push(Reserves { name: "physics", start: 5h, end: 6h })
    expect run_command("--lesson 90m --reservation class 1:1G:10m") == CommandResult {
      exit_code: 2,
      stderr: "classjobs: the reservation class isn't listed, or is past. Partitions: \"batch\". Reservations: \"physics\".\n",
    }
  })
}

test "an empty --reservation is looked up like any other name"
    with Peers = Cluster { reservations: [Reserves { start: -10m, end: 2h }] } {
  with_servers(story: () => {
    expect refusal_for("--reservation= 1:1G:10m", exit_code: 2)
      == "classjobs: the reservation \"\" isn't listed, or is past. Partitions: none. Reservations: \"class\".\n"
  })
}

// The command's clock is a fraction of a second past the server's, so a reservation that has begun
// has a little less than an hour left.
test "a class may fill its reservation exactly, but not overrun it" {
  with_servers(story: () => {
    set_peer("machines", :slow(300ms))
    (start, end, row) = each(
      (20m, 80m, "2:1G:30m 50m 50m 1h20m recommended"),
      (20m, 80m - 1ms, "2:1G:30m 50m 50m - doesn't fit in the reservation"),
      (-20m, 60m, "2:1G:30m 30m 30m - doesn't fit in the reservation"),
    )
    Peers.reservations = [Reserves { start, end }]
    expect printed_for("--reservation class 2:1G:30m").rows == [row]
  })
}
