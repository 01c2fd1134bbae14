// Partitions, and the choice of one for the class.
import server/scenarios { Peers }
import ./fake_cluster { Cluster, Node, Runs, Waits, batch_and_gpu }
import ./harness { Printed, first_line, printed_for, refusal_for, with_servers }

with scenarios
with Peers = Cluster {}

test "a job in an unknown partition holds nothing, and is reported"
    with Peers = Cluster {
      nodes: [Node { name: "n1", partitions: ["batch"] }],
      waiting: [Waits { processors: 32, limit: 1h, partition: "old" }],
    } {
  with_servers(story: () => {
    expect printed_for("1:1G:10m") == Printed {
      summary: [
        first_line(up: 1, waiting: 1, ahead: 0),
        "No place in a partition or reservation: 1 waiting job.",
      ],
      rows: ["1:1G:10m 10m 10m 10m recommended"],
      exit_code: 0,
    }
  })
}

fn expect_names_to_choose_from(arguments: Str, names: [Str]) {
  refusal = refusal_for(arguments, exit_code: 2)
  for name in names { expect refusal.contains("\"{name}\"") }
}

test "the class waits for its own partition, though another is idle"
    with Peers = Cluster { nodes: batch_and_gpu(), running: [Runs { processors: 32, limit: 5h }] } {
  with_servers(story: () => {
    summary: List<Text> = [first_line(up: 2, waiting: 0, ahead: 0), "The class may use 1 machine."]
    expect printed_for("--partition batch 1:1G:10m") == Printed {
      summary,
      rows: ["1:1G:10m 5h10m 5h10m 5h10m ends after the lesson"],
      exit_code: 1,
    }

    expect printed_for("--partition gpu 1:1G:10m")
      == Printed { summary, rows: ["1:1G:10m 10m 10m 10m recommended"], exit_code: 0 }
    expect_names_to_choose_from("--partition Batch 1:1G:10m", ["batch", "gpu"])
    expect_names_to_choose_from("1:1G:10m", ["batch", "gpu"])
  })
}

test "there's one queue for all of the partitions"
    with Peers = Cluster {
      nodes: [
        Node { name: "n1", partitions: ["batch", "short"] },
        Node { name: "n2", partitions: ["batch"] },
        Node { name: "n3", partitions: ["gpu"] },
      ],
      waiting: [
        Waits { priority: 3, processors: 32, limit: 10h, partition: "gpu" },
        Waits { priority: 2, processors: 32, limit: 10h, partition: "gpu" },
        Waits { priority: 1, processors: 32, limit: 1h, partition: "batch" },
      ],
    } {
  with_servers(story: () => {
    (options, ahead, machines, finish) = each(
      ("--partition batch", 3, "2 machines", "10m"),
      ("--partition short", 3, "1 machine", "1h10m"),
      ("--partition short --priority 5", 2, "1 machine", "1h10m"),
    )
    expect printed_for("{options} 1:1G:10m") == Printed {
      summary: [first_line(up: 3, waiting: 3, ahead: ahead), "The class may use {machines}."],
      rows: ["1:1G:10m {finish} {finish} {finish} recommended"],
      exit_code: 0,
    }
  })
}

test "a partition whose machines are down is still a choice"
    with Peers = Cluster {
      nodes: [Node { name: "n1" }, Node { name: "n2", is_down: true, partitions: ["gpu"] }],
    } {
  with_servers(story: () => {
    expect_names_to_choose_from("1:1G:10m", ["gpu"])
    expect printed_for("--partition gpu 1:1G:10m") == Printed {
      summary: [first_line(up: 1, waiting: 0, ahead: 0), "The class may use 0 machines."],
      rows: ["1:1G:10m - - - too large for the machines that it may use"],
      exit_code: 1,
    }
  })
}

test "a wrong partition is answered with every name, however many there are" {
  with_servers(story: () => {
    names = List.filled_by(2000, number => "partition-{number}")
    Peers.nodes = [Node { name: "n1", partitions: names }]
    expect_names_to_choose_from("--partition other 1:1G:10m", [names[0], names[1999]])
  })
}

test "jobs with no place are counted apart from those that are too large"
    with Peers = Cluster {
      nodes: batch_and_gpu(),
      waiting: [
        Waits { machine_count: 2, processors: 32, limit: 1h, partition: "batch" },
        Waits { processors: 32, limit: 1h, partition: "old" },
        Waits { processors: 32, limit: 1h, reservation: "gone" },
        Waits { processors: 64, limit: 1h, partition: "batch" },
      ],
    } {
  with_servers(story: () => {
    expect printed_for("--partition batch 1:1G:10m") == Printed {
      summary: [
        first_line(up: 2, waiting: 4, ahead: 0),
        "Left out: 1 waiting job too large for the machines that are up.",
        "No place in a partition or reservation: 3 waiting jobs.",
        "The class may use 1 machine.",
      ],
      rows: ["1:1G:10m 10m 10m 10m recommended"],
      exit_code: 0,
    }
  })
}
