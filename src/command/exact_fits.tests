// Jobs that exactly fill a gap or a reservation, or miss by a fraction of a second.
import server/scenarios { Peers, run_command }
import ../model { Lateness }
import ./fake_cluster { Closes, Cluster, Reserves, Runs, Waits }
import ./harness {
  Printed, first_line, printed_for, unknown_jobs, wait_for_next_second, with_servers,
}

with scenarios
with Peers = Cluster {}

fn wait_for_any_part_of_a_second() -> Moment { wait_for_next_second(each(0, 500, 980)) }

test "a waiting job takes a gap that it exactly fills, and none that's shorter"
    with Peers = Cluster { running: [Runs { processors: 32, limit: 10m }] } {
  with_servers(story: () => {
    (limit, start, row, exit_code) = each(
      (2h, 130m, "1:1G:10m 12h10m 12h10m 12h10m ends after the lesson", 1),
      (2h + 1s, 130m, "1:1G:10m 20m 20m 20m recommended", 0),
      (2h, 130m - 500ms, "1:1G:10m 20m 20m 20m recommended", 0),
    )
    Peers.waiting = [Waits { processors: 32, limit }]
    Peers.maintenance = [Closes { start, end: 12h }]
    Peers.origin = wait_for_any_part_of_a_second()
    expect printed_for("1:1G:10m")
      == Printed { summary: [first_line(up: 1, waiting: 1, ahead: 1)], rows: [row], exit_code }
  })
}

test "a waiting job takes a night between two reservations"
    with Peers = Cluster { waiting: [Waits { processors: 32, limit: 16h }] } {
  with_servers(story: () => {
    Peers.reservations = List.filled_by(7, day => Reserves {
      name: "day-{day}",
      start: 24h * day + 1h,
      end: 24h * day + 9h,
      machines: ["n1"],
    })

    Peers.origin = wait_for_any_part_of_a_second()
    expect printed_for("--starts-in 10h 1:1G:10m") == Printed {
      summary: [first_line(up: 1, waiting: 1, ahead: 1), unknown_jobs],
      rows: ["1:1G:10m 23h10m 23h10m 23h10m ends after the lesson"],
      exit_code: 1,
    }
  })
}

test "the class may finish just as maintenance starts"
    with Peers = Cluster {
      running: [Runs { processors: 32, limit: 10m }],
      maintenance: [Closes { start: 70m, end: 12h }],
    } {
  with_servers(story: () => {
    Peers.origin = wait_for_any_part_of_a_second()
    expect printed_for("2:1G:30m") == Printed {
      summary: [first_line(up: 1, waiting: 0, ahead: 0)],
      rows: ["2:1G:30m 40m 40m 1h10m recommended"],
      exit_code: 0,
    }
  })
}

fn reserved_until_maintenance() -> Cluster {
  Cluster {
    reservations: [Reserves { start: 1h, end: 150m, machines: ["n1"] }],
    maintenance: [Closes { start: 150m, end: 9h }],
  }
}

test "the class may fill a reservation that maintenance follows"
    with Peers = reserved_until_maintenance() {
  with_servers(story: () => {
    expected = """
      EXERCISE  FIRST  MIDDLE   LAST  VERDICT
      1:1G:90m  2h30m   2h30m  2h30m  recommended
      2:1G:45m  1h45m   1h45m  2h30m  recommended

      """
    Peers.origin = wait_for_any_part_of_a_second()
    run = run_command("--lesson 3h --reservation class 1:1G:90m 2:1G:45m")
    expect run.exit_code == 0 and run.stdout.ends_with(expected)
  })
}

test "a waiting job may fill a reservation that maintenance follows, and leave the class no room"
    with Peers = reserved_until_maintenance() {
  with_servers(story: () => {
    Peers.waiting = [Waits { processors: 32, limit: 90m, reservation: "class" }]
    Peers.origin = wait_for_any_part_of_a_second()
    expect printed_for("--reservation class 1:1G:10m") == Printed {
      summary: [first_line(up: 1, waiting: 1, ahead: 1), "The class may use 1 machine."],
      rows: ["1:1G:10m - - - doesn't fit in the reservation"],
      exit_code: 1,
    }
  })
}

// The job before it ends 0.4 s after the reservation opens, so it would end 0.4 s into physics.
test "a job doesn't overrun its own reservation into the next one"
    with Peers = Cluster {
      running: [Runs { ran: -900ms, processors: 32, limit: 1h }],
      reservations: [
        Reserves { start: 1h + 500ms, end: 150m + 500ms },
        Reserves { name: "physics", start: 150m + 500ms, end: 9h },
      ],
    } {
  with_servers(story: () => {
    Peers.origin = wait_for_any_part_of_a_second()
    expect printed_for("--reservation class 1:1G:90m").rows
      == ["1:1G:90m - - - doesn't fit in the reservation"]
  })
}

type Seconds = Int where 2 <= it <= 2400
type Spare = Int where -1 <= it <= 1
type Opener = job | maintenance | reservation
type Closer = maintenance | reservation

data Gap { opener: Opener, closer: Closer, is_reserved: Bool }

// The machine is taken until `opens` and again from `closes`. The class may have it reserved for
// that time, and for `lead` before it.
fn Gap.cluster(self, opens: Duration, closes: Duration, lead: Duration = 0s) -> Cluster {
  var cluster = Cluster {}
  match @opener {
    :job => cluster.running.push(Runs { ran: 1h - opens, processors: 32, limit: 1h })
    :maintenance => cluster.maintenance.push(Closes { start: -1h, end: opens })
    :reservation => cluster.reservations.push(Reserves { name: "before", start: -1h, end: opens })
  }

  match @closer {
    :maintenance => cluster.maintenance.push(Closes { start: closes, end: 9h })
    :reservation => cluster.reservations.push(Reserves { name: "after", start: closes, end: 9h })
  }

  if @is_reserved {
    cluster.reservations.push(Reserves { start: opens - lead, end: closes })
  }

  cluster
}

fn Gap.takes(self, length: Seconds) -> Bool {
  reservation = if @is_reserved { "--reservation class " } else { "" }
  printed_for("{reservation}--students 1 1:1G:{length}s").exit_code == 0
}

test "with whole seconds, a job gets a gap exactly when it fits" (
  gap: Gap,
  opens: Seconds,
  length: Seconds,
  spare: Spare,
  lateness: Lateness,
) with Peers = gap.cluster(1s * opens, 1s * (opens + length + spare)) {
  with_servers(story: () => {
    Peers.origin = wait_for_next_second(lateness)
    expect gap.takes(length) == (spare >= 0)
  })
}

test "with fractions, a job never gets a gap that it would overrun" {
  with_servers(story: () => {
    gap = Gap { opener: each(Opener.all), closer: each(Closer.all), is_reserved: each(true, false) }
    opens = 10m + each(0s, 1us, 500ms, 1s - 1us)
    spare = each(-1us, -400ms, 1s)

    // The class could use a lead that overlaps another reservation.
    lead = if gap.opener is :reservation { 0s } else { each(0s, 400ms) }
    cluster = gap.cluster(opens, opens + 1m + spare, lead)
    Peers.running = cluster.running
    Peers.maintenance = cluster.maintenance
    Peers.reservations = cluster.reservations
    Peers.origin = wait_for_next_second(500)
    expect gap.takes(60) == (spare > 0s)
  })
}
