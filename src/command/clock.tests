// The servers' clocks and time zones, and replies that a cache has held.
import server/scenarios { Peers, run_command, set_peer }
import ./fake_cluster { Closes, Cluster, Offset, Runs, busy_for_two_hours }
import ./harness {
  Printed, first_line, printed_for, refusal_for, wait_for_next_second, with_servers,
}

with scenarios
with Peers = Cluster {}

test "there's no forecast if the clock differs from a server's" with Peers = busy_for_two_hours() {
  with_servers(story: () => {
    (queue_skew, machines_skew, message) = each(
      (-2h, -2h, "this computer's clock differs from the queue server's by about 120 minutes"),
      (0s, 3m, "this computer's clock differs from the machine server's by about 3 minutes"),
    )
    Peers.queue_skew = queue_skew
    Peers.machines_skew = machines_skew
    refusal = refusal_for("1:1G:20m")
    expect refusal.ends_with(": {message}\n")
  })
}

test "there's a forecast if the clocks are a minute apart, or there's no Date header"
    with Peers = busy_for_two_hours() {
  with_servers(story: () => {
    (skew, sends_date, finish) = each((-1m, true, "2h19m"), (0s, false, "2h20m"))
    Peers.queue_skew = skew
    Peers.machines_skew = skew
    Peers.sends_date = sends_date
    expect printed_for("1:1G:20m") == Printed {
      summary: [first_line(up: 1, waiting: 0, ahead: 0)],
      rows: ["1:1G:20m {finish} {finish} {finish} ends after the lesson"],
      exit_code: 1,
    }
  })
}

test "a Date in UTC is checked like one in GMT" {
  with_servers(story: () => {
    Peers.zone = each("GMT", "UTC", "+0000", "-0000")
    printed = printed_for("1:1G:10m")
    expect printed.rows == ["1:1G:10m 10m 10m 10m recommended"] and printed.exit_code == 0

    Peers.queue_skew = -2h
    Peers.machines_skew = -2h
    refusal = refusal_for("1:1G:10m")
    expect refusal.contains("clock differs") and refusal.contains("by about 120 minutes")
  })
}

test "a Date in any zone but UTC can't be read, so the clock is trusted"
    with Peers = Cluster { queue_skew: -2h, machines_skew: -2h, zone: "+0100" } {
  with_servers(story: () => {
    printed = printed_for("1:1G:10m")
    expect printed.rows == ["1:1G:10m 10m 10m 10m recommended"] and printed.exit_code == 0
  })
}

test "a reply that a cache has held isn't blamed on the clock"
    with Peers = Cluster { queue_skew: -5m, machines_skew: -5m, age: "300" } {
  with_servers(story: () => {
    refusal = refusal_for("1:1G:10m")
    expect refusal.contains("cache") and refusal.contains("about 5 minutes")
    expect not refusal.contains("clock")
  })
}

test "an Age that doesn't explain the Date changes nothing" {
  with_servers(story: () => {
    (skew, age, exit_code) = each((-2h, "300", 3), (-5m, "soon", 3), (-1m, "60", 0))
    Peers.queue_skew = skew
    Peers.machines_skew = skew
    without = run_command("--lesson 90m 1:1G:10m")
    expect without.exit_code == exit_code
    expect without.stderr.contains("clock") == (exit_code == 3)
    expect without.stdout.ends_with("10m     10m   10m  recommended\n") == (exit_code == 0)

    Peers.age = age
    expect run_command("--lesson 90m 1:1G:10m") == without
  })
}

// The six calls take more than two minutes in all.
test "a slow reading isn't taken for a wrong clock" with Peers = busy_for_two_hours() {
  with_servers(story: () => {
    for peer in ["queue", "machines"] { set_peer(peer, :slow(29s)) }
    expect printed_for("1:1G:20m").exit_code == 1
  })
}

test "the times in a list may have any offset from UTC"
    with Peers = Cluster {
      running: [Runs { ran: 30m, processors: 32, limit: 1h }],
      maintenance: [Closes { start: 35m, end: 2h }],
    } {
  with_servers(story: () => {
    Peers.offset = each(Offset.all)
    Peers.origin = wait_for_next_second(0) + 1s
    printed = printed_for("1:1G:10m")
    expect printed.rows == ["1:1G:10m 2h10m 2h10m 2h10m ends after the lesson"]
    expect printed.exit_code == 1
  })
}
