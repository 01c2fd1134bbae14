// What the command says of a wrong command line, a wrong setting or a reply that it can't use.
import json
import server/scenarios {
  Behavior, CommandResult, Peers, checkpoint, peer_address, run_command, set_peer_behavior,
}
import time
import ../builders { running_job }
import ../main
import ./fake_cluster { Cluster, Reserves, only_batch, three_jobs }
import ./harness { printed_for, refusal_for, with_servers }

with scenarios
with Peers = Cluster {}

// ## The command line

test "a wrong command line is refused before any call" {
  with_servers(story: () => {
    since = checkpoint()
    for (line, message) in [
      ("--lesson 1h", "EXERCISE"),
      ("1:1G:10m", "--lesson"),
      ("--lesson 1h 1:1:10m", "PROCESSORS:MEMORY:TIME"),
      ("--lesson 90s 1:1G:10m", "whole minutes"),
      ("--lesson 0m 1:1G:10m", "whole minutes"),
      ("--lesson 1h --students 0 1:1G:10m", "--students"),
      ("--lesson 90m --starts-in 90s 1:1G:10m", "--starts-in"),
      ("--lesson 90m --starts-in=-5m 1:1G:10m", "--starts-in"),
      ("--lesson 90m --starts-in -5m 1:1G:10m", "--starts-in"),
      ("--lesson 90m --starts-in soon 1:1G:10m", "--starts-in"),
      ("--lesson 90m --starts-in 45 1:1G:10m", "--starts-in"),
      ("--lesson 90m --starts-in= 1:1G:10m", "--starts-in"),
    ] {
      run = run_command(line)
      expect run.exit_code == 2 and run.stdout == "" and run.stderr.contains(message)
    }

    expect since.outgoing_calls("GET").is_empty()
  })
}

test "a refused option isn't told to be something that's refused too" {
  with_servers(story: () => {
    (option, line, wanted) = each(
      ("--students", "--lesson 90m --students -1", ""),
      ("--lesson", "--lesson 90", "whole minutes"),
      ("--starts-in", "--lesson 90m --starts-in=-5m", "whole minutes"),
    )
    run = run_command("{line} 1:1G:10m")
    expect run.exit_code == 2 and run.stdout == ""
    expect run.stderr.contains(option) and run.stderr.contains(wanted)
    for advice in ["from 0", "250ms", "30s"] { expect not run.stderr.contains(advice) }
  })
}

// Any word of a message that begins with a digit may be taken for something to type.
fn values_in(message: Str) -> List<Text> {
  message.words()
    .map(word => Text(word.trim_chars(ascii_set(",.()"))))
    .filter(word => { word.bytes.first() is some(byte) and byte.is_digit() })
}

test "every value that a refusal suggests is accepted" {
  option = each("--lesson=", "--starts-in=", "--students=", "--priority=", "")
  wrong =
    each("x", "0", "-1", "90", "1.5", "-5m", "0m", "90s", "40000y", "4294967296", "9".repeat(30))
  scenarios.run(main.main, autostart: false, () => {
    for value in values_in(run_command("--lesson 1h 1:1G:10m {option}{wrong}").stderr) {
      // With no servers, this is as far as an accepted command line gets.
      expect run_command("--lesson 1h 1:1G:10m {option}{value}").stderr
        == "classjobs: QUEUE_URL isn't set\n"
    }
  })
}

// ## Settings

test "a missing QUEUE_URL is named" {
  scenarios.run(main.main, autostart: false, () => {
    expect run_command("--lesson 1h 1:1G:10m")
      == CommandResult { exit_code: 2, stderr: "classjobs: QUEUE_URL isn't set\n" }
  })
}

test "a missing MACHINES_URL is named" {
  scenarios.run(
    main.main,
    autostart: false,
    settings: ["QUEUE_URL={peer_address("queue")}"],
    () => {
      expect run_command("--lesson 1h 1:1G:10m")
        == CommandResult { exit_code: 2, stderr: "classjobs: MACHINES_URL isn't set\n" }
    },
  )
}

// ## Replies

test "no forecast is printed if any list can't be read" with Peers = three_jobs() {
  with_servers(story: () => {
    (peer, path, what) = each(
      ("queue", "/jobs", "waiting jobs"),
      ("machines", "/maintenance", "maintenance periods"),
      ("machines", "/machines", "machines"),
    )
    set_peer_behavior(
      peer,
      each(
        Behavior { path, response: :status(404) },
        Behavior { path, response: :status(503) },
        Behavior { path, body: "<html>" },
        Behavior { path, delay: 5m },
      ),
    )
    run = run_command("--lesson 1h 1:1G:10m")
    expect run.exit_code == 3 and run.stdout == ""
    expect run.stderr.contains("classjobs: can't read the {what}: ")
  })
}

test "there's no forecast if the reservations fail with anything but a 404"
    with Peers = only_batch() {
  with_servers(story: () => {
    path = "/reservations"
    set_peer_behavior(
      "machines",
      each(
        Behavior { path, response: :status(500) },
        Behavior { path, response: :status(410) },
        Behavior { path, response: :status(403) },
        Behavior { path, body: "<html>" },
        Behavior { path, body: `{"reservations": null}` },
        Behavior { path, delay: 5m },
      ),
    )
    refusal = refusal_for("1:1G:10m")
    expect refusal.contains("classjobs: can't read the reservations: ")
  })
}

test "there's no forecast from a reply that reports an error" {
  with_servers(story: () => {
    (peer, path, body, what) = each(
      ("queue", "/jobs", `{"jobs": [], "errors": ["timeout"]}`, "waiting jobs"),
      ("machines", "/maintenance", `{"maintenance": [], "errors": [{"code": 7}]}`, "maintenance"),
    )
    set_peer_behavior(peer, Behavior { path, body })
    refusal = refusal_for("1:1G:10m")
    expect refusal.contains(what) and refusal.contains("reported an error")
  })
}

test "a reply that reports an error isn't asked for again, and a wrong Date is blamed first" {
  with_servers(story: () => {
    skew = each(0s, -2h)
    set_peer_behavior("queue", Behavior {
      body: `{"jobs": [], "errors": ["timeout"]}`,
      headers: [("Date", time.format_http(Clock.now() + skew))],
    })

    since = checkpoint()
    refusal = refusal_for("1:1G:10m")
    expect refusal.contains("reported an error") == (skew == 0s)
    expect refusal.contains("by about 120 minutes") == (skew == -2h)
    expect since.outgoing_calls("GET").size == 1
  })
}

test "warnings, an empty list of errors and a 404's errors don't stop the forecast" {
  with_servers(story: () => {
    (peer, behavior) = each(
      (
        "queue",
        Behavior { path: "/jobs", body: `{"jobs": [], "errors": [], "warnings": ["slow"]}` },
      ),
      ("queue", Behavior { path: "/jobs", body: `{"jobs": [], "errors": null}` }),
      (
        "machines",
        Behavior {
          path: "/reservations",
          response: :status(404),
          body: `{"errors": ["not found"]}`,
        },
      ),
    )
    set_peer_behavior(peer, behavior)
    printed = printed_for("1:1G:10m")
    expect printed.rows == ["1:1G:10m 10m 10m 10m recommended"] and printed.exit_code == 0
  })
}

// ## Lists that don't agree

test "no forecast is printed if a job runs on a machine that isn't listed"
    with Peers = three_jobs() {
  with_servers(story: () => {
    set_peer_behavior("machines", Behavior { path: "/machines", body: `{"machines": []}` })
    expect run_command("--lesson 1h 1:1G:10m") == CommandResult {
      exit_code: 3,
      stderr: "classjobs: job 1 runs on machine a, which isn't listed\n",
    }
  })
}

test "a mistake in a reservation means no forecast" with Peers = only_batch() {
  with_servers(story: () => {
    future = Reserves { start: 1h, end: 2h }
    (second, message) = each(
      (future, "reservation class is listed twice"),
      (
        Reserves { ..future, name: "x", machines: ["n9"] },
        "reservation x has machine n9, which isn't listed",
      ),
      (Reserves { ..future, name: "x", end: 1h }, "reservation x must end after it starts"),
    )
    Peers.reservations = [future, second]
    expect run_command("--lesson 90m 1:1G:10m")
      == CommandResult { exit_code: 3, stderr: "classjobs: {message}\n" }
  })
}

// ## Advice for a programmer

// Only a programmer could act on a message that has code in it, such as `= []` or web.Client.
fn expect_no_code(message: Str) {
  expect not message.has('`')
  for word in message.words() {
    (_, after_dot) = word.cut('.')
    expect not (after_dot is some(name) and name.has('_') and not word.starts_with("\""))
  }
}

test "a list that's null is refused, with no advice for a programmer" {
  with_servers(story: () => {
    list = each("reservations", "machines")
    set_peer_behavior("machines", Behavior { path: "/{list}", body: "\{\"{list}\": null\}" })
    refusal = refusal_for("1:1G:10m")
    expect refusal.contains("can't read the {list}")
    for advice in ["default", "= []"] { expect not refusal.contains(advice) }
  })
}

test "no refusal of a reply has advice for a programmer" {
  with_servers(story: () => {
    (peer, list) = each(
      ("queue", "jobs"),
      ("machines", "maintenance"),
      ("machines", "reservations"),
      ("machines", "machines"),
    )
    path = "/{list}"
    set_peer_behavior(
      peer,
      each(
        Behavior { path, body: "\{\"{list}\": {each("null", "7", "\{\}", "[null]", "[\{\}]")}\}" },
        Behavior { path, body: each("", "null", "[]", "\{\}") },
        Behavior {
          path,
          response: :status(each(302, 401, 500)),
          headers: [("Location", "/moved")],
        },
      ),
    )
    refusal = refusal_for("1:1G:10m")
    expect refusal.contains("can't read the ")
    expect_no_code(refusal)
  })
}

test "a running job whose machines are null is refused, with no advice for a programmer" {
  with_servers(story: () => {
    job = json.encode(running_job(1)).replace(`["a"]`, "null")
    set_peer_behavior("queue", Behavior {
      path: "/jobs?state=running",
      body: "\{\"jobs\": [{job}]\}",
    })

    run = run_command("--lesson 90m 1:1G:10m")
    expect run.exit_code == 3 and run.stderr.contains("jobs[0].machines")
    expect_no_code(run.stderr)
  })
}

test "a token that would be sent in the clear is refused, with no advice for a programmer" {
  urls: [Str] = ["QUEUE_URL=http://queue.example", "MACHINES_URL=http://machines.example"]
  name = each("QUEUE_TOKEN", "MACHINES_TOKEN")
  scenarios.run(main.main, autostart: false, settings: urls + ["{name}=placeholder"], () => {
    run = run_command("--lesson 90m 1:1G:10m")
    expect run.exit_code == 2 and run.stderr.contains(name) and run.stderr.contains("https")
    expect_no_code(run.stderr)
  })
}
