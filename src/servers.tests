import ./builders { machine, running_job, waiting_job }

fn page<T: Json + Copy + Owned>(jobs: [T]) -> Text { json.encode(JobPage<T> { jobs }) }

const no_jobs = `{"jobs": []}`
const one_machine = `{"machines": [{"name": "a", "processors": 4, "memory_mb": 100, "rack": 3}]}`

// What the servers send in one reading. A list of jobs has a body for each call, in order.
data Reading {
  waiting: List<Text> = [no_jobs],
  running: List<Text> = [no_jobs],
  maintenance: Text = `{"maintenance": []}`,
  reservations: Text = `{"reservations": []}`,
  machines: Text = one_machine,
}

// `list` and `server` are as a refusal would name them.
data Reply {
  list: Text,
  server: Text,
  body: Text,
  status: u16 = 200,
  date: Text? = none,
  age: Text? = none,
}

fn Reading.replies(self) -> List<Reply> {
  @waiting.map(body => Reply { list: "waiting jobs", server: "queue", body })
    + @running.map(body => Reply { list: "running jobs", server: "queue", body })
    + [
      Reply { list: "maintenance periods", server: "machine", body: @maintenance },
      Reply { list: "reservations", server: "machine", body: @reservations },
      Reply { list: "machines", server: "machine", body: @machines },
    ]
}

fn replying(replies: [Reply]) -> web.FakeHttp {
  var http = web.FakeHttp {}
  for reply in replies {
    var headers = List<(Str, Str)>()
    if reply.date is some(date) { headers.push(("Date", date)) }
    if reply.age is some(age) { headers.push(("Age", age)) }
    http.replies.push(web.reply(reply.status, reply.body, headers))
  }

  http
}

fn read_from(edit http: web.FakeHttp) -> Snapshot {
  servers = Servers("https://queue.example", "https://machines.example")
  with Http = edit http { servers.read_cluster() }
}

fn snapshot_of(replies: [Reply]) -> Snapshot {
  var http = replying(replies)
  read_from(edit http)
}

fn failure_of(replies: [Reply]) -> Text {
  _ = snapshot_of(replies) catch e { return "{e}" }
  "it was read"
}

fn Reading.snapshot(self) -> Snapshot { snapshot_of(@replies()) }

fn Reading.failure(self) -> Text { failure_of(@replies()) }

test "every page is read, with the waiting jobs first" {
  reading = Reading {
    waiting: [page([waiting_job(1), waiting_job(4)]), page([waiting_job(9)]), no_jobs],
    running: [page([running_job(4)]), no_jobs],
  }

  var http = replying(reading.replies())
  cluster = read_from(edit http)
  expect cluster.waiting.size == 2 and cluster.machines[0].running.size == 1
  expect http.sent.map(request => "{request.url}") == [
    "https://queue.example/jobs?state=waiting",
    "https://queue.example/jobs?state=waiting&after=4",
    "https://queue.example/jobs?state=waiting&after=9",
    "https://queue.example/jobs?state=running",
    "https://queue.example/jobs?state=running&after=4",
    "https://machines.example/maintenance",
    "https://machines.example/reservations",
    "https://machines.example/machines",
  ]
}

// A server may send all of its jobs at once, each with fields such as its script.
test "a long reply is read, whichever list it holds" {
  reading = Reading {
    waiting: [page([waiting_job(1)]), no_jobs],
    running: [page([running_job(2)]), no_jobs],
  }

  list = each("waiting jobs", "running jobs", "maintenance periods", "reservations", "machines")
  var replies = reading.replies()
  edit long = replies.first_where(reply => reply.list == list) else panic("every list has a reply")
  long.body = "\{\"more\": \"{"x".repeat(20 << 20)}\", {long.body[1..]}"
  expect snapshot_of(replies) == reading.snapshot()
}

test "a machine is up unless the server says that it's down" {
  machines = `
    {"machines": [
      {"name": "a", "processors": 1, "memory_mb": 100, "down": false},
      {"name": "b", "processors": 2, "memory_mb": 100, "down": true},
      {"name": "c", "processors": 3, "memory_mb": 100}
    ]}
    `
  expect Reading { machines }.snapshot().machines == [machine(1), machine(3)]
}

test "a partition that's missing, null or empty is none" {
  (one, several, name) = each(
    ("", "", ""),
    (`"partition": null,`, `"partitions": null,`, ""),
    (`"partition": "",`, `"partitions": [],`, ""),
    (`"partition": "gpu",`, `"partitions": ["gpu"],`, "gpu"),
  )
  waiting = page([waiting_job(1)]).replace(`"id"`, "{one}\"id\"")
  machines = one_machine.replace(`"name"`, "{several}\"name\"")
  cluster = Reading { waiting: [waiting, no_jobs], machines }.snapshot()
  partitions: List<Text> = if name == "" { [] } else { [name] }
  expect cluster.machines[0].partitions == partitions
  expect cluster.waiting[0].job.scope.partition == partitions.first()
}

test "a job's reservation that's missing, null or empty is none" {
  field = each("", `"reservation": null,`, `"reservation": "",`, `"reservation": "class",`)
  waiting = page([waiting_job(1)]).replace(`"id"`, "{field}\"id\"")
  cluster = Reading { waiting: [waiting, no_jobs] }.snapshot()
  expected: Text? = if field.contains("class") { "class" } else { none }
  expect cluster.waiting[0].job.scope.reservation == expected
}

test "a state that's neither true nor false isn't taken for up" {
  state = each(`"true"`, `"drained"`, "1")
  machines = one_machine.replace(`"rack": 3`, "\"down\": {state}")
  expect Reading { machines }.failure().contains("machines[0].down")
}

test "a reply without its list isn't taken for an empty one" {
  expect Reading { waiting: [`{}`] }.failure().starts_with("can't read the waiting jobs")
  expect Reading { running: [`{}`] }.failure().starts_with("can't read the running jobs")
  expect Reading { maintenance: `{}` }.failure().starts_with("can't read the maintenance periods")
  expect Reading { reservations: `{}` }.failure().starts_with("can't read the reservations")
  expect Reading { machines: `{}` }.failure().starts_with("can't read the machines")
}

test "a machine that's listed twice or not at all is named" {
  twice = one_machine.replace("}]", `}, {"name": "a", "processors": 8, "memory_mb": 100}]`)
  expect Reading { machines: twice }.failure() == "machine a is listed twice"

  elsewhere = `
    {"maintenance": [
      {"start": "2027-03-02T00:00:00Z", "end": "2027-03-03T00:00:00Z", "machines": ["b"]}
    ]}
    `
  expect Reading { maintenance: elsewhere }.failure()
    == "machine b has maintenance, but isn't listed"
}

test "a time limit that's missing or negative isn't taken for no limit" {
  wrong = each("", `,"time_limit_seconds":-1`, `,"time_limit_seconds":"none"`)
  waiting = page([waiting_job(1)]).replace(`,"time_limit_seconds":600`, wrong)
  running = page([running_job(1)]).replace(`,"time_limit_seconds":600`, wrong)
  for failure in [
    Reading { waiting: [waiting] }.failure(),
    Reading { running: [running] }.failure(),
  ] {
    expect failure.contains("jobs[0]") and failure.contains("time_limit_seconds")
  }
}

test "a value that's out of range is refused by name" {
  negative = page([waiting_job(1)]).replace(`"time_limit_seconds":600`, `"time_limit_seconds":-1`)
  expect Reading { waiting: [negative] }.failure().contains("jobs[0].time_limit_seconds")

  nowhere = page([running_job(1)]).replace(`["a"]`, "[]")
  expect Reading { running: [nowhere] }.failure().contains("jobs[0].machines")

  backward = `{"maintenance": [{"start": "2027-03-02T00:00:00Z", "end": "2027-03-01T00:00:00Z"}]}`
  expect Reading { maintenance: backward }.failure().contains("must end after it starts")
}

// ## Any one reply of a reading

// Five pages, a look ahead and the end of the waiting jobs, and then the other four lists.
fn whole_reading() -> List<Reply> {
  pages = [1, 2, 3, 4, 5].map(id => page([waiting_job(id)]))
  reading = Reading {
    waiting: pages + [no_jobs, no_jobs],
    running: [page([running_job(6)]), no_jobs],
  }

  reading.replies()
}

type ReplyIndex = Int where 0 <= it < 12

fn with_errors(body: Str, errors: Str) -> Text { "{body.trim_suffix("}")}, \"errors\": {errors}\}" }

// A server that has failed may send its list, leave it out, or send nonsense in its place.
test "any one reply that reports an error stops the reading, and is named" {
  at = ReplyIndex(each(0..12))
  var replies = whole_reading()
  whole = replies[at].body
  body = each(whole, `{"meta": 1}`, "{whole.cut(':').0}: null\}")
  errors = each(
    `["timeout"]`,
    `[{"code": 7}]`,
    "[null]",
    "[[]]",
    `"down"`,
    `""`,
    `"[]"`,
    `{}`,
    "false",
    "0",
  )
  replies[at].body = with_errors(body, errors)
  expect failure_of(replies)
    == "can't read the {replies[at].list}: the {replies[at].server} server reported an error"
}

test "no reply is refused for errors that are null or empty, or that aren't its own" {
  at = ReplyIndex(each(0..12))
  errors = each("null", "[]", "[ \n ]", `[], "error": "x", "meta": {"errors": ["x"]}`)
  var replies = whole_reading()
  replies[at].body = with_errors(replies[at].body, errors)
  expect failure_of(replies) == "it was read"
}
