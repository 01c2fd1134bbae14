// A fake of the two servers, which sends the cluster that a test describes. It spells out its JSON,
// so that a wrong field name in the program's types can't go unnoticed.
import json
import time
import server/scenarios { FakeResponse, PeerRequest, Peers }

pub data Node {
  name: Text,
  processors: Int = 32,
  memory_mb: Int = 65536,
  is_down: Bool = false,
  partitions: List<Text> = [],
}

// Jobs with no id are numbered from 1, with the running ones first. A limit of none is sent as
// null.
pub data Waits {
  id: Int? = none,
  priority: Int = 1,
  machine_count: Int = 1,
  processors: Int,
  memory_mb: Int = 1024,
  limit: Duration?,
  partition: Text = "",
  reservation: Text = "",
}

pub data Runs {
  id: Int? = none,
  on: Text = "n1",
  ran: Duration = 0s,
  processors: Int,
  memory_mb: Int = 1024,
  limit: Duration?,
}

pub data Closes { start: Duration, end: Duration, machines: List<Text> = [] }

pub data Reserves {
  name: Text = "class",
  start: Duration,
  end: Duration,
  machines: List<Text> = [],
}

pub table Offset | written: Str | from_utc: Duration {
  utc            | "Z"          | 0s
  zero           | "+00:00"     | 0s
  east           | "+05:30"     | 330m
  west           | "-08:00"     | -8h
}

// Times count from `origin`, or else from each call. A server's skew is how far its clock is ahead
// of the command's.
pub shared data Cluster {
  nodes: List<Node> = [Node { name: "n1" }],
  waiting: List<Waits> = [],
  running: List<Runs> = [],
  maintenance: List<Closes> = [],
  reservations: List<Reserves> = [],
  origin: Moment? = none,
  offset: Offset = :utc,
  page_size: Size = 100,
  lists_reservations: Bool = true,
  queue_skew: Duration = 0s,
  machines_skew: Duration = 0s,
  sends_date: Bool = true,
  zone: Text = "GMT",
  age: Text? = none,
}

pub Cluster is Peers {
  fn respond(edit self, request: PeerRequest) -> FakeResponse { @reply_to(request) }
}

pub fn Cluster.reply_to(self, request: PeerRequest) -> FakeResponse {
  clock = request.at + if request.peer == "queue" { @queue_skew } else { @machines_skew }
  times = Times { origin: @origin else clock, offset: @offset }
  items = match (request.peer, request.route) {
    ("queue", ["GET", "jobs"]) => @job_page(request.query, times)
    ("machines", ["GET", "machines"]) => @nodes.map(node => node.json())
    ("machines", ["GET", "maintenance"]) => @maintenance.map(period => period.json(times))
    ("machines", ["GET", "reservations"]) if @lists_reservations =>
      @reservations.map(period => period.json(times))
    else => return FakeResponse { status: 404 }
  }

  var headers = List<(Text, Text)>()
  if @sends_date {
    headers.push(("Date", time.format_http(clock).replace("GMT", @zone)))
  }

  if @age is some(age) { headers.push(("Age", age)) }
  FakeResponse { headers, body: "\{\"{request.route[1]}\": [{items.join(", ")}]\}" }
}

fn Cluster.job_page(self, query: Map<Text, Text>, times: Times) -> List<Text> {
  after = query.get("after")?.to_int() else 0
  var jobs = List<Text>()
  if query["state"] == "running" {
    for index, job in @running {
      id = job.id else (1 + index)
      if id > after and jobs.size < @page_size { jobs.push(job.json(id, times)) }
    }
  } else {
    for index, job in @waiting {
      id = job.id else (1 + @running.size + index)
      if id > after and jobs.size < @page_size { jobs.push(job.json(id, times)) }
    }
  }

  jobs
}

data Times { origin: Moment, offset: Offset }

fn Times.at(self, since_origin: Duration) -> Text {
  time.format(@origin + since_origin + @offset.from_utc).replace("Z", @offset.written)
}

fn Node.json(self) -> Text {
  """
    \{"name": "{@name}", "processors": {@processors}, "memory_mb": {@memory_mb},
    "down": {@is_down}, "partitions": {json.encode(@partitions)}\}
    """
}

fn Waits.json(self, id: Int, times: Times) -> Text {
  """
    \{"id": {id}, "priority": {@priority}, "submitted": "{times.at(0s)}",
    "machine_count": {@machine_count}, "processors": {@processors}, "memory_mb": {@memory_mb},
    "partition": "{@partition}", "reservation": "{@reservation}",
    "time_limit_seconds": {json.encode(@limit?.seconds())}\}
    """
}

fn Runs.json(self, id: Int, times: Times) -> Text {
  """
    \{"id": {id}, "started": "{times.at(-@ran)}", "machines": ["{@on}"],
    "processors": {@processors}, "memory_mb": {@memory_mb},
    "time_limit_seconds": {json.encode(@limit?.seconds())}\}
    """
}

fn Closes.json(self, times: Times) -> Text {
  """
    \{"start": "{times.at(@start)}", "end": "{times.at(@end)}",
    "machines": {json.encode(@machines)}\}
    """
}

fn Reserves.json(self, times: Times) -> Text {
  """
    \{"name": "{@name}", "start": "{times.at(@start)}", "end": "{times.at(@end)}",
    "machines": {json.encode(@machines)}\}
    """
}

// ## Clusters that several files use

// Two machines with 16 processors each, and three jobs that each take a whole machine for 30
// minutes. Job 1 has 20 of those left on "a", and the others are waiting. The servers send one job
// to a page, and no Date or list of reservations.
pub fn three_jobs() -> Cluster {
  Cluster {
    nodes: [Node { name: "a", processors: 16 }, Node { name: "b", processors: 16 }],
    running: [Runs { on: "a", ran: 10m, processors: 16, limit: 30m }],
    waiting: List.filled(2, Waits { priority: 100, processors: 16, limit: 30m }),
    page_size: 1,
    lists_reservations: false,
    sends_date: false,
  }
}

pub fn busy_for_two_hours() -> Cluster { Cluster { running: [Runs { processors: 32, limit: 2h }] } }

pub fn only_batch() -> Cluster {
  Cluster { nodes: [Node { name: "n1", partitions: ["batch"] }] }
}

pub fn batch_and_gpu() -> List<Node> {
  [Node { name: "n1", partitions: ["batch"] }, Node { name: "n2", partitions: ["gpu"] }]
}
