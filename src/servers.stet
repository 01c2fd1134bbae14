// Reads the cluster from its two servers. README.md describes what they send.
import error
import json { Json }
import settings
import time
import web
import ./queue { Queue, RunningJob, WaitingJob }
import ./snapshot { ListedMachine, Maintenance, Reservation, Snapshot }

data Server { name: Text, client: web.Client }

pub type Servers { queue: Server, machines: Server }

pub fn Servers.from_settings() -> Servers {
  queue_url = settings.url("QUEUE_URL") else fail error.other("QUEUE_URL isn't set")
  machines_url = settings.url("MACHINES_URL") else fail error.other("MACHINES_URL isn't set")

  var servers = Servers(queue_url, machines_url)
  if settings.has("QUEUE_TOKEN") {
    servers.queue.client.auth = web.bearer_from_env("QUEUE_TOKEN", queue_url)
  }

  if settings.has("MACHINES_TOKEN") {
    servers.machines.client.auth = web.bearer_from_env("MACHINES_TOKEN", machines_url)
  }

  servers
}

fn Servers.new(queue_url: Url, machines_url: Url) -> Servers {
  Servers {
    queue: Server { name: "queue", client: client_for(queue_url) },
    machines: Server { name: "machine", client: client_for(machines_url) },
  }
}

// Every call only reads, so it's safe to try again. A busy scheduler can be slow to answer.
fn client_for(url: Url) -> web.Client {
  retry = web.Retry { max_attempts: 3, statuses: [429, 500, 502, 503, 504] }
  web.Client { site: web.site(url), timeout: 30s, retry }
}

// Only a server that has gone wrong sends this much.
const max_reply_bytes = 1 << 30

// This does what get_json does, but that stops at 16 MB, which a few thousand jobs can fill.
fn fetch<T: Json + Owned + Equal>(server: Server, path: Url) -> T {
  claim if succeeds {
    web.Client.request never failed
      and any web.Response.parse_json<T> returned reply { reply == result }
  }

  read_reply<T>(server, ask(server, path))
}

fn ask(server: Server, path: Url) -> web.Response {
  request = web.Request {
    headers: [("accept", "application/json")],
    max_body: max_reply_bytes,
    decompress: true,
    allow_close_delimited: true,  // JSON that was cut off doesn't parse.
  }

  server.client.request(path, request)
}

fn read_reply<T: Json + Owned + Equal>(server: Server, response: web.Response) -> T {
  check_clock(server.name, response.headers, Clock.now())

  // This comes first, since a server that has failed may not send its list at all.
  if response.parse_json<Outcome>().errors is some(errors) and errors.json() is not "null" | "[]" {
    fail error.other("the {server.name} server reported an error")
  }

  response.parse_json<T>()
}

const max_clock_difference = 2m

// The servers' times are counted from this computer's clock, so if that's fast, every job seems
// closer to its end. With no Date that can be read, the clock is trusted.
fn check_clock(server_name: Str, headers: web.Headers, now: Moment) {
  claim fails
    == (date_of(headers, now) is some(sent)
      and (sent.micros() - now.micros().floor_div(1_000_000) * 1_000_000).abs() > 120_000_000)

  date = date_of(headers, now) else return

  // A Date has no fraction of a second, so the clock's is dropped too.
  ahead = date - now.round_down(1s)
  if ahead.abs() <= max_clock_difference { return }

  // A stale reply is refused all the same, so its Age only changes the message.
  if age_of(headers) is some(age) and (ahead + age).abs() <= max_clock_difference {
    held: LogLine = if age < 90s { "1 minute" } else { "{nearest_minutes(age)} minutes" }
    fail error.other("the {server_name} server's reply came from a cache, and is about {held} old")
  }

  minutes = nearest_minutes(ahead.abs())
  fail error.other(
    "this computer's clock differs from the {server_name} server's by about {minutes} minutes"
  )
}

fn nearest_minutes(length: Duration) -> Int { (length + 30s) / 1m }

fn age_of(headers: web.Headers) -> Duration? {
  Duration.from_seconds(try headers.get("age")?.parse_digits(10))
}

// HTTP has only GMT, but some servers have other names for it.
fn date_of(headers: web.Headers, now: Moment) -> Moment? {
  date = try headers.get("date")
  (local_time, zone) = date.cut_last(' ')
  is_utc = zone?.upper_ascii() is some("UTC" | "+0000" | "-0000")
  time.parse_http(if is_utc { "{local_time} GMT" } else { date }, now)
}

// Any reply may have this beside its list, or in place of it.
data Outcome { errors: json.RawJson? }
data JobPage<T> { jobs: List<T> }
data MachineList { machines: List<ListedMachine> }
data MaintenanceList { maintenance: List<Maintenance> }
data ReservationList { reservations: List<Reservation> }

Outcome is Json
JobPage<T: Json> is Json
MachineList is Json
MaintenanceList is Json
ReservationList is Json

// Fails unless all of the cluster was read, since any part that's missing would make it look free.
pub fn Servers.read_cluster(self) -> Snapshot {
  claim if succeeds {
    fetch never failed and Servers.read_reservations never failed
  }

  // The clock was checked against every successful reply, and passed.
  claim if succeeds {
    after web.Client.request(_, _, _) returned response {
      any check_clock(_, headers, _) returned _ { headers == response.headers }
    }
  }

  // No successful reply reported an error.
  claim if succeeds {
    after web.Client.request(_, _, _) returned response {
      any web.Response.parse_json<Outcome>(parsed) returned outcome {
        parsed.body == response.body and (outcome.errors?.json() else "null") is "null" | "[]"
      }
    }
  }

  // The waiting list has to come first. A job that starts meanwhile is then seen at least once,
  // where in the other order it could be in neither list.
  claim before Servers.read_jobs<RunningJob>(_, _, _) { Servers.read_jobs<WaitingJob> returned _ }
  claim before Servers.read_jobs<WaitingJob>(_, _, _) { not Servers.read_jobs<RunningJob> called }

  // The snapshot is made from the five lists, just as they were read.
  claim before queue.reconcile(all_waiting, all_running) {
    (any Servers.read_jobs<WaitingJob>(_, state, _) returned jobs {
      state == "waiting" and jobs == all_waiting
    })
      and any Servers.read_jobs<RunningJob>(_, state, _) returned jobs {
        state == "running" and jobs == all_running
      }
  }

  claim before Snapshot.new(joined, all_machines, all_maintenance, all_reservations, _) {
    (any queue.reconcile returned jobs { jobs == joined })
      and (any fetch<MachineList> returned reply { reply.machines == all_machines })
      and (any fetch<MaintenanceList> returned reply { reply.maintenance == all_maintenance })
      and any Servers.read_reservations returned list { list == all_reservations }
  }

  claim if succeeds {
    any Snapshot.new returned made { made == result }
  }

  waiting = @read_jobs<WaitingJob>("waiting", job => job.id) catch e {
    fail error.other("can't read the waiting jobs: {e}")
  }

  running = @read_jobs<RunningJob>("running", job => job.id) catch e {
    fail error.other("can't read the running jobs: {e}")
  }

  // The machines come after the jobs, so that a new machine is listed if a job was seen on it.
  maintenance = fetch<MaintenanceList>(@machines, "/maintenance").maintenance catch e {
    fail error.other("can't read the maintenance periods: {e}")
  }

  reservations = @read_reservations() catch e {
    fail error.other("can't read the reservations: {e}")
  }

  listed = fetch<MachineList>(@machines, "/machines").machines catch e {
    fail error.other("can't read the machines: {e}")
  }

  // A job that fits a gap of whole seconds now still fits it from the next whole second.
  next_second = Moment.from_seconds(Clock.now().micros().ceil_div(1_000_000))
  Snapshot(queue.reconcile(waiting, running), listed, maintenance, reservations, next_second)
}

// A server that has no such list answers 404.
fn Servers.read_reservations(self) -> List<Reservation> {
  claim if succeeds {
    (any web.Response.parse_json<ReservationList> returned reply { reply.reservations == result })
      or (result.is_empty() and web.Client.request failed error.Error { code: "404", .. })
  }

  response = ask(@machines, "/reservations") catch error.Error { code: "404", .. } { return [] }
  read_reply<ReservationList>(@machines, response).reservations
}

// How often a reading looks for the end of its list. Each look costs a call.
const pages_per_look = 5

// Pages go by id and not by position, so a job that leaves the list can't make the next one skip.
//
// While new jobs keep coming, no next page is ever empty. So this also looks ahead now and then. If
// there's no job after some id, then every job that's in the list by now is read on the way there.
fn Servers.read_jobs<T: Json + Owned + Copy + Equal>(
  self,
  state: Str,
  id_of: fn(T) -> Int,
) -> List<T> {
  // The list has every job of every page.
  claim if succeeds {
    fetch never failed
      and every Servers.read_page<T> returned page {
        every job in page { result.has(job) }
      }
  }

  // It ends only at an empty page, or once it has reached an id that had no job after it.
  claim if succeeds {
    (last Servers.read_page<T> returned final and final.is_empty())
      or any Servers.has_jobs_after<T>(_, _, id) returned false {
        result.any(job => id_of(job) >= id)
      }
  }

  var jobs = List<T>(), last_id: Int? = none, end_id: Int? = none, pages = 0
  loop {
    invariant if end_id is some(end) { Servers.has_jobs_after<T>(_, _, end) returned false }

    page = @read_page<T>(state, last_id)
    if page.is_empty() { return jobs }

    page_start = last_id
    for job in take page {
      id = id_of(job)

      // A server that doesn't page by id would hide jobs, or send the same page forever.
      if last_id is some(previous) and id <= previous {
        fail error.other("the ids aren't rising: job {id} came after job {previous}")
      }

      last_id = id
      jobs.push(job)
    }

    if end_id is some(end) and id_of(jobs[jobs.size - 1]) >= end { return jobs }

    pages += 1
    if pages % pages_per_look == 0 and two_pages_ahead(page_start, last_id) is some(ahead) {
      if not @has_jobs_after<T>(state, ahead) { end_id = ahead }
    }
  }
}

// Guesses an id that's beyond the jobs that come during one more call, from how far a page went.
fn two_pages_ahead(page_start: Int?, page_end: Int?) -> Int? {
  end = i128(try page_end)
  Int.of(end + 2 * (end - try page_start))
}

fn Servers.read_page<T: Json + Owned + Copy + Equal>(self, state: Str, after: Int?) -> List<T> {
  claim if succeeds {
    fetch never failed and any fetch<JobPage<T>> returned reply { reply.jobs == result }
  }

  fetch<JobPage<T>>(@queue, page_path(state, after)).jobs
}

fn Servers.has_jobs_after<T: Json + Owned + Copy + Equal>(self, state: Str, id: Int) -> Bool {
  claim if succeeds {
    fetch never failed and any fetch<JobPage<T>> returned reply { result == (reply.jobs.size > 0) }
  }

  fetch<JobPage<T>>(@queue, page_path(state, id)).jobs.size > 0
}

fn page_path(state: Str, after: Int?) -> Url {
  match after {
    some(id) => "/jobs?state={state}&after={id}"
    none => "/jobs?state={state}"
  }
}
