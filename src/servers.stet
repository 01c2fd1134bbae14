// Reads the cluster from its two servers. README.md describes what they send.
import error
import json { Json }
import settings
import web
import ./queue { Queue, RunningJob, WaitingJob }
import ./snapshot { ListedMachine, Maintenance, Snapshot }

pub type Servers { queue: web.Client, machines: web.Client }

pub fn Servers.from_settings() -> Servers {
  queue_url = settings.url("QUEUE_URL") else fail error.other("QUEUE_URL isn't set")
  machines_url = settings.url("MACHINES_URL") else fail error.other("MACHINES_URL isn't set")

  var servers = Servers { queue: client_for(queue_url), machines: client_for(machines_url) }
  if settings.has("QUEUE_TOKEN") {
    servers.queue.auth = web.bearer_from_env("QUEUE_TOKEN", queue_url)
  }

  if settings.has("MACHINES_TOKEN") {
    servers.machines.auth = web.bearer_from_env("MACHINES_TOKEN", machines_url)
  }

  servers
}

// Every call only reads, so it's safe to try again. A busy scheduler can be slow to answer.
fn client_for(url: Url) -> web.Client {
  retry = web.Retry { max_attempts: 3, statuses: [429, 500, 502, 503, 504] }
  web.Client { site: web.site(url), timeout: 30s, retry }
}

data JobPage<T> { jobs: List<T> }
data MachineList { machines: List<ListedMachine> }
data MaintenanceList { maintenance: List<Maintenance> }

JobPage<T: Json> is Json
MachineList is Json
MaintenanceList is Json

// Fails unless all of the cluster was read, since any part that's missing would make it look free.
pub fn Servers.read_cluster(self) -> Snapshot {
  claim if succeeds { web.Client.get_json never failed }

  // The waiting list has to come first. A job that starts meanwhile is then seen at least once,
  // where in the other order it could be in neither list.
  claim before Servers.read_jobs<RunningJob>(_, _, _) { Servers.read_jobs<WaitingJob> returned _ }
  claim before Servers.read_jobs<WaitingJob>(_, _, _) { not Servers.read_jobs<RunningJob> called }

  // The snapshot is made from the four lists, just as they were read.
  claim before queue.reconcile(all_waiting, all_running) {
    (any Servers.read_jobs<WaitingJob>(_, state, _) returned jobs {
      state == "waiting" and jobs == all_waiting
    })
      and any Servers.read_jobs<RunningJob>(_, state, _) returned jobs {
        state == "running" and jobs == all_running
      }
  }

  claim before Snapshot.new(joined, all_machines, all_maintenance, _) {
    (any queue.reconcile returned jobs { jobs == joined })
      and (any web.Client.get_json<MachineList> returned reply { reply.machines == all_machines })
      and any web.Client.get_json<MaintenanceList> returned reply {
        reply.maintenance == all_maintenance
      }
  }

  claim if succeeds {
    any Snapshot.new returned made { made == result }
  }

  waiting = @read_jobs<WaitingJob>("waiting", job => job.id) catch e {
    fail error.other("can't read the waiting jobs: {e}")
  }

  running = @read_jobs<RunningJob>("running", job => job.id) catch e {
    fail error.other("can't read the running jobs: {e}")
  }

  // The machines come after the jobs, so that a new machine is listed if a job was seen on it.
  maintenance = @machines.get_json<MaintenanceList>("/maintenance").maintenance catch e {
    fail error.other("can't read the maintenance periods: {e}")
  }

  listed = @machines.get_json<MachineList>("/machines").machines catch e {
    fail error.other("can't read the machines: {e}")
  }

  Snapshot(queue.reconcile(waiting, running), listed, maintenance, Clock.now())
}

// Pages go by id and not by position, so a job that leaves the list can't make the next one skip.
fn Servers.read_jobs<T: Json + Owned + Copy + Equal>(
  self,
  state: Str,
  id_of: fn(T) -> Int,
) -> List<T> {
  // The list has every job of every page, and ends only at a page that's empty.
  claim if succeeds {
    web.Client.get_json never failed
      and (last web.Client.get_json<JobPage<T>> returned final and final.jobs.is_empty())
      and every web.Client.get_json<JobPage<T>> returned page {
        every job in page.jobs { result.has(job) }
      }
  }

  var jobs = List<T>(), last_id: Int? = none
  loop {
    page = match last_id {
      some(id) => @queue.get_json<JobPage<T>>("/jobs?state={state}&after={id}")
      none => @queue.get_json<JobPage<T>>("/jobs?state={state}")
    }

    if page.jobs.is_empty() { return jobs }

    for job in take page.jobs {
      id = id_of(job)

      // A server that doesn't page by id would hide jobs, or send the same page forever.
      if last_id is some(previous) and id <= previous {
        fail error.other("the ids aren't rising: job {id} came after job {previous}")
      }

      last_id = id
      jobs.push(job)
    }
  }
}
