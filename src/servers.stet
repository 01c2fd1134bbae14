// Reads the cluster from its two servers. README.md describes what they send.
part calls, dates, paging

import error
import json { Json }
import settings
import time
import web
import ./advice { without_programmer_advice }
import ./queue { Queue, RunningJob, WaitingJob }
import ./rounding { first_whole_second }
import ./snapshot { ListedMachine, Snapshot }
import ./windows { Reservation, Window }

pub type Servers { queue: Server, machines: Server }

pub fn Servers.from_settings() -> Servers {
  queue_url = settings.url("QUEUE_URL") else fail error.other("QUEUE_URL isn't set")
  machines_url = settings.url("MACHINES_URL") else fail error.other("MACHINES_URL isn't set")

  var servers = Servers(queue_url, machines_url)
  if settings.has("QUEUE_TOKEN") {
    servers.queue.client.auth = web.bearer_from_env("QUEUE_TOKEN", queue_url) catch e {
      fail error.other(without_programmer_advice("{e}"))
    }
  }

  if settings.has("MACHINES_TOKEN") {
    servers.machines.client.auth = web.bearer_from_env("MACHINES_TOKEN", machines_url) catch e {
      fail error.other(without_programmer_advice("{e}"))
    }
  }

  servers
}

fn Servers.new(queue_url: Url, machines_url: Url) -> Servers {
  Servers {
    queue: Server { name: "queue", client: client_for(queue_url) },
    machines: Server { name: "machine", client: client_for(machines_url) },
  }
}

data MachineList { machines: List<ListedMachine> }
data MaintenanceList { maintenance: List<Window> }
data ReservationList { reservations: List<Reservation> }

MachineList is Json
MaintenanceList is Json
ReservationList is Json

// Fails unless all of the cluster was read, since any part that's missing would make it look free.
pub fn Servers.read_cluster(self) -> Snapshot {
  claim if succeeds {
    fetch never failed and Servers.read_reservations never failed
  }

  // The clock was checked against every successful reply, and passed.
  claim if succeeds {
    after web.Client.request(_, _, _) returned response {
      any check_clock(_, headers, _) returned _ { headers == response.headers }
    }
  }

  // No successful reply reported an error.
  claim if succeeds {
    after web.Client.request(_, _, _) returned response {
      any web.Response.parse_json<Outcome>(parsed) returned outcome {
        parsed.body == response.body and (outcome.errors?.json() else "null") is "null" | "[]"
      }
    }
  }

  // The waiting list has to come first. A job that starts meanwhile is then seen at least once,
  // where in the other order it could be in neither list.
  claim before Servers.read_jobs<RunningJob>(_, _, _) { Servers.read_jobs<WaitingJob> returned _ }
  claim before Servers.read_jobs<WaitingJob>(_, _, _) { not Servers.read_jobs<RunningJob> called }

  // The snapshot is made from the five lists, just as they were read.
  claim before queue.reconcile(all_waiting, all_running) {
    (any Servers.read_jobs<WaitingJob>(_, state, _) returned jobs {
      state == "waiting" and jobs == all_waiting
    })
      and any Servers.read_jobs<RunningJob>(_, state, _) returned jobs {
        state == "running" and jobs == all_running
      }
  }

  claim before Snapshot.new(joined, all_machines, all_maintenance, all_reservations, _) {
    (any queue.reconcile returned jobs { jobs == joined })
      and (any fetch<MachineList> returned reply { reply.machines == all_machines })
      and (any fetch<MaintenanceList> returned reply { reply.maintenance == all_maintenance })
      and any Servers.read_reservations returned list { list == all_reservations }
  }

  claim if succeeds {
    any Snapshot.new returned made { made == result }
  }

  waiting = @read_jobs<WaitingJob>("waiting", job => job.id) catch e {
    fail unreadable("waiting jobs", "{e}")
  }

  running = @read_jobs<RunningJob>("running", job => job.id) catch e {
    fail unreadable("running jobs", "{e}")
  }

  // The machines come after the jobs, so that a new machine is listed if a job was seen on it.
  maintenance = fetch<MaintenanceList>(@machines, "/maintenance").maintenance catch e {
    fail unreadable("maintenance periods", "{e}")
  }

  reservations = @read_reservations() catch e { fail unreadable("reservations", "{e}") }

  listed = fetch<MachineList>(@machines, "/machines").machines catch e {
    fail unreadable("machines", "{e}")
  }

  now = first_whole_second(Clock.now())
  Snapshot(queue.reconcile(waiting, running), listed, maintenance, reservations, now)
}

fn unreadable(list: LogLine, reason: LogLine) -> error.Error {
  error.other("can't read the {list}: {without_programmer_advice(reason)}")
}

// A server that has no such list answers 404.
fn Servers.read_reservations(self) -> List<Reservation> {
  claim if succeeds {
    (any web.Response.parse_json<ReservationList> returned reply { reply.reservations == result })
      or (result.is_empty() and web.Client.request failed error.Error { code: "404", .. })
  }

  response = ask(@machines, "/reservations") catch error.Error { code: "404", .. } { return [] }
  read_reply<ReservationList>(@machines, response).reservations
}
