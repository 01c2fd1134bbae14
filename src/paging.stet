// Reads one of the queue's lists of jobs, a page at a time.
part of servers

// How often a reading looks for the end of its list. Each look costs a call.
const pages_per_look = 5

// Pages go by id and not by position, so a job that leaves the list can't make the next one skip.
//
// While new jobs keep coming, no next page is ever empty. So this also looks ahead now and then. If
// there's no job after some id, then every job that's in the list by now is read on the way there.
fn Servers.read_jobs<T: Json + Owned + Copy + Equal>(
  self,
  state: Str,
  id_of: fn(T) -> Int,
) -> List<T> {
  // The list has every job of every page.
  claim if succeeds {
    fetch never failed
      and every Servers.read_page<T> returned page {
        every job in page { result.has(job) }
      }
  }

  // It ends only at an empty page, or once it has reached an id that had no job after it.
  claim if succeeds {
    (last Servers.read_page<T> returned final and final.is_empty())
      or any Servers.has_jobs_after<T>(_, _, id) returned false {
        result.any(job => id_of(job) >= id)
      }
  }

  var jobs = List<T>(), end_id: Int? = none, pages = 0
  loop {
    invariant if end_id is some(end) { Servers.has_jobs_after<T>(_, _, end) returned false }

    after = jobs.last().map(job => id_of(job))
    page = @read_page<T>(state, after, id_of)
    reached = id_of(page.last() else return jobs)
    jobs.append(page)
    if end_id is some(end) and reached >= end { return jobs }

    pages += 1
    if pages % pages_per_look == 0 and two_pages_ahead(after, reached) is some(ahead) {
      if not @has_jobs_after<T>(state, ahead) { end_id = ahead }
    }
  }
}

// Guesses an id that's beyond the jobs that come during one more call, from how far a page went.
fn two_pages_ahead(page_start: Int?, page_end: Int) -> Int? {
  end = i128(page_end)
  Int.of(end + 2 * (end - try page_start))
}

// Fails unless the ids rise, since a server that doesn't page by id would hide jobs, or send the
// same page forever.
fn Servers.read_page<T: Json + Owned + Copy + Equal>(
  self,
  state: Str,
  after: Int?,
  id_of: fn(T) -> Int,
) -> List<T> {
  claim if succeeds {
    fetch never failed and any fetch<JobPage<T>> returned reply { reply.jobs == result }
  }

  page = @fetch_jobs<T>(state, after)
  var previous_id = after
  for job in page {
    id = id_of(job)
    if previous_id is some(previous) and id <= previous {
      fail error.other("the ids aren't rising: job {id} came after job {previous}")
    }

    previous_id = id
  }

  page
}

fn Servers.has_jobs_after<T: Json + Owned + Copy + Equal>(self, state: Str, id: Int) -> Bool {
  claim if succeeds {
    fetch never failed and any fetch<JobPage<T>> returned reply { result == (reply.jobs.size > 0) }
  }

  not @fetch_jobs<T>(state, id).is_empty()
}

data JobPage<T> { jobs: List<T> }

JobPage<T: Json> is Json

fn Servers.fetch_jobs<T: Json + Owned + Copy + Equal>(self, state: Str, after: Int?) -> List<T> {
  path: Url = match after {
    some(id) => "/jobs?state={state}&after={id}"
    none => "/jobs?state={state}"
  }

  fetch<JobPage<T>>(@queue, path).jobs
}
