import ./builders { running_job, waiting_job }

test "a list is read as far as an id that had no job after it" {
  pages = [1, 2, 3, 4, 5].map(id => page([waiting_job(id)]))
  rest = [page([waiting_job(6)]), page([waiting_job(7)])]
  var http = replying(Reading { waiting: pages + [no_jobs] + rest }.replies())
  expect read_from(edit http).waiting.size == 7
  expect http.sent[4..9].map(request => "{request.url}") == [
    "https://queue.example/jobs?state=waiting&after=4",
    "https://queue.example/jobs?state=waiting&after=7",
    "https://queue.example/jobs?state=waiting&after=5",
    "https://queue.example/jobs?state=waiting&after=6",
    "https://queue.example/jobs?state=running",
  ]
}

test "nothing is asked for beyond the largest id" {
  pages = [1, 2, 3, 4, Int.max_value()].map(id => page([waiting_job(id)]))
  expect Reading { waiting: pages + [no_jobs] }.snapshot().waiting.size == 5
}

test "a server that doesn't page by id is refused" {
  expect Reading { waiting: [page([waiting_job(1)]), page([waiting_job(1)])] }.failure()
    == "can't read the waiting jobs: the ids aren't rising: job 1 came after job 1"
  expect Reading { running: [page([running_job(2), running_job(1)])] }.failure()
    == "can't read the running jobs: the ids aren't rising: job 1 came after job 2"
}

test "a page that fails partway through a list isn't taken for its end" {
  (reading, list) = each(
    (Reading { waiting: [page([waiting_job(1)]), no_jobs] }, "waiting jobs"),
    (Reading { running: [page([running_job(1)]), no_jobs] }, "running jobs"),
  )
  var replies = reading.replies()
  edit failed = replies.last_where(reply => reply.list == list) else panic("every list has a reply")
  failed.status = each(403, 404)
  expect failure_of(replies).starts_with("can't read the {list}")
}
