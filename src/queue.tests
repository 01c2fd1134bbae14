import ./builders { running_job, waiting_job }

test "a job that's seen both waiting and running counts as running" {
  queue = reconcile([waiting_job(1), waiting_job(2)], [running_job(2), running_job(3)])
  expect queue.waiting == [waiting_job(1)]
  expect queue.running == [running_job(2), running_job(3)]
}

test "a job that one list repeats is counted once" {
  queue = reconcile([waiting_job(1), waiting_job(1)], [running_job(2), running_job(2)])
  expect queue.waiting == [waiting_job(1)] and queue.running == [running_job(2)]
}

test "waiting jobs go by priority, then by age, then by id" {
  waiting = [
    waiting_job(1, priority: Int.min_value()),
    waiting_job(3, priority: 5),
    waiting_job(2, priority: 5),
    waiting_job(4, priority: 5, waited: 1s),
    waiting_job(5, priority: Int.max_value()),
  ]
  expect reconcile(waiting, []).waiting_in_order().map(job => job.id) == [5, 4, 2, 3, 1]
}
