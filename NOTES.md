# Notes

## Open questions
- **What do the two servers speak?** SPEC.md names no protocol, so README.md defines a small JSON
  one. A real scheduler needs an adapter in front of it.
- **How long does a job run?** Each is taken to use its whole time limit, since that's all that a
  scheduler knows. Real jobs often end early, and new ones arrive, so the forecast is an estimate
  and not a bound.
- **Where does the class stand in the queue?** Behind every waiting job, unless the instructor
  gives its priority.
- **What if the running jobs already break a rule?** A list that's read in pages can show a job that
  has just ended beside the one that took its place, and maintenance can be announced over a running
  job. Such jobs are taken as they're reported, and the forecast adds nothing where there's no room.

## Rules that must always hold
1. A job that's seen both waiting and running is counted once, and a job that starts during the
   reading isn't missed.
2. The forecast never gives a machine more processors or memory than it has.
3. The forecast never runs a job into maintenance.
4. A job starts as soon as it can without delaying any job ahead of it.
5. An exercise is recommended only if the last student's forecast finish fits the lesson.
6. Nothing is recommended from a partial reading of the cluster.
