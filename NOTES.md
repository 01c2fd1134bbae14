# Notes

## Open questions
None.

## Rules that must always hold
1. A job that's seen both waiting and running is counted once, and a job that starts during the
   reading isn't missed. If it's seen only as waiting and would start at once, rule 7 keeps its
   machines for it. README.md says what can't be known.
2. The forecast never gives a machine more processors or memory than it has.
3. The forecast never runs a job into maintenance, or places one on a machine that's down, unless
   that has come back from maintenance.
4. A job starts as soon as it can without delaying any job ahead of it.
5. An exercise is recommended only if every student's job has a place, and ends within the lesson.
6. Nothing is recommended from a partial reading of the cluster, or a reply that reports an error.
7. A waiting job that would start at once, or by the time the lesson does, never loses its machines
   to the class, and is counted once.
8. Nothing is recommended from a reply whose Date is more than two minutes off, whatever its Age.
9. No job is ever placed outside its partition or its reservation, nor, if it has no reservation,
   where it would run into one.
10. A cluster with no partitions or reservations gets the answers that the other rules alone would
    give, about as fast.
11. No student's job starts before the lesson does.
12. Without `--starts-in`, or with `0m`, the answers are those for a lesson that starts as the
    reading ends, about as fast.
13. Where the servers' times are whole seconds, rounding never costs a job a gap or a reservation
    that it fits.
14. No job is placed into maintenance or another's reservation, even by a fraction of a second. It
    may use all of its own reservation, though, even where another overlaps that.

## Other rules
- The reading is taken to end on a whole second of this computer's clock, which is less than a
  second after it really does. What has begun, is past or has reached its limit is judged then.
- The lesson starts `--starts-in` after the reading ends, by this computer's clock. The students all
  submit then, and their finishes and `--lesson` count from then. A finish exactly at its end fits.
- A refusal suggests only what the instructor could type and have accepted.
- `--starts-in` may be in any unit that comes to whole minutes, such as `120s` or `1d`.
- A reservation that will be over by the lesson can still be chosen, and no exercise fits in it.
- Each exercise is forecast by itself, as the only one that the class runs.
- The middle student is the one who brings the class to half done: the 15th of 30.
- Jobs of equal priority go by submission time and then by id, and the class goes behind them all.
  Priorities don't change as jobs wait, and quotas and dependencies aren't modeled.
- `--priority` doesn't put the class ahead of a job that would start before the lesson, or just as
  it does. That includes one that's waiting for the class's reservation, if it opens with the
  lesson.
- Of the machines that a job may use and that can start it soonest, it gets those that the server
  lists first.
- A job may end just as maintenance or a reservation starts, or just as its own reservation ends.
- A server's time that has a fraction of a second is rounded, which can cost a job an exact fit. A
  running job's end is rounded up, and maintenance and reservations outward.
- For its own jobs, such a reservation opens at the next whole second and keeps its length, so it
  may close a fraction of a second late. Its end is rounded down instead if it has begun, and on any
  machine where that fraction would be in another reservation.
- The servers' times are read to the microsecond, and any finer digits are dropped.
- Running jobs are taken as they're reported, even if they overfill a machine or run into
  maintenance or a reservation. The forecast adds nothing where there's no room.
- A job that's running past its time limit holds its machines for one more minute.
- A running job that names a machine twice holds its processors and memory there twice.
- A machine that comes back still carries any job that's reported as running on it.
- A machine in maintenance counts as up unless the server says that it's down.
- A waiting job is left out if the machines that are up or coming back could never hold it, and the
  output says how many of those were ahead of the class.
- There's no forecast if a machine is listed twice, or if a running job, unfinished maintenance or
  an unfinished reservation names a machine that isn't listed.
- A past reservation's name may be used again.
- Machines have the same partitions if they list the same names, in any order and however often.
  Those that are down count too, there and for the names that `--partition` takes.
- An empty name given to `--partition` or `--reservation` doesn't mean none. It's looked up like any
  other.
- With `--partition` alone, `The class may use` counts a machine even while it's reserved.
- A job that's submitted, or sent back to the queue, after its place in the waiting list was read is
  seen only if it's found running.
- A Date header is compared with the clock in whole seconds, once all of its reply has arrived.
  That of a reply that failed is ignored, even a 404 that means there are no reservations.
- How old a cached reply is said to be is its Age, to the nearest minute and at least one.
- A reply that reports an error isn't tried again, and the server's own words aren't shown. If its
  Date is wrong too, the message is about that.
- There's no overall time limit, and a slow run doesn't come off the lesson. The reading never ends
  if jobs keep coming faster than the server pages them.
- A call has 30 seconds, and three tries if the server is unreachable, busy or failing. It gives up
  at once if the server asks it to wait for minutes.
- An exercise's memory and time need units, and 1G is 1,024M. They're rounded up to a megabyte and a
  second, and printed finishes are rounded up to a minute.
