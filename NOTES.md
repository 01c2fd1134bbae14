# Notes

## Open questions
- Should the refusal of a time that a server sends as a number lose its advice for a programmer? It
  ends "(a number needs a time.UnixSeconds or time.UnixMilliseconds field)", against the rule on
  refusals below. One more line in src/advice.stet would cut that.

## Rules that must always hold
1. Each job is counted once, even if it's seen both waiting and running, and one that starts during
   the reading isn't missed. README.md says what can't be known.
2. The forecast never gives a machine more processors or memory than it has.
3. No job is placed outside its partition or its reservation, or on a machine that's down, unless
   that has come back from maintenance. None runs into maintenance or another's reservation, even by
   a fraction of a second, though it may use all of its own reservation where another overlaps that.
4. A job starts as soon as it can without delaying any job ahead of it. Where the servers' times are
   whole seconds, rounding never costs it a gap or a reservation that it fits.
5. No student's job starts before the lesson does, and a waiting job that would start by then never
   loses its machines to the class.
6. An exercise is recommended only if every student's job has a place, and ends within the lesson.
7. Nothing is recommended from a partial reading of the cluster, from a reply that reports an error,
   or from one whose Date is more than two minutes off, whatever its Age.

## Other rules

### The command line
- A refusal suggests only what the instructor could type and have accepted.
- `--starts-in` may be in any unit that comes to whole minutes, such as `120s` or `1d`.
- An exercise's memory and time need units, and 1G is 1,024M.
- An empty name given to `--partition` or `--reservation` doesn't mean none. It's looked up like any
  other.
- A reservation that will be over by the lesson can still be chosen, and no exercise fits in it.
- Machines have the same partitions if they list the same names, in any order and however often.
  Those that are down count too, there and for the names that `--partition` takes.

### The class
- Each exercise is forecast by itself, as the only one that the class runs.
- The middle student is the one who brings the class to half done: the 15th of 30.
- A finish exactly at the lesson's end fits.
- The class goes behind every job of its own priority. No `--priority` puts it ahead of a job that
  starts just as the lesson does, even one that was waiting for the class's reservation to open.
- With `--partition` alone, `The class may use` counts a machine even while it's reserved.

### The cluster
- Priorities don't change as jobs wait, and quotas and dependencies aren't modeled.
- Running jobs are taken as they're reported, even if they overfill a machine, run into maintenance
  or a reservation, or are on a machine that has yet to come back. One that names a machine twice
  holds its processors and memory there twice. The forecast adds nothing where there's no room.
- A machine in maintenance counts as up unless the server says that it's down.

### Rounding
- The reading is taken to end on a whole second of this computer's clock, which is less than a
  second after it really does. What has begun, is past or has reached its limit is judged then.
- The servers' times are read to the microsecond, and any finer digits are dropped. A running job's
  end is then rounded up to a second, and maintenance and reservations outward. For its own jobs, a
  reservation opens at the next whole second and keeps its length, so it may close a fraction of a
  second late. Its end is rounded down instead if it has begun, and on any machine where that
  fraction would be in another reservation.
- An exercise is rounded up to a megabyte and a second, and a printed finish up to a minute.

### The reading
- A call has 30 seconds, and three tries if the server is unreachable, busy or failing. It gives up
  at once if the server asks it to wait for minutes.
- There's no overall time limit, and a slow run doesn't come off the lesson. The reading never ends
  if jobs keep coming faster than the server pages them.
- A job that's submitted, or sent back to the queue, after its place in the waiting list was read is
  seen only if it's found running.
- A Date header is compared with the clock in whole seconds, once all of its reply has arrived.
  That of a reply that failed is ignored, even a 404 that means there are no reservations.
- How old a cached reply is said to be is its Age, to the nearest minute and at least one.
- A reply that reports an error isn't tried again, and the server's own words aren't shown. If its
  Date is wrong too, the message is about that.
