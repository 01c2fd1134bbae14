# Will Class Jobs Start
`classjobs` estimates whether a workshop's jobs would finish during the lesson, if the students
submitted them to a busy cluster as it starts, now or later. It reads the queue from one server and
the machines from another, and plays the queue forward by priority, letting a small job slip into
any gap that delays nobody ahead. It only reads, and submits nothing.

It's for an instructor who has to choose how large an exercise to set. For each size, it prints when
the first, middle and last student would finish, and recommends the size if they all finish in time.

## Try it
Build it, and run it against a made-up cluster:

    stet build -o tmp/classjobs
    python3 demo/cluster.py tmp/classjobs --lesson 90m 1:1G:5m 4:8G:10m 16:32G:30m 128:8G:5m

It prints:

    40 machines up, 300 jobs waiting, 300 ahead of the class.
    Time from now until each finish, for 30 students and a lesson of 1h30m:

    EXERCISE    FIRST  MIDDLE   LAST  VERDICT
    1:1G:5m        6m     37m    42m  recommended
    4:8G:10m      11m     54m  1h02m  recommended
    16:32G:30m  1h47m   3h06m  3h31m  ends after the lesson
    128:8G:5m       -       -      -  too large for any machine that's up

Each exercise is `PROCESSORS:MEMORY:TIME`, for one student's job on one machine. Here, if each of 30
students asks for 4 processors and 8G for 10 minutes, the last of them is done after 62 minutes.
That's an estimate and not the worst case, so read "Limits" before you rely on it.

## Run it on your cluster
Put the addresses of your own two servers in place of these. "What the servers send" describes the
replies that it needs from them.

    export QUEUE_URL=https://queue.example/api/v1
    export MACHINES_URL=https://machines.example
    tmp/classjobs --lesson 90m --students 24 1:1G:5m 4:8G:10m

If a server needs a bearer token, set `QUEUE_TOKEN` or `MACHINES_TOKEN` too.

| Option or variable | Meaning |
|-|-|
| `--lesson TIME` | How long the lesson is, or how much of it is left, in whole minutes, such as `90m` or `2h` |
| `--starts-in TIME` | How long after the reading the lesson starts, in whole minutes, such as `18h` or `45m`. Without it, or with `0m`, it starts now |
| `--students N` | How many students submit a job each (30 by default) |
| `--priority N` | The priority of their jobs. Without it, they go behind every waiting job |
| `--partition NAME` | The partition that their jobs go to |
| `--reservation NAME` | The reservation that their jobs run in |
| `QUEUE_URL`, `MACHINES_URL` | The two servers |
| `QUEUE_TOKEN`, `MACHINES_TOKEN` | Optional bearer tokens, which need https unless the server is local |

It exits with 0 if some exercise is recommended, 1 if none is, 2 for a wrong option or setting, and
3 if the cluster couldn't be read, this computer's clock differs from a server's, a reply was stale,
or the forecast couldn't be printed.

### Partitions and reservations
If the machines aren't all in the same partitions, `--partition` or `--reservation` is needed.
Without one, or for a name that the cluster doesn't have, it gives no forecast but the names to
choose from. With either, it says how many machines the class may use:

    python3 demo/cluster.py --divided tmp/classjobs --lesson 90m --reservation class 4:8G:10m 32:8G:30m

It prints:

    40 machines up, 300 jobs waiting, 295 ahead of the class.
    No place in a partition or reservation: 5 waiting jobs.
    The class may use 4 machines.
    Time from now until each finish, for 30 students and a lesson of 1h30m:

    EXERCISE   FIRST  MIDDLE  LAST  VERDICT
    4:8G:10m     10m     10m   10m  recommended
    32:8G:30m    30m   1h00m     -  doesn't fit in the reservation

Students whose jobs get no place count as finishing last, and a finish that falls on one is `-`.

### A lesson that starts later
With `--starts-in`, the students all submit as the lesson starts, and their finishes and `--lesson`
count from then:

    python3 demo/cluster.py tmp/classjobs --lesson 90m --starts-in 18h 1:1G:5m 16:32G:30m

It prints:

    40 machines up, 300 jobs waiting, 300 ahead of the class.
    Jobs submitted between now and the lesson aren't known.
    Time from the lesson's start until each finish, for 30 students and a lesson of 1h30m that starts in 18h00m:

    EXERCISE    FIRST  MIDDLE  LAST  VERDICT
    1:1G:5m        5m      5m    5m  recommended
    16:32G:30m    30m     30m   30m  recommended

The lines about the cluster still describe it as it's read now, so a job that's ahead of the class
is counted even if it will have ended by the lesson. `--partition` and `--reservation` are checked
against what's read now too. With `--reservation`, the line about unknown jobs is left out.

## How it forecasts
Every job is taken to run for its whole time limit, and nobody else is taken to submit one.

The whole waiting list is played forward without the class first. A job that would start at once,
or by the time the lesson does, keeps those machines and counts as ahead of the class, whatever its
priority, since it would be running before a student could submit. Other jobs of a lower priority
than the class hold nothing.

A machine that's down while maintenance for it is under way comes back when that's over, and then
serves like any other. The first line doesn't count it as up, and is followed by `Back after
maintenance: 1 machine.` Any other machine that's down stays down.

A job that names a partition runs only on the machines that list it, and one that doesn't may use
any. A job that names a reservation runs only on its machines and wholly within its period, even
where another overlaps it, and still keeps to its partition and out of maintenance. Any other job
keeps out of every reservation. A waiting job that these rules give no place holds nothing. If it's
ahead of the class, it's counted in `No place in a partition or reservation: 1 waiting job.`, or in
`Left out` if it's too large for the whole cluster.

## Limits
### What it can't know
- A job that ends early can make the class much later, by letting a long one start. Say that half of
  a machine's 32 processors are busy for 2h, and a 10h job waits for all of them. `--lesson 90m
  1:1G:10m` fits in the free half, and gets `20m, recommended`. But if the running job ends before
  the students submit, the 10h job starts, and they finish at 10h10m. Nothing that the servers send
  says when a job will really end.
- Jobs that are submitted between now and the lesson aren't known, and aren't guessed at. They can
  make the answer too hopeful, and more so the later the lesson is.
- A partition's own limits, such as its longest job, aren't known. Nor is who's allowed to use a
  partition or a reservation. So an exercise may be recommended that the cluster would refuse.
- A job that starts late in the reading is seen only as waiting, so it holds the machines that the
  forecast would give it at once, which may not be the ones that it got. If it had no room in what
  was read, as when the job before it has only just ended, `--priority` may put the class ahead of
  it. One that was also submitted during the reading may not be seen at all.
- A job that could start at once may really be waiting for something else, such as a quota. The
  forecast is then too gloomy.
- If the replies have no Date header that can be read, this computer's clock is trusted. A clock
  that's fast then makes jobs seem closer to their end, and an exercise may be wrongly recommended.

Each of these can make the answer too hopeful as well:
- A job that's long past its limit is taken to end in a minute.
- Any 404 for the reservations means that there are none, even if it came from a proxy.
- A broken machine is taken to come back if it's in maintenance. One whose maintenance runs over is
  taken never to come back, which can leave out a wide job that would delay the class.
- Any maintenance in the coming year holds back a waiting job with no limit, so the class may be
  given machines that the real scheduler would give that job.

### How long it takes
With 1,000 machines and 10,000 waiting jobs, a forecast took 0.9 seconds when the jobs were narrow.
It took 7 seconds when a tenth of them needed 100 to 499 machines each, and 115 seconds when they
all did. The time also grows with the square of the number of waiting jobs, with or without
`--priority`: the demo's cluster with 2,000 machines and 50,000 jobs takes about 15 seconds.

## What the servers send
Times are RFC 3339, and other fields are ignored. A reply may be gzipped, and may hold up to 1 GB.

In any successful reply, `errors` has to be missing, null or `[]`. Otherwise there's no forecast,
and the message says which list it was, and that the server reported an error.

If a successful reply's Date header is more than two minutes from this computer's clock, either way,
there's no forecast. The message says which server it was, and about how many minutes. A Date that
ends in `UTC`, `+0000` or `-0000` is read as `GMT`, and one in any other zone can't be read. If
adding the reply's `Age` header to its Date would pass the check, it's still refused, but the
message says that it came from a cache, and about how many minutes old it is.

The queue server lists jobs in rising order of id, as many at a time as it likes. The next page is
asked for with `&after=ID`, which means every job with a higher id, whether or not a job has that
one. A list ends at an empty page. Since a busy queue may never send one, every fifth page is
followed by a request for an id further ahead, and if no job comes after that id, the list ends
there. A job's processors and memory are for each of its machines, and a higher priority goes first.

A `time_limit_seconds` of null or 0 means no limit. Such a job holds its machines for 365 days from
now if it's running, and needs them for 365 days if it's waiting. A missing or negative limit is
refused.

    GET /jobs?state=waiting
    {"jobs": [{"id": 8, "priority": 100, "submitted": "2027-03-01T08:00:00Z", "machine_count": 1,
               "processors": 16, "memory_mb": 32768, "time_limit_seconds": 3600,
               "partition": "batch", "reservation": "class"}]}

    GET /jobs?state=running
    {"jobs": [{"id": 5, "started": "2027-03-01T08:30:00Z", "machines": ["n1"],
               "processors": 64, "memory_mb": 65536, "time_limit_seconds": 7200}]}

The machine server sends each list whole. `down` may be left out, and maintenance that names no
machines is for all of them. A period whose start and end are both past is ignored, and any other
has to end after it starts. Reservations are read in the same way, and no two that aren't past may
have one name. A 404 for them means that there are none.

For `partitions`, `partition` and `reservation`, missing, null and empty all mean none. Names match
exactly.

    GET /machines
    {"machines": [{"name": "n1", "processors": 64, "memory_mb": 262144, "down": false,
                   "partitions": ["batch", "short"]}]}

    GET /maintenance
    {"maintenance": [{"start": "2027-03-01T18:00:00Z", "end": "2027-03-02T06:00:00Z", "machines": ["n1"]}]}

    GET /reservations
    {"reservations": [{"name": "class", "start": "2027-03-01T09:00:00Z", "end": "2027-03-01T12:00:00Z",
                       "machines": ["n1"]}]}

## What's proved, and what's tested
These are proved for every input, from the lists that were read to the rows of the table.

The proofs count in whole seconds, and a server's time that has a fraction is rounded as NOTES.md
says. That can make a gap or a reservation a second too short for a job that would exactly fill it.
Such a job then waits for a later gap, or gets no place. If it's ahead of the class, the class may
take its room and be wrongly recommended.

- **Reading.** No forecast is printed unless all five lists were read without a failure, apart from
  a 404 for the reservations, and no successful reply reported an error. The waiting list is read
  before the running one. A list of jobs keeps every job on the pages that were read, and ends only
  where the server said that no job came after. That no page is skipped is only tested.
- **The clock.** No forecast is printed unless every successful reply passed the check of the clock.
  A reply fails it exactly when its Date is more than two minutes off. Reading the Date and this
  computer's clock is only tested, and so is whether the clock or a cache is blamed.
- **Each job once.** A job in either list is counted exactly once, and as running if it was seen
  running. The waiting jobs go by priority, then by submission time, and then by id.
- **The machines.** The forecast uses just the machines that are up, or down during their
  maintenance. Each has just its own running jobs, maintenance, partitions and reservations. A
  running job stays until its limit, for one more minute if that has passed, or for 365 days if it
  has none.
- **Exact fits.** The forecast starts on a whole second, so a server's time that's a whole second
  isn't rounded. A job may then end just as maintenance or a reservation starts, or as its own ends.
- **Lists that don't agree.** The lists are refused exactly when they repeat a machine or name one
  that isn't listed, a period doesn't end after it starts, or two reservations have one name.
  Periods that are past are ignored.
- **No harm.** Wherever the forecast places a job, the machine has the processors and memory for it
  and for all that's running or placed there, and has no maintenance while the job runs. The machine
  is in the job's partition. A job with a reservation keeps to its machines and its period, though
  if those times have fractions it may end less than a second late, where no other reservation has
  that time. Any other job keeps out of every reservation.
- **The queue.** Every waiting job gets its turn, once and in order. It's placed at the earliest time
  when enough of the machines that it may use have room, on the first of them in the list, and moves
  no other job. It gets no place exactly when there's no such time.
- **Who goes first.** A waiting job keeps that time and those machines if it would start by the time
  the lesson does, or if the class doesn't outrank it. No other waiting job holds anything. Each job
  that's ahead of the class is counted once: as placed, as too large for the machines that are up or
  coming back, or as having no place.
- **The class.** A job for each student is then placed in the same way, and none starts before the
  lesson does. The first, middle and last finishes are those of these jobs, counted from the
  lesson's start, and the exercise is recommended exactly when all of them have a place and end
  within the lesson. It's called too large exactly when none of the machines that it may use could
  hold it. Otherwise, it doesn't fit the reservation exactly when some student's job has no place.
- **The choice.** No forecast is printed for a partition that no listed machine has, for a
  reservation that's unlisted or past, or with neither option if the machines' partitions differ.
- **The command.** Each exercise's row holds that forecast, for the cluster that was read and the
  options that were given. Once those are accepted, it exits with 0 exactly when the output was
  written and some row is recommended.

src/rules.stet states the scheduling rules that these claims use.

The following are only tested:
- It gives a forecast when nothing is wrong, and doesn't hang or panic.
- The right requests are sent, with their retries and tokens, and each field of a reply, including
  `down`, means what's said above.
- A job that starts during the reading isn't missed, which also depends on the server's paging.
- The reading ends while jobs keep coming, if a page can hold twice as many as come in a call.
- Times, and `--starts-in`, count from the first whole second at or after the reading's end.
- The output without `--starts-in` is the same as with `0m`.
- The printed text is right: the table, the lines above it, and the names to choose from. That
  includes the count of machines that the class may use.
- The command line is read correctly, and the exit codes other than 0 are right.

Three tests cover the whole command, from the servers' JSON to the printed table, by comparing it
with a slow model on generated clusters of three machines, with and without partitions,
reservations, `--starts-in` and fractions of a second (src/model.tests).

The ranges of the numbers that come in are checked at run time, and so are the rising ids of the
pages and arithmetic overflow.
