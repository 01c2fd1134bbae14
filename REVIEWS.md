# Reviews

## 2027-01-09, at d9277ec
One bug was found. Unless a case says otherwise, it has 30 students and one idle machine with 32
processors and 64G, and each other job takes all 32. Times are from the reading, and the servers
send them in whole seconds.

### What was tried
All of it was with the built program, against fake servers on a real clock.
- 3,000 random clusters with partitions, reservations, machines that are down, `--priority` and
  `--starts-in`, against a separate model. With exact times, 50 differed. With the rounding in
  NOTES.md, none did.
- Odd and extreme options, sizes, ids and dates. Replies that were empty, null, cut short, doubled,
  gzipped, 300 MB long, redirected, refused or stalled. A server that ignores `after`, a queue that
  grows, and a job in both lists. None gave a panic or a wrong forecast.
- 2,000 machines with 50,000 jobs (14 s), 5,000 machines with many wide jobs (21 s), an array of
  100,000 jobs, and 2,000 reservations (about 1 s each). https wasn't tried.

### Bug: a job that exactly fills a reservation has no place if maintenance follows it
The reservation class has the machine from 1h to 2h30m, and there's maintenance from 2h30m to 9h.
Run `--lesson 3h --reservation class 1:1G:90m 2:1G:45m`.

Both should be recommended, with a last finish of 2h30m. The ticket and NOTES.md say that a job that
exactly fills a reservation has a place, and NOTES.md says that a job may end just as maintenance
starts. Its one exception is a reservation that has begun, and this one hasn't. The program gives
that answer if the maintenance starts a second later. As it is, it printed this in ten runs of ten:

    1:1G:90m      -       -     -  doesn't fit in the reservation
    2:1G:45m  1h45m   1h45m     -  doesn't fit in the reservation

It can also recommend wrongly. Add a job that waits in class for 90m, and run `--lesson 90m
--reservation class 1:1G:10m`. That job fills the reservation, so the exercise doesn't fit, as the
program says without the maintenance. With it, the job is counted under `No place in a partition or
reservation`, the exercise is `1h10m, recommended`, and it exits with 0.

The ticket also says to keep today's rounding, so the owner may have to say which gives way here.

### For the owner to decide
Each of these follows a rule or a limit that's written down, and could still mislead. Unless it says
otherwise, the command is `--lesson 90m 1:1G:10m`.
1. **A job that exactly fills a gap before maintenance or a reservation loses it, and the class gets
   it, with no warning.** The machine is reserved from 1h to 9h, and so on daily for a week, and a
   job waits for 16h. With `--starts-in 10h`, it's `10m, recommended`. If that job is a second
   shorter, it runs tonight, and the answer is 23h10m. Likewise, a running job ends in 10m,
   maintenance is from 2h10m to 12h, and a job waits for 2h: `20m, recommended`, against 12h10m.
   NOTES.md says that those periods are rounded outward, but also that a job may end just as one
   starts. Round limits and round periods make such gaps likely.
2. **A lesson can rarely be made to start just as its reservation does,** since `--starts-in` is in
   whole minutes from the reading. The reservation opens in 18h and 30s, and lasts 90m.
   `--reservation class 2:1G:45m` would exactly fill it, but `--starts-in 18h` gives `1h31m, ends
   after the lesson`, and `18h01m` gives `doesn't fit in the reservation`.
3. **So the open question in NOTES.md turns on seconds.** Let that reservation last 3h, with a job
   of priority 1 waiting in it for 2h. With `--reservation class --priority 5`, `--starts-in 18h`
   gives `11m, recommended`, and `18h01m` gives 2h10m.
4. **With `--priority`, a job that starts late in the reading can be passed.** One job reaches its
   limit, and one of 10h and priority 1 starts just after the running list is read. `--priority 5`
   gives `11m, recommended`, with no warning, and the truth is 10h10m.
5. **A job that's long past its limit is taken to end in a minute.** One that's 71 hours over gives
   `11m, recommended`, with no warning.
6. **With no Date header, nothing says that the clock wasn't checked.** A job that has just started
   its 2h, as a clock that's two hours fast would see it, gives `11m, recommended`.
7. **Any 404 for the reservations means that there are none,** even one from a proxy that lacks the
   route. A machine that's reserved for 9 more hours then gives `10m, recommended`, with no warning.
8. **A broken machine comes back if the whole cluster is in maintenance.** One machine is busy for
   9h, another is down, and maintenance for all ends in 10m. That gives `20m, recommended`, though
   it does say `Back after maintenance: 1 machine.`

## 2027-01-09, a second review, at 36c7b85
No new bug was found. The one above is still there. The cases have the same defaults as above.

### What was tried
All of it was with the built program, against fake servers, where the first review hadn't looked.
- https with a trusted certificate, an untrusted one and one for another host. Addresses with a path
  or a query, and malformed tokens. A full disk for the output.
- Chunked replies, dropped connections, a server that fails every second call, `Retry-After`, and
  replies just under and over 1 GB once unzipped. Odd text in ignored fields and in names, and other
  ways to write times and sizes.
- 400 queues in which jobs start and arrive between calls, with pages of 2 to 8 jobs. Every reading
  ended, and no job that was there at first was missed or counted twice.
- 500 random clusters against the program from before `--starts-in` (76ac40d), without the option
  and with `0m`. The output was the same, and so was the time for 25,000 jobs.
- A reservation that's exactly filled after a running job, after maintenance, and between two other
  reservations. Each had a place.
- 5,000 students, 200 exercises, 20,000 machines, 10,000 maintenance periods, and 50,000 jobs on 100
  machines. Each took 6 s or less. For wide jobs, see 15.

### For the owner to decide
These go on from the list above. None is counted as a bug.

9. **A job that ends early can make the class much later, and README.md doesn't say so.** It says
   that jobs use their whole limits, which sounds like the worst case. A job has 16 processors for 2
   more hours, and one waits for 10h. That gives `20m, recommended`. If the first ends before the
   students submit, the second starts, and the answer is 10h10m. Real jobs often end early, and
   `--starts-in` gives them longer to.
10. **Any maintenance in the coming year holds back a waiting job with no limit.** Such a job waits
    for the idle machine, and there's an hour of maintenance in 300 days. That gives `10m,
    recommended`, with no warning, against 8760h10m without the maintenance. It's right only if the
    real scheduler holds the job back too.
11. **A machine whose maintenance runs over is taken never to come back.** A second machine is down,
    and a job waits for both, for 5h. Run `--lesson 90m --starts-in 2h 1:1G:45m`. If the maintenance
    ends in five seconds, it's 3h46m. If it ended five seconds ago, it's `45m, recommended`, though
    it does say that a job was left out.
12. **A reply that reports its own failure is believed.** The machine is busy for 2h, and the queue
    server answers 200 with `{"jobs": [], "errors": ["timeout"]}`. Other fields are ignored, so that
    gives `10m, recommended`.
13. **One stranger's odd entry still stops the whole forecast,** with exit 3. It may be a job with 0
    processors, a running job with `"machines": []`, or maintenance with `"end": null`. The message
    names a place in the reply, such as `jobs[0].processors`, and not the job's id or its page.
14. **The check of the clock can be skipped, or blame the wrong thing.** A Date that ends in `-0000`
    or `UTC`, and not `GMT`, counts as unreadable, so case 6 happens with it too. A reply that a
    cache has held for five minutes, and that says so in `Age`, is refused with "this computer's
    clock differs", though the clock is right.
15. **Wide jobs can cost over a hundred times as much, where README.md says ten.** The demo's 1,000
    machines and 10,000 waiting jobs took 0.8 s. With each job on 100 to 499 machines, and 8 to 64
    processors of each, they took 92 s. That's years of work for the cluster, so it's an unlikely
    queue. With a tenth of the jobs on 100 to 900 machines, they took about 10 s.
