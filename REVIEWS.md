# Reviews

## 2027-01-09, at d9277ec
One bug was found. Unless a case says otherwise, it has 30 students and one idle machine with 32
processors and 64G, and each other job takes all 32. Times are from the reading, and the servers
send them in whole seconds.

### What was tried
All of it was with the built program, against fake servers on a real clock.
- 3,000 random clusters with partitions, reservations, machines that are down, `--priority` and
  `--starts-in`, against a separate model. With exact times, 50 differed. With the rounding in
  NOTES.md, none did.
- Odd and extreme options, sizes, ids and dates. Replies that were empty, null, cut short, doubled,
  gzipped, 300 MB long, redirected, refused or stalled. A server that ignores `after`, a queue that
  grows, and a job in both lists. None gave a panic or a wrong forecast.
- 2,000 machines with 50,000 jobs (14 s), 5,000 machines with many wide jobs (21 s), an array of
  100,000 jobs, and 2,000 reservations (about 1 s each). https wasn't tried.

### Bug: a job that exactly fills a reservation has no place if maintenance follows it
The reservation class has the machine from 1h to 2h30m, and there's maintenance from 2h30m to 9h.
Run `--lesson 3h --reservation class 1:1G:90m 2:1G:45m`.

Both should be recommended, with a last finish of 2h30m. The ticket and NOTES.md say that a job that
exactly fills a reservation has a place, and NOTES.md says that a job may end just as maintenance
starts. Its one exception is a reservation that has begun, and this one hasn't. The program gives
that answer if the maintenance starts a second later. As it is, it printed this in ten runs of ten:

    1:1G:90m      -       -     -  doesn't fit in the reservation
    2:1G:45m  1h45m   1h45m     -  doesn't fit in the reservation

It can also recommend wrongly. Add a job that waits in class for 90m, and run `--lesson 90m
--reservation class 1:1G:10m`. That job fills the reservation, so the exercise doesn't fit, as the
program says without the maintenance. With it, the job is counted under `No place in a partition or
reservation`, the exercise is `1h10m, recommended`, and it exits with 0.

The ticket also says to keep today's rounding, so the owner may have to say which gives way here.

### For the owner to decide
Each of these follows a rule or a limit that's written down, and could still mislead. Unless it says
otherwise, the command is `--lesson 90m 1:1G:10m`.
1. **A job that exactly fills a gap before maintenance or a reservation loses it, and the class gets
   it, with no warning.** The machine is reserved from 1h to 9h, and so on daily for a week, and a
   job waits for 16h. With `--starts-in 10h`, it's `10m, recommended`. If that job is a second
   shorter, it runs tonight, and the answer is 23h10m. Likewise, a running job ends in 10m,
   maintenance is from 2h10m to 12h, and a job waits for 2h: `20m, recommended`, against 12h10m.
   NOTES.md says that those periods are rounded outward, but also that a job may end just as one
   starts. Round limits and round periods make such gaps likely.
2. **A lesson can rarely be made to start just as its reservation does,** since `--starts-in` is in
   whole minutes from the reading. The reservation opens in 18h and 30s, and lasts 90m.
   `--reservation class 2:1G:45m` would exactly fill it, but `--starts-in 18h` gives `1h31m, ends
   after the lesson`, and `18h01m` gives `doesn't fit in the reservation`.
3. **So the open question in NOTES.md turns on seconds.** Let that reservation last 3h, with a job
   of priority 1 waiting in it for 2h. With `--reservation class --priority 5`, `--starts-in 18h`
   gives `11m, recommended`, and `18h01m` gives 2h10m.
4. **With `--priority`, a job that starts late in the reading can be passed.** One job reaches its
   limit, and one of 10h and priority 1 starts just after the running list is read. `--priority 5`
   gives `11m, recommended`, with no warning, and the truth is 10h10m.
5. **A job that's long past its limit is taken to end in a minute.** One that's 71 hours over gives
   `11m, recommended`, with no warning.
6. **With no Date header, nothing says that the clock wasn't checked.** A job that has just started
   its 2h, as a clock that's two hours fast would see it, gives `11m, recommended`.
7. **Any 404 for the reservations means that there are none,** even one from a proxy that lacks the
   route. A machine that's reserved for 9 more hours then gives `10m, recommended`, with no warning.
8. **A broken machine comes back if the whole cluster is in maintenance.** One machine is busy for
   9h, another is down, and maintenance for all ends in 10m. That gives `20m, recommended`, though
   it does say `Back after maintenance: 1 machine.`
