# Reviews

## 2027-01-08, at 6835393
I read all of the code, and ran the built program on real processes, as root. Unless a case says
otherwise, capture makes 30 memfds of 3 MiB a second, named "frame", holds each for 25 ms, sends it on
and closes it. A watch is by capture's PID, with the default options, and begins half a second in.

These went well: leaks with some fifteen styles of name (UUIDs, base64, hexadecimal, control
characters, none), odd option values, a full or closed output, the command's environment, limits and
signals, the tool run under itself, a pool handed round a circle, and 60,000 live buffers. I found no
wrong total, and no "Stopping" figure that was wrong for the processes that were watched. I didn't try
another user's processes, or unreadable ones.

### Bugs, worst first
**1. A stage that falls steadily behind is a "steady turnover", with exit code 0.**
- Input: the writer queues each descriptor as it arrives. A second thread takes the oldest, works for
  36 ms, and closes it. So it frees about 27.5 frames a second, and gets 30.
- Right answer: a GROWING LEAK at the writer, or at the very least not exit code 0, which README.md
  gives as "Nothing is growing". The number of buffers rises all the time, without limit, and SPEC.md
  is about telling such a population from a fixed one. README.md's limit is for a stage that releases
  *as many* older buffers, and its advice to watch for longer doesn't help here.
- What it did: a watch gave "steady turnover" for 29 buffers, 2 of them at first. With the camera as
  a command of 60 s, it gave this, then "No buffer is overdue.", no warning, and exit code 0:

      "frame": steady turnover
        alive    149 buffers, 447.0 MiB (4 at first, 1,738 new, 1,593 released)

  It's the same if the writer maps each frame, and unmaps its oldest on 9 arrivals of 10: 96 MiB after
  10 s, and 546 MiB with `--for 60s`. On 2 arrivals of 3, it has 1.8 GiB after 60 s, and the report
  says "no steady growth (watch for longer)", with nothing overdue and exit code 3.

**2. A stable pool is reported as leaking if random endings follow the names with no separator.**
- Input: before the watch, the encoder maps 8 buffers of 3 MiB, made in /dev/shm by Python's
  `mkstemp(prefix="refpool")` and unlinked. Twice a second it's sent one of 256 KiB, made with
  `prefix="snapshot"`, and never unmaps it. The names are like `refpool0qrkjsnn`.
- Right answer: a fixed pool of 24.0 MiB, and a leak with 4.8 MiB overdue, as it gives for the
  prefixes `refpool-` and `snapshot-`. SPEC.md says that a stable pool is never reported as a growing
  leak, and these names set it apart (NOTES.md, rule 4). NOTES.md does let names "like no other" go
  together, but these eight are plainly like each other.
- What it did: one population, `"*": GROWING LEAK`, with 27 buffers, 28.8 MiB overdue. Every row shown
  was the pool's. Likewise, idle buffers named `reference`, `lut`, `osd` and `config` were counted in
  a leak of `frame` and eight random hexadecimal digits, and were overdue.

**3. The report takes minutes and gigabytes if a pool is lent to numbered workers.**
- Input: capture keeps a pool of 4, and lends them in turn, 30 a second, to a spawner. That forks a
  worker for each, and closes its own copy. The worker names itself `thumb-N`, with N counting up, and
  exits after 60 ms. The camera is run as the command, for 10 minutes.
- Right answer: "fixed pool", within seconds of the command's end. README.md gives about 3 s and
  440 MB for 600,000 buffers, and this is 4 buffers and 18,000 loans.
- What it did: the right verdict, but 224 s after the command ended, and with a peak of 6.1 GB. A run
  of 5 minutes took 45 s and 1.6 GB, and one of 2 minutes took 2 s and 240 MB. If every worker is named
  `thumb`, that last one takes no time and 20 MB.

**4. A Python stage can be named after one of its arguments.**
- Input: `python3 -B -mhold 30`, where hold.py keeps a memfd.
- Right answer: the stage is `hold`, as it is with `-m hold 30`. NOTES.md says that it's the script.
- What it did: "held by  30 (pid …)". With `python3 -Bc CODE`, the stage's name was the code.

### Gaps for the owner to decide
I saw each of these. The first five give exit code 0 while memory is being lost, or has been.
1. **A stage that tidies up before it exits gets no warning.** The encoder keeps all 180 frames mapped,
   unmaps them at shutdown, and exits 0.1 s later. Capture has a 4 KiB status buffer for 2 s more, so
   the command's span covers that. The report is "all released". README.md says that a stage which
   exits within the span gets a warning, and it did only when it exited straight after unmapping.
2. **A slow, steady leak can be a "steady turnover".** Capture forgets one frame every 3 s, or every
   4 s, and never sends it. Over a span of 10 s, that can give nothing overdue. A span of 30 s found
   the slower one. README.md's limits don't mention a slow pace.
3. **A buffer that grows is a "fixed pool".** One memfd was lengthened by 3 MiB 30 times a second, to
   939 MiB. Only the number of buffers is judged, and README.md doesn't say so.
4. **A watch by PID misses an encoder that has made itself a daemon,** as README.md says. It lost
   every frame, and the report was "all released", with no hint that they had left the watch.
5. **A leak that stopped before the watch is a "fixed pool",** as README.md says: 135 MiB here.
6. **A leak across numbered workers is never a GROWING LEAK.** Twice a second a new process makes a
   frame and hangs. Named `snapshot`, they're blamed. Named `snapshot-N`, each is a stage of its own:
   a watch of 40 s gave 81 populations, 41 of them a "fixed pool", nothing overdue, and exit code 3.
7. **The watchdog may restart a process for nothing.** Where a daemon outside the watch also held every
   frame, the report promised 63.0 MiB, as README.md warns. Where the encoder and the writer both kept
   every frame, only the writer was blamed, and stopping it "would free 0 buffers, 0 B". No line gives
   the figure for stopping both.
8. **A ring of 15 s that's still filling is a GROWING LEAK,** as README.md says, and its stage is blamed.
9. **Very short random endings split a leak.** `frame-` and two random hexadecimal digits gave the leak
   and 11 small populations, such as `frame-cb`. The blame and the exit code were right.
