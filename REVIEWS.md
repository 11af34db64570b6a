# Reviews
Bugs 1 and 2 of the first review, and 1 to 3 of the second, have since been fixed. The owner accepted
the other findings, and they're among README.md's limits.

## 2027-01-08, at 6835393
I read all of the code, and ran the built program on real processes, as root. Unless a case says
otherwise, capture makes 30 memfds of 3 MiB a second, named "frame", holds each for 25 ms, sends it on
and closes it. A watch is by capture's PID, with the default options, and begins half a second in.

These went well: leaks with some fifteen styles of name (UUIDs, base64, hexadecimal, control
characters, none), odd option values, a full or closed output, the command's environment, limits and
signals, the tool run under itself, a pool handed round a circle, and 60,000 live buffers. I found no
wrong total, and no "Stopping" figure that was wrong for the processes that were watched. I didn't try
another user's processes, or unreadable ones.

### Bugs, worst first
**1. A stage that falls steadily behind is a "steady turnover", with exit code 0.**
- Input: the writer queues each descriptor as it arrives. A second thread takes the oldest, works for
  36 ms, and closes it. So it frees about 27.5 frames a second, and gets 30.
- Right answer: a GROWING LEAK at the writer, or at the very least not exit code 0, which README.md
  gives as "Nothing is growing". The number of buffers rises all the time, without limit, and SPEC.md
  is about telling such a population from a fixed one. README.md's limit is for a stage that releases
  *as many* older buffers, and its advice to watch for longer doesn't help here.
- What it did: a watch gave "steady turnover" for 29 buffers, 2 of them at first. With the camera as
  a command of 60 s, it gave this, then "No buffer is overdue.", no warning, and exit code 0:

      "frame": steady turnover
        alive    149 buffers, 447.0 MiB (4 at first, 1,738 new, 1,593 released)

  It's the same if the writer maps each frame, and unmaps its oldest on 9 arrivals of 10: 96 MiB after
  10 s, and 546 MiB with `--for 60s`. On 2 arrivals of 3, it has 1.8 GiB after 60 s, and the report
  says "no steady growth (watch for longer)", with nothing overdue and exit code 3.

**2. A stable pool is reported as leaking if random endings follow the names with no separator.**
- Input: before the watch, the encoder maps 8 buffers of 3 MiB, made in /dev/shm by Python's
  `mkstemp(prefix="refpool")` and unlinked. Twice a second it's sent one of 256 KiB, made with
  `prefix="snapshot"`, and never unmaps it. The names are like `refpool0qrkjsnn`.
- Right answer: a fixed pool of 24.0 MiB, and a leak with 4.8 MiB overdue, as it gives for the
  prefixes `refpool-` and `snapshot-`. SPEC.md says that a stable pool is never reported as a growing
  leak, and these names set it apart (NOTES.md, rule 4). NOTES.md does let names "like no other" go
  together, but these eight are plainly like each other.
- What it did: one population, `"*": GROWING LEAK`, with 27 buffers, 28.8 MiB overdue. Every row shown
  was the pool's. Likewise, idle buffers named `reference`, `lut`, `osd` and `config` were counted in
  a leak of `frame` and eight random hexadecimal digits, and were overdue.

**3. The report takes minutes and gigabytes if a pool is lent to numbered workers.**
- Input: capture keeps a pool of 4, and lends them in turn, 30 a second, to a spawner. That forks a
  worker for each, and closes its own copy. The worker names itself `thumb-N`, with N counting up, and
  exits after 60 ms. The camera is run as the command, for 10 minutes.
- Right answer: "fixed pool", within seconds of the command's end. README.md gives about 3 s and
  440 MB for 600,000 buffers, and this is 4 buffers and 18,000 loans.
- What it did: the right verdict, but 224 s after the command ended, and with a peak of 6.1 GB. A run
  of 5 minutes took 45 s and 1.6 GB, and one of 2 minutes took 2 s and 240 MB. If every worker is named
  `thumb`, that last one takes no time and 20 MB.

**4. A Python stage can be named after one of its arguments.**
- Input: `python3 -B -mhold 30`, where hold.py keeps a memfd.
- Right answer: the stage is `hold`, as it is with `-m hold 30`. NOTES.md says that it's the script.
- What it did: "held by  30 (pid …)". With `python3 -Bc CODE`, the stage's name was the code.

### Gaps for the owner to decide
I saw each of these. The first five give exit code 0 while memory is being lost, or has been.
1. **A stage that tidies up before it exits gets no warning.** The encoder keeps all 180 frames mapped,
   unmaps them at shutdown, and exits 0.1 s later. Capture has a 4 KiB status buffer for 2 s more, so
   the command's span covers that. The report is "all released". README.md says that a stage which
   exits within the span gets a warning, and it did only when it exited straight after unmapping.
2. **A slow, steady leak can be a "steady turnover".** Capture forgets one frame every 3 s, or every
   4 s, and never sends it. Over a span of 10 s, that can give nothing overdue. A span of 30 s found
   the slower one. README.md's limits don't mention a slow pace.
3. **A buffer that grows is a "fixed pool".** One memfd was lengthened by 3 MiB 30 times a second, to
   939 MiB. Only the number of buffers is judged, and README.md doesn't say so.
4. **A watch by PID misses an encoder that has made itself a daemon,** as README.md says. It lost
   every frame, and the report was "all released", with no hint that they had left the watch.
5. **A leak that stopped before the watch is a "fixed pool",** as README.md says: 135 MiB here.
6. **A leak across numbered workers is never a GROWING LEAK.** Twice a second a new process makes a
   frame and hangs. Named `snapshot`, they're blamed. Named `snapshot-N`, each is a stage of its own:
   a watch of 40 s gave 81 populations, 41 of them a "fixed pool", nothing overdue, and exit code 3.
7. **The watchdog may restart a process for nothing.** Where a daemon outside the watch also held every
   frame, the report promised 63.0 MiB, as README.md warns. Where the encoder and the writer both kept
   every frame, only the writer was blamed, and stopping it "would free 0 buffers, 0 B". No line gives
   the figure for stopping both.
8. **A ring of 15 s that's still filling is a GROWING LEAK,** as README.md says, and its stage is blamed.
9. **Very short random endings split a leak.** `frame-` and two random hexadecimal digits gave the leak
   and 11 small populations, such as `frame-cb`. The blame and the exit code were right.

## 2027-01-08, at 76d0886
A second review of the same code, which looked where the first didn't. The first one's bugs are still
open, and aren't repeated. The camera and the watch are as above, unless a case says otherwise.

These went well: a full ring with steady or random arrivals (never a leak, in 41 watches), a pool that
replaces its lost loans, a run with no capabilities, rapid forks and threaded execs sampled with
`--every 1ms`, and commands with a closed input, no PATH, SIGCHLD ignored, 100,000 arguments or bytes
that aren't UTF-8. I found no wrong total, and no panic. I didn't try another user's processes.

### Bugs, worst first
**1. A change of frame rate makes a full ring a GROWING LEAK, and hides a real leak.**
- Input: the writer keeps the last 300 frames, and closes the oldest as each new one comes. The watch
  begins 12 s in, when the ring is full. Over its 10 s, capture slows evenly from 30 frames a second
  to 15, as a camera may in failing light.
- Right answer: "steady turnover" and exit code 0, as it gives at a constant rate. The count never
  rises. SPEC.md says that a stable pool is never reported as a growing leak, and README.md's limit is
  for a ring that's still filling.
- What it did: this, with exit code 1, in 4 runs of 4:

      "frame": GROWING LEAK
        alive    300 buffers, 900.0 MiB (301 at first, 225 new, 226 released)

  Slowing only to 24 gave a GROWING LEAK in 2 runs of 4, and in 1 of 4 with the camera as a command.
  The other runs gave exit code 3.
- The reverse: the writer has a full ring of 90, and never closes every 30th frame. At a constant 15 or
  30 frames a second, that's a GROWING LEAK. If the rate rises from 15 to 30 during the watch, it's a
  "steady turnover" with exit code 0, in 4 runs of 4.

**2. Lost frames aren't overdue if capture hands them on quickly.**
- Input: capture sends each frame and closes it at once. The encoder maps it, closes the descriptor,
  and unmaps it 25 ms later. But it never unmaps the 60 frames from 1 s to 3 s of the watch.
- Right answer: "60 buffers, 180.0 MiB" overdue at the encoder, and exit code 3, as it gives if capture
  holds each frame for 25 ms. They've lain for 7 s or more at a stage that's seen to take 21 ms, and
  finding that stage is SPEC.md's purpose. README.md says that a short hold may be missed, but not that
  this excuses the next stage, whose hold was seen.
- What it did: this, then "No buffer is overdue.", no warning, and exit code 0, in 4 runs of 4:

      "frame": steady turnover
        alive    61 buffers, 183.0 MiB (1 at first, 300 new, 240 released)
        route    encoder (21 ms), on 301 of 301 trips

  It's the same as a command, and with `--every 1ms --for 20s`, so the note's advice doesn't help. If
  capture first writes the frame's 3 MiB, just 3 of the 60 are overdue.

**3. A healthy pool's spares are overdue if its stages have one name.**
- Input: a Python script forks an encoder and a writer, and renames nothing. It then makes a pool of 8,
  lends each once before the watch, and goes on lending three of them. The encoder maps each buffer the
  first time, keeps that mapping for reuse, and passes the descriptor on. The writer closes it in 25 ms.
- Right answer: "fixed pool" and exit code 0, as it gives if the three processes have their own names.
  The encoder never lets go of any, so nothing is late, and NOTES.md says that blame goes by process.
- What it did: "not growing", with "5 buffers, 15.0 MiB" overdue at the encoder's pid, and exit code 3.
  The watchdog would restart a healthy process.

**4. The report takes minutes if each frame goes to many stages.**
- Input: capture sends each frame to ten stages with different names. Each works for a random 20 to
  100 ms, closes the frames that it has, and takes those that wait. The camera is run as the command,
  for 25 minutes.
- Right answer: "steady turnover", within seconds of the command's end. README.md gives about 3 s for
  600,000 buffers, and this is 45,000.
- What it did: the right verdict, 106 s after the command ended. A run of 9 minutes took 9 s, and one
  of 2 minutes took 0.5 s. At 9 minutes, eight stages took 5 s, and six took 0.1 s.

**5. Suspending the tool can turn a leak into a "fixed pool".**
- Input: capture hands frames on at once, and the encoder never unmaps. The tool gets SIGSTOP at a
  random time from 0.5 s to 3 s into the watch, and SIGCONT 11 s later.
- Right answer: anything but a fixed pool, since the count rose all the time. The other 19 runs of 20
  said "watch for longer", with exit code 3.
- What it did: one run gave "fixed pool" for "409 buffers, 1.2 GiB (16 at first, 393 new, 0 released)",
  and exit code 0. With capture's usual hold, 3 runs of 4 said "not growing", with exit code 3.

**6. A Python stage that's run as a folder has no name.**
- Input: `python3 enc/`, where enc/\_\_main\_\_.py keeps a memfd.
- Right answer: the stage is `enc`. NOTES.md says that it's the script.
- What it did: `held by   (pid 3966)`.

### Gaps for the owner to decide
I saw each of these. The first seven give exit code 0 while memory is being lost, or has been.
1. **A leaking stage that hangs before it's killed gets no warning.** The encoder kept 151 frames,
   stalled for 3 s, and got SIGKILL, as from a watchdog. It took none in its last quarter, so README.md
   allows that. The report was "steady turnover".
2. **Nor does one that restarts itself by `exec`.** It dropped 286 mapped frames 9 s into the watch, and
   went on leaking: "steady turnover".
3. **A backlog that grows in a socket gets no warning while it's still read.** The encoder took 20 frames
   a second of the 30. At the end, 106 frames (318 MiB) were queued, and the report had 6.0 MiB alive.
4. **A watch by PID is judged however short it is.** With `--every 5s --for 60s` and SIGTERM after 2 s,
   one sample called a running leak of 270 MiB a "fixed pool". So did `--for 10ms`. A command's span
   that short is refused.
5. **An unreadable stage that exits within the span gets no warning.** The encoder made itself
   undumpable, and the tool had no capabilities. It lost every frame, and the report was "all released".
   Only standard error said that a process couldn't be read.
6. **A thread with its own descriptor table isn't read,** and README.md doesn't say so. The encoder's
   thread used `close_range` with CLOSE_RANGE_UNSHARE, and kept every frame. All counted as released.
7. **Unlinked files outside /dev/shm aren't buffers,** as README.md says. A leak of O_TMPFILE files in
   /tmp gave "Alive at the end: 0 buffers". A command with no buffers gets exit code 2.
8. **A background helper can clear a leaking stage of blame.** The encoder kept every descriptor, and ran
   `system("sleep 0.1 &")` twice a second. Each orphan counts as a holder, as NOTES.md says. That gave a
   GROWING LEAK of 810 MiB with "No buffer is overdue.", so the watchdog has nobody to restart. So did
   the leak beside a ring of 90, in bug 1, at a constant rate.
9. **A sparse buffer swamps the "Stopping" figure.** Sizes are lengths, as NOTES.md says. With one
   untouched memfd of 2 TiB beside its leak, stopping the encoder "would free 316 buffers, 2.0 TiB".
10. **A healthy process can be blamed.** A second encoder that started during the watch had its idle
    pool called overdue, as README.md says. One that became unreadable was blamed for a frame that it
    had since released, as NOTES.md allows, and stopping it "would free" that frame.
