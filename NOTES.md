# Notes

## Rules that must always hold
README.md's limits have the known exceptions.

1. A buffer counts once, however many holders it has. That's so in the total, in the populations,
   which add up to the total, and in a stage's overdue total, whether or not the buffer is shown.
2. Two buffers are never taken for one, even if they have the same name.
3. A buffer isn't released while any descriptor or mapping of it remains.
4. A pool or a ring that's full and in sight when the watch or the span begins, or that's otherwise
   stable, is never reported as a growing leak, whatever the frame rate does. A pool is never
   counted in another leak if its name or its reuse sets it apart.
5. A stage that steadily keeps new buffers, or holds steadily more whichever ones it releases, is
   reported as one leak. That's so whatever numbers or random endings the names have, and whatever
   batches another stage holds and frees. Lost buffers go under the process that keeps them, with
   what keeps them alive. Rule 4 comes first, so a backlog of a fixed pool's loans isn't a leak.
6. Sharing a name with other processes doesn't get a healthy pool's holder blamed, unless it can't
   be told from a hung worker.
7. Watching never changes the watched processes, and never keeps a buffer alive.
8. The exit code is never 0 if there's a warning, or if the command failed or couldn't be judged.
9. What's freed after a command's span is still reported as it stood at the span's end.
10. What stopping would free is the same with and without `--all`.

## Other rules

### What's watched
- Named files, System V segments, dma-bufs and anonymous mappings that never had a descriptor aren't
  buffers.
- A length that was read stands as the buffer's size until another is read, or until a sample has
  only mappings and one reaches at least 4 KiB further. The size is then an estimate, of how far
  they reach.
- A buffer's idle time starts again just when a holder comes or goes, other than a forked copy of a
  hold that's still there.
- The tool never watches itself, and closes the descriptors that it inherits, except 0, 1 and 2.
  Once it has started a command, it lets go of 0 too.
- Routes go by stage, and blame by process.
- A forked child's or grandchild's copy keeps a buffer alive. It isn't in the succession, and isn't
  blamed, unless it outlasts the holds that it was copied from. A child from before the watch, or
  one that's an orphan when it's first sampled, counts as a holder like any other.
- A process that becomes unreadable keeps what it last held, until it's readable again or exits. Its
  only warning is that it couldn't be read. That holds even if it was last read in the warm-up.

### Running a command
- All that follows the first `--` is the command. It's found through PATH, and gets the tool's
  folder, environment, terminal and descriptors. Its daemons are watched, and left running if they
  outlast it.
- Ctrl-C is left to the command and SIGTERM is passed on to it. Either way, the watch goes on until
  it exits.
- The span begins `--warm-up` after the first sample that has a buffer. It ends `--wind-down` before
  the last one that has a buffer, or a descriptor unread in a socket, and includes both of its ends.
- The report is that of a watch over just the span, so "at first" includes the warm-up's buffers.
  Its times count from the span's first sample, except in the line about the command.
- There's no report if the command couldn't be run or had no buffers, or if the span is too short or
  has under two samples. Standard error says which, and also says if the command failed.
- The count of processes that couldn't be read covers the command's whole run, and not just the
  span.
- Children that the tool had before it started the command, as after a shell's `exec`, aren't
  watched. Nor are their descendants, except one that's an orphan before it's first sampled.
- If the tool is killed, or can't go on reading /proc, the command is left running.
- A script with no `#!` line can't be the command, since that would take a shell.

### Names and populations
- A name's numbers may vary within a population, wherever they stand, and so may its last word if
  the name is unique. A label has a * for each part that varies.
- Random or hexadecimal serials may vary too, with all that follows them. They're recognized once
  six words that differ in more than their numbers stand in one place, in names of one length. It
  takes twelve if each is given to two buffers, and so on.
- From where a beginning parts from other names, its last word needs three letters in a row, not all
  from a to f. An underscore in the ending after it is part of that ending, if the name is as long
  as the others.
- A pool is set apart from a leak that has its name and stages. It has the buffers that one process
  was seen to take twice, unless their number is growing too. If the leak's own buffers go round
  several times before they're lost, it takes twice as many rounds as theirs.
- That pool also has the spares: buffers from the first eighth of the watch that aren't overdue, and
  that are held by no stage which keeps new buffers.

### Verdicts
- Losses are judged by a population's count, and by each stage's share of it. A share that isn't a
  backlog is a leak only if the buffers that the stage ends with appeared steadily through the
  watch. A share has each buffer once, however many of the stage's processes hold it.
- A stage has a backlog if the fewest buffers that it holds is at least one higher in each quarter
  of the watch than in the quarter before, and higher again in the last 2%. A dip in just one sample
  is ignored, and the watch has to be longer than the patience.
- A buffer from the first eighth, which a stage takes after the first quarter and keeps, may be a
  pool's, and isn't in that stage's share.
- If buffers that lasted an eighth of the watch are released after its first quarter, as in a ring,
  losses make a leak only if the count or the share stays higher through the last quarter than it
  ever was in the second.
- Releases make up for new buffers only if they're seen to recur, over more than a quarter of the
  watch. Gains beside a single batch of releases take a longer watch to tell.
- A ring is a steady turnover if its count ends no higher than it was in the second quarter. It
  isn't if the count stays higher through the last eighth than it ever was in the middle half.
- A pool that's seen to be handed to one stage for good is overdue there, but not growing.

### Blame
- A holder's usual hold is its own median or its stage's, whichever is longer. The route shows the
  stage's.
- There are three reasons to expect a release. One is that all its holders keep gaining a growing
  leak's buffers. A process that started during the watch does so if its stage's share does. An
  older one is judged by its own share alone.
- Another is that the last holder was itself seen to let go of others in the population, and no
  other process was seen to let go of this one. That doesn't apply to a buffer from the first eighth
  of the watch, which may be in a pool, even if several stages hold it.
- The third is that the other stages have moved on, or that it's a loan from a pool and would
  usually be returned.
- A process that was never seen to let go is expected to if others of its stage do, unless it may be
  keeping a pool: it holds several of the population's buffers, and one of this buffer's first
  holders still has it.
- The last holder is the one that took the buffer last, of those that still hold it.

### Routes
- A buffer that comes back to its producer, and goes on from there to a new stage, has made one
  trip.
- Two stages' order is settled, within a population, if its trips showed one first more than twice
  as often as the other, or if it follows from orders that are settled. That holds on the route, in
  the successions and for the last holder, except in a trip that itself showed otherwise.
- Where it isn't settled, of two holders first seen in one sample, the first to let go is put first.
- The note appears if most of some stage's finished holds were in just one sample, or if the trips
  didn't show which of two neighbors on the route comes first.

### The report
- In the list of overdue buffers, stages go by their overdue bytes, largest first, and then by their
  lowest pid that has any. A stage's processes go the same way.
- Any other hold in the last sample keeps a buffer out of what stopping would free, even a child's
  forked copy, an unreadable process's, or one that's about to end. If nothing is left, the line
  says "0 buffers, 0 B".
- "Stopping them" is for all of the stage's processes that have overdue buffers, shown or not, and
  no others. It includes the buffers that they share only with each other.

### Warnings
- Warnings go by pid, and a failed command's comes last. One turns exit code 0 into 3, and changes
  nothing else. With no command or PID, only processes that were seen to hold a buffer get any.
- A process exited while still gaining if it was watched, from its first sample to its last, for
  more than twice the patience, and held to its exit a buffer that it took in each quarter of that
  time. Being killed counts. The amount is all that it held then, including forked copies and what
  it had when the watch began, though it didn't take those in any quarter.
- Descriptors are unread if they've waited in a socket for longer than the patience, up to the last
  sample, with no fall in their number. Each socket counts once for each process that has it open,
  since any of them might be its reader.
- A process has run out of descriptors if every number below its soft limit is in use in the last
  sample. The warning that it couldn't be read also goes by the last sample.
