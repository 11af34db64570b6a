# Notes

## Open questions
- Should a stage that keeps each frame for a fixed time be a leak while the frame rate rises through
  the whole watch? It holds steadily more, so today it is one.
- Should a worker be blamed if it hung on several of a pool's loans, and was never seen to return one?
  It looks just like a namesake that keeps the pool mapped, so today it isn't.

## Rules that must always hold
README.md's limits have the known exceptions.

1. A buffer's size counts once in the total, however many holders it has.
2. Two buffers are never taken for one, even if they have the same name.
3. A buffer isn't released while any descriptor or mapping of it remains.
4. A stable pool is never reported as a growing leak, and is never counted in one if its name or its
   reuse sets it apart.
5. A steady leak is reported, under the process that keeps the buffers, with what keeps them alive.
   It's one leak, whatever numbers or random endings its names have. A stage that steadily keeps new
   buffers makes one, whatever batches another stage holds and frees.
6. Watching never changes the watched processes, and never keeps a buffer alive.
7. Every live buffer is in exactly one population, so the populations add up to the total.
8. A stage's overdue total counts each of its buffers once, shown or not.
9. A report with a warning never exits with 0.
10. What's freed after a command's span is still reported as it stood at the span's end.
11. A command that failed, or that couldn't be judged, never gives exit code 0.
12. A pool that's full and in sight when the span begins is never reported as a growing leak.
13. What stopping would free is the same with and without `--all`.
14. A stage that holds steadily more buffers, by README.md's rule, is reported, whichever ones it
    releases. Rule 4 comes first: a backlog of a fixed pool's loans isn't a leak.
15. A full pool or ring, with a fixed number of buffers, is never a growing leak, whatever the frame
    rate does.
16. Sharing a name with other processes doesn't get a healthy pool's holder blamed, unless it can't
    be told from a hung worker.

## Other rules
- Named files, System V segments, dma-bufs and anonymous mappings that never had a descriptor aren't
  buffers.
- The tool never watches itself, and closes the descriptors that it inherits, except 0, 1 and 2. Once
  it has started a command, it lets go of 0 too.
- The span includes both of its ends. The times in its report count from its first sample, except in
  the line about the command.
- A span with under two samples is too little to judge, however long it is.
- The count of processes that couldn't be read covers the command's whole run, and not just the span.
- Children that the tool had before it started the command, as after a shell's `exec`, aren't watched.
  Nor are their descendants, except one that's an orphan before it's first sampled.
- If the tool is killed, or can't go on reading /proc, the command is left running.
- A script with no `#!` line can't be the command, since that would take a shell.
- A pool is called fixed if it gained no buffer in the last half of the watch, and is never called
  growing if it gained none in the last quarter.
- Losses are judged by a population's count, and by each stage's share of it. A share that grows by
  less than README.md's rule is a leak only if the buffers that the stage ends with appeared steadily
  through the watch. A share has each buffer once, however many of the stage's processes hold it.
- If buffers that lasted an eighth of the watch are released after its first quarter, as in a ring,
  losses make a leak only if the count or the share stays higher through the last quarter than it ever
  was in the second. README.md's rule applies as well.
- Releases make up for new buffers only if they're seen to recur, over more than a quarter of the
  watch. Gains beside a single batch of releases take a longer watch to tell.
- A ring is a steady turnover if its count ends no higher than it was in the second quarter. It isn't
  if the count stays higher through the last eighth than it ever was in the middle half.
- A turnover that has an overdue buffer is headed "turnover, but some buffers are left behind".
- A pool that's seen to be handed to one stage for good is overdue there, but not growing.
- A stage is a process's name, or a Python process's script, where its command line is a usual one.
  Routes go by stage, and blame by process.
- A population is the buffers with similar names that move among the same stages. A name's numbers
  may vary, wherever they stand, and so may its last word if the name is unique. Names like no other,
  with no shared beginning, go together, as "*". A label has a * for each part that varies.
- Random or hexadecimal serials may vary too, with all that follows them. They're recognized once six
  words that differ in more than their numbers stand in one place, in names of one length. It takes
  twelve if each is given to two buffers, and so on.
- A random ending needs no separator before it, if the names have a beginning as README.md says. An
  underscore in such an ending is part of it, if the name is as long as the others.
- A pool is set apart from a leak that has its name and stages. It has the buffers that
  one process was seen to take twice, unless their number is growing too. If the leak's own buffers
  go round several times before they're lost, it takes twice as many rounds as theirs.
- That pool also has the spares: buffers from the first eighth of the watch that aren't overdue, and
  that are held by no stage which keeps new buffers.
- An idle pool with a leak's name, at a stage on its route, may be counted in the leak and be overdue,
  in a watch or in a span. It never makes a leak by itself, which is all that rules 4 and 12 ask.
- A buffer is overdue once it has lain idle for longer than the patience and than four times its last
  holder's median hold, and there's a reason to expect a release: all its holders keep gaining
  buffers, the other stages have moved on, or it's a loan from a pool that would usually be returned.
- Another reason is that the last holder was itself seen to let go of others in the population, and
  no other process was seen to let go of this one. That doesn't apply to a buffer from the first eighth
  of the watch, which may be in a pool, even if several stages hold it.
- A process that was never seen to let go is expected to if others of its stage do, unless it may be
  keeping a pool: it holds several of the population's buffers, and the one in question has had some
  holder ever since it was first seen.
- That median is the process's own or its stage's, whichever is longer. The route shows the stage's.
- In a growing leak, a process that started during the watch also counts as one that keeps gaining
  buffers if its stage's share does. An older process is judged by its own share alone.
- In the list of overdue buffers, stages go by their overdue bytes, largest first, and then by their
  lowest pid that has any. A stage's processes go the same way.
- Stopping some processes would free each live buffer that no other process holds in the last sample.
  Any other hold keeps it, even a forked copy, an unreadable process's, or one that's about to end.
  If that leaves nothing, the line says "0 buffers, 0 B".
- "Stopping them" is for the stage's processes that have overdue buffers, shown or not, and no others.
- The last holder is the one that took the buffer last, of those that still hold it.
- A buffer that comes back to its producer, and goes on from there to a new stage, has made one trip.
- Two stages' order is settled, within a population, if its trips showed one first more than twice as
  often as the other, or if it follows from orders that are settled. That holds on the route, in the
  successions and for the last holder, except in a trip that itself showed otherwise.
- Where it isn't settled, of two holders first seen in one sample, the first to let go is put first.
- A forked child's or grandchild's copy keeps a buffer alive. It isn't in the succession, and isn't
  blamed, unless it outlasts the holds that it was copied from. A child from before the watch, or one
  that's an orphan when it's first sampled, counts as a holder like any other.
- For the warning about an exit, a process was watched from its first sample to its last. What it had
  when the watch began, or only had as a forked copy, is in the amount, but wasn't taken in any
  quarter.
- A socket's wait starts again when the number of descriptors in it falls. Each process that has the
  socket open gets the warning, since any of them might be its reader.
- A process that becomes unreadable keeps what it last held, until it's readable again or exits. Its
  only warning is that it couldn't be read. That holds even if it was last read in the warm-up.
- A buffer's size is its file's length, even if some pages were never touched. A length that
  was read stands until another is, or until a sample has only mappings and one reaches at least
  4 KiB further. The size is then an estimate.
