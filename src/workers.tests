// Stages that have many processes. Each case is watched for 10 s, with a patience of 1 s.
import ./findings
import ./ledger { Ledger }
import ./rig { buffer_id, never_ends }
import ./sample { Extent, ProcessId, ProcessInfo, Reference, Sample }

// A process has a frame of 3 MiB open, from one time until just before another.
data Job { inode: Int, from: Int, to: Int = never_ends }

// It runs from `start` to the end of the watch.
data Worker { stage: Text, pid: Int, start: Int = 0, jobs: List<Job> }

fn watch(workers: [Worker]) -> Ledger {
  var ledger = Ledger()
  for now in 0..=10_000 by 50 {
    var processes = Map<ProcessId, ProcessInfo>(), references = List<Reference>()
    for worker in workers.filter(it => it.start <= now) {
      process = ProcessId { pid: worker.pid, started: 0 }
      processes[process] = ProcessInfo { stage: worker.stage, parent_pid: 1 }
      for job in worker.jobs.filter(it => it.from <= now < it.to) {
        references.push(Reference {
          process,
          via: :descriptor(3),
          buffer: buffer_id(job.inode),
          name: "frame",
          extent: Extent { bytes: 3 << 20 },
        })
      }
    }

    ledger.record(Sample.of(processes, references), now)
  }

  ledger
}

// Returns the last holder's pid for each overdue buffer.
fn blamed(workers: [Worker]) -> List<Int> {
  ledger = watch(workers)
  findings.of(ledger, 1000).flat_map(it => it.overdue.map(late => late.last_holder.pid)).sorted()
}

// Every `period`, a new process makes `count` frames, and hangs.
fn snapshots(period: Int, count: Size = 1) -> List<Worker> {
  List.filled_by(10_000 / period, index => {
    start = (index + 1) * period
    jobs = List.filled_by(count, it => Job { inode: 100 + index * count + it, from: start })
    Worker { stage: "snapshot", pid: 100 + index, start, jobs }
  })
}

fn idle_pool(stage: Str, pid: Int, start: Int = 0) -> Worker {
  Worker {
    stage,
    pid,
    start,
    jobs: List.filled_by(8, it => Job { inode: pid * 8 + it, from: start }),
  }
}

test "frames that are each kept by a new process are overdue, and an older process's pool isn't" {
  expect blamed(snapshots(500) + [idle_pool("snapshot", 2)]) == List.filled_by(17, it => 100 + it)
}

type Period = Int where 250 <= it <= 1200
type Count = Int where 1 <= it <= 3

test "as much of a leak is overdue if new processes share it as if one keeps it all" (
  period: Period,
  count: Count,
  shift_size: Count,
) {
  many = snapshots(period, count)
  shifts = many.chunks(shift_size).map(it => Worker { ..it[0], jobs: it.flat_map(one => one.jobs) })
  alone = Worker { ..many[0], jobs: many.flat_map(it => it.jobs) }
  overdue = blamed(shifts + [idle_pool("snapshot", 2)])
  expect overdue.size == blamed([alone]).size and not overdue.has(2)
}

test "a new process's pool isn't overdue if it's another stage that keeps gaining" {
  passing =
    snapshots(500).map(it => Worker { ..it, jobs: [Job { ..it.jobs[0], to: it.start + 100 }] })
  kept = passing.map(it => Job { inode: it.jobs[0].inode, from: it.start + 100 })
  others = [Worker { stage: "encoder", pid: 3, jobs: kept }, idle_pool("snapshot", 2, start: 2000)]
  expect Set.of(blamed(passing + others)) == Set.of([3])
}
