// Stages that have many processes. Each case is watched for 10 s, with a patience of 1 s.
import ./findings
import ./ledger { Ledger }
import ./rig { buffer_id, never_ends }
import ./sample { Extent, ProcessId, ProcessInfo, Reference, Sample }

// A process has a frame of 3 MiB open, from one time until just before another.
data Job { inode: Int, from: Int, to: Int = never_ends }

// It runs from `start` to the end of the watch.
data Worker { stage: Text, pid: Int, start: Int = 0, jobs: List<Job> }

fn watch(workers: [Worker]) -> Ledger {
  var ledger = Ledger()
  for now in 0..=10_000 by 50 {
    var processes = Map<ProcessId, ProcessInfo>(), references = List<Reference>()
    for worker in workers.filter(it => it.start <= now) {
      process = ProcessId { pid: worker.pid, started: 0 }
      processes[process] = ProcessInfo { stage: worker.stage, parent_pid: 1 }
      for job in worker.jobs.filter(it => it.from <= now < it.to) {
        references.push(Reference {
          process,
          via: :descriptor(3),
          buffer: buffer_id(job.inode),
          name: "frame",
          extent: Extent { bytes: 3 << 20 },
        })
      }
    }

    ledger.record(Sample.of(processes, references), now)
  }

  ledger
}

// Returns the last holder's pid for each overdue buffer.
fn blamed(workers: [Worker]) -> List<Int> {
  ledger = watch(workers)
  findings.of(ledger, 1000).flat_map(it => it.overdue.map(late => late.last_holder.pid)).sorted()
}

// Every `period`, a new process makes `count` frames, and hangs.
fn snapshots(period: Int, count: Size = 1) -> List<Worker> {
  List.filled_by(10_000 / period, index => {
    start = (index + 1) * period
    jobs = List.filled_by(count, it => Job { inode: 100 + index * count + it, from: start })
    Worker { stage: "snapshot", pid: 100 + index, start, jobs }
  })
}

fn idle_pool(stage: Str, pid: Int, start: Int = 0) -> Worker {
  Worker {
    stage,
    pid,
    start,
    jobs: List.filled_by(8, it => Job { inode: pid * 8 + it, from: start }),
  }
}

test "frames that are each kept by a new process are overdue, and an older process's pool isn't" {
  expect blamed(snapshots(500) + [idle_pool("snapshot", 2)]) == List.filled_by(17, it => 100 + it)
}
