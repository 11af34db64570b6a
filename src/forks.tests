// A writer that never closes a frame runs other programs, which inherit all that it has.
import ./findings
import ./ledger { Ledger }
import ./report { Report }
import ./rig { Stage, Turn, buffer_id, fresh_frames, never_ends, sample_at }
import ./sample { ProcessId, ProcessInfo, Reference, Sample }

// It runs from one time until just before another, with what the writer had at `copied`.
data Child { pid: Int, parent_pid: Int, from: Int, to: Int = never_ends, copied: Int }

fn command(pid: Int, from: Int, to: Int = never_ends) -> Child {
  Child { pid, parent_pid: Stage.writer.pid, from, to, copied: from }
}

fn Child.fork(self, pid: Int, from: Int, to: Int = never_ends) -> Child {
  Child { pid, parent_pid: @pid, from, to, copied: @copied }
}

fn sample_with(children: [Child], turns: [Turn], now: Int) -> Sample {
  stages = sample_at(turns, now)
  running = children.filter(child => child.from <= now < child.to)
  var processes = stages.processes, references = List<Reference>()
  for child in running {
    has_parent =
      child.parent_pid == Stage.writer.pid or running.any(it => it.pid == child.parent_pid)
    parent_pid = if has_parent { child.parent_pid } else { 1 }
    processes[ProcessId { pid: child.pid, started: 0 }] = ProcessInfo { stage: "sh", parent_pid }
  }

  for buffer, sighting in stages.buffers {
    copies = running.filter(child => {
      turns.any(
        it => it.stage is :writer and buffer_id(it.inode) == buffer and it.from <= child.copied
      )
    })

    for process in sighting.grips.keys() + copies.map(it => ProcessId { pid: it.pid, started: 0 }) {
      references.push(Reference {
        process,
        via: :descriptor(3),
        buffer,
        name: sighting.name,
        extent: sighting.extent,
      })
    }
  }

  Sample.of(processes, references)
}

// Returns the route, the blame and every buffer's succession.
fn conclusions(children: [Child]) -> List<Text> {
  turns =
    fresh_frames().map(it => if it.stage is :writer { Turn { ..it, to: never_ends } } else { it })
  var ledger = Ledger()
  for now in 0..=4000 by 50 { ledger.record(sample_with(children, turns, now), now) }

  found = findings.of(ledger, 1000)
  report = Report { ledger }
  lines = report.text(found)
    .lines()
    .filter(it => it.starts_with("  route") or it.starts_with("Overdue"))
    .map(it => copy it)
  lines + [report.history(found)]
}

test "a command that's run through a shell doesn't hide the leak's keeper" {
  shell = command(20, 3500)
  expect conclusions([shell, shell.fork(21, 3500)])[..2] == conclusions([])[..2]
}

type Tick = Int where 1 <= it <= 80

// A child is only known for one if its parent is still there when it's first sampled.
test "no family of children changes what's concluded, while the writer keeps what they copied" (
  drawn: List<(u8, Tick, Tick)>,
) {
  var children = List<Child>()
  for at, (choice, start, length) in drawn {
    (pid, from, to) = (20 + at, start * 50, (start + length) * 50)
    parents = children.filter(it => it.from <= from < it.to)
    children.push(match parents.get(Int(choice) % (parents.size + 1)) {
      some(parent) => parent.fork(pid, from, to)
      none => command(pid, from, to)
    })
  }

  expect conclusions(children) == conclusions([])
}
