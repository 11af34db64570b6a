// A child's inherited copies keep buffers alive, but aren't handoffs.
import ./rig/cameras { fresh_frames, leaking_all }
import ./rig/reports { Summary, blames, history_of, lines_after, report_of, summary }
import ./rig/turns { Process, Turn, encoder, helper, never_ends, play, writer }

test "a leaking stage's child neither takes the blame nor resets the clock" {
  to = each(3600, never_ends)
  inherited = List.filled_by(35, index => Turn { holder: helper, inode: index + 1, from: 3500, to })
  expect summary(play(leaking_all(fresh_frames(), encoder) + inherited))
    == Summary { verdict: :growing, blamed: blames(encoder, 1, 29) }
}

test "a child that keeps a buffer after its parent lets go is blamed" {
  expect summary(play(fresh_frames() + [Turn { holder: helper, inode: 5, from: 490 }]))
    == Summary { verdict: :turnover, blamed: blames(helper, 5, 5) }
}

// A writer that never closes a frame runs other programs. Each has what it had at `copied`.
data Child { process: Process, copied: Int }

fn command(pid: Int, from: Int, to: Int = never_ends) -> Child {
  Child { process: Process { stage: "sh", pid, parent_pid: writer.pid, from, to }, copied: from }
}

fn Child.fork(self, pid: Int, from: Int, to: Int = never_ends) -> Child {
  Child { ..self, process: Process { stage: "sh", pid, parent_pid: @process.pid, from, to } }
}

// Returns the route, the blame and every buffer's succession.
fn conclusions(children: [Child]) -> List<Text> {
  turns = leaking_all(fresh_frames(), writer)
  copies = children.flat_map(child => {
    turns
      .filter(it => it.holder == writer and it.from <= child.copied)
      .map(it => Turn { ..it, holder: child.process })
  })

  ledger = play(turns + copies, pause: 50)
  text = report_of(ledger)
  lines_after("  route", text) + lines_after("Overdue", text) + [history_of(ledger)]
}

test "a command that's run through a shell doesn't hide the leak's keeper" {
  shell = command(20, 3500)
  expect conclusions([shell, shell.fork(21, 3500)])[..2] == conclusions([])[..2]
}

type Tick = Int where 1 <= it <= 80

// A child is only known for one if its parent is still there when it's first sampled.
test "no family of children changes what's concluded, while the writer keeps what they copied" (
  drawn: List<(u8, Tick, Tick)>,
) {
  var children = List<Child>()
  for at, (choice, start, length) in drawn {
    (pid, from, to) = (20 + at, start * 50, (start + length) * 50)
    parents = children.filter(it => it.process.from <= from < it.process.to)
    children.push(match parents.get(Int(choice) % (parents.size + 1)) {
      some(parent) => parent.fork(pid, from, to)
      none => command(pid, from, to)
    })
  }

  expect conclusions(children) == conclusions([])
}
