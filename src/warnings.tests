// The edges of the warnings, and their order. main.tests tries each through the whole program.
import ./rig/cameras { fresh_frames, idle_pool }
import ./rig/turns { Process, Turn, encoder, helper, play, sample_at, writer }
import ./sample { DescriptorTable, ProcessInfo, Sample, SocketId }

// Returns the number of buffers in each warning, if the stage is last sampled at 4 s.
fn exit_counts(turns: [Turn], patience: Millis = 1000, holder: Process = encoder) -> List<Int> {
  var ledger = play(turns, 4000)
  ledger.record(sample_at(turns.filter(it => it.holder != holder), 4010), 4010)
  of(ledger, patience, holders_only: true)
    .filter_map(it => if it.concern is :exited(held) { Int(held.size) } else { none })
}

fn taken_at(times: [Int], holder: Process = encoder) -> List<Turn> {
  times.map(from => Turn { holder, inode: from, from })
}

expect exit_counts(taken_at(each([10, 1000, 2000, 3000], [990, 1990, 2990, 4000]))) == [4]
expect exit_counts(taken_at(each([0, 1000, 2000, 3000], [10, 1000, 2000, 2990]))) == []
expect exit_counts(taken_at([500, 1500, 2500, 3500]), patience: 1999) == [4]
expect exit_counts(taken_at([500, 1500, 2500, 3500]), patience: 2000) == []

test "the amount in an exit's warning has older buffers, and those that others still hold" {
  shared = [Turn { holder: writer, inode: 500, from: 600 }]
  expect exit_counts(taken_at([0, 500, 1500, 2500, 3500]) + shared) == [5]
}

test "a pool and one last frame bring no warning" {
  pool = idle_pool(encoder, first_inode: 100)
  expect exit_counts(pool + fresh_frames()) == []
}

test "a forked copy is in an exit's amount, but isn't one of the gains that bring the warning" {
  copied = [Turn { holder: encoder, inode: 1 }, Turn { holder: helper, inode: 1, from: 10 }]
  expect exit_counts(taken_at([1500, 2500, 3500], helper) + copied, holder: helper) == []
  expect exit_counts(taken_at([500, 1500, 2500, 3500], helper) + copied, holder: helper) == [5]
}

test "warnings go by pid, and a stalled socket is a warning for each process that has it" {
  stalled = DescriptorTable { unread: Map.of_pairs([(SocketId { inode: 1 }, 40)]) }
  tables: List<(Int, DescriptorTable?)> = [
    (15, stalled),
    (14, none),
    (13, DescriptorTable { ..stalled, exhausted_limit: 64 }),
  ]
  processes = Map.of(tables, ((pid, descriptors)) => {
    (ProcessId { pid, started: 0 }, ProcessInfo { stage: "writer", parent_pid: 1, descriptors })
  })

  var ledger = Ledger()
  for now in [0, 1001] { ledger.record(Sample.of(processes, []), now) }
  expected: List<(Int, Concern)> = [
    (13, :unread(40)),
    (13, :run_out(64)),
    (14, :unreadable),
    (15, :unread(40)),
  ]
  expect of(ledger, 1000, holders_only: false).map(it => (it.process.pid, it.concern)) == expected
  expect of(ledger, 1001, holders_only: false).map(it => it.process.pid) == [13, 14]
}
