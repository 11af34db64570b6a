// The edges of the warnings, and their order. main.tests tries each through the whole program.
import ./rig { Turn, play, sample_at }
import ./sample { DescriptorTable, ProcessInfo, Sample, SocketId }

// Returns the number of buffers in each warning, if the stage is last sampled at 4 s.
fn exit_counts(turns: [Turn], patience: Millis = 1000, stage: rig.Stage = :encoder) -> List<Int> {
  var ledger = play(turns, 4000)
  ledger.record(sample_at(turns.filter(it => it.stage != stage), 4010, exited: stage), 4010)
  of(ledger, patience, holders_only: true)
    .filter_map(it => if it.concern is :exited(held) { Int(held.size) } else { none })
}

fn taken_at(times: [Int], stage: rig.Stage = :encoder) -> List<Turn> {
  times.map(from => Turn { stage, inode: from, from })
}

expect exit_counts(taken_at(each([10, 1000, 2000, 3000], [990, 1990, 2990, 4000]))) == [4]
expect exit_counts(taken_at(each([0, 1000, 2000, 3000], [10, 1000, 2000, 2990]))) == []
expect exit_counts(taken_at([500, 1500, 2500, 3500]), patience: 1999) == [4]
expect exit_counts(taken_at([500, 1500, 2500, 3500]), patience: 2000) == []

test "the amount has older buffers, and those that others still hold" {
  shared = [Turn { stage: :writer, inode: 500, from: 600 }]
  expect exit_counts(taken_at([0, 500, 1500, 2500, 3500]) + shared) == [5]
}

test "a pool and one last frame bring no warning" {
  pool = List.filled_by(8, index => Turn { stage: :encoder, inode: 100 + index })
  expect exit_counts(pool + rig.fresh_frames()) == []
}

test "a forked copy is in the amount, but wasn't taken" {
  copied = [Turn { stage: :encoder, inode: 1 }, Turn { stage: :helper, inode: 1, from: 10 }]
  expect exit_counts(taken_at([1500, 2500, 3500], :helper) + copied, stage: :helper) == []
  expect exit_counts(taken_at([500, 1500, 2500, 3500], :helper) + copied, stage: :helper) == [5]
}

test "warnings go by pid, and a stalled socket is a warning for each process that has it" {
  stalled = DescriptorTable { unread: Map.of_pairs([(SocketId { inode: 1 }, 40)]) }
  tables: List<(Int, DescriptorTable?)> = [
    (15, stalled),
    (14, none),
    (13, DescriptorTable { ..stalled, exhausted_limit: 64 }),
  ]
  processes = Map.of(tables, ((pid, descriptors)) => {
    (ProcessId { pid, started: 0 }, ProcessInfo { stage: "writer", parent_pid: 1, descriptors })
  })

  var ledger = Ledger()
  for now in [0, 1001] { ledger.record(Sample.of(processes, []), now) }
  expected: List<(Int, Concern)> = [
    (13, :unread(40)),
    (13, :run_out(64)),
    (14, :unreadable),
    (15, :unread(40)),
  ]
  expect of(ledger, 1000, holders_only: false).map(it => (it.process.pid, it.concern)) == expected
  expect of(ledger, 1001, holders_only: false).map(it => it.process.pid) == [13, 14]
}
