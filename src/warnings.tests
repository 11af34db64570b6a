// The edges of the warning about an exit. main.tests tries each warning through the whole program.
import ./rig { Turn, play, sample_at }

// Returns the number of buffers in each warning, if the stage is last sampled at 4 s.
fn exit_counts(turns: [Turn], patience: Millis = 1000, stage: rig.Stage = :encoder) -> List<Int> {
  var ledger = play(turns, 4000)
  ledger.record(sample_at(turns.filter(it => it.stage != stage), 4010, exited: stage), 4010)
  of(ledger, patience, holders_only: true)
    .filter_map(it => if it.concern is :exited(held) { Int(held.size) } else { none })
}

fn taken_at(times: [Int], stage: rig.Stage = :encoder) -> List<Turn> {
  times.map(from => Turn { stage, inode: from, from })
}

expect exit_counts(taken_at(each([10, 1000, 2000, 3000], [990, 1990, 2990, 4000]))) == [4]
expect exit_counts(taken_at(each([0, 1000, 2000, 3000], [10, 1000, 2000, 2990]))) == []
expect exit_counts(taken_at([500, 1500, 2500, 3500]), patience: 1999) == [4]
expect exit_counts(taken_at([500, 1500, 2500, 3500]), patience: 2000) == []

test "the amount has older buffers, and those that others still hold" {
  shared = [Turn { stage: :writer, inode: 500, from: 600 }]
  expect exit_counts(taken_at([0, 500, 1500, 2500, 3500]) + shared) == [5]
}

test "a pool and one last frame bring no warning" {
  pool = List.filled_by(8, index => Turn { stage: :encoder, inode: 100 + index })
  expect exit_counts(pool + rig.fresh_frames()) == []
}

test "a forked copy is in the amount, but wasn't taken" {
  copied = [Turn { stage: :encoder, inode: 1 }, Turn { stage: :helper, inode: 1, from: 10 }]
  expect exit_counts(taken_at([1500, 2500, 3500], :helper) + copied, stage: :helper) == []
  expect exit_counts(taken_at([500, 1500, 2500, 3500], :helper) + copied, stage: :helper) == [5]
}
