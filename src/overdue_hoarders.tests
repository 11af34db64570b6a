// In a growing leak, the blame goes to the processes that keep gaining buffers.
import ./rig/cameras { fresh_frames, idle_pool, leaking_all }
import ./rig/reports { Summary, blamed_pids, blames, summary }
import ./rig/turns { Process, Turn, capture, encoder, never_ends, play, watch, writer }

test "the stage that leaks is blamed, wherever it is on the route" {
  holder = each(capture, encoder, writer)
  expect summary(play(leaking_all(fresh_frames(), holder)))
    == Summary { verdict: :growing, blamed: blames(holder, 1, 29) }
}

test "of two stages that leak, the later is the last holder" {
  expect summary(play(leaking_all(leaking_all(fresh_frames(), encoder), writer)))
    == Summary { verdict: :growing, blamed: blames(writer, 1, 29) }
}

// Every `period`, `count` frames are made and kept. A new process takes over after each shift.
fn snapshots(period: Int, count: Size = 1, shift_size: Int = 1) -> List<Turn> {
  List.filled_by(10_000 / period * count, index => {
    first = index / count / shift_size * shift_size
    holder = Process { stage: "snapshot", pid: 100 + first, from: (first + 1) * period }
    Turn { holder, inode: 100 + index, from: (index / count + 1) * period }
  })
}

const older_snapshot = Process { stage: "snapshot", pid: 2 }

test "frames that are each kept by a new process are overdue, and an older process's pool isn't" {
  expect blamed_pids(watch(snapshots(500) + idle_pool(older_snapshot, first_inode: 16), pause: 50))
    == List.filled_by(17, it => 100 + it)
}

type Period = Int where 250 <= it <= 1200
type Count = Int where 1 <= it <= 3

test "as much of a leak is overdue if new processes share it as if one keeps it all" (
  period: Period,
  count: Count,
  shift_size: Count,
) {
  pool = idle_pool(older_snapshot, first_inode: 16)
  shared = blamed_pids(watch(snapshots(period, count, shift_size) + pool, pause: 50))
  alone = blamed_pids(watch(snapshots(period, count, shift_size: never_ends), pause: 50))
  expect shared.size == alone.size and not shared.has(older_snapshot.pid)
}

test "a new process's pool isn't overdue if it's another stage that keeps gaining" {
  passing = snapshots(500).map(it => Turn { ..it, to: it.from + 100 })
  kept = passing.map(it => Turn { holder: encoder, inode: it.inode, from: it.to })
  pool = idle_pool(Process { ..older_snapshot, from: 2000 }, first_inode: 16, from: 2000)
  expect Set.of(blamed_pids(watch(passing + kept + pool, pause: 50))) == Set.of([encoder.pid])
}
