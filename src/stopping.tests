// What stopping some processes would free, and the lines of the report that say so.
import ./rig/cameras { fed_by_capture, fresh_frames, hung, hung_thumbnailers, pooled_frames }
import ./rig/reports { lines_after, report_of }
import ./rig/turns {
  CastIndex, Process, Turn, capture, cast, encoder, helper, never_ends, play, preview, watch,
  writer,
}
import ./sample { Via }

fn inodes_freed(turns: [Turn], stopped: [Process]) -> List<Int> {
  ledger = play(turns, until: 100)
  freed = Forecast(ledger).freed_by(stopped.map(holder => holder.id()))
  freed.map(buffer => Int(buffer.id.inode)).sorted()
}

test "a forked copy keeps a buffer, whether it's the parent or the child that stops" {
  turns = [
    Turn { holder: encoder, inode: 1 },
    Turn { holder: helper, inode: 1, from: 50 },
    Turn { holder: encoder, inode: 2, from: 60 },
  ]

  expect inodes_freed(turns, [encoder]) == [2]
  expect inodes_freed(turns, [helper]) == []
  expect inodes_freed(turns, [encoder, helper]) == [1, 2]
}

type Inode = Int where 0 <= it <= 5
type Start = Int where 0 <= it <= 100

data Loan { who: CastIndex, inode: Inode, from: Start, is_mapped: Bool, is_returned: Bool }

test "what's freed is what's released in the next sample, if the processes do let go" (
  loans: List<Loan>,
  chosen: List<CastIndex>,
) {
  stopped = chosen.map(who => cast[who])
  turns = loans.map(loan => Turn {
    holder: cast[loan.who],
    inode: loan.inode,
    from: loan.from,
    to: if loan.is_returned { 100 } else if stopped.has(cast[loan.who]) { 110 } else { never_ends },
    via: if loan.is_mapped { :mapping(0x1000) } else { :descriptor(3) },
  })

  (now, next) = (play(turns, until: 100), play(turns, until: 110))
  released = now.live.keys().filter(id => next.released.has(id))
  expect inodes_freed(turns, stopped) == released.map(id => Int(id.inode)).sorted()
}

fn stopping_lines(turns: [Turn]) -> List<Text> {
  lines_after("  Stopping ", report_of(play(turns), shows_all: each(false, true)))
}

// Capture holds a frame of 3 MiB for 0.1 s, and passes it to a stage that keeps it.
fn lost_at(holder: Process, inodes: [Int], via: Via = :descriptor(3)) -> List<Turn> {
  inodes.flat_map(inode => [
    Turn { holder: capture, inode, from: inode * 200, to: inode * 200 + 100, bytes: 3 << 20 },
    Turn { holder, inode, from: inode * 200 + 100, via, bytes: 3 << 20 },
  ])
}

test "stopping a process would free its own pools too" {
  pool = List.filled_by(8, index => Turn {
    holder: encoder,
    inode: 100 + index,
    name: "out",
    via: if index < 4 { :descriptor(10 + index) } else { :mapping(0x2000) },
  })

  turns = pool + lost_at(encoder, [1, 2, 3, 4, 5], :mapping(0x1000))
  expect report_of(play(turns)).contains("Overdue at encoder (pid 11): 5 buffers, 15.0 MiB\n")
  expect stopping_lines(turns) == ["it would free 13 buffers, 23.0 MiB"]
}

test "each blamed process has its own figure, and nobody else has one" {
  expect stopping_lines(lost_at(writer, [1])) == ["it would free 1 buffer, 3.0 MiB"]
  expect stopping_lines(lost_at(encoder, [1, 2, 3, 4], :mapping(0x1000)) + lost_at(writer, [5, 6]))
    == ["it would free 4 buffers, 12.0 MiB", "it would free 2 buffers, 6.0 MiB"]
  expect stopping_lines(fresh_frames()) == []
}

test "stopping a process frees nothing that it borrowed from a pool" {
  turns = pooled_frames() + [Turn { holder: writer, inode: 105, from: 100 }]
  expect stopping_lines(turns + [Turn { holder: capture, inode: 105 }])
    == ["it would free 0 buffers, 0 B"]
}

test "what stopping would free is an estimate just if one of those sizes is" {
  guessed = Turn { holder: writer, inode: 100, name: "out", is_exact: false }
  turns = lost_at(writer, [1]) + [guessed]
  expect stopping_lines(turns) == ["it would free 2 buffers, ~4.0 MiB"]
  expect stopping_lines(turns + [Turn { ..guessed, holder: preview }])
    == ["it would free 1 buffer, 3.0 MiB"]
}

// The process has had this buffer of 1 MiB since before the watch.
fn scratch(stage: Str, pid: Int, inode: Int) -> Turn {
  Turn { holder: Process { stage, pid }, inode, name: "scratch" }
}

test "stopping a stage is stopping the processes that its heading counts, shown or not" {
  (shows_all, section_count) = each((false, 5), (true, 7))
  owned = [11, 12, 13, 14, 15, 16, 17, 30].map(pid => scratch("thumbnailer", pid, 100 + pid))
  text = report_of(
    watch(hung_thumbnailers(7) + [scratch("capture", 2, 102)] + owned, pause: 50),
    shows_all,
  )
  expect text.contains("""
    Overdue at thumbnailer, in 7 processes: 7 buffers, 21.0 MiB
      Stopping them would free 14 buffers, 28.0 MiB

    Overdue at thumbnailer (pid 11): 1 buffer, 3.0 MiB
    """)

  expect text.count("\n  Stopping it would free 2 buffers, 4.0 MiB\n") == section_count
  expect text.count("Stopping") == section_count + 1
}

type SharedInode = Int where 0 <= it <= 9
type Sharer = Int where 0 <= it <= 9

// The pids 10 to 16 are blamed. 17 and 18 are idle thumbnailers, and 19 is another stage.
test "a shared buffer is freed just if all that hold it are stopped" (
  shares: List<(Sharer, SharedInode)>,
  shows_all: Bool,
) {
  lost =
    fed_by_capture(List.filled_by(7, index => hung("thumbnailer", 10 + index, [index])).flatten())
  shared = shares.map(((sharer, inode)) => {
    scratch(if sharer < 9 { "thumbnailer" } else { "writer" }, 10 + sharer, 100 + inode)
  })

  // Each range of processes has a frame for each, and the scratch buffers that no other has.
  ranges = [(0, 7)] + List.filled_by(if shows_all { 7 } else { 5 }, index => (index, index + 1))
  expected = ranges.map(((first, until)) => {
    kept = Set.of(shares.filter(it => not (first <= it.0 < until)).map(it => it.1))
    own = Set.of(shares.map(it => it.1)).difference(kept).size
    frames = until - first
    "{(frames + own).with_noun("buffer", "buffers")}, {3 * frames + own}.0 MiB"
  })

  lines = report_of(watch(lost + shared, pause: 50), shows_all)
    .lines()
    .filter_map(line => copy try line.cut_text(" would free ").1)
  expect lines == expected
}
