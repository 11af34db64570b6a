// Stages that have many processes. Each case is watched for 10 s, with a patience of 1 s.
import ./rig/cameras { Leg, fed_by_capture, frames, hung, hung_thumbnailers, idle_pool, regularly }
import ./rig/reports { all_blame, report_of }
import ./rig/turns { Process, Turn, encoder, never_ends, watch, writer }

// Returns the last holder's pid for each overdue buffer.
fn blamed(turns: [Turn]) -> List<Int> { all_blame(watch(turns, pause: 50)).map(it => it.pid) }

// Every `period`, `count` frames are made and kept. A new process takes over after each shift.
fn snapshots(period: Int, count: Size = 1, shift_size: Int = 1) -> List<Turn> {
  List.filled_by(10_000 / period * count, index => {
    first = index / count / shift_size * shift_size
    holder = Process { stage: "snapshot", pid: 100 + first, from: (first + 1) * period }
    Turn { holder, inode: 100 + index, from: (index / count + 1) * period }
  })
}

const older_snapshot = Process { stage: "snapshot", pid: 2 }

test "frames that are each kept by a new process are overdue, and an older process's pool isn't" {
  expect blamed(snapshots(500) + idle_pool(older_snapshot, first_inode: 16))
    == List.filled_by(17, it => 100 + it)
}

type Period = Int where 250 <= it <= 1200
type Count = Int where 1 <= it <= 3

test "as much of a leak is overdue if new processes share it as if one keeps it all" (
  period: Period,
  count: Count,
  shift_size: Count,
) {
  overdue =
    blamed(snapshots(period, count, shift_size) + idle_pool(older_snapshot, first_inode: 16))
  expect overdue.size == blamed(snapshots(period, count, never_ends)).size and not overdue.has(2)
}

test "a new process's pool isn't overdue if it's another stage that keeps gaining" {
  passing = snapshots(500).map(it => Turn { ..it, to: it.from + 100 })
  kept = passing.map(it => Turn { holder: encoder, inode: it.inode, from: it.to })
  pool = idle_pool(Process { ..older_snapshot, from: 2000 }, first_inode: 16, from: 2000)
  expect Set.of(blamed(passing + kept + pool)) == Set.of([encoder.pid])
}

// Returns the lines that head the overdue buffers, and any that stands for sections left out.
fn headings(turns: [Turn], shows_all: Bool = false) -> List<Text> {
  text = report_of(watch(turns, pause: 50), shows_all)
  first_lines = text.split_text("\n\n").map(paragraph => copy paragraph.cut('\n').0)
  first_lines.filter(line => line.starts_with("Overdue") or line.starts_with("  ..."))
}

fn thumbnailer_sections(count: Size) -> List<Text> {
  List.filled_by(count, index => "Overdue at thumbnailer (pid {11 + index}): 1 buffer, 3.0 MiB")
}

test "a stage's processes come under one total, and five of them are shown" {
  total: List<Text> = ["Overdue at thumbnailer, in 7 processes: 7 buffers, 21.0 MiB"]
  expect headings(hung_thumbnailers(7))
    == total + thumbnailer_sections(5) + ["  ... and 2 more (--all lists them)"]
  expect headings(hung_thumbnailers(7), shows_all: true) == total + thumbnailer_sections(7)
  expect headings(hung_thumbnailers(5))[1..] == thumbnailer_sections(5)
  expect headings(hung_thumbnailers(1)) == thumbnailer_sections(1)
}

test "stages go by their overdue bytes, and then by their lowest pid" {
  turns = [
    hung("encoder", 11, [1, 2, 3]),
    hung("thumbnailer", 12, [4, 5]),
    hung("thumbnailer", 10, [6]),
    hung("writer", 13, [7, 8, 9, 10]),
  ].flatten()

  expect headings(fed_by_capture(turns)) == [
    "Overdue at writer (pid 13): 4 buffers, 12.0 MiB",
    "Overdue at thumbnailer, in 2 processes: 3 buffers, 9.0 MiB",
    "Overdue at thumbnailer (pid 12): 2 buffers, 6.0 MiB",
    "Overdue at thumbnailer (pid 10): 1 buffer, 3.0 MiB",
    "Overdue at encoder (pid 11): 3 buffers, 9.0 MiB",
  ]
}

type Inode = Int where 0 <= it <= 9
type Crowd = Int where 2 <= it <= 9

test "a stage's total counts each buffer once, whoever shares it and whatever is shown" (
  crowd: Crowd,
  shared: List<(u8, Inode)>,
  shows_all: Bool,
) {
  var inodes = List.filled_by(crowd, index => List.filled(1, 100 + index))
  for (choice, inode) in shared { inodes[Int(choice) % crowd].push(inode) }

  kept = List.filled_by(crowd, index => hung("thumbnailer", 10 + index, inodes[index])).flatten()

  // A shared buffer is only overdue at a stage that was seen to let go of another.
  released = Turn { ..kept[0], inode: 99, from: 1500, to: 1600 }
  count = Set.of(inodes.flatten()).size
  expect headings(fed_by_capture(kept + [released]), shows_all)[0]
    == "Overdue at thumbnailer, in {crowd} processes: {count} buffers, {3 * count}.0 MiB"
}

// The process has had this buffer of 1 MiB since before the watch.
fn scratch(stage: Str, pid: Int, inode: Int) -> Turn {
  Turn { holder: Process { stage, pid }, inode, name: "scratch" }
}

test "stopping a stage is stopping the processes that its heading counts, shown or not" {
  (shows_all, section_count) = each((false, 5), (true, 7))
  owned = [11, 12, 13, 14, 15, 16, 17, 30].map(pid => scratch("thumbnailer", pid, 100 + pid))
  text = report_of(
    watch(hung_thumbnailers(7) + [scratch("capture", 2, 102)] + owned, pause: 50),
    shows_all,
  )
  expect text.contains("""
    Overdue at thumbnailer, in 7 processes: 7 buffers, 21.0 MiB
      Stopping them would free 14 buffers, 28.0 MiB

    Overdue at thumbnailer (pid 11): 1 buffer, 3.0 MiB
    """)

  expect text.count("\n  Stopping it would free 2 buffers, 4.0 MiB\n") == section_count
  expect text.count("Stopping") == section_count + 1
}

type Sharer = Int where 0 <= it <= 9

// The pids 10 to 16 are blamed. 17 and 18 are idle thumbnailers, and 19 is another stage.
test "a shared buffer is freed just if all that hold it are stopped" (
  shares: List<(Sharer, Inode)>,
  shows_all: Bool,
) {
  lost =
    fed_by_capture(List.filled_by(7, index => hung("thumbnailer", 10 + index, [index])).flatten())
  shared = shares.map(((sharer, inode)) => {
    scratch(if sharer < 9 { "thumbnailer" } else { "writer" }, 10 + sharer, 100 + inode)
  })

  // Each range of processes has a frame for each, and the scratch buffers that no other has.
  ranges = [(0, 7)] + List.filled_by(if shows_all { 7 } else { 5 }, index => (index, index + 1))
  expected = ranges.map(((first, until)) => {
    kept = Set.of(shares.filter(it => not (first <= it.0 < until)).map(it => it.1))
    own = Set.of(shares.map(it => it.1)).difference(kept).size
    frames = until - first
    "{(frames + own).with_noun("buffer", "buffers")}, {3 * frames + own}.0 MiB"
  })

  lines = report_of(watch(lost + shared, pause: 50), shows_all)
    .lines()
    .filter_map(line => copy try line.cut_text(" would free ").1)
  expect lines == expected
}

data Loan { inode: Int, at: Int }

const owner = Process { stage: "camera", pid: 10 }
const mapper = Process { stage: "camera", pid: 11 }
const borrower = Process { stage: "camera", pid: 12 }

fn lent(loans: [Loan], holder: Process = borrower, work: Int = 25) -> List<Turn> {
  loans.map(it => Turn { holder, inode: it.inode, from: it.at, to: it.at + work })
}

const three_in_use = List.filled_by(300, index => Loan { inode: index % 3, at: index * 100 / 3 })

// The owner has lent each of its eight buffers before the watch, and the mapper keeps them all.
fn pool_camera() -> List<Turn> { idle_pool(owner) + idle_pool(mapper) + lent(three_in_use) }

test "a pool's spares aren't overdue at a process that has the name of one which lets go" {
  text = report_of(watch(pool_camera(), pause: 50))
  expect text.contains("\"frame\": fixed pool\n") and text.ends_with("No buffer is overdue.\n")
}

test "but one that isn't returned is" {
  turns = pool_camera() + [Turn { holder: borrower, inode: 7, from: 2000 }]
  expect headings(turns) == ["Overdue at camera (pid 12): 1 buffer, 1.0 MiB"]
}

test "and so is a loan to a worker that hung on it, while its peers return theirs" {
  stuck = Turn { holder: mapper, inode: 7, from: each(0, 2000) }
  expect blamed(idle_pool(owner) + [stuck] + lent(three_in_use)) == [11]
}

type InUse = Int where 1 <= it <= 8
type LoanPeriod = Int where 100 <= it <= 3000
type Time = Int where 0 <= it <= 10_000
type Work = Int where 50 <= it <= 90
type Name = Int where 0 <= it <= 2

test "no choice of names gets a healthy pool's holder blamed" (
  in_use: InUse,
  period: LoanPeriod,
  first_loan: Time,
  last_loan: Time,
  work: Work,
  is_cached: Bool,
  cached_from: Time,
  names: [Name; 3],
  first_pid: Name,
) {
  loans =
    List.filled_by(10_000 / period, it => Loan { inode: it % in_use, at: first_loan + it * period })

  // The owner, the mapper and the borrower have the drawn names, and then all different ones.
  counts = [names, [0, 1, 2]].map(suffixes => {
    holders = List.filled_by(3, at => Process {
      stage: "stage-{suffixes[at]}",
      pid: 10 + (first_pid + at) % 3,
    })

    cached = idle_pool(holders[1], from: cached_from).filter(_ => is_cached)
    blamed(
      idle_pool(holders[0])
        + cached
        + lent(loans.filter(it => it.at <= last_loan), holders[2], work)
    ).size
  })

  expect counts[0] <= counts[1]
}

test "even if a loan was out when the watch began, and none is repeated" {
  loans = [Loan { inode: 0, at: 0 }, Loan { inode: 1, at: 100 }]
  expect blamed(idle_pool(owner) + lent(loans, work: 50)) == []
}

test "nor does having a pool of its own, and the name of a stage that releases its frames" {
  passing = frames([Leg { holder: writer, work: 100 }], regularly(200, 100, 10_100))

  from = each(0, 500, 5000)
  pool = idle_pool(Process { stage: "writer", pid: 20, from }, first_inode: 160, from: from)
  expect blamed(fed_by_capture(passing) + pool) == []
}
