// Stages that have many processes. Each case is watched for 10 s, with a patience of 1 s.
import ./findings
import ./ledger { Ledger }
import ./report { Report }
import ./rig { buffer_id, never_ends }
import ./sample { Extent, ProcessId, ProcessInfo, Reference, Sample }

// A process has a buffer open, from one time until just before another.
data Job { inode: Int, from: Int, to: Int = never_ends, name: Text = "frame", bytes: u64 = 3 << 20 }

// It runs from `start` to the end of the watch.
data Worker { stage: Text, pid: Int, start: Int = 0, jobs: List<Job> }

fn watch(workers: [Worker]) -> Ledger {
  var ledger = Ledger()
  for now in 0..=10_000 by 50 {
    var processes = Map<ProcessId, ProcessInfo>(), references = List<Reference>()
    for worker in workers.filter(it => it.start <= now) {
      process = ProcessId { pid: worker.pid, started: 0 }
      processes[process] = ProcessInfo { stage: worker.stage, parent_pid: 1 }
      for job in worker.jobs.filter(it => it.from <= now < it.to) {
        references.push(Reference {
          process,
          via: :descriptor(3),
          buffer: buffer_id(job.inode),
          name: job.name,
          extent: Extent { bytes: job.bytes },
        })
      }
    }

    ledger.record(Sample.of(processes, references), now)
  }

  ledger
}

// Returns the last holder's pid for each overdue buffer.
fn blamed(workers: [Worker]) -> List<Int> {
  ledger = watch(workers)
  findings.of(ledger, 1000).flat_map(it => it.overdue.map(late => late.last_holder.pid)).sorted()
}

// Every `period`, a new process makes `count` frames, and hangs.
fn snapshots(period: Int, count: Size = 1) -> List<Worker> {
  List.filled_by(10_000 / period, index => {
    start = (index + 1) * period
    jobs = List.filled_by(count, it => Job { inode: 100 + index * count + it, from: start })
    Worker { stage: "snapshot", pid: 100 + index, start, jobs }
  })
}

fn idle_pool(stage: Str, pid: Int, start: Int = 0) -> Worker {
  Worker {
    stage,
    pid,
    start,
    jobs: List.filled_by(8, it => Job { inode: pid * 8 + it, from: start }),
  }
}

test "frames that are each kept by a new process are overdue, and an older process's pool isn't" {
  expect blamed(snapshots(500) + [idle_pool("snapshot", 2)]) == List.filled_by(17, it => 100 + it)
}

type Period = Int where 250 <= it <= 1200
type Count = Int where 1 <= it <= 3

test "as much of a leak is overdue if new processes share it as if one keeps it all" (
  period: Period,
  count: Count,
  shift_size: Count,
) {
  many = snapshots(period, count)
  shifts = many.chunks(shift_size).map(it => Worker { ..it[0], jobs: it.flat_map(one => one.jobs) })
  alone = Worker { ..many[0], jobs: many.flat_map(it => it.jobs) }
  overdue = blamed(shifts + [idle_pool("snapshot", 2)])
  expect overdue.size == blamed([alone]).size and not overdue.has(2)
}

test "a new process's pool isn't overdue if it's another stage that keeps gaining" {
  passing =
    snapshots(500).map(it => Worker { ..it, jobs: [Job { ..it.jobs[0], to: it.start + 100 }] })
  kept = passing.map(it => Job { inode: it.jobs[0].inode, from: it.start + 100 })
  others = [Worker { stage: "encoder", pid: 3, jobs: kept }, idle_pool("snapshot", 2, start: 2000)]
  expect Set.of(blamed(passing + others)) == Set.of([3])
}

fn report_of(workers: [Worker], shows_all: Bool) -> Text {
  ledger = watch(workers)
  Report { ledger, shows_all }.text(findings.of(ledger, 1000))
}

// Returns the lines that head the overdue buffers, and any that stands for sections left out.
fn headings(workers: [Worker], shows_all: Bool = false) -> List<Text> {
  text = report_of(workers, shows_all)
  first_lines = text.split_text("\n\n").map(paragraph => copy paragraph.cut('\n').0)
  first_lines.filter(line => line.starts_with("Overdue") or line.starts_with("  ..."))
}

// It's handed these frames after 2 s, and hangs.
fn hung(stage: Str, pid: Int, inodes: [Int]) -> Worker {
  Worker { stage, pid, start: 1000, jobs: inodes.map(inode => Job { inode, from: 2000 }) }
}

fn fed_by_capture(workers: [Worker]) -> List<Worker> {
  jobs =
    workers.flat_map(it => it.jobs).map(job => Job { ..job, from: job.from - 100, to: job.from })
  workers + [Worker { stage: "capture", pid: 2, jobs }]
}

fn thumbnailers(count: Size) -> List<Worker> {
  fed_by_capture(List.filled_by(count, index => hung("thumbnailer", 10 + count - index, [index])))
}

fn thumbnailer_sections(count: Size) -> List<Text> {
  List.filled_by(count, index => "Overdue at thumbnailer (pid {11 + index}): 1 buffer, 3.0 MiB")
}

test "a stage's processes come under one total, and five of them are shown" {
  total: List<Text> = ["Overdue at thumbnailer, in 7 processes: 7 buffers, 21.0 MiB"]
  expect headings(thumbnailers(7))
    == total + thumbnailer_sections(5) + ["  ... and 2 more (--all lists them)"]
  expect headings(thumbnailers(7), shows_all: true) == total + thumbnailer_sections(7)
  expect headings(thumbnailers(5))[1..] == thumbnailer_sections(5)
  expect headings(thumbnailers(1)) == thumbnailer_sections(1)
}

test "stages go by their overdue bytes, and then by their lowest pid" {
  workers = [
    hung("encoder", 11, [1, 2, 3]),
    hung("thumbnailer", 12, [4, 5]),
    hung("thumbnailer", 10, [6]),
    hung("writer", 13, [7, 8, 9, 10]),
  ]

  expect headings(fed_by_capture(workers)) == [
    "Overdue at writer (pid 13): 4 buffers, 12.0 MiB",
    "Overdue at thumbnailer, in 2 processes: 3 buffers, 9.0 MiB",
    "Overdue at thumbnailer (pid 12): 2 buffers, 6.0 MiB",
    "Overdue at thumbnailer (pid 10): 1 buffer, 3.0 MiB",
    "Overdue at encoder (pid 11): 3 buffers, 9.0 MiB",
  ]
}

type Inode = Int where 0 <= it <= 9
type Crowd = Int where 2 <= it <= 9

test "a stage's total counts each buffer once, whoever shares it and whatever is shown" (
  crowd: Crowd,
  shared: List<(u8, Inode)>,
  shows_all: Bool,
) {
  var inodes = List.filled_by(crowd, index => List.filled(1, 100 + index))
  for (choice, inode) in shared { inodes[Int(choice) % crowd].push(inode) }

  var workers = List.filled_by(crowd, index => hung("thumbnailer", 10 + index, inodes[index]))

  // A shared buffer is only overdue at a stage that was seen to let go of another.
  workers[0].jobs.push(Job { inode: 99, from: 1500, to: 1600 })
  count = Set.of(inodes.flatten()).size
  expect headings(fed_by_capture(workers), shows_all)[0]
    == "Overdue at thumbnailer, in {crowd} processes: {count} buffers, {3 * count}.0 MiB"
}

// The process has had this buffer of 1 MiB since before the watch.
fn with_scratch(worker: Worker, inode: Int) -> Worker {
  scratch = Job { inode, from: 0, name: "scratch", bytes: 1 << 20 }
  Worker { ..worker, start: 0, jobs: worker.jobs + [scratch] }
}

test "stopping a stage is stopping the processes that its heading counts, shown or not" {
  (shows_all, section_count) = each((false, 5), (true, 7))
  workers =
    (thumbnailers(7) + [hung("thumbnailer", 30, [])]).map(it => with_scratch(it, 100 + it.pid))
  text = report_of(workers, shows_all)
  expect text.contains("""
    Overdue at thumbnailer, in 7 processes: 7 buffers, 21.0 MiB
      Stopping them would free 14 buffers, 28.0 MiB

    Overdue at thumbnailer (pid 11): 1 buffer, 3.0 MiB
    """)

  expect text.count("\n  Stopping it would free 2 buffers, 4.0 MiB\n") == section_count
  expect text.count("Stopping") == section_count + 1
}

type Sharer = Int where 0 <= it <= 9

// The pids 10 to 16 are blamed. 17 and 18 are idle thumbnailers, and 19 is another stage.
test "a shared buffer is freed just if all that hold it are stopped" (
  shares: List<(Sharer, Inode)>,
  shows_all: Bool,
) {
  var workers = fed_by_capture(List.filled_by(10, index => {
    hung(
      if index < 9 { "thumbnailer" } else { "writer" },
      10 + index,
      if index < 7 { [index] } else { [] },
    )
  }))

  for (sharer, inode) in shares { workers[sharer] = with_scratch(workers[sharer], 100 + inode) }

  // Each range of processes has a frame for each, and the scratch buffers that no other has.
  ranges = [(0, 7)] + List.filled_by(if shows_all { 7 } else { 5 }, index => (index, index + 1))
  expected = ranges.map(((first, end)) => {
    kept = Set.of(shares.filter(it => not (first <= it.0 < end)).map(it => it.1))
    own = Set.of(shares.map(it => it.1)).difference(kept).size
    frames = end - first
    "{(frames + own).with_noun("buffer", "buffers")}, {3 * frames + own}.0 MiB"
  })

  lines = report_of(workers, shows_all)
    .lines()
    .filter_map(line => copy try line.cut_text(" would free ").1)
  expect lines == expected
}

data Loan { inode: Int, at: Int }

// The first process owns eight buffers, and has lent each before the watch. The second keeps them
// all mapped, and the third has each loan for `work` ms.
fn pool_camera(loans: [Loan], work: Int = 25) -> List<Worker> {
  pool = List.filled_by(8, inode => Job { inode, from: 0, name: "pool" })
  lent = loans.map(it => Job { inode: it.inode, from: it.at, to: it.at + work, name: "pool" })
  [
    Worker { stage: "camera", pid: 10, jobs: pool },
    Worker { stage: "camera", pid: 11, jobs: pool },
    Worker { stage: "camera", pid: 12, jobs: lent },
  ]
}

const three_in_use = List.filled_by(300, index => Loan { inode: index % 3, at: index * 100 / 3 })

test "a pool's spares aren't overdue at a process that has the name of one which lets go" {
  text = report_of(pool_camera(three_in_use), shows_all: false)
  expect text.contains("\"pool\": fixed pool\n") and text.ends_with("No buffer is overdue.\n")
}

test "but one that isn't returned is" {
  var camera = pool_camera(three_in_use)
  camera[2].jobs.push(Job { inode: 7, from: 2000, name: "pool" })
  expect headings(camera) == ["Overdue at camera (pid 12): 1 buffer, 3.0 MiB"]
}

test "and so is a loan to a worker that hung on it, while its peers return theirs" {
  var camera = pool_camera(three_in_use)
  camera[1].jobs = [Job { inode: 7, from: each(0, 2000), name: "pool" }]
  expect blamed(camera) == [11]
}

type InUse = Int where 1 <= it <= 8
type LoanPeriod = Int where 100 <= it <= 3000
type Time = Int where 0 <= it <= 10_000
type Work = Int where 50 <= it <= 90
type Name = Int where 0 <= it <= 2

test "no choice of names gets a healthy pool's holder blamed" (
  in_use: InUse,
  period: LoanPeriod,
  first_loan: Time,
  last_loan: Time,
  work: Work,
  is_cached: Bool,
  cached_from: Time,
  names: [Name; 3],
  first_pid: Name,
) {
  loans =
    List.filled_by(10_000 / period, it => Loan { inode: it % in_use, at: first_loan + it * period })
  var camera = pool_camera(loans.filter(it => it.at <= last_loan), work)
  camera[1].jobs = camera[1].jobs.filter(_ => is_cached).map(it => Job { ..it, from: cached_from })
  for at, edit worker in camera { worker.pid = 10 + (first_pid + at) % 3 }

  apart = camera.map(it => Worker { ..it, stage: "stage-{it.pid}" })
  named = List.filled_by(3, at => Worker { ..camera[at], stage: "stage-{names[at]}" })
  expect blamed(named).size <= blamed(apart).size
}

test "even if a loan was out when the watch began, and none is repeated" {
  camera = pool_camera([Loan { inode: 0, at: 0 }, Loan { inode: 1, at: 100 }], work: 50)
  expect blamed([camera[0], camera[2]]) == []
}

test "nor does having a pool of its own, and the name of a stage that releases its frames" {
  passing =
    List.filled_by(50, inode => Job { inode, from: inode * 200 + 100, to: inode * 200 + 200 })
  stream = fed_by_capture([Worker { stage: "writer", pid: 3, jobs: passing }])
  expect blamed(stream + [idle_pool("writer", 20, start: each(0, 500, 5000))]) == []
}
