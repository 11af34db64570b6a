// Who is blamed, where processes with different jobs have one name and so are one stage.
import ./rig/cameras { Leg, fed_by_capture, frames, idle_pool, leaking, regularly, timed_ring }
import ./rig/reports {
  Summary, all_blame, blamed_pids, blames, lines_after, report_of, summaries, summary,
}
import ./rig/turns { Process, Turn, capture, play, sample_at, twin, watch, writer }

test "a full ring is healthy, even if its process has the name of a quicker one" {
  expect summary(play(timed_ring(twin, 20, 1500))) == Summary { verdict: :turnover }
}

type Work = Int where 10 <= it <= 200
type Age = Int where 10 <= it <= 5000

test "no process that lets go of every frame on time is blamed, whatever it's called" (
  work: Work,
  age: Age,
) {
  holder = each(twin, writer)
  expect summaries(play(timed_ring(holder, work, age))).all(it => it.blamed.is_empty())
}

test "a process with a quicker one's name is blamed if it's late by its own measure" {
  turns = leaking(timed_ring(twin, 20, 500), twin, inode => inode == 62)
  expect summary(play(turns)).blamed == blames(twin, 62, 62)
}

test "a later stage that runs the producer's program isn't taken for the owner" {
  // The twin has no finished hold to go by, and capture's ends only with its exit.
  turns = [Turn { holder: capture, inode: 1, from: 10 }, Turn { holder: twin, inode: 1, from: 50 }]
  var ledger = play(turns, 100)
  for now in [110, 4000] { ledger.record(sample_at(turns[1..], now), now) }

  expect all_blame(ledger) == blames(twin, 1, 1)
}

data Loan { inode: Int, at: Int }

const owner = Process { stage: "camera", pid: 10 }
const mapper = Process { stage: "camera", pid: 11 }
const borrower = Process { stage: "camera", pid: 12 }

fn lent(loans: [Loan], holder: Process = borrower, work: Int = 25) -> List<Turn> {
  loans.map(it => Turn { holder, inode: it.inode, from: it.at, to: it.at + work })
}

const three_in_use = List.filled_by(300, index => Loan { inode: index % 3, at: index * 100 / 3 })

// The owner has lent each of its eight buffers before the watch, and the mapper keeps them all.
fn pool_camera() -> List<Turn> { idle_pool(owner) + idle_pool(mapper) + lent(three_in_use) }

test "a pool's spares aren't overdue at a process that has the name of one which lets go" {
  text = report_of(watch(pool_camera(), pause: 50))
  expect text.contains("\"frame\": fixed pool\n") and text.ends_with("No buffer is overdue.\n")
}

test "a loan that isn't returned is overdue at the borrower, though all the processes have one name" {
  turns = pool_camera() + [Turn { holder: borrower, inode: 7, from: 2000 }]
  expect lines_after("Overdue at ", report_of(watch(turns, pause: 50)))
    == ["camera (pid 12): 1 buffer, 1.0 MiB"]
}

test "a loan is overdue at a worker that hung on it, while its peers return theirs" {
  stuck = Turn { holder: mapper, inode: 7, from: each(0, 2000) }
  expect blamed_pids(watch(idle_pool(owner) + [stuck] + lent(three_in_use), pause: 50)) == [11]
}

type InUse = Int where 1 <= it <= 8
type LoanPeriod = Int where 100 <= it <= 3000
type Time = Int where 0 <= it <= 10_000
type LoanLength = Int where 50 <= it <= 90
type Name = Int where 0 <= it <= 2

test "no choice of names gets a healthy pool's holder blamed" (
  in_use: InUse,
  period: LoanPeriod,
  first_loan: Time,
  last_loan: Time,
  work: LoanLength,
  is_cached: Bool,
  cached_from: Time,
  names: [Name; 3],
  first_pid: Name,
) {
  loans =
    List.filled_by(10_000 / period, it => Loan { inode: it % in_use, at: first_loan + it * period })

  // The owner, the mapper and the borrower have the drawn names, and then all different ones.
  counts = [names, [0, 1, 2]].map(suffixes => {
    holders = List.filled_by(3, at => Process {
      stage: "stage-{suffixes[at]}",
      pid: 10 + (first_pid + at) % 3,
    })

    cached = idle_pool(holders[1], from: cached_from).filter(_ => is_cached)
    borrowed = lent(loans.filter(it => it.at <= last_loan), holders[2], work)
    all_blame(watch(idle_pool(holders[0]) + cached + borrowed, pause: 50)).size
  })

  expect counts[0] <= counts[1]
}

test "a pool's owner with its borrower's name isn't blamed, though no loan is seen to be repeated" {
  loans = [Loan { inode: 0, at: 0 }, Loan { inode: 1, at: 100 }]
  expect blamed_pids(watch(idle_pool(owner) + lent(loans, work: 50), pause: 50)) == []
}

test "a process's own pool isn't overdue because others with its name release their frames" {
  passing = frames([Leg { holder: writer, work: 100 }], regularly(200, 100, 10_100))
  from = each(0, 500, 5000)
  pool = idle_pool(Process { stage: "writer", pid: 20, from }, first_inode: 160, from: from)
  expect blamed_pids(watch(fed_by_capture(passing) + pool, pause: 50)) == []
}
