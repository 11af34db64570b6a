// A pool is set apart from a leak by its name or by its reuse, and takes no part of the leak along.
import random
import ./findings
import ./rig/cameras {
  Leg, cached_pool, filtered_leak, frames, fresh_frames, leaking, leaking_all, lent_pool, named,
  pooled_frames, quick_legs, regularly, three_stages, trip, usual_legs,
}
import ./rig/reports { Summary, blames, outline, report_of, summaries, summary }
import ./rig/turns { Turn, capture, encoder, end, filter, never_ends, play, watch, writer }
import ./trend { Trend }

// A new buffer of 256 KiB every `period`, with inodes from 100.
fn small_frames(name: Str, legs: [Leg], period: Int) -> List<Turn> {
  named(frames(legs, regularly(period), first_inode: 100), name, 256 << 10)
}

// Eight buffers of 3 MiB, of which one is lent every `period`.
fn large_pool(name: Str, legs: [Leg], period: Int = 33) -> List<Turn> {
  named(lent_pool(legs, regularly(period)), name, 3 << 20)
}

// Returns the lines that give the total, the verdicts, the sizes and who is blamed.
fn key_lines(text: Str) -> List<Text> {
  lines = text.lines()
    .filter(line => ["Alive", "\"", "  alive", "Overdue"].any(it => line.starts_with(it)))
  lines.map(line => copy line.trim())
}

fn leak_beside_pool(leak_label: Str, pool_label: Str) -> List<Text> {
  [
    "Alive at the end: 29 buffers, 29.3 MiB.",
    "\"{leak_label}\": GROWING LEAK",
    "alive    21 buffers, 5.3 MiB (2 at first, 19 new, 0 released)",
    "\"{pool_label}\": fixed pool",
    "alive    8 buffers, 24.0 MiB (8 at first, 0 new, 0 released)",
    "Overdue at encoder (pid 11): 19 buffers, 4.8 MiB",
  ]
}

test "an idle pool with a digit in its name isn't part of a leak" {
  legs = [Leg { holder: encoder, work: 0, linger: never_ends }]
  turns = large_pool("h264-refpool", legs) + small_frames("h264-snapshot", legs, 500)
  text = report_of(watch(turns), shows_all: true)
  expect key_lines(text) == leak_beside_pool("h264-snapshot", "h264-refpool")
  expect text.contains("Kept alive: 19 by a mapping\n") and text.count("h264-refpool") == 1
}

test "a circulating pool with a digit in its name isn't part of a leak" {
  (pooled, lost) = each(
    ("cam0-pool", "cam0-snapshot"),
    ("1080p-pool", "360p-thumbnail"),
    ("nv12-pool-#", "nv12-snapshot-#"),
  )

  turns = large_pool(pooled, quick_legs) + leaking_all(small_frames(lost, quick_legs, 500), encoder)
  expect key_lines(report_of(watch(turns)))
    == leak_beside_pool(lost.replace("#", "*"), pooled.replace("#", "*"))
}

// Replaces each % with the buffer's own ending, like those from Python's mkstemp.
fn with_random_endings(turns: [Turn], seed: Int) -> List<Turn> {
  turns.map(turn => {
    var rng = random.new(seed * 1000 + turn.inode), ending = ""
    for _ in 0..8 {
      ending.push("abcdefghijklmnopqrstuvwxyz0123456789_"[rng.below(37)])
    }

    Turn { ..turn, name: turn.name.replace("%", ending) }
  })
}

test "an idle pool isn't part of a leak, though no separator comes before their random endings" {
  legs = [Leg { holder: encoder, work: 0, linger: never_ends }]
  turns = with_random_endings(
    large_pool("refpool%", legs) + small_frames("snapshot%", legs, 500),
    each(0..10),
  )
  expect key_lines(report_of(watch(turns))) == leak_beside_pool("snapshot*", "refpool*")
}

test "a circulating pool is apart from a leak that has its name" {
  (pooled, lost) = each(("frame", "frame"), ("cam0", "cam1"))
  turns = large_pool(pooled, quick_legs) + leaking_all(small_frames(lost, quick_legs, 500), encoder)
  expect key_lines(report_of(watch(turns))) == leak_beside_pool(lost, pooled)
}

// A pool's owner keeps its buffers open or hands them over, a later stage may keep them mapped too,
// and the lending may stop early or start late.
type Lending = kept_open | handed_over | cached | stops_early | starts_late

fn pool_of(lending: Lending, legs: [Leg], period: Int) -> List<Turn> {
  turns = large_pool("frame", legs, period)
  match lending {
    :kept_open => turns
    :handed_over =>
      small_frames("frame", legs, period).map(it => Turn { ..it, inode: it.inode % 8 })
    :cached => leaking_all(large_pool("frame", legs, period), encoder)
    :stops_early => turns.filter(turn => turn.from < 36 * period)
    :starts_late => turns.map(turn => Turn { ..turn, from: turn.from + 3000, to: turn.to + 3000 })
  }
}

type Work = Int where 25 <= it <= 100
type LoanPeriod = Int where 50 <= it <= 150
type LossPeriod = Int where 200 <= it <= 1000
type Laps = Int where 0 <= it <= 2

test "a pool and a leak with one name come out just as each does alone" (
  lending: Lending,
  work: Work,
  loan_period: LoanPeriod,
  loss_period: LossPeriod,
  laps: Laps,
  keeper: u8,
) {
  set_time_limit(120s)
  legs = three_stages(work, work, work)
  lost = if laps == 0 {
    leaking_all(small_frames("frame", legs, loss_period), legs[keeper % 3].holder)
  } else {
    small_frames("frame", filtered_leak(laps, work), loss_period)
  }

  pooled = pool_of(lending, legs, loan_period)
  expect populations_in(pooled + lost) == populations_in(lost) + populations_in(pooled)
}

// Returns each population's paragraph, with its verdict, counts, size, route and holders.
fn populations_in(turns: [Turn]) -> List<Text> {
  text = report_of(watch(turns), shows_all: true)
  text.split_text("\n\n").filter(it => it.starts_with("\"")).map(it => copy it)
}

test "a pool that's mostly in sockets at the end doesn't hide the leak" {
  legs = three_stages(25, 25, 25)
  lost = leaking_all(small_frames("frame", legs, 342), capture)
  expect outline(watch(pool_of(:handed_over, legs, 50) + lost)).verdicts
    == ["GROWING LEAK", "fixed pool"]
}

test "a leak whose buffers come back to a stage has no pool" {
  legs = filtered_leak(each(1, 2, 10), work: each(10, 100))
  expect outline(watch(small_frames("frame", legs, 100))).verdicts == ["GROWING LEAK"]
}

test "a leak whose buffers all keep circulating has no pool" {
  legs = three_stages(100, 100, 100).repeat(40)
  expect outline(watch(small_frames("frame", legs, 500))).verdicts == ["GROWING LEAK"]
}

test "a long ring isn't a pool and a leak, though its oldest frames are read twice" {
  reading = [Leg { holder: writer, work: 100 }, Leg { holder: filter, work: 100 }]
  legs = [Leg { holder: capture, work: 8000 }] + reading.repeat(2)
  turns = frames(legs, regularly(100, from: -end))
  expect outline(watch(turns)).verdicts == ["steady turnover"]
}

test "a pool isn't blamed for a leak that has its name and its holders" {
  leak = leaking_all(fresh_frames(), writer)
  found = Summary { verdict: :growing, blamed: blames(writer, 1, 29) }
  expect summaries(play(cached_pool() + leak)) == [found]
  expect summaries(play(pooled_frames() + leak)) == [found, Summary { verdict: :fixed }]
}

test "an idle buffer stays with the leak only if it has the leak's holder" {
  idle = [Turn { holder: capture, inode: 105 }, Turn { holder: writer, inode: 106 }]
  ledger = play(pooled_frames() + idle + leaking_all(fresh_frames(), writer))
  expect findings.of(ledger, 1000)[1].population.buffers.map(it => it.id.inode)
    == [101, 102, 103, 104, 105]
}

test "a pool that's created during the watch adds nothing to the case for a leak" {
  pool = pooled_frames().map(turn => Turn { ..turn, from: turn.from + 800, to: turn.to + 800 })
  late_leak = leaking(fresh_frames(), writer, inode => inode > 20)
  expect summaries(play(pool + late_leak))
    == [summary(play(late_leak)), Summary { verdict: :fixed }]
  expect summary(play(late_leak)).verdict is :undecided
}

// Returns each population's verdict, and how many buffers it has.
fn verdicts_and_sizes(turns: [Turn]) -> List<(Trend, Int)> {
  ledger = play(turns)
  findings.of(ledger, 1000).map(it => (it.verdict, Int(it.population.buffers.size)))
}

// The buffer makes some trips, and the writer keeps it after the last.
fn loss(inode: Int, at: Int, rounds: Size = 1) -> List<Turn> {
  var turns = List.filled_by(rounds, round => trip(usual_legs, inode, at + round * 100)).flatten()
  turns[turns.size - 1].to = never_ends
  turns
}

// Sixteen losses, from 600 ms on.
fn leak(rounds: Size = 1, first_inode: Int = 1) -> List<Turn> {
  List.filled_by(16, index => loss(first_inode + index, 600 + index * 200, rounds)).flatten()
}

test "a slow leak isn't cut in two because one of its buffers went round again" {
  (early, late) = each((2, 1), (1, 2))
  expect verdicts_and_sizes(loss(1, 700, early) + loss(2, 1700) + loss(3, 3200, late))
    == [(:growing, 3)]
}

test "reused buffers that grow in number are part of the leak" {
  circling = leak(rounds: 40, first_inode: 101)
  expect verdicts_and_sizes(leak() + circling) == [(:growing, 32)]
}

test "where losses go round twice, a pool's buffer has to go round four times and stay in use" {
  resumed = loss(99, 3500)
  two_trips = trip(usual_legs, 99, 600) + trip(usual_legs, 99, 700)
  expect verdicts_and_sizes(leak(rounds: 2) + two_trips + resumed) == [(:growing, 17)]
  expect verdicts_and_sizes(leak(rounds: 2) + loss(99, 600, rounds: 4)) == [(:growing, 17)]
  expect verdicts_and_sizes(leak(rounds: 2) + two_trips + trip(usual_legs, 99, 800) + resumed)
    == [(:growing, 16), (:fixed, 1)]
}

test "an old buffer isn't a spare if it's overdue, or has been released" {
  old_one = Turn { holder: encoder, inode: 99, to: each(never_ends, 100) }
  expect verdicts_and_sizes(leak() + [old_one]) == [(:growing, 17)]
}
