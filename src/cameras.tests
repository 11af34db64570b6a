// Whole cameras, from the samples to the report. Each starts half a second before the watch.
import random
import ./rig/cameras {
  Leg, filtered_leak, frames, leaking_all, lent_pool, named, quick_legs, regularly, three_stages,
}
import ./rig/reports { history_of, outline, report_of }
import ./rig/turns {
  Process, Turn, capture, encoder, end, filter, never_ends, prerecord, preview, watch, writer,
}

// A new buffer of 256 KiB every `period`, with inodes from 100.
fn small_frames(name: Str, legs: [Leg], period: Int) -> List<Turn> {
  named(frames(legs, regularly(period), first_inode: 100), name, 256 << 10)
}

// Eight buffers of 3 MiB, of which one is lent every `period`.
fn large_pool(name: Str, legs: [Leg], period: Int = 33) -> List<Turn> {
  named(lent_pool(legs, regularly(period)), name, 3 << 20)
}

// Returns the lines that give the total, the verdicts, the sizes and who is blamed.
fn key_lines(text: Str) -> List<Text> {
  lines = text.lines()
    .filter(line => ["Alive", "\"", "  alive", "Overdue"].any(it => line.starts_with(it)))
  lines.map(line => copy line.trim())
}

fn leak_beside_pool(leak_label: Str, pool_label: Str) -> List<Text> {
  [
    "Alive at the end: 29 buffers, 29.3 MiB.",
    "\"{leak_label}\": GROWING LEAK",
    "alive    21 buffers, 5.3 MiB (2 at first, 19 new, 0 released)",
    "\"{pool_label}\": fixed pool",
    "alive    8 buffers, 24.0 MiB (8 at first, 0 new, 0 released)",
    "Overdue at encoder (pid 11): 19 buffers, 4.8 MiB",
  ]
}

test "an idle pool with a digit in its name isn't part of a leak" {
  legs = [Leg { holder: encoder, work: 0, linger: never_ends }]
  turns = large_pool("h264-refpool", legs) + small_frames("h264-snapshot", legs, 500)
  text = report_of(watch(turns), shows_all: true)
  expect key_lines(text) == leak_beside_pool("h264-snapshot", "h264-refpool")
  expect text.contains("Kept alive: 19 by a mapping\n") and text.count("h264-refpool") == 1
}

test "nor is a circulating one" {
  (pooled, lost) = each(
    ("cam0-pool", "cam0-snapshot"),
    ("1080p-pool", "360p-thumbnail"),
    ("nv12-pool-#", "nv12-snapshot-#"),
  )

  expect key_lines(
    report_of(
      watch(
        large_pool(pooled, quick_legs) + leaking_all(small_frames(lost, quick_legs, 500), encoder)
      )
    )
  ) == leak_beside_pool(lost.replace("#", "*"), pooled.replace("#", "*"))
}

test "a leak with counters or random endings in its names is one leak" {
  set_time_limit(120s)
  (form, label) = each(
    ("frame-#", "frame-*"),
    ("frame-#-y", "frame-*-y"),
    ("shm-MIXED", "shm-*"),
    ("shm-HEX", "shm-*"),
    ("frame-PAIR", "frame-*"),
  )

  turns = leaking_all(small_frames(form, quick_legs, 33), encoder).map(turn => {
    var rng = random.new(turn.inode)
    name = turn.name
      .replace("MIXED", rng.below(36.pow(6)).to_radix(36, 6))
      .replace("HEX", rng.below(1 << 32).hex(8))
      .replace("PAIR", "{turn.inode / 2}")
    Turn { ..turn, name }
  })

  expect outline(watch(turns)).verdicts == ["\"{label}\": GROWING LEAK"]
}

// Replaces each % with the buffer's own ending, like those from Python's mkstemp.
fn with_random_endings(turns: [Turn], seed: Int) -> List<Turn> {
  turns.map(turn => {
    var rng = random.new(seed * 1000 + turn.inode), ending = ""
    for _ in 0..8 {
      ending.push("abcdefghijklmnopqrstuvwxyz0123456789_"[rng.below(37)])
    }

    Turn { ..turn, name: turn.name.replace("%", ending) }
  })
}

test "an idle pool isn't part of a leak, though no separator comes before their random endings" {
  legs = [Leg { holder: encoder, work: 0, linger: never_ends }]
  turns = with_random_endings(
    large_pool("refpool%", legs) + small_frames("snapshot%", legs, 500),
    each(0..10),
  )
  expect key_lines(report_of(watch(turns))) == leak_beside_pool("snapshot*", "refpool*")
}

test "a circulating pool is apart from a leak that has its name" {
  (pooled, lost) = each(("frame", "frame"), ("cam0", "cam1"))
  expect key_lines(
    report_of(
      watch(
        large_pool(pooled, quick_legs) + leaking_all(small_frames(lost, quick_legs, 500), encoder)
      )
    )
  ) == leak_beside_pool(lost, pooled)
}

// A pool's owner keeps its buffers open or hands them over, a later stage may keep them mapped too,
// and the lending may stop early or start late.
type Lending = kept_open | handed_over | cached | stops_early | starts_late

fn pool_of(lending: Lending, legs: [Leg], period: Int) -> List<Turn> {
  turns = large_pool("frame", legs, period)
  match lending {
    :kept_open => turns
    :handed_over =>
      small_frames("frame", legs, period).map(it => Turn { ..it, inode: it.inode % 8 })
    :cached => leaking_all(large_pool("frame", legs, period), encoder)
    :stops_early => turns.filter(turn => turn.from < 36 * period)
    :starts_late => turns.map(turn => Turn { ..turn, from: turn.from + 3000, to: turn.to + 3000 })
  }
}

type Work = Int where 25 <= it <= 100
type LoanPeriod = Int where 50 <= it <= 150
type LossPeriod = Int where 200 <= it <= 1000
type Laps = Int where 0 <= it <= 2

test "a pool and a leak with one name come out just as each does alone" (
  lending: Lending,
  work: Work,
  loan_period: LoanPeriod,
  loss_period: LossPeriod,
  laps: Laps,
  keeper: u8,
) {
  set_time_limit(120s)
  legs = three_stages(work, work, work)
  lost = if laps == 0 {
    leaking_all(small_frames("frame", legs, loss_period), legs[keeper % 3].holder)
  } else {
    small_frames("frame", filtered_leak(laps, work), loss_period)
  }

  pooled = pool_of(lending, legs, loan_period)
  expect populations_in(pooled + lost) == populations_in(lost) + populations_in(pooled)
}

// Returns each population's paragraph, with its verdict, counts, size, route and holders.
fn populations_in(turns: [Turn]) -> List<Text> {
  text = report_of(watch(turns), shows_all: true)
  text.split_text("\n\n").filter(it => it.starts_with("\"")).map(it => copy it)
}

test "a pool that's mostly in sockets at the end doesn't hide the leak" {
  legs = three_stages(25, 25, 25)
  lost = leaking_all(small_frames("frame", legs, 342), capture)
  expect outline(watch(pool_of(:handed_over, legs, 50) + lost)).verdicts
    == ["GROWING LEAK", "fixed pool"]
}

test "a leak whose buffers come back to a stage has no pool" {
  legs = filtered_leak(each(1, 2, 10), work: each(10, 100))
  expect outline(watch(small_frames("frame", legs, 100))).verdicts == ["GROWING LEAK"]
}

test "nor has one whose buffers all keep circulating" {
  legs = three_stages(100, 100, 100).repeat(40)
  expect outline(watch(small_frames("frame", legs, 500))).verdicts == ["GROWING LEAK"]
}

test "a long ring isn't a pool and a leak, though its oldest frames are read twice" {
  reading = [Leg { holder: writer, work: 100 }, Leg { holder: filter, work: 100 }]
  legs = [Leg { holder: capture, work: 8000 }] + reading.repeat(2)
  turns = frames(legs, regularly(100, from: -end))
  expect outline(watch(turns)).verdicts == ["steady turnover"]
}

test "a full ring that drops two seconds of frames at a time isn't a leak" {
  turns = List.filled_by(250, inode => {
    from = inode * 100 - 15_000
    Turn { holder: prerecord, inode, from, to: (from + 12_800).round_up(2000) + 300 }
  })

  expect outline(watch(turns)).verdicts == ["steady turnover"]
}

const note = "  note     too quick to follow; order and times are guesses (try a shorter --every)"

// Returns the stages on the first route, and whether the note follows it.
fn route_in(text: Str) -> (List<Text>, Bool) {
  lines = text.lines()
  at = lines.find_where(line => line.starts_with("  route")) else panic("there's a route")
  stops = lines[at].trim_prefix("  route    ").split_text(" -> ")
  (stops.map(stop => copy stop.cut(' ').0), lines[at + 1] == note)
}

test "a stage that lets go late is still after the one that never does" {
  ledger = watch(
    leaking_all(
      small_frames("frame", quick_legs[..2] + [Leg { holder: prerecord, work: 2000 }], 33),
      encoder,
    )
  )
  text = report_of(ledger, shows_all: true)
  expect route_in(text).0.last_items(2) == ["encoder", "prerecord"]
  expect text.count("Overdue at") == 1 and text.contains("Overdue at encoder")
  expect text.count("encoder -> prerecord\n") == text.count("mapping at")

  history = history_of(ledger)
  expect not history.split_text("\n\n").any(entry => is_backwards(entry, encoder, prerecord))
}

test "quick stages get the note, and a shorter pause finds their route" {
  set_time_limit(120s)
  turns = if each(true, false) {
    leaking_all(small_frames("frame", quick_legs, 33), encoder)
  } else {
    large_pool("frame", quick_legs)
  }

  expect route_in(report_of(watch(turns))).1
  expect route_in(report_of(watch(turns, pause: 1))).0 == ["capture", "encoder", "writer"]
}

test "slow stages get no note" {
  legs = three_stages(100, 100, 100)
  turns = each(
    small_frames("frame", legs, 100),
    leaking_all(small_frames("frame", legs, 100), encoder),
    pool_of(:kept_open, legs, 100),
    pool_of(:handed_over, legs, 100),
  )

  expect route_in(report_of(watch(turns))) == (["capture", "encoder", "writer"], false)
}

test "a stage that keeps a pool mapped has the place that its first trips showed" {
  legs = three_stages(100, 100, 100)
  turns = leaking_all(large_pool("frame", legs, 200), writer)
  expect route_in(report_of(watch(turns))) == (["capture", "encoder", "writer"], false)
}

test "if it had the pool mapped before the watch, its place is a guess" {
  turns = leaking_all(large_pool("frame", three_stages(20, 100, 20)), writer)
  expect route_in(report_of(watch(turns))).1
}

test "slow stages that always appear together get the note" {
  legs = [
    Leg { holder: capture, work: 100 },
    Leg { holder: encoder, work: 0, linger: 200 },
    Leg { holder: writer, work: 100 },
  ]

  expect route_in(report_of(watch(small_frames("frame", legs, 100)))).1
}

test "a frame that comes back to its producer on the way makes one trip" {
  text = report_of(watch(small_frames("frame", filtered_leak(1), each(33, 500))))
  expect route_in(text) == (["capture", "filter", "capture", "encoder"], false)
}

type Tick = Int where 1 <= it <= 80

table Linger | ms: Int {
  not_at_all | 0
  briefly    | 50
  long       | 400
  for_good   | never_ends
}

// The stages aren't in the order of their pids, so that can't stand in for the true one.
const true_order: List<Process> = [writer, capture, preview, encoder]

// Whether the samples saw both stages with one buffer, and the first of them sooner.
fn was_shown(first: Process, second: Process, turns: [Turn]) -> Bool {
  var seen_at = Map<(Process, Int), Int>()
  for turn in turns {
    at = max(turn.from, 0).round_up(23)
    if at < turn.to and at <= end { seen_at[(turn.holder, turn.inode)] = at }
  }

  seen_at.any(
    (key, at) => key.0 == first and seen_at.get((second, key.1)) is some(later) and at < later
  )
}

fn is_backwards(text: Str, first: Process, second: Process) -> Bool {
  (text.cut_text(second.stage).1 else "").contains(first.stage)
}

test "an order that was ever shown is never reversed, and a wrong route has the note" (
  drawn: [(Tick, Linger); 4],
  is_pooled: Bool,
) {
  set_time_limit(120s)
  legs = List.filled_by(4, at => Leg {
    holder: true_order[at],
    work: drawn[at].0,
    linger: drawn[at].1.ms,
  })

  turns = if is_pooled { large_pool("frame", legs, 200) } else { small_frames("frame", legs, 200) }
  ledger = watch(turns)
  text = report_of(ledger, shows_all: true)
  history = history_of(ledger)
  orders = text.lines()
      .filter_map(line => if line.contains(" -> ") { line.split_text("  ").last() } else { none })
    + history.split_text("\n\n").list()
  stated = text.split_text("\n\n")
    .filter(it => not it.contains(note))
    .flat_map(it => it.lines())
    .filter(line => line.starts_with("  route"))

  for at, first in true_order {
    for second in true_order[at + 1..] {
      expect stated.filter(it => is_backwards(it, first, second)) == []
      if not is_pooled and was_shown(first, second, turns) {
        expect orders.filter(it => is_backwards(it, first, second)) == []
      }
    }
  }
}
