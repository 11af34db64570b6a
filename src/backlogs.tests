// Cameras whose writer falls behind, or only seems to.
import random
import ./rig/cameras { Choice, Rate, arrivals, holding, idle_pool, named, written }
import ./rig/reports { Outline, healthy, lines_after, outline, report_of }
import ./rig/turns { Process, Turn, capture, end, never_ends, watch, writer }

// The writer takes its oldest frame, works for as long as `work` says, and closes it.
fn queued(arrived: [Int], work: fn(Int) -> Int) -> List<Turn> {
  var closed = List<Int>()
  for index, time in arrived {
    closed.push(max(time, closed.last() else time) + work(index))
  }

  written(arrived, index => closed[index])
}

test "a writer that takes 36 ms over each of 30 frames a second is a leak" {
  set_time_limit(120s)
  until = each(end, 60_000)
  expect outline(watch(queued(arrivals([30], until: until), _ => 36), until)).verdicts
    == ["GROWING LEAK"]
}

test "three writers that all fall behind are one leak, with nothing overdue" {
  arrived = arrivals([30])
  dealt = List.filled_by(3, first => {
    own = List.filled_by((arrived.size - first).ceil_div(3), index => arrived[first + 3 * index])
    queued(own, _ => 120).map(turn => Turn {
      ..turn,
      holder: if turn.holder == writer { Process { ..writer, pid: 21 + first } } else { capture },
      inode: first + 3 * turn.inode,
    })
  })

  // In 10.5 s, each gets 105 frames and finishes about 87.
  ledger = watch(dealt.flatten())
  expect outline(ledger) == Outline { verdicts: ["GROWING LEAK"] }
  expect lines_after("  held by  writer ", report_of(ledger)) == [
    "(pid 22): 19 by a descriptor",
    "(pid 21): 18 by a descriptor",
    "(pid 23): 18 by a descriptor",
  ]
}

test "a backlog comes before its writer's idle pool, and neither is overdue" {
  // In 10.5 s, 315 frames are made and 290 are finished.
  pool = named(idle_pool(writer, first_inode: 1000), "refpool", 3 << 20)
  ledger = watch(pool + named(queued(arrivals([30]), _ => 36), "frame", 3 << 20))
  expect outline(ledger) == Outline { verdicts: ["GROWING LEAK", `"refpool": fixed pool`] }
  expect lines_after("  alive    ", report_of(ledger)).map(line => copy line.cut_text(" (").0)
    == ["25 buffers, 75.0 MiB", "8 buffers, 24.0 MiB"]
}

test "a writer that releases its oldest frame on only most arrivals is a leak" {
  (released, out_of) = each((9, 10), (2, 3))
  arrived = arrivals([30])
  turns = written(arrived, index => {
    arrived.get(index / released * out_of + index % released + 1) else never_ends
  })

  expect outline(watch(turns)).verdicts == ["GROWING LEAK"]
}

test "a writer that loses every 30th frame beside a ring of 90 is a leak, whatever the rate does" {
  rates = each([15, 30], [30, 15], [15, 15], [30, 30])
  arrived = arrivals(rates, from: -9000)
  lost = each(0, 10, 20)
  turns = written(arrived, index => {
    if index % 30 == lost { never_ends } else { arrived.get(index + 90) else never_ends }
  })

  expect outline(watch(turns)).verdicts == ["GROWING LEAK"]
}

test "a backlog that drains again is a steady turnover" {
  arrived = arrivals([30])
  expect outline(watch(queued(arrived, index => if index == 75 { 1500 } else { 15 }))) == healthy

  phase = 10 * each(0..6)
  expect outline(watch(queued(arrived, index => if index % 60 == phase { 800 } else { 10 })))
    == healthy
}

test "a queue that only wavers isn't a leak" (seed: u32) {
  set_time_limit(120s)
  var rng = random.new(seed)
  work = List.filled_by(400, _ => 5 + rng.below(46))
  expect not outline(watch(queued(arrivals([30]), index => work[index]))).verdicts
    .has("GROWING LEAK")
}

type Base = Int where 0 <= it <= 100
type GainPeriod = Int where 100 <= it <= 2000

test "a stage that holds steadily more is a leak, whichever it releases and whatever the rate" (
  choice: Choice,
  base: Base,
  period: GainPeriod,
  rates: [Rate; 3],
) {
  set_time_limit(120s)
  arrived = arrivals(rates, from: -21_000)
  turns = holding(arrived, choice, time => base + max(time + 500, 0) / period)
  expect outline(watch(turns)).verdicts == ["GROWING LEAK"]
}

test "a slow backlog is a leak, even if its last gain waits for a frame at the slowest rate" {
  turns = holding(arrivals([9, 26, 5], from: -21_000), :oldest, time => max(time + 500, 0) / 1974)
  expect outline(watch(turns)).verdicts == ["GROWING LEAK"]
}

type Peak = Int where 0 <= it <= 9000

test "a stage that gives back all that it gained isn't a leak, however long it gained" (
  choice: Choice,
  peak: Peak,
  period: GainPeriod,
  rates: [Rate; 3],
) {
  set_time_limit(120s)
  turns = holding(
    arrivals(rates),
    choice,
    time => 1 + if time < peak { max(time, 0) / period } else { 0 },
  )
  expect not outline(watch(turns)).verdicts.has("GROWING LEAK")
}

test "a backlog that levels off isn't a leak" {
  level_at = each(3000, 5000, 7400)
  turns = holding(arrivals([30]), :oldest, time => 1 + (min(time, level_at) + 500) / 300)
  expect not outline(watch(turns)).verdicts.has("GROWING LEAK")
}

test "losses that have stopped aren't a backlog, though their stage has a new frame at the end" {
  arrived = arrivals([30])
  turns =
    written(arrived, index => if arrived[index] < 6000 { never_ends } else { arrived[index] + 40 })
  expect outline(watch(turns)).verdicts == ["turnover, but some buffers are left behind"]
}

test "a stall that's no longer than the patience isn't a leak, though it fills the watch" {
  turns = queued(arrivals([30], from: 0, until: 1000), _ => 1500)
  expect not outline(watch(turns, until: 1000)).verdicts.has("GROWING LEAK")
}

// There are 101 samples, 100 ms apart. Two holds last throughout, and others begin at these times.
fn builds(gains: [Millis], others: [Stint] = []) -> Bool {
  kept = ([0, 0] + gains).map(from => Stint { from, until: end })
  is_building(kept + others, List.filled_by(101, at => at * 100))
}

test "a backlog needs a gain in each quarter, the last of them before the last 2% of the watch" {
  expect builds([2500, 5000, 7500, 9800]) and builds([100, 2700, 5100, 7700])
  expect not builds([2600, 5000, 7500, 9500]) and not builds([2500, 5100, 7500, 9500])
  expect not builds([2500, 5000, 7600, 9500]) and not builds([2500, 5000, 7500, 9900])
}

test "a dip in just one sample doesn't interrupt a backlog" {
  (back_at, is_rising) = each((5600, true), (5700, false))
  swapped = [Stint { from: 0, until: 5500 }, Stint { from: back_at, until: end }]
  expect builds([2000, 4000, 6000, 8000], swapped) == is_rising
}
