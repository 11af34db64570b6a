// One stage's share makes a leak if it keeps gaining, whatever batches another frees. The share of
// a stage that has batches, a ring or a pool's loans doesn't.
import ./rig/cameras { Leg, frames, idle_pool, leaking, usual_start }
import ./rig/reports { Outline, healthy, outline }
import ./rig/turns { Process, Turn, capture, encoder, end, prerecord, preview, twin, watch, writer }

// It frees the frames that it has had for `age` ms, at `phase` and every `period` ms from then.
data Batcher { holder: Process = writer, age: Int = 0, period: Int, phase: Int = 0 }

fn Batcher.turn(self, inode: Int, from: Int) -> Turn {
  to = ((from + @age - @phase).floor_div(@period) + 1) * @period + @phase
  Turn { holder: @holder, inode, from, to }
}

// Capture makes 30 frames a second. The encoder has each for 25 ms, and passes it to the batcher.
fn batched(batcher: Batcher, from: Int = usual_start) -> List<Turn> {
  times = List.filled_by((end - from) * 30 / 1000 + 1, index => from + index * 1000 / 30)
  passed = frames([Leg { holder: capture, work: 3 }, Leg { holder: encoder, work: 25 }], times)
  passed + passed.filter(it => it.holder == encoder).map(it => batcher.turn(it.inode, it.to))
}

const encoder_leaks = Outline { verdicts: ["GROWING LEAK"], blamed: ["encoder"] }

test "an encoder that loses 2 frames a second is a leak, though the writer flushes in batches" {
  batcher = Batcher { period: each(2000, 3000, 4000), phase: 500 * each(0..8) }
  expect outline(watch(leaking(batched(batcher), encoder, it => it % 15 == 0))) == encoder_leaks
}

test "a writer that flushes in batches is a steady turnover, even just before a flush" {
  expect outline(watch(batched(Batcher { period: 4000, phase: 1989 }))) == healthy
}

test "a writer that leaves frames out of its flushes is blamed, and isn't a steady turnover" {
  batcher = Batcher { period: each(2000, 3000, 4000), phase: 500 * each(0..8) }
  found = outline(watch(leaking(batched(batcher), writer, it => it % 15 == 0)))
  expect found.blamed == ["writer"] and found.verdicts.size == 1
  expect found.verdicts[0] is "GROWING LEAK"
    | "new buffers, but no steady growth (watch for longer)"
    | "turnover, but some buffers are left behind"
}

type Age = Int where 0 <= it <= 12_000
type Period = Int where 1 <= it <= 7000
type Stride = Int where 1 <= it <= 6

// Every sixth frame of a camera whose batcher was full before the watch.
fn full_ring(batcher: Batcher) -> List<Turn> {
  batched(batcher, from: -40_000).filter(turn => turn.inode % 6 == 0)
}

test "a stage that steadily keeps new frames is a leak, whatever another's batches" (
  age: Age,
  period: Period,
  phase: u16,
  stride: Stride,
  is_producer: Bool,
) {
  set_time_limit(120s)
  keeper = if is_producer { capture } else { encoder }
  turns = leaking(full_ring(Batcher { age, period, phase }), keeper, it => it % (6 * stride) == 0)
  expect outline(watch(turns)).verdicts.count(it => it == "GROWING LEAK") == 1
}

test "stages that each free all their frames in time aren't a leak" (
  drawn: [(Age, Period, u16); 2],
  is_chained: Bool,
) {
  set_time_limit(120s)

  // In a chain, the periods add up, and a watch that sees no release can't tell a ring from a leak.
  links = if is_chained { 2 } else { 1 }
  batchers =
    drawn.map(((age, period, phase)) => Batcher { age, period: period.ceil_div(links), phase })
  first = full_ring(batchers[0])
  next = Batcher { ..batchers[1], holder: prerecord }
  second = first
    .filter(turn => turn.holder == writer)
    .map(turn => next.turn(turn.inode, if is_chained { turn.to } else { turn.from }))
  expect not outline(watch(first + second)).verdicts.has("GROWING LEAK")
}

test "a stage's batches aren't a leak, even if the first lives on in another stage's ring" {
  batches = full_ring(Batcher { age: 1870, period: 4485, phase: 1013 })
  ring = full_ring(Batcher { holder: prerecord, age: 10_526, period: 29, phase: 7 })
  expect not outline(watch(batches + ring)).verdicts.has("GROWING LEAK")
}

test "two rings in a row are a steady turnover, though the oldest frames have all gone to the second" {
  first = full_ring(Batcher { age: 8554, period: 1 })
  next = Batcher { holder: prerecord, age: 5199, period: 1 }
  second = first.filter(it => it.holder == writer).map(it => next.turn(it.inode, it.to))
  expect outline(watch(first + second)).verdicts == ["steady turnover"]
}

// Capture keeps the last 12 s of frames, so it still has all that were made during the watch.
fn long_ring() -> List<Turn> {
  full_ring(Batcher { holder: capture, age: 12_000, period: 1 })
}

test "a stage that's handed the whole of a ring at once isn't a leak" {
  from = each(3000, 9900)
  clip = long_ring()
    .filter(turn => turn.from <= from < turn.to)
    .map(turn => Turn { holder: writer, inode: turn.inode, from, to: from + 4000 })
  expect not outline(watch(long_ring() + clip)).verdicts.has("GROWING LEAK")
}

test "a ring isn't a leak because a second process of its stage also holds its new frames" {
  shared = long_ring().filter(turn => turn.from > 0).map(turn => Turn { ..turn, holder: twin })
  expect not outline(watch(long_ring() + shared)).verdicts.has("GROWING LEAK")
}

test "a stage that takes a pool's buffers one by one isn't a leak, even beside a ring" {
  holder = each(capture, encoder)
  pool = idle_pool(preview, size: 20, first_inode: 1000)
  taken = List.filled_by(20, index => Turn { holder, inode: 1000 + index, from: index * 500 })
  expect not outline(watch(long_ring() + pool + taken)).verdicts.has("GROWING LEAK")
}
