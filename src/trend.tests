const end = 10_000

// A new buffer every `period`, each of which lasts for `lifetime` or until the watch ends.
fn stream(from: Int, until: Int, period: Int, lifetime: Int = end) -> List<Interval> {
  List.filled_by((until - from) / period + 1, index => {
    first_seen = from + index * period
    Interval { from: first_seen, to: min(first_seen + lifetime, end) }
  })
}

fn pool(at: Millis) -> List<Interval> { List.filled(8, Interval { from: at, to: end }) }

fn trend_of(intervals: [Interval]) -> Trend { of(intervals, end, 1000) }

expect trend_of([]) == :released
expect trend_of(stream(0, 5000, 33, lifetime: 100)) == :released
expect trend_of(pool(each(0, 3000))) == :fixed
expect of([Interval { from: 0, to: 0 }], 0, 1000) == :fixed

test "a pool that fills slowly, or in steps, isn't growing" {
  expect trend_of(stream(0, 4000, 250)) == :fixed
  expect trend_of(stream(0, 7500, 250)) == :undecided
  expect trend_of(pool(0) + pool(3000) + pool(8000)) == :undecided
  expect trend_of(pool(9990)) == :undecided
}

test "frames that are all released in turn are a turnover, even after seconds in a ring" {
  expect trend_of(stream(0, end, 33, lifetime: each(100, 3000))) == :turnover
}

test "a leak is growing, even a slow one among a pool and passing frames" {
  expect trend_of(stream(each(0, 3000), end, 33)) == :growing
  expect trend_of(stream(0, end, 2000) + pool(0) + stream(0, end, 7, lifetime: 300)) == :growing
}

test "a leak that began late, or a watch shorter than the patience, decides nothing" {
  expect trend_of(stream(6000, end, 33)) == :undecided
  expect of(stream(0, end, 33), end, 60_000) == :undecided
}

type Period = Int where 10 <= it <= 2500

test "a leak at any regular pace is found, down to four buffers in a watch" (
  period: Period,
  phase: u16,
) {
  expect trend_of(stream(Int(phase) % period, end, period)) == :growing
}

test "growth has to show in every quarter" {
  gone = List.filled(20, Interval { from: 0, to: each(4000, 6000, 9000) })
  expect trend_of(stream(0, end, 500) + gone) == :undecided
}

type Time = Int where 0 <= it < end
type LossPeriod = Int where 10 <= it <= 1250

test "a leak never looks healthy because other buffers were released on one occasion" (
  period: LossPeriod,
  at: Time,
  others: List<(Time, Time)>,
) {
  gone = others.flat_map(((from, delay)) => {
    last_seen = min(at + delay / 4, end - 1)
    List.filled(10, Interval { from: min(from, last_seen), to: last_seen })
  })

  expect trend_of(stream(0, end, period) + gone) is :growing | :undecided
}

type Age = Int where 0 <= it <= 20_000
type BatchPeriod = Int where 1 <= it <= 7000

// A ring that was full before the watch. Every `batch` ms, it frees the frames that have an age.
fn ring(period: Int, age: Int, batch: Int, phase: Int) -> List<Interval> {
  List.filled_by(40_000 / period, index => end - index * period).filter_map(made => {
    freed = (made + age - phase).floor_div(batch) * batch + batch + phase
    if freed > 0 { Interval { from: max(made, 0), to: min(freed - 1, end) } } else { none }
  })
}

test "a full ring isn't growing, however long it is and whenever it frees its frames" (
  age: Age,
  batch: BatchPeriod,
) {
  for phase in 0..batch by 200 { expect trend_of(ring(33, age, batch, phase)) is not :growing }
}

type FlushPeriod = Int where 2000 <= it <= 4000

test "frames that are all flushed every 2 to 4 s are a turnover, wherever the watch ends" (
  batch: FlushPeriod,
) {
  // The count peaks just before a flush, so most of these are close to one.
  for step in 1..=batch.isqrt() {
    expect trend_of(ring(33, 0, batch, end + step * step)) == :turnover
  }
}

test "a leak beside a full ring is growing, if a quarter of the watch loses more than a batch" (
  age: Age,
  phase: u16,
) {
  expect trend_of(ring(33, age, 2000, phase) + stream(0, end, 33)) == :growing
}

type Instant = Int where 0 <= it <= 40

test "a count's range has the fewest and the most that exist at any instant" (
  drawn: List<(Instant, Instant)>,
  from: Instant,
) {
  intervals = drawn.map(((a, b)) => Interval { from: min(a, b), to: max(a, b) })
  counts = List.filled_by(11, step => existing(intervals, from + step))
  range = count_range(intervals, Window { from, until: from + 10 })
  expect counts.min() == range.fewest and counts.max() == range.most
}
