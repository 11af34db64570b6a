// Says what one count does over a watch. That may be a population's buffers, or the holds of one
// stage or process. A trend is only evidence, from which verdicts.stet gives the verdict.
import ./buffer { Buffer, Millis }
import ./leaks { keeps_gaining }
import ./timeline { Window }

// The times at which one item is counted, including both ends.
pub data Interval { from: Millis, to: Millis }

// The report lists populations in this order.
pub type Trend =
  | growing    // It keeps gaining items that last.
  | undecided  // It has new items, but is neither growing nor a turnover.
  | fixed      // It has gained nothing in the last half of the watch.
  | turnover   // Its releases make up for its gains.
  | released   // Nothing is left at the end.

pub fn of_buffers(buffers: [read Buffer], end: Millis, patience: Millis) -> Trend {
  claim if result is :growing { keeps_gaining(buffers, end) }

  of(lives_of(buffers), end, patience)
}

// A buffer is counted all the way from its first sample to its last, so a pool whose buffers come
// out of sockets doesn't seem to grow.
pub fn lives_of(buffers: [read Buffer]) -> List<Interval> {
  buffers.map(it => Interval { from: it.first_seen, to: it.last_seen })
}

// `end` is the time of the last sample, and `patience` is how long any buffer may fairly be held.
pub fn of(intervals: [Interval], end: Millis, patience: Millis) -> Trend {
  // A pool that was complete before the last quarter of the watch isn't growing.
  claim if intervals.all(it => it.from <= end * 3 / 4) { result is not :growing }

  // Nor is one that was allocated in a burst, however late.
  claim if every a in intervals {
    every b in intervals { a.from - b.from <= end / 4 }
  } {
    result is not :growing
  }

  // Nor is a pool from the first half, with any number of short-lived buffers beside it.
  claim if intervals.all(it => it.from <= end / 2 or it.to - it.from < end / 8) {
    result is not :growing
  }

  // Nor are buffers of which none lasts half of the watch, or as long as is fair.
  claim if intervals.all(it => it.to - it.from < max(end / 2, patience)) { result is not :growing }

  // Nor is a ring or a pool that replaces lasting buffers, if there are no more of them than
  // before.
  claim if intervals.any(it => max(it.from + end / 8, end / 4) <= it.to < end)
      and intervals.count(it => it.from <= end * 3 / 4 <= it.to)
        <= intervals.count(it => it.from <= end / 4 <= it.to) {
    result is not :growing
  }

  if not intervals.any(it => it.to >= end) { return :released }
  if is_growing(intervals, end, patience) { return :growing }
  if not intervals.any(it => timeline.is_in_last_half(it.from, end)) { return :fixed }
  if is_turnover(intervals, end) { :turnover } else { :undecided }
}

// Whether items are being lost: more are lasting at the end of each quarter, and both an early gain
// and a recent one are still there. A count that rises though its early gains have all gone isn't
// losing any. It may still be a backlog, which verdicts.stet looks for separately.
fn is_growing(intervals: [Interval], end: Millis, patience: Millis) -> Bool {
  [first, second, third, fourth] = timeline.quarter_ends(end)

  // An early gain is one that became lasting in the second quarter.
  has_early_survivor = intervals.any(it => {
    it.to >= end
      and first < it.from + timeline.lasting_age(end) <= second
      and end - it.from > patience
  })

  has_recent_survivor = intervals.any(it => it.to >= end and timeline.is_recent(it.from, end))
  has_early_survivor
    and has_recent_survivor
    and lasting(intervals, first, end)
      < lasting(intervals, second, end)
      < lasting(intervals, third, end)
      < lasting(intervals, fourth, end)
    and outgrows_its_swing(intervals, end)
}

// Where lasting items are released, as in a ring, more of them last when the frame rate falls. If
// they go in batches, four instants may also rise by chance. So the whole count has to be higher
// through all of the last quarter than it ever was in the second.
fn outgrows_its_swing(intervals: [Interval], end: Millis) -> Bool {
  baseline = timeline.second_quarter(end)
  if not intervals.any(it => it.was_released_lasting(end) and it.to >= baseline.from) {
    return true
  }

  count_range(intervals, baseline).most < count_range(intervals, timeline.last_quarter(end)).fewest
}

// Whether items are still being released, and that makes up for the gains. What shows that depends
// on whether lasting ones are released again and again, as a ring's or a batch's are.
fn is_turnover(intervals: [Interval], end: Millis) -> Bool {
  if not intervals.any(it => it.to < end and timeline.is_in_last_half(it.to, end)) { return false }

  if are_spread_out(intervals.filter(it => it.was_released_lasting(end)), end) {
    is_ring_level(intervals, end)
  } else {
    is_stream_level(intervals, end)
  }
}

// How many of a ring's items last depends on the frame rate, so the whole count decides if it can.
// Otherwise, its rise may be just the frames that are passing through, so the lasting ones decide.
fn is_ring_level(intervals: [Interval], end: Millis) -> Bool {
  if ends_level(intervals, end) { return true }
  if ends_higher(intervals, end) { return false }

  // The watch may end at the very peak of a batch, which no earlier step would quite match.
  just_before = lasting(intervals, timeline.last_moments(end).from, end)
  had_as_many_lasting(intervals, min(just_before, lasting(intervals, end, end)), end)
}

// A stream's items are brief. The whole count only clears it if they go in turn, since losses could
// hide in its swing. Otherwise, the items that are left at the end decide, because a release that
// isn't seen to recur can't be counted on to make up for them.
fn is_stream_level(intervals: [Interval], end: Millis) -> Bool {
  if go_in_turn(intervals, end) and ends_level(intervals, end) { return true }

  survivors = intervals.filter(it => it.to >= end)
  had_as_many_lasting(survivors, lasting(survivors, end, end), end)
}

fn ends_level(intervals: [Interval], end: Millis) -> Bool {
  count_range(intervals, timeline.last_moments(end)).fewest
    <= count_range(intervals, timeline.second_quarter(end)).most
}

fn ends_higher(intervals: [Interval], end: Millis) -> Bool {
  count_range(intervals, timeline.last_eighth(end)).fewest
    > count_range(intervals, timeline.middle_half(end)).most
}

fn had_as_many_lasting(intervals: [Interval], count: Int, end: Millis) -> Bool {
  timeline.middle_steps(end).any(time => lasting(intervals, time, end) >= count)
}

// Whether items keep being released, and none has been passed over, unless it may be a pool's.
fn go_in_turn(intervals: [Interval], end: Millis) -> Bool {
  released = intervals.filter(it => it.to < end)
  newest = released.map(it => it.from).max() else return false
  are_spread_out(released, end)
    and not intervals.any(
      it => it.to >= end and it.from < newest and not timeline.may_be_pooled(it.from, end)
    )
}

// Whether these items were released on more than one occasion.
fn are_spread_out(released: [Interval], end: Millis) -> Bool {
  times = released.map(it => it.to)
  times.min() is some(first) and times.any(time => not timeline.is_one_occasion(first, time, end))
}

fn Interval.is_lasting_at(self, at: Int, end: Millis) -> Bool {
  @from + timeline.lasting_age(end) <= at <= @to
}

fn Interval.was_released_lasting(self, end: Millis) -> Bool {
  @to < end and @is_lasting_at(@to, end)
}

fn lasting(intervals: [Interval], at: Int, end: Millis) -> Int {
  intervals.count(it => it.is_lasting_at(at, end))
}

fn existing(intervals: [Interval], at: Int) -> Int { intervals.count(it => it.from <= at <= it.to) }

data CountRange { fewest: Int, most: Int }

// Returns the extremes of `existing` in a part of the watch.
fn count_range(intervals: [Interval], window: Window) -> CountRange {
  claim result.fewest <= existing(intervals, window.from) <= result.most

  var changes = Map<Int, Int>()
  for it in intervals {
    changes.get_or_insert(it.from, 0) += 1
    changes.get_or_insert(it.to + 1, 0) -= 1
  }

  var count = existing(intervals, window.from)
  var range = CountRange { fewest: count, most: count }
  for at in changes.keys().filter(at => window.from < at <= window.until).sorted() {
    count += changes[at]
    range = CountRange { fewest: min(range.fewest, count), most: max(range.most, count) }
  }

  range
}

pub spec fn keeps_one_from(intervals: [Interval], after: Int, until: Int, end: Int) -> Bool {
  any it in intervals { after < it.from <= until and it.to >= end }
}

// A steady leak is always found, even among a pool and any number of passing frames. A leak is
// steady if it loses a buffer in each of these windows, the shortest of which is an eighth of the
// watch.
pub proof fn steady_leak_is_found(intervals: [Interval], end: Millis, patience: Millis) {
  require patience < end / 2
  require every it in intervals { it.to >= end or it.to - it.from < end / 8 }

  require keeps_one_from(intervals, end / 4 - end / 8, end / 2 - end / 8, end)
  require keeps_one_from(intervals, end / 2 - end / 8, end * 3 / 4 - end / 8, end)
  require keeps_one_from(intervals, end * 3 / 4, end - end / 8, end)
  claim of(intervals, end, patience) is :growing
}
