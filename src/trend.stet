// Tells a growing population of buffers from a fixed pool, or from a steady turnover.
import ./buffer { Millis }

// A buffer is taken to exist all the way from its first sample to its last, so a pool whose buffers
// come out of sockets doesn't seem to grow.
pub data Life { first_seen: Millis, last_seen: Millis }

pub type Trend = growing | undecided | fixed | steady | released

// `end` is the time of the last sample, and `patience` is how long any buffer may fairly be held.
pub fn judge(lives: [Life], end: Millis, patience: Millis) -> Trend {
  // A pool that was complete before the last quarter of the watch isn't growing.
  claim if lives.all(life => life.first_seen <= end * 3 / 4) { result is not :growing }

  // Nor is one that was allocated in a burst, however late.
  claim if every a in lives {
    every b in lives { a.first_seen - b.first_seen <= end / 4 }
  } {
    result is not :growing
  }

  // Nor is a pool from the first half, with any number of short-lived buffers beside it.
  claim if lives.all(
    life => life.first_seen <= end / 2 or life.last_seen - life.first_seen < end / 8
  ) {
    result is not :growing
  }

  // Nor are buffers of which none lasts half of the watch, or as long as is fair.
  claim if lives.all(life => life.last_seen - life.first_seen < max(end / 2, patience)) {
    result is not :growing
  }

  // Nor is a ring or a pool that replaces lasting buffers, if there are no more of them than
  // before.
  claim if lives.any(life => max(life.first_seen + end / 8, end / 4) <= life.last_seen < end)
      and lives.count(life => life.first_seen <= end * 3 / 4 <= life.last_seen)
        <= lives.count(life => life.first_seen <= end / 4 <= life.last_seen) {
    result is not :growing
  }

  if not lives.any(life => life.last_seen >= end) { return :released }
  if is_growing(lives, end, patience) { return :growing }
  if lives.all(life => life.first_seen <= end / 2) { return :fixed }
  if is_steady(lives, end) { :steady } else { :undecided }
}

// Counts the buffers that existed at a time, and had lasted an eighth of the watch by then. Leaving
// out the younger ones stops the frames that are passing through from hiding a slow leak.
fn lasting(lives: [Life], at: Int, end: Millis) -> Int {
  lives.count(life => life.first_seen + end / 8 <= at <= life.last_seen)
}

// Growth has to show at every quarter of the watch, and still be going on. One of the earliest new
// buffers has to have survived too, or this is just a queue whose length varies.
fn is_growing(lives: [Life], end: Millis, patience: Millis) -> Bool {
  has_early_survivor = lives.any(life => {
    life.last_seen >= end
      and end / 4 < life.first_seen + end / 8 <= end / 2
      and end - life.first_seen > patience
  })

  has_late_survivor = lives.any(life => life.last_seen >= end and life.first_seen > end * 3 / 4)
  has_early_survivor
    and has_late_survivor
    and lasting(lives, end / 4, end) < lasting(lives, end / 2, end)
    and lasting(lives, end / 2, end) < lasting(lives, end * 3 / 4, end)
    and lasting(lives, end * 3 / 4, end) < lasting(lives, end, end)
    and outgrows_its_swing(lives, end)
}

// Where lasting buffers are released, as in a ring, more of them last when the frame rate falls. If
// they go in batches, four instants may also rise by chance. So the whole count has to be higher
// through all of the last quarter than it ever was in the second.
fn outgrows_its_swing(lives: [Life], end: Millis) -> Bool {
  if not lives.any(life => max(life.first_seen + end / 8, end / 4) <= life.last_seen < end) {
    return true
  }

  count_range(lives, end / 4, end / 2).most < count_range(lives, end * 3 / 4, end).fewest
}

fn existing(lives: [Life], at: Int) -> Int {
  lives.count(life => life.first_seen <= at <= life.last_seen)
}

data CountRange { fewest: Int, most: Int }

// Returns the extremes of `existing` from one time until another.
fn count_range(lives: [Life], from: Int, until: Int) -> CountRange {
  claim result.fewest <= existing(lives, from) <= result.most

  var changes = Map<Int, Int>()
  for life in lives {
    changes.get_or_insert(life.first_seen, 0) += 1
    changes.get_or_insert(life.last_seen + 1, 0) -= 1
  }

  var count = existing(lives, from)
  var range = CountRange { fewest: count, most: count }
  for at in changes.keys().filter(at => from < at <= until).sorted() {
    count += changes[at]
    range = CountRange { fewest: min(range.fewest, count), most: max(range.most, count) }
  }

  range
}

// Buffers are still being released, and there are no more of them than at some earlier time.
fn is_steady(lives: [Life], end: Millis) -> Bool {
  if not lives.any(life => end / 2 < life.last_seen < end) { return false }

  // A release that isn't seen to recur can't be counted on to make up for the gains.
  recurs =
    are_spread_out(lives.filter(life => life.first_seen + end / 8 <= life.last_seen < end), end)

  // How many of a ring's buffers last depends on the frame rate, so the whole count comes first.
  if (recurs or go_in_turn(lives, end)) and ends_level(lives, end) { return true }
  if recurs and ends_higher(lives, end) { return false }

  // Any rise may be just the frames that are passing through.
  counted = lives.filter(life => recurs or life.last_seen >= end)
  var at_end = lasting(counted, end, end)

  // The watch may end at the very peak of a batch, which the steps below could just miss.
  if recurs { at_end = min(at_end, lasting(counted, end * 98 / 100, end)) }
  for percent in 25..=75 {
    if at_end <= lasting(counted, end * percent / 100, end) { return true }
  }

  false
}

// Whether the count is, at about the end, no higher than it was in the second quarter.
fn ends_level(lives: [Life], end: Millis) -> Bool {
  count_range(lives, end * 98 / 100, end).fewest <= count_range(lives, end / 4, end / 2).most
}

// Whether it's higher through all of the last eighth than it ever was in the middle half.
fn ends_higher(lives: [Life], end: Millis) -> Bool {
  count_range(lives, end - end / 8, end).fewest > count_range(lives, end / 4, end * 3 / 4).most
}

// Whether buffers keep being released, and none that's new has been passed over.
fn go_in_turn(lives: [Life], end: Millis) -> Bool {
  released = lives.filter(life => life.last_seen < end)
  newest = released.map(life => life.first_seen).max() else return false
  are_spread_out(released, end)
    and not lives.any(life => life.last_seen >= end and end / 8 < life.first_seen < newest)
}

// Whether some of these buffers were released more than a quarter of the watch apart.
fn are_spread_out(released: [Life], end: Millis) -> Bool {
  times = released.map(life => life.last_seen)
  times.min() is some(first) and times.any(time => time - first > end / 4)
}

pub spec fn keeps_one_from(lives: [Life], after: Int, until: Int, end: Int) -> Bool {
  any life in lives { after < life.first_seen <= until and life.last_seen >= end }
}

// A steady leak is always found, even among a pool and any number of passing frames. A leak is
// steady if it loses a buffer in each of these windows, the shortest of which is an eighth of the
// watch.
pub proof fn steady_leak_is_found(lives: [Life], end: Millis, patience: Millis) {
  require patience < end / 2
  require every life in lives {
    life.last_seen >= end or life.last_seen - life.first_seen < end / 8
  }

  require keeps_one_from(lives, end / 4 - end / 8, end / 2 - end / 8, end)
  require keeps_one_from(lives, end / 2 - end / 8, end * 3 / 4 - end / 8, end)
  require keeps_one_from(lives, end * 3 / 4, end - end / 8, end)
  claim judge(lives, end, patience) is :growing
}
