// Says what one count does over a watch. That may be a population's buffers, or the holds of one
// stage or process. A trend is only evidence, from which verdicts.stet gives the verdict.
import ./buffer { Buffer, Millis }
import ./leaks { keeps_gaining }
import ./timeline { Window }

// A buffer is taken to exist all the way from its first sample to its last, so a pool whose buffers
// come out of sockets doesn't seem to grow.
pub data Life { first_seen: Millis, last_seen: Millis }

pub type Trend = growing | undecided | fixed | steady | released

pub fn of_buffers(buffers: [read Buffer], end: Millis, patience: Millis) -> Trend {
  claim if result is :growing { keeps_gaining(buffers, end) }

  of(buffers.map(it => Life { first_seen: it.first_seen, last_seen: it.last_seen }), end, patience)
}

// `end` is the time of the last sample, and `patience` is how long any buffer may fairly be held.
pub fn of(lives: [Life], end: Millis, patience: Millis) -> Trend {
  // A pool that was complete before the last quarter of the watch isn't growing.
  claim if lives.all(life => life.first_seen <= end * 3 / 4) { result is not :growing }

  // Nor is one that was allocated in a burst, however late.
  claim if every a in lives {
    every b in lives { a.first_seen - b.first_seen <= end / 4 }
  } {
    result is not :growing
  }

  // Nor is a pool from the first half, with any number of short-lived buffers beside it.
  claim if lives.all(
    life => life.first_seen <= end / 2 or life.last_seen - life.first_seen < end / 8
  ) {
    result is not :growing
  }

  // Nor are buffers of which none lasts half of the watch, or as long as is fair.
  claim if lives.all(life => life.last_seen - life.first_seen < max(end / 2, patience)) {
    result is not :growing
  }

  // Nor is a ring or a pool that replaces lasting buffers, if there are no more of them than
  // before.
  claim if lives.any(life => max(life.first_seen + end / 8, end / 4) <= life.last_seen < end)
      and lives.count(life => life.first_seen <= end * 3 / 4 <= life.last_seen)
        <= lives.count(life => life.first_seen <= end / 4 <= life.last_seen) {
    result is not :growing
  }

  if not lives.any(life => life.last_seen >= end) { return :released }
  if is_growing(lives, end, patience) { return :growing }
  if not lives.any(life => timeline.is_in_last_half(life.first_seen, end)) { return :fixed }
  if is_steady(lives, end) { :steady } else { :undecided }
}

fn Life.is_lasting_at(self, at: Int, end: Millis) -> Bool {
  @first_seen + timeline.lasting_age(end) <= at <= @last_seen
}

fn Life.was_released_lasting(self, end: Millis) -> Bool {
  @last_seen < end and @is_lasting_at(@last_seen, end)
}

fn lasting(lives: [Life], at: Int, end: Millis) -> Int {
  lives.count(life => life.is_lasting_at(at, end))
}

// Growth has to show at every quarter of the watch, and still be going on. One of the earliest new
// buffers has to have survived too, or this is just a queue whose length varies.
fn is_growing(lives: [Life], end: Millis, patience: Millis) -> Bool {
  [first, second, third, fourth] = timeline.quarter_ends(end)
  has_early_survivor = lives.any(life => {
    life.last_seen >= end
      and first < life.first_seen + timeline.lasting_age(end) <= second
      and end - life.first_seen > patience
  })

  has_late_survivor =
    lives.any(life => life.last_seen >= end and timeline.is_recent(life.first_seen, end))
  has_early_survivor
    and has_late_survivor
    and lasting(lives, first, end)
      < lasting(lives, second, end)
      < lasting(lives, third, end)
      < lasting(lives, fourth, end)
    and outgrows_its_swing(lives, end)
}

// Where lasting buffers are released, as in a ring, more of them last when the frame rate falls. If
// they go in batches, four instants may also rise by chance. So the whole count has to be higher
// through all of the last quarter than it ever was in the second.
fn outgrows_its_swing(lives: [Life], end: Millis) -> Bool {
  baseline = timeline.second_quarter(end)
  if not lives.any(life => life.was_released_lasting(end) and life.last_seen >= baseline.from) {
    return true
  }

  count_range(lives, baseline).most < count_range(lives, timeline.last_quarter(end)).fewest
}

fn existing(lives: [Life], at: Int) -> Int {
  lives.count(life => life.first_seen <= at <= life.last_seen)
}

data CountRange { fewest: Int, most: Int }

// Returns the extremes of `existing` in a part of the watch.
fn count_range(lives: [Life], window: Window) -> CountRange {
  claim result.fewest <= existing(lives, window.from) <= result.most

  var changes = Map<Int, Int>()
  for life in lives {
    changes.get_or_insert(life.first_seen, 0) += 1
    changes.get_or_insert(life.last_seen + 1, 0) -= 1
  }

  var count = existing(lives, window.from)
  var range = CountRange { fewest: count, most: count }
  for at in changes.keys().filter(at => window.from < at <= window.until).sorted() {
    count += changes[at]
    range = CountRange { fewest: min(range.fewest, count), most: max(range.most, count) }
  }

  range
}

// Buffers are still being released, and there are no more of them than at some earlier time.
fn is_steady(lives: [Life], end: Millis) -> Bool {
  if not lives.any(life => life.last_seen < end and timeline.is_in_last_half(life.last_seen, end)) {
    return false
  }

  // A release that isn't seen to recur can't be counted on to make up for the gains.
  recurs = are_spread_out(lives.filter(life => life.was_released_lasting(end)), end)

  // How many of a ring's buffers last depends on the frame rate, so the whole count comes first.
  if (recurs or go_in_turn(lives, end)) and ends_level(lives, end) { return true }
  if recurs and ends_higher(lives, end) { return false }

  // Any rise may be just the frames that are passing through.
  counted = lives.filter(life => recurs or life.last_seen >= end)
  var at_end = lasting(counted, end, end)

  // The watch may end at the very peak of a batch, which the steps below could just miss.
  if recurs {
    at_end = min(at_end, lasting(counted, timeline.last_moments(end).from, end))
  }

  timeline.middle_steps(end).any(time => at_end <= lasting(counted, time, end))
}

// Whether the count is, at about the end, no higher than it was in the second quarter.
fn ends_level(lives: [Life], end: Millis) -> Bool {
  count_range(lives, timeline.last_moments(end)).fewest
    <= count_range(lives, timeline.second_quarter(end)).most
}

// Whether it's higher through all of the last eighth than it ever was in the middle half.
fn ends_higher(lives: [Life], end: Millis) -> Bool {
  count_range(lives, timeline.last_eighth(end)).fewest
    > count_range(lives, timeline.middle_half(end)).most
}

// Whether buffers keep being released, and none that's new has been passed over.
fn go_in_turn(lives: [Life], end: Millis) -> Bool {
  released = lives.filter(life => life.last_seen < end)
  newest = released.map(life => life.first_seen).max() else return false
  are_spread_out(released, end)
    and not lives.any(
      life => life.last_seen >= end
        and life.first_seen < newest
        and not timeline.may_be_pooled(life.first_seen, end)
    )
}

// Whether these buffers were released on more than one occasion.
fn are_spread_out(released: [Life], end: Millis) -> Bool {
  times = released.map(life => life.last_seen)
  times.min() is some(first) and times.any(time => not timeline.is_one_occasion(first, time, end))
}

pub spec fn keeps_one_from(lives: [Life], after: Int, until: Int, end: Int) -> Bool {
  any life in lives { after < life.first_seen <= until and life.last_seen >= end }
}

// A steady leak is always found, even among a pool and any number of passing frames. A leak is
// steady if it loses a buffer in each of these windows, the shortest of which is an eighth of the
// watch.
pub proof fn steady_leak_is_found(lives: [Life], end: Millis, patience: Millis) {
  require patience < end / 2
  require every life in lives {
    life.last_seen >= end or life.last_seen - life.first_seen < end / 8
  }

  require keeps_one_from(lives, end / 4 - end / 8, end / 2 - end / 8, end)
  require keeps_one_from(lives, end / 2 - end / 8, end * 3 / 4 - end / 8, end)
  require keeps_one_from(lives, end * 3 / 4, end - end / 8, end)
  claim of(lives, end, patience) is :growing
}
