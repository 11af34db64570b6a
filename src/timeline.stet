// Names the parts of a watch, which runs from 0 to `end`. Each is a fraction of the watch, so that
// a longer one can tell slower changes apart. The claims write these fractions out for themselves,
// so that a slip here can't change them too.
import ./buffer { Millis }

// It includes both of its ends.
pub data Window { from: Int, until: Int }

// A buffer is lasting, or old enough to count, once it has this age. Leaving out the younger ones
// stops the frames that are passing through from hiding a slow leak.
pub fn lasting_age(end: Millis) -> Int { end / 8 }

// A pool is made at the start, so a buffer that's this early may be a pool's, however it's held.
pub fn may_be_pooled(first_seen: Millis, end: Millis) -> Bool { first_seen <= end / 8 }

// A pool that fills slowly is only fixed once it has gained nothing for half of the watch. By the
// same measure, a turnover that has released nothing for that long has stopped.
pub fn is_in_last_half(time: Millis, end: Millis) -> Bool { time > end / 2 }

// Growth is only still going on if it has brought a gain this lately.
pub fn is_recent(time: Millis, end: Millis) -> Bool { time > last_quarter(end).from }

// One batch takes a while to release, so releases that are no further apart may be a single event.
pub fn is_one_occasion(first: Millis, last: Millis, end: Millis) -> Bool { last - first <= end / 4 }

// Growth has to show in every quarter, since a burst or a step shows in only some of them.
pub fn quarter_ends(end: Millis) -> [Int; 4] { [end / 4, end / 2, end * 3 / 4, end] }

// The count that later ones are compared with. The first quarter is left out, since a pool may
// still be going into use then, and few buffers are lasting yet.
pub fn second_quarter(end: Millis) -> Window { Window { from: end / 4, until: end / 2 } }

// A count that stays up for this long isn't just at the top of a swing.
pub fn last_quarter(end: Millis) -> Window { Window { from: end * 3 / 4, until: end } }

// This is long enough to have the peak of a slow swing, which the second quarter could miss.
pub fn middle_half(end: Millis) -> Window { Window { from: end / 4, until: end * 3 / 4 } }

// A count that stays up for this long may not be a leak yet, but it casts doubt on a turnover.
pub fn last_eighth(end: Millis) -> Window { Window { from: end - end / 8, until: end } }

// This stands for the end of the watch, since its very last sample may fall on a passing peak.
pub fn last_moments(end: Millis) -> Window { Window { from: end * 98 / 100, until: end } }

// Times across the middle half, at every hundredth of the watch. They're this close so that one
// falls near the peak of any batch.
pub fn middle_steps(end: Millis) -> List<Int> {
  List.filled_by(51, step => end * (25 + step) / 100)
}
