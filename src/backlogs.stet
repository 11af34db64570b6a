// Tells a stage that holds ever more buffers from one whose queue wavers or drains. Only their
// number matters here, and not which of them it releases.
import ./buffer { Millis }
import ./shares { Stint }
import ./timeline

pub fn is_building(share: [Stint], sample_times: [Millis]) -> Bool {
  end = sample_times.last() else return false

  // There may be thousands of stages that are long gone, and counting for each would be slow.
  if not share.any(stint => timeline.is_recent(stint.from, end)) { return false }

  taken = share.map(stint => stint.from).sorted()
  released = share.map(stint => stint.until).filter(time => time < end).sorted()
  counts = sample_times.map(time => {
    taken.partition_point(it => it <= time) - released.partition_point(it => it <= time)
  })

  is_rising(counts, sample_times, end)
}

// Whether the lowest count is higher in each quarter of the watch than in the one before, and
// higher again in the last 2%.
fn is_rising(counts: [Int], times: [Millis], end: Millis) -> Bool {
  // A count that only wavers, by three or less, isn't rising.
  claim if result {
    any low in counts {
      any high in counts { high - low >= 4 }
    }
  }

  // A sample can miss both of the buffers that a stage is swapping, so one low count isn't a dip.
  levels = List.filled_by(counts.size, at => max(counts[at], counts[max(at - 1, 0)]))
  [first, second, third, _] = timeline.quarter_ends(end)
  lowest_from(0, levels, times)
    < lowest_from(first, levels, times)
    < lowest_from(second, levels, times)
    < lowest_from(third, levels, times)
    < lowest_from(timeline.last_moments(end).from, levels, times)
}

fn lowest_from(start: Int, levels: [Int], times: [Millis]) -> Int {
  claim levels.has(result)

  first = times.partition_point(time => time < start)
  levels[first..].min() else panic("the last sample is at the end")
}
