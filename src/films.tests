// Makes a camera's frames.
import random
import ./rig/turns { Turn, capture, end, never_ends, writer }

// Returns when each frame arrives. The rates are in frames a second, at evenly spaced times from
// the start of the watch to its end, and the rate changes evenly between them.
pub fn arrivals(rates: [Int], start: Int = -500, until: Size = end) -> List<Int> {
  var times = List<Int>(), progress = 0
  for now in start..=until {
    place = max(now, 0) * (rates.size - 1)
    (at, part) = (place / until, place % until)
    progress += rates[at] * (until - part) + rates[min(at + 1, rates.size - 1)] * part
    if progress >= 1000 * until {
      progress -= 1000 * until
      times.push(now)
    }
  }

  times
}

// Capture holds each frame for 25 ms before it arrives. The writer has it until `closed_at` says.
pub fn written(arrived: [Int], closed_at: fn(Int) -> Int) -> List<Turn> {
  var turns = List<Turn>()
  for inode, from in arrived {
    turns.push(Turn { holder: capture, inode, from: from - 25, to: from })
    turns.push(Turn { holder: writer, inode, from, to: closed_at(inode) })
  }

  turns.filter(turn => turn.to > 0)
}

// Which of its frames a stage lets go of, when it has more than it wants.
pub type Choice = oldest | newest | any_one

// After each arrival, the writer closes frames until it has as many as `wanted` gives for that
// time.
pub fn holding(arrived: [Int], choice: Choice, wanted: fn(Int) -> Int) -> List<Turn> {
  var rng = random.new(arrived.size)
  var held = List<Int>()
  var closed = List.filled(arrived.size, never_ends)
  for index, time in arrived {
    held.push(index)
    while held.size > wanted(time) {
      at = match choice {
        :oldest => 0
        :newest => max(held.size - 2, 0)
        :any_one => rng.below(held.size)
      }

      closed[held.remove(at)] = time
    }
  }

  written(arrived, index => closed[index])
}

// In frames a second.
pub type Rate = Int where 5 <= it <= 60
