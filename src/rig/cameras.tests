// Makes cameras. Each is some times at which frames are made, and the legs that they go along.
import random
import ./turns {
  Process, Turn, capture, cast, encoder, end, filter, frame_bytes, never_ends, writer,
}
import /src/sample { Via }

// Unless a test says otherwise, a camera starts half a second before the watch.
pub const usual_start = -500

pub fn regularly(period: Int, from: Int = usual_start, until: Int = end) -> List<Int> {
  List.filled_by((until - from) / period, index => from + index * period)
}

// In frames a second.
pub type Rate = Int where 5 <= it <= 60

// Returns when each frame arrives. The rates are in frames a second, at evenly spaced times from
// the start of the watch to its end, and the rate changes evenly between them.
pub fn arrivals(rates: [Int], from: Int = usual_start, until: Size = end) -> List<Int> {
  var times = List<Int>(), progress = 0
  for now in from..=until {
    place = max(now, 0) * (rates.size - 1)
    (at, part) = (place / until, place % until)
    progress += rates[at] * (until - part) + rates[min(at + 1, rates.size - 1)] * part
    if progress >= 1000 * until {
      progress -= 1000 * until
      times.push(now)
    }
  }

  times
}

// A process passes a buffer on after `work` ms, and keeps it for another `linger`.
pub data Leg { holder: Process, work: Int, linger: Int = 0 }

pub fn three_stages(making: Int, encoding: Int, writing: Int) -> List<Leg> {
  [
    Leg { holder: capture, work: making },
    Leg { holder: encoder, work: encoding },
    Leg { holder: writer, work: writing },
  ]
}

pub const usual_legs = three_stages(20, 40, 30)

// These take less than the pause between samples.
pub const quick_legs = three_stages(3, 12, 4)

// From capture to the filter and back, `laps` times, and then to an encoder that never lets go.
pub fn filtered_leak(laps: Size, work: Int = 100) -> List<Leg> {
  lap = [Leg { holder: capture, work }, Leg { holder: filter, work }]
  lap.repeat(laps) + [lap[0], Leg { holder: encoder, work, linger: never_ends }]
}

// One buffer's way along the legs. The encoder works from a mapping, and the rest from descriptors.
pub fn trip(legs: [Leg], inode: Int, at: Int) -> List<Turn> {
  var turns = List<Turn>(), from = at
  for leg in legs {
    via: Via = if leg.holder == encoder { :mapping(0x1000) } else { :descriptor(3) }
    turns.push(Turn { holder: leg.holder, inode, from, to: from + leg.work + leg.linger, via })
    from += leg.work
  }

  turns
}

// A new buffer sets out at each of the times.
pub fn frames(legs: [Leg], times: [Int], first_inode: Int = 0) -> List<Turn> {
  List.filled_by(times.size, index => trip(legs, first_inode + index, times[index])).flatten()
}

// The holder has these buffers for good.
pub fn idle_pool(
  holder: Process,
  size: Size = 8,
  first_inode: Int = 0,
  from: Int = 0,
) -> List<Turn> {
  List.filled_by(size, index => Turn { holder, inode: first_inode + index, from })
}

// The first leg's process owns the buffers, and lends the next one at each of the times.
pub fn lent_pool(legs: [Leg], times: [Int], size: Size = 8, first_inode: Int = 0) -> List<Turn> {
  owned = trip(legs[..1], 0, 0)[0]
  lent = frames(legs[1..], times.map(time => time + legs[0].work))
  List.filled_by(size, index => Turn { ..owned, inode: first_inode + index, to: never_ends })
    + lent.map(turn => Turn { ..turn, inode: first_inode + turn.inode % size })
}

// These two fill the short watch of `play`. The frames have the inodes 1 to 40, and capture's pool
// has 101 to 104.
pub fn fresh_frames() -> List<Turn> { frames(usual_legs, regularly(100, 50, 4050), first_inode: 1) }

pub fn pooled_frames() -> List<Turn> {
  lent_pool(usual_legs, regularly(100, 50, 4050), size: 4, first_inode: 101)
}

// The holder has each frame for `age` ms, after capture has had it for `work`. The camera starts 6
// s before the watch, so that the ring is full.
pub fn timed_ring(holder: Process, work: Int, age: Int) -> List<Turn> {
  frames([Leg { holder: capture, work }, Leg { holder, work: age }], regularly(100, -6000, 4000))
}

// Capture holds each frame for 25 ms before it arrives. The writer has it until `closed_at` says.
pub fn written(arrived: [Int], closed_at: fn(Int) -> Int) -> List<Turn> {
  legs = [Leg { holder: capture, work: 25 }, Leg { holder: writer, work: 0 }]
  frames(legs, arrived.map(time => time - 25))
    .map(it => Turn { ..it, to: if it.holder == writer { closed_at(it.inode) } else { it.to } })
    .filter(turn => turn.to > 0)
}

// Which of its frames a stage lets go of, when it has more than it wants.
pub type Choice = oldest | newest | any_one

// After each arrival, the writer closes frames until it has as many as `wanted` gives for that
// time.
pub fn holding(arrived: [Int], choice: Choice, wanted: fn(Int) -> Int) -> List<Turn> {
  var rng = random.new(arrived.size)
  var held = List<Int>()
  var closed = List.filled(arrived.size, never_ends)
  for index, time in arrived {
    held.push(index)
    while held.size > wanted(time) {
      at = match choice {
        :oldest => 0
        :newest => max(held.size - 2, 0)
        :any_one => rng.below(held.size)
      }

      closed[held.remove(at)] = time
    }
  }

  written(arrived, index => closed[index])
}

// Has the holder keep the chosen inodes for good.
pub fn leaking(turns: [Turn], holder: Process, is_lost: fn(Int) -> Bool) -> List<Turn> {
  turns.map(turn => {
    if turn.holder == holder and is_lost(turn.inode) {
      Turn { ..turn, to: never_ends }
    } else {
      turn
    }
  })
}

pub fn leaking_all(turns: [Turn], holder: Process) -> List<Turn> {
  leaking(turns, holder, _ => true)
}

// A # in the name stands for the buffer's inode.
pub fn named(turns: [Turn], name: Str, bytes: u64 = frame_bytes) -> List<Turn> {
  turns.map(turn => Turn { ..turn, name: name.replace("#", "{turn.inode}"), bytes })
}

// Capture has each buffer for the 100 ms before each of these turns.
pub fn fed_by_capture(turns: [Turn]) -> List<Turn> {
  holder = Process { ..capture, pid: 2 }
  turns
    + turns.map(it => Turn { ..it, holder, from: it.from - 100, to: it.from, via: :descriptor(3) })
}

// The process starts after 1 s, is handed these frames of 3 MiB after 2 s, and hangs.
pub fn hung(stage: Str, pid: Int, inodes: [Int]) -> List<Turn> {
  holder = Process { stage, pid, from: 1000 }
  inodes.map(inode => Turn { holder, inode, from: 2000, bytes: 3 << 20 })
}

// Each hangs on one frame. Their pids count down to 11.
pub fn hung_thumbnailers(count: Size) -> List<Turn> {
  fed_by_capture(
    List.filled_by(count, index => hung("thumbnailer", 10 + count - index, [index])).flatten()
  )
}

// Capture, the encoder and the writer all hold the inodes 201 to 204 for good.
pub fn cached_pool(from: Int = 0) -> List<Turn> {
  cast[..3].flat_map(holder => idle_pool(holder, size: 4, first_inode: 201, from: from))
}
