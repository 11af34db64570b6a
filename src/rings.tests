// A full ring is a steady turnover, whether it keeps a number of frames or a length of time, and
// whatever the frame rate does.
import ./rig/cameras { Choice, Rate, arrivals, holding, timed_ring }
import ./rig/reports { Summary, healthy, outline, summary }
import ./rig/turns { Turn, capture, encoder, filter, play, prerecord, watch, writer }

test "a full ring of 300 is a steady turnover, though the camera slows or speeds up" {
  rates = each([30, 15], [30, 24], [15, 30])
  expect outline(watch(holding(arrivals(rates, from: -21_000), :oldest, _ => 300))) == healthy
}

type Slots = Int where 1 <= it <= 300
type AnyRate = Int where 0 <= it <= 60
type Delay = Int where 0 <= it <= 50
type Pause = Int where 10 <= it <= 500

// The ring fills before the watch. The encoder has each frame for `delay` ms on the way.
fn full_ring(slots: Slots, choice: Choice, rates: [Int], delay: Int) -> List<Turn> {
  arrived = List.filled_by(slots, at => at - 1000) + arrivals(rates)
  turns = holding(arrived, choice, _ => slots)
  turns + turns
    .filter(it => it.holder == capture)
    .map(it => Turn { ..it, holder: encoder, from: it.to - delay })
}

test "a fixed number of buffers is never a leak, whatever the rate and whichever are replaced" (
  slots: Slots,
  choice: Choice,
  rates: [AnyRate; 4],
  delay: Delay,
  pause: Pause,
) {
  set_time_limit(120s)
  expect not outline(watch(full_ring(slots, choice, rates, delay), pause: pause)).verdicts
    .has("GROWING LEAK")
}

test "a small pool that's replaced at random isn't a leak, though the camera all but stops" {
  turns = full_ring(15, :any_one, [0, 36, 2, 1], delay: 0)
  expect not outline(watch(turns, pause: 10)).verdicts.has("GROWING LEAK")
}

test "a short ring is a steady turnover, though its frames only begin to last near the end" {
  expect outline(watch(full_ring(25, :oldest, [30, 30, 30, 30, 10], delay: 0))) == healthy
}

test "a ring is a steady turnover behind a slow stage, which has more frames as the camera speeds up" {
  ring = full_ring(each(90, 300), :oldest, [15, 30], delay: 0)
  passing = ring.filter(it => it.holder == capture).flat_map(it => [
    Turn { ..it, holder: encoder, from: it.from - 100, to: it.from },
    Turn { ..it, holder: filter, from: it.from - 200, to: it.from - 100 },
  ])

  expect outline(watch(ring + passing)) == healthy
}

test "a full ring turns over for as long as frames come" (slots: Slots, rates: [Rate; 3]) {
  set_time_limit(120s)
  expect summary(watch(full_ring(slots, :oldest, rates, delay: 0))).verdict is :turnover
}

test "a rising rate doesn't make late losses beside a ring look healthy" {
  rates = each([30, 30], [15, 30], [5, 60])
  turns = holding(arrivals(rates, from: -21_000), :oldest, time => 90 + max(time - 5000, 0) / 300)
  expect outline(watch(turns)).verdicts == ["new buffers, but no steady growth (watch for longer)"]
}

test "a full ring of the last seconds' frames is healthy, even if it's longer than the watch" {
  expect summary(play(timed_ring(writer, 20, each(1480, 5980)))) == Summary { verdict: :turnover }
}

test "a full ring that drops two seconds of frames at a time isn't a leak" {
  turns = List.filled_by(250, inode => {
    from = inode * 100 - 15_000
    Turn { holder: prerecord, inode, from, to: (from + 12_800).round_up(2000) + 300 }
  })

  expect outline(watch(turns)).verdicts == ["steady turnover"]
}
