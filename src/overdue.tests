// Which idle buffers are overdue, and who their last holder is. overdue_hoarders.tests has the
// blame for a growing leak, and overdue_peers.tests has what a shared name changes.
import ./rig/cameras {
  Leg, arrivals, frames, fresh_frames, idle_pool, leaking, named, pooled_frames, trip, usual_legs,
}
import ./rig/reports { Outline, Summary, all_blame, blames, healthy, outline, report_of, summary }
import ./rig/turns {
  Process, Turn, capture, encoder, filter, never_ends, play, preview, twin, watch, writer,
}

test "a pool's spare and resting buffers aren't overdue" {
  paused = pooled_frames().filter(turn => turn.from < 1040)
  expect summary(play(paused + [Turn { holder: capture, inode: 105 }]))
    == Summary { verdict: :fixed }
}

test "one lost frame is overdue, but isn't growth" {
  holder = each(capture, encoder, writer)
  expect summary(play(leaking(fresh_frames(), holder, inode => inode == 5)))
    == Summary { verdict: :turnover, blamed: blames(holder, 5, 5) }
}

test "a frame that two stages kept is overdue at the later one" {
  turns = leaking(leaking(fresh_frames(), encoder, it => it == 5), writer, it => it == 5)
  expect summary(play(turns)) == Summary { verdict: :turnover, blamed: blames(writer, 5, 5) }
}

test "a frame that was lost before the watch is overdue" {
  expect summary(play(fresh_frames() + [Turn { holder: writer, inode: 99 }]))
    == Summary { verdict: :turnover, blamed: blames(writer, 99, 99) }
}

test "loans that pile up at one stage are overdue there, and the pool is still fixed" {
  var turns = pooled_frames()
  for (inode, from) in [(101, 650), (102, 1550), (103, 2450), (104, 3350)] {
    turns.retain(turn => turn.inode != inode or turn.from < from)
    turns.push(Turn { holder: encoder, inode, from })
  }

  expect summary(play(turns)) == Summary { verdict: :fixed, blamed: blames(encoder, 101, 103) }
}

test "a loan from before the watch is the borrower's, not the owner's" {
  stuck = [Turn { holder: encoder, inode: 105 }, Turn { holder: capture, inode: 105 }]
  expect summary(play(pooled_frames() + stuck))
    == Summary { verdict: :fixed, blamed: blames(encoder, 105, 105) }
}

test "a lost frame is overdue even if its earlier holders were missed" {
  expect summary(play(fresh_frames() + [Turn { holder: writer, inode: 99, from: 500 }]))
    == Summary { verdict: :turnover, blamed: blames(writer, 99, 99) }
}

test "a buffer that its producer never passed on isn't overdue" {
  unused = Turn { holder: capture, inode: 99, from: each(0, 500) }
  expect summary(play(fresh_frames() + [unused])) == Summary { verdict: :turnover }
}

test "an old buffer isn't overdue at a stage that was never seen to let go" {
  kept = [Turn { holder: preview, inode: 99 }, Turn { holder: preview, inode: 40, from: 3990 }]
  expect summary(play(fresh_frames() + kept)) == Summary { verdict: :turnover }
}

// The buffer makes a trip, and comes back to rest at the start.
fn there_and_back(rests_with: Process) -> List<Turn> {
  trip(usual_legs, 101, 50)
    + trip(usual_legs, 101, 450)
    + [Turn { holder: rests_with, inode: 101, from: 850 }]
}

test "a pool's buffer isn't overdue, wherever it rests" {
  paused = pooled_frames().filter(turn => turn.from < 1040)
  turns = each(
    paused + [Turn { holder: writer, inode: 105 }],
    paused + [Turn { holder: preview, inode: 101, from: 500 }],
    paused.filter(turn => turn.from < 440),
    there_and_back(capture),
    there_and_back(twin),
  )

  expect summary(play(turns)) == Summary { verdict: :fixed }
}

test "a tie for last holder goes to the stage that another trip showed to be later" {
  detours = [
    Turn { holder: filter, inode: 1, from: 200, to: 220 },
    Turn { holder: preview, inode: 1, from: 220, to: 240 },
    Turn { holder: filter, inode: 5, from: 600 },
    Turn { holder: preview, inode: 5, from: 600 },
  ]

  expect summary(play(fresh_frames() + detours)).blamed == blames(preview, 5, 5)
}

test "a tie for last holder that no trip settles goes to the stage further along the route" {
  // The preview gets each frame with the encoder, and lets go first.
  previews = fresh_frames()
    .filter(turn => turn.holder == encoder)
    .map(turn => Turn { ..turn, holder: preview, to: turn.to - 20 })
  turns =
    leaking(fresh_frames(), encoder, it => it == 5) + leaking(previews, preview, it => it == 5)
  expect summary(play(turns)).blamed == blames(encoder, 5, 5)
}

// Capture is too quick to be sampled. The encoder maps each frame for 25 ms, or for good if it came
// from one time until before another.
fn encoded(lost_from: Int = 0, lost_until: Int = 0) -> List<Turn> {
  arrived = arrivals([30])
  turns = named(frames([Leg { holder: encoder, work: 25 }], arrived), "frame", 3 << 20)
  leaking(turns, encoder, inode => lost_from <= arrived[inode] < lost_until)
}

test "frames that the encoder never unmaps are overdue, though capture is too quick to be seen" {
  text = report_of(watch(encoded(2000, 4000)))
  expect text.contains("\"frame\": turnover, but some buffers are left behind\n")
  expect text.contains(
    "Overdue at encoder (pid 11): 60 buffers, 180.0 MiB\n  Kept alive: 60 by a mapping\n"
  )
}

test "a stage's own idle buffers aren't overdue if they're from the first eighth of the watch" {
  (from, expected) = each(
    (0, healthy),
    (1242, healthy),
    (
      1243,
      Outline { verdicts: ["turnover, but some buffers are left behind"], blamed: ["encoder"] },
    ),
  )

  idle = idle_pool(encoder, first_inode: 1000, from: from)
  expect outline(watch(encoded() + idle)) == expected
}

type Work = Int where 25 <= it <= 400
type LostFrame = Int where 55 <= it <= 300
type Keepers = encoder | both | encoder_before_writer

test "what's overdue from after the first eighth is the same whether or not capture is seen" (
  work: Work,
  lost: List<LostFrame>,
  keepers: Keepers,
  has_pool: Bool,
) {
  set_time_limit(120s)
  first = encoded().map(it => Turn {
    ..it,
    to: if lost.any(inode => inode == it.inode) { never_ends } else { it.from + work },
  })

  second: List<Turn> = match keepers {
    :encoder => []
    :both => first.map(it => Turn { ..it, holder: writer, from: it.from + 25 })
    :encoder_before_writer =>
      first.map(it => Turn { ..it, holder: writer, from: it.from + 25, to: it.from + 50 })
  }

  // Capture also lends a pool with the frames' name to the encoder.
  pool = pooled_frames().filter(_ => has_pool).map(it => Turn { ..it, inode: it.inode + 1000 })
  seen = first.map(it => Turn { ..it, holder: capture, from: it.from - 25, to: it.from })
  expect all_blame(watch(first + second + pool)) == all_blame(watch(first + second + pool + seen))
}
