// Each case is watched for 4 s, with a patience of 1 s.
import ./rig/cameras {
  fresh_frames, idle_pool, leaking, leaking_all, pooled_frames, timed_ring, trip, usual_legs,
}
import ./rig/reports { Summary, all_blame, blames, summaries, summary }
import ./rig/turns {
  CastIndex, Process, Turn, capture, cast, encoder, filter, helper, never_ends, play, preview,
  sample_at, twin, writer,
}

// Every stage holds the inodes 201 to 204 for good.
fn cached_pool(from: Int = 0) -> List<Turn> {
  cast[..3].flat_map(holder => idle_pool(holder, size: 4, first_inode: 201, from: from))
}

expect summary(play(fresh_frames())) == Summary { verdict: :turnover }
expect summary(play(pooled_frames())) == Summary { verdict: :fixed }
expect summary(play(cached_pool(each(0, 500)))) == Summary { verdict: :fixed }

test "a pool's spare and resting buffers aren't overdue" {
  paused = pooled_frames().filter(turn => turn.from < 1040)
  expect summary(play(paused + [Turn { holder: capture, inode: 105 }]))
    == Summary { verdict: :fixed }
}

test "the stage that leaks is blamed, wherever it is on the route" {
  holder = each(capture, encoder, writer)
  expect summary(play(leaking_all(fresh_frames(), holder)))
    == Summary { verdict: :growing, blamed: blames(holder, 1, 29) }
}

test "a pool isn't blamed for a leak that has its name and its holders" {
  leak = leaking_all(fresh_frames(), writer)
  found = Summary { verdict: :growing, blamed: blames(writer, 1, 29) }
  expect summaries(play(cached_pool() + leak)) == [found]
  expect summaries(play(pooled_frames() + leak)) == [found, Summary { verdict: :fixed }]
}

test "an idle buffer stays with the leak only if it has the leak's holder" {
  idle = [Turn { holder: capture, inode: 105 }, Turn { holder: writer, inode: 106 }]
  ledger = play(pooled_frames() + idle + leaking_all(fresh_frames(), writer))
  expect of(ledger, 1000)[1].population.buffers.map(it => it.id.inode) == [101, 102, 103, 104, 105]
}

test "a pool that's created during the watch adds nothing to the case for a leak" {
  pool = pooled_frames().map(turn => Turn { ..turn, from: turn.from + 800, to: turn.to + 800 })
  late_leak = leaking(fresh_frames(), writer, inode => inode > 20)
  expect summaries(play(pool + late_leak))
    == [summary(play(late_leak)), Summary { verdict: :fixed }]
  expect summary(play(late_leak)).verdict is :undecided
}

test "a pool that replaces each buffer that it loses is a leak" {
  // Each buffer is lent four times, and the writer keeps it the last time.
  turns = List.filled_by(4 * 20, index => index).flat_map(index => {
    loan = trip(usual_legs, index / 4, index / 4 * 200 + index % 4 * 100)
    leaking(loan, writer, _ => index % 4 == 3)
  })

  expect summary(play(turns)) == Summary { verdict: :growing, blamed: blames(writer, 0, 13) }
}

test "of two stages that leak, the later is the last holder" {
  expect summary(play(leaking_all(leaking_all(fresh_frames(), encoder), writer)))
    == Summary { verdict: :growing, blamed: blames(writer, 1, 29) }
}

test "one lost frame is overdue, but isn't growth" {
  holder = each(capture, encoder, writer)
  expect summary(play(leaking(fresh_frames(), holder, inode => inode == 5)))
    == Summary { verdict: :turnover, blamed: blames(holder, 5, 5) }
}

test "so is one that two stages kept" {
  turns = leaking(leaking(fresh_frames(), encoder, it => it == 5), writer, it => it == 5)
  expect summary(play(turns)) == Summary { verdict: :turnover, blamed: blames(writer, 5, 5) }
}

test "so is one that was lost before the watch" {
  expect summary(play(fresh_frames() + [Turn { holder: writer, inode: 99 }]))
    == Summary { verdict: :turnover, blamed: blames(writer, 99, 99) }
}

test "loans that pile up at one stage are overdue there, and the pool is still fixed" {
  var turns = pooled_frames()
  for (inode, from) in [(101, 650), (102, 1550), (103, 2450), (104, 3350)] {
    turns.retain(turn => turn.inode != inode or turn.from < from)
    turns.push(Turn { holder: encoder, inode, from })
  }

  expect summary(play(turns)) == Summary { verdict: :fixed, blamed: blames(encoder, 101, 103) }
}

test "a loan from before the watch is the borrower's, not the owner's" {
  stuck = [Turn { holder: encoder, inode: 105 }, Turn { holder: capture, inode: 105 }]
  expect summary(play(pooled_frames() + stuck))
    == Summary { verdict: :fixed, blamed: blames(encoder, 105, 105) }
}

test "a full ring of the last seconds' frames is healthy, even if it's longer than the watch" {
  expect summary(play(timed_ring(writer, 20, each(1480, 5980)))) == Summary { verdict: :turnover }
}

test "and even if its process runs the same program as a quicker stage" {
  expect summary(play(timed_ring(twin, 20, 1500))) == Summary { verdict: :turnover }
}

type Work = Int where 10 <= it <= 200
type Age = Int where 10 <= it <= 5000

test "no process that lets go of every frame on time is blamed, whatever it's called" (
  work: Work,
  age: Age,
) {
  holder = each(twin, writer)
  expect summaries(play(timed_ring(holder, work, age))).all(it => it.blamed.is_empty())
}

test "but one that's late by its own measure is" {
  turns = leaking(timed_ring(twin, 20, 500), twin, inode => inode == 62)
  expect summary(play(turns)).blamed == blames(twin, 62, 62)
}

test "a leak isn't healthy because its stage once lets go of as many older buffers" {
  older = List.filled_by(30, index => Turn { holder: capture, inode: 100 + index, to: 2800 })
  lost = List.filled_by(20, inode => Turn { holder: capture, inode, from: inode * 200 + 50 })
  expect summary(play(older + lost)).verdict is :undecided
}

type Tenth = Int where 0 <= it <= 40
type Pooled = Int where 1 <= it <= 6

test "however a pool is passed around, it isn't growing" (
  loans: List<(CastIndex, Pooled, Tenth, Tenth)>,
) {
  created = List.filled_by(6, index => Turn { holder: capture, inode: index + 1, to: 10 })
  lent = loans.map(((who, inode, from, length)) => {
    Turn { holder: cast[who], inode, from: from * 100, to: (from + length) * 100 }
  })

  expect summary(play(created + lent)).verdict is :fixed | :released
}

test "every buffer is in just one population, so they add up to the total" (
  loans: List<(CastIndex, Pooled, Tenth, Tenth)>,
) {
  names = ["frame", "frame", "frame", "frame", "frame-1", "h264-pool"]
  lent = loans.map(((who, index, from, length)) => {
    Turn {
      holder: cast[who],
      inode: 200 + index,
      from: from * 100,
      to: (from + length) * 100,
      name: names[index - 1],
    }
  })

  ledger = play(lent + pooled_frames() + leaking_all(fresh_frames(), encoder))
  found = of(ledger, 1000)
  ids = found.flat_map(finding => finding.population.buffers.map(buffer => buffer.id))
  expect ids.size == ledger.live.size + ledger.released.size
  expect Set.of(ids) == Set.of(ledger.live.keys() + ledger.released.keys())
}

test "a leaking stage's child neither takes the blame nor resets the clock" {
  to = each(3600, never_ends)
  inherited = List.filled_by(35, index => Turn { holder: helper, inode: index + 1, from: 3500, to })
  expect summary(play(leaking_all(fresh_frames(), encoder) + inherited))
    == Summary { verdict: :growing, blamed: blames(encoder, 1, 29) }
}

test "a child that keeps a buffer after its parent lets go is blamed" {
  expect summary(play(fresh_frames() + [Turn { holder: helper, inode: 5, from: 490 }]))
    == Summary { verdict: :turnover, blamed: blames(helper, 5, 5) }
}

test "a lost frame is overdue even if its earlier holders were missed" {
  expect summary(play(fresh_frames() + [Turn { holder: writer, inode: 99, from: 500 }]))
    == Summary { verdict: :turnover, blamed: blames(writer, 99, 99) }
}

test "a buffer that its producer never passed on isn't overdue" {
  unused = Turn { holder: capture, inode: 99, from: each(0, 500) }
  expect summary(play(fresh_frames() + [unused])) == Summary { verdict: :turnover }
}

test "nor is an old one at a stage that was never seen to let go" {
  kept = [Turn { holder: preview, inode: 99 }, Turn { holder: preview, inode: 40, from: 3990 }]
  expect summary(play(fresh_frames() + kept)) == Summary { verdict: :turnover }
}

// The buffer makes a trip, and comes back to rest at the start.
fn there_and_back(rests_with: Process) -> List<Turn> {
  trip(usual_legs, 101, 50)
    + trip(usual_legs, 101, 450)
    + [Turn { holder: rests_with, inode: 101, from: 850 }]
}

test "nor is a pool's, wherever it rests" {
  paused = pooled_frames().filter(turn => turn.from < 1040)
  turns = each(
    paused + [Turn { holder: writer, inode: 105 }],
    paused + [Turn { holder: preview, inode: 101, from: 500 }],
    paused.filter(turn => turn.from < 440),
    there_and_back(capture),
    there_and_back(twin),
  )

  expect summary(play(turns)) == Summary { verdict: :fixed }
}

test "a later stage that runs the producer's program isn't taken for the owner" {
  // The twin has no finished hold to go by, and capture's ends only with its exit.
  turns = [Turn { holder: capture, inode: 1, from: 10 }, Turn { holder: twin, inode: 1, from: 50 }]
  var ledger = play(turns, 100)
  for now in [110, 4000] { ledger.record(sample_at(turns[1..], now), now) }

  expect all_blame(ledger) == blames(twin, 1, 1)
}

test "a tie for last holder goes to the stage that another trip showed to be later" {
  detours = [
    Turn { holder: filter, inode: 1, from: 200, to: 220 },
    Turn { holder: preview, inode: 1, from: 220, to: 240 },
    Turn { holder: filter, inode: 5, from: 600 },
    Turn { holder: preview, inode: 5, from: 600 },
  ]

  expect summary(play(fresh_frames() + detours)).blamed == blames(preview, 5, 5)
}

test "or else to the one further along the route" {
  // The preview gets each frame with the encoder, and lets go first.
  previews = fresh_frames()
    .filter(turn => turn.holder == encoder)
    .map(turn => Turn { ..turn, holder: preview, to: turn.to - 20 })
  turns =
    leaking(fresh_frames(), encoder, it => it == 5) + leaking(previews, preview, it => it == 5)
  expect summary(play(turns)).blamed == blames(encoder, 5, 5)
}
