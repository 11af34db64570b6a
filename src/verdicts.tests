// Verdicts on whole cameras. backlogs.tests, rings.tests and shares.tests have the harder cases,
// and trend.tests has those of a single count.
import ./rig/cameras { cached_pool, fresh_frames, leaking, pooled_frames, trip, usual_legs }
import ./rig/reports { Summary, blames, summary }
import ./rig/turns { CastIndex, Turn, capture, cast, play, writer }

expect summary(play(fresh_frames())) == Summary { verdict: :turnover }
expect summary(play(pooled_frames())) == Summary { verdict: :fixed }
expect summary(play(cached_pool(each(0, 500)))) == Summary { verdict: :fixed }

test "a pool that replaces each buffer that it loses is a leak" {
  // Each buffer is lent four times, and the writer keeps it the last time.
  turns = List.filled_by(4 * 20, index => index).flat_map(index => {
    loan = trip(usual_legs, index / 4, index / 4 * 200 + index % 4 * 100)
    leaking(loan, writer, _ => index % 4 == 3)
  })

  expect summary(play(turns)) == Summary { verdict: :growing, blamed: blames(writer, 0, 13) }
}

test "a leak isn't healthy because its stage once lets go of as many older buffers" {
  older = List.filled_by(30, index => Turn { holder: capture, inode: 100 + index, to: 2800 })
  lost = List.filled_by(20, inode => Turn { holder: capture, inode, from: inode * 200 + 50 })
  expect summary(play(older + lost)).verdict is :undecided
}

type Tenth = Int where 0 <= it <= 40
type Pooled = Int where 1 <= it <= 6

test "however a pool is passed around, it isn't growing" (
  loans: List<(CastIndex, Pooled, Tenth, Tenth)>,
) {
  created = List.filled_by(6, index => Turn { holder: capture, inode: index + 1, to: 10 })
  lent = loans.map(((who, inode, from, length)) => {
    Turn { holder: cast[who], inode, from: from * 100, to: (from + length) * 100 }
  })

  expect summary(play(created + lent)).verdict is :fixed | :released
}
