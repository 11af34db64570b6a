// What isn't a pool. Each case is watched for 4 s, with a patience of 1 s.
import ./findings
import ./rig/cameras { trip, usual_legs }
import ./rig/turns { Turn, encoder, never_ends, play }
import ./trend { Trend }

// Returns each population's verdict, and how many buffers it has.
fn verdicts_and_sizes(turns: [Turn]) -> List<(Trend, Int)> {
  ledger = play(turns)
  findings.of(ledger, 1000).map(it => (it.verdict, Int(it.population.buffers.size)))
}

// The buffer makes some trips, and the writer keeps it after the last.
fn loss(inode: Int, at: Int, rounds: Size = 1) -> List<Turn> {
  var turns = List.filled_by(rounds, round => trip(usual_legs, inode, at + round * 100)).flatten()
  turns[turns.size - 1].to = never_ends
  turns
}

// Sixteen losses, from 600 ms on.
fn leak(rounds: Size = 1, first_inode: Int = 1) -> List<Turn> {
  List.filled_by(16, index => loss(first_inode + index, 600 + index * 200, rounds)).flatten()
}

test "a slow leak isn't cut in two because one of its buffers went round again" {
  (early, late) = each((2, 1), (1, 2))
  expect verdicts_and_sizes(loss(1, 700, early) + loss(2, 1700) + loss(3, 3200, late))
    == [(:growing, 3)]
}

test "reused buffers that grow in number are part of the leak" {
  circling = leak(rounds: 40, first_inode: 101)
  expect verdicts_and_sizes(leak() + circling) == [(:growing, 32)]
}

test "where losses go round twice, a pool's buffer has to go round four times and stay in use" {
  resumed = loss(99, 3500)
  two_trips = trip(usual_legs, 99, 600) + trip(usual_legs, 99, 700)
  expect verdicts_and_sizes(leak(rounds: 2) + two_trips + resumed) == [(:growing, 17)]
  expect verdicts_and_sizes(leak(rounds: 2) + loss(99, 600, rounds: 4)) == [(:growing, 17)]
  expect verdicts_and_sizes(leak(rounds: 2) + two_trips + trip(usual_legs, 99, 800) + resumed)
    == [(:growing, 16), (:fixed, 1)]
}

test "an old buffer isn't a spare if it's overdue, or has been released" {
  old_one = Turn { holder: encoder, inode: 99, to: each(never_ends, 100) }
  expect verdicts_and_sizes(leak() + [old_one]) == [(:growing, 17)]
}
