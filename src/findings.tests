import ./rig/cameras { fresh_frames, leaking_all, pooled_frames }
import ./rig/turns { CastIndex, Turn, cast, encoder, play }

type Tenth = Int where 0 <= it <= 40
type Pooled = Int where 1 <= it <= 6

test "every buffer is in just one population, so they add up to the total" (
  loans: List<(CastIndex, Pooled, Tenth, Tenth)>,
) {
  names = ["frame", "frame", "frame", "frame", "frame-1", "h264-pool"]
  lent = loans.map(((who, index, from, length)) => {
    Turn {
      holder: cast[who],
      inode: 200 + index,
      from: from * 100,
      to: (from + length) * 100,
      name: names[index - 1],
    }
  })

  ledger = play(lent + pooled_frames() + leaking_all(fresh_frames(), encoder))
  found = of(ledger, 1000)
  ids = found.flat_map(finding => finding.population.buffers.map(buffer => buffer.id))
  expect ids.size == ledger.live.size + ledger.released.size
  expect Set.of(ids) == Set.of(ledger.live.keys() + ledger.released.keys())
}
