import ./rig/turns { CastIndex, Process, Turn, cast, encoder, helper, never_ends, play }

fn inodes_freed(turns: [Turn], stopped: [Process]) -> List<Int> {
  ledger = play(turns, until: 100)
  freed = Forecast(ledger).freed_by(stopped.map(holder => holder.id()))
  freed.map(buffer => Int(buffer.id.inode)).sorted()
}

test "a forked copy keeps a buffer, whether it's the parent or the child that stops" {
  turns = [
    Turn { holder: encoder, inode: 1 },
    Turn { holder: helper, inode: 1, from: 50 },
    Turn { holder: encoder, inode: 2, from: 60 },
  ]

  expect inodes_freed(turns, [encoder]) == [2]
  expect inodes_freed(turns, [helper]) == []
  expect inodes_freed(turns, [encoder, helper]) == [1, 2]
}

type Inode = Int where 0 <= it <= 5
type Start = Int where 0 <= it <= 100

data Loan { who: CastIndex, inode: Inode, from: Start, is_mapped: Bool, is_returned: Bool }

test "what's freed is what's released in the next sample, if the processes do let go" (
  loans: List<Loan>,
  chosen: List<CastIndex>,
) {
  stopped = chosen.map(who => cast[who])
  turns = loans.map(loan => Turn {
    holder: cast[loan.who],
    inode: loan.inode,
    from: loan.from,
    to: if loan.is_returned { 100 } else if stopped.has(cast[loan.who]) { 110 } else { never_ends },
    via: if loan.is_mapped { :mapping(0x1000) } else { :descriptor(3) },
  })

  (now, next) = (play(turns, until: 100), play(turns, until: 110))
  released = now.live.keys().filter(id => next.released.has(id))
  expect inodes_freed(turns, stopped) == released.map(id => Int(id.inode)).sorted()
}
