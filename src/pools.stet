// Looks for a stable pool that has a leak's name and stages, and would swell the leak or hide it.
import ./buffer { Buffer, Millis }
import ./ledger { Ledger }
import ./populations { Population }
import ./sample { BufferId, ProcessId }

// Returns the pool's buffers. `overdue` has those that are overdue in the population as a whole.
pub fn find(
  whole: Population,
  overdue: Set<BufferId>,
  ledger: Ledger,
  patience: Millis,
) -> Set<BufferId>? {
  var members = reused_in(whole, overdue, ledger.now)
  members.extend(spares_in(whole, members, ledger).filter(id => not overdue.has(id)))
  if members.is_empty() { return none }

  (pool, rest) = whole.split(members)
  verdict = pool.trend(ledger.now, patience)
  if verdict is :growing { return none }

  leaves_leak = rest.trend(ledger.now, patience) is :growing
  if whole.trend(ledger.now, patience) is not :growing {
    // Buffers that go one by one, as the others come, are just the older part of a steady turnover.
    last_seen = pool.buffers.map(buffer => buffer.last_seen).sorted()
    stays_together = last_seen[last_seen.size - 1] - last_seen[0] <= ledger.now / 4
    return if leaves_leak and stays_together { members } else { none }
  }

  // If only the whole grows, this may have cut a leak in two, so the pool has to be beyond doubt.
  if leaves_leak or (verdict is :fixed and not members.has_any(overdue)) { members } else { none }
}

// A leak's own buffers may go round more than once before they're lost, and a pool's then have to
// go round twice as often. The losses from the last half show how often, since a fixed pool has no
// buffer that's so new.
fn reused_in(whole: Population, overdue: Set<BufferId>, end: Millis) -> Set<BufferId> {
  var lost_after = 1
  for buffer in whole.buffers {
    if overdue.has(buffer.id) and buffer.first_seen > end / 2 {
      lost_after = max(lost_after, round_count(buffer))
    }
  }

  var reused = Set<BufferId>()
  for buffer in whole.buffers {
    may_be_a_loss = lost_after > 1 and overdue.has(buffer.id)
    if round_count(buffer) >= 2 * lost_after and not may_be_a_loss { reused.add(buffer.id) }
  }

  reused
}

// Returns the most times that one process was seen to take the buffer. Having it at first isn't
// taking it, so a frame that comes back to its producer on the way has still gone round only once.
fn round_count(buffer: Buffer) -> Int {
  var takes = Map<ProcessId, Int>()
  for visit in buffer.succession() {
    if visit.from > buffer.first_seen { takes.increment(visit.process) }
  }

  takes.values().max() else 0
}

// A pool may never need some of its buffers. They're there from the start, like older losses, but
// can be told from those if none of their holders keeps new buffers.
fn spares_in(whole: Population, reused: Set<BufferId>, ledger: Ledger) -> List<BufferId> {
  margin = ledger.now / 8
  var keepers = Set<Text>()
  for buffer in whole.buffers {
    if margin < buffer.first_seen <= ledger.now - margin and not reused.has(buffer.id) {
      for process, _ in buffer.holds { keepers.add(ledger.stage_of(process)) }
    }
  }

  whole.buffers.filter_map(buffer => {
    is_old = buffer.first_seen <= margin and buffer.is_alive()
    is_with_keeper = buffer.holds.any((process, _) => keepers.has(ledger.stage_of(process)))
    if is_old and not is_with_keeper { buffer.id } else { none }
  })
}
