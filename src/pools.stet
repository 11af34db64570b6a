// Looks for a stable pool that has a leak's name and stages, and would swell the leak or hide it.
import ./buffer { Buffer, Millis }
import ./leaks { Leak, has_only_fixed_pools }
import ./ledger { Ledger }
import ./populations { Population }
import ./sample { BufferId, ProcessId }
import ./timeline
import ./trend
import ./verdicts

// Returns the pool's buffers. `overdue` has those that are overdue in the population as a whole.
pub fn find(
  whole: Population,
  overdue: Set<BufferId>,
  ledger: Ledger,
  patience: Millis,
) -> Set<BufferId>? {
  proved require whole.is_from(ledger)

  // A pool has only reused buffers and spares, so it takes no part of a steady leak.
  claim if result is some(chosen) {
    every it in whole.buffers {
      if chosen.has(it.id) { it.is_reused() or is_spare(it, whole, ledger.now) }
    }
  }

  // A fixed pool is set apart from a steady leak, with all its reused buffers.
  claim if has_only_fixed_pools(ledger)
      and any leak: Leak { leak.is_steady(ledger, patience) and leak.is_in(whole) } {
    every it in whole.buffers {
      if it.is_reused() { result is some(chosen) and chosen.has(it.id) }
    }
  }

  // If none of them is overdue, it's set apart from any growth at all.
  claim if has_only_fixed_pools(ledger)
      and (every it in whole.buffers { not (it.is_reused() and overdue.has(it.id)) })
      and verdicts.of(whole, ledger, patience) returns :growing {
    every it in whole.buffers {
      if it.is_reused() and it.is_alive() { result is not none }
    }
  }

  claim if has_only_fixed_pools(ledger) and result is some(chosen) {
    every it in whole.buffers {
      if chosen.has(it.id) { it.first_seen <= ledger.now / 2 } else { not it.is_reused() }
    }
  }

  var members = reused_in(whole, overdue, ledger.now)
  members.extend(spares_in(whole, members, ledger).filter(id => not overdue.has(id)))

  prove if every it in whole.buffers { not (it.is_reused() and overdue.has(it.id)) } {
    every id in members { not overdue.has(id) }
  }

  if members.is_empty() { return none }

  (pool, rest) = whole.split(members)
  verdict = verdicts.of(pool, ledger, patience)
  if verdict is :growing { return none }

  prove every leak: Leak {
    if leak.is_steady(ledger, patience) and leak.is_in(whole) { leak.is_in(rest) }
  }

  if verdicts.of(whole, ledger, patience) is not :growing {
    // This goes by the count, since a ring's share would seem to grow without its older frames.
    hides_leak = trend.of_buffers(rest.buffers, ledger.now, patience) is :growing

    // Buffers that go one by one, as the others come, are just the older part of a steady turnover.
    last_seen = pool.buffers.map(buffer => buffer.last_seen).sorted()
    stays_together =
      timeline.is_one_occasion(last_seen[0], last_seen[last_seen.size - 1], ledger.now)
    return if hides_leak and stays_together { members } else { none }
  }

  // If only the whole grows, this may have cut a leak in two, so the pool has to be beyond doubt.
  leaves_leak = verdicts.of(rest, ledger, patience) is :growing
  if leaves_leak or (verdict is :fixed and not members.has_any(overdue)) { members } else { none }
}

// A leak's own buffers may go round more than once before they're lost, and a pool's then have to
// go round twice as often. The losses from the last half show how often, since a fixed pool has no
// buffer that's so new.
fn reused_in(whole: Population, overdue: Set<BufferId>, end: Millis) -> Set<BufferId> {
  proved require has_distinct_ids(whole)
  spec is_fixed = every it in whole.buffers { not it.is_reused() or it.first_seen <= end / 2 }
  claim every id in result {
    any it in whole.buffers { it.id == id and it.is_reused() }
  }

  claim every it in whole.buffers {
    if result.has(it.id) { it.is_reused() }
  }

  claim if is_fixed {
    every it in whole.buffers {
      if it.is_reused() { result.has(it.id) }
    }
  }

  var lost_after = 1
  for buffer in whole.buffers {
    invariant lost_after >= 1 and (lost_after == 1 or not is_fixed)

    if overdue.has(buffer.id) and timeline.is_in_last_half(buffer.first_seen, end) {
      lost_after = max(lost_after, round_count(buffer))
    }
  }

  var reused = Set<BufferId>()
  for buffer in whole.buffers {
    may_be_a_loss = lost_after > 1 and overdue.has(buffer.id)
    if round_count(buffer) >= 2 * lost_after and not may_be_a_loss { reused.add(buffer.id) }
  }

  reused
}

// Returns the most times that one process was seen to take the buffer. Having it at first isn't
// taking it, so a frame that comes back to its producer on the way has still gone round only once.
fn round_count(buffer: Buffer) -> Int {
  claim (result >= 2) == buffer.is_reused()

  var takes = Map<ProcessId, Int>()
  visits = buffer.succession()
  for at, visit in visits {
    invariant every process: ProcessId {
      (takes.get(process) else 0)
        == visits[..at].count(it => it.process == process and it.from > buffer.first_seen)
    }

    if visit.from > buffer.first_seen { takes.increment(visit.process) }
  }

  takes.values().max() else 0
}

// A pool may never need some of its buffers. They're there from the start, like older losses, but
// can be told from those if none of their holders keeps new buffers.
fn spares_in(whole: Population, reused: Set<BufferId>, ledger: Ledger) -> List<BufferId> {
  proved require has_distinct_ids(whole)
  proved require every it in whole.buffers {
    if reused.has(it.id) { it.is_reused() }
  }

  claim every it in whole.buffers {
    if result.has(it.id) { is_spare(it, whole, ledger.now) }
  }

  end = ledger.now
  var keepers = Set<Text>()
  for at, buffer in whole.buffers {
    invariant every it in whole.buffers[..at] {
      if end / 8 < it.first_seen <= end - end / 8 and not reused.has(it.id) {
        every process, _ in it.holds { keepers.has(ledger.stage_name(process)) }
      }
    }

    is_new = not timeline.may_be_pooled(buffer.first_seen, end) and not reused.has(buffer.id)
    if is_new and end - buffer.first_seen >= timeline.lasting_age(end) {
      spec before = keepers
      for process, _ in buffer.holds {
        invariant every stage in before { keepers.has(stage) }
        invariant every it, _ in buffer.holds {
          _rest.has(it) or keepers.has(ledger.stage_name(it))
        }

        keepers.add(ledger.stage_of(process))
      }
    }
  }

  whole.buffers.filter_map(buffer => {
    is_with_keeper = buffer.holds.any((process, _) => keepers.has(ledger.stage_of(process)))
    if timeline.may_be_pooled(buffer.first_seen, end) and buffer.is_alive() and not is_with_keeper {
      buffer.id
    } else {
      none
    }
  })
}

// It was there from the start, and none of its holders has a newer buffer that isn't reused.
pub spec fn is_spare(buffer: Buffer, whole: Population, end: Int) -> Bool {
  buffer.first_seen <= end / 8 and every newer in whole.buffers {
    if end / 8 < newer.first_seen <= end - end / 8 and not newer.is_reused() {
      every process, _ in newer.holds { not buffer.holds.has(process) }
    }
  }
}

spec fn has_distinct_ids(whole: Population) -> Bool {
  every a in whole.buffers {
    every b in whole.buffers { a.id != b.id or identical(a, b) }
  }
}
