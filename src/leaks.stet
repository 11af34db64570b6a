// What the claims mean by a leak and by a pool. None of this is built.
import ./buffer { Buffer, Millis }
import ./ledger { Ledger }
import ./pipelines { share_a_stage }
import ./populations { Population, are_namesakes }
import ./sample { ProcessId }
import ./verdicts { has_backlog }

// Three of a leak's buffers, which are enough to show it.
pub spec data Leak { early: Buffer, middle: Buffer, late: Buffer }

// They're still held, came at intervals, have one name but for its numbers, and weren't reused.
// Other buffers may be anything, as long as those that were released didn't last long.
pub spec fn Leak.is_steady(self, ledger: Ledger, patience: Int) -> Bool {
  patience < ledger.now / 2
    and are_spread(@early.first_seen, @middle.first_seen, @late.first_seen, ledger.now)
    and @could_have(@early, ledger)
    and @could_have(@middle, ledger)
    and @could_have(@late, ledger)
    and every _, it in ledger.released { it.last_seen - it.first_seen < ledger.now / 8 }
}

pub spec fn Leak.could_have(self, buffer: Buffer, ledger: Ledger) -> Bool {
  ledger.lists(buffer)
    and buffer.is_alive()
    and are_namesakes(@early, buffer)
    and share_a_stage(@early, buffer, ledger)
    and not buffer.is_reused()
}

// The rest of the leak. A buffer from the start of the watch might be a pool's spare, unless it has
// one of the leak's holders.
pub spec fn Leak.includes(self, buffer: Buffer, ledger: Ledger) -> Bool {
  @could_have(buffer, ledger)
    and (buffer.first_seen > ledger.now / 8
      or any process, _ in @early.holds { buffer.holds.has(process) })
}

// Whether only the leak's keepers keep the buffer, and it has lain idle for longer than the
// patience, and than four times any hold that their stages finished.
pub spec fn Leak.has_lost(self, buffer: Buffer, ledger: Ledger, patience: Int) -> Bool {
  opaque
  idle = ledger.now - buffer.last_moved
  buffer.is_alive() and idle > patience and every process, _ in buffer.holds {
    if buffer.is_kept_by(process) {
      @is_kept_by(process, ledger) and is_quicker_than(idle / 4, process, ledger)
    }
  }
}

// The process took the three at intervals and keeps them, though it's quick when it does let go.
pub spec fn Leak.is_kept_by(self, process: ProcessId, ledger: Ledger) -> Bool {
  opaque
  @early.is_kept_by(process)
    and @middle.is_kept_by(process)
    and @late.is_kept_by(process)
    and are_spread(
      @early.holds[process].since,
      @middle.holds[process].since,
      @late.holds[process].since,
      ledger.now,
    )
    and is_quicker_than(ledger.now / 8, process, ledger)
}

// Whether every hold that the process's stage has finished was shorter than this.
pub spec fn is_quicker_than(ms: Int, process: ProcessId, ledger: Ledger) -> Bool {
  every buffer: Buffer {
    not ledger.lists(buffer) or every visit in buffer.past {
      ledger.stage_name(visit.process) != ledger.stage_name(process) or visit.to - visit.from < ms
    }
  }
}

pub spec fn Leak.is_in(self, population: Population) -> Bool {
  population.has(@early) and population.has(@middle) and population.has(@late)
}

// All that the verdict on a population needs to know of a steady leak.
pub spec fn Leak.shows_in(self, population: Population, end: Int, patience: Int) -> Bool {
  @is_in(population)
    and patience < end / 2
    and are_spread(@early.first_seen, @middle.first_seen, @late.first_seen, end)
    and min(@early.last_seen, min(@middle.last_seen, @late.last_seen)) >= end
    and every it in population.buffers {
      it.last_seen >= end or it.last_seen - it.first_seen < end / 8
    }
}

// Whether the times fall from 1/8 to 3/8, from 3/8 to 5/8, and from 3/4 to 7/8 of the watch.
pub spec fn are_spread(early: Int, middle: Int, late: Int, end: Int) -> Bool {
  end / 4 - end / 8 < early <= end / 2 - end / 8
    and end / 2 - end / 8 < middle <= end * 3 / 4 - end / 8
    and end * 3 / 4 < late <= end - end / 8
}

// Whether a buffer came in the last quarter of the watch, and lasted to its end.
pub spec fn is_late_gain(buffer: Buffer, end: Int) -> Bool {
  buffer.first_seen > end * 3 / 4 and buffer.last_seen >= end
}

// Whether it came between 1/8 and 3/8 of the watch, and lasted to its end.
pub spec fn is_early_gain(buffer: Buffer, end: Int) -> Bool {
  end / 4 - end / 8 < buffer.first_seen <= end / 2 - end / 8 and buffer.last_seen >= end
}

pub spec fn gains_late(buffers: [Buffer], end: Int) -> Bool {
  any it in buffers { is_late_gain(it, end) }
}

pub spec fn keeps_gaining(buffers: [Buffer], end: Int) -> Bool {
  (any it in buffers { is_early_gain(it, end) }) and gains_late(buffers, end)
}

// Anything less is a stable pool, a burst or a turnover.
pub spec fn may_be_a_leak(population: Population, ledger: Ledger, patience: Millis) -> Bool {
  keeps_gaining(population.buffers, ledger.now)
    or (gains_late(population.buffers, ledger.now) and has_backlog(population, ledger, patience))
}

// Whether every buffer that's reused was there by the middle of the watch.
pub spec fn has_only_fixed_pools(ledger: Ledger) -> Bool {
  every it: Buffer {
    if ledger.lists(it) and it.is_reused() { it.first_seen <= ledger.now / 2 }
  }
}

// Whether none of those is lying idle.
pub spec fn pools_circulate(ledger: Ledger, patience: Int) -> Bool {
  every _, it in ledger.live { not it.is_reused() or ledger.now - it.last_moved <= patience }
}

// Whether every buffer was there by the middle of the watch, and none is lying idle.
pub spec fn is_all_circulating(ledger: Ledger, patience: Int) -> Bool {
  (every it in ledger.seen() { it.first_seen <= ledger.now / 2 })
    and every _, it in ledger.live { ledger.now - it.last_moved <= patience }
}

pub proof fn steady_leak_shows(leak: Leak, population: Population, ledger: Ledger, patience: Int) {
  require leak.is_steady(ledger, patience), leak.is_in(population), population.is_from(ledger)
  claim leak.shows_in(population, ledger.now, patience)
}
