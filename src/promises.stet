// The terms in which `findings.of` says what a user can rely on.
part of findings

pub spec fn members_of(found: [Finding]) -> [read Buffer] {
  found.flat_map(finding => finding.population.buffers)
}

spec fn live_sum(buffers: [read Buffer], weight: fn(Buffer) -> Int) -> Int {
  buffers.filter(buffer => buffer.is_alive()).sum(buffer => weight(buffer))
}

// It's called growing only if it keeps gaining buffers. If it gained none in the last half of the
// watch, it's called fixed, unless all its buffers have gone.
spec fn Finding.has_fair_verdict(self, end: Int) -> Bool {
  buffers = @population.buffers
  if every it in buffers { it.first_seen <= end / 2 } {
    @trend == if any it in buffers { it.last_seen >= end } { Trend.fixed } else { Trend.released }
  } else {
    @trend is not :growing or keeps_gaining(buffers, end)
  }
}

// The buffer is in a stable pool that has a name of its own, among a few names that all recur.
spec fn is_apart_by_name(buffer: Buffer, ledger: Ledger) -> Bool {
  opaque
  has_few_names(ledger.seen())
    and not has_unique_name(buffer, ledger)
    and every it in ledger.seen() {
      if is_late_gain(it, ledger.now) {
        not are_namesakes(it, buffer) and not has_unique_name(it, ledger)
      }
    }
}

// The buffer is in a fixed pool that's still going round.
spec fn is_apart_by_reuse(buffer: Buffer, ledger: Ledger, patience: Int) -> Bool {
  buffer.is_alive()
    and buffer.is_reused()
    and has_only_fixed_pools(ledger)
    and pools_circulate(ledger, patience)
}

spec fn Finding.spares_pools(self, ledger: Ledger, patience: Int) -> Bool {
  opaque
  @trend is not :growing or every it in @population.buffers {
    not is_apart_by_name(it, ledger) and not is_apart_by_reuse(it, ledger, patience)
  }
}

// It calls the leak growing, and leaves out a fixed pool's reused buffers even if they're now idle.
spec fn Finding.reports(self, leak: Leak, ledger: Ledger) -> Bool {
  opaque
  @trend is :growing
    and leak.is_in(@population)
    and (every it in ledger.seen() {
      if leak.includes(it, ledger) { @population.has(it) }
    })
    and (not has_only_fixed_pools(ledger) or every it in @population.buffers { not it.is_reused() })
}
