// The terms in which `findings.of` says what a user can rely on.
part of findings

pub spec fn members_of(found: [Finding]) -> [read Buffer] {
  found.flat_map(finding => finding.population.buffers)
}

spec fn live_sum(buffers: [read Buffer], weight: fn(Buffer) -> Int) -> Int {
  buffers.filter(buffer => buffer.is_alive()).sum(buffer => weight(buffer))
}

// It's called growing only if it keeps gaining buffers or has a backlog. If it gained none in the
// last half of the watch, it's called fixed, unless all its buffers have gone.
spec fn Finding.has_fair_verdict(self, ledger: Ledger, patience: Millis) -> Bool {
  (buffers, end) = (@population.buffers, ledger.now)
  if every it in buffers { it.first_seen <= end / 2 } {
    @verdict == if any it in buffers { it.last_seen >= end } { Trend.fixed } else { Trend.released }
  } else {
    @verdict is not :growing or may_be_a_leak(@population, ledger, patience)
  }
}

spec fn Finding.raises_no_false_alarm(self, ledger: Ledger, patience: Int) -> Bool {
  (@verdict is not :growing or gains_late(ledger.seen(), ledger.now))
    and if is_all_circulating(ledger, patience) {
      @verdict is :fixed | :released and @overdue.is_empty()
    }
}

// The buffer is in a stable pool that has a name of its own, among a few names that all recur.
spec fn is_apart_by_name(buffer: Buffer, ledger: Ledger) -> Bool {
  opaque
  has_few_names(ledger.seen())
    and not has_unique_name(buffer, ledger)
    and every it in ledger.seen() {
      if is_late_gain(it, ledger.now) {
        not are_namesakes(it, buffer) and not has_unique_name(it, ledger)
      }
    }
}

// The buffer is in a fixed pool that's still going round.
spec fn is_apart_by_reuse(buffer: Buffer, ledger: Ledger, patience: Int) -> Bool {
  buffer.is_alive()
    and buffer.is_reused()
    and has_only_fixed_pools(ledger)
    and pools_circulate(ledger, patience)
}

spec fn Finding.spares_pools(self, ledger: Ledger, patience: Int) -> Bool {
  opaque
  @verdict is not :growing or every it in @population.buffers {
    not is_apart_by_name(it, ledger) and not is_apart_by_reuse(it, ledger, patience)
  }
}

// It has the whole leak, and calls it growing and its losses overdue. It leaves out a fixed pool's
// reused buffers, even if they're now idle.
spec fn Finding.reports(self, leak: Leak, ledger: Ledger, patience: Int) -> Bool {
  opaque
  @verdict is :growing
    and leak.is_in(@population)
    and (every it in ledger.seen() {
      if leak.includes(it, ledger) { @population.has(it) }
    })
    and @misses_no_loss(leak, ledger, patience)
    and (not has_only_fixed_pools(ledger) or every it in @population.buffers { not it.is_reused() })
}

spec fn Finding.calls_overdue(self, buffer: Buffer) -> Bool {
  any late in @overdue { identical(late.buffer, buffer) }
}

// Each overdue buffer is one of its own, listed no more often than it's a member. It's put down to
// its last holder, which is late with it.
spec fn Finding.blames_fairly(self, ledger: Ledger, patience: Int) -> Bool {
  opaque
  every late in @overdue {
    @population.has(late.buffer)
      and @overdue.count(it => it.buffer.id == late.buffer.id)
        <= @population.buffers.count(it => it.id == late.buffer.id)
      and late.buffer.is_last_with(late.last_holder)
      and is_late(late.last_holder, late.buffer, @habits, ledger, patience)
  }
}

spec fn Finding.misses_no_straggler(self, ledger: Ledger, patience: Int) -> Bool {
  opaque
  every it in @population.buffers {
    if is_left_behind(it, @habits, ledger, patience)
        or is_forgotten(it, @habits, ledger, patience) {
      @calls_overdue(it)
    }
  }
}

spec fn Finding.misses_no_loss(self, leak: Leak, ledger: Ledger, patience: Int) -> Bool {
  opaque
  every it in @population.buffers {
    if leak.has_lost(it, ledger, patience) { @calls_overdue(it) }
  }
}
