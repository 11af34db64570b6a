// Why the verdicts on a population still hold once it has been sorted out and split.
part of findings

proof fn is_somewhere(buffer: Buffer, sorted: [Population], ledger: Ledger) {
  require is_permutation(populations.members_of(sorted), ledger.seen()), ledger.lists(buffer)
  claim any population in sorted { population.has(buffer) }
}

spec fn has_all_of(population: Population, leak: Leak, ledger: Ledger) -> Bool {
  leak.is_in(population) and every it in ledger.seen() {
    if leak.includes(it, ledger) { population.has(it) }
  }
}

proof fn has_all_of_each_leak(whole: Population, ledger: Ledger, patience: Int) {
  require whole.is_whole(ledger)
  claim every leak: Leak {
    if leak.is_steady(ledger, patience) and whole.has(leak.early) {
      has_all_of(whole, leak, ledger)
    }
  }
}

proof fn leak_stays_behind(
  leak: Leak,
  whole: Population,
  rest: Population,
  pool: Set<BufferId>,
  ledger: Ledger,
  patience: Int,
) {
  require leak.is_steady(ledger, patience), has_all_of(whole, leak, ledger)
  require every it in whole.buffers {
    if pool.has(it.id) { it.is_reused() or pools.is_spare(it, whole, ledger.now) }
  }

  require every it in whole.buffers { pool.has(it.id) or rest.has(it) }
  claim has_all_of(rest, leak, ledger)
}

proof fn spares_other_names(finding: Finding, whole: Population, ledger: Ledger, patience: Millis) {
  require whole.is_unmixed(ledger),
    whole.is_from(ledger),
    finding.has_fair_verdict(ledger, patience)
  require every it in finding.population.buffers { whole.has(it) }
  claim if finding.verdict is :growing {
    every it in finding.population.buffers { not is_apart_by_name(it, ledger) }
  }

  lists_what_was_seen(ledger)
}

proof fn alarm_has_a_cause(finding: Finding, ledger: Ledger, patience: Millis) {
  require finding.population.is_from(ledger), finding.has_fair_verdict(ledger, patience)
  require finding.blames_fairly(ledger, patience)
  claim finding.raises_no_false_alarm(ledger, patience)

  lists_what_was_seen(ledger)
  if finding.overdue.first() is some(late) {
    prove ledger.lists(late.buffer) and late.buffer.is_alive()
  }
}
