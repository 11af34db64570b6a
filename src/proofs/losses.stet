// Why a leak's keeper counts as a hoarder, so that its losses are overdue.
part of overdue

spec fn keeps_a_leak(
  process: ProcessId,
  population: Population,
  ledger: Ledger,
  patience: Int,
) -> Bool {
  opaque
  patience < ledger.now / 2
    and any leak: Leak { leak.is_in(population) and leak.is_kept_by(process, ledger) }
}

spec fn has_every_keeper(
  hoarders: Set<ProcessId>,
  population: Population,
  ledger: Ledger,
  patience: Int,
) -> Bool {
  every it: ProcessId {
    if keeps_a_leak(it, population, ledger, patience) { hoarders.has(it) }
  }
}

proof fn keeper_has_a_visit(
  process: ProcessId,
  population: Population,
  ledger: Ledger,
  patience: Int,
) {
  require keeps_a_leak(process, population, ledger, patience)
  claim any buffer in population.buffers { buffer.has_visit(buffer.visit_by(process)) }
}

proof fn share_is_steady(
  process: ProcessId,
  share: [Stint],
  population: Population,
  ledger: Ledger,
  patience: Int,
) {
  require population.is_from(ledger), keeps_a_leak(process, population, ledger, patience)
  require every stint in share { is_stint_by(stint, process, population) }
  require every it in population.buffers {
    if it.has_visit(it.visit_by(process)) { share.has(stint_of(it.visit_by(process))) }
  }

  spec end = ledger.now
  claim patience < end / 2
  claim every it in intervals_of(share) { it.to >= end or it.to - it.from < end / 8 }

  claim trend.keeps_one_from(intervals_of(share), end / 4 - end / 8, end / 2 - end / 8, end)
  claim trend.keeps_one_from(intervals_of(share), end / 2 - end / 8, end * 3 / 4 - end / 8, end)
  claim trend.keeps_one_from(intervals_of(share), end * 3 / 4, end - end / 8, end)

  prove every it in population.buffers {
    if it.is_kept_by(process) {
      share.has(Stint { from: it.holds[process].since, until: end })
    }
  }
}

proof fn losses_are_hoarded(population: Population, norms: Norms, ledger: Ledger) {
  require population.is_from(ledger),
    has_every_keeper(norms.hoarders, population, ledger, norms.patience)
  require every stage, ms in norms.habits.usual_holds {
    habits.was_held_for(ms, stage, population.buffers, ledger)
  }

  require every process, ms in norms.habits.own_holds {
    habits.was_held_for(ms, ledger.stage_name(process), population.buffers, ledger)
  }

  claim norms.finds_losses_hoarded(population, ledger)
}
