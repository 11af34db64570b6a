// Puts together all that can be concluded about each population.
part promises, proofs/splits, proofs/totals

import ./buffer { Buffer, Millis }
import ./habits { Habits }
import ./leaks {
  Leak, gains_late, has_only_fixed_pools, is_all_circulating, is_late_gain, may_be_a_leak,
  pools_circulate,
}
import ./ledger { Ledger, lists_what_was_seen }
import ./overdue { Norms, is_forgotten, is_late, is_left_behind }
import ./pools
import ./populations { Population, are_namesakes, has_few_names, has_unique_name }
import ./sample { BufferId, ProcessId }
import ./trend { Trend }
import ./verdicts

pub data Overdue { buffer: read Buffer, last_holder: ProcessId }
pub data Finding { population: Population, verdict: Trend, habits: Habits, overdue: List<Overdue> }

// Returns the findings, with the growing populations first.
pub fn of(ledger: Ledger, patience: Millis) -> List<Finding> {
  // Every buffer is in exactly one finding.
  claim is_permutation(members_of(result), ledger.seen())
  claim every id, _ in ledger.live { members_of(result).count(buffer => buffer.id == id) == 1 } by {
    is_listed_once(result, ledger, id)
  }

  // So their live buffers add up to the total, in number and in size.
  claim result.sum(it => live_sum(it.population.buffers, _ => 1)) == ledger.live.size by {
    adds_up(result, ledger, _ => 1)
  }

  claim result.sum(it => live_sum(it.population.buffers, buffer => buffer.extent.bytes))
      == ledger.total_bytes() by {
    adds_up(result, ledger, buffer => buffer.extent.bytes)
  }

  // A stable pool is never reported as a leak, or counted in one if its name or its reuse sets it
  // apart. promises.stet has the conditions for that.
  claim every finding in result { finding.population.is_from(ledger) }
  claim every finding in result { finding.has_fair_verdict(ledger, patience) }
  claim every finding in result { finding.spares_pools(ledger, patience) }
  claim every finding in result { finding.raises_no_false_alarm(ledger, patience) } by {
    alarm_has_a_cause(finding, ledger, patience)
  }

  // Overdue buffers go under their last holders, and any that's left behind or forgotten is among
  // them.
  claim every finding in result { finding.blames_fairly(ledger, patience) }
  claim every finding in result { finding.misses_no_straggler(ledger, patience) }

  // A steady leak is reported as one leak, and what it has lost is overdue.
  claim every leak: Leak {
    if leak.is_steady(ledger, patience) {
      any finding in result { finding.reports(leak, ledger, patience) }
    }
  }

  var findings = List<Finding>()
  sorted = populations.of(ledger)
  for at, population in sorted {
    invariant is_permutation(members_of(findings), populations.members_of(sorted[..at]))

    invariant every it in findings { it.spares_pools(ledger, patience) }
    invariant every it in findings { it.blames_fairly(ledger, patience) }
    invariant every it in findings { it.misses_no_straggler(ledger, patience) }
    invariant every leak: Leak {
      if leak.is_steady(ledger, patience) and any done in 0..at { sorted[done].has(leak.early) } {
        any it in findings { it.reports(leak, ledger, patience) }
      }
    }

    findings.append(examine_parts(population, ledger, patience))
  }

  prove every leak: Leak {
    if leak.is_steady(ledger, patience) {
      any it in findings { it.reports(leak, ledger, patience) }
    }
  } by {
    is_somewhere(leak.early, sorted, ledger)
  }

  spec unsorted = findings
  findings.sort_by(finding => Int(finding.verdict))
  proof order_is_ignored(findings, unsorted)
  findings
}

// Returns one finding, or two if there's a pool to set apart.
fn examine_parts(take population: Population, ledger: Ledger, patience: Millis) -> List<Finding> {
  proved require population.is_from(ledger),
    population.is_whole(ledger),
    population.is_unmixed(ledger)
  claim is_permutation(members_of(result), old population.buffers)
  claim every it in result { it.population.is_from(ledger) }
  claim every it in result { it.has_fair_verdict(ledger, patience) }
  claim every it in result { it.spares_pools(ledger, patience) }
  claim every it in result { it.blames_fairly(ledger, patience) }
  claim every it in result { it.misses_no_straggler(ledger, patience) }
  claim every leak: Leak {
    if leak.is_steady(ledger, patience) and (old population).has(leak.early) {
      result.size > 0 and result[0].reports(leak, ledger, patience)
    }
  }

  proof has_all_of_each_leak(population, ledger, patience)
  whole = examine(population, ledger, patience)
  late = Set.of(whole.overdue.map(it => it.buffer.id))
  prove if pools_circulate(ledger, patience) {
    every it in population.buffers { not (it.is_reused() and late.has(it.id)) }
  }

  members = pools.find(population, late, ledger, patience) else {
    proof spares_other_names(whole, population, ledger, patience)

    return [whole]
  }

  (pool, rest) = population.split(members)
  parts: List<Finding> = [examine(rest, ledger, patience), examine(pool, ledger, patience)]
  prove identical(members_of(parts), parts[0].population.buffers + parts[1].population.buffers)
  prove is_permutation(members_of(parts), old population.buffers)
  proof spares_other_names(parts[0], old population, ledger, patience)
  proof spares_other_names(parts[1], old population, ledger, patience)
  prove parts[0].spares_pools(ledger, patience) and parts[1].spares_pools(ledger, patience)
  prove every leak: Leak {
    if leak.is_steady(ledger, patience) and (old population).has(leak.early) {
      parts[0].reports(leak, ledger, patience)
    }
  } by {
    leak_stays_behind(leak, old population, parts[0].population, members, ledger, patience)
  }

  parts
}

fn examine(take population: Population, ledger: Ledger, patience: Millis) -> Finding {
  proved require population.is_from(ledger)
  claim identical(result.population, old population)
  claim result.verdict == verdicts.of(old population, ledger, patience)
  claim result.has_fair_verdict(ledger, patience)
  claim result.blames_fairly(ledger, patience)
  claim result.misses_no_straggler(ledger, patience)
  claim every leak: Leak {
    if leak.is_steady(ledger, patience) and leak.is_in(result.population) {
      result.verdict is :growing and result.misses_no_loss(leak, ledger, patience)
    }
  }

  verdict = verdicts.of(population, ledger, patience)
  norms = Norms.of(population, verdict, ledger, patience)

  var late = List<Overdue>()
  for at, buffer in population.buffers {
    invariant every id: BufferId {
      late.count(it => it.buffer.id == id) <= population.buffers[..at].count(it => it.id == id)
    }

    invariant every it in late {
      population.has(it.buffer)
        and it.buffer.is_last_with(it.last_holder)
        and is_late(it.last_holder, it.buffer, norms.habits, ledger, patience)
    }

    invariant every done in population.buffers[..at] {
      if norms.is_hoarded(done, ledger)
          or is_left_behind(done, norms.habits, ledger, patience)
          or is_forgotten(done, norms.habits, ledger, patience) {
        any it in late { identical(it.buffer, done) }
      }
    }

    if norms.blame(buffer, ledger) is some(last_holder) {
      late.push(Overdue { buffer, last_holder })
    }
  }

  Finding { population, verdict: verdict, habits: norms.habits, overdue: late }
}
