// Puts together all that can be concluded about each population.
part proofs/totals

import ./buffer { Buffer, Millis }
import ./habits { Habits }
import ./ledger { Ledger }
import ./overdue { Norms }
import ./pools
import ./populations { Population }
import ./sample { BufferId, ProcessId }
import ./trend { Life, Trend }

pub data Overdue { buffer: read Buffer, last_holder: ProcessId }
pub data Finding { population: Population, trend: Trend, habits: Habits, overdue: List<Overdue> }

pub spec fn members_of(found: [Finding]) -> [read Buffer] {
  found.flat_map(finding => finding.population.buffers)
}

spec fn live_sum(buffers: [read Buffer], weight: fn(Buffer) -> Int) -> Int {
  buffers.filter(buffer => buffer.is_alive()).sum(buffer => weight(buffer))
}

// Returns the findings, with the growing populations first.
pub fn of(ledger: Ledger, patience: Millis) -> List<Finding> {
  // Every buffer is in exactly one finding.
  claim is_permutation(members_of(result), ledger.seen())
  claim every id, _ in ledger.live { members_of(result).count(buffer => buffer.id == id) == 1 } by {
    is_listed_once(result, ledger, id)
  }

  // So their live buffers add up to the total, in number and in size.
  claim result.sum(it => live_sum(it.population.buffers, _ => 1)) == ledger.live.size by {
    adds_up(result, ledger, _ => 1)
  }

  claim result.sum(it => live_sum(it.population.buffers, buffer => buffer.extent.bytes))
      == ledger.total_bytes() by {
    adds_up(result, ledger, buffer => buffer.extent.bytes)
  }

  var findings = List<Finding>()
  sorted = populations.of(ledger)
  for at, population in sorted {
    invariant is_permutation(members_of(findings), populations.members_of(sorted[..at]))

    findings.append(examine_parts(population, ledger, patience))
  }

  spec unsorted = findings
  findings.sort_by(finding => Int(finding.trend))
  proof order_is_ignored(findings, unsorted)
  findings
}

// Returns one finding, or two if there's a pool to set apart.
fn examine_parts(take population: Population, ledger: Ledger, patience: Millis) -> List<Finding> {
  proved require population.is_from(ledger)
  claim is_permutation(members_of(result), old population.buffers)

  whole = examine(population, ledger, patience)
  late = Set.of(whole.overdue.map(it => it.buffer.id))
  members = pools.find(population, late, ledger, patience) else return [whole]
  (pool, rest) = population.split(members)
  [examine(rest, ledger, patience), examine(pool, ledger, patience)]
}

fn examine(take population: Population, ledger: Ledger, patience: Millis) -> Finding {
  claim identical(result.population, old population)

  verdict = population.trend(ledger.now, patience)
  norms = Norms {
    habits: Habits.learn(population.buffers, ledger),
    hoarders: if verdict is :growing {
      hoarders_in(population, ledger.now, patience)
    } else {
      Set()
    },
    patience,
  }

  var late = List<Overdue>()
  for buffer in population.buffers {
    if norms.blame(buffer, ledger) is some(last_holder) {
      late.push(Overdue { buffer, last_holder })
    }
  }

  Finding { population, trend: verdict, habits: norms.habits, overdue: late }
}

// Judges each process's own visits as if they were a population.
fn hoarders_in(population: Population, end: Millis, patience: Millis) -> Set<ProcessId> {
  var shares = Map<ProcessId, List<Life>>()
  for buffer in population.buffers {
    for visit in buffer.succession() {
      life = Life { first_seen: visit.from, last_seen: visit.to }
      shares.get_or_insert(visit.process, []).push(life)
    }
  }

  Set.of(shares.keys().filter(process => trend.judge(shares[process], end, patience) is :growing))
}
