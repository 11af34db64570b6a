// Puts together all that can be concluded about each population.
import ./buffer { Buffer, Millis }
import ./habits { Habits }
import ./ledger { Ledger }
import ./overdue { Norms }
import ./pools
import ./populations { Population }
import ./sample { ProcessId }
import ./trend { Life, Trend }

pub data Overdue { buffer: read Buffer, last_holder: ProcessId }
pub data Finding { population: Population, trend: Trend, habits: Habits, overdue: List<Overdue> }

// Returns the findings, with the growing populations first.
pub fn of(ledger: Ledger, patience: Millis) -> List<Finding> {
  var findings = List<Finding>()
  for population in populations.of(ledger) {
    whole = examine(population, ledger, patience)
    late = Set.of(whole.overdue.map(it => it.buffer.id))
    if pools.find(population, late, ledger, patience) is some(members) {
      (pool, rest) = population.split(members)
      findings.push(examine(rest, ledger, patience))
      findings.push(examine(pool, ledger, patience))
    } else {
      findings.push(whole)
    }
  }

  findings.sort_by(finding => Int(finding.trend))
  findings
}

fn examine(take population: Population, ledger: Ledger, patience: Millis) -> Finding {
  verdict = population.trend(ledger.now, patience)
  norms = Norms {
    habits: Habits.learn(population.buffers, ledger),
    hoarders: if verdict is :growing {
      hoarders_in(population, ledger.now, patience)
    } else {
      Set()
    },
    patience,
  }

  var late = List<Overdue>()
  for buffer in population.buffers {
    if norms.blame(buffer, ledger) is some(last_holder) {
      late.push(Overdue { buffer, last_holder })
    }
  }

  Finding { population, trend: verdict, habits: norms.habits, overdue: late }
}

// Judges each process's own visits as if they were a population.
fn hoarders_in(population: Population, end: Millis, patience: Millis) -> Set<ProcessId> {
  var shares = Map<ProcessId, List<Life>>()
  for buffer in population.buffers {
    for visit in buffer.succession() {
      life = Life { first_seen: visit.from, last_seen: visit.to }
      shares.get_or_insert(visit.process, []).push(life)
    }
  }

  Set.of(shares.keys().filter(process => trend.judge(shares[process], end, patience) is :growing))
}
