// Divides a population's holds among its stages, or among its processes. The two differ on purpose.
// A stage's share can make the population a leak, so it leaves out all that a healthy pool or ring
// could add. A process's share only says who's to blame for a leak that's already been found, so it
// has every visit.
import ./buffer { Buffer, Millis, Visit }
import ./ledger { Ledger }
import ./populations { Population }
import ./sample { ProcessId }
import ./timeline
import ./trend { Life }

// Returns the stages whose shares grow as a leak's count does.
pub fn gaining_stages(population: Population, ledger: Ledger, patience: Millis) -> Set<Text> {
  shares = by_stage(population, ledger)
  Set.of(shares.keys().filter(stage => trend.of(shares[stage], ledger.now, patience) is :growing))
}

// A buffer counts once for a stage, however many of its processes have it at a time.
pub fn by_stage(population: Population, ledger: Ledger) -> Map<Text, List<Life>> {
  var shares = Map<Text, List<Life>>()
  for buffer in population.buffers {
    var visited = Set<Text>()
    for visit in buffer.succession() {
      if is_kept_loan(visit, buffer, ledger.now) { continue }
      stage = ledger.stage_of(visit.process)
      edit share = shares.get_or_insert(stage, [])
      if visited.has(stage) and visit.from <= share[share.size - 1].last_seen {
        edit hold = share[share.size - 1]
        hold.last_seen = max(hold.last_seen, visit.to)
      } else {
        visited.add(stage)
        share.push(life_of(visit))
      }
    }
  }

  shares
}

// Keeping a pool's buffers, one by one, isn't growth. One that was taken in the first quarter may
// be a leak's earliest loss, though.
fn is_kept_loan(visit: Visit, buffer: Buffer, end: Millis) -> Bool {
  timeline.may_be_pooled(buffer.first_seen, end)
    and visit.from > timeline.second_quarter(end).from
    and visit.ending is :still_held
}

pub fn by_process(population: Population) -> Map<ProcessId, List<Life>> {
  claim every process, share in result {
    every life in share { was_lived(life, process, population) }
  }

  claim every buffer in population.buffers { has_visits_to(buffer, result) }

  var shares = Map<ProcessId, List<Life>>()
  for at, buffer in population.buffers {
    invariant every process, share in shares {
      every life in share { was_lived(life, process, population) }
    }

    invariant every done in 0..at { has_visits_to(population.buffers[done], shares) }

    visits = buffer.succession()
    spec before = shares
    for step, visit in visits {
      invariant every process, share in shares {
        every life in share { was_lived(life, process, population) }
      }

      invariant every it: Visit {
        if is_shared_out(it, before) { is_shared_out(it, shares) }
      }

      invariant every done in 0..step { is_shared_out(visits[done], shares) }

      shares.get_or_insert(visit.process, []).push(life_of(visit))
    }
  }

  shares
}

pub fn life_of(visit: Visit) -> Life { Life { first_seen: visit.from, last_seen: visit.to } }

pub spec fn was_lived(life: Life, process: ProcessId, population: Population) -> Bool {
  opaque
  any buffer in population.buffers {
    any visit: Visit {
      buffer.has_visit(visit) and visit.process == process and life == life_of(visit)
    }
  }
}

spec fn is_shared_out(visit: Visit, shares: Map<ProcessId, List<Life>>) -> Bool {
  shares.get(visit.process) is some(share) and share.has(life_of(visit))
}

pub spec fn has_visits_to(buffer: Buffer, shares: Map<ProcessId, List<Life>>) -> Bool {
  every visit: Visit {
    if buffer.has_visit(visit) { is_shared_out(visit, shares) }
  }
}
