// Divides a population's holds among its stages, or among its processes. The two differ on purpose.
// A stage's share can make the population a leak, so it leaves out all that a healthy pool or ring
// could add. A process's share only says who's to blame for a leak that's already been found, so it
// has every visit.
import ./buffer { Buffer, Millis, Visit }
import ./ledger { Ledger }
import ./populations { Population }
import ./sample { ProcessId }
import ./timeline
import ./trend { Interval }

// One hold of a buffer. It lasts `until` the first sample that lacks it, or else the watch's end.
pub data Stint { from: Millis, until: Millis }

// Whether a share grows as a leak's count does.
pub fn is_gaining(share: [Stint], end: Millis, patience: Millis) -> Bool {
  trend.of(intervals_of(share), end, patience) is :growing
}

// A stint may have ended at any time up to the sample that lacks it, so it's counted until then.
pub fn intervals_of(share: [Stint]) -> List<Interval> {
  share.map(stint => Interval { from: stint.from, to: stint.until })
}

pub fn gaining_stages(population: Population, ledger: Ledger, patience: Millis) -> Set<Text> {
  shares = by_stage(population, ledger)
  Set.of(shares.keys().filter(stage => is_gaining(shares[stage], ledger.now, patience)))
}

// A buffer counts once for a stage, however many of its processes have it at a time.
pub fn by_stage(population: Population, ledger: Ledger) -> Map<Text, List<Stint>> {
  var shares = Map<Text, List<Stint>>()
  for buffer in population.buffers {
    var visited = Set<Text>()
    for visit in buffer.succession() {
      if is_kept_loan(visit, buffer, ledger.now) { continue }
      stage = ledger.stage_of(visit.process)
      edit share = shares.get_or_insert(stage, [])
      if visited.has(stage) and visit.from <= share[share.size - 1].until {
        edit stint = share[share.size - 1]
        stint.until = max(stint.until, visit.to)
      } else {
        visited.add(stage)
        share.push(stint_of(visit))
      }
    }
  }

  shares
}

// Keeping a pool's buffers, one by one, isn't growth. One that was taken in the first quarter may
// be a leak's earliest loss, though.
fn is_kept_loan(visit: Visit, buffer: Buffer, end: Millis) -> Bool {
  timeline.may_be_pooled(buffer.first_seen, end)
    and visit.from > timeline.second_quarter(end).from
    and visit.ending is :still_held
}

pub fn by_process(population: Population) -> Map<ProcessId, List<Stint>> {
  claim every process, share in result {
    every stint in share { is_stint_by(stint, process, population) }
  }

  claim every buffer in population.buffers { has_visits_to(buffer, result) }

  var shares = Map<ProcessId, List<Stint>>()
  for at, buffer in population.buffers {
    invariant every process, share in shares {
      every stint in share { is_stint_by(stint, process, population) }
    }

    invariant every done in 0..at { has_visits_to(population.buffers[done], shares) }

    visits = buffer.succession()
    spec before = shares
    for step, visit in visits {
      invariant every process, share in shares {
        every stint in share { is_stint_by(stint, process, population) }
      }

      invariant every it: Visit {
        if is_shared_out(it, before) { is_shared_out(it, shares) }
      }

      invariant every done in 0..step { is_shared_out(visits[done], shares) }

      shares.get_or_insert(visit.process, []).push(stint_of(visit))
    }
  }

  shares
}

pub fn stint_of(visit: Visit) -> Stint { Stint { from: visit.from, until: visit.to } }

pub spec fn is_stint_by(stint: Stint, process: ProcessId, population: Population) -> Bool {
  opaque
  any buffer in population.buffers {
    any visit: Visit {
      buffer.has_visit(visit) and visit.process == process and stint == stint_of(visit)
    }
  }
}

spec fn is_shared_out(visit: Visit, shares: Map<ProcessId, List<Stint>>) -> Bool {
  shares.get(visit.process) is some(share) and share.has(stint_of(visit))
}

pub spec fn has_visits_to(buffer: Buffer, shares: Map<ProcessId, List<Stint>>) -> Bool {
  every visit: Visit {
    if buffer.has_visit(visit) { is_shared_out(visit, shares) }
  }
}
