// Gives each population its verdict. `of` has the last word, and the report and the exit code go by
// it alone. A population is a GROWING LEAK in any of three ways:
//
// 1. Its count keeps gaining buffers that last. trend.stet measures that.
// 2. One stage's share of it does so, though the whole count swings too much to show it.
// 3. One stage has a backlog: it holds ever more, though none of them need last. backlogs.stet
//    measures that.
//
// Otherwise, the verdict is the trend of its count.
import ./backlogs
import ./buffer { Millis }
import ./leaks { Leak, keeps_gaining, may_be_a_leak }
import ./ledger { Ledger }
import ./populations { Population }
import ./shares
import ./timeline
import ./trend { Trend }

pub fn of(population: Population, ledger: Ledger, patience: Millis) -> Trend {
  spec buffers = population.buffers
  spec end = ledger.now
  claim if result is :growing { may_be_a_leak(population, ledger, patience) }
  claim if every it in buffers { it.first_seen <= end / 2 } {
    result == if any it in buffers { it.last_seen >= end } { Trend.fixed } else { Trend.released }
  }

  claim every leak: Leak {
    if leak.shows_in(population, end, patience) { result is :growing }
  }

  whole = trend.of_buffers(population.buffers, ledger.now, patience)
  prove every leak: Leak {
    if leak.shows_in(population, end, patience) { whole is :growing }
  } by {
    if leak.shows_in(population, end, patience) {
      trend.steady_leak_is_found(trend.lives_of(population.buffers), end, patience)
    }
  }

  // If the count is fixed or gone, a stage that gains has only been taking over a pool's buffers.
  if whole is :fixed | :released { return whole }
  if whole is :growing { return :growing }
  if has_leaking_stage(population, ledger, patience) { return :growing }
  if has_backlog(population, ledger, patience) { return :growing }
  whole
}

// Whether some stage keeps gaining buffers, and those that it ends with appeared steadily too. One
// stage's batches can swing the whole count by more than another stage leaks.
fn has_leaking_stage(population: Population, ledger: Ledger, patience: Millis) -> Bool {
  claim if result { keeps_gaining(population.buffers, ledger.now) }

  for stage in shares.gaining_stages(population, ledger, patience) {
    held = population.buffers.filter(
      it => it.responsible().any(holder => ledger.stage_of(holder) == stage)
    )
    if trend.of_buffers(held, ledger.now, patience) is :growing { return true }
  }

  false
}

// Whether new buffers still come, and some stage holds steadily more, whichever ones it releases.
pub fn has_backlog(population: Population, ledger: Ledger, patience: Millis) -> Bool {
  end = ledger.now
  end > patience
    and population.buffers.any(it => timeline.is_recent(it.first_seen, end) and it.last_seen >= end)
    and shares.by_stage(population, ledger)
      .any((_, share) => backlogs.is_building(share, ledger.sample_times))
}
