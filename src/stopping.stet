// Works out which buffers would be released if some processes exited after the last sample.
import ./buffer { Buffer }
import ./ledger { Ledger }
import ./sample { BufferId, ProcessId }

// A report may ask about thousands of processes, so the live buffers are only gone through once.
// A buffer needs all of its holders to stop, so it's enough to list it under any one of them.
pub type Forecast { pub readonly ledger: read Ledger, by_holder: Map<ProcessId, Set<BufferId>> }
  claim every id, buffer in @ledger.live { is_under(first_holder(buffer), id, @by_holder) }

fn first_holder(buffer: Buffer) -> ProcessId {
  require buffer.is_alive()
  claim buffer.holds.has(result)

  buffer.holds.keys()[0]
}

spec fn is_under(
  holder: ProcessId,
  id: BufferId,
  by_holder: Map<ProcessId, Set<BufferId>>,
) -> Bool {
  by_holder.get(holder) is some(ids) and ids.has(id)
}

pub fn Forecast.new(ledger: Ledger) -> Forecast {
  claim identical(result.ledger, ledger)

  var by_holder = Map<ProcessId, Set<BufferId>>()
  for id, buffer in ledger.live {
    invariant every key, it in ledger.live {
      _rest.has(key) or is_under(first_holder(it), key, by_holder)
    }

    by_holder.get_or_insert(first_holder(buffer), Set()).add(id)
  }

  Forecast { ledger, by_holder }
}

// A forked copy isn't blamed for a buffer, but keeps it alive as any other hold does.
pub fn Forecast.freed_by(self, stopped: [ProcessId]) -> List<read Buffer> {
  // It has just the live buffers that nobody else holds, each once.
  claim every it in result { @ledger.lists(it) and it.is_alive() }
  claim result.all_distinct(it => it.id)
  claim every id, buffer in @ledger.live {
    result.any(it => it.id == id) == every holder, _ in buffer.holds { stopped.has(holder) }
  }

  gone = Set.of(stopped)
  var freed = Set<BufferId>()
  for at, process in stopped {
    invariant every id, it in @ledger.live {
      freed.has(id) or not stopped[..at].has(first_holder(it))
    }

    if @by_holder.get(process) is some(ids) { freed.add_all(ids) }
  }

  freed.retain(id => @ledger.live[id].holds.all((holder, _) => gone.has(holder)))
  freed.keys().map(id => @ledger.live[id])
}
