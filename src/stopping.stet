// Works out which buffers would be released if some processes exited after the last sample.
import ./buffer { Buffer }
import ./ledger { Ledger }
import ./sample { BufferId, ProcessId }

// A report may ask about thousands of processes, so the live buffers are only gone through once.
// A buffer needs all of its holders to stop, so it's enough to list it under any one of them.
pub type Forecast { pub readonly ledger: read Ledger, by_holder: Map<ProcessId, List<BufferId>> }

pub fn Forecast.new(ledger: Ledger) -> Forecast {
  var by_holder = Map<ProcessId, List<BufferId>>()
  for id, buffer in ledger.live { by_holder.get_or_insert(buffer.holds.keys()[0], []).push(id) }
  Forecast { ledger, by_holder }
}

// A forked copy isn't blamed for a buffer, but keeps it alive as any other hold does.
pub fn Forecast.freed_by(self, stopped: [ProcessId]) -> List<read Buffer> {
  gone = Set.of(stopped)
  var freed = List<read Buffer>()
  for process in gone {
    ids = @by_holder.get(process) else continue
    for id in ids {
      buffer = @ledger.live[id]
      if buffer.holds.all((holder, _) => gone.has(holder)) { freed.push(buffer) }
    }
  }

  freed
}
