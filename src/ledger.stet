// All that has been seen of every buffer, from one sample to the next.
import ./buffer { Buffer, Millis }
import ./sample { BufferId, ProcessId, Sample }

pub type Ledger {
  pub readonly live: Map<BufferId, Buffer> = Map(),

  // A buffer that's queued in a socket has no holder, so one of these may yet come back.
  pub readonly released: Map<BufferId, Buffer> = Map(),
  pub readonly now: Millis = 0,
  pub readonly sample_count: Int = 0,
  stages: Map<ProcessId, Text> = Map(),
  running: Set<ProcessId> = Set(),
}

pub fn Ledger.new() -> Ledger { Ledger {} }

pub fn Ledger.record(edit self, sample: Sample, now: Millis) {
  // A buffer is live for exactly as long as anything refers to it.
  claim every id: BufferId { @live.has(id) == sample.buffers.has(id) }

  // Its holders are the processes that the sample found with it.
  claim every id, sighting in sample.buffers {
    @live.get(id) is some(buffer)
      and every process: ProcessId { buffer.holds.has(process) == sighting.grips.has(process) }
  }

  var new_children = Map<ProcessId, Int>()
  for process, info in sample.processes {
    if not @running.has(process) { new_children[process] = info.parent_pid }
  }

  var unseen = replace(edit @live, Map())
  for id, sighting in sample.buffers {
    var buffer =
      unseen.swap_remove(id) else @released.swap_remove(id) else Buffer(id, sighting, now)
    buffer.see(sighting, sample.processes, new_children, now)
    @live[id] = buffer
    for process, _ in sighting.grips { @stages[process] = sample.processes[process].stage }
  }

  for (id, last_known) in unseen.into_list() {
    var buffer = last_known
    buffer.miss(sample.processes, now)
    @released[id] = buffer
  }

  @running = Set.of(sample.processes.keys())
  @now = now
  @sample_count += 1
}

// Returns the stage that a process was when it last held a buffer.
pub fn Ledger.stage_of(self, process: ProcessId) -> Str { @stages[process] }

// Files may be sparse, so a few of them can add up to more than a u64.
pub fn Ledger.total_bytes(self) -> i128 {
  // Each live buffer counts once, whoever holds it.
  claim result == @live.values().sum(buffer => buffer.extent.bytes)

  var total: i128 = 0
  for _, buffer in @live { total += buffer.extent.bytes }
  total
}
