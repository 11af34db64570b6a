// All that has been seen of every buffer, from one sample to the next.
import ./buffer { Buffer, Millis, Origins, are_older }
import ./roster { Roster }
import ./sample { BufferId, ProcessId, Sample, Sighting }

pub type Ledger {
  pub readonly live: Map<BufferId, Buffer> = Map(),

  // A buffer that's queued in a socket has no holder, so one of these may yet come back.
  pub readonly released: Map<BufferId, Buffer> = Map(),
  pub readonly now: Millis = 0,
  pub readonly sample_times: List<Millis> = [],
  pub readonly roster: Roster = Roster(),
  stages: Map<ProcessId, Text> = Map(),
}
  // A buffer has one entry, which is among the live ones exactly if it has a holder.
  claim every id, _ in @live { not @released.has(id) }
  claim every id, buffer in @live { buffer.id == id and buffer.is_alive() }
  claim every id, buffer in @released { buffer.id == id and not buffer.is_alive() }
  claim every _, buffer in @live { buffer.last_seen == @now }

pub spec fn Ledger.entry(self, id: BufferId) -> Buffer? {
  if @live.has(id) { @live[id] } else if @released.has(id) { @released[id] } else { none }
}

pub spec fn Ledger.lists(self, buffer: Buffer) -> Bool {
  @entry(buffer.id) is some(listed) and identical(listed, buffer)
}

spec fn Ledger.leads_to(self, buffer: Buffer, sighting: Sighting, now: Int) -> Bool {
  before = @entry(buffer.id) else return buffer.begins(sighting, now)
  buffer.follows(before, sighting, now)
}

pub fn Ledger.new() -> Ledger { Ledger {} }

pub fn Ledger.record(edit self, sample: Sample, now: Millis) {
  // A buffer is live for exactly as long as anything refers to it.
  claim every id: BufferId { @live.has(id) == sample.buffers.has(id) }

  // Its holders are the processes that the sample found with it, each with what it was found with.
  claim every id, sighting in sample.buffers {
    @live.get(id) is some(buffer) and buffer.has_grips_of(sighting)
  }

  // No buffer is forgotten or made up.
  claim every id: BufferId {
    (@entry(id) is not none) == (sample.buffers.has(id) or (old self).entry(id) is not none)
  }

  // Each carries on from its own entry, even after a spell in a socket, or else starts from now.
  claim every id, buffer in @live {
    sample.buffers.get(id) is some(sighting) and (old self).leads_to(buffer, sighting, now)
  }

  claim every id, buffer in @released {
    (old self).entry(id) is some(before) and buffer.ends(before, now)
  }

  claim @now == now and @sample_times == old @sample_times + [now]

  origins = origins_in(sample, Set.of(@roster.running.keys()))
  @roster.record(sample, @live, now)

  var unseen = replace(edit @live, Map())
  for id, sighting in sample.buffers {
    invariant every key: BufferId {
      @live.has(key) == (sample.buffers.has(key) and not _rest.has(key))
    }

    invariant every key: BufferId {
      unseen.has(key) == ((old @live).has(key) and not @live.has(key))
    }

    invariant every key: BufferId {
      @released.has(key) == ((old @released).has(key) and not @live.has(key))
    }

    invariant every key, it in unseen { identical(it, (old @live)[key]) }
    invariant every key, it in @released { identical(it, (old @released)[key]) }
    invariant every key, it in @live { it.id == key and it.is_alive() and it.last_seen == now }
    invariant every key, it in @live { it.has_grips_of(sample.buffers[key]) }
    invariant every key, it in @live { (old self).leads_to(it, sample.buffers[key], now) }

    var buffer =
      unseen.swap_remove(id) else @released.swap_remove(id) else Buffer(id, sighting, now)
    buffer.see(sighting, sample.processes, origins, now)
    prove (old self).leads_to(buffer, sighting, now)
    @live[id] = buffer
    for process, _ in sighting.grips { @stages[process] = sample.processes[process].stage }
  }

  release(unseen, edit @released, sample, now)
  @now = now
  @sample_times.push(now)
}

// A shell and the command that it runs may both start between two samples.
fn origins_in(sample: Sample, older: Set<ProcessId>) -> Origins {
  claim are_older(result)

  by_pid = Map.of(sample.processes.keys(), process => (process.pid, process))
  var origins = Map<ProcessId, ProcessId>()
  for process, _ in sample.processes {
    invariant every it, origin in origins { not older.has(it) and older.has(origin) }

    if older.has(process) { continue }
    if older_ancestor(process, sample, by_pid, older) is some(origin) { origins[process] = origin }
  }

  origins
}

fn older_ancestor(
  process: ProcessId,
  sample: Sample,
  by_pid: Map<Int, ProcessId>,
  older: Set<ProcessId>,
) -> ProcessId? {
  claim if result is some(ancestor) { older.has(ancestor) }

  // The processes aren't read at one instant, so a reused pid could lead round in a circle.
  var ancestor = process
  for _ in 0..by_pid.size {
    ancestor = try by_pid.get(sample.processes[ancestor].parent_pid)
    if older.has(ancestor) { return ancestor }
  }

  none
}

// Moves the buffers that a sample didn't have to those that are released.
fn release(
  take unseen: Map<BufferId, Buffer>,
  edit released: Map<BufferId, Buffer>,
  sample: Sample,
  now: Millis,
) {
  claim every id: BufferId {
    released.has(id) == ((old released).has(id) or (old unseen).has(id))
  }

  claim every id, buffer in released {
    if (old unseen).get(id) is some(before) {
      buffer.ends(before, now)
    } else {
      (old released).get(id) is some(before) and identical(buffer, before)
    }
  }

  entries = unseen.into_list()
  prove every entry in entries {
    (old unseen).get(entry.0) is some(it) and identical(it, entry.1)
  }

  for at, (id, last_known) in entries {
    invariant every key: BufferId {
      released.has(key) == ((old released).has(key) or any i in 0..at { entries[i].0 == key })
    }

    invariant every i in 0..at {
      released.get(entries[i].0) is some(it) and it.ends(entries[i].1, now)
    }

    invariant every key, it in released {
      (old unseen).has(key) or identical(it, (old released)[key])
    }

    var buffer = last_known
    buffer.miss(sample.processes, now)
    released[id] = buffer
  }
}

// Returns every buffer that was seen, the oldest first.
pub fn Ledger.buffers(self) -> List<read Buffer> {
  claim is_permutation(result, @seen())

  var buffers = List<read Buffer>()
  for _, buffer in @released { buffers.push(buffer) }
  for _, buffer in @live { buffers.push(buffer) }
  buffers.sort_by(buffer => (buffer.first_seen, buffer.id.inode))
  buffers
}

pub spec fn Ledger.seen(self) -> [Buffer] {
  @released.entry_list().map(entry => entry.value) + @live.entry_list().map(entry => entry.value)
}

pub proof fn lists_what_was_seen(ledger: Ledger) {
  claim every buffer in ledger.seen() { ledger.lists(buffer) }
  claim every buffer: Buffer {
    if ledger.lists(buffer) {
      any it in ledger.seen() { identical(it, buffer) }
    }
  }
}

pub fn Ledger.has_held_a_buffer(self, process: ProcessId) -> Bool { @stages.has(process) }

// Returns the stage that a process was when it last held a buffer.
pub fn Ledger.stage_of(self, process: ProcessId) -> Str {
  claim result == @stage_name(process)

  @stages[process]
}

pub spec fn Ledger.stage_name(self, process: ProcessId) -> Text { @stages.get(process) else "" }

// Files may be sparse, so a few of them can add up to more than a u64.
pub fn Ledger.total_bytes(self) -> i128 {
  // Each live buffer counts once, whoever holds it.
  claim result == @live.values().sum(buffer => buffer.extent.bytes)

  var total: i128 = 0
  for _, buffer in @live { total += buffer.extent.bytes }
  total
}
