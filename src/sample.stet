// One look at the machine: which buffers exist, who holds each one, and by what.

// A buffer is the file behind it. Its name is only a label, which many buffers may share.
pub data BufferId { major: u32, minor: u32, inode: u64 }

// The start time tells apart two processes that had the same pid.
pub data ProcessId { pid: Int, started: u64 }

pub data SocketId { inode: u64 }

// What a process's descriptors show, apart from its buffers.
pub data DescriptorTable {
  unread: Map<SocketId, Int> = Map(),  // How many descriptors wait in each of its Unix sockets.
  exhausted_limit: Int? = none,        // Its soft limit, if every number below that is in use.
}

// Processes that run the same program, such as a set of workers, are one stage. `descriptors` is
// none if the process couldn't be read.
pub data ProcessInfo {
  stage: Text,
  parent_pid: Int,
  descriptors: DescriptorTable? = DescriptorTable {},
}

// Where only a mapping can be seen, the size is an estimate: how far into the file that reaches.
pub data Extent { bytes: u64, is_exact: Bool = true }

// A mapping is known by its address.
pub type Via = descriptor(Int) | mapping(u64)

// One descriptor or one mapping of a buffer.
pub data Reference { process: ProcessId, via: Via, buffer: BufferId, name: Text, extent: Extent }

// All that one process has of one buffer.
pub type Grip = List<Via>

pub data Sighting { name: Text, extent: Extent, grips: Map<ProcessId, Grip> }

pub type Sample {
  pub readonly processes: Map<ProcessId, ProcessInfo>,  // Includes those that hold nothing.
  pub readonly buffers: Map<BufferId, Sighting>,
}
  claim every _, sighting in @buffers { not sighting.grips.is_empty() }

// A mapping is a whole number of pages, and no machine has smaller ones than this.
const page_bytes = 4096

// Combines two readings from one sample. The file's own length is better than any estimate.
fn Extent.joined(self, other: Extent) -> Extent {
  if other.is_exact or (not @is_exact and other.bytes > @bytes) { other } else { self }
}

// Takes in a later sample's reading. A mapping may cover just part of a file, so an estimate never
// lowers a size that's known. If it reaches a further page, the file is taken to have grown.
pub fn Extent.updated(self, newer: Extent) -> Extent {
  claim result == self or result == newer
  claim if newer.is_exact { result == newer } else { result.bytes >= @bytes }

  // An estimate is taken only if it shows more than the rest of the last page.
  claim if not newer.is_exact { (result == self) == (newer.bytes < @bytes + 4096) }

  if newer.is_exact or i128(newer.bytes) - i128(@bytes) >= page_bytes { newer } else { self }
}

pub fn Sample.of(take processes: Map<ProcessId, ProcessInfo>, references: [Reference]) -> Sample {
  // There's one buffer for each file that a descriptor or a mapping refers to, whatever its name.
  claim every reference in references { result.buffers.has(reference.buffer) }
  claim every id, _ in result.buffers {
    any reference in references { reference.buffer == id }
  }

  // Every descriptor and mapping is listed under its buffer and its process.
  claim every reference in references {
    result.buffers.get(reference.buffer) is some(sighting)
      and sighting.grips.get(reference.process) is some(grip)
      and grip.has(reference.via)
  }

  // No holder, descriptor or mapping is listed that wasn't read.
  claim every id, sighting in result.buffers {
    every process, grip in sighting.grips {
      not grip.is_empty() and every via in grip { was_read(id, process, via, references) }
    }
  }

  // Its name and size come from its own references, so a size is never a sum of several.
  claim every id, sighting in result.buffers {
    any reference in references { reference.buffer == id and reference.name == sighting.name }
  }

  claim every id, sighting in result.buffers {
    any reference in references {
      reference.buffer == id and reference.extent == sighting.extent
    }
  }

  // That size is the file's length if any reference gave it, and otherwise the furthest reach.
  claim every reference in references {
    result.buffers.get(reference.buffer) is some(sighting)
      and sighting.extent.is_as_good_as(reference.extent)
  }

  var buffers = Map<BufferId, Sighting>()
  for reference in references {
    edit sighting = buffers.get_or_insert(reference.buffer, Sighting {
      name: reference.name,
      extent: reference.extent,
      grips: Map(),
    })

    sighting.extent = sighting.extent.joined(reference.extent)
    sighting.grips.get_or_insert(reference.process, []).push(reference.via)
  }

  Sample { processes, buffers }
}

spec fn was_read(id: BufferId, process: ProcessId, via: Via, references: [Reference]) -> Bool {
  any it in references { it.buffer == id and it.process == process and it.via == via }
}

spec fn Extent.is_as_good_as(self, other: Extent) -> Bool {
  @is_exact or (not other.is_exact and @bytes >= other.bytes)
}

// What differs from one sample to the next, which is usually far less than either has.
pub type Changes {
  processes: Map<ProcessId, ProcessInfo>?,  // None if they're as they were.
  gone: Set<BufferId>,
  changed: Map<BufferId, Sighting>,  // Includes the new ones.
}
  claim every _, sighting in @changed { not sighting.grips.is_empty() }

// Whether a buffer is there after the changes.
pub spec fn Changes.leave(self, id: BufferId, was_there: Bool) -> Bool {
  @changed.has(id) or (was_there and not @gone.has(id))
}

pub fn Sample.changes_since(self, before: Sample) -> Changes {
  claim every id: BufferId { @buffers.has(id) == result.leave(id, before.buffers.has(id)) }

  Changes {
    processes: if @processes == before.processes { none } else { @processes },
    gone: Set.of(before.buffers.keys().filter(id => not @buffers.has(id))),
    changed: @buffers.filter((id, sighting) => before.buffers.get(id) != sighting),
  }
}

pub fn Sample.apply(edit self, changes: Changes) {
  claim every id: BufferId {
    @buffers.has(id) == changes.leave(id, (old @buffers).has(id))
  }

  if changes.processes is some(processes) { @processes = processes }
  @buffers.retain((id, _) => not changes.gone.has(id))
  for id, sighting in changes.changed { @buffers[id] = sighting }
}
