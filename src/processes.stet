// Lists the machine's processes, and the references to buffers that each one has. They keep running
// meanwhile, so anything that was just listed may be gone, or be something else, when it's read.
import io
import system
import ./links { FileStatus, LinkError, Links }
import ./proc_text { Status }
import ./sample { BufferId, DescriptorTable, Extent, ProcessId, Reference, SocketId }

pub data Running { id: ProcessId, status: Status }

pub data Holdings { stage: Text, references: List<Reference> }
pub type Inspection = found(Holdings, DescriptorTable) | unreadable(stage: Text) | exited

// Returns the user processes in the order that they started, to a hundredth of a second.
pub fn list() -> List<Running> {
  var running = List<Running>()
  for pid in numbers_in("/proc") {
    status = status_of(pid) else continue
    if status.is_kernel_thread { continue }
    running.push(Running { id: ProcessId { pid, started: status.started }, status })
  }

  running.sorted_by(process => (process.id.started, process.id.pid))
}

pub fn inspect(process: Running) -> Inspection {
  pid = process.id.pid
  if inspect_thread(process, pid, process.status) is some(inspection) { return inspection }

  // Once the first thread has exited, its entry is empty, and only the others show what's held.
  threads = numbers_in("/proc/{pid}/task") catch e {
    if means_exited(e) { return :exited }
    fail e
  }

  for thread in threads {
    if thread == pid { continue }
    status = status_of(thread) else continue
    if inspect_thread(process, thread, status) is some(inspection) { return inspection }
  }

  :exited
}

// A read that an exit interrupts fails with ESRCH, for which std has only `other`.
fn means_exited(error: io.Error) -> Bool { error.reason is :missing | :other }

fn numbers_in(folder: Path) -> List<Int> {
  io.list_names(folder).filter_map(name => name.to_int()).sorted()
}

// Returns none if the process has gone, or /proc is mounted to hide it from this user.
fn status_of(pid: Int) -> Status? {
  text = io.read("/proc/{pid}/stat") catch e {
    if means_exited(e) or e.reason is :denied { return none }
    fail e
  }

  proc_text.parse_status(text) else fail io.error("/proc/{pid}/stat", :invalid)
}

// Returns none if the thread began to exit, since what was read may then be incomplete.
fn inspect_thread(process: Running, thread: Int, before: Status) -> Inspection? {
  if before.is_exiting { return none }
  inspection = read_thread(process, thread) catch _ { :unreadable(stage_of(process, thread)) }
  after = try status_of(thread)
  if after.is_exiting or after.started != before.started { none } else { inspection }
}

fn read_thread(process: Running, thread: Int) -> Inspection {
  var references = List<Reference>(), unread = Map<SocketId, Int>()

  // Descriptors come first. A process that maps a buffer and then closes its descriptor while this
  // runs is then seen with one or the other, where the opposite order could miss both.
  in_use = numbers_in("/proc/{thread}/fd")
  for descriptor in in_use {
    target = Links.descriptor_target(thread, descriptor) catch :gone { continue }
    if proc_text.socket_id(target) is some(socket) {
      if unread.has(socket) { continue }
      waiting = unread_count(thread, descriptor, target) catch LinkError.gone { none }
      if waiting is some(count) { unread[socket] = count }
    } else {
      found = descriptor_reference(process.id, thread, descriptor, target) catch :gone { none }
      if found is some(reference) { references.push(reference) }
    }
  }

  references.append(mapping_references(process.id, thread))
  limit = descriptor_limit(thread)
  :found(
    Holdings { stage: stage_of(process, thread), references },
    DescriptorTable {
      unread,
      exhausted_limit: if has_run_out(in_use, limit) { limit } else { none },
    },
  )
}

// Returns none if the socket can't carry descriptors, or is closed while it's read.
fn unread_count(thread: Int, descriptor: Int, target: [u8]) -> Int? {
  info = io.read("/proc/{thread}/fdinfo/{descriptor}") catch io.Error { reason: :missing, .. } {
    return none
  }

  count = try proc_text.unread_count(info)
  if Links.descriptor_target(thread, descriptor) == target { count } else { none }
}

fn descriptor_limit(thread: Int) -> Int {
  path: Path = "/proc/{thread}/limits"
  proc_text.descriptor_limit(io.read(path)) else fail io.error(path, :invalid)
}

// A limit may be lowered below numbers that are in use, and those don't count.
fn has_run_out(in_use: [Int], limit: Int) -> Bool {
  in_use.count(descriptor => descriptor < limit) == limit
}

// Linux usually gives the command line even of a process that's otherwise unreadable.
fn stage_of(process: Running, thread: Int) -> Text {
  name = process.status.name
  if not proc_text.is_python(name) { return name }
  command_line = io.read("/proc/{thread}/cmdline") catch _ { return name }
  proc_text.script_name(command_line) else name
}

fn mapping_references(process: ProcessId, thread: Int) -> List<Reference> {
  var references = List<Reference>()
  for mapping in proc_text.parse_mappings(io.read("/proc/{thread}/maps")) {
    file = mapped_file(thread, mapping)

    // It was mapped under a name that has gone, but has another, as a named semaphore does.
    if file is some(status) and not status.is_unlinked_file { continue }
    references.push(Reference {
      process,
      via: :mapping(mapping.start),
      buffer: mapping.buffer,
      name: mapping.name,
      extent: file.map(it => Extent { bytes: it.bytes }) else mapping.extent,
    })
  }

  references
}

fn descriptor_reference(
  process: ProcessId,
  thread: Int,
  descriptor: Int,
  target: [u8],
) -> Reference? {
  name = try proc_text.buffer_name(target)
  file = Links.descriptor_status(thread, descriptor)

  // The number may have been closed and given to another file between those two calls.
  if not file.is_unlinked_file or Links.descriptor_target(thread, descriptor) != target {
    return none
  }

  extent = Extent { bytes: file.bytes }
  Reference { process, via: :descriptor(descriptor), buffer: id_of(file), name, extent }
}

// Returns none if Linux won't tell this user, or the mapping has changed since it was listed.
fn mapped_file(thread: Int, mapping: proc_text.Mapping) -> FileStatus? {
  file = Links.mapping_status(thread, mapping.start, mapping.end) catch _ { return none }
  if id_of(file) == mapping.buffer { file } else { none }
}

fn id_of(file: FileStatus) -> BufferId {
  BufferId { major: file.major, minor: file.minor, inode: file.inode }
}
