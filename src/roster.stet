// All that has been seen of the processes themselves, from one sample to the next.
import ./buffer { Buffer, Millis }
import ./sample { BufferId, Extent, ProcessId, ProcessInfo, Sample, SocketId }

// `info` is from the last sample that had the process.
pub data Member { info: ProcessInfo, first_seen: Millis, last_seen: Millis }

// `held` has the size of each buffer that the process had in its last sample.
pub data Exit { process: ProcessId, member: Member, held: List<Extent> }

// The descriptors that wait in a socket. Their number wasn't seen to fall after `since`.
data Unread { count: Int, since: Millis }

pub type Roster {
  pub readonly running: Map<ProcessId, Member> = Map(),
  // Those of processes that were still gaining buffers.
  pub readonly gaining_exits: List<Exit> = [],
  unread: Map<SocketId, Unread> = Map(),
}

pub fn Roster.new() -> Roster { Roster {} }

// `live` has the buffers as the previous sample left them.
pub fn Roster.record(edit self, sample: Sample, live: Map<BufferId, Buffer>, now: Millis) {
  gone = @running.keys().filter(process => not sample.processes.has(process))
  for process, held in holdings_of(gone, live) {
    member = @running[process]
    if member.took_in_each_quarter(held.filter_map(buffer => time_taken(buffer, process))) {
      @gaining_exits.push(Exit { process, member, held: held.map(buffer => buffer.extent) })
    }
  }

  var running = Map<ProcessId, Member>()
  for process, info in sample.processes {
    first_seen = @running.get(process)?.first_seen else now
    running[process] = Member { info, first_seen, last_seen: now }
    if info.descriptors is some(descriptors) {
      for socket, count in descriptors.unread { @see_socket(socket, count, now) }
    }
  }

  @running = running
}

fn Roster.see_socket(edit self, socket: SocketId, count: Int, now: Millis) {
  before = @unread.swap_remove(socket)
  if count == 0 { return }
  since = if before is some(queue) and queue.count <= count { queue.since } else { now }
  @unread[socket] = Unread { count, since }
}

// Whether descriptors have waited in the socket since before this time, with no fall in their
// number.
pub fn Roster.was_stalled_before(self, socket: SocketId, time: Int) -> Bool {
  @unread.get(socket) is some(queue) and queue.since < time
}

fn holdings_of(
  processes: [ProcessId],
  live: Map<BufferId, Buffer>,
) -> Map<ProcessId, List<read Buffer>> {
  from live

  var held = Map.of(processes, process => (process, List<read Buffer>()))
  if held.is_empty() { return held }
  for _, buffer in live {
    for process, _ in buffer.holds {
      if edit held.get(process) is some(buffers) { buffers.push(buffer) }
    }
  }

  held
}

// Returns none if the holder had the buffer before the watch, or only shares its parent's hold.
fn time_taken(buffer: Buffer, holder: ProcessId) -> Millis? {
  hold = buffer.holds[holder]
  if hold.since > 0 and hold.inherited_from is none { hold.since } else { none }
}

pub fn Member.watched_for(self) -> Int { @last_seen - @first_seen }

fn Member.took_in_each_quarter(self, times: [Millis]) -> Bool {
  if @watched_for() == 0 { return false }

  // The last quarter includes its end.
  Set.of(times.map(time => min((time - @first_seen) * 4 / @watched_for(), 3))).size == 4
}

// Whether the process started during the watch, and is still running.
pub fn Roster.is_newcomer(self, process: ProcessId) -> Bool {
  @running.get(process) is some(member) and member.first_seen > 0
}
