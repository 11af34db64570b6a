// One buffer's history: who holds it now, and who held it before.
import ./sample { BufferId, Extent, Grip, ProcessId, ProcessInfo, Sighting }

// Milliseconds since the first sample, which is at 0.
pub type Millis = Size

pub data Hold { since: Millis, grip: Grip }

pub type Ending = still_held | let_go | exited

// One process's turn with a buffer.
pub data Visit { process: ProcessId, from: Millis, to: Millis, ending: Ending }

pub type Buffer {
  pub readonly id: BufferId,
  pub readonly name: Text,
  pub readonly extent: Extent,
  pub readonly first_seen: Millis,
  pub readonly last_seen: Millis,
  pub readonly last_moved: Millis,  // When a process last took it or let it go.
  pub readonly holds: Map<ProcessId, Hold> = Map(),
  pub readonly past: List<Visit> = [],
}

pub fn Buffer.new(id: BufferId, sighting: Sighting, now: Millis) -> Buffer {
  Buffer {
    id,
    name: sighting.name,
    extent: sighting.extent,
    first_seen: now,
    last_seen: now,
    last_moved: now,
  }
}

// Brings the holders up to date with a sample that has this buffer.
pub fn Buffer.see(
  edit self,
  sighting: Sighting,
  running: Map<ProcessId, ProcessInfo>,
  now: Millis,
) {
  // Its holders are then just the processes that have a descriptor or a mapping, each with those.
  claim every process: ProcessId { @holds.get(process)?.grip == sighting.grips.get(process) }

  var holds = Map<ProcessId, Hold>()
  for process, grip in sighting.grips {
    if not @holds.has(process) { @last_moved = now }
    holds[process] = Hold { since: @holds.get(process)?.since else now, grip }
  }

  @extent = @extent.updated(sighting.extent)
  @last_seen = now
  @replace_holds(holds, running, now)
}

// Ends every hold, after a sample that doesn't have this buffer.
pub fn Buffer.miss(edit self, running: Map<ProcessId, ProcessInfo>, now: Millis) {
  @replace_holds(Map(), running, now)
}

fn Buffer.replace_holds(
  edit self,
  take holds: Map<ProcessId, Hold>,
  running: Map<ProcessId, ProcessInfo>,
  now: Millis,
) {
  for process, hold in @holds {
    if holds.has(process) { continue }
    ending: Ending = if running.has(process) { :let_go } else { :exited }
    @past.push(Visit { process, from: hold.since, to: now, ending })
    @last_moved = now
  }

  @holds = holds
}

// Returns every visit, in the order that the buffer was passed on. Of two processes that were first
// seen with it in the same sample, the one that let go first is taken to have had it first.
pub fn Buffer.succession(self) -> List<Visit> {
  current = @holds.map((process, hold) => {
    Visit { process, from: hold.since, to: @last_seen, ending: :still_held }
  })

  // The sort is stable, and `past` is in the order of leaving.
  (@past + current).sorted_by(visit => visit.from)
}
