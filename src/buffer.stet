// One buffer's history: who holds it now, and who held it before.
import ./sample { BufferId, Extent, Grip, ProcessId, ProcessInfo, Sighting }

// Milliseconds since the first sample, which is at 0.
pub type Millis = Size

// A fork copies every reference, but passes nothing on. So for as long as a process holds a buffer,
// its descendants' copies keep it alive without being moves or visits.
pub data Hold { since: Millis, grip: Grip, inherited_from: ProcessId?, forks: ProofOnly<Forks> }

// How many forks a hold came down through, which shows that inheritance never goes in a circle.
pub spec data Forks { count: Int }

pub type Ending = still_held | let_go | exited

// One process's turn with a buffer.
pub data Visit {
  process: ProcessId,
  from: Millis,
  to: Millis,
  ending: Ending,
  // It's over, and was in only one sample, so it may have been far shorter.
  is_glimpse: Bool = false,
}

pub type Buffer {
  pub readonly id: BufferId,
  pub readonly name: Text,
  pub readonly extent: Extent,
  pub readonly first_seen: Millis,
  pub readonly last_seen: Millis,
  pub readonly last_moved: Millis,  // When a process last took it or let it go.
  pub readonly holds: Map<ProcessId, Hold> = Map(),
  pub readonly past: List<Visit> = [],
}
  claim are_rooted(@holds)

// A hold is only inherited while the one that it came from lasts.
spec fn are_rooted(holds: Map<ProcessId, Hold>) -> Bool {
  opaque
  every _, hold in holds {
    hold.forks.count >= 0
      and if hold.inherited_from is some(parent) {
        holds.get(parent) is some(its) and its.forks.count < hold.forks.count
      }
  }
}

// So a live buffer always has a holder to answer for it.
pub proof fn has_a_keeper(buffer: Buffer, holder: ProcessId) {
  require buffer.holds.has(holder)
  claim any process: ProcessId { buffer.is_kept_by(process) }
  decreases buffer.holds[holder].forks.count

  if buffer.holds[holder].inherited_from is some(parent) { has_a_keeper(buffer, parent) }
}

pub fn Buffer.is_alive(self) -> Bool { not @holds.is_empty() }

// What a buffer's entry is after the first sample that has it.
pub spec fn Buffer.begins(self, sighting: Sighting, now: Int) -> Bool {
  opaque
  @name == sighting.name
    and @extent == sighting.extent
    and @first_seen == now
    and @last_moved == now
    and @past.is_empty()
    and every _, hold in @holds { hold.since == now }
}

// What it is after each later one. It keeps its age, and each hold keeps its start. It goes on
// lying idle unless a process has taken it or let it go.
pub spec fn Buffer.follows(self, before: Buffer, sighting: Sighting, now: Int) -> Bool {
  opaque
  has_moved = before.gains_a_keeper(@holds) or before.loses_a_keeper(@holds)
  @name == before.name
    and @extent == before.extent.updated(sighting.extent)
    and @first_seen == before.first_seen
    and @last_moved == (if has_moved { now } else { before.last_moved })
    and @has_past_of(before, now)
    and every process, hold in @holds {
      hold.since == (before.holds.get(process)?.since else now)
        and (@is_kept_by(process) or not before.is_kept_by(process))
    }
}

spec fn Buffer.gains_a_keeper(self, holds: Map<ProcessId, Hold>) -> Bool {
  any process, hold in holds { hold.inherited_from is none and not @holds.has(process) }
}

spec fn Buffer.loses_a_keeper(self, holds: Map<ProcessId, Hold>) -> Bool {
  any process, hold in @holds { hold.inherited_from is none and not holds.has(process) }
}

// Its past has gained one visit for each keeper that has gone, and is otherwise as it was.
spec fn Buffer.has_past_of(self, before: Buffer, now: Int) -> Bool {
  opaque
  gone = before.holds.entry_list()
    .filter(it => it.value.inherited_from is none and not @holds.has(it.key))
  are_visits_of(gone, before.past, @past, now)
}

spec fn are_visits_of(
  gone: [MapEntry<ProcessId, Hold>],
  before: [Visit],
  after: [Visit],
  now: Int,
) -> Bool {
  after.size == before.size + gone.size and before.is_prefix_of(after) and every at, hold in gone {
    visit = after[before.size + at]
    visit.process == hold.key and visit.from == hold.value.since and visit.to == now
  }
}

// What it is once nothing holds it.
pub spec fn Buffer.ends(self, before: Buffer, now: Int) -> Bool {
  not @is_alive()
    and @id == before.id
    and @name == before.name
    and @extent == before.extent
    and @first_seen == before.first_seen
    and @last_seen == before.last_seen
    and @has_past_of(before, now)
}

pub spec fn Buffer.has_grips_of(self, sighting: Sighting) -> Bool {
  every process: ProcessId { @holds.get(process)?.grip == sighting.grips.get(process) }
}

pub fn Buffer.new(id: BufferId, sighting: Sighting, now: Millis) -> Buffer {
  Buffer {
    id,
    name: sighting.name,
    extent: sighting.extent,
    first_seen: now,
    last_seen: now,
    last_moved: now,
  }
}

// For each process that has started since the last sample, its nearest ancestor that's older.
pub type Origins = Map<ProcessId, ProcessId>

pub spec fn are_older(origins: Origins) -> Bool {
  every _, origin in origins { not origins.has(origin) }
}

// Brings the holders up to date with a sample that has this buffer.
pub fn Buffer.see(
  edit self,
  sighting: Sighting,
  running: Map<ProcessId, ProcessInfo>,
  origins: Origins,
  now: Millis,
) {
  proved require are_older(origins)

  // Its holders are then just the processes that have a descriptor or a mapping, each with those.
  claim @has_grips_of(sighting)
  claim @follows(old self, sighting, now)
  claim @id == old @id and @last_seen == now
  claim @is_alive() == not sighting.grips.is_empty()

  // Only a process that has just started can inherit a buffer.
  claim every process, hold in @holds {
    hold.inherited_from is none or origins.has(process) or (old @holds).has(process)
  }

  var holds = Map<ProcessId, Hold>()
  for process, grip in sighting.grips {
    invariant @last_moved == if @gains_a_keeper(holds) { now } else { old @last_moved }
    invariant every it, _ in holds { not _rest.has(it) }
    invariant every it, hold in holds { hold.inherited_from is none or not @is_kept_by(it) }
    invariant every it, hold in holds {
      hold.inherited_from is none or origins.has(it) or @holds.has(it)
    }

    invariant every it, hold in holds {
      hold.forks.count >= 0 and hold.forks.count == @forks_to(it, origins)
    }

    invariant every _, hold in holds {
      if hold.inherited_from is some(it) {
        sighting.grips.has(it) and @forks_to(it, origins) < hold.forks.count
      }
    }

    inherited_from = @source_of(process, sighting, origins)
    if inherited_from is none and not @holds.has(process) { @last_moved = now }
    since = @holds.get(process)?.since else now
    holds[process] = Hold {
      since,
      grip,
      inherited_from,
      forks: proof_only(Forks { count: @forks_to(process, origins) }),
    }
  }

  @extent = @extent.updated(sighting.extent)
  @replace_holds(holds, running, now)
  @last_seen = now
}

spec fn Buffer.forks_to(self, process: ProcessId, origins: Origins) -> Int {
  if @holds.get(process) is some(hold) { return hold.forks.count }
  origin = origins.get(process) else return 0
  (@holds.get(origin)?.forks.count else 0) + 1
}

// Returns the holder that the process has its copy from, if it got this buffer by a fork.
fn Buffer.source_of(self, process: ProcessId, sighting: Sighting, origins: Origins) -> ProcessId? {
  proved require are_older(origins)
  claim if result is some(source) {
    sighting.grips.has(source)
      and @forks_to(source, origins) < @forks_to(process, origins)
      and not @is_kept_by(process)
      and (origins.has(process) or @holds.has(process))
  }

  ancestor = if @holds.get(process) is some(hold) {
    hold.inherited_from
  } else {
    origins.get(process)
  }

  @nearest_holder(try ancestor, sighting)
}

// Returns the process if it still has this buffer, or else the one that it had its copy from.
fn Buffer.nearest_holder(self, process: ProcessId, sighting: Sighting) -> ProcessId? {
  claim if result is some(holder) {
    sighting.grips.has(holder)
      and (holder == process
        or (@holds.has(holder)
          and @holds.has(process)
          and @holds[holder].forks.count < @holds[process].forks.count))
  }

  if sighting.grips.has(process) { return process }
  hold = try @holds.get(process)
  @nearest_holder(try hold.inherited_from, sighting)
}

// Ends every hold, after a sample that doesn't have this buffer.
pub fn Buffer.miss(edit self, running: Map<ProcessId, ProcessInfo>, now: Millis) {
  claim @ends(old self, now)

  @replace_holds(Map(), running, now)
}

fn Buffer.replace_holds(
  edit self,
  take holds: Map<ProcessId, Hold>,
  running: Map<ProcessId, ProcessInfo>,
  now: Millis,
) {
  proved require are_rooted(holds)
  claim identical(@holds, old holds)
  claim @last_moved == if (old self).loses_a_keeper(@holds) { now } else { old @last_moved }
  claim @has_past_of(old self, now)

  for process, hold in @holds {
    if holds.has(process) or hold.inherited_from is not none { continue }
    ending: Ending = if running.has(process) { :let_go } else { :exited }
    is_glimpse = hold.since == @last_seen
    @past.push(Visit { process, from: hold.since, to: now, ending, is_glimpse })
    @last_moved = now
  }

  @holds = holds
}

// Whether the process holds it, and not merely as a share in its parent's hold.
pub spec fn Buffer.is_kept_by(self, process: ProcessId) -> Bool {
  @holds.get(process) is some(hold) and hold.inherited_from is none
}

// Whether the process keeps it, and took it no sooner than any other that does.
pub spec fn Buffer.is_last_with(self, process: ProcessId) -> Bool {
  @is_kept_by(process) and every other, hold in @holds {
    not @is_kept_by(other) or hold.since <= @holds[process].since
  }
}

pub spec fn Buffer.has_visit(self, visit: Visit) -> Bool {
  @past.has(visit) or (@is_kept_by(visit.process) and visit == @visit_by(visit.process))
}

pub spec fn Buffer.visit_by(self, process: ProcessId) -> Visit {
  Visit { process, from: @holds.get(process)?.since else 0, to: @last_seen, ending: :still_held }
}

// Having a buffer when it's first seen isn't taking it.
pub spec fn Buffer.times_taken_by(self, process: ProcessId) -> Int {
  @past.count(visit => visit.process == process and visit.from > @first_seen)
    + Int(@is_kept_by(process) and @holds[process].since > @first_seen)
}

pub spec fn Buffer.is_reused(self) -> Bool {
  opaque
  any process: ProcessId { @times_taken_by(process) >= 2 }
}

// Returns the holders, except those that merely share their parent's hold.
pub fn Buffer.responsible(self) -> List<ProcessId> {
  claim every process: ProcessId { result.has(process) == @is_kept_by(process) }
  claim result.all_distinct(process => process)

  @holds.keys().filter(process => @holds[process].inherited_from is none)
}

// Returns every visit, in the order that the buffer was passed on. Of two processes that were first
// seen with it in the same sample, the one that let go first is taken to have had it first. That's
// only a guess, which `Order.succession` corrects where other trips show better.
pub fn Buffer.succession(self) -> List<Visit> {
  claim every visit: Visit { result.has(visit) == @has_visit(visit) }
  claim every process: ProcessId {
    result.count(visit => visit.process == process and visit.from > @first_seen)
      == @times_taken_by(process)
  }

  current = @responsible().map(process => {
    Visit { process, from: @holds[process].since, to: @last_seen, ending: :still_held }
  })

  prove every process: ProcessId {
    current.count(visit => visit.process == process and visit.from > @first_seen)
      == Int(@is_kept_by(process) and @holds[process].since > @first_seen)
  }

  // The sort is stable, and `past` is in the order of leaving.
  (@past + current).sorted_by(visit => visit.from)
}
