// Decides which buffers are overdue, and who their last holder is. Lying idle isn't enough, since a
// pool's buffers do that too. There has to be a reason to expect the holder to let go.
import ./buffer { Buffer, Millis, has_a_keeper }
import ./habits { Habits }
import ./ledger { Ledger }
import ./sample { ProcessId }
import ./timeline

// A stage may take this many times its usual hold.
const slack = 4

// The last holder has the buffer alone at the start of the route, or alone elsewhere, or shares it.
type Place = at_start | downstream | shared

// During the watch nothing happened to the buffer, or it was only taken, or someone let go of it.
type Movement = unmoved | taken | left

// Whether the holder is one that lets go of this population's buffers. Its stage may do so while it
// has another job, which is to keep a pool.
type Conduct = lets_go | keeps | keeps_unlike_its_stage

// `is_reused` is whether any buffer of this population has made a second trip.
table is_abandoned(place: Place, movement: Movement, conduct: Conduct, is_reused: Bool) -> Bool {
  :downstream | :left    | _                  | _     => true  // The rest have moved on.
  :downstream | :taken   | :lets_go or :keeps | _     => true  // They did so unseen.
  :downstream | :unmoved | :lets_go           | false => true  // They did so before the watch.
  :at_start   | :left    | :lets_go           | false => true  // Its producer forgot it.
  :shared     | _        | :lets_go           | true  => true  // A loan wasn't returned.
  :shared     | :left    | :lets_go           | _     => true  // Several stages kept it.
  _           | _        | _                  | _     => false
}

// What a buffer is judged against.
pub data Norms {
  habits: Habits,
  hoarders: Set<ProcessId>,  // The processes that keep gaining a growing population's buffers.
  held_counts: Map<ProcessId, Int>,  // How many of the population's buffers each process holds.
  patience: Millis,
}

pub fn count_held(buffers: [read Buffer]) -> Map<ProcessId, Int> {
  var counts = Map<ProcessId, Int>()
  for buffer in buffers {
    for process, _ in buffer.holds { counts.increment(process) }
  }

  counts
}

// Of the processes that still hold a buffer, returns the one that took it last. In a tie, that's
// the one that other trips showed to be later, or else the one furthest along the route.
fn last_holder(buffer: Buffer, habits: Habits, ledger: Ledger) -> ProcessId? {
  claim if result is some(process) { buffer.is_last_with(process) } else { not buffer.is_alive() }

  proof if buffer.is_alive() { has_a_keeper(buffer, buffer.holds.entry_list()[0].key) }
  latest = try buffer.responsible().map(process => buffer.holds[process].since).max()
  tied = buffer.responsible().filter(process => buffer.holds[process].since == latest)
  stages = Set.of(tied.map(process => copy ledger.stage_of(process)))
  tied.max_by(process => {
    stage = ledger.stage_of(process)
    is_last = not stages.any(other => habits.order.is_before(stage, other))
    (is_last, habits.route.find(stage) else habits.route.size, process.started, process.pid)
  })
}

// Returns the buffer's last holder if the buffer is overdue.
pub fn Norms.blame(self, buffer: Buffer, ledger: Ledger) -> ProcessId? {
  // Nobody is blamed for a buffer that they don't hold, or one that's still being passed around.
  claim if result is some(process) { buffer.holds.has(process) }
  claim if ledger.now - buffer.last_moved <= @patience { result is none }

  // The blame goes to the last holder, and never to a child that shares its parent's hold.
  claim if result is some(process) {
    buffer.is_last_with(process) and @habits.is_late(process, buffer, ledger, @patience)
  }

  // Somebody is blamed for a buffer that has leaked, or been left behind or forgotten.
  claim if @is_hoarded(buffer, ledger) { result is not none }
  claim if @habits.is_left_behind(buffer, ledger, @patience) { result is not none }
  claim if @habits.is_forgotten(buffer, ledger, @patience) { result is not none }

  holder = try last_holder(buffer, @habits, ledger)
  usual_hold = @habits.usual_hold(holder, ledger)
  idle = ledger.now - buffer.last_moved
  if idle <= @patience { return none }
  if usual_hold is some(usual) and idle <= slack * usual { return none }
  if buffer.responsible().all(process => @hoarders.has(process)) { return holder }
  if @should_have_let_go(holder, buffer, ledger) { return holder }

  place = @place_of(holder, buffer, ledger)
  conduct = @conduct_of(holder, buffer, ledger)
  if is_abandoned(place, movement_of(buffer), conduct, @habits.reuses_buffers) {
    holder
  } else {
    none
  }
}

// Where no other process was seen to let go of a buffer, the earlier ones may have been too quick
// to sample. It's then enough that the holder lets go of others, unless this may be in its own
// pool.
fn Norms.should_have_let_go(self, holder: ProcessId, buffer: Buffer, ledger: Ledger) -> Bool {
  @habits.own_holds.has(holder)
    and not timeline.may_be_pooled(buffer.first_seen, ledger.now)
    and buffer.past.all(it => it.process == holder)
}

// All that keep the buffer are gaining others, and are late with this one.
pub spec fn Norms.is_hoarded(self, buffer: Buffer, ledger: Ledger) -> Bool {
  buffer.is_alive() and every process, _ in buffer.holds {
    if buffer.is_kept_by(process) {
      @hoarders.has(process) and @habits.is_late(process, buffer, ledger, @patience)
    }
  }
}

// A worker may hang on its first job, so a process that never let go is taken to be like the rest
// of its stage. But one that has several buffers may be keeping a pool, whose owner always has
// them.
fn Norms.conduct_of(self, holder: ProcessId, buffer: Buffer, ledger: Ledger) -> Conduct {
  if @habits.own_holds.has(holder) { return :lets_go }
  if not @habits.usual_holds.has(ledger.stage_of(holder)) { return :keeps }
  has_an_owner = buffer.holds.any((_, hold) => hold.since == buffer.first_seen)
  if has_an_owner and @held_counts[holder] > 1 { :keeps_unlike_its_stage } else { :lets_go }
}

fn Norms.place_of(self, holder: ProcessId, buffer: Buffer, ledger: Ledger) -> Place {
  claim if (every it, _ in buffer.holds { buffer.is_kept_by(it) == (it == holder) })
      and @habits.route.first() is some(first)
      and first != ledger.stage_name(holder) {
    result is :downstream
  }

  keepers = buffer.responsible()
  prove if keepers.size > 1 {
    keepers[0] != keepers[1] and buffer.is_kept_by(keepers[0]) and buffer.is_kept_by(keepers[1])
  }

  if keepers.size > 1 { return :shared }
  start = @habits.route.first() else return :at_start
  if start != ledger.stage_of(holder) { return :downstream }

  // Later stages may run the same program as the first, so the name alone doesn't settle it.
  had_it_first = buffer.holds[holder].since == buffer.first_seen
    or @habits.order.succession(buffer, ledger)[0].process == holder
  if @habits.reuses_buffers or had_it_first { :at_start } else { :downstream }
}

fn movement_of(buffer: Buffer) -> Movement {
  if not buffer.past.is_empty() { :left } else if buffer.last_moved > 0 { :taken } else { :unmoved }
}
