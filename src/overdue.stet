// Decides which buffers are overdue, and who their last holder is. Lying idle isn't enough, since a
// pool's buffers do that too. There has to be a reason to expect the holder to let go.
import ./buffer { Buffer, Millis }
import ./habits { Habits }
import ./ledger { Ledger }
import ./sample { ProcessId }

// A stage may take this many times its usual hold.
const slack = 4

// The last holder has the buffer alone at the start of the route, or alone elsewhere, or shares it.
type Place = at_start | downstream | shared

// During the watch nothing happened to the buffer, or it was only taken, or someone let go of it.
type Movement = unmoved | taken | left

// `lets_go` is whether the holder's stage has let go of any buffer of this population, and
// `is_reused` is whether any of them has made a second trip.
table is_abandoned(place: Place, movement: Movement, lets_go: Bool, is_reused: Bool) -> Bool {
  :downstream | :taken or :left | _    | _     => true  // The rest have moved on.
  :downstream | :unmoved        | true | false => true  // They did so before the watch.
  :at_start   | :left           | true | false => true  // Its producer forgot it.
  :shared     | _               | true | true  => true  // A loan from a pool wasn't returned.
  :shared     | :left           | true | _     => true  // Several stages kept it.
  _           | _               | _    | _     => false
}

// What a buffer is judged against.
pub data Norms {
  habits: Habits,
  hoarders: Set<ProcessId>,  // The processes whose share of a growing population keeps growing.
  patience: Millis,
}

// Of the processes that still hold a buffer, returns the one that took it last. In a tie, that's
// the one that other trips showed to be later, or else the one furthest along the route.
fn last_holder(buffer: Buffer, habits: Habits, ledger: Ledger) -> ProcessId? {
  latest = try buffer.responsible().map(process => buffer.holds[process].since).max()
  tied = buffer.responsible().filter(process => buffer.holds[process].since == latest)
  stages = Set.of(tied.map(process => copy ledger.stage_of(process)))
  tied.max_by(process => {
    stage = ledger.stage_of(process)
    is_last = not stages.any(other => habits.order.is_before(stage, other))
    (is_last, habits.route.find(stage) else habits.route.size, process.started, process.pid)
  })
}

// Returns the buffer's last holder if the buffer is overdue.
pub fn Norms.blame(self, buffer: Buffer, ledger: Ledger) -> ProcessId? {
  // Nobody is blamed for a buffer that they don't hold, or one that's still being passed around.
  claim if result is some(process) { buffer.holds.has(process) }
  claim if ledger.now - buffer.last_moved <= @patience { result is none }

  holder = try last_holder(buffer, @habits, ledger)
  usual_hold = @habits.usual_holds.get(ledger.stage_of(holder))
  idle = ledger.now - buffer.last_moved
  if idle <= @patience { return none }
  if usual_hold is some(usual) and idle <= slack * usual { return none }
  if buffer.responsible().all(process => @hoarders.has(process)) { return holder }

  place = @place_of(holder, buffer, ledger)
  lets_go = usual_hold is not none
  if is_abandoned(place, movement_of(buffer), lets_go, @habits.reuses_buffers) {
    holder
  } else {
    none
  }
}

fn Norms.place_of(self, holder: ProcessId, buffer: Buffer, ledger: Ledger) -> Place {
  if buffer.responsible().size > 1 { return :shared }
  start = @habits.route.first() else return :at_start
  if start != ledger.stage_of(holder) { return :downstream }

  // Later stages may run the same program as the first, so the name alone doesn't settle it.
  if @habits.reuses_buffers or @habits.order.succession(buffer, ledger)[0].process == holder {
    :at_start
  } else {
    :downstream
  }
}

fn movement_of(buffer: Buffer) -> Movement {
  if not buffer.past.is_empty() { :left } else if buffer.last_moved > 0 { :taken } else { :unmoved }
}
