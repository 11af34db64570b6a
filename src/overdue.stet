// Decides which buffers are overdue, and who's to blame. A buffer's last holder has to be late with
// it, but that isn't enough, since a pool's buffers lie idle too. There also has to be a reason to
// expect a release, and `Norms.expects_release` has all three of them.
part proofs/losses

import ./buffer { Buffer, Millis, has_a_keeper }
import ./habits { Habits }
import ./leaks { Leak }
import ./ledger { Ledger }
import ./populations { Population }
import ./sample { ProcessId }
import ./shares { Stint, intervals_of, is_stint_by, stint_of }
import ./timeline
import ./trend { Trend }

// A stage may take this many times its usual hold.
const slack = 4

// What a population's buffers are judged against.
pub type Norms {
  pub readonly habits: Habits,
  pub readonly patience: Millis,
  hoarders: Set<ProcessId>,
  held_counts: Map<ProcessId, Int>,  // How many of the population's buffers each process holds.
}

pub fn Norms.of(population: Population, verdict: Trend, ledger: Ledger, patience: Millis) -> Norms {
  proved require population.is_from(ledger)
  claim result.patience == patience
  claim if verdict is :growing { result.finds_losses_hoarded(population, ledger) }

  var held_counts = Map<ProcessId, Int>()
  for buffer in population.buffers {
    for process, _ in buffer.holds { held_counts.increment(process) }
  }

  norms = Norms {
    habits: Habits.learn(population.buffers, ledger),
    patience,
    hoarders: if verdict is :growing { hoarders_in(population, ledger, patience) } else { Set() },
    held_counts,
  }

  proof if verdict is :growing { losses_are_hoarded(population, norms, ledger) }
  norms
}

// Returns the buffer's last holder if the buffer is overdue.
pub fn Norms.blame(self, buffer: Buffer, ledger: Ledger) -> ProcessId? {
  // Nobody is blamed for a buffer that they don't hold, or one that's still being passed around.
  claim if result is some(process) { buffer.holds.has(process) }
  claim if ledger.now - buffer.last_moved <= @patience { result is none }

  // The blame goes to the last holder, and never to a child that shares its parent's hold.
  claim if result is some(process) {
    buffer.is_last_with(process) and is_late(process, buffer, @habits, ledger, @patience)
  }

  // Somebody is blamed for a buffer that has leaked, or been left behind or forgotten.
  claim if @is_hoarded(buffer, ledger) { result is not none }
  claim if is_left_behind(buffer, @habits, ledger, @patience) { result is not none }
  claim if is_forgotten(buffer, @habits, ledger, @patience) { result is not none }

  holder = try last_holder(buffer, @habits, ledger)
  idle = ledger.now - buffer.last_moved
  if idle <= @patience { return none }
  if @habits.usual_hold(holder, ledger) is some(usual) and idle <= slack * usual { return none }
  if @expects_release(holder, buffer, ledger) { holder } else { none }
}

// Any one of these reasons is enough.
fn Norms.expects_release(self, holder: ProcessId, buffer: Buffer, ledger: Ledger) -> Bool {
  @is_with_hoarders(buffer)
    or @should_have_let_go(holder, buffer, ledger)
    or @is_stranded(holder, buffer, ledger)
}

// The first reason is that it's part of a growing leak, at the processes that keep gaining.
fn Norms.is_with_hoarders(self, buffer: Buffer) -> Bool {
  buffer.responsible().all(process => @hoarders.has(process))
}

// The second is that its holder lets go of others, unless this one may be in its own pool. That's
// for a buffer which no other process was seen to let go of, since the earlier ones may have been
// too quick to sample.
fn Norms.should_have_let_go(self, holder: ProcessId, buffer: Buffer, ledger: Ledger) -> Bool {
  @habits.own_holds.has(holder)
    and not timeline.may_be_pooled(buffer.first_seen, ledger.now)
    and buffer.past.all(it => it.process == holder)
}

// The third is that it has stopped at a point on its route where buffers don't rest.
fn Norms.is_stranded(self, holder: ProcessId, buffer: Buffer, ledger: Ledger) -> Bool {
  place = @place_of(holder, buffer, ledger)
  conduct = @conduct_of(holder, buffer, ledger)
  strands(place, movement_of(buffer), conduct, @habits.reuses_buffers)
}

// The last holder has the buffer alone at the start of the route, or alone elsewhere, or shares it.
type Place = at_start | downstream | shared

// During the watch nothing happened to the buffer, or it was only taken, or someone let go of it.
type Movement = unmoved | taken | left

// Whether the holder is one that lets go of this population's buffers. If it doesn't but the rest
// of its stage does, it may have another job, which is to keep a pool.
type Conduct = lets_go | keeps | may_keep_a_pool

// `is_reused` is whether any buffer of this population has made a second trip.
table strands(place: Place, movement: Movement, conduct: Conduct, is_reused: Bool) -> Bool {
  :downstream | :left    | _                | _     => true   // The rest have moved on.
  _           | _        | :may_keep_a_pool | _     => false  // Short of that, it may be in a pool.
  :downstream | :taken   | _                | _     => true   // The rest moved on unseen.
  :downstream | :unmoved | :lets_go         | false => true   // They did so before the watch.
  :at_start   | :left    | :lets_go         | false => true   // Its producer forgot it.
  :shared     | _        | :lets_go         | true  => true   // A loan wasn't returned.
  :shared     | :left    | :lets_go         | _     => true   // Several stages kept it.
  _           | _        | _                | _     => false
}

// A worker may hang on its first job, so a process that never let go is taken to be like the rest
// of its stage. But one that has several buffers may be keeping a pool, whose owner always has
// them.
fn Norms.conduct_of(self, holder: ProcessId, buffer: Buffer, ledger: Ledger) -> Conduct {
  if @habits.own_holds.has(holder) { return :lets_go }
  if not @habits.usual_holds.has(ledger.stage_of(holder)) { return :keeps }
  has_an_owner = buffer.holds.any((_, hold) => hold.since == buffer.first_seen)
  if has_an_owner and @held_counts[holder] > 1 { :may_keep_a_pool } else { :lets_go }
}

fn Norms.place_of(self, holder: ProcessId, buffer: Buffer, ledger: Ledger) -> Place {
  claim if (every it, _ in buffer.holds { buffer.is_kept_by(it) == (it == holder) })
      and @habits.route.first() is some(first)
      and first != ledger.stage_name(holder) {
    result is :downstream
  }

  keepers = buffer.responsible()
  prove if keepers.size > 1 {
    keepers[0] != keepers[1] and buffer.is_kept_by(keepers[0]) and buffer.is_kept_by(keepers[1])
  }

  if keepers.size > 1 { return :shared }
  start = @habits.route.first() else return :at_start
  if start != ledger.stage_of(holder) { return :downstream }

  // Later stages may run the same program as the first, so the name alone doesn't settle it.
  had_it_first = buffer.holds[holder].since == buffer.first_seen
    or @habits.order.succession(buffer, ledger)[0].process == holder
  if @habits.reuses_buffers or had_it_first { :at_start } else { :downstream }
}

fn movement_of(buffer: Buffer) -> Movement {
  if not buffer.past.is_empty() { :left } else if buffer.last_moved > 0 { :taken } else { :unmoved }
}

// A hoarder is a process whose own share of a leak keeps gaining. A stage may start a process for
// each buffer, so one that started during the watch also answers for its stage's share.
fn hoarders_in(population: Population, ledger: Ledger, patience: Millis) -> Set<ProcessId> {
  proved require population.is_from(ledger)
  claim has_every_keeper(result, population, ledger, patience)

  gaining = shares.gaining_stages(population, ledger, patience)
  own_shares = shares.by_process(population)
  var hoarders = Set<ProcessId>()
  for process, share in own_shares {
    invariant every it, _ in own_shares {
      _rest.has(it) or hoarders.has(it) or not keeps_a_leak(it, population, ledger, patience)
    }

    proof if keeps_a_leak(process, population, ledger, patience) {
      share_is_steady(process, share, population, ledger, patience)
      trend.steady_leak_is_found(intervals_of(share), ledger.now, patience)
    }

    joins_in = ledger.roster.is_newcomer(process) and gaining.has(ledger.stage_of(process))
    if shares.is_gaining(share, ledger.now, patience) or joins_in { hoarders.add(process) }
  }

  prove every process: ProcessId {
    if keeps_a_leak(process, population, ledger, patience) { own_shares.has(process) }
  } by {
    keeper_has_a_visit(process, population, ledger, patience)
  }

  hoarders
}

// Of the processes that still hold a buffer, returns the one that took it last. In a tie, that's
// the one that other trips showed to be later, or else the one furthest along the route.
fn last_holder(buffer: Buffer, habits: Habits, ledger: Ledger) -> ProcessId? {
  claim if result is some(process) { buffer.is_last_with(process) } else { not buffer.is_alive() }

  proof if buffer.is_alive() { has_a_keeper(buffer, buffer.holds.entry_list()[0].key) }
  latest = try buffer.responsible().map(process => buffer.holds[process].since).max()
  tied = buffer.responsible().filter(process => buffer.holds[process].since == latest)
  stages = Set.of(tied.map(process => copy ledger.stage_of(process)))
  tied.max_by(process => {
    stage = ledger.stage_of(process)
    is_last = not stages.any(other => habits.order.is_before(stage, other))
    (is_last, habits.route.find(stage) else habits.route.size, process.started, process.pid)
  })
}

// The rest are the claims' terms. They restate parts of the rules above, and are never built.

// Whether a buffer has lain idle beyond the patience, and beyond four of this holder's usual holds.
pub spec fn is_late(
  holder: ProcessId,
  buffer: Buffer,
  habits: Habits,
  ledger: Ledger,
  patience: Int,
) -> Bool {
  idle = ledger.now - buffer.last_moved
  idle > patience
    and if habits.usual_holds.get(ledger.stage_name(holder)) is some(of_stage) {
      idle > 4 * of_stage and idle > 4 * (habits.own_holds.get(holder) else 0)
    }
}

// Whether the rest have let go of a buffer, and one holder beyond the route's start is late with
// it.
pub spec fn is_left_behind(buffer: Buffer, habits: Habits, ledger: Ledger, patience: Int) -> Bool {
  not buffer.past.is_empty() and any holder, _ in buffer.holds {
    (every it, _ in buffer.holds { buffer.is_kept_by(it) == (it == holder) })
      and habits.route.first() is some(start)
      and start != ledger.stage_name(holder)
      and is_late(holder, buffer, habits, ledger, patience)
  }
}

// Whether a buffer came after the first eighth of the watch, and only one holder has had it. That
// process is seen to let go of others, and is late with this one.
pub spec fn is_forgotten(buffer: Buffer, habits: Habits, ledger: Ledger, patience: Int) -> Bool {
  buffer.first_seen > ledger.now / 8 and any holder, _ in buffer.holds {
    (every it, _ in buffer.holds { buffer.is_kept_by(it) == (it == holder) })
      and (every visit in buffer.past { visit.process == holder })
      and habits.own_holds.has(holder)
      and is_late(holder, buffer, habits, ledger, patience)
  }
}

// All that keep the buffer are gaining others, and are late with this one.
pub spec fn Norms.is_hoarded(self, buffer: Buffer, ledger: Ledger) -> Bool {
  buffer.is_alive() and every process, _ in buffer.holds {
    if buffer.is_kept_by(process) {
      @hoarders.has(process) and is_late(process, buffer, @habits, ledger, @patience)
    }
  }
}

// Whether all that a steady leak in this population has lost is hoarded.
pub spec fn Norms.finds_losses_hoarded(self, population: Population, ledger: Ledger) -> Bool {
  every leak: Leak {
    if leak.is_steady(ledger, @patience) and leak.is_in(population) {
      every it in population.buffers {
        if leak.has_lost(it, ledger, @patience) { @is_hoarded(it, ledger) }
      }
    }
  }
}
