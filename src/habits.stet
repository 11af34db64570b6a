// Learns what's usual in one population: the route that its buffers take, and how long each stage
// holds one.
import ./buffer { Buffer, Visit }
import ./ledger { Ledger }
import ./order { Evidence, Order, Role, Stop }
import ./sample { ProcessId }

pub type Route = List<Text>

pub data Habits {
  route: Route,  // Empty if no buffer was seen to move.
  trip_count: Int,
  trips_on_route: Int,
  usual_holds: Map<Text, Int>,     // The median in ms, for each stage that was seen to let go.
  own_holds: Map<ProcessId, Int>,  // The same for each process.
  reuses_buffers: Bool,
  order: Order,
  is_guess: Bool,  // The samples didn't settle the route's order, or couldn't time a stage.
}

// Returns the median hold of the process's stage, or its own if that's longer, since processes that
// run one program may have different jobs.
pub fn Habits.usual_hold(self, process: ProcessId, ledger: Ledger) -> Int? {
  of_stage = try @usual_holds.get(ledger.stage_of(process))
  max(of_stage, @own_holds.get(process) else of_stage)
}

pub spec fn was_held_for(ms: Int, stage: Str, buffers: [Buffer], ledger: Ledger) -> Bool {
  any buffer in buffers {
    any visit in buffer.past {
      ledger.stage_name(visit.process) == stage and visit.to - visit.from == ms
    }
  }
}

pub fn Habits.learn(buffers: [read Buffer], ledger: Ledger) -> Habits {
  // A stage's usual hold is one that it was really seen to finish.
  claim every stage, ms in result.usual_holds { was_held_for(ms, stage, buffers, ledger) }
  claim every process, ms in result.own_holds {
    was_held_for(ms, ledger.stage_name(process), buffers, ledger)
  }

  moved = buffers.filter(buffer => buffer.last_moved > 0)
  var evidence = Evidence()
  for buffer in moved {
    for trip in stops_of(buffer, ledger) { evidence.add(trip) }
  }

  settled = Order.of(evidence)
  var routes = Map<Route, Int>(), reuses_buffers = false
  for buffer in moved {
    var trips = stops_of(buffer, ledger)
    if trips.size > 1 { reuses_buffers = true }
    for edit trip in trips {
      settled.arrange(edit trip)
      routes.increment(trip.map(stop => copy stop.stage))
    }
  }

  route = usual_route(routes)
  trips_on_route = trips_along(route, routes)
  Habits {
    trip_count: routes.values().sum(),
    trips_on_route,
    route,
    usual_holds: median_holds(moved, process => copy ledger.stage_of(process)),
    own_holds: median_holds(moved, process => process),
    reuses_buffers,
    order: settled,
    is_guess: not is_order_known(route, trips_on_route, evidence, settled)
      or has_untimed_stage(moved, ledger),
  }
}

// Holds that began before the watch count too, though they were longer than they look. They're the
// only sign that a stage which holds buffers for longer than the watch does let go.
fn median_holds<K: Key + Copy>(buffers: [read Buffer], key: fn(ProcessId) -> K) -> Map<K, Int> {
  claim every group, ms in result { has_hold_of(ms, group, buffers, key) }

  var holds = Map<K, List<Int>>()
  for buffer in buffers {
    invariant every group, lengths in holds {
      every ms in lengths { has_hold_of(ms, group, buffers, key) }
    }

    for visit in buffer.past {
      if visit.ending is :let_go {
        holds.get_or_insert(key(visit.process), []).push(visit.to - visit.from)
      }
    }
  }

  Map.of_pairs(holds.map((group, lengths) => (copy group, median(lengths))))
}

spec fn has_hold_of<K: Key>(ms: Int, group: K, buffers: [Buffer], key: fn(ProcessId) -> K) -> Bool {
  any buffer in buffers {
    any visit in buffer.past { key(visit.process) == group and visit.to - visit.from == ms }
  }
}

fn is_order_known(route: Route, trip_count: Int, evidence: Evidence, settled: Order) -> Bool {
  for at in 1..route.size {
    (first, second) = (route[at - 1][..], route[at][..])

    // Where buffers go round in a circle, both orders are seen, but each handoff is still plain.
    was_mostly_seen = evidence.count(first, second) * 2 > trip_count
    if not (first == second or settled.is_before(first, second) or was_mostly_seen) { return false }
  }

  true
}

// Whether most of some stage's whole visits were in only one sample. That stage needn't be on the
// route, since it may have been missed too often to get there.
fn has_untimed_stage(buffers: [read Buffer], ledger: Ledger) -> Bool {
  var visits = Map<Text, Int>(), glimpses = Map<Text, Int>()
  for buffer in buffers {
    for visit in buffer.past {
      if visit.from == 0 { continue }
      visits.increment(ledger.stage_of(visit.process))
      if visit.is_glimpse { glimpses.increment(ledger.stage_of(visit.process)) }
    }
  }

  glimpses.any((stage, count) => count * 2 > visits[stage])
}

// Returns the stops on each of a buffer's trips.
fn stops_of(buffer: Buffer, ledger: Ledger) -> List<List<Stop>> {
  visits = buffer.succession()
  trips: List<List<Visit>> = if is_one_trip(visits) { [visits] } else { trips_of(visits) }

  // One process that has held it since before the watch is its owner. If there are several, the
  // others kept it from some earlier trip.
  standing = trips[trips.size - 1].filter(visit => visit.from == 0)
  List.filled_by(trips.size, at => trips[at].map(visit => {
    role: Role = if trips.size == 1 {
      :only_trip
    } else if (at > 0 and trips[at - 1].has(visit)) or (standing.size > 1 and standing.has(visit)) {
      :carried_over
    } else {
      :one_of_several
    }

    Stop { stage: ledger.stage_of(visit.process), visit, role }
  }))
}

// A buffer that came back to its producer only to go on to a new stage is still on its first trip.
fn is_one_trip(visits: [Visit]) -> Bool {
  [first, second, ..] = visits else return true
  first.from < second.from
    and first.process != visits[visits.size - 1].process
    and Set.of(visits[1..].map(visit => visit.process)).size == visits.size - 1
}

fn median(numbers: [Int]) -> Int {
  claim numbers.has(result)

  numbers.sorted()[(numbers.size - 1) / 2]
}

// Splits a buffer's succession into trips. A pooled buffer makes many, and has begun another if a
// process takes it a second time.
fn trips_of(visits: [Visit]) -> List<List<Visit>> {
  var trips = List<List<Visit>>(), trip = List<Visit>()
  for visit in visits {
    repeated = trip.find_where(earlier => earlier.process == visit.process)
    trip.push(visit)
    if repeated is some(at) {
      next = trip.split_off(longest_rest(trip, at))

      // A pool's owner may hold the buffer all along, and is then a part of every trip.
      owners = trip.filter(it => outlasts(it, visit))
      trips.push(replace(edit trip, owners + next))
    }
  }

  trips.push(trip)
  trips
}

// Returns the position, beyond `after`, of the visit that followed the longest pause. A new trip
// began there, even if a stage was missed and the repeat came later.
fn longest_rest(trip: [Visit], after: Int) -> Int {
  var best = after + 1
  for at in after + 2..trip.size {
    if pause_before(trip, at) >= pause_before(trip, best) { best = at }
  }

  best
}

// A stage that keeps the buffer into the next trip doesn't show when it was done, so the pause then
// runs from when it took the buffer.
fn pause_before(trip: [Visit], at: Int) -> Int {
  previous = trip[at - 1]
  trip[at].from - if outlasts(previous, trip[trip.size - 1]) { previous.from } else { previous.to }
}

fn outlasts(visit: Visit, other: Visit) -> Bool {
  visit.ending is :still_held or visit.to > other.to
}

// Sampling often misses a quick stage, so the commonest trip may be only a part of the route. This
// picks the one that accounts for the most trips, among those too common to be a detour.
fn usual_route(routes: Map<Route, Int>) -> Route {
  most = routes.values().max() else return []
  candidates = routes.filter((_, count) => count * 10 >= most).keys()
  candidates.max_by(route => trips_along(route, routes)) else panic("the commonest is a candidate")
}

fn trips_along(route: Route, routes: Map<Route, Int>) -> Int {
  routes.filter((seen, _) => is_subsequence(seen, route)).values().sum()
}

fn is_subsequence(part: Route, whole: Route) -> Bool {
  var matched = 0
  for stage in whole {
    if matched < part.size and part[matched] == stage { matched += 1 }
  }

  matched == part.size
}
