// Learns what's usual in one population: the route that its buffers take, and how long each stage
// holds one.
import ./buffer { Buffer, Visit }
import ./ledger { Ledger }

pub type Route = List<Text>

pub data Habits {
  route: Route,  // Empty if no buffer was seen to move.
  trip_count: Int,
  trips_on_route: Int,
  usual_holds: Map<Text, Int>,  // The median in ms, for each stage that was seen to let go.
  reuses_buffers: Bool,
}

pub fn Habits.learn(buffers: [read Buffer], ledger: Ledger) -> Habits {
  var routes = Map<Route, Int>(), holds = Map<Text, List<Int>>(), reuses_buffers = false
  for buffer in buffers {
    if buffer.last_moved == 0 { continue }
    trips = trips_of(buffer.succession())
    if trips.size > 1 { reuses_buffers = true }
    for trip in trips {
      routes.increment(trip.map(visit => copy ledger.stage_of(visit.process)))
    }

    // Holds that began before the watch count too, though they were longer than they look. They're
    // the only sign that a stage which holds buffers for longer than the watch does let go.
    for visit in buffer.past {
      if visit.ending is :let_go {
        holds.get_or_insert(ledger.stage_of(visit.process), []).push(visit.to - visit.from)
      }
    }
  }

  route = usual_route(routes)
  Habits {
    trip_count: routes.values().sum(),
    trips_on_route: trips_along(route, routes),
    route,
    usual_holds: Map.of_pairs(holds.map((stage, lengths) => (copy stage, median(lengths)))),
    reuses_buffers,
  }
}

fn median(numbers: [Int]) -> Int { numbers.sorted()[(numbers.size - 1) / 2] }

// Splits a buffer's succession into trips. A pooled buffer makes many, and has begun another if a
// process takes it a second time.
fn trips_of(visits: [Visit]) -> List<List<Visit>> {
  var trips = List<List<Visit>>(), trip = List<Visit>()
  for visit in visits {
    repeated = trip.find_where(earlier => earlier.process == visit.process)
    trip.push(visit)
    if repeated is some(at) {
      next = trip.split_off(longest_rest(trip, at))

      // A pool's owner may hold the buffer all along, and is then a part of every trip.
      owners = trip.filter(it => it.ending is :still_held or it.to > visit.to)
      trips.push(replace(edit trip, owners + next))
    }
  }

  trips.push(trip)
  trips
}

// Returns the position, beyond `after`, of the visit that followed the longest pause. A new trip
// began there, even if a stage was missed and the repeat came later.
fn longest_rest(trip: [Visit], after: Int) -> Int {
  var best = after + 1
  for at in after + 2..trip.size {
    if trip[at].from - trip[at - 1].to >= trip[best].from - trip[best - 1].to { best = at }
  }

  best
}

// Sampling often misses a quick stage, so the commonest trip may be only a part of the route. This
// picks the one that accounts for the most trips, among those too common to be a detour.
fn usual_route(routes: Map<Route, Int>) -> Route {
  most = routes.values().max() else return []
  candidates = routes.filter((_, count) => count * 10 >= most).keys()
  candidates.max_by(route => trips_along(route, routes)) else panic("the commonest is a candidate")
}

fn trips_along(route: Route, routes: Map<Route, Int>) -> Int {
  routes.filter((seen, _) => is_subsequence(seen, route)).values().sum()
}

fn is_subsequence(part: Route, whole: Route) -> Bool {
  var matched = 0
  for stage in whole {
    if matched < part.size and part[matched] == stage { matched += 1 }
  }

  matched == part.size
}
