// Learns which of two stages has a buffer first, from the trips that showed it, and applies that to
// the trips that didn't.
import ./buffer { Buffer, Visit }
import ./ledger { Ledger }

// A visit is on its buffer's only trip, or on one of several, or has lasted from an earlier one.
pub type Role = only_trip | one_of_several | carried_over

pub data Stop { stage: Str, visit: Visit, role: Role = :only_trip }

// Whether the samples themselves show that this stop came before another of its trip.
fn Stop.was_seen_before(self, other: Stop) -> Bool {
  if @visit.from >= other.visit.from { return false }
  match @role {
    :only_trip => true

    // Two glimpses with a gap between them may really be from different trips.
    :one_of_several =>
      other.visit.from <= @visit.to or not (@visit.is_glimpse and other.visit.is_glimpse)
    :carried_over => false
  }
}

// How often each stage was seen to have a buffer before each other.
pub type Evidence { counts: Map<Text, Map<Text, Int>> = Map() }

pub fn Evidence.new() -> Evidence { Evidence {} }

pub fn Evidence.add(edit self, trip: [Stop]) {
  var latest = List<Stop>()  // One for each stage so far.
  for stop in trip {
    latest.retain(earlier => earlier.stage != stop.stage)
    for earlier in latest {
      if earlier.was_seen_before(stop) {
        @counts.get_or_insert(earlier.stage, Map()).increment(stop.stage)
      }
    }

    latest.push(stop)
  }
}

pub fn Evidence.count(self, first: Str, second: Str) -> Int {
  later = @counts.get(first) else return 0
  later.get(second) else 0
}

// The stages that are settled to come after each stage.
pub type Order { later: Map<Text, Set<Text>> }

pub fn Order.of(evidence: Evidence) -> Order {
  // A sample doesn't read every process at the same instant, so a few trips may disagree.
  var later = Map<Text, Set<Text>>()
  for first, counts in evidence.counts {
    settled = counts.filter((second, count) => count > 2 * evidence.count(second, first))
    later[first] = Set.of(settled.keys())
  }

  // What comes after a later stage is later too.
  for middle in later.keys() {
    beyond = copy later[middle]
    for _, edit stages in later {
      if stages.has(middle) { stages.add_all(beyond) }
    }
  }

  Order { later }
}

// Stages that follow each other in a circle have no order.
pub fn Order.is_before(self, first: Str, second: Str) -> Bool {
  @leads_to(first, second) and not @leads_to(second, first)
}

fn Order.leads_to(self, first: Str, second: Str) -> Bool {
  @later.get(first) is some(stages) and stages.has(second)
}

// Moves each stop ahead of the stages that it's settled to precede, unless it was seen after them.
pub fn Order.arrange(self, edit trip: [Stop]) {
  for at in 1..trip.size {
    var place = at
    for other in reverse 0..at {
      if trip[other].stage == trip[at].stage or trip[other].was_seen_before(trip[at]) { break }
      if @is_before(trip[at].stage, trip[other].stage) { place = other }
    }

    trip[place..at + 1].rotate_right(1)
  }
}

// Returns a buffer's succession, with the holders that were first seen together put in order.
pub fn Order.succession(self, buffer: Buffer, ledger: Ledger) -> List<Visit> {
  var stops =
    buffer.succession().map(visit => Stop { stage: ledger.stage_of(visit.process), visit })
  @arrange(edit stops)
  stops.map(stop => stop.visit)
}
