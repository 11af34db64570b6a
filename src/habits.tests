import ./populations
import ./rig/cameras { fresh_frames, pooled_frames }
import ./rig/turns { Turn, capture, encoder, helper, play, preview, writer }
import ./sample { ProcessId }

fn habits_of(turns: [Turn]) -> Habits {
  ledger = play(turns)
  Habits.learn(populations.of(ledger)[0].buffers, ledger)
}

const pipeline: Route = ["capture", "encoder", "writer"]

test "the route and each stage's usual hold are learned" {
  habits = habits_of(fresh_frames())
  expect habits == Habits {
    route: pipeline,
    trip_count: 40,
    trips_on_route: 40,
    usual_holds: Map.of_pairs([("capture", 20), ("encoder", 40), ("writer", 30)]),
    own_holds: Map.of_pairs([(capture.id(), 20), (encoder.id(), 40), (writer.id(), 30)]),
    reuses_buffers: false,
    order: habits.order,
    is_guess: false,
  }
}

test "each loan from a pool is a trip" {
  habits = habits_of(pooled_frames())
  expect habits.route == pipeline and habits.reuses_buffers
  expect (habits.trip_count, habits.trips_on_route) == (40, 40)
}

test "a pool's route starts in the right place, though the watch began partway round" {
  turns = pooled_frames().filter(turn => turn.holder != encoder or turn.from > 400)
  expect habits_of(turns).route == pipeline
}

test "a loan that was out when the watch began is a trip of its own" {
  turns =
    pooled_frames().filter(turn => turn.from < 450) + [Turn { holder: encoder, inode: 104, to: 30 }]
  expect habits_of(turns).route == pipeline
}

test "a stage that most samples miss is still on the route" {
  habits = habits_of(fresh_frames().filter(turn => turn.holder != capture or turn.inode % 5 == 0))
  expect habits.route == pipeline and habits.trips_on_route == 40
}

test "a rare detour isn't on the route" {
  habits = habits_of(fresh_frames() + [Turn { holder: preview, inode: 1, from: 140, to: 160 }])
  expect habits.route == pipeline and habits.trips_on_route == 39
}

expect habits_of([Turn { holder: capture, inode: 1 }]).route.is_empty()

type Pid = Int where 1 <= it <= 4

test "no trip visits a process twice, and no visit is lost" (drawn: List<(Pid, u8, u8)>) {
  var visits = List<Visit>(), free_at = [0; 5]
  for (pid, pause, length) in drawn {
    from = free_at[pid] + pause + 1
    free_at[pid] = from + length + 1
    visits.push(Visit {
      process: ProcessId { pid, started: 0 },
      from,
      to: free_at[pid],
      ending: :let_go,
    })
  }

  trips = trips_of(visits.sorted_by(visit => visit.from))
  expect trips.all(trip => Set.of(trip.map(visit => visit.process)).size == trip.size)
  expect visits.all(visit => trips.any(trip => trip.has(visit)))
}

test "one very long or very short hold doesn't change what's usual" {
  odd = Turn { holder: writer, inode: 99, from: 100, to: each(110, 3000) }
  expect habits_of(fresh_frames() + [odd]).usual_holds["writer"] == 30
}

test "a hold that ends in an exit doesn't show that its stage lets go" {
  habits = habits_of(fresh_frames() + [Turn { holder: helper, inode: 1, from: 200, to: 300 }])
  expect not habits.usual_holds.has("helper")
}

test "an order is settled once it's seen more than twice as often as the reverse" {
  (forward_count, is_settled) = each((2, false), (3, true))
  forward = fresh_frames().filter(turn => turn.inode <= forward_count)
  backward = [
    Turn { holder: writer, inode: 99, from: 100, to: 200 },
    Turn { holder: encoder, inode: 99, from: 200, to: 300 },
  ]

  expect habits_of(forward + backward).order.is_before("encoder", "writer") == is_settled
}
