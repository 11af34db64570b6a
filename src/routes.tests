// The order of the stages in a report, and the note that says when it's a guess. habits.tests has
// the learning of a route and its holds.
import ./rig/cameras {
  Leg, filtered_leak, frames, leaking_all, lent_pool, quick_legs, regularly, three_stages,
}
import ./rig/reports { history_of, report_of }
import ./rig/turns {
  Process, Turn, capture, encoder, end, never_ends, prerecord, preview, watch, writer,
}

const note = "  note     too quick to follow; order and times are guesses (try a shorter --every)"

// Returns the stages on the first route, and whether the note follows it.
fn route_in(text: Str) -> (List<Text>, Bool) {
  lines = text.lines()
  at = lines.find_where(line => line.starts_with("  route")) else panic("there's a route")
  stops = lines[at].trim_prefix("  route    ").split_text(" -> ")
  (stops.map(stop => copy stop.cut(' ').0), lines[at + 1] == note)
}

test "a stage that lets go late is still after the one that never does" {
  legs = quick_legs[..2] + [Leg { holder: prerecord, work: 2000 }]
  ledger = watch(leaking_all(frames(legs, regularly(33)), encoder))
  text = report_of(ledger, shows_all: true)
  expect route_in(text).0.last_items(2) == ["encoder", "prerecord"]
  expect text.count("Overdue at") == 1 and text.contains("Overdue at encoder")
  expect text.count("encoder -> prerecord\n") == text.count("mapping at")

  history = history_of(ledger)
  expect not history.split_text("\n\n").any(entry => is_backwards(entry, encoder, prerecord))
}

test "quick stages get the note, and a shorter pause finds their route" {
  set_time_limit(120s)
  turns = if each(true, false) {
    leaking_all(frames(quick_legs, regularly(33)), encoder)
  } else {
    lent_pool(quick_legs, regularly(33))
  }

  expect route_in(report_of(watch(turns))).1
  expect route_in(report_of(watch(turns, pause: 1))).0 == ["capture", "encoder", "writer"]
}

test "slow stages get no note" {
  legs = three_stages(100, 100, 100)
  turns = each(
    frames(legs, regularly(100)),
    leaking_all(frames(legs, regularly(100)), encoder),
    lent_pool(legs, regularly(100)),
    frames(legs, regularly(100)).map(it => Turn { ..it, inode: it.inode % 8 }),
  )

  expect route_in(report_of(watch(turns))) == (["capture", "encoder", "writer"], false)
}

test "a stage that keeps a pool mapped has the place that its first trips showed" {
  legs = three_stages(100, 100, 100)
  turns = leaking_all(lent_pool(legs, regularly(200)), writer)
  expect route_in(report_of(watch(turns))) == (["capture", "encoder", "writer"], false)
}

test "the place of a stage that had a pool mapped before the watch is a guess" {
  turns = leaking_all(lent_pool(three_stages(20, 100, 20), regularly(33)), writer)
  expect route_in(report_of(watch(turns))).1
}

test "slow stages that always appear together get the note" {
  legs = [
    Leg { holder: capture, work: 100 },
    Leg { holder: encoder, work: 0, linger: 200 },
    Leg { holder: writer, work: 100 },
  ]

  expect route_in(report_of(watch(frames(legs, regularly(100))))).1
}

test "a frame that comes back to its producer on the way makes one trip" {
  text = report_of(watch(frames(filtered_leak(1), regularly(each(33, 500)))))
  expect route_in(text) == (["capture", "filter", "capture", "encoder"], false)
}

type Tick = Int where 1 <= it <= 80

table Linger | ms: Int {
  not_at_all | 0
  briefly    | 50
  long       | 400
  for_good   | never_ends
}

// The stages aren't in the order of their pids, so that can't stand in for the true one.
const true_order: List<Process> = [writer, capture, preview, encoder]

// Whether the samples saw both stages with one buffer, and the first of them sooner.
fn was_shown(first: Process, second: Process, turns: [Turn]) -> Bool {
  var seen_at = Map<(Process, Int), Int>()
  for turn in turns {
    at = max(turn.from, 0).round_up(23)
    if at < turn.to and at <= end { seen_at[(turn.holder, turn.inode)] = at }
  }

  seen_at.any(
    (key, at) => key.0 == first and seen_at.get((second, key.1)) is some(later) and at < later
  )
}

fn is_backwards(text: Str, first: Process, second: Process) -> Bool {
  (text.cut_text(second.stage).1 else "").contains(first.stage)
}

test "an order that was ever shown is never reversed, and a wrong route has the note" (
  drawn: [(Tick, Linger); 4],
  is_pooled: Bool,
) {
  set_time_limit(120s)
  legs = List.filled_by(4, at => Leg {
    holder: true_order[at],
    work: drawn[at].0,
    linger: drawn[at].1.ms,
  })

  turns = if is_pooled { lent_pool(legs, regularly(200)) } else { frames(legs, regularly(200)) }
  ledger = watch(turns)
  text = report_of(ledger, shows_all: true)
  history = history_of(ledger)
  orders = text.lines()
      .filter_map(line => if line.contains(" -> ") { line.split_text("  ").last() } else { none })
    + history.split_text("\n\n").list()
  stated = text.split_text("\n\n")
    .filter(it => not it.contains(note))
    .flat_map(it => it.lines())
    .filter(line => line.starts_with("  route"))

  for at, first in true_order {
    for second in true_order[at + 1..] {
      expect stated.filter(it => is_backwards(it, first, second)) == []
      if not is_pooled and was_shown(first, second, turns) {
        expect orders.filter(it => is_backwards(it, first, second)) == []
      }
    }
  }
}
