import ./buffer { Visit }
import ./rig/turns {
  CastIndex, Process, Turn, buffer_id, capture, cast, encoder, frame_bytes, helper, play, writer,
}

test "a buffer counts once, however many hold it, and its namesake counts too" {
  ledger = play([
    Turn { holder: capture, inode: 1 },
    Turn { holder: capture, inode: 1, via: :mapping(0x1000) },
    Turn { holder: encoder, inode: 1 },
    Turn { holder: encoder, inode: 2 },
  ])

  expect ledger.total_bytes() == 2 * frame_bytes
}

test "closing a descriptor releases nothing while a mapping remains" {
  turns = [
    Turn { holder: encoder, inode: 1, to: 50 },
    Turn { holder: encoder, inode: 1, from: 20, to: 200, via: :mapping(0x1000) },
  ]

  buffer = play(turns, 190).live[buffer_id(1)]
  expect buffer.past.is_empty() and buffer.last_moved == 0
  expect buffer.holds[encoder.id()].grip == [:mapping(0x1000)]
  expect play(turns, 200).live.is_empty()
}

test "a buffer keeps its history through a spell in a socket" {
  ledger = play(
    [Turn { holder: capture, inode: 1, to: 30 }, Turn { holder: encoder, inode: 1, from: 80 }],
    100,
  )

  expect ledger.released.is_empty()
  expect ledger.live[buffer_id(1)].succession() == [
    Visit { process: capture.id(), from: 0, to: 30, ending: :let_go },
    Visit { process: encoder.id(), from: 80, to: 100, ending: :still_held },
  ]
}

test "of two holders that appear together, the first to let go comes first" {
  ledger = play([Turn { holder: capture, inode: 1 }, Turn { holder: writer, inode: 1, to: 30 }])
  expect ledger.live[buffer_id(1)].succession().map(visit => visit.process.pid) == [12, 10]
}

test "exiting isn't letting go" {
  var ledger = play([Turn { holder: writer, inode: 1 }], 50)
  ledger.record(Sample.of(Map(), []), 60)
  expect ledger.released[buffer_id(1)].past.map(visit => visit.ending) == [:exited]
  expect ledger.stage_of(writer.id()) == "writer"
}

type Tick = Int where 0 <= it <= 8
type Inode = Int where 1 <= it <= 3

fn has(turns: [Turn], holder: Process, inode: Int, now: Int) -> Bool {
  now <= 80
    and turns.any(it => it.holder == holder and it.inode == inode and it.from <= now < it.to)
}

// Whether the helper was seen to start with this buffer, and its parent had it for all of that
// spell.
fn is_only_inherited(turns: [Turn], inode: Int, now: Int) -> Bool {
  var before = now, after = now
  while has(turns, helper, inode, before) { before -= 10 }
  while has(turns, helper, inode, after) { after += 10 }
  if before < 0 { return false }
  for at in before + 10..after by 10 {
    if not has(turns, encoder, inode, at) { return false }
  }

  not [1, 2, 3].any(other => has(turns, helper, other, before))
}

test "visits cover just the times when a stage had a reference" (
  drawn: List<(CastIndex, Inode, Tick, Tick, Bool)>,
) {
  turns = drawn.map(((who, inode, from, ticks, is_mapped)) => Turn {
    holder: cast[who],
    inode,
    from: from * 10,
    to: (from + ticks) * 10,
    via: if is_mapped { :mapping(0x1000) } else { :descriptor(3) },
  })

  ledger = play(turns, 80)
  held_at_end = Set.of(turns.filter(turn => turn.to > 80).map(turn => turn.inode))
  expect ledger.total_bytes() == held_at_end.size * Int(frame_bytes)

  for inode in 1..=3 {
    id = buffer_id(inode)
    expect not (ledger.live.has(id) and ledger.released.has(id))
    visits = (ledger.live.get(id) else ledger.released.get(id))?.succession() else []
    for holder in cast {
      for now in 0..=80 by 10 {
        is_inherited = holder == helper and is_only_inherited(turns, inode, now)
        covering = visits.count(it => {
          it.process == holder.id() and it.from <= now and (now < it.to or it.ending is :still_held)
        })

        expect covering == Int(has(turns, holder, inode, now) and not is_inherited)
      }
    }
  }
}
