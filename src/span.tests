import ./rig/reports { history_of, report_of }
import ./rig/turns { Turn, buffer_id, capture, cast, encoder, sample_at }
import ./sample { DescriptorTable, Extent, ProcessId, ProcessInfo, Reference, SocketId }

fn span_of(turns: [Turn], warm_up: Millis = 1000, pause: Size = 100) -> Span {
  var span = Span(warm_up, wind_down: 1000)
  for now in 0..=10_000 by pause { span.record(sample_at(turns, now), now) }
  span
}

fn one_buffer(from: Int, last: Int) -> List<Turn> {
  [Turn { holder: capture, inode: from, from, to: last + 1 }]
}

expect span_of(one_buffer(2000, 8000)).bounds_to_judge(1999) == Bounds { begin: 3000, end: 7000 }
expect span_of(one_buffer(2000, 8000)).bounds_to_judge(2000) fails :too_short
expect span_of(one_buffer(2000, 2000)).bounds_to_judge(1) fails :too_short
expect span_of([]).bounds_to_judge(1000) fails :no_buffers
expect span_of(one_buffer(0, 10_000), pause: 5000).bounds_to_judge(1000) fails :too_few_samples

test "a spell with no buffers doesn't end the span" {
  span = span_of(one_buffer(1000, 1500) + one_buffer(8000, 9000))
  expect span.bounds == Bounds { begin: 2000, end: 8000 }
  expect span.ledger.sample_times.size == 61 and span.ledger.live.size == 1
}

test "a leak that's freed in the wind-down, or at the exit, is reported as it stood" {
  freed = each(7001, 7600, 8001)
  lost = List.filled_by(50, inode => Turn {
    holder: encoder,
    inode,
    from: 2100 + 100 * inode,
    to: freed,
  })

  text = report_of(span_of(lost + one_buffer(2000, 8000)).ledger)
  expect text.contains(
    "GROWING LEAK\n  alive    50 buffers, 50.0 MiB (10 at first, 40 new, 0 released)"
  )
}

type Step = Int where 1 <= it <= 900

test "a pool that fills in the warm-up is fixed, however late each stage first gets a buffer" (
  filling: Step,
  lending: Step,
) {
  pool = List.filled_by(8, inode => Turn { holder: capture, inode, from: inode * filling })
  mapped = pool.map(it => Turn { ..it, holder: encoder, from: it.from + it.inode * lending })
  text = report_of(span_of(pool + mapped, warm_up: 7 * filling).ledger)
  expect text.contains("(8 at first, 0 new, 0 released)") and not text.contains("GROWING LEAK")
}

type Small = Int where 0 <= it <= 6

// What one stage has. Each bit of `inodes` is a buffer.
type Showing = absent | unreadable | idle | has_unread | holds(inodes: Small, bytes: Small)

data Instant { pause: Small, stages: [Showing; 2] }

fn sample_of(stages: [Showing]) -> Sample {
  var processes = Map<ProcessId, ProcessInfo>(), references = List<Reference>()
  for at, showing in stages {
    if showing is :absent { continue }
    (process, unread) = (cast[at].id(), Int(showing is :has_unread))
    descriptors = DescriptorTable { unread: Map.of_pairs([(SocketId { inode: u64(at) }, unread)]) }
    processes[process] = ProcessInfo {
      stage: cast[at].stage,
      parent_pid: 1,
      descriptors: if showing is :unreadable { none } else { descriptors },
    }

    :holds(inodes, bytes) = showing else continue
    for inode in [1, 2, 4].filter(bit => (inodes & bit) != 0) {
      references.push(Reference {
        process,
        via: :descriptor(inode),
        buffer: buffer_id(inode),
        name: "frame",
        extent: Extent { bytes: u64(bytes) },
      })
    }
  }

  Sample.of(processes, references)
}

// The model keeps the whole run, and then watches the part that NOTES.md's words pick out.
test "the ledger is that of a watch over just the span" (
  run: List<Instant>,
  warm_up: Small,
  wind_down: Small,
) {
  var span = Span(warm_up, wind_down), now = 0
  var samples = List<(Int, Sample)>(), with_buffers = List<Int>(), with_unread = List<Int>()
  for instant in run {
    taken = sample_of(instant.stages)
    span.record(taken, now)
    samples.push((now, taken))
    if taken.buffers.size > 0 { with_buffers.push(now) }
    if instant.stages.has(:has_unread) { with_unread.push(now) }
    now += 1 + instant.pause
  }

  first = with_buffers.first() else {
    expect span.bounds is none and span.ledger.sample_times.size == 0
    return
  }

  last = (with_buffers + with_unread).max() else panic("there's a first")
  inside = samples.filter(it => first + warm_up <= it.0 <= last - wind_down)
  var expected = Ledger()
  for (time, taken) in inside { expected.record(taken, time - inside[0].0) }
  expect span.bounds == Bounds { begin: first + warm_up, end: last - wind_down }
  expect span.ledger.roster == expected.roster
  expect report_of(span.ledger, shows_all: true, patience: 2)
    == report_of(expected, shows_all: true, patience: 2)
  expect history_of(span.ledger, patience: 2) == history_of(expected, patience: 2)
}
