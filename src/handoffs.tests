// Cameras whose capture hands each frame on too quickly to be sampled.
import ./rig/cameras { Leg, arrivals, frames, idle_pool, leaking, named, pooled_frames }
import ./rig/reports { Outline, all_blame, healthy, outline, report_of }
import ./rig/turns { Turn, capture, encoder, never_ends, watch, writer }

// The encoder maps each frame for 25 ms, or for good if it came from one time until before another.
fn encoded(lost_from: Int = 0, lost_until: Int = 0) -> List<Turn> {
  arrived = arrivals([30])
  turns = named(frames([Leg { holder: encoder, work: 25 }], arrived), "frame", 3 << 20)
  leaking(turns, encoder, inode => lost_from <= arrived[inode] < lost_until)
}

test "frames that the encoder never unmaps are overdue" {
  text = report_of(watch(encoded(2000, 4000)))
  expect text.contains("\"frame\": turnover, but some buffers are left behind\n")
  expect text.contains(
    "Overdue at encoder (pid 11): 60 buffers, 180.0 MiB\n  Kept alive: 60 by a mapping\n"
  )
}

test "its own idle buffers aren't, if they're from the first eighth of the watch" {
  (from, expected) = each(
    (0, healthy),
    (1242, healthy),
    (
      1243,
      Outline { verdicts: ["turnover, but some buffers are left behind"], blamed: ["encoder"] },
    ),
  )

  idle = idle_pool(encoder, first_inode: 1000, from: from)
  expect outline(watch(encoded() + idle)) == expected
}

type Work = Int where 25 <= it <= 400
type LostFrame = Int where 55 <= it <= 300
type Keepers = encoder | both | encoder_before_writer

test "what's overdue from after the first eighth is the same whether or not capture is seen" (
  work: Work,
  lost: List<LostFrame>,
  keepers: Keepers,
  has_pool: Bool,
) {
  set_time_limit(120s)
  first = encoded().map(it => Turn {
    ..it,
    to: if lost.any(inode => inode == it.inode) { never_ends } else { it.from + work },
  })

  second: List<Turn> = match keepers {
    :encoder => []
    :both => first.map(it => Turn { ..it, holder: writer, from: it.from + 25 })
    :encoder_before_writer =>
      first.map(it => Turn { ..it, holder: writer, from: it.from + 25, to: it.from + 50 })
  }

  // Capture also lends a pool with the frames' name to the encoder.
  pool = pooled_frames().filter(_ => has_pool).map(it => Turn { ..it, inode: it.inode + 1000 })
  seen = first.map(it => Turn { ..it, holder: capture, from: it.from - 25, to: it.from })
  expect all_blame(watch(first + second + pool)) == all_blame(watch(first + second + pool + seen))
}
