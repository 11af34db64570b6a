import ./rig/cameras {
  Leg, fed_by_capture, fresh_frames, hung, hung_thumbnailers, idle_pool, leaking_all, named,
  pooled_frames, trip,
}
import ./rig/reports { Outline, history_of, lines_after, outline, report_of }
import ./rig/turns { CastIndex, Process, Turn, capture, cast, encoder, play, watch, writer }

test "the report on a leak beside a pool has the total, both populations and the overdue buffers" {
  pool = named(pooled_frames(), "preview")
  expect report_of(play(pool + leaking_all(fresh_frames(), encoder))) == """
    Watched for 4.0 s, in 401 samples.
    Alive at the end: 44 buffers, 44.0 MiB.

    "frame": GROWING LEAK
      alive    40 buffers, 40.0 MiB (0 at first, 40 new, 0 released)
      route    capture (20 ms) -> encoder (keeps) -> writer (30 ms), on 40 of 40 trips
      held by  encoder (pid 11): 40 by a mapping

    "preview": fixed pool
      alive    4 buffers, 4.0 MiB (4 at first, 0 new, 0 released)
      route    capture (keeps) -> encoder (40 ms) -> writer (30 ms), on 40 of 40 trips
      held by  capture (pid 10): 4 by a descriptor
      held by  encoder (pid 11): 1 by a mapping

    Overdue at encoder (pid 11): 29 buffers, 29.0 MiB
      Kept alive: 29 by a mapping
      Stopping it would free 40 buffers, 40.0 MiB
      buffer  name      size   idle  kept by            holders
      0:1:1   frame  1.0 MiB  3.8 s  mapping at 0x1000  capture -> encoder -> writer
      0:1:2   frame  1.0 MiB  3.7 s  mapping at 0x1000  capture -> encoder -> writer
      0:1:3   frame  1.0 MiB  3.6 s  mapping at 0x1000  capture -> encoder -> writer
      0:1:4   frame  1.0 MiB  3.5 s  mapping at 0x1000  capture -> encoder -> writer
      0:1:5   frame  1.0 MiB  3.4 s  mapping at 0x1000  capture -> encoder -> writer
      ... and 24 more (--all lists them)

    """
}

test "no overdue buffer is left out of the list when all are asked for" {
  text = report_of(play(leaking_all(fresh_frames(), encoder)), shows_all: true)
  expect text.count("mapping at") == 29 and not text.contains("more")
}

test "each last holder has its own group, which says what keeps its buffers alive" {
  text = report_of(
    play(
      fresh_frames() + [
        Turn { holder: encoder, inode: 1, from: 70, via: :descriptor(8) },
        Turn { holder: encoder, inode: 2, from: 170, via: :mapping(0x1000) },
        Turn { holder: writer, inode: 2, from: 210 },
        Turn { holder: writer, inode: 3, from: 310, via: :descriptor(4) },
        Turn { holder: writer, inode: 3, from: 310, via: :mapping(0x2000) },
      ]
    )
  )

  // The encoder shares frame 2 with the writer, and is still working on frame 40.
  expect text.cut_text("Overdue at ").1 == """
    writer (pid 12): 2 buffers, 2.0 MiB
      Kept alive: 1 by a descriptor, 1 by a descriptor and a mapping
      Stopping it would free 1 buffer, 1.0 MiB
      buffer  name      size   idle  kept by                                              holders
      0:1:2   frame  1.0 MiB  3.7 s  descriptor 3; mapping at 0x1000 in encoder (pid 11)  capture -> encoder -> writer
      0:1:3   frame  1.0 MiB  3.6 s  descriptor 4, mapping at 0x2000                      capture -> encoder -> writer

    Overdue at encoder (pid 11): 1 buffer, 1.0 MiB
      Kept alive: 1 by a descriptor
      Stopping it would free 2 buffers, 2.0 MiB
      buffer  name      size   idle  kept by       holders
      0:1:1   frame  1.0 MiB  3.8 s  descriptor 8  capture -> encoder -> writer

    """
}

expect report_of(play([])).ends_with("Alive at the end: 0 buffers, 0 B.\n\nNo buffer is overdue.\n")
expect size_text(4096, false) == "~4.0 KiB"
expect size_text(i128(1) << 64, true) == "18446744073709551616 B"

test "the history has released buffers too" {
  expect history_of(play(fresh_frames(), 180)) == """

    Buffer 0:1:1, "frame", 1.0 MiB
      capture (pid 10) from 50 ms, let go by 70 ms
      encoder (pid 11) from 70 ms, let go by 110 ms
      writer (pid 12) from 110 ms, let go by 140 ms

    Buffer 0:1:2, "frame", 1.0 MiB
      capture (pid 10) from 150 ms, let go by 170 ms
      encoder (pid 11) from 170 ms, still holds it

    """
}

test "released buffers are counted apart, and one estimate makes a sum an estimate" {
  text = report_of(play([
    Turn { holder: capture, inode: 1 },
    Turn { holder: capture, inode: 2, from: 100, is_exact: false },
    Turn { holder: capture, inode: 3, from: 100, to: 200 },
  ]))

  expect text.lines()[1] == "Alive at the end: 2 buffers, ~2.0 MiB."
  expect text.lines()[4] == "  alive    2 buffers, ~2.0 MiB (1 at first, 2 new, 1 released)"
}

type Inode = Int where 0 <= it <= 8
type Tenth = Int where 0 <= it <= 40

// Reads the count and the size from each line such as "PREFIX 3 buffers, 70 B".
fn amounts_after(prefix: Str, text: Str) -> List<(Int, Int)> {
  text.lines().filter_map(line => {
    words = (try line.strip_prefix(prefix)).words().list()
    (words[0].to_int() else panic("it's a count"), words[2].to_int() else panic("it's a size"))
  })
}

// Each buffer's size is its own power of two, so a sum shows just which buffers are in it.
test "the printed populations add up to the printed total, which has what's still held" (
  loans: List<(CastIndex, Inode, Tenth, Tenth)>,
) {
  turns = loans.map(((who, inode, from, length)) => Turn {
    holder: cast[who],
    inode,
    from: from * 100,
    to: (from + length) * 100,
    name: ["frame", "frame-{inode}", "audio"][inode % 3],
    bytes: u64(1) << inode,
  })

  held = Set.of(turns.filter(turn => turn.to > 4000).map(turn => Int(turn.bytes)))
  total = (Int(held.size), held.keys().sum())
  text = report_of(play(turns))
  parts = amounts_after("  alive", text)
  expect amounts_after("Alive at the end:", text) == [total]
  expect (parts.sum(part => part.0), parts.sum(part => part.1)) == total
}

// Returns the lines that head the overdue buffers, and any that stands for sections left out.
fn headings(turns: [Turn], shows_all: Bool = false) -> List<Text> {
  text = report_of(watch(turns, pause: 50), shows_all)
  first_lines = text.split_text("\n\n").map(paragraph => copy paragraph.cut('\n').0)
  first_lines.filter(line => line.starts_with("Overdue") or line.starts_with("  ..."))
}

fn thumbnailer_sections(count: Size) -> List<Text> {
  List.filled_by(count, index => "Overdue at thumbnailer (pid {11 + index}): 1 buffer, 3.0 MiB")
}

test "a stage's processes come under one total, and five of them are shown" {
  total: List<Text> = ["Overdue at thumbnailer, in 7 processes: 7 buffers, 21.0 MiB"]
  expect headings(hung_thumbnailers(7))
    == total + thumbnailer_sections(5) + ["  ... and 2 more (--all lists them)"]
  expect headings(hung_thumbnailers(7), shows_all: true) == total + thumbnailer_sections(7)
  expect headings(hung_thumbnailers(5))[1..] == thumbnailer_sections(5)
  expect headings(hung_thumbnailers(1)) == thumbnailer_sections(1)
}

test "stages go by their overdue bytes, and then by their lowest pid" {
  turns = [
    hung("encoder", 11, [1, 2, 3]),
    hung("thumbnailer", 12, [4, 5]),
    hung("thumbnailer", 10, [6]),
    hung("writer", 13, [7, 8, 9, 10]),
  ].flatten()

  expect headings(fed_by_capture(turns)) == [
    "Overdue at writer (pid 13): 4 buffers, 12.0 MiB",
    "Overdue at thumbnailer, in 2 processes: 3 buffers, 9.0 MiB",
    "Overdue at thumbnailer (pid 12): 2 buffers, 6.0 MiB",
    "Overdue at thumbnailer (pid 10): 1 buffer, 3.0 MiB",
    "Overdue at encoder (pid 11): 3 buffers, 9.0 MiB",
  ]
}

type SharedInode = Int where 0 <= it <= 9
type Crowd = Int where 2 <= it <= 9

test "a stage's total counts each buffer once, whoever shares it and whatever is shown" (
  crowd: Crowd,
  shared: List<(u8, SharedInode)>,
  shows_all: Bool,
) {
  var inodes = List.filled_by(crowd, index => List.filled(1, 100 + index))
  for (choice, inode) in shared { inodes[Int(choice) % crowd].push(inode) }

  kept = List.filled_by(crowd, index => hung("thumbnailer", 10 + index, inodes[index])).flatten()

  // A shared buffer is only overdue at a stage that was seen to let go of another.
  released = Turn { ..kept[0], inode: 99, from: 1500, to: 1600 }
  count = Set.of(inodes.flatten()).size
  expect headings(fed_by_capture(kept + [released]), shows_all)[0]
    == "Overdue at thumbnailer, in {crowd} processes: {count} buffers, {3 * count}.0 MiB"
}

test "a frame that went with its holder's exit is released, and the history says how each let go" {
  ledger = watch(
    [
      Turn { holder: capture, inode: 1, from: 1000, to: 1200 },
      Turn { holder: Process { ..encoder, to: 2200 }, inode: 1, from: 1200 },
    ],
    pause: 20,
  )

  expect outline(ledger) == Outline { verdicts: ["all released"] }
  expect warnings.of(ledger, 1000, holders_only: false).is_empty()
  expect lines_after("  ", history_of(ledger)) == [
    "capture (pid 10) from 1000 ms, let go by 1200 ms",
    "encoder (pid 11) from 1200 ms, exited by 2200 ms",
  ]
}

test "a population's holders go by their bytes and then by pid, and five of them are shown" {
  owned = List.filled_by(7, index => {
    reader = Process { stage: "reader", pid: 21 + index }
    idle_pool(reader, size: if index == 6 { 3 } else { 1 }, first_inode: 10 * index)
  })

  ledger = watch(named(owned.flatten(), "pool"))
  holders = List<Text>.filled(1, "reader (pid 27): 3 by a descriptor")
    + List.filled_by(6, index => "reader (pid {21 + index}): 1 by a descriptor")
  (brief, full) = (report_of(ledger), report_of(ledger, shows_all: true))
  expect outline(ledger) == Outline { verdicts: [`"pool": fixed pool`] }
  expect brief.contains("  alive    9 buffers, 9.0 MiB ")
  expect lines_after("  held by  ", brief) == holders[..5]
  expect brief.contains("{holders[4]}\n  ... and 2 more (--all lists them)\n")
  expect lines_after("  held by  ", full) == holders and not full.contains("more")
}

test "an overdue buffer's row has its last five holders, unless all are asked for" {
  legs = List.filled_by(7, at => Leg {
    holder: Process { stage: "abcdefg"[at..at + 1], pid: 21 + at },
    work: 200,
  })

  ledger = watch(named(leaking_all(trip(legs, 1, 1000), legs[6].holder), "frame", 3 << 20))
  expect outline(ledger) == Outline { verdicts: ["not growing"], blamed: ["g"] }
  expect report_of(ledger).contains("Overdue at g (pid 27): 1 buffer, 3.0 MiB\n")
  expect report_of(ledger).ends_with("  ... -> c -> d -> e -> f -> g\n")
  expect report_of(ledger, shows_all: true).ends_with("  a -> b -> c -> d -> e -> f -> g\n")
}
