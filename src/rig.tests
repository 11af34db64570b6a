// Plays out a made-up pipeline, and samples it.
import ./ledger { Ledger }
import ./sample { BufferId, Extent, ProcessId, ProcessInfo, Reference, Sample, Via }

pub const frame_bytes: u64 = 1 << 20
pub const never_ends = 1 << 40

pub table Stage | pid: Int | parent_pid: Int {
  capture       | 10       | 1
  encoder       | 11       | 1
  writer        | 12       | 1
  preview       | 13       | 1
  helper        | 14       | 11
  filter        | 15       | 1
  prerecord     | 16       | 1
  twin          | 17       | 1
}

// The twin is a second process of capture's program.
fn Stage.program(self) -> Str {
  if self is :twin { "capture" } else { @name }
}

pub fn Stage.id(self) -> ProcessId { ProcessId { pid: @pid, started: 0 } }

// A stage has a reference to a buffer from one time until just before another.
pub data Turn {
  stage: Stage,
  inode: Int,
  from: Int = 0,
  to: Int = never_ends,
  via: Via = :descriptor(3),
  name: Text = "frame",
  bytes: u64 = frame_bytes,
  is_exact: Bool = true,
}

pub fn buffer_id(inode: Int) -> BufferId { BufferId { major: 0, minor: 1, inode: u64(inode) } }

pub fn sample_at(turns: [Turn], now: Int, exited: Stage? = none) -> Sample {
  references = turns.filter(turn => turn.from <= now < turn.to).map(turn => Reference {
    process: turn.stage.id(),
    via: turn.via,
    buffer: buffer_id(turn.inode),
    name: turn.name,
    extent: Extent { bytes: turn.bytes, is_exact: turn.is_exact },
  })

  // The helper is the encoder's child, and runs only while it holds something.
  running = Stage.all.filter(
    stage => stage != exited
      and (stage is not :helper or references.any(it => it.process == stage.id()))
  )
  processes = Map.of(running, stage => {
    (stage.id(), ProcessInfo { stage: stage.program(), parent_pid: stage.parent_pid })
  })

  Sample.of(processes, references)
}

pub fn play(turns: [Turn], until: Size = 4000, pause: Size = 10) -> Ledger {
  var ledger = Ledger()
  for now in 0..=until by pause { ledger.record(sample_at(turns, now), now) }
  ledger
}

// One pass through the pipeline, in which the encoder works from a mapping.
pub fn trip(inode: Int, at: Int) -> List<Turn> {
  [
    Turn { stage: :capture, inode, from: at, to: at + 20 },
    Turn { stage: :encoder, inode, from: at + 20, to: at + 60, via: :mapping(0x1000) },
    Turn { stage: :writer, inode, from: at + 60, to: at + 90 },
  ]
}

// A new buffer every 100 ms, with the inodes 1 to 40.
pub fn fresh_frames() -> List<Turn> {
  List.filled_by(40, index => index).flat_map(index => trip(index + 1, index * 100 + 50))
}

// The capture stage keeps the inodes 101 to 104 open, and lends one every 100 ms.
pub fn pooled_frames() -> List<Turn> {
  owned = List.filled_by(4, index => Turn { stage: :capture, inode: 101 + index })
  lent =
    List.filled_by(40, index => index).flat_map(index => trip(101 + index % 4, index * 100 + 50))
  owned + lent.filter(turn => turn.stage is not :capture)
}
