// Plays out a made-up pipeline, and samples it every 10 ms.
import ./ledger { Ledger }
import ./sample { BufferId, Extent, ProcessId, ProcessInfo, Reference, Sample, Via }

pub const frame_bytes: u64 = 1 << 20
pub const never_ends = 1 << 40

pub table Stage | pid: Int | parent_pid: Int {
  capture       | 10       | 1
  encoder       | 11       | 1
  writer        | 12       | 1
  preview       | 13       | 1
}

pub fn Stage.id(self) -> ProcessId { ProcessId { pid: @pid, started: 0 } }

// A stage has a reference to a buffer from one time until just before another.
pub data Turn {
  stage: Stage,
  inode: Int,
  from: Int = 0,
  to: Int = never_ends,
  via: Via = :descriptor(3),
  name: Text = "frame",
}

pub fn buffer_id(inode: Int) -> BufferId { BufferId { major: 0, minor: 1, inode: u64(inode) } }

pub fn sample_at(turns: [Turn], now: Int) -> Sample {
  references = turns.filter(turn => turn.from <= now < turn.to).map(turn => Reference {
    process: turn.stage.id(),
    via: turn.via,
    buffer: buffer_id(turn.inode),
    name: turn.name,
    extent: Extent { bytes: frame_bytes },
  })

  processes = Map.of(Stage.all, stage => {
    (stage.id(), ProcessInfo { stage: stage.name, parent_pid: stage.parent_pid })
  })

  Sample.of(processes, references)
}

pub fn play(turns: [Turn], until: Size = 4000) -> Ledger {
  var ledger = Ledger()
  for now in 0..=until by 10 { ledger.record(sample_at(turns, now), now) }
  ledger
}
