// Samples made-up processes, which take turns with buffers.
import /src/ledger { Ledger }
import /src/sample { BufferId, Extent, ProcessId, ProcessInfo, Reference, Sample, Via }

pub const frame_bytes: u64 = 1 << 20
pub const never_ends = 1 << 40

// The length of the default watch.
pub const end = 10_000

// It runs from one time until just before another, and is an orphan once its parent has gone.
pub data Process {
  stage: Text,
  pid: Int,
  parent_pid: Int = 1,
  from: Int = 0,
  to: Int = never_ends,
  runs_only_to_hold: Bool = false,
}

pub fn Process.id(self) -> ProcessId { ProcessId { pid: @pid, started: 0 } }

pub const capture = Process { stage: "capture", pid: 10 }
pub const encoder = Process { stage: "encoder", pid: 11 }
pub const writer = Process { stage: "writer", pid: 12 }
pub const preview = Process { stage: "preview", pid: 13 }
pub const helper = Process { stage: "helper", pid: 14, parent_pid: 11, runs_only_to_hold: true }
pub const filter = Process { stage: "filter", pid: 15 }
pub const prerecord = Process { stage: "prerecord", pid: 16 }
pub const twin = Process { stage: "capture", pid: 17 }

// A generated test picks one of these by its index.
pub const cast: List<Process> = [capture, encoder, writer, preview, helper, filter, prerecord, twin]
pub type CastIndex = Int where 0 <= it <= 7

// A process has a reference to a buffer from one time until just before another.
pub data Turn {
  holder: Process,
  inode: Int,
  from: Int = 0,
  to: Int = never_ends,
  via: Via = :descriptor(3),
  name: Text = "frame",
  bytes: u64 = frame_bytes,
  is_exact: Bool = true,
}

pub fn buffer_id(inode: Int) -> BufferId { BufferId { major: 0, minor: 1, inode: u64(inode) } }

// The machine has just the processes that these turns name.
pub fn sample_at(turns: [Turn], now: Int) -> Sample { sample_of(holders_in(turns), turns, now) }

fn holders_in(turns: [Turn]) -> List<Process> { Set.of(turns.map(turn => turn.holder)).keys() }

fn sample_of(holders: [Process], turns: [Turn], now: Int) -> Sample {
  references = turns
    .filter(turn => turn.from <= now < turn.to and turn.holder.from <= now < turn.holder.to)
    .map(turn => Reference {
      process: turn.holder.id(),
      via: turn.via,
      buffer: buffer_id(turn.inode),
      name: turn.name,
      extent: Extent { bytes: turn.bytes, is_exact: turn.is_exact },
    })

  running = holders.filter(holder => {
    holder.from <= now < holder.to
      and (not holder.runs_only_to_hold or references.any(it => it.process == holder.id()))
  })

  processes = Map.of(running, holder => {
    parent_pid = if running.any(it => it.pid == holder.parent_pid) { holder.parent_pid } else { 1 }
    (holder.id(), ProcessInfo { stage: holder.stage, parent_pid })
  })

  Sample.of(processes, references)
}

// By default, this is a short watch that samples closely, which makes exact times easy to follow.
pub fn play(turns: [Turn], until: Size = 4000, pause: Size = 10) -> Ledger {
  holders = holders_in(turns)
  var ledger = Ledger()
  for now in 0..=until by pause { ledger.record(sample_of(holders, turns, now), now) }
  ledger
}

// Watches as the program does with its default options, which take a sample about every 23 ms.
pub fn watch(turns: [Turn], until: Size = end, pause: Size = 23) -> Ledger {
  play(turns, until, pause)
}
