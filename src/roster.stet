// All that has been seen of the processes themselves, from one sample to the next.
import ./buffer { Millis }
import ./sample { ProcessId, Sample }

pub data Member { first_seen: Millis }

pub type Roster { pub readonly running: Map<ProcessId, Member> = Map() }

pub fn Roster.new() -> Roster { Roster {} }

pub fn Roster.record(edit self, sample: Sample, now: Millis) {
  var running = Map<ProcessId, Member>()
  for process, _ in sample.processes {
    running[process] = Member { first_seen: @running.get(process)?.first_seen else now }
  }

  @running = running
}

// Whether the process started during the watch, and is still running.
pub fn Roster.is_newcomer(self, process: ProcessId) -> Bool {
  @running.get(process) is some(member) and member.first_seen > 0
}
