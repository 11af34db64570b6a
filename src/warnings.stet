// Finds the processes at which a leak may have gone out of sight.
import ./buffer { Millis }
import ./ledger { Ledger }
import ./roster { Member }
import ./sample { Extent, ProcessId }

pub type Concern =
  | exited(held: List<Extent>)
  | unread(count: Int)
  | run_out(limit: Int)
  | unreadable

pub data Warning { process: ProcessId, stage: Text, concern: Concern }

// Returns the warnings by pid. A watch of the whole machine has many processes that have nothing to
// do with buffers, which `holders_only` leaves out.
pub fn of(ledger: Ledger, patience: Millis, holders_only: Bool) -> List<Warning> {
  claim result.map(it => it.process.pid).is_sorted()
  claim not holders_only or every it in result { ledger.has_held_a_buffer(it.process) }

  // No process of interest is unreadable, or out of descriptors, without a warning.
  claim every process, member in ledger.roster.running {
    if is_unreadable_or_run_out(member)
        and (not holders_only or ledger.has_held_a_buffer(process)) {
      any it in result { it.process == process }
    }
  }

  var warnings = List<Warning>()
  for exit in ledger.roster.gaining_exits {
    if exit.member.watched_for() > 2 * patience {
      warnings.push(Warning {
        process: exit.process,
        stage: exit.member.info.stage,
        concern: :exited(exit.held),
      })
    }
  }

  for process, member in ledger.roster.running {
    for concern in concerns_about(member, ledger, patience) {
      warnings.push(Warning { process, stage: member.info.stage, concern })
    }
  }

  warnings.retain(it => not holders_only or ledger.has_held_a_buffer(it.process))
  warnings.sorted_by(it => it.process.pid)
}

spec fn is_unreadable_or_run_out(member: Member) -> Bool {
  descriptors = member.info.descriptors else return true
  descriptors.exhausted_limit is not none
}

fn concerns_about(member: Member, ledger: Ledger, patience: Millis) -> List<Concern> {
  claim if is_unreadable_or_run_out(member) { not result.is_empty() }

  descriptors = member.info.descriptors else return [:unreadable]
  stalled = descriptors.unread.filter(
    (socket, _) => ledger.roster.was_stalled_before(socket, ledger.now - patience)
  )

  var concerns = List<Concern>()
  if not stalled.is_empty() { concerns.push(:unread(stalled.values().sum())) }
  if descriptors.exhausted_limit is some(limit) { concerns.push(:run_out(limit)) }
  concerns
}
