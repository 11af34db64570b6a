// Takes samples of the whole machine, or of some processes and their descendants.
import ./processes { Holdings, Running }
import ./sample { DescriptorTable, ProcessId, ProcessInfo, Reference, Sample }

pub data NoSuchProcess { pid: Int }

pub type Sampler {
  // None stands for every process. One that's in scope stays there, even if its parent exits.
  scope: Set<ProcessId>?,
  own_pid: Int,
  // If this program's children join the scope, these are left out. They're its older descendants.
  strangers: Set<ProcessId>? = none,
  last_read: Map<ProcessId, Holdings> = Map(),
  pub readonly unreadable: Set<ProcessId> = Set(),
}

// With no pids, it samples every process. It never samples its own.
pub fn Sampler.new(pids: [Int], own_pid: Int) -> Sampler {
  if pids.is_empty() { return Sampler { scope: none, own_pid } }
  running = processes.list()
  roots =
    pids.map(pid => running.first_where(it => it.id.pid == pid)?.id else fail NoSuchProcess { pid })
  Sampler { scope: Set.of(roots), own_pid }
}

// Samples the children that this program starts or adopts from now on, and their descendants. It
// may have others already, from a shell that it replaced.
pub fn Sampler.of_new_children(own_pid: Int) -> Sampler {
  running = processes.list()
  Sampler { scope: Set(), own_pid, strangers: family_of(children_of(own_pid, running), running) }
}

pub fn Sampler.next(edit self) -> Sample {
  var infos = Map<ProcessId, ProcessInfo>(), references = List<Reference>()
  var read_before = replace(edit @last_read, Map())
  for process in @in_scope(processes.list()) {
    if process.id.pid == @own_pid { continue }
    var descriptors: DescriptorTable? = none
    held = match processes.inspect(process) {
      :found(found, its_descriptors) => {
        descriptors = its_descriptors
        found
      }
      :exited => continue
      :unreadable(stage) => {
        // Being out of sight isn't a release, so it keeps what it last had.
        @unreadable.add(process.id)
        read_before.swap_remove(process.id) else Holdings { stage, references: [] }
      }
    }

    infos[process.id] = ProcessInfo {
      stage: held.stage,
      parent_pid: process.status.parent_pid,
      descriptors,
    }

    references.extend(held.references)
    if not held.references.is_empty() { @last_read[process.id] = held }
  }

  Sample.of(infos, references)
}

// Adds new children to the scope, and returns the processes that are in it.
fn Sampler.in_scope(edit self, take running: List<Running>) -> List<Running> {
  edit scope = @scope else return running

  if edit @strangers is some(strangers) {
    strangers = family_of(strangers, running)
    scope.add_all(children_of(@own_pid, running).difference(strangers))
  }

  scope = family_of(scope, running)
  running.retain(process => scope.has(process.id))
  running
}

fn children_of(pid: Int, running: [Running]) -> Set<ProcessId> {
  Set.of(running.filter(process => process.status.parent_pid == pid).map(process => process.id))
}

// Returns the members that still run, and their descendants.
fn family_of(members: Set<ProcessId>, running: [Running]) -> Set<ProcessId> {
  // A child may be listed before its parent, so this goes on until a pass adds nothing.
  var pids = Set<Int>()
  loop {
    known = pids.size
    for process in running {
      if members.has(process.id) or pids.has(process.status.parent_pid) { pids.add(process.id.pid) }
    }

    if pids.size == known { break }
  }

  Set.of(running.map(process => process.id).filter(id => pids.has(id.pid)))
}
