// Sorts buffers into populations, which are judged separately. A population is the buffers that
// have similar names and move among the same stages.
import ./buffer { Buffer }
import ./ledger { Ledger }
import ./names

pub data Population { label: Text, buffers: List<read Buffer> }

pub fn of(ledger: Ledger) -> List<Population> {
  var buffers = List<read Buffer>()
  for _, buffer in ledger.released { buffers.push(buffer) }
  for _, buffer in ledger.live { buffers.push(buffer) }
  buffers.sort_by(buffer => (buffer.first_seen, buffer.id.inode))

  var name_counts = Map<Text, Int>()
  for buffer in buffers { name_counts.increment(buffer.name) }
  kind_of = names.kinds_of(name_counts)

  var kinds = Map<Text, List<read Buffer>>()
  for buffer in buffers {
    kinds.get_or_insert(kind_of[names.pattern_of(buffer.name)], []).push(buffer)
  }

  var populations = List<Population>()
  for kind, members in kinds {
    pipelines = Pipelines.of(members, ledger)
    var groups = Map<Text, List<read Buffer>>()
    for buffer in members {
      stage = ledger.stage_of(buffer.succession()[0].process)
      groups.get_or_insert(pipelines.leader_of(stage), []).push(buffer)
    }

    for _, group in groups {
      label = names.label(kind, group.map(buffer => buffer.name[..]))
      populations.push(Population { label, buffers: group })
    }
  }

  populations
}

// Stages that have held the same buffer are in one pipeline. Each stage leads to another of its
// pipeline, except for one, which is the pipeline's leader.
type Pipelines { next: Map<Text, Text> = Map() }

fn Pipelines.of(buffers: [read Buffer], ledger: Ledger) -> Pipelines {
  var pipelines = Pipelines {}
  for buffer in buffers {
    visits = buffer.succession()
    leader = pipelines.leader_of(ledger.stage_of(visits[0].process))
    for visit in visits {
      other = pipelines.leader_of(ledger.stage_of(visit.process))
      if other != leader { pipelines.next[other] = leader }
    }
  }

  pipelines
}

fn Pipelines.leader_of(self, stage: Str) -> Text {
  var leader = stage
  while @next.get(leader) is some(next) { leader = next }
  leader
}
