// Sorts buffers into populations, which are judged separately. A population is the buffers that
// have similar names and move among the same stages.
import ./buffer { Buffer }
import ./ledger { Ledger }

pub data Population { label: Text, buffers: List<read Buffer> }

pub fn of(ledger: Ledger) -> List<Population> {
  var buffers = List<read Buffer>()
  for _, buffer in ledger.released { buffers.push(buffer) }
  for _, buffer in ledger.live { buffers.push(buffer) }
  buffers.sort_by(buffer => (buffer.first_seen, buffer.id.inode))

  var stem_counts = Map<Text, Int>()
  for buffer in buffers {
    for stem in stems(buffer.name) { stem_counts.increment(stem) }
  }

  // Names that are like no other go together, or a leak with random names would never add up.
  var kinds = Map<Text, List<read Buffer>>()
  for buffer in buffers {
    kind = stems(buffer.name).first_where(stem => stem_counts[stem] > 1) else "*"
    kinds.get_or_insert(kind, []).push(buffer)
  }

  var populations = List<Population>()
  for kind, members in kinds {
    pipelines = Pipelines.of(members, ledger)
    var groups = Map<Text, List<read Buffer>>()
    for buffer in members {
      stage = ledger.stage_of(buffer.succession()[0].process)
      groups.get_or_insert(pipelines.leader_of(stage), []).push(buffer)
    }

    for _, group in groups {
      name = group[0].name
      label = if group.all(buffer => buffer.name == name) { name } else { kind }
      populations.push(Population { label, buffers: group })
    }
  }

  populations
}

// Returns the patterns that a name may share with its siblings, the most exact first. A number in a
// name is taken to vary, and so may its last word.
fn stems(name: Str) -> List<Text> {
  digit_at = name.bytes.find_where(byte => byte.is_digit())
  prefix = name[..digit_at else name.size]
  word_at = prefix.bytes.find_last_where(byte => byte is '-' | '_' | '.' | ':' | '/' | ' ')
  match (digit_at, word_at) {
    (none, none) => [name]
    (none, some(at)) => [name, "{prefix[..at + 1]}*"]
    (some(_), none) => ["{prefix}*"]
    (some(_), some(at)) => ["{prefix[..at + 1]}*"]
  }
}

// Stages that have held the same buffer are in one pipeline. Each stage leads to another of its
// pipeline, except for one, which is the pipeline's leader.
type Pipelines { next: Map<Text, Text> = Map() }

fn Pipelines.of(buffers: [read Buffer], ledger: Ledger) -> Pipelines {
  var pipelines = Pipelines {}
  for buffer in buffers {
    visits = buffer.succession()
    leader = pipelines.leader_of(ledger.stage_of(visits[0].process))
    for visit in visits {
      other = pipelines.leader_of(ledger.stage_of(visit.process))
      if other != leader { pipelines.next[other] = leader }
    }
  }

  pipelines
}

fn Pipelines.leader_of(self, stage: Str) -> Text {
  var leader = stage
  while @next.get(leader) is some(next) { leader = next }
  leader
}
