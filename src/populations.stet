// Sorts buffers into populations, which are judged separately. A population is the buffers that
// have similar names and move among the same stages.
import ./buffer { Buffer, Millis }
import ./ledger { Ledger }
import ./names
import ./trend { Life, Trend }
import ./sample { BufferId }

pub data Population { kind: Text, buffers: List<read Buffer> }

pub fn Population.label(self) -> Text {
  names.label(@kind, @buffers.map(buffer => buffer.name[..]))
}

pub fn Population.trend(self, end: Millis, patience: Millis) -> Trend {
  lives = @buffers.map(it => Life { first_seen: it.first_seen, last_seen: it.last_seen })
  trend.judge(lives, end, patience)
}

// Returns the chosen buffers, and then the rest.
pub fn Population.split(take self, chosen: Set<BufferId>) -> (Population, Population) {
  from self

  var inside = self, outside = self
  inside.buffers.retain(buffer => chosen.has(buffer.id))
  outside.buffers.retain(buffer => not chosen.has(buffer.id))
  (inside, outside)
}

pub fn of(ledger: Ledger) -> List<Population> {
  var buffers = List<read Buffer>()
  for _, buffer in ledger.released { buffers.push(buffer) }
  for _, buffer in ledger.live { buffers.push(buffer) }
  buffers.sort_by(buffer => (buffer.first_seen, buffer.id.inode))

  var name_counts = Map<Text, Int>()
  for buffer in buffers { name_counts.increment(buffer.name) }
  kind_of = names.kinds_of(name_counts)

  var kinds = Map<Text, List<read Buffer>>()
  for buffer in buffers {
    kinds.get_or_insert(kind_of[names.pattern_of(buffer.name)], []).push(buffer)
  }

  var populations = List<Population>()
  for kind, members in kinds {
    pipelines = Pipelines.of(members, ledger)
    var groups = Map<Text, List<read Buffer>>()
    for buffer in members {
      stage = ledger.stage_of(buffer.succession()[0].process)
      groups.get_or_insert(pipelines.leader_of(stage), []).push(buffer)
    }

    for _, group in groups { populations.push(Population { kind, buffers: group }) }
  }

  populations
}

// Stages that have held the same buffer are in one pipeline. Each stage leads to another of its
// pipeline, except for one, which is the pipeline's leader.
type Pipelines { next: Map<Text, Text> = Map() }

fn Pipelines.of(buffers: [read Buffer], ledger: Ledger) -> Pipelines {
  var pipelines = Pipelines {}
  for buffer in buffers {
    visits = buffer.succession()
    leader = pipelines.leader_of(ledger.stage_of(visits[0].process))
    for visit in visits {
      other = pipelines.leader_of(ledger.stage_of(visit.process))
      if other != leader { pipelines.next[other] = leader }
    }
  }

  pipelines
}

fn Pipelines.leader_of(self, stage: Str) -> Text {
  var leader = stage
  while @next.get(leader) is some(next) { leader = next }
  leader
}
