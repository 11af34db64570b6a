// Sorts buffers into populations, which are judged separately. A population is the buffers that
// have similar names and move among the same stages.
import ./buffer { Buffer, Millis }
import ./groups
import ./ledger { Ledger }
import ./names { Kind }
import ./trend { Life, Trend }
import ./sample { BufferId }

pub data Population { kind: Kind, buffers: List<read Buffer> }

pub fn Population.label(self) -> Text {
  names.label(@kind, @buffers.map(buffer => buffer.name[..]))
}

pub fn Population.alive(self) -> List<read Buffer> {
  claim identical(result, @buffers.filter(buffer => buffer.is_alive()))

  @buffers.filter(buffer => buffer.is_alive())
}

pub fn Population.trend(self, end: Millis, patience: Millis) -> Trend {
  lives = @buffers.map(it => Life { first_seen: it.first_seen, last_seen: it.last_seen })
  trend.judge(lives, end, patience)
}

// Returns the chosen buffers, and then the rest.
pub fn Population.split(take self, chosen: Set<BufferId>) -> (Population, Population) {
  from self
  claim is_permutation(result.0.buffers + result.1.buffers, old @buffers)

  var inside = self, outside = self
  inside.buffers.retain(buffer => chosen.has(buffer.id))
  outside.buffers.retain(buffer => not chosen.has(buffer.id))
  (inside, outside)
}

pub spec fn members_of(populations: [Population]) -> [read Buffer] {
  populations.flat_map(population => population.buffers)
}

pub fn of(ledger: Ledger) -> List<Population> {
  // Every buffer is in exactly one population.
  claim is_permutation(members_of(result), ledger.seen())

  buffers = ledger.buffers()
  var name_counts = Map<Text, Int>()
  for buffer in buffers { name_counts.increment(buffer.name) }
  kind_of = names.kinds_of(name_counts)

  var populations = List<Population>()
  kinds = groups.of(buffers, buffer => kind_of[names.pattern_of(buffer.name)])
  for at, (kind, members) in kinds {
    invariant is_permutation(members_of(populations), groups.joined(kinds[..at]))

    populations.append(by_pipeline(kind, members, ledger))
  }

  populations
}

fn by_pipeline(kind: Kind, members: [read Buffer], ledger: Ledger) -> List<Population> {
  from members
  claim is_permutation(members_of(result), members)

  pipelines = Pipelines.of(members, ledger)
  parts = groups.of(
    members,
    buffer => pipelines.leader_of(ledger.stage_of(buffer.succession()[0].process)),
  )
  populations = parts.map(part => Population { kind, buffers: part.1 })
  prove identical(members_of(populations), groups.joined(parts))
  populations
}

// Stages that have held the same buffer are in one pipeline. Each stage leads to another of its
// pipeline, except for one, which is the pipeline's leader.
type Pipelines { next: Map<Text, Text> = Map() }

fn Pipelines.of(buffers: [read Buffer], ledger: Ledger) -> Pipelines {
  var pipelines = Pipelines {}
  for buffer in buffers {
    visits = buffer.succession()
    leader = pipelines.leader_of(ledger.stage_of(visits[0].process))
    for visit in visits {
      other = pipelines.leader_of(ledger.stage_of(visit.process))
      if other != leader { pipelines.next[other] = leader }
    }
  }

  pipelines
}

fn Pipelines.leader_of(self, stage: Str) -> Text {
  var leader = stage
  while @next.get(leader) is some(next) { leader = next }
  leader
}
