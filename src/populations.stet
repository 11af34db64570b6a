// Sorts buffers into populations, which are judged separately. A population is the buffers that
// have similar names and move among the same stages.
part proofs/kinds

import ./buffer { Buffer }
import ./groups
import ./ledger { Ledger, lists_what_was_seen }
import ./names { Kind }
import ./patterns { without_numbers }
import ./pipelines { Pipelines, share_a_stage }
import ./sample { BufferId }

pub data Population { kind: Kind, buffers: List<read Buffer> }

pub spec fn Population.has(self, buffer: Buffer) -> Bool {
  any member in @buffers { identical(member, buffer) }
}

pub spec fn Population.is_from(self, ledger: Ledger) -> Bool {
  every buffer in @buffers { ledger.lists(buffer) }
}

// Whether two buffers' names differ in their numbers at most.
pub spec fn are_namesakes(a: Buffer, b: Buffer) -> Bool {
  without_numbers(a.name) == without_numbers(b.name)
}

// With each buffer, it has all the namesakes that have been to one of that buffer's stages.
pub spec fn Population.is_whole(self, ledger: Ledger) -> Bool {
  opaque
  every a in @buffers {
    every b in ledger.seen() {
      if are_namesakes(a, b) and share_a_stage(a, b, ledger) { @has(b) }
    }
  }
}

// Where there are too few names for any to pass for a random serial, its buffers are all namesakes,
// apart from any whose name is like no other.
pub spec fn Population.is_unmixed(self, ledger: Ledger) -> Bool {
  opaque
  not has_few_names(ledger.seen()) or every a in @buffers {
    every b in @buffers {
      are_namesakes(a, b) or has_unique_name(a, ledger) or has_unique_name(b, ledger)
    }
  }
}

// Whether there are under six different names, once their numbers are ignored.
pub spec fn has_few_names(buffers: [Buffer]) -> Bool {
  any few: List<Text> {
    few.size < 6 and every buffer in buffers { patterns.fits(buffer.name, few) }
  }
}

pub spec fn has_unique_name(buffer: Buffer, ledger: Ledger) -> Bool {
  count_named(without_numbers(buffer.name), ledger.seen()) < 2
}

spec fn count_named(pattern: [u8], buffers: [Buffer]) -> Int {
  buffers.count(buffer => without_numbers(buffer.name) == pattern)
}

pub fn Population.label(self) -> Text {
  names.label(@kind, @buffers.map(buffer => buffer.name[..]))
}

pub fn Population.alive(self) -> List<read Buffer> {
  claim identical(result, @buffers.filter(buffer => buffer.is_alive()))

  @buffers.filter(buffer => buffer.is_alive())
}

// Returns the chosen buffers, and then the rest.
pub fn Population.split(take self, chosen: Set<BufferId>) -> (Population, Population) {
  from self
  claim is_permutation(result.0.buffers + result.1.buffers, old @buffers)
  claim every it: Buffer {
    result.0.has(it) == ((old self).has(it) and chosen.has(it.id))
  }

  claim every it: Buffer {
    result.1.has(it) == ((old self).has(it) and not chosen.has(it.id))
  }

  claim every it in result.0.buffers { (old self).has(it) and chosen.has(it.id) }
  claim every it in result.1.buffers { (old self).has(it) and not chosen.has(it.id) }

  var inside = self, outside = self
  inside.buffers.retain(buffer => chosen.has(buffer.id))
  outside.buffers.retain(buffer => not chosen.has(buffer.id))
  (inside, outside)
}

pub spec fn members_of(populations: [Population]) -> [read Buffer] {
  populations.flat_map(population => population.buffers)
}

pub fn of(ledger: Ledger) -> List<Population> {
  // Every buffer is in exactly one population.
  claim is_permutation(members_of(result), ledger.seen())
  claim every population in result { population.is_from(ledger) }
  claim every population in result { population.is_whole(ledger) }
  claim every population in result { population.is_unmixed(ledger) }

  buffers = ledger.buffers()
  kind_of = kinds_in(buffers)
  kinds = groups.of(buffers, buffer => kind_for(buffer, kind_of))
  proof groups.have_same_items(kinds, buffers)
  proof permutation_has_same_items(buffers, ledger.seen())
  proof lists_what_was_seen(ledger)
  prove every group in kinds {
    every buffer in group.1 { has_kind(buffer, group.0, kind_of) }
  }

  prove tells_apart(kind_of, ledger.seen()) by { order_is_ignored(kind_of, buffers, ledger.seen()) }

  var populations = List<Population>()
  for at, (kind, members) in kinds {
    invariant is_permutation(members_of(populations), groups.joined(kinds[..at]))
    invariant every it in populations { it.is_whole(ledger) and it.is_unmixed(ledger) }
    invariant every it in populations { it.is_from(ledger) }

    prove every buffer in ledger.seen() {
      if has_kind(buffer, kind, kind_of) {
        any it in members { identical(it, buffer) }
      }
    }

    parts = by_pipeline(kind, members, ledger)

    // Namesakes have one kind, and a kind's buffers that share a stage have one pipeline.
    prove every part in parts { part.is_whole(ledger) and part.is_unmixed(ledger) } by {
      is_well_sorted(part, members, kind, kind_of, ledger)
    }

    populations.append(parts)
  }

  populations
}

fn kinds_in(buffers: [read Buffer]) -> Map<Text, Kind> {
  claim tells_apart(result, buffers)

  var counts = Map<Text, Int>()
  for at, buffer in buffers {
    invariant every name, count in counts {
      count >= 1 and any it in buffers { it.name == name }
    }

    invariant every pattern: Text {
      patterns.buffers_with(pattern, counts) == count_named(pattern, buffers[..at])
    }

    counts.increment(buffer.name)
  }

  names.kinds_of(counts)
}

fn kind_for(buffer: Buffer, kind_of: Map<Text, Kind>) -> Kind {
  claim has_kind(buffer, result, kind_of)

  kind_of[patterns.pattern_of(buffer.name)]
}

fn by_pipeline(kind: Kind, members: [read Buffer], ledger: Ledger) -> List<Population> {
  from members
  claim is_permutation(members_of(result), members)
  claim every population in result {
    every a in population.buffers {
      any b in members { identical(a, b) }
    }
  }

  claim every population in result {
    every a in population.buffers {
      every b in members {
        if share_a_stage(a, b, ledger) { population.has(b) }
      }
    }
  }

  links = Pipelines.of(members, ledger)
  parts = groups.of(members, buffer => links.pipeline_of(buffer, ledger))
  populations = parts.map(part => Population { kind, buffers: part.1 })
  proof groups.have_same_items(parts, members)

  proof flat_map_same(populations, population => population.buffers, parts, part => part.1)
  populations
}
