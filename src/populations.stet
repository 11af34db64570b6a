// Sorts buffers into populations, which are judged separately. A population is the buffers that
// have similar names and move among the same stages.
part proofs/kinds

import ./backlogs
import ./buffer { Buffer, Millis }
import ./groups
import ./leaks { Leak, keeps_gaining, may_be_a_leak }
import ./ledger { Ledger, lists_what_was_seen }
import ./names { Kind, without_numbers }
import ./pipelines { Pipelines, share_a_stage }
import ./sample { BufferId }
import ./timeline
import ./trend { Life, Trend }

pub data Population { kind: Kind, buffers: List<read Buffer> }

pub spec fn Population.has(self, buffer: Buffer) -> Bool {
  any member in @buffers { identical(member, buffer) }
}

pub spec fn Population.is_from(self, ledger: Ledger) -> Bool {
  every buffer in @buffers { ledger.lists(buffer) }
}

// Whether two buffers' names differ in their numbers at most.
pub spec fn are_namesakes(a: Buffer, b: Buffer) -> Bool {
  without_numbers(a.name) == without_numbers(b.name)
}

// With each buffer, it has all the namesakes that have been to one of that buffer's stages.
pub spec fn Population.is_whole(self, ledger: Ledger) -> Bool {
  opaque
  every a in @buffers {
    every b in ledger.seen() {
      if are_namesakes(a, b) and share_a_stage(a, b, ledger) { @has(b) }
    }
  }
}

// Where there are too few names for any to pass for a random serial, its buffers are all namesakes,
// apart from any whose name is like no other.
pub spec fn Population.is_unmixed(self, ledger: Ledger) -> Bool {
  opaque
  not has_few_names(ledger.seen()) or every a in @buffers {
    every b in @buffers {
      are_namesakes(a, b) or has_unique_name(a, ledger) or has_unique_name(b, ledger)
    }
  }
}

// Whether there are under six different names, once their numbers are ignored.
pub spec fn has_few_names(buffers: [Buffer]) -> Bool {
  any few: List<Text> {
    few.size < 6 and every buffer in buffers { names.fits(buffer.name, few) }
  }
}

pub spec fn has_unique_name(buffer: Buffer, ledger: Ledger) -> Bool {
  count_named(without_numbers(buffer.name), ledger.seen()) < 2
}

spec fn count_named(pattern: [u8], buffers: [Buffer]) -> Int {
  buffers.count(buffer => without_numbers(buffer.name) == pattern)
}

pub fn Population.label(self) -> Text {
  names.label(@kind, @buffers.map(buffer => buffer.name[..]))
}

pub fn Population.alive(self) -> List<read Buffer> {
  claim identical(result, @buffers.filter(buffer => buffer.is_alive()))

  @buffers.filter(buffer => buffer.is_alive())
}

pub fn Population.trend(self, ledger: Ledger, patience: Millis) -> Trend {
  spec end = ledger.now
  claim if result is :growing { may_be_a_leak(self, ledger, patience) }
  claim if every it in @buffers { it.first_seen <= end / 2 } {
    result == if any it in @buffers { it.last_seen >= end } { Trend.fixed } else { Trend.released }
  }

  claim every leak: Leak {
    if leak.shows_in(self, end, patience) { result is :growing }
  }

  whole = trend_of(@buffers, ledger.now, patience)
  prove every leak: Leak {
    if leak.shows_in(self, end, patience) { whole is :growing }
  }

  if whole is not (:steady | :undecided) { return whole }

  // One stage's batches can swing the whole count by more than another stage leaks.
  if @has_leaking_stage(ledger, patience) or @has_backlog(ledger, patience) {
    :growing
  } else {
    whole
  }
}

// Goes by the count alone.
pub fn trend_of(buffers: [read Buffer], end: Millis, patience: Millis) -> Trend {
  claim if result is :growing { keeps_gaining(buffers, end) }

  lives = buffers.map(it => Life { first_seen: it.first_seen, last_seen: it.last_seen })
  trend.judge(lives, end, patience)
}

// Whether some stage keeps gaining buffers, and those that it ends with appeared steadily too.
fn Population.has_leaking_stage(self, ledger: Ledger, patience: Millis) -> Bool {
  claim if result { keeps_gaining(@buffers, ledger.now) }

  for stage in @gaining_stages(ledger, patience) {
    held = @buffers.filter(it => it.responsible().any(holder => ledger.stage_of(holder) == stage))
    if trend_of(held, ledger.now, patience) is :growing { return true }
  }

  false
}

// Whether new buffers still come, and some stage holds steadily more, whichever ones it releases.
pub fn Population.has_backlog(self, ledger: Ledger, patience: Millis) -> Bool {
  ledger.now > patience
    and @buffers.any(
      it => timeline.is_recent(it.first_seen, ledger.now) and it.last_seen >= ledger.now
    )
    and @shares(ledger).any((_, share) => backlogs.is_building(share, ledger.sample_times))
}

// Judges each stage's holds as if they were a population.
pub fn Population.gaining_stages(self, ledger: Ledger, patience: Millis) -> Set<Text> {
  shares = @shares(ledger)
  Set.of(
    shares.keys().filter(stage => trend.judge(shares[stage], ledger.now, patience) is :growing)
  )
}

// Returns each stage's holds. A buffer counts once for a stage, however many of its processes have
// it.
fn Population.shares(self, ledger: Ledger) -> Map<Text, List<Life>> {
  var shares = Map<Text, List<Life>>()
  for buffer in @buffers {
    var visited = Set<Text>()
    for visit in buffer.succession() {
      // Keeping a pool's buffers, one by one, isn't growth.
      is_kept_loan = timeline.may_be_pooled(buffer.first_seen, ledger.now)
        and visit.from > timeline.second_quarter(ledger.now).from
        and visit.ending is :still_held
      if is_kept_loan { continue }

      stage = ledger.stage_of(visit.process)
      edit share = shares.get_or_insert(stage, [])
      if visited.has(stage) and visit.from <= share[share.size - 1].last_seen {
        edit hold = share[share.size - 1]
        hold.last_seen = max(hold.last_seen, visit.to)
      } else {
        visited.add(stage)
        share.push(Life { first_seen: visit.from, last_seen: visit.to })
      }
    }
  }

  shares
}

// Returns the chosen buffers, and then the rest.
pub fn Population.split(take self, chosen: Set<BufferId>) -> (Population, Population) {
  from self
  claim is_permutation(result.0.buffers + result.1.buffers, old @buffers)
  claim every it: Buffer {
    result.0.has(it) == ((old self).has(it) and chosen.has(it.id))
  }

  claim every it: Buffer {
    result.1.has(it) == ((old self).has(it) and not chosen.has(it.id))
  }

  claim every it in result.0.buffers { (old self).has(it) and chosen.has(it.id) }
  claim every it in result.1.buffers { (old self).has(it) and not chosen.has(it.id) }

  var inside = self, outside = self
  inside.buffers.retain(buffer => chosen.has(buffer.id))
  outside.buffers.retain(buffer => not chosen.has(buffer.id))
  (inside, outside)
}

pub spec fn members_of(populations: [Population]) -> [read Buffer] {
  populations.flat_map(population => population.buffers)
}

pub fn of(ledger: Ledger) -> List<Population> {
  // Every buffer is in exactly one population.
  claim is_permutation(members_of(result), ledger.seen())
  claim every population in result { population.is_from(ledger) }
  claim every population in result { population.is_whole(ledger) }
  claim every population in result { population.is_unmixed(ledger) }

  buffers = ledger.buffers()
  kind_of = kinds_in(buffers)
  kinds = groups.of(buffers, buffer => kind_for(buffer, kind_of))
  proof groups.have_same_items(kinds, buffers)
  proof permutation_has_same_items(buffers, ledger.seen())
  proof lists_what_was_seen(ledger)
  prove every group in kinds {
    every buffer in group.1 { has_kind(buffer, group.0, kind_of) }
  }

  prove tells_apart(kind_of, ledger.seen()) by { order_is_ignored(kind_of, buffers, ledger.seen()) }

  var populations = List<Population>()
  for at, (kind, members) in kinds {
    invariant is_permutation(members_of(populations), groups.joined(kinds[..at]))
    invariant every it in populations { it.is_whole(ledger) and it.is_unmixed(ledger) }
    invariant every it in populations { it.is_from(ledger) }

    prove every buffer in ledger.seen() {
      if has_kind(buffer, kind, kind_of) {
        any it in members { identical(it, buffer) }
      }
    }

    parts = by_pipeline(kind, members, ledger)

    // Namesakes have one kind, and a kind's buffers that share a stage have one pipeline.
    prove every part in parts { part.is_whole(ledger) and part.is_unmixed(ledger) } by {
      is_well_sorted(part, members, kind, kind_of, ledger)
    }

    populations.append(parts)
  }

  populations
}

fn kinds_in(buffers: [read Buffer]) -> Map<Text, Kind> {
  claim tells_apart(result, buffers)

  var counts = Map<Text, Int>()
  for at, buffer in buffers {
    invariant every name, count in counts {
      count >= 1 and any it in buffers { it.name == name }
    }

    invariant every pattern: Text {
      names.buffers_with(pattern, counts) == count_named(pattern, buffers[..at])
    }

    counts.increment(buffer.name)
  }

  names.kinds_of(counts)
}

fn kind_for(buffer: Buffer, kind_of: Map<Text, Kind>) -> Kind {
  claim has_kind(buffer, result, kind_of)

  kind_of[names.pattern_of(buffer.name)]
}

fn by_pipeline(kind: Kind, members: [read Buffer], ledger: Ledger) -> List<Population> {
  from members
  claim is_permutation(members_of(result), members)
  claim every population in result {
    every a in population.buffers {
      any b in members { identical(a, b) }
    }
  }

  claim every population in result {
    every a in population.buffers {
      every b in members {
        if share_a_stage(a, b, ledger) { population.has(b) }
      }
    }
  }

  links = Pipelines.of(members, ledger)
  parts = groups.of(members, buffer => links.pipeline_of(buffer, ledger))
  populations = parts.map(part => Population { kind, buffers: part.1 })
  proof groups.have_same_items(parts, members)

  proof flat_map_same(populations, population => population.buffers, parts, part => part.1)
  populations
}
