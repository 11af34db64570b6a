// Why the findings add up to the ledger.
part of findings

proof fn order_is_ignored(a: [Finding], b: [Finding]) {
  require is_permutation(a, b)
  claim is_permutation(members_of(a), members_of(b))

  prove every it in members_of(a) + members_of(b) {
    members_of(a).count_of(it) == members_of(b).count_of(it)
  } by {
    count_by_finding(a, it)
  }
}

proof fn count_by_finding(found: [Finding], buffer: Buffer) {
  claim members_of(found).count_of(buffer)
    == found.sum(finding => finding.population.buffers.count_of(buffer))
}

proof fn is_listed_once(found: [Finding], ledger: Ledger, id: BufferId) {
  require is_permutation(members_of(found), ledger.seen()), ledger.live.has(id)
  claim members_of(found).count(buffer => buffer.id == id) == 1
}

proof fn adds_up(found: [Finding], ledger: Ledger, weight: fn(Buffer) -> Int) {
  require is_permutation(members_of(found), ledger.seen())
  claim found.sum(it => live_sum(it.population.buffers, weight))
    == ledger.live.entry_list().sum(entry => weight(entry.value))

  sum_by_finding(found, weight)
  prove live_sum(members_of(found), weight) == live_sum(ledger.seen(), weight)
  released = ledger.released.entry_list().map(entry => entry.value)
  live = ledger.live.entry_list().map(entry => entry.value)
  filter_none(released, buffer => buffer.is_alive())
  filter_all(live, buffer => buffer.is_alive())
  prove identical(ledger.seen().filter(buffer => buffer.is_alive()), live)
  prove live_sum(ledger.seen(), weight) == live.sum(buffer => weight(buffer))
  prove live.sum(buffer => weight(buffer))
    == ledger.live.entry_list().sum(entry => weight(entry.value))
}

proof fn sum_by_finding(found: [Finding], weight: fn(Buffer) -> Int) {
  claim found.sum(it => live_sum(it.population.buffers, weight))
    == live_sum(members_of(found), weight)

  if found.last() is some(last) {
    others = found[..found.size - 1]
    sum_by_finding(others, weight)
    prove identical(members_of(found), members_of(others) + last.population.buffers)
  }
}
