// Why sorting by kind keeps namesakes together, and other names apart.
part of populations

spec fn has_kind(buffer: Buffer, kind: Kind, kind_of: Map<Text, Kind>) -> Bool {
  any pattern, its_kind in kind_of { pattern == without_numbers(buffer.name) and its_kind == kind }
}

spec fn tells_apart(kind_of: Map<Text, Kind>, buffers: [Buffer]) -> Bool {
  not has_few_names(buffers) or every pattern, kind in kind_of {
    count_named(pattern, buffers) < 2 or kind.belongs_to(pattern)
  }
}

proof fn order_is_ignored(kind_of: Map<Text, Kind>, a: [Buffer], b: [Buffer]) {
  require is_permutation(a, b), tells_apart(kind_of, a)
  claim tells_apart(kind_of, b)
}

// `part` is one pipeline's share of `members`, which are all the buffers of a kind.
proof fn is_well_sorted(
  part: Population,
  members: [Buffer],
  kind: Kind,
  kind_of: Map<Text, Kind>,
  ledger: Ledger,
) {
  require tells_apart(kind_of, ledger.seen())
  require every a in part.buffers { has_kind(a, kind, kind_of) }
  require every b in ledger.seen() {
    if has_kind(b, kind, kind_of) {
      any it in members { identical(it, b) }
    }
  }

  require every a in part.buffers {
    every b in members {
      if share_a_stage(a, b, ledger) { part.has(b) }
    }
  }

  claim part.is_whole(ledger)
  claim part.is_unmixed(ledger)
}
