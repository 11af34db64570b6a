// The first step in sorting names, which names.stet describes. A name's pattern has 0 for each
// number, and its words are what the separators divide it into.

pub const separators = ascii_set("-_.:/ ")
pub const hex_digits = ascii_set("0123456789abcdefABCDEF")

pub spec fn without_numbers(name: [u8]) -> [u8] {
  last = name.last() else return []
  before = name[..name.size - 1]
  if not last.is_digit() { return without_numbers(before) + [last] }
  is_same_number = before.last() is some(previous) and previous.is_digit()
  if is_same_number { without_numbers(before) } else { without_numbers(before) + ['0'] }
}

pub fn pattern_of(name: Str) -> Text {
  // Every number becomes 0, wherever it stands, and nothing else changes.
  claim result == without_numbers(name)

  var pattern = List<u8>(), is_in_number = false
  pattern.reserve(name.size)
  for at, byte in name.bytes {
    invariant is_in_number == (at > 0 and name[at - 1].is_digit())

    if not byte.is_digit() { pattern.push(byte) } else if not is_in_number { pattern.push('0') }
    is_in_number = byte.is_digit()
  }

  pattern.into_text() else panic("only whole characters were replaced")
}

// How many buffers have a pattern, how many have the rarest of its names, and the first one's size.
pub data PatternUse { buffers: Int, fewest: Int, name_size: Int }

// Takes the number of buffers that have each name.
pub fn uses_of(counts: Map<Text, Int>) -> Map<Text, PatternUse> {
  proved require every _, count in counts { count >= 1 }
  claim every pattern, _ in result {
    any name, _ in counts { pattern == without_numbers(name) }
  }

  claim every _, usage in result { usage.buffers >= 1 and usage.fewest >= 1 }
  claim every pattern: Text {
    (result.get(pattern)?.buffers else 0) == buffers_with(pattern, counts)
  }

  var usages = Map<Text, PatternUse>()
  for name, count in counts {
    edit usage = usages.get_or_insert(pattern_of(name), PatternUse {
      buffers: 0,
      fewest: count,
      name_size: name.size,
    })

    usage.buffers += count
    usage.fewest = min(usage.fewest, count)
  }

  usages
}

// Whether the name's pattern is one of those.
pub spec fn fits(name: [u8], patterns: [Text]) -> Bool {
  any pattern in patterns { pattern == without_numbers(name) }
}

pub spec fn buffers_with(pattern: [u8], counts: Map<Text, Int>) -> Int {
  counts.entry_list()
    .sum(entry => if without_numbers(entry.key) == pattern { entry.value } else { 0 })
}
