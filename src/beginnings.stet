// The third step in sorting names, which names.stet describes. It finds where a random ending
// starts if no separator shows it, as in "refpool0qrkjsnn", from what several such names have in
// common.
import ./patterns { PatternUse, hex_digits, separators }
import ./serials { min_serials }

// It takes this many patterns, and this many letters in a row, to rule out chance.
const min_patterns = 4
const min_letters = 3

// A pattern that has a prefix. `name_size` is the size of one of its names.
data Candidate { pattern: Str, prefix_size: Int, name_size: Int }

// Returns the beginning of each pattern that has one.
pub fn of(prefixes: Map<Text, Text>, usages: Map<Text, PatternUse>) -> Map<Text, Text> {
  claim if usages.size < min_serials { result.is_empty() }

  // A random ending is a serial, so it takes as many patterns to show that there are any.
  if usages.size < min_serials { return Map() }

  var candidates = List<Candidate>(), beginnings = Map<Text, Text>()
  for pattern, prefix in prefixes {
    candidates.push(Candidate {
      pattern,
      prefix_size: prefix.size,
      name_size: usages[pattern].name_size,
    })
  }

  search(candidates, 0, edit beginnings)

  // So many beginnings are serials themselves, each of which is in several names.
  if Set.of(beginnings.values()).size < min_serials { beginnings } else { Map() }
}

// The patterns are all alike before `at`. A longer beginning replaces a shorter one.
fn search(candidates: [Candidate], at: Size, edit beginnings: Map<Text, Text>) {
  for _, alike in candidates.filter(it => it.pattern.size > at).group_by(it => it.pattern[at]) {
    if alike.size < min_patterns { continue }
    shared = common_start(alike)
    if ends_in_letters(shared[at..]) {
      beginning = shared.trim_partial_char().utf8() else panic("it's the start of a pattern")
      for it in improved_by(beginning, alike) { beginnings[it.pattern] = beginning }
    }

    search(alike, shared.size, edit beginnings)
  }
}

fn common_start(alike: [Candidate]) -> [u8] {
  var shared = alike[0].pattern.bytes
  for other in alike {
    while not other.pattern.bytes.starts_with(shared) { shared = shared[..shared.size - 1] }
  }

  shared
}

// Whether the last word has enough letters in a row. Counters and addresses share long runs of
// hexadecimal digits, so those alone don't count.
fn ends_in_letters(text: [u8]) -> Bool {
  last = text[text.find_last_where(byte => separators.has(byte)).map(at => at + 1) else 0..]
  last.split('0')
    .any(letters => letters.size >= min_letters and letters.any(it => not hex_digits.has(it)))
}

// A prefix that's longer than the beginning tells more, unless it was cut at an underscore in the
// random ending.
fn improved_by(beginning: Str, alike: [Candidate]) -> List<Candidate> {
  vague = alike.filter(it => it.prefix_size < beginning.size)
  if vague.size < min_patterns { return [] }
  sizes = Set.of(vague.map(it => it.name_size))
  alike.filter(it => {
    ending = it.pattern.bytes[beginning.size..]
    is_one_word = ending.all(byte => byte == '_' or not separators.has(byte))
    it.prefix_size < beginning.size or (is_one_word and sizes.has(it.name_size))
  })
}
