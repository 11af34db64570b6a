// Finds where a random ending starts if no separator shows it, as in "refpool0qrkjsnn". The stem is
// what several such names have in common.
import ./names { crowd_size, hex_digits, separators }

// It takes this many patterns, and this many letters in a row, to rule out chance.
const family_size = 4
const word_size = 3

// A pattern whose names vary after a head. `name_size` is the size of one of those names.
pub data Variable { pattern: Str, head_size: Int, name_size: Int }

// Returns the stem of each pattern that has one.
pub fn of(variables: [Variable]) -> Map<Text, Text> {
  var stems = Map<Text, Text>()
  search(variables, 0, edit stems)

  // A crowd of stems is a series of serials, each of which is in several names.
  if Set.of(stems.values()).size < crowd_size { stems } else { Map() }
}

// The patterns are all alike before `at`. A longer stem replaces a shorter one.
fn search(variables: [Variable], at: Size, edit stems: Map<Text, Text>) {
  for _, family in variables.filter(it => it.pattern.size > at).group_by(it => it.pattern[at]) {
    if family.size < family_size { continue }
    shared = common_start(family)
    if ends_in_a_word(shared[at..]) {
      stem = shared.trim_partial_char().utf8() else panic("it's the start of a pattern")
      for member in members_of(stem, family) { stems[member.pattern] = stem }
    }

    search(family, shared.size, edit stems)
  }
}

fn common_start(family: [Variable]) -> [u8] {
  var shared = family[0].pattern.bytes
  for other in family {
    while not other.pattern.bytes.starts_with(shared) { shared = shared[..shared.size - 1] }
  }

  shared
}

// Counters and addresses share long runs of hexadecimal digits, so those don't make a word.
fn ends_in_a_word(text: [u8]) -> Bool {
  last = text[text.find_last_where(byte => separators.has(byte)).map(at => at + 1) else 0..]
  last.split('0')
    .any(letters => letters.size >= word_size and letters.any(it => not hex_digits.has(it)))
}

// A head that's longer than the stem tells more, unless it was cut at an underscore in the ending.
fn members_of(stem: Str, family: [Variable]) -> List<Variable> {
  vague = family.filter(it => it.head_size < stem.size)
  if vague.size < family_size { return [] }
  sizes = Set.of(vague.map(it => it.name_size))
  family.filter(it => {
    is_one_word = it.pattern.bytes[stem.size..].all(byte => byte == '_' or not separators.has(byte))
    it.head_size < stem.size or (is_one_word and sizes.has(it.name_size))
  })
}
