// Decides which names are of one kind. A name's pattern is the name with 0 for each number.
part proofs/patterns

import ./stems { Variable }

// A kind is a whole pattern, or else just the start of one, if a word varies from buffer to buffer.
pub type Kind = whole(Text) | start(Text)

pub const separators = ascii_set("-_.:/ ")
const digits = ascii_set("0123456789")
pub const hex_digits = ascii_set("0123456789abcdefABCDEF")

// It takes this many different words in one place to show that they're serials. A hexadecimal
// counter may have no more, one for each of its letters.
pub const crowd_size = 6

pub spec fn without_numbers(name: [u8]) -> [u8] {
  last = name.last() else return []
  before = name[..name.size - 1]
  if not last.is_digit() { return without_numbers(before) + [last] }
  is_same_number = before.last() is some(previous) and previous.is_digit()
  if is_same_number { without_numbers(before) } else { without_numbers(before) + ['0'] }
}

pub fn pattern_of(name: Str) -> Text {
  // Every number becomes 0, wherever it stands, and nothing else changes.
  claim result == without_numbers(name)

  var pattern = List<u8>(), is_in_number = false
  for at, byte in name.bytes {
    invariant is_in_number == (at > 0 and name[at - 1].is_digit())

    if not byte.is_digit() { pattern.push(byte) } else if not is_in_number { pattern.push('0') }
    is_in_number = byte.is_digit()
  }

  pattern.into_text() else panic("only whole characters were replaced")
}

// Whether the name's pattern is one of those.
pub spec fn fits(name: [u8], patterns: [Text]) -> Bool {
  any pattern in patterns { pattern == without_numbers(name) }
}

pub spec fn buffers_with(pattern: [u8], counts: Map<Text, Int>) -> Int {
  counts.entry_list()
    .sum(entry => if without_numbers(entry.key) == pattern { entry.value } else { 0 })
}

// Whether a kind is one that this pattern could have to itself.
pub spec fn Kind.spells(self, pattern: [u8]) -> Bool {
  match self {
    :whole(text) => text == pattern
    :start(head) => head + "0" == pattern
  }
}

// Takes the number of buffers that have each name, and returns the kind of each name's pattern.
pub fn kinds_of(counts: Map<Text, Int>) -> Map<Text, Kind> {
  proved require every _, count in counts { count >= 1 }

  // Among fewer than six patterns, those that two or more buffers have all get different kinds.
  claim every few: List<Text> {
    if few.size < 6 and every name, _ in counts { fits(name, few) } {
      every pattern, kind in result { buffers_with(pattern, counts) < 2 or kind.spells(pattern) }
    }
  }

  patterns = uses_of(counts)
  var kinds = serial_kinds(counts, patterns)
  heads = count_heads(patterns)
  for pattern, usage in patterns {
    invariant if patterns.size < 6 {
      every it, kind in kinds { buffers_with(it, counts) < 2 or kind.spells(it) }
    }

    if not kinds.has(pattern) { kinds[pattern] = plain_kind(pattern, usage, heads) }
  }

  if patterns.size >= crowd_size {
    for pattern, stem in stems_in(kinds, patterns) { kinds[pattern] = :start(stem) }
  }

  prove every few: List<Text> {
    if every name, _ in counts { fits(name, few) } { patterns.size <= few.size }
  } by {
    pigeonhole(patterns.entry_list(), entry => entry.key, few)
  }

  kinds
}

fn stems_in(kinds: Map<Text, Kind>, patterns: Map<Text, PatternUse>) -> Map<Text, Text> {
  var variables = List<Variable>()
  for pattern, kind in kinds {
    if kind is :start(head) {
      variables.push(Variable {
        pattern,
        head_size: head.size,
        name_size: patterns[pattern].name_size,
      })
    }
  }

  stems.of(variables)
}

fn uses_of(counts: Map<Text, Int>) -> Map<Text, PatternUse> {
  proved require every _, count in counts { count >= 1 }
  claim every pattern, _ in result {
    any name, _ in counts { pattern == without_numbers(name) }
  }

  claim every _, usage in result { usage.buffers >= 1 and usage.fewest >= 1 }
  claim every pattern: Text {
    (result.get(pattern)?.buffers else 0) == buffers_with(pattern, counts)
  }

  var patterns = Map<Text, PatternUse>()
  for name, count in counts {
    edit usage = patterns.get_or_insert(pattern_of(name), PatternUse {
      buffers: 0,
      fewest: count,
      name_size: name.size,
    })

    usage.buffers += count
    usage.fewest = min(usage.fewest, count)
  }

  patterns
}

fn count_heads(patterns: Map<Text, PatternUse>) -> Map<Text, Int> {
  proved require every _, usage in patterns { usage.buffers >= 1 }
  claim every pattern, usage in patterns { usage.buffers <= (result.get(head_of(pattern)) else 0) }

  var heads = Map<Text, Int>()
  for pattern, usage in patterns {
    invariant every _, count in heads { count >= 0 }

    heads.get_or_insert(head_of(pattern), 0) += usage.buffers
  }

  heads
}

// How many buffers have a pattern, how many have the rarest of its names, and the first one's size.
data PatternUse { buffers: Int, fewest: Int, name_size: Int }

// Returns the kind of a pattern that has no serial. `heads` counts the buffers that have each head.
fn plain_kind(pattern: Str, usage: PatternUse, heads: Map<Text, Int>) -> Kind {
  claim if 2 <= usage.buffers <= (heads.get(head_of(pattern)) else 0) { result.spells(pattern) }

  head = head_of(pattern)
  ends_in_counter = usage.fewest == 1 and pattern == "{head}0"
  if usage.buffers > 1 and not ends_in_counter { return :whole(pattern) }

  // Names that are like no other go together, or a leak with random names would never add up.
  :start(if heads[head] > 1 { head } else { "" })
}

// Returns a pattern without its last word.
fn head_of(pattern: Str) -> Str {
  at = pattern.bytes.find_last_where(byte => separators.has(byte)) else return ""
  pattern[..at + 1]
}

// Spells out the numbers that all these names of a kind share, and has a * for each of the rest.
pub fn label(kind: Kind, names: [Str]) -> Text {
  if names.all(name => name == names[0]) { return names[0] }
  first = runs_of(names[0])
  form: Text = match kind {
    :whole(pattern) => pattern
    :start(head) => "{head}*"
  }

  var text = ""
  for at, run in runs_of(form) {
    if is_number(run) {
      text.add(if names.all(name => runs_of(name)[at] == first[at]) { first[at] } else { "*" })
    } else {
      text.add(run)
    }
  }

  text
}

// Splits a name into its numbers and the text between them.
fn runs_of(name: Str) -> List<Str> {
  var runs = List<Str>(), from = 0
  for run in name.bytes.chunks_by(byte => byte.is_digit()) {
    runs.push(name[from..from + run.size])
    from += run.size
  }

  runs
}

fn is_number(run: Str) -> Bool { run[0].is_digit() }

// Returns the kinds of the patterns that have a serial. It reads all the names together, a word at
// a time, and leaves each at its first serial.
fn serial_kinds(counts: Map<Text, Int>, patterns: Map<Text, PatternUse>) -> Map<Text, Kind> {
  proved require every _, count in counts { count >= 1 }
  proved require every _, usage in patterns { usage.fewest >= 1 }
  claim if patterns.size < crowd_size { result.is_empty() }

  var kinds = Map<Text, Kind>(), words = List<Word>()
  for name, buffers in counts {
    words.push(Word { name, at: 0, buffers, fewest: patterns[pattern_of(name)].fewest })
  }

  while not words.is_empty() {
    census = Census.of(words)
    prove every slot, crowd in census.crowds { crowd.size <= patterns.size } by {
      crowd_is_limited(crowd, slot.head, words, patterns)
    }

    var following = List<Word>()
    for word in words {
      next = word.at + word.text().size + 1
      if census.is_serial(word) {
        kinds[pattern_of(word.name)] = :start(word.head())
      } else if next <= word.name.size {
        following.push(Word { ..word, at: next })
      }
    }

    words = following
  }

  kinds
}

// A word of a name that `buffers` buffers have. `fewest` is from the use of the name's pattern.
data Word { name: Str, at: Size, buffers: Int, fewest: Int }

fn Word.head(self) -> Text {
  claim @at <= @name.size and result == without_numbers(@name.bytes[..@at])

  pattern_of(@name[..@at])
}

fn Word.text(self) -> Str {
  claim @at <= @name.size and result == first_word(@name.bytes[@at..])

  rest = @name[@at..]
  rest[..rest.find_in(separators) else rest.size]
}

// Returns the head and the word, without the hexadecimal digits that it ends in.
fn Word.root(self) -> Text {
  last = @text().bytes.find_last_where(byte => not hex_digits.has(byte)) else return @head()
  @head() + @text()[..last + 1]
}

// How many buffers have words with one root, and the pattern of those words if they all share it.
data RootUse { buffers: Int, spelling: Text? }

// Where a word stands, by what's before it and the size of the rest, and how many buffers have it.
data Slot { head: Text, rest: Int, repeats: Int }

type Census {
  roots: Map<Text, RootUse> = Map(),
  crowds: Map<Slot, Set<Text>> = Map(),  // The patterns of the words in each slot.
}

fn Census.of(words: [Word]) -> Census {
  proved require every word in words { word.buffers >= 1 }
  claim every _, root in result.roots { root.buffers >= 1 }
  claim every slot, crowd in result.crowds {
    every spelling in crowd {
      any word in words { word.is_spelled(slot.head, spelling) }
    }
  }

  var census = Census {}
  for word in words {
    spelling = pattern_of(word.text())
    edit root = census.roots.get_or_insert(word.root(), RootUse { buffers: 0, spelling })
    root.buffers += word.buffers
    if root.spelling != spelling { root.spelling = none }
  }

  for word in words {
    slot = census.slot_of(word)
    census.crowds.get_or_insert(slot, Set()).add(pattern_of(word.text()))
  }

  census
}

// "pool0" to "pool7" are one word, given to eight buffers. But "a0" to "a7" are eight words if
// there's also a "9f".
fn Census.slot_of(self, word: Word) -> Slot {
  claim word.at <= word.name.size and result.head == without_numbers(word.name.bytes[..word.at])
  claim if word.fewest >= 1 and every _, root in @roots { root.buffers >= 1 } {
    result.repeats >= 1
  }

  root = @roots[word.root()]
  repeats = if root.spelling is none { word.fewest } else { root.buffers }
  Slot { head: word.head(), rest: word.name.size - word.at, repeats }
}

// Random and hexadecimal serials often share a pattern by chance, as "12a456" and "9a8765" do. They
// give themselves away by coming in a crowd, all as long and each as rare as the next.
fn Census.is_serial(self, word: Word) -> Bool {
  proved require word.fewest >= 1 and every _, root in @roots { root.buffers >= 1 }
  claim if result {
    any _, crowd in @crowds { crowd.size >= crowd_size }
  }

  slot = @slot_of(word)
  needed = crowd_size * slot.repeats
  if @crowds[slot].size >= needed { return true }

  // The same serial may even be drawn twice.
  singles = @crowds.get(Slot { ..slot, repeats: 1 }) else return false
  slot.repeats == 2 and word.text().find_in(digits) is not none and singles.size >= needed
}
