// Sorts buffers' names into kinds. Say that "cam2-snapx7k9" is one of many with random endings.
//
// 1. Its *pattern* is "cam0-snapx0k0", with 0 for each number. Names with one pattern are always of
//    one kind (patterns.stet).
// 2. Its *prefix* is "cam0-", which is all that comes before the first word that varies. A word
//    varies if it's a *serial*, one of many different words in the same place (serials.stet).
//    Failing that, the last word varies if it's a counter, or no other buffer has the pattern.
// 3. Its *beginning* is "cam0-snap". That's a better prefix, which is found by comparing the names,
//    and so can end inside a word (beginnings.stet).
//
// Its kind is its beginning if it has one, or else its prefix, or else its whole pattern.
import ./beginnings
import ./patterns { PatternUse, buffers_with, fits, separators }
import ./serials

pub type Kind = whole(Text) | prefix(Text)

// Whether a kind is one that this pattern could have to itself.
pub spec fn Kind.belongs_to(self, pattern: [u8]) -> Bool {
  match self {
    :whole(text) => text == pattern
    :prefix(prefix) => prefix + "0" == pattern
  }
}

// Takes the number of buffers that have each name, and returns the kind of each name's pattern.
pub fn kinds_of(counts: Map<Text, Int>) -> Map<Text, Kind> {
  proved require every _, count in counts { count >= 1 }

  // Among fewer than six patterns, those that two or more buffers have all get different kinds.
  claim every few: List<Text> {
    if few.size < 6 and every name, _ in counts { fits(name, few) } {
      every pattern, kind in result {
        buffers_with(pattern, counts) < 2 or kind.belongs_to(pattern)
      }
    }
  }

  usages = patterns.uses_of(counts)
  prefixes = prefixes_of(counts, usages)
  better = beginnings.of(prefixes, usages)

  var kinds = Map<Text, Kind>()
  for pattern, _ in usages {
    invariant if usages.size < 6 {
      every it, kind in kinds { buffers_with(it, counts) < 2 or kind.belongs_to(it) }
    }

    kinds[pattern] = match better.get(pattern) else prefixes.get(pattern) {
      some(prefix) => :prefix(prefix)
      none => :whole(pattern)
    }
  }

  prove every few: List<Text> {
    if every name, _ in counts { fits(name, few) } { usages.size <= few.size }
  } by {
    pigeonhole(usages.entry_list(), entry => entry.key, few)
  }

  kinds
}

// Returns the prefix of each pattern in which a word varies.
fn prefixes_of(counts: Map<Text, Int>, usages: Map<Text, PatternUse>) -> Map<Text, Text> {
  proved require every _, count in counts { count >= 1 }
  proved require every _, usage in usages { usage.buffers >= 1 and usage.fewest >= 1 }
  claim if usages.size < 6 {
    every it, prefix in result {
      usages.has(it) and (usages[it].buffers < 2 or prefix + "0" == it)
    }
  }

  var prefixes = serials.prefixes_of(counts, usages)
  prefix_counts = count_prefixes(usages)
  for pattern, usage in usages {
    if prefixes.has(pattern) { continue }
    if last_word_prefix(pattern, usage, prefix_counts) is some(prefix) {
      prefixes[pattern] = prefix
    }
  }

  prefixes
}

// Returns the prefix of a pattern that has no serial, if its last word varies.
fn last_word_prefix(pattern: Str, usage: PatternUse, prefix_counts: Map<Text, Int>) -> Text? {
  claim if 2 <= usage.buffers <= (prefix_counts.get(before_last_word(pattern)) else 0)
      and result is some(prefix) {
    prefix + "0" == pattern
  }

  prefix = before_last_word(pattern)
  ends_in_counter = usage.fewest == 1 and pattern == "{prefix}0"
  if usage.buffers > 1 and not ends_in_counter { return none }

  // Names that are like no other go together, or a leak with random names would never add up.
  if prefix_counts[prefix] > 1 { prefix } else { "" }
}

// Returns how many buffers would have each prefix, if every last word varied.
fn count_prefixes(usages: Map<Text, PatternUse>) -> Map<Text, Int> {
  proved require every _, usage in usages { usage.buffers >= 1 }
  claim every pattern, usage in usages {
    usage.buffers <= (result.get(before_last_word(pattern)) else 0)
  }

  var counts = Map<Text, Int>()
  for pattern, usage in usages {
    invariant every _, count in counts { count >= 0 }

    counts.get_or_insert(before_last_word(pattern), 0) += usage.buffers
  }

  counts
}

fn before_last_word(pattern: Str) -> Str {
  at = pattern.bytes.find_last_where(byte => separators.has(byte)) else return ""
  pattern[..at + 1]
}

// Spells out the numbers that all these names of a kind share, and has a * for each of the rest.
pub fn label(kind: Kind, names: [Str]) -> Text {
  if names.all(name => name == names[0]) { return names[0] }
  first = runs_of(names[0])
  form: Text = match kind {
    :whole(pattern) => pattern
    :prefix(prefix) => "{prefix}*"
  }

  var text = ""
  for at, run in runs_of(form) {
    if is_number(run) {
      text.add(if names.all(name => runs_of(name)[at] == first[at]) { first[at] } else { "*" })
    } else {
      text.add(run)
    }
  }

  text
}

// Splits a name into its numbers and the text between them.
fn runs_of(name: Str) -> List<Str> {
  var runs = List<Str>(), from = 0
  for run in name.bytes.chunks_by(byte => byte.is_digit()) {
    runs.push(name[from..from + run.size])
    from += run.size
  }

  runs
}

fn is_number(run: Str) -> Bool { run[0].is_digit() }
