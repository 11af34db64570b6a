// Finds the random or hexadecimal serials in names, for the second step that names.stet describes.
part proofs/places

import ./patterns { PatternUse, hex_digits, pattern_of, separators, without_numbers }

const digits = ascii_set("0123456789")

// It takes this many different words in one place to show that they're serials. A hexadecimal
// counter may have no more, one for each of its letters.
pub const min_serials = 6

// Returns the prefix of each pattern that has a serial. It reads all the names together, a word at
// a time, and leaves each at its first serial.
pub fn prefixes_of(counts: Map<Text, Int>, usages: Map<Text, PatternUse>) -> Map<Text, Text> {
  proved require every _, count in counts { count >= 1 }
  proved require every _, usage in usages { usage.fewest >= 1 }
  claim if usages.size < min_serials { result.is_empty() }

  var prefixes = Map<Text, Text>(), words = List<Word>()
  for name, buffers in counts {
    words.push(Word { name, at: 0, buffers, fewest: usages[pattern_of(name)].fewest })
  }

  while not words.is_empty() {
    census = Census.of(words)
    prove every place, found in census.places { found.size <= usages.size } by {
      place_is_limited(found, place.prefix, words, usages)
    }

    var following = List<Word>()
    for word in words {
      next = word.at + word.text().size + 1
      if census.is_serial(word) {
        prefixes[pattern_of(word.name)] = word.prefix()
      } else if next <= word.name.size {
        following.push(Word { ..word, at: next })
      }
    }

    words = following
  }

  prefixes
}

// A word of a name that `buffers` buffers have. `fewest` is from the use of the name's pattern.
data Word { name: Str, at: Size, buffers: Int, fewest: Int }

fn Word.prefix(self) -> Text {
  claim @at <= @name.size and result == without_numbers(@name.bytes[..@at])

  pattern_of(@name[..@at])
}

fn Word.text(self) -> Str {
  claim @at <= @name.size and result == first_word(@name.bytes[@at..])

  rest = @name[@at..]
  rest[..rest.find_in(separators) else rest.size]
}

// Returns the prefix and the word, without any hexadecimal digits that end it and may be a counter.
fn Word.without_counter(self) -> Text {
  last = @text().bytes.find_last_where(byte => not hex_digits.has(byte)) else return @prefix()
  @prefix() + @text()[..last + 1]
}

// How many buffers have words that differ only in a counter, and their pattern if they share one.
data CounterUse { buffers: Int, pattern: Text? }

// Where a word stands, by what's before it and the size of the rest, and how many buffers have it.
data Place { prefix: Text, rest: Int, repeats: Int }

type Census {
  counters: Map<Text, CounterUse> = Map(),
  places: Map<Place, Set<Text>> = Map(),  // The patterns of the words in each place.
}

fn Census.of(words: [Word]) -> Census {
  proved require every word in words { word.buffers >= 1 }
  claim every _, counter in result.counters { counter.buffers >= 1 }
  claim every place, found in result.places {
    every pattern in found {
      any word in words { word.is_at(place.prefix, pattern) }
    }
  }

  var census = Census {}
  for word in words {
    pattern = pattern_of(word.text())
    edit counter =
      census.counters.get_or_insert(word.without_counter(), CounterUse { buffers: 0, pattern })
    counter.buffers += word.buffers
    if counter.pattern != pattern { counter.pattern = none }
  }

  for word in words {
    place = census.place_of(word)
    census.places.get_or_insert(place, Set()).add(pattern_of(word.text()))
  }

  census
}

// "pool0" to "pool7" are one word, given to eight buffers. But "a0" to "a7" are eight words if
// there's also a "9f".
fn Census.place_of(self, word: Word) -> Place {
  claim word.at <= word.name.size and result.prefix == without_numbers(word.name.bytes[..word.at])
  claim if word.fewest >= 1 and every _, counter in @counters { counter.buffers >= 1 } {
    result.repeats >= 1
  }

  counter = @counters[word.without_counter()]
  repeats = if counter.pattern is none { word.fewest } else { counter.buffers }
  Place { prefix: word.prefix(), rest: word.name.size - word.at, repeats }
}

// Random and hexadecimal serials often share a pattern by chance, as "12a456" and "9a8765" do. They
// give themselves away by being many in one place, all as long and each as rare as the next.
fn Census.is_serial(self, word: Word) -> Bool {
  proved require word.fewest >= 1 and every _, counter in @counters { counter.buffers >= 1 }
  claim if result {
    any _, found in @places { found.size >= min_serials }
  }

  place = @place_of(word)
  needed = min_serials * place.repeats
  if @places[place].size >= needed { return true }

  // The same serial may even be drawn twice.
  singles = @places.get(Place { ..place, repeats: 1 }) else return false
  place.repeats == 2 and word.text().find_in(digits) is not none and singles.size >= needed
}
