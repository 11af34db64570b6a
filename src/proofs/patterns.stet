// Why there are no serials among a few patterns: each word of a crowd needs a pattern of its own.
part of names

spec fn first_word(text: [u8]) -> [u8] {
  text[..text.find_where(byte => separators.has(byte)) else text.size]
}

spec fn word_after(head: [u8], pattern: [u8]) -> [u8] {
  first_word(pattern[min(head.size, pattern.size)..])
}

spec fn Word.is_from(self, patterns: Map<Text, PatternUse>) -> Bool {
  @at <= @name.size
    and (@at == 0 or not @name[@at - 1].is_digit())
    and (any pattern, _ in patterns { pattern == without_numbers(@name) })
    and @buffers >= 1
    and @fewest >= 1
}

spec fn Word.is_spelled(self, head: [u8], spelling: [u8]) -> Bool {
  @at <= @name.size
    and head == without_numbers(@name.bytes[..@at])
    and spelling == without_numbers(first_word(@name.bytes[@at..]))
}

proof fn crowd_is_limited(
  crowd: Set<Text>,
  head: Text,
  words: [Word],
  patterns: Map<Text, PatternUse>,
) {
  require every word in words { word.is_from(patterns) }
  require every spelling in crowd {
    any word in words { word.is_spelled(head, spelling) }
  }

  claim crowd.size <= patterns.size

  possible = patterns.entry_list().map(entry => word_after(head, entry.key))
  prove every spelling in crowd { possible.has(spelling) } by {
    if words.first_where(it => it.is_spelled(head, spelling)) is some(word) {
      (before, rest) = (word.name.bytes[..word.at], word.name.bytes[word.at..])
      splits_between_numbers(before, rest)
      first_word_is_kept(rest)
      prove any entry in patterns.entry_list() { entry.key == without_numbers(word.name) }
    }
  }

  pigeonhole(crowd.keys(), spelling => spelling.bytes, possible)
}

proof fn splits_between_numbers(a: [u8], b: [u8]) {
  require a.size == 0 or b.size == 0 or not a[a.size - 1].is_digit() or not b[0].is_digit()
  claim without_numbers(a + b) == without_numbers(a) + without_numbers(b)

  if b.size > 0 { splits_between_numbers(a, b[..b.size - 1]) }
}

proof fn first_word_is_kept(text: [u8]) {
  claim first_word(without_numbers(text)) == without_numbers(first_word(text))

  word = first_word(text)
  gains_no_separator(word)
  if word.size < text.size {
    (separator, rest) = (text[word.size], text[word.size + 1..])
    prove separators.has(separator) and not separator.is_digit()
    splits_between_numbers(word + [separator], rest)
  }
}

proof fn gains_no_separator(word: [u8]) {
  require every byte in word { not separators.has(byte) }
  claim every byte in without_numbers(word) { not separators.has(byte) }

  if word.size > 0 { gains_no_separator(word[..word.size - 1]) }
}
