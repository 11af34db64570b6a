// Why there are no serials among a few patterns: each word in a place needs a pattern of its own.
part of serials

spec fn first_word(text: [u8]) -> [u8] {
  text[..text.find_where(byte => separators.has(byte)) else text.size]
}

spec fn word_after(prefix: [u8], pattern: [u8]) -> [u8] {
  first_word(pattern[min(prefix.size, pattern.size)..])
}

spec fn Word.is_from(self, usages: Map<Text, PatternUse>) -> Bool {
  @at <= @name.size
    and (@at == 0 or not @name[@at - 1].is_digit())
    and (any pattern, _ in usages { pattern == without_numbers(@name) })
    and @buffers >= 1
    and @fewest >= 1
}

spec fn Word.is_at(self, prefix: [u8], pattern: [u8]) -> Bool {
  @at <= @name.size
    and prefix == without_numbers(@name.bytes[..@at])
    and pattern == without_numbers(first_word(@name.bytes[@at..]))
}

proof fn place_is_limited(
  found: Set<Text>,
  prefix: Text,
  words: [Word],
  usages: Map<Text, PatternUse>,
) {
  require every word in words { word.is_from(usages) }
  require every pattern in found {
    any word in words { word.is_at(prefix, pattern) }
  }

  claim found.size <= usages.size

  possible = usages.entry_list().map(entry => word_after(prefix, entry.key))
  prove every pattern in found { possible.has(pattern) } by {
    if words.first_where(it => it.is_at(prefix, pattern)) is some(word) {
      (before, rest) = (word.name.bytes[..word.at], word.name.bytes[word.at..])
      splits_between_numbers(before, rest)
      first_word_is_kept(rest)
      prove any entry in usages.entry_list() { entry.key == without_numbers(word.name) }
    }
  }

  pigeonhole(found.keys(), pattern => pattern.bytes, possible)
}

proof fn splits_between_numbers(a: [u8], b: [u8]) {
  require a.size == 0 or b.size == 0 or not a[a.size - 1].is_digit() or not b[0].is_digit()
  claim without_numbers(a + b) == without_numbers(a) + without_numbers(b)

  if b.size > 0 { splits_between_numbers(a, b[..b.size - 1]) }
}

proof fn first_word_is_kept(text: [u8]) {
  claim first_word(without_numbers(text)) == without_numbers(first_word(text))

  word = first_word(text)
  gains_no_separator(word)
  if word.size < text.size {
    (separator, rest) = (text[word.size], text[word.size + 1..])
    prove separators.has(separator) and not separator.is_digit()
    splits_between_numbers(word + [separator], rest)
  }
}

proof fn gains_no_separator(word: [u8]) {
  require every byte in word { not separators.has(byte) }
  claim every byte in without_numbers(word) { not separators.has(byte) }

  if word.size > 0 { gains_no_separator(word[..word.size - 1]) }
}
