// Compares an exclusion with an entry in `contains` word by word, since suppliers word those lists
// as they please.
import unicode

// An exclusion is matched twice: with all the text as it was typed, and with all of it as it shows.
// Neither finds every match, since a character that doesn't show may or may not be between words.
pub type Reading = typed | shown

pub fn Reading.key(self, name: Str) -> Text {
  match self {
    :typed => unicode.name_key(name)
    :shown => shown_key(name)
  }
}

// Returns the key that a name would have without the characters that don't show. They're taken out
// first, since one may stand between a letter and its accent, or hide a space at either end.
pub fn shown_key(name: Str) -> Text {
  var shown = ""
  for c in name.chars {
    if not unicode.is_default_ignorable(c) { shown.push_char(c) }
  }

  unicode.name_key(shown)
}

// A word is a run of letters, with their accents, and digits. Anything else only separates words.
pub fn words_of(name: Str) -> Set<Text> {
  var words = Set<Text>(), word = "", follows_letter = false
  for c in name.chars {
    follows_letter = unicode.is_letter(c) or (follows_letter and is_accent(c))
    if follows_letter or unicode.is_digit(c) {
      word.push_char(c)
    } else if not word.is_empty() {
      words.put(replace(edit word, ""))
    }
  }

  if not word.is_empty() { words.put(word) }
  words
}

// Some marks are invisible, such as the one that ends an emoji, and those aren't accents.
fn is_accent(c: Char) -> Bool {
  unicode.category(c) is :nonspacing_mark | :spacing_mark and not unicode.is_default_ignorable(c)
}

pub spec fn has_words_of(entry: Str, exclusion: Str) -> Bool {
  words_of(exclusion).size > 0 and every word in words_of(exclusion) { words_of(entry).has(word) }
}

pub spec fn Reading.is_whole_of(self, text: Str, exclusion: Str) -> Bool {
  opaque
  @key(text) == @key(exclusion)
}

pub spec fn Reading.is_among(self, entry: Str, exclusion: Str) -> Bool {
  opaque
  has_words_of(@key(entry), @key(exclusion))
}

// Finds the exclusions that match a product's text in one reading, without trying them all, since a
// large wave may have thousands of each.
pub type ExclusionIndex {
  pub readonly reading: Reading,
  pub readonly words: Map<Text, Set<Text>>,  // By exclusion, as it is in the file.
  by_rarest_word: Map<Text, Set<Text>>,
  by_key: Map<Text, Set<Text>>,
}
  claim every exclusion, own in @words { identical(own, words_of(@reading.key(exclusion))) }
  claim files_all(@words, @by_rarest_word)
  claim every key: Text, name: Text {
    is_filed_under(@by_key, key, name) == (@words.has(name) and @reading.key(name) == key)
  }

spec fn is_filed_under(by_word: Map<Text, Set<Text>>, word: Text, exclusion: Text) -> Bool {
  by_word.get(word) is some(filed) and filed.has(exclusion)
}

spec fn files_all(words: Map<Text, Set<Text>>, by_word: Map<Text, Set<Text>>) -> Bool {
  every exclusion, own in words {
    own.size == 0 or any word in own { is_filed_under(by_word, word, exclusion) }
  }
}

pub fn ExclusionIndex.of(exclusions: [Text], reading: Reading) -> ExclusionIndex {
  claim result.reading == reading
  claim every name: Text { result.words.has(name) == exclusions.has(name) }

  words = Map.of(exclusions, exclusion => (exclusion, words_of(reading.key(exclusion))))
  by_rarest_word = file_by_rarest_word(words)
  ExclusionIndex { reading, words, by_rarest_word, by_key: file_by_key(exclusions, reading) }
}

fn file_by_key(exclusions: [Text], reading: Reading) -> Map<Text, Set<Text>> {
  claim every key: Text, name: Text {
    is_filed_under(result, key, name) == (exclusions.has(name) and reading.key(name) == key)
  }

  var by_key = Map<Text, Set<Text>>()
  for done, exclusion in exclusions {
    invariant every key: Text, name: Text {
      is_filed_under(by_key, key, name)
        == (exclusions[..done].has(name) and reading.key(name) == key)
    }

    by_key.get_or_insert(reading.key(exclusion), Set()).add(exclusion)
  }

  by_key
}

fn file_by_rarest_word(words: Map<Text, Set<Text>>) -> Map<Text, Set<Text>> {
  claim files_all(words, result)

  var uses = Map<Text, Int>()
  for _, own in words {
    for word in own { uses.increment(word) }
  }

  var by_word = Map<Text, Set<Text>>()
  for exclusion, own in words {
    invariant every name, each in words {
      _rest.has(name) or each.size == 0 or any word in each { is_filed_under(by_word, word, name) }
    }

    candidates = own.keys()
    rarest = candidates.min_by(word => uses[word]) else continue
    by_word.get_or_insert(rarest, Set()).add(exclusion)
    prove own.has(rarest) and is_filed_under(by_word, rarest, exclusion)
  }

  by_word
}

// Returns the exclusions that are the whole of this text.
pub fn ExclusionIndex.same_as(self, text: Str) -> Set<Text> {
  claim every name: Text {
    result.has(name) == (@words.has(name) and @reading.is_whole_of(text, name))
  }

  if @by_key.get(@reading.key(text)) is some(filed) { copy filed } else { Set() }
}

// Returns the exclusions whose words are all in this entry.
pub fn ExclusionIndex.matching(self, entry: Str) -> Set<Text> {
  claim every name: Text {
    result.has(name) == (@words.has(name) and @reading.is_among(entry, name))
  }

  @within(words_of(@reading.key(entry)))
}

fn ExclusionIndex.within(self, listed: Set<Text>) -> Set<Text> {
  claim every name: Text {
    result.has(name)
      == (@words.get(name) is some(own) and own.size > 0 and every word in own { listed.has(word) })
  }

  @filed_under(listed).filter(exclusion => {
    @words.get(exclusion) is some(own) and not own.is_empty() and listed.has_all(own)
  })
}

fn ExclusionIndex.filed_under(self, words: Set<Text>) -> Set<Text> {
  claim every word in words {
    every name: Text {
      if is_filed_under(@by_rarest_word, word, name) { result.has(name) }
    }
  }

  var found = Set<Text>()
  for word in words {
    if @by_rarest_word.get(word) is some(filed) { found.add_all(filed) }
  }

  found
}
