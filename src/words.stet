// Compares an exclusion with an entry in `contains` word by word, since suppliers word those lists
// as they please. All names here are in the form that `unicode.name_key` gives.
import unicode

// Returns the key that a name would have without the characters that don't show. They're taken out
// first, since one may stand between a letter and its accent, or hide a space at either end.
pub fn shown_key(name: Str) -> Text {
  var shown = ""
  for c in name.chars {
    if not unicode.is_default_ignorable(c) { shown.push_char(c) }
  }

  unicode.name_key(shown)
}

// A word is a run of letters, with their accents, and digits. Anything else only separates words.
pub fn words_of(name: Str) -> Set<Text> {
  var words = Set<Text>(), word = "", follows_letter = false
  for c in name.chars {
    follows_letter = unicode.is_letter(c) or (follows_letter and is_accent(c))
    if follows_letter or unicode.is_digit(c) {
      word.push_char(c)
    } else if not word.is_empty() {
      words.put(replace(edit word, ""))
    }
  }

  if not word.is_empty() { words.put(word) }
  words
}

// Some marks are invisible, such as the one that ends an emoji, and those aren't accents.
fn is_accent(c: Char) -> Bool {
  unicode.category(c) is :nonspacing_mark | :spacing_mark and not unicode.is_default_ignorable(c)
}

pub spec fn has_words_of(entry: Str, exclusion: Str) -> Bool {
  words_of(exclusion).size > 0 and every word in words_of(exclusion) { words_of(entry).has(word) }
}

// Finds the exclusions that match an entry without trying them all, since a large wave may have
// thousands of each.
pub type ExclusionIndex {
  pub readonly words: Map<Text, Set<Text>>,  // By exclusion.
  by_rarest_word: Map<Text, Set<Text>>,
}
  claim every exclusion, own in @words { identical(own, words_of(exclusion)) }
  claim files_all(@words, @by_rarest_word)

spec fn is_filed_under(by_word: Map<Text, Set<Text>>, word: Text, exclusion: Text) -> Bool {
  by_word.get(word) is some(filed) and filed.has(exclusion)
}

spec fn files_all(words: Map<Text, Set<Text>>, by_word: Map<Text, Set<Text>>) -> Bool {
  every exclusion, own in words {
    own.size == 0 or any word in own { is_filed_under(by_word, word, exclusion) }
  }
}

pub fn ExclusionIndex.of(exclusions: [Text]) -> ExclusionIndex {
  claim every name: Text { result.words.has(name) == exclusions.has(name) }

  words = Map.of(exclusions, exclusion => (exclusion, words_of(exclusion)))
  by_rarest_word = file_by_rarest_word(words)
  ExclusionIndex { words, by_rarest_word }
}

fn file_by_rarest_word(words: Map<Text, Set<Text>>) -> Map<Text, Set<Text>> {
  claim files_all(words, result)

  var uses = Map<Text, Int>()
  for _, own in words {
    for word in own { uses.increment(word) }
  }

  var by_word = Map<Text, Set<Text>>()
  for exclusion, own in words {
    invariant every name, each in words {
      _rest.has(name) or each.size == 0 or any word in each { is_filed_under(by_word, word, name) }
    }

    candidates = own.keys()
    rarest = candidates.min_by(word => uses[word]) else continue
    by_word.get_or_insert(rarest, Set()).add(exclusion)
    prove own.has(rarest) and is_filed_under(by_word, rarest, exclusion)
  }

  by_word
}

pub fn ExclusionIndex.matching(self, entry: Str) -> Set<Text> {
  claim every name: Text {
    result.has(name) == (@words.has(name) and has_words_of(entry, name))
  }

  listed = words_of(entry)
  @filed_under(listed).filter(exclusion => {
    @words.get(exclusion) is some(own) and not own.is_empty() and listed.has_all(own)
  })
}

fn ExclusionIndex.filed_under(self, words: Set<Text>) -> Set<Text> {
  claim every word in words {
    every name: Text {
      if is_filed_under(@by_rarest_word, word, name) { result.has(name) }
    }
  }

  var found = Set<Text>()
  for word in words {
    if @by_rarest_word.get(word) is some(filed) { found.add_all(filed) }
  }

  found
}
