// Compares an exclusion with an entry in `contains` word by word, since suppliers word those lists
// as they please. All names here are in the form that `unicode.name_key` gives.
import unicode

// A word is a run of letters, with their accents, and digits. Anything else only separates words.
pub fn words_of(name: Str) -> Set<Text> {
  var words = Set<Text>(), word = "", follows_letter = false
  for c in name.chars {
    follows_letter = unicode.is_letter(c) or (follows_letter and is_accent(c))
    if follows_letter or unicode.is_digit(c) {
      word.push_char(c)
    } else if not word.is_empty() {
      words.put(replace(edit word, ""))
    }
  }

  if not word.is_empty() { words.put(word) }
  words
}

// Some marks are invisible, such as the one that ends an emoji, and those aren't accents.
fn is_accent(c: Char) -> Bool {
  unicode.category(c) is :nonspacing_mark | :spacing_mark and not unicode.is_default_ignorable(c)
}

pub spec fn has_words_of(entry: Str, exclusion: Str) -> Bool {
  words_of(exclusion).size > 0 and every word in words_of(exclusion) { words_of(entry).has(word) }
}
