// Matches shoppers' exclusions with products. This is what rule 2 rests on: nobody gets a
// substitute that breaks their stated exclusions.
//
// An exclusion rules out a product if it's the whole of its sku, category, brand or variety, or of
// an entry in `contains`. It also does if all its words are in one such entry, since suppliers word
// those lists as they please. Case is ignored, and a character that doesn't show hides no match.
//
// The matching is done once, as the wave is read, and each product keeps the answer as its labels.
// The rest of the program, and the old module, only look for an exclusion among those.
import unicode
import ./plan { Plan }
import ./wave_file { Name, OrderEntry, ProductEntry, WaveEntry, is_wave_for, line_of_each_pack }

// What an exclusion rules out.

// An exclusion is matched twice: with all the text as it was typed, and with all of it as it shows.
// Neither finds every match, since a character that doesn't show may or may not be between words.
type Reading = typed | shown

spec fn is_ruled_out(product: ProductEntry, orders: [OrderEntry], exclusion: Text) -> Bool {
  opaque
  is_excluded(orders, exclusion)
    and (is_match(product, :typed, exclusion)
      or (shown_key(exclusion) != "" and is_match(product, :shown, exclusion)))
}

spec fn is_excluded(orders: [OrderEntry], name: Text) -> Bool {
  any order in orders {
    any excluded in order.exclude { excluded == name }
  }
}

spec fn is_match(product: ProductEntry, reading: Reading, exclusion: Text) -> Bool {
  reading.is_whole_of(product.sku, exclusion)
    or reading.is_whole_of(product.category, exclusion)
    or reading.is_whole_of(product.brand, exclusion)
    or reading.is_whole_of(product.variety, exclusion)
    or is_contained(product.contains, reading, exclusion)
}

spec fn is_contained(contains: [Name], reading: Reading, exclusion: Text) -> Bool {
  any listed in contains {
    reading.is_whole_of(listed, exclusion) or reading.is_among(listed, exclusion)
  }
}

spec fn Reading.is_whole_of(self, text: Str, exclusion: Str) -> Bool {
  opaque
  @key(text) == @key(exclusion)
}

spec fn Reading.is_among(self, entry: Str, exclusion: Str) -> Bool {
  opaque
  has_words_of(@key(entry), @key(exclusion))
}

spec fn has_words_of(entry: Str, exclusion: Str) -> Bool {
  words_of(exclusion).size > 0 and every word in words_of(exclusion) { words_of(entry).has(word) }
}

fn Reading.key(self, name: Str) -> Text {
  match self {
    :typed => unicode.name_key(name)
    :shown => shown_key(name)
  }
}

// Returns the key that a name would have without the characters that don't show. They're taken out
// first, since one may stand between a letter and its accent, or hide a space at either end.
fn shown_key(name: Str) -> Text {
  var shown = ""
  for c in name.chars {
    if not unicode.is_default_ignorable(c) { shown.push_char(c) }
  }

  unicode.name_key(shown)
}

// A word is a run of letters, with their accents, and digits. Anything else only separates words.
fn words_of(name: Str) -> Set<Text> {
  var words = Set<Text>(), word = "", follows_letter = false
  for c in name.chars {
    follows_letter = unicode.is_letter(c) or (follows_letter and is_accent(c))
    if follows_letter or unicode.is_digit(c) {
      word.push_char(c)
    } else if not word.is_empty() {
      words.put(replace(edit word, ""))
    }
  }

  if not word.is_empty() { words.put(word) }
  words
}

// Some marks are invisible, such as the one that ends an emoji, and those aren't accents.
fn is_accent(c: Char) -> Bool {
  unicode.category(c) is :nonspacing_mark | :spacing_mark and not unicode.is_default_ignorable(c)
}

// What that means for a plan.

// Rule 2 for the file as it was written: whatever a shopper is given is the product that they
// ordered, or matches none of their exclusions in either reading.
//
// This goes by `is_match`, as the matching's own claims do, so it would still hold if `is_match`
// left a case out. The next two follow from it, but spell the harm out without `is_match`, so such
// a slip would break them.
proof fn no_substitute_is_a_match(entry: WaveEntry, plan: Plan, order: Size, item: Size) {
  require is_wave_for(entry, plan.wave)
  require order < plan.wave.orders.size and item < plan.wave.orders[order].items.size

  spec shopper = entry.orders[order]
  claim every pick in plan.after[order][item] {
    entry.products[pick.product].sku == line_of_each_pack(shopper.lines)[item].0.sku
      or every excluded in shopper.exclude {
        not is_match(entry.products[pick.product], :typed, excluded)
          and (shown_key(excluded) == ""
            or not is_match(entry.products[pick.product], :shown, excluded))
      }
  } by {
    given = entry.products[pick.product]
    if given.sku != line_of_each_pack(shopper.lines)[item].0.sku {
      labels = plan.wave.products[pick.product].labels
      prove every name in shopper.exclude { not labels.has(unicode.name_key(name)) }
      prove every name in shopper.exclude { not is_ruled_out(given, entry.orders, name) }
    }
  }
}

// The harm as it's typed: a shopper who excludes "nuts" is never given a substitute that lists
// "Nuts" or "tree nuts" in `contains`, however long those lists are.
pub proof fn no_substitute_contains_an_excluded_word(
  entry: WaveEntry,
  plan: Plan,
  order: Size,
  item: Size,
) {
  require is_wave_for(entry, plan.wave)
  require order < plan.wave.orders.size and item < plan.wave.orders[order].items.size

  spec shopper = entry.orders[order]
  claim every pick in plan.after[order][item] {
    entry.products[pick.product].sku == line_of_each_pack(shopper.lines)[item].0.sku
      or every excluded in shopper.exclude {
        every listed in entry.products[pick.product].contains {
          unicode.name_key(listed) != unicode.name_key(excluded)
            and not has_words_of(unicode.name_key(listed), unicode.name_key(excluded))
        }
      }
  }

  no_substitute_is_a_match(entry, plan, order, item)
}

// The harm as it shows: a shopper who excludes "peanuts" is never given a substitute that has a
// soft hyphen in that word. No such character hides a match, in the exclusion or in any of the
// substitute's text.
pub proof fn no_substitute_shows_an_excluded_word(
  entry: WaveEntry,
  plan: Plan,
  order: Size,
  item: Size,
) {
  require is_wave_for(entry, plan.wave)
  require order < plan.wave.orders.size and item < plan.wave.orders[order].items.size

  spec shopper = entry.orders[order]
  claim every pick in plan.after[order][item] {
    given = entry.products[pick.product]
    given.sku == line_of_each_pack(shopper.lines)[item].0.sku or every excluded in shopper.exclude {
      shown = shown_key(excluded)
      shown == ""
        or (shown_key(given.sku) != shown
          and shown_key(given.category) != shown
          and shown_key(given.brand) != shown
          and shown_key(given.variety) != shown
          and every listed in given.contains {
            shown_key(listed) != shown and not has_words_of(shown_key(listed), shown)
          })
    }
  }

  no_substitute_is_a_match(entry, plan, order, item)
  prove every listed: Text, name: Text {
    Reading.shown.is_among(listed, name) == has_words_of(shown_key(listed), shown_key(name))
  }
}

// Each product's labels.

// The labels are the product's own words and the exclusions that rule it out, and nothing else.
pub spec fn are_labels_for(product: ProductEntry, orders: [OrderEntry], labels: Set<Text>) -> Bool {
  opaque
  (every key: Text {
    if is_described_by(product, key) { labels.has(key) }
  })
    and (every name: Text {
      if is_ruled_out(product, orders, name) { labels.has(unicode.name_key(name)) }
    })
    and every key in labels {
      is_described_by(product, key) or any name: Text {
        is_ruled_out(product, orders, name) and unicode.name_key(name) == key
      }
    }
}

spec fn is_described_by(product: ProductEntry, key: Text) -> Bool {
  (any word in product.contains { unicode.name_key(word) == key })
    or unicode.name_key(product.sku) == key
    or unicode.name_key(product.category) == key
    or unicode.name_key(product.brand) == key
    or unicode.name_key(product.variety) == key
}

// All of a wave's exclusions, ready to be matched.
pub type Exclusions { typed: ExclusionIndex, shown: ExclusionIndex }

pub spec fn has_exclusions_of(orders: [OrderEntry], exclusions: Exclusions) -> Bool {
  exclusions.typed.reading == :typed
    and exclusions.shown.reading == :shown
    and (every name: Text {
      exclusions.typed.words.has(name) == is_excluded(orders, name)
    })
    and every name: Text {
      exclusions.shown.words.has(name) == (is_excluded(orders, name) and shown_key(name) != "")
    }
}

pub fn Exclusions.of(orders: [OrderEntry]) -> Exclusions {
  claim has_exclusions_of(orders, result)

  names: List<Text> = orders.flat_map(order => order.exclude)
  prove every name: Text { names.has(name) == is_excluded(orders, name) }

  // An exclusion of which nothing shows would be the same as any brand that's left blank.
  visible = names.filter(name => shown_key(name) != "")
  Exclusions { typed: ExclusionIndex.of(names, :typed), shown: ExclusionIndex.of(visible, :shown) }
}

pub fn Exclusions.labels_for(self, product: ProductEntry) -> Set<Text> {
  claim every orders: List<OrderEntry> {
    if has_exclusions_of(orders, self) { are_labels_for(product, orders, result) }
  }

  found = @that_rule_out(product)
  labels = own_labels(product).union(keys_of(found))
  prove every orders: List<OrderEntry> {
    if has_exclusions_of(orders, self) { are_labels_for(product, orders, labels) }
  } by {
    keys_are_labels(product, orders, found, labels)
  }

  labels
}

proof fn keys_are_labels(
  product: ProductEntry,
  orders: [OrderEntry],
  found: Set<Text>,
  labels: Set<Text>,
) {
  require every name: Text { found.has(name) == is_ruled_out(product, orders, name) }
  require every key: Text {
    labels.has(key)
      == (is_described_by(product, key) or any name in found { unicode.name_key(name) == key })
  }

  claim are_labels_for(product, orders, labels)
}

fn Exclusions.that_rule_out(self, product: ProductEntry) -> Set<Text> {
  claim every orders: List<OrderEntry>, name: Text {
    if has_exclusions_of(orders, self) { result.has(name) == is_ruled_out(product, orders, name) }
  }

  @typed.that_match(product).union(@shown.that_match(product))
}

fn keys_of(names: Set<Text>) -> Set<Text> {
  claim every key: Text {
    result.has(key) == any name in names { unicode.name_key(name) == key }
  }

  Set.of(names.map(name => unicode.name_key(name)))
}

fn own_labels(product: ProductEntry) -> Set<Text> {
  claim every key: Text { result.has(key) == is_described_by(product, key) }

  var names = Set.of(product.contains.map(word => unicode.name_key(word)))
  for word in [product.sku, product.category, product.brand, product.variety] {
    names.add(unicode.name_key(word))
  }

  names
}

// The index.

// Finds the exclusions that match a product's text in one reading, without trying them all, since a
// large wave may have thousands of each.
type ExclusionIndex {
  reading: Reading,
  words: Map<Text, Set<Text>>,  // By exclusion, as it is in the file.
  by_rarest_word: Map<Text, Set<Text>>,
  by_key: Map<Text, Set<Text>>,
}
  claim every exclusion, own in @words { identical(own, words_of(@reading.key(exclusion))) }
  claim files_all(@words, @by_rarest_word)
  claim every key: Text, name: Text {
    is_filed_under(@by_key, key, name) == (@words.has(name) and @reading.key(name) == key)
  }

spec fn is_filed_under(by_word: Map<Text, Set<Text>>, word: Text, exclusion: Text) -> Bool {
  by_word.get(word) is some(filed) and filed.has(exclusion)
}

spec fn files_all(words: Map<Text, Set<Text>>, by_word: Map<Text, Set<Text>>) -> Bool {
  every exclusion, own in words {
    own.size == 0 or any word in own { is_filed_under(by_word, word, exclusion) }
  }
}

fn ExclusionIndex.of(exclusions: [Text], reading: Reading) -> ExclusionIndex {
  claim result.reading == reading
  claim every name: Text { result.words.has(name) == exclusions.has(name) }

  words = Map.of(exclusions, exclusion => (exclusion, words_of(reading.key(exclusion))))
  by_rarest_word = file_by_rarest_word(words)
  ExclusionIndex { reading, words, by_rarest_word, by_key: file_by_key(exclusions, reading) }
}

fn file_by_key(exclusions: [Text], reading: Reading) -> Map<Text, Set<Text>> {
  claim every key: Text, name: Text {
    is_filed_under(result, key, name) == (exclusions.has(name) and reading.key(name) == key)
  }

  var by_key = Map<Text, Set<Text>>()
  for done, exclusion in exclusions {
    invariant every key: Text, name: Text {
      is_filed_under(by_key, key, name)
        == (exclusions[..done].has(name) and reading.key(name) == key)
    }

    by_key.get_or_insert(reading.key(exclusion), Set()).add(exclusion)
  }

  by_key
}

fn file_by_rarest_word(words: Map<Text, Set<Text>>) -> Map<Text, Set<Text>> {
  claim files_all(words, result)

  var uses = Map<Text, Int>()
  for _, own in words {
    for word in own { uses.increment(word) }
  }

  var by_word = Map<Text, Set<Text>>()
  for exclusion, own in words {
    invariant every name, each in words {
      _rest.has(name) or each.size == 0 or any word in each { is_filed_under(by_word, word, name) }
    }

    candidates = own.keys()
    rarest = candidates.min_by(word => uses[word]) else continue
    by_word.get_or_insert(rarest, Set()).add(exclusion)
    prove own.has(rarest) and is_filed_under(by_word, rarest, exclusion)
  }

  by_word
}

// Returns the exclusions that match any of the product's text.
fn ExclusionIndex.that_match(self, product: ProductEntry) -> Set<Text> {
  claim every name: Text {
    result.has(name) == (@words.has(name) and is_match(product, @reading, name))
  }

  @contained_in(product.contains)
    .union(@same_as(product.sku))
    .union(@same_as(product.category))
    .union(@same_as(product.brand))
    .union(@same_as(product.variety))
}

// Returns the exclusions that match any of these entries.
fn ExclusionIndex.contained_in(self, contains: [Name]) -> Set<Text> {
  claim every name: Text {
    result.has(name) == (@words.has(name) and is_contained(contains, @reading, name))
  }

  var found = Set<Text>()
  for done, listed in contains {
    invariant every name: Text {
      found.has(name) == (@words.has(name) and is_contained(contains[..done], @reading, name))
    }

    found.add_all(@same_as(listed).union(@among(listed)))
  }

  found
}

// Returns the exclusions that are the whole of this text.
fn ExclusionIndex.same_as(self, text: Str) -> Set<Text> {
  claim every name: Text {
    result.has(name) == (@words.has(name) and @reading.is_whole_of(text, name))
  }

  if @by_key.get(@reading.key(text)) is some(filed) { copy filed } else { Set() }
}

// Returns the exclusions whose words are all in this entry.
fn ExclusionIndex.among(self, entry: Str) -> Set<Text> {
  claim every name: Text {
    result.has(name) == (@words.has(name) and @reading.is_among(entry, name))
  }

  @within(words_of(@reading.key(entry)))
}

fn ExclusionIndex.within(self, listed: Set<Text>) -> Set<Text> {
  claim every name: Text {
    result.has(name)
      == (@words.get(name) is some(own) and own.size > 0 and every word in own { listed.has(word) })
  }

  @filed_under(listed).filter(exclusion => {
    @words.get(exclusion) is some(own) and not own.is_empty() and listed.has_all(own)
  })
}

fn ExclusionIndex.filed_under(self, words: Set<Text>) -> Set<Text> {
  claim every word in words {
    every name: Text {
      if is_filed_under(@by_rarest_word, word, name) { result.has(name) }
    }
  }

  var found = Set<Text>()
  for word in words {
    if @by_rarest_word.get(word) is some(filed) { found.add_all(filed) }
  }

  found
}
