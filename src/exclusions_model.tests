// Draws exclusions and labels as lists of words, and spells them as shoppers and suppliers might.
// The test knows each one's words from the start, so it shares no code with the matching.
import json
import random { Rng }
import unicode
import ./plan { plan_wave }
import ./wave_file { read_wave }

const vocabulary: List<Text> = [
  "nut", "nuts", "peanuts", "tree", "e", "e220", "sésame", "same", "орех", "मूंगफली",
]

const separators: List<Text> = [" ", "  ", "-", ", ", " (", "/", "_", "\u{a0}", "\u{26a0}\u{fe0f}"]

// None of these shows.
const hidden: List<Text> = ["\u{ad}", "\u{200b}", "\u{200d}", "\u{feff}", "\u{fe0f}", "\u{e0041}"]

// With a hidden character between them, these are two words as typed and one as shown.
const halves: List<(Text, Text)> = [
  ("pea", "nuts"),
  ("nut", "s"),
  ("tree", "nuts"),
  ("e", "220"),
  ("sé", "same"),
  ("ор", "ех"),
]

data Phrase { words: List<Text>, shown_words: List<Text>, text: Text }

fn phrase(edit rng: Rng, most_words: Int, hiding: F64) -> Phrase {
  var words = List<Text>(), shown_words = List<Text>(), spelled = List<Text>()
  for _ in 0..rng.below(most_words + 1) {
    parts: List<Text> = if rng.chance(hiding) {
      (first, second) = halves[rng.below(halves.size)]
      [first, second]
    } else {
      [vocabulary[rng.below(vocabulary.size)]]
    }

    words.extend(parts)
    shown_words.push(parts.join(""))
    spelled.push(parts.join(hidden[rng.below(hidden.size)]))
  }

  var text = if rng.chance(hiding) { "{hidden[rng.below(hidden.size)]} " } else { "" }
  if (words.is_empty() and text.is_empty()) or rng.chance(0.2) { text.add("*") }
  for at, word in spelled {
    if at > 0 { text.add(separators[rng.below(separators.size)]) }
    text.add(match rng.below(3) {
      0 => unicode.upper(word)
      1 => unicode.nfd(word)
      else => word
    })
  }

  Phrase { words, shown_words, text }
}

fn Phrase.as_shown(self) -> Phrase {
  var text = copy @text
  for character in hidden { text = text.replace(character, "") }
  Phrase { ..self, words: @shown_words, text }
}

data Label { brand: Phrase, contains: List<Phrase> }

fn matches(excluded: Phrase, label: Label) -> Bool {
  names = [label.brand] + label.contains
  names.any(name => unicode.name_key(name.text) == unicode.name_key(excluded.text))
    or (not excluded.words.is_empty()
      and label.contains.any(entry => excluded.words.all(word => entry.words.has(word))))
}

fn rules_out(excluded: Phrase, label: Label) -> Bool {
  shown = Label {
    brand: label.brand.as_shown(),
    contains: label.contains.map(entry => entry.as_shown()),
  }

  matches(excluded, label)
    or (not excluded.as_shown().text.is_blank() and matches(excluded.as_shown(), shown))
}

fn list_json(phrases: [Phrase]) -> Text { json.encode(phrases.map(each => each.text)) }

// Each label is on the only substitute for a product that's out, and that everyone has ordered.
fn wave_json(labels: [Label], shoppers: [List<Phrase>]) -> Text {
  var products = List<Text>(), lines = List<Text>(), orders = List<Text>()
  for at, label in labels {
    common = `"size": 1, "unit": "g", "price": 1, `
      + "\"category\": \"c{at}\", \"brand\": {json.quote(label.brand.text)}"
    products.push("\{\"sku\": \"out{at}\", {common}, \"stock\": 0, \"contains\": []}")
    products.push(
      "\{\"sku\": \"in{at}\", {common}, \"stock\": 99, \"contains\": {list_json(label.contains)}}"
    )
    lines.push("\{\"sku\": \"out{at}\"}")
  }

  for at, excluded in shoppers {
    orders.push(
      "\{\"id\": \"o{at}\", \"exclude\": {list_json(excluded)}, \"lines\": [{lines.join(", ")}]}"
    )
  }

  "\{\"products\": [{products.join(", ")}], \"orders\": [{orders.join(", ")}]}"
}

test "both allocations, and the warnings, go by exactly what each exclusion rules out" (seed: Int) {
  var rng = random.new(seed)
  hiding = each(0.0, 0.3)
  labels = List.filled_by(rng.below(8), _ => Label {
    brand: phrase(edit rng, 2, hiding),
    contains: List.filled_by(rng.below(4), _ => phrase(edit rng, 5, hiding)),
  })

  shoppers = List.filled_by(
    rng.below(8),
    _ => List.filled_by(rng.below(4), _ => phrase(edit rng, 3, hiding)),
  )
  plan = plan_wave(read_wave(wave_json(labels, shoppers)))
  for at, exclusions in shoppers {
    refused = labels.map(label => exclusions.any(excluded => rules_out(excluded, label)))
    expect plan.before[at].map(bundle => bundle.is_empty()) == refused
    expect plan.after[at].map(bundle => bundle.is_empty()) == refused
  }

  unmatched = shoppers
    .flat_map(exclusions => exclusions)
    .filter(excluded => not labels.any(label => rules_out(excluded, label)))
  expect Set.of(plan.wave.unmatched_exclusions())
    == Set.of(unmatched.map(excluded => unicode.name_key(excluded.text)))
}
