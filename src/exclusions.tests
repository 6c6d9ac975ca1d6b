// Draws exclusions and labels as lists of words, and spells them as shoppers and suppliers might.
// The test knows each one's words from the start, so it shares no code with the matching.
import json
import random { Rng }
import unicode
import ./plan { plan_wave }
import ./wave_file { read_wave }

const vocabulary: List<Text> = [
  "nut", "nuts", "peanuts", "tree", "e", "e220", "sésame", "same", "орех", "मूंगफली",
]

const separators: List<Text> = [" ", "  ", "-", ", ", " (", "/", "_", "\u{a0}", "\u{26a0}\u{fe0f}"]

data Phrase { words: List<Text>, text: Text }

fn phrase(edit rng: Rng, most_words: Int) -> Phrase {
  words = List.filled_by(rng.below(most_words + 1), _ => vocabulary[rng.below(vocabulary.size)])
  var text = if words.is_empty() or rng.chance(0.2) { "*" } else { "" }
  for at, word in words {
    if at > 0 { text.add(separators[rng.below(separators.size)]) }
    text.add(match rng.below(3) {
      0 => unicode.upper(word)
      1 => unicode.nfd(word)
      else => word
    })
  }

  Phrase { words, text }
}

data Label { brand: Phrase, contains: List<Phrase> }

fn rules_out(excluded: Phrase, label: Label) -> Bool {
  names = [label.brand] + label.contains
  names.any(name => unicode.name_key(name.text) == unicode.name_key(excluded.text))
    or (not excluded.words.is_empty()
      and label.contains.any(entry => excluded.words.all(word => entry.words.has(word))))
}

fn list_json(phrases: [Phrase]) -> Text { json.encode(phrases.map(each => each.text)) }

// Each label is on the only substitute for a product that's out, and that everyone has ordered.
fn wave_json(labels: [Label], shoppers: [List<Phrase>]) -> Text {
  var products = List<Text>(), lines = List<Text>(), orders = List<Text>()
  for at, label in labels {
    common = `"size": 1, "unit": "g", "price": 1, `
      + "\"category\": \"c{at}\", \"brand\": {json.quote(label.brand.text)}"
    products.push("\{\"sku\": \"out{at}\", {common}, \"stock\": 0, \"contains\": []}")
    products.push(
      "\{\"sku\": \"in{at}\", {common}, \"stock\": 99, \"contains\": {list_json(label.contains)}}"
    )
    lines.push("\{\"sku\": \"out{at}\"}")
  }

  for at, excluded in shoppers {
    orders.push(
      "\{\"id\": \"o{at}\", \"exclude\": {list_json(excluded)}, \"lines\": [{lines.join(", ")}]}"
    )
  }

  "\{\"products\": [{products.join(", ")}], \"orders\": [{orders.join(", ")}]}"
}

test "both allocations, and the warnings, go by exactly what each exclusion rules out" (seed: Int) {
  var rng = random.new(seed)
  labels = List.filled_by(rng.below(8), _ => Label {
    brand: phrase(edit rng, 2),
    contains: List.filled_by(rng.below(4), _ => phrase(edit rng, 5)),
  })

  shoppers =
    List.filled_by(rng.below(8), _ => List.filled_by(rng.below(4), _ => phrase(edit rng, 3)))
  plan = plan_wave(read_wave(wave_json(labels, shoppers)))
  for at, exclusions in shoppers {
    refused = labels.map(label => exclusions.any(excluded => rules_out(excluded, label)))
    expect plan.before[at].map(bundle => bundle.is_empty()) == refused
    expect plan.after[at].map(bundle => bundle.is_empty()) == refused
  }

  unmatched = shoppers
    .flat_map(exclusions => exclusions)
    .filter(excluded => not labels.any(label => rules_out(excluded, label)))
  expect Set.of(plan.wave.unmatched_exclusions())
    == Set.of(unmatched.map(excluded => unicode.name_key(excluded.text)))
}
