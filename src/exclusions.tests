import json
import ./wave_file { read_wave }

const sample = `
  {"products": [{"sku": "Y1", "category": "Yogurt", "size": 500, "unit": "g", "price": 200,
                 "stock": 3, "contains": ["Milk", CONTAINED]}],
   "orders": [{"id": "ann", "exclude": [EXCLUDED], "lines": []}]}
  `

// The proofs take `unicode.name_key` as it is, so these say what it has to do.
fn rules_out(excluded: Str, contained: Str) -> Bool {
  source =
    sample.replace("EXCLUDED", json.quote(excluded)).replace("CONTAINED", json.quote(contained))
  wave = read_wave(source)
  wave.products[0].labels.has(wave.orders[0].exclusions[0])
}

test rules_out {
  "Tree Nuts", "tree nuts"       => true
  "\tsoy\u{a0}", "soy"           => true
  "ŒUF", "œuf"                   => true
  "s\u{e9}same", "Se\u{301}same" => true
  "nut", "nuts"                  => false
  "nuts", "tree nuts"            => true
  "tree nuts", "tree-nuts"       => true
  "nuts", "milk, nuts"           => true
  "egg", "eggplant"              => false
  "same", "Se\u{301}same"        => false
  "sesame", "sésame"             => false
  "*", "*"                       => true
  "*", "soy *"                   => false
  "gluten", "gluten free"        => true
  "nuts", "peanuts"              => false
  "tree nuts", "nuts"            => false
}

test "characters that don't show hide no match, and take none away" {
  expect rules_out("s\u{e9}same", "se\u{34f}\u{301}same")
  expect rules_out("*", "\u{feff} *")
  expect rules_out("nuts", "tree\u{200b}nuts") and rules_out("treenuts", "tree\u{200b}nuts")
  expect rules_out("\u{200b}", "\u{200b}") and not rules_out("\u{200b}", "\u{ad}")

  // The words differ with the characters in both, and with them out of both.
  expect not rules_out("nu\u{ad}ts", "tree\u{200b}nuts")
}

// The proofs take `words_of` and `shown_key` as they are, so these say what they have to do.
fn split(name: Str) -> List<Text> { words_of(name).keys() }

test split {
  "milk, tree  nuts (nuts)"        => ["milk", "tree", "nuts"]
  "a-b_c/d'e\u{a0}f\u{2014}g\nh"   => ["a", "b", "c", "d", "e", "f", "g", "h"]
  "e220, b12 and 0.5%"             => ["e220", "b12", "and", "0", "5"]
  "sésame œuf орех 落花生 \u{663}" => ["sésame", "œuf", "орех", "落花生", "\u{663}"]
  "e\u{323}\u{301}pa मूंगफली"        => ["e\u{323}\u{301}pa", "मूंगफली"]
  "\u{26a0}\u{fe0f}nuts\u{fe0f}"   => ["nuts"]
  "\u{301}soy² 1\u{301}"           => ["soy", "1"]
  "* \u{2764}\u{fe0f}"             => []
  ""                               => []
}

test shown_key {
  "Pea\u{ad}nuts"                  => "peanuts"
  "\u{feff} tree nuts \u{200e}"    => "tree nuts"
  "se\u{34f}\u{301}same"           => "s\u{e9}same"
  "s\u{3164}o\u{e0041}y\u{fe0f}"   => "soy"
  "tree-nuts,\u{a0}soy\u{2010}oil" => "tree-nuts,\u{a0}soy\u{2010}oil"
  "\u{200b} \u{2060}"              => ""
}
