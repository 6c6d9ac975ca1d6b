// The proofs take `words_of` and `shown_key` as they are, so these say what they have to do.
fn split(name: Str) -> List<Text> { words_of(name).keys() }

test split {
  "milk, tree  nuts (nuts)"        => ["milk", "tree", "nuts"]
  "a-b_c/d'e\u{a0}f\u{2014}g\nh"   => ["a", "b", "c", "d", "e", "f", "g", "h"]
  "e220, b12 and 0.5%"             => ["e220", "b12", "and", "0", "5"]
  "sésame œuf орех 落花生 \u{663}" => ["sésame", "œuf", "орех", "落花生", "\u{663}"]
  "e\u{323}\u{301}pa मूंगफली"        => ["e\u{323}\u{301}pa", "मूंगफली"]
  "\u{26a0}\u{fe0f}nuts\u{fe0f}"   => ["nuts"]
  "\u{301}soy² 1\u{301}"           => ["soy", "1"]
  "* \u{2764}\u{fe0f}"             => []
  ""                               => []
}

test shown_key {
  "Pea\u{ad}nuts"                  => "peanuts"
  "\u{feff} tree nuts \u{200e}"    => "tree nuts"
  "se\u{34f}\u{301}same"           => "s\u{e9}same"
  "s\u{3164}o\u{e0041}y\u{fe0f}"   => "soy"
  "tree-nuts,\u{a0}soy\u{2010}oil" => "tree-nuts,\u{a0}soy\u{2010}oil"
  "\u{200b} \u{2060}"              => ""
}
