import ./allocation { one_pack }

const sample = `
  {"products": [
    {"sku": "Y1", "category": "Yogurt", "brand": "Dale", "variety": "Hazelnut", "size": 500,
     "unit": "G", "price": 200, "stock": 3, "contains": ["Milk", " NUTS "]},
    {"sku": "B1", "category": "bread", "size": 1, "unit": "loaf", "price": 90, "stock": 0,
     "contains": []}],
   "orders": [
    {"id": "ann", "exclude": ["Nuts"], "lines": [
      {"sku": "B1", "quantity": 2, "tie": "Lunch"}, {"sku": "Y1", "substitutes": false}]},
    {"id": "bo", "lines": []}]}
  `

fn refusal(from: Str, to: Str) -> Text {
  _ = read_wave(sample.replace(from, to)) catch e { return e.message }
  "accepted"
}

// What's read.

test "a line becomes an item for each pack" {
  bread = Item { product: 1, tie: "lunch" }
  yogurt = Item { product: 0, allows_substitutes: false }
  expect read_wave(sample).orders == [
    Order { id: "ann", exclusions: ["nuts"], items: [bread, bread, yogurt] },
    Order { id: "bo", exclusions: [], items: [] },
  ]
}

test "each picked item goes to one of its line's items, with all of its packs" {
  picked = `"quantity": 3, "picked": [["Y1", "B1", "Y1"], ["B1"]]`
  expect read_wave(sample.replace(`"quantity": 2`, picked)).orders[0].items.map(item => item.picked)
    == [one_pack(0) + one_pack(1) + one_pack(0), one_pack(1), [], []]
  expect read_wave(sample.replace(`"quantity": 2`, `"quantity": 2, "picked": []`))
    == read_wave(sample)
}

test "an order has priority only if it says so" {
  expect read_wave(sample.replace(`"bo"`, `"bo", "priority": false`)) == read_wave(sample)
  wave = read_wave(sample.replace(`"bo"`, `"bo", "priority": true`))
  expect wave.orders.map(order => order.has_priority) == [false, true]
}

test "the largest numbers are read as they are" {
  source = sample
    .replace(`"size": 500`, `"size": 4294967295`)
    .replace(`"price": 200`, `"price": 4294967294`)
    .replace(`"stock": 3`, `"stock": 4294967293`)
    .replace(`"quantity": 2`, `"quantity": 65535`)
  wave = read_wave(source)
  product = wave.products[0]
  expect product.size == 4294967295 and product.price == 4294967294 and product.stock == 4294967293
  expect wave.orders[0].items.count(item => item == Item { product: 1, tie: "lunch" }) == 65535
}

test "a product can be excluded by any word about it, whatever its case" {
  expect read_wave(sample).products[0] == Product {
    sku: "Y1",
    category: "yogurt",
    brand: "dale",
    variety: "hazelnut",
    size: 500,
    unit: "g",
    price: 200,
    stock: 3,
    labels: Set.of(["y1", "yogurt", "dale", "hazelnut", "milk", "nuts"]),
  }
}

test "every word of a long list is kept" {
  keys = List.filled_by(each(3, 300), n => "word {n}")
  words = json.encode(keys.map(key => " {key.upper_ascii()}"))
  wave = read_wave(sample.replace(`["Nuts"]`, words).replace(`["Milk", " NUTS "]`, words))
  expect wave.orders[0].exclusions == keys
  expect wave.products[0].labels == Set.of(keys + ["y1", "yogurt", "dale", "hazelnut"])
}

// What's refused.

test "names have to be unique and known" {
  expect refusal(`"sku": "B1", "c`, `"sku": "Y1", "c`) == `the product "Y1" is listed twice`
  expect refusal(`"bo"`, `"ann"`) == `the order "ann" is listed twice`
  expect refusal(`"B1", "q`, `"B2", "q`) == `the order "ann" has an unknown product, "B2"`
}

test "numbers have to be in range" {
  expect refusal(`"size": 500`, `"size": 0`).contains("products[0].size")
  expect refusal(`"stock": 3`, `"stock": -1`).contains("products[0].stock")
  expect refusal(`"quantity": 2`, each(`"quantity": 0`, `"quantity": 65536`))
    .contains("orders[0].lines[0].quantity")
}

fn refusal_of_picks(picked: Str) -> Text {
  refusal(`"quantity": 2`, "\"quantity\": 2, \"picked\": {picked}")
}

test refusal_of_picks {
  `[["B1"], ["Y1"]]`         => "accepted"
  `[["B1"], ["B1"], ["B1"]]` => `the order "ann" has more of "B1" picked than ordered`
  `[["B1"], []]`             => `the order "ann" has an item of "B1" picked with no packs`
  `[["B1", "b1"]]`           => `the order "ann" has an unknown product, "b1"`
  `[[""]]`                   => `the order "ann" has an unknown product, ""`
}

test "a priority that isn't true or false is refused" {
  value = each("null", "1", "0", `"true"`, "[]")
  expect refusal(`"bo"`, "\"bo\", \"priority\": {value}").contains("orders[1].priority")
}

test "a slip that could hide an allergen is refused" {
  expect refusal(`"exclude"`, `"excludes"`).contains("excludes isn't allowed here")
  expect refusal(`, "contains": ["Milk", " NUTS "]`, "").contains("products[0].contains")
  expect refusal(`"Nuts"`, `" "`).contains("can't be blank")
}

test "a second list can't replace the first" {
  expect refusal(`"exclude": ["Nuts"]`, `"exclude": ["Nuts"], "exclude": []`).contains("exclude")
  expect refusal(`"contains": []`, `"contains": ["egg"], "contains": []`).contains("contains")
  expect refusal(`"contains": []`, `"contains": null`).contains("products[1].contains")
}
