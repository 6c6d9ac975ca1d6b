// Reads a wave from JSON.
import json { Json }
import unicode
import ./allocation { Bundle, Pick }
import ./plan { Plan }
import ./wave { Item, Order, PackSize, Product, ProductId, Wave }
import ./words { ExclusionIndex, Reading, has_words_of, shown_key }

type Name = Text where not unicode.trim(it).is_empty(), "can't be blank"
type Quantity = u16 where it > 0, "must be more than 0"

data WaveEntry is Json { products: List<ProductEntry>, orders: List<OrderEntry> }

data ProductEntry {
  sku: Name,
  category: Name,
  brand: Text = "",
  variety: Text = "",
  size: PackSize,
  unit: Name,
  price: u32,
  stock: u32,
  contains: List<Name>,  // This has no default, or a forgotten list would read as "no allergens".
}

data OrderEntry {
  id: Name,
  priority: Bool = false,
  exclude: List<Name> = [],
  lines: List<LineEntry>,
}

data LineEntry {
  sku: Name,
  quantity: Quantity = 1,
  substitutes: Bool = true,
  tie: Name? = none,
  picked: List<List<Text>> = [],  // For each item in the tote, the sku of each of its packs.
}

pub data InvalidWave { message: Text }

// The rules are about a Wave, so they only protect a shopper if it has all that the file says.
// These spec functions say what that means.

spec fn is_wave_for(entry: WaveEntry, wave: Wave) -> Bool {
  wave.products.size == entry.products.size
    and wave.orders.size == entry.orders.size
    and (every id, product in entry.products {
      is_product_for(product, entry.orders, wave.products[id])
    })
    and every at, order in entry.orders { is_order_for(order, entry.products, wave.orders[at]) }
}

spec fn is_product_for(entry: ProductEntry, orders: [OrderEntry], product: Product) -> Bool {
  product.sku == entry.sku
    and product.category == unicode.name_key(entry.category)
    and product.brand == unicode.name_key(entry.brand)
    and product.variety == unicode.name_key(entry.variety)
    and product.size == entry.size
    and product.unit == unicode.name_key(entry.unit)
    and product.price == entry.price
    and product.stock == entry.stock
    and are_labels_for(entry, orders, product.labels)
}

// The labels are the product's own words and the exclusions that rule it out, and nothing else.
spec fn are_labels_for(product: ProductEntry, orders: [OrderEntry], labels: Set<Text>) -> Bool {
  opaque
  (every key: Text {
    if is_described_by(product, key) { labels.has(key) }
  })
    and (every name: Text {
      if is_ruled_out(product, orders, name) { labels.has(unicode.name_key(name)) }
    })
    and every key in labels {
      is_described_by(product, key) or any name: Text {
        is_ruled_out(product, orders, name) and unicode.name_key(name) == key
      }
    }
}

spec fn is_described_by(product: ProductEntry, key: Text) -> Bool {
  (any word in product.contains { unicode.name_key(word) == key })
    or unicode.name_key(product.sku) == key
    or unicode.name_key(product.category) == key
    or unicode.name_key(product.brand) == key
    or unicode.name_key(product.variety) == key
}

spec fn is_excluded(orders: [OrderEntry], name: Text) -> Bool {
  any order in orders {
    any excluded in order.exclude { excluded == name }
  }
}

spec fn is_ruled_out(product: ProductEntry, orders: [OrderEntry], exclusion: Text) -> Bool {
  opaque
  is_excluded(orders, exclusion)
    and (is_match(product, :typed, exclusion)
      or (shown_key(exclusion) != "" and is_match(product, :shown, exclusion)))
}

spec fn is_match(product: ProductEntry, reading: Reading, exclusion: Text) -> Bool {
  reading.is_whole_of(product.sku, exclusion)
    or reading.is_whole_of(product.category, exclusion)
    or reading.is_whole_of(product.brand, exclusion)
    or reading.is_whole_of(product.variety, exclusion)
    or is_contained(product.contains, reading, exclusion)
}

spec fn is_contained(contains: [Name], reading: Reading, exclusion: Text) -> Bool {
  any listed in contains {
    reading.is_whole_of(listed, exclusion) or reading.is_among(listed, exclusion)
  }
}

spec fn is_order_for(entry: OrderEntry, products: [ProductEntry], order: Order) -> Bool {
  order.id == entry.id
    and order.has_priority == entry.priority
    and order.exclusions.size == entry.exclude.size
    and (every at, word in entry.exclude { order.exclusions[at] == unicode.name_key(word) })
    and are_items_for(entry.lines, products, order.items)
}

// Each line, once for every pack that it asks for, with that pack's position in the line.
spec fn line_of_each_pack(lines: [LineEntry]) -> [(LineEntry, Int)] {
  lines.flat_map(line => range_list(0, line.quantity).map(position => (line, position)))
}

spec fn are_items_for(lines: [LineEntry], products: [ProductEntry], items: [Item]) -> Bool {
  items.size == line_of_each_pack(lines).size and every at, pack in line_of_each_pack(lines) {
    is_item_for(pack.0, pack.1, products, items[at])
  }
}

spec fn is_item_for(line: LineEntry, position: Int, products: [ProductEntry], item: Item) -> Bool {
  products.get(item.product) is some(product)
    and product.sku == line.sku
    and item.allows_substitutes == line.substitutes
    and item.tie == line.tie.map(name => unicode.name_key(name))
    and match line.picked.get(position) {
      some(skus) => is_bundle_for(skus, products, item.picked)
      none => item.picked.size == 0
    }
}

spec fn is_bundle_for(skus: [Text], products: [ProductEntry], bundle: Bundle) -> Bool {
  bundle.size == skus.size and every at, pick in bundle {
    pick.count == 1 and products.get(pick.product) is some(product) and product.sku == skus[at]
  }
}

spec fn is_valid(entry: WaveEntry) -> Bool {
  entry.products.all_distinct(product => product.sku)
    and entry.orders.all_distinct(order => order.id)
    and every order in entry.orders {
      every line in order.lines {
        has_valid_picks(line)
          and is_listed(entry.products, line.sku)
          and every skus in line.picked {
            every sku in skus { is_listed(entry.products, sku) }
          }
      }
    }
}

spec fn is_listed(products: [ProductEntry], sku: Text) -> Bool {
  any product in products { product.sku == sku }
}

spec fn has_valid_picks(line: LineEntry) -> Bool {
  line.picked.size <= line.quantity and every skus in line.picked { skus.size > 0 }
}

proof fn no_substitute_is_a_match(entry: WaveEntry, plan: Plan, order: Size, item: Size) {
  require is_wave_for(entry, plan.wave)
  require order < plan.wave.orders.size and item < plan.wave.orders[order].items.size

  spec shopper = entry.orders[order]
  claim every pick in plan.after[order][item] {
    entry.products[pick.product].sku == line_of_each_pack(shopper.lines)[item].0.sku
      or every excluded in shopper.exclude {
        not is_match(entry.products[pick.product], :typed, excluded)
          and (shown_key(excluded) == ""
            or not is_match(entry.products[pick.product], :shown, excluded))
      }
  } by {
    given = entry.products[pick.product]
    if given.sku != line_of_each_pack(shopper.lines)[item].0.sku {
      labels = plan.wave.products[pick.product].labels
      prove every name in shopper.exclude { not labels.has(unicode.name_key(name)) }
      prove every name in shopper.exclude { not is_ruled_out(given, entry.orders, name) }
    }
  }
}

// The harm behind rule 2, in the file's own words: no entry in a substitute's `contains` is one of
// its shopper's exclusions or has all the words of one, however long those lists are.
pub proof fn no_substitute_contains_an_excluded_word(
  entry: WaveEntry,
  plan: Plan,
  order: Size,
  item: Size,
) {
  require is_wave_for(entry, plan.wave)
  require order < plan.wave.orders.size and item < plan.wave.orders[order].items.size

  spec shopper = entry.orders[order]
  claim every pick in plan.after[order][item] {
    entry.products[pick.product].sku == line_of_each_pack(shopper.lines)[item].0.sku
      or every excluded in shopper.exclude {
        every listed in entry.products[pick.product].contains {
          unicode.name_key(listed) != unicode.name_key(excluded)
            and not has_words_of(unicode.name_key(listed), unicode.name_key(excluded))
        }
      }
  }

  no_substitute_is_a_match(entry, plan, order, item)
}

// The same harm, as a shopper sees the words: characters that don't show can't hide a match, in the
// exclusion or in any of the substitute's text.
pub proof fn no_substitute_shows_an_excluded_word(
  entry: WaveEntry,
  plan: Plan,
  order: Size,
  item: Size,
) {
  require is_wave_for(entry, plan.wave)
  require order < plan.wave.orders.size and item < plan.wave.orders[order].items.size

  spec shopper = entry.orders[order]
  claim every pick in plan.after[order][item] {
    given = entry.products[pick.product]
    given.sku == line_of_each_pack(shopper.lines)[item].0.sku or every excluded in shopper.exclude {
      shown = shown_key(excluded)
      shown == ""
        or (shown_key(given.sku) != shown
          and shown_key(given.category) != shown
          and shown_key(given.brand) != shown
          and shown_key(given.variety) != shown
          and every listed in given.contains {
            shown_key(listed) != shown and not has_words_of(shown_key(listed), shown)
          })
    }
  }

  no_substitute_is_a_match(entry, plan, order, item)
  prove every listed: Text, name: Text {
    Reading.shown.is_among(listed, name) == has_words_of(shown_key(listed), shown_key(name))
  }
}

pub fn read_wave(source: [u8]) -> Wave {
  claim if succeeds {
    json.decode_strict<WaveEntry>(source) returns entry and is_wave_for(entry, result)
  }

  claim succeeds == (json.decode_strict<WaveEntry>(source) returns entry and is_valid(entry))

  // Strict, so that a misspelled "exclude" is refused and not skipped.
  entry = json.decode_strict<WaveEntry>(source) catch e { fail InvalidWave { message: "{e}" } }
  entry.to_wave()
}

fn WaveEntry.to_wave(self) -> Wave {
  claim succeeds == is_valid(self)
  claim if succeeds { is_wave_for(self, result) }

  product_ids = index_by_sku(@products)
  prove every sku: Text { product_ids.has(sku) == is_listed(@products, sku) }
  check_order_ids(@orders)
  exclusions = index_exclusions(@orders)
  Wave {
    products: @products.map(product => product.to_product(exclusions)),
    orders: @orders.map(order => order.to_order(product_ids)),
  }
}

spec fn is_index_of(products: [ProductEntry], ids: Map<Text, ProductId>) -> Bool {
  (every sku, id in ids { id < products.size and products[id].sku == sku })
    and every id, product in products { ids.get(product.sku) == id }
}

fn index_by_sku(products: [ProductEntry]) -> Map<Text, ProductId> {
  claim succeeds == products.all_distinct(product => product.sku)
  claim if succeeds { is_index_of(products, result) }

  var product_ids = Map<Text, ProductId>()
  for id, product in products {
    invariant is_index_of(products[..id], product_ids)

    if product_ids.has(product.sku) {
      fail InvalidWave { message: "the product {json.quote(product.sku)} is listed twice" }
    }

    product_ids[product.sku] = id
  }

  product_ids
}

fn check_order_ids(orders: [OrderEntry]) {
  claim succeeds == orders.all_distinct(order => order.id)

  var order_ids = Set<Text>()
  for done, order in orders {
    invariant orders[..done].all_distinct(earlier => earlier.id)
    invariant every id: Text {
      order_ids.has(id) == any earlier in orders[..done] { earlier.id == id }
    }

    if not order_ids.add(order.id) {
      fail InvalidWave { message: "the order {json.quote(order.id)} is listed twice" }
    }
  }
}

data Exclusions { typed: ExclusionIndex, shown: ExclusionIndex }

spec fn has_exclusions_of(orders: [OrderEntry], exclusions: Exclusions) -> Bool {
  exclusions.typed.reading == :typed
    and exclusions.shown.reading == :shown
    and (every name: Text {
      exclusions.typed.words.has(name) == is_excluded(orders, name)
    })
    and every name: Text {
      exclusions.shown.words.has(name) == (is_excluded(orders, name) and shown_key(name) != "")
    }
}

fn index_exclusions(orders: [OrderEntry]) -> Exclusions {
  claim has_exclusions_of(orders, result)

  names: List<Text> = orders.flat_map(order => order.exclude)
  prove every name: Text { names.has(name) == is_excluded(orders, name) }

  // An exclusion of which nothing shows would be the same as any brand that's left blank.
  visible = names.filter(name => shown_key(name) != "")
  Exclusions { typed: ExclusionIndex.of(names, :typed), shown: ExclusionIndex.of(visible, :shown) }
}

fn ProductEntry.to_product(self, exclusions: Exclusions) -> Product {
  claim every orders: List<OrderEntry> {
    if has_exclusions_of(orders, exclusions) { is_product_for(self, orders, result) }
  }

  Product {
    sku: @sku,
    category: unicode.name_key(@category),
    brand: unicode.name_key(@brand),
    variety: unicode.name_key(@variety),
    size: @size,
    unit: unicode.name_key(@unit),
    price: @price,
    stock: @stock,
    labels: @labels(exclusions),
  }
}

fn ProductEntry.labels(self, exclusions: Exclusions) -> Set<Text> {
  claim every orders: List<OrderEntry> {
    if has_exclusions_of(orders, exclusions) { are_labels_for(self, orders, result) }
  }

  found = @ruled_out_by(exclusions)
  labels = @names().union(keys_of(found))
  prove every orders: List<OrderEntry> {
    if has_exclusions_of(orders, exclusions) { are_labels_for(self, orders, labels) }
  } by {
    keys_are_labels(self, orders, found, labels)
  }

  labels
}

proof fn keys_are_labels(
  product: ProductEntry,
  orders: [OrderEntry],
  found: Set<Text>,
  labels: Set<Text>,
) {
  require every name: Text { found.has(name) == is_ruled_out(product, orders, name) }
  require every key: Text {
    labels.has(key)
      == (is_described_by(product, key) or any name in found { unicode.name_key(name) == key })
  }

  claim are_labels_for(product, orders, labels)
}

fn ProductEntry.ruled_out_by(self, exclusions: Exclusions) -> Set<Text> {
  claim every orders: List<OrderEntry>, name: Text {
    if has_exclusions_of(orders, exclusions) {
      result.has(name) == is_ruled_out(self, orders, name)
    }
  }

  @matching(exclusions.typed).union(@matching(exclusions.shown))
}

fn keys_of(names: Set<Text>) -> Set<Text> {
  claim every key: Text {
    result.has(key) == any name in names { unicode.name_key(name) == key }
  }

  Set.of(names.map(name => unicode.name_key(name)))
}

fn ProductEntry.names(self) -> Set<Text> {
  claim every key: Text { result.has(key) == is_described_by(self, key) }

  var names = Set.of(@contains.map(word => unicode.name_key(word)))
  for word in [@sku, @category, @brand, @variety] { names.add(unicode.name_key(word)) }
  names
}

fn ProductEntry.matching(self, index: ExclusionIndex) -> Set<Text> {
  claim every name: Text {
    result.has(name) == (index.words.has(name) and is_match(self, index.reading, name))
  }

  find_contained(@contains, index)
    .union(index.same_as(@sku))
    .union(index.same_as(@category))
    .union(index.same_as(@brand))
    .union(index.same_as(@variety))
}

fn find_contained(contains: [Name], index: ExclusionIndex) -> Set<Text> {
  claim every name: Text {
    result.has(name) == (index.words.has(name) and is_contained(contains, index.reading, name))
  }

  var found = Set<Text>()
  for done, listed in contains {
    invariant every name: Text {
      found.has(name)
        == (index.words.has(name) and is_contained(contains[..done], index.reading, name))
    }

    found.add_all(index.same_as(listed).union(index.matching(listed)))
  }

  found
}

spec fn is_valid_line(line: LineEntry, product_ids: Map<Text, ProductId>) -> Bool {
  has_valid_picks(line) and product_ids.has(line.sku) and every skus in line.picked {
    every sku in skus { product_ids.has(sku) }
  }
}

fn OrderEntry.to_order(self, product_ids: Map<Text, ProductId>) -> Order {
  claim succeeds == every line in @lines { is_valid_line(line, product_ids) }
  claim every products: List<ProductEntry> {
    if succeeds and is_index_of(products, product_ids) { is_order_for(self, products, result) }
  }

  var items = List<Item>()
  for done, line in @lines {
    invariant every products: List<ProductEntry> {
      if is_index_of(products, product_ids) { are_items_for(@lines[..done], products, items) }
    }

    items.append(line.to_items(@id, product_ids))
  }

  exclusions = @exclude.map(word => unicode.name_key(word))
  Order { id: @id, has_priority: @priority, exclusions, items }
}

// The items that are picked come first.
fn LineEntry.to_items(self, order_id: Str, product_ids: Map<Text, ProductId>) -> List<Item> {
  claim succeeds == is_valid_line(self, product_ids)
  claim if succeeds { result.size == @quantity }
  claim every products: List<ProductEntry> {
    if succeeds and is_index_of(products, product_ids) {
      every position, item in result { is_item_for(self, position, products, item) }
    }
  }

  product = find_product(@sku, order_id, product_ids)
  if @picked.size > @quantity {
    fail invalid_order(order_id, "more of {json.quote(@sku)} picked than ordered")
  }

  if @picked.any(skus => skus.is_empty()) {
    fail invalid_order(order_id, "an item of {json.quote(@sku)} picked with no packs")
  }

  tie = @tie.map(name => unicode.name_key(name))
  unpicked = Item { product, allows_substitutes: @substitutes, tie }
  var items =
    @picked.map(skus => Item { ..unpicked, picked: to_bundle(skus, order_id, product_ids) })
  items.grow_to(@quantity, unpicked)
  items
}

fn to_bundle(skus: [Text], order_id: Str, product_ids: Map<Text, ProductId>) -> Bundle {
  claim succeeds == every sku in skus { product_ids.has(sku) }
  claim every products: List<ProductEntry> {
    if succeeds and is_index_of(products, product_ids) { is_bundle_for(skus, products, result) }
  }

  skus.map(sku => Pick { product: find_product(sku, order_id, product_ids), count: 1 })
}

fn find_product(sku: Str, order_id: Str, product_ids: Map<Text, ProductId>) -> ProductId {
  product_ids.get(sku) else fail invalid_order(order_id, "an unknown product, {json.quote(sku)}")
}

fn invalid_order(order_id: Str, problem: Str) -> InvalidWave {
  InvalidWave { message: "the order {json.quote(order_id)} has {problem}" }
}
