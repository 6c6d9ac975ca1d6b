// Reads a wave from JSON.
import json { Json }
import unicode
import ./allocation { Bundle, Pick }
import ./exclusions { Exclusions, are_labels_for, has_exclusions_of }
import ./wave { Item, Order, PackSize, Product, ProductId, Wave }

pub type Name = Text where not unicode.trim(it).is_empty(), "can't be blank"
pub type Quantity = u16 where it > 0, "must be more than 0"

pub data WaveEntry is Json { products: List<ProductEntry>, orders: List<OrderEntry> }

pub data ProductEntry {
  sku: Name,
  category: Name,
  brand: Text = "",
  variety: Text = "",
  size: PackSize,
  unit: Name,
  price: u32,
  stock: u32,
  contains: List<Name>,  // This has no default, or a forgotten list would read as "no allergens".
}

pub data OrderEntry {
  id: Name,
  priority: Bool = false,
  exclude: List<Name> = [],
  lines: List<LineEntry>,
}

pub data LineEntry {
  sku: Name,
  quantity: Quantity = 1,
  substitutes: Bool = true,
  tie: Name? = none,
  picked: List<List<Text>> = [],  // For each item in the tote, the sku of each of its packs.
}

pub data InvalidWave { message: Text }

// The rules are about a Wave, so they only protect a shopper if it has all that the file says.
// These spec functions say what that means.

pub spec fn is_wave_for(entry: WaveEntry, wave: Wave) -> Bool {
  wave.products.size == entry.products.size
    and wave.orders.size == entry.orders.size
    and (every id, product in entry.products {
      is_product_for(product, entry.orders, wave.products[id])
    })
    and every at, order in entry.orders { is_order_for(order, entry.products, wave.orders[at]) }
}

spec fn is_product_for(entry: ProductEntry, orders: [OrderEntry], product: Product) -> Bool {
  product.sku == entry.sku
    and product.category == unicode.name_key(entry.category)
    and product.brand == unicode.name_key(entry.brand)
    and product.variety == unicode.name_key(entry.variety)
    and product.size == entry.size
    and product.unit == unicode.name_key(entry.unit)
    and product.price == entry.price
    and product.stock == entry.stock
    and are_labels_for(entry, orders, product.labels)
}

spec fn is_order_for(entry: OrderEntry, products: [ProductEntry], order: Order) -> Bool {
  order.id == entry.id
    and order.has_priority == entry.priority
    and order.exclusions.size == entry.exclude.size
    and (every at, word in entry.exclude { order.exclusions[at] == unicode.name_key(word) })
    and are_items_for(entry.lines, products, order.items)
}

// Each line, once for every pack that it asks for, with that pack's position in the line.
pub spec fn line_of_each_pack(lines: [LineEntry]) -> [(LineEntry, Int)] {
  lines.flat_map(line => range_list(0, line.quantity).map(position => (line, position)))
}

spec fn are_items_for(lines: [LineEntry], products: [ProductEntry], items: [Item]) -> Bool {
  items.size == line_of_each_pack(lines).size and every at, pack in line_of_each_pack(lines) {
    is_item_for(pack.0, pack.1, products, items[at])
  }
}

spec fn is_item_for(line: LineEntry, position: Int, products: [ProductEntry], item: Item) -> Bool {
  products.get(item.product) is some(product)
    and product.sku == line.sku
    and item.allows_substitutes == line.substitutes
    and item.tie == line.tie.map(name => unicode.name_key(name))
    and match line.picked.get(position) {
      some(skus) => is_bundle_for(skus, products, item.picked)
      none => item.picked.size == 0
    }
}

spec fn is_bundle_for(skus: [Text], products: [ProductEntry], bundle: Bundle) -> Bool {
  bundle.size == skus.size and every at, pick in bundle {
    pick.count == 1 and products.get(pick.product) is some(product) and product.sku == skus[at]
  }
}

spec fn is_valid(entry: WaveEntry) -> Bool {
  entry.products.all_distinct(product => product.sku)
    and entry.orders.all_distinct(order => order.id)
    and every order in entry.orders {
      every line in order.lines {
        has_valid_picks(line)
          and is_listed(entry.products, line.sku)
          and every skus in line.picked {
            every sku in skus { is_listed(entry.products, sku) }
          }
      }
    }
}

spec fn is_listed(products: [ProductEntry], sku: Text) -> Bool {
  any product in products { product.sku == sku }
}

spec fn has_valid_picks(line: LineEntry) -> Bool {
  line.picked.size <= line.quantity and every skus in line.picked { skus.size > 0 }
}

pub fn read_wave(source: [u8]) -> Wave {
  claim if succeeds {
    json.decode_strict<WaveEntry>(source) returns entry and is_wave_for(entry, result)
  }

  claim succeeds == (json.decode_strict<WaveEntry>(source) returns entry and is_valid(entry))

  // Strict, so that a misspelled "exclude" is refused and not skipped.
  entry = json.decode_strict<WaveEntry>(source) catch e { fail InvalidWave { message: "{e}" } }
  entry.to_wave()
}

fn WaveEntry.to_wave(self) -> Wave {
  claim succeeds == is_valid(self)
  claim if succeeds { is_wave_for(self, result) }

  product_ids = index_by_sku(@products)
  prove every sku: Text { product_ids.has(sku) == is_listed(@products, sku) }
  check_order_ids(@orders)
  exclusions = Exclusions.of(@orders)
  Wave {
    products: @products.map(product => product.to_product(exclusions)),
    orders: @orders.map(order => order.to_order(product_ids)),
  }
}

spec fn is_index_of(products: [ProductEntry], ids: Map<Text, ProductId>) -> Bool {
  (every sku, id in ids { id < products.size and products[id].sku == sku })
    and every id, product in products { ids.get(product.sku) == id }
}

fn index_by_sku(products: [ProductEntry]) -> Map<Text, ProductId> {
  claim succeeds == products.all_distinct(product => product.sku)
  claim if succeeds { is_index_of(products, result) }

  var product_ids = Map<Text, ProductId>()
  for id, product in products {
    invariant is_index_of(products[..id], product_ids)

    if product_ids.has(product.sku) {
      fail InvalidWave { message: "the product {json.quote(product.sku)} is listed twice" }
    }

    product_ids[product.sku] = id
  }

  product_ids
}

fn check_order_ids(orders: [OrderEntry]) {
  claim succeeds == orders.all_distinct(order => order.id)

  var order_ids = Set<Text>()
  for done, order in orders {
    invariant orders[..done].all_distinct(earlier => earlier.id)
    invariant every id: Text {
      order_ids.has(id) == any earlier in orders[..done] { earlier.id == id }
    }

    if not order_ids.add(order.id) {
      fail InvalidWave { message: "the order {json.quote(order.id)} is listed twice" }
    }
  }
}

fn ProductEntry.to_product(self, exclusions: Exclusions) -> Product {
  claim every orders: List<OrderEntry> {
    if has_exclusions_of(orders, exclusions) { is_product_for(self, orders, result) }
  }

  Product {
    sku: @sku,
    category: unicode.name_key(@category),
    brand: unicode.name_key(@brand),
    variety: unicode.name_key(@variety),
    size: @size,
    unit: unicode.name_key(@unit),
    price: @price,
    stock: @stock,
    labels: exclusions.labels_for(self),
  }
}

spec fn is_valid_line(line: LineEntry, product_ids: Map<Text, ProductId>) -> Bool {
  has_valid_picks(line) and product_ids.has(line.sku) and every skus in line.picked {
    every sku in skus { product_ids.has(sku) }
  }
}

fn OrderEntry.to_order(self, product_ids: Map<Text, ProductId>) -> Order {
  claim succeeds == every line in @lines { is_valid_line(line, product_ids) }
  claim every products: List<ProductEntry> {
    if succeeds and is_index_of(products, product_ids) { is_order_for(self, products, result) }
  }

  var items = List<Item>()
  for done, line in @lines {
    invariant every products: List<ProductEntry> {
      if is_index_of(products, product_ids) { are_items_for(@lines[..done], products, items) }
    }

    items.append(line.to_items(@id, product_ids))
  }

  exclusions = @exclude.map(word => unicode.name_key(word))
  Order { id: @id, has_priority: @priority, exclusions, items }
}

// The items that are picked come first.
fn LineEntry.to_items(self, order_id: Str, product_ids: Map<Text, ProductId>) -> List<Item> {
  claim succeeds == is_valid_line(self, product_ids)
  claim if succeeds { result.size == @quantity }
  claim every products: List<ProductEntry> {
    if succeeds and is_index_of(products, product_ids) {
      every position, item in result { is_item_for(self, position, products, item) }
    }
  }

  product = find_product(@sku, order_id, product_ids)
  if @picked.size > @quantity {
    fail invalid_order(order_id, "more of {json.quote(@sku)} picked than ordered")
  }

  if @picked.any(skus => skus.is_empty()) {
    fail invalid_order(order_id, "an item of {json.quote(@sku)} picked with no packs")
  }

  tie = @tie.map(name => unicode.name_key(name))
  unpicked = Item { product, allows_substitutes: @substitutes, tie }
  var items =
    @picked.map(skus => Item { ..unpicked, picked: to_bundle(skus, order_id, product_ids) })
  items.grow_to(@quantity, unpicked)
  items
}

fn to_bundle(skus: [Text], order_id: Str, product_ids: Map<Text, ProductId>) -> Bundle {
  claim succeeds == every sku in skus { product_ids.has(sku) }
  claim every products: List<ProductEntry> {
    if succeeds and is_index_of(products, product_ids) { is_bundle_for(skus, products, result) }
  }

  skus.map(sku => Pick { product: find_product(sku, order_id, product_ids), count: 1 })
}

fn find_product(sku: Str, order_id: Str, product_ids: Map<Text, ProductId>) -> ProductId {
  product_ids.get(sku) else fail invalid_order(order_id, "an unknown product, {json.quote(sku)}")
}

fn invalid_order(order_id: Str, problem: Str) -> InvalidWave {
  InvalidWave { message: "the order {json.quote(order_id)} has {problem}" }
}
