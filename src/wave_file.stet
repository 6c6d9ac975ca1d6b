// Reads a wave from JSON.
import json { Json }
import unicode
import ./wave { Item, Order, PackSize, Product, ProductId, Wave }

type Name = Text where not unicode.trim(it).is_empty(), "can't be blank"
type Quantity = u16 where it > 0, "must be more than 0"

data WaveEntry is Json { products: List<ProductEntry>, orders: List<OrderEntry> }

data ProductEntry {
  sku: Name,
  category: Name,
  brand: Text = "",
  variety: Text = "",
  size: PackSize,
  unit: Name,
  price: u32,
  stock: u32,
  contains: List<Name>,  // This has no default, or a forgotten list would read as "no allergens".
}

data OrderEntry { id: Name, exclude: List<Name> = [], lines: List<LineEntry> }

data LineEntry { sku: Name, quantity: Quantity = 1, substitutes: Bool = true, tie: Name? = none }

pub data InvalidWave { message: Text }

pub fn read_wave(source: [u8]) -> Wave {
  // Strict, so that a misspelled "exclude" is refused and not skipped.
  entry = json.decode_strict<WaveEntry>(source) catch e { fail InvalidWave { message: "{e}" } }

  var product_ids = Map<Text, ProductId>()
  for id, product in entry.products {
    if product_ids.has(product.sku) {
      fail InvalidWave { message: "the product {json.quote(product.sku)} is listed twice" }
    }

    product_ids[product.sku] = id
  }

  var order_ids = Set<Text>()
  for order in entry.orders {
    if not order_ids.add(order.id) {
      fail InvalidWave { message: "the order {json.quote(order.id)} is listed twice" }
    }
  }

  Wave {
    products: entry.products.map(product => product.to_product()),
    orders: entry.orders.map(order => order.to_order(product_ids)),
  }
}

fn ProductEntry.to_product(self) -> Product {
  var labels = Set.of(@contains.map(word => unicode.name_key(word)))
  for word in [@sku, @category, @brand, @variety] { labels.add(unicode.name_key(word)) }

  Product {
    sku: @sku,
    category: unicode.name_key(@category),
    brand: unicode.name_key(@brand),
    variety: unicode.name_key(@variety),
    size: @size,
    unit: unicode.name_key(@unit),
    price: @price,
    stock: @stock,
    labels,
  }
}

fn OrderEntry.to_order(self, product_ids: Map<Text, ProductId>) -> Order {
  var items = List<Item>()
  for line in @lines {
    product = product_ids.get(line.sku) else fail InvalidWave {
      message: "the order {json.quote(@id)} has an unknown product, {json.quote(line.sku)}",
    }

    tie = line.tie.map(name => unicode.name_key(name))
    items.grow_by(line.quantity, Item { product, allows_substitutes: line.substitutes, tie })
  }

  Order { id: @id, exclusions: @exclude.map(word => unicode.name_key(word)), items }
}
