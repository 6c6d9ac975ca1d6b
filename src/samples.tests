// Builds waves for the tests.
import random
import ./wave { Item, Order, PackSize, Product, ProductId, Wave }

// Every yogurt of a fitting size is an acceptable substitute for every other.
pub fn yogurt(size: PackSize, stock: Size, contains: [Text] = []) -> Product {
  Product {
    sku: "yogurt-{size}",
    category: "yogurt",
    brand: "dale",
    variety: "plain",
    size,
    unit: "g",
    price: size,
    stock,
    labels: Set.of(contains),
  }
}

pub fn order(wanted: [ProductId], excludes: [Text] = []) -> Order {
  Order { id: "order", exclusions: copy excludes, items: wanted.map(product => Item { product }) }
}

pub fn tied(product: ProductId, tie: Str = "set") -> Item { Item { product, tie } }

pub fn order_of(items: [Item]) -> Order { Order { id: "order", exclusions: [], items: copy items } }

// Stocks and lists are long enough here to show a limit on any of them, and many shelves run out.
pub fn busy_wave(seed: Int) -> Wave {
  var rng = random.new(seed)
  sizes: List<u32> = [250, 500, 500, 600, 1100]
  products = List.filled_by(1 + rng.below(30), _ => Product {
    ..yogurt(
      sizes[rng.below(5)],
      0,
      contains: List.filled_by(rng.below(8), _ => "tag{rng.below(40)}"),
    ),
    category: "category{rng.below(2)}",
    variety: "variety{rng.below(2)}",
    brand: "brand{rng.below(2)}",
    price: u32(300 + rng.below(300)),
    stock: rng.below(60),
  })

  orders = List.filled_by(rng.below(60), _ => Order {
    id: "order",
    exclusions: List.filled_by(rng.below(8), _ => "tag{rng.below(40)}"),
    items: List.filled_by(rng.below(2 * products.size), _ => Item {
      product: rng.below(products.size),
      allows_substitutes: rng.chance(0.9),
      tie: if rng.chance(0.2) { "set{rng.below(3)}" } else { none },
    }),
  })

  Wave { products, orders }
}
