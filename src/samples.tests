// Builds waves for the tests.
import random
import ./allocation { one_pack }
import ./wave { Item, Order, PackSize, Product, ProductId, Wave }

// Every yogurt of a fitting size is an acceptable substitute for every other.
pub fn yogurt(size: PackSize, stock: Size, contains: [Text] = []) -> Product {
  Product {
    sku: "yogurt-{size}",
    category: "yogurt",
    brand: "dale",
    variety: "plain",
    size,
    unit: "g",
    price: size,
    stock,
    labels: Set.of(contains),
  }
}

pub fn order(wanted: [ProductId], excludes: [Text] = []) -> Order {
  Order { id: "order", exclusions: copy excludes, items: wanted.map(product => Item { product }) }
}

pub fn tied(product: ProductId, tie: Str = "set") -> Item { Item { product, tie } }

pub fn picked(item: Item, packs: [ProductId]) -> Item {
  Item { ..item, picked: packs.flat_map(id => one_pack(id)) }
}

pub fn order_of(items: [Item]) -> Order { Order { id: "order", exclusions: [], items: copy items } }

pub fn with_priority(shopper: Order) -> Order { Order { ..shopper, has_priority: true } }

pub const usual_sizes: List<u32> = [250, 500, 500, 600, 1100]

// With these, many items would take more than six packs, or can only be made up from a mix.
pub const far_apart_sizes: List<u32> = [20, 90, 150, 600, 1100]

// Stocks and lists are long enough here to show a limit on any of them, and many shelves run out.
pub fn busy_wave(seed: Int, sizes: [u32] = usual_sizes) -> Wave {
  var rng = random.new(seed)
  products = List.filled_by(1 + rng.below(30), _ => {
    size = sizes[rng.below(sizes.size)]
    Product {
      ..yogurt(size, 0, contains: List.filled_by(rng.below(8), _ => "tag{rng.below(40)}")),
      category: "category{rng.below(2)}",
      variety: "variety{rng.below(2)}",
      brand: "brand{rng.below(2)}",
      // A very small pack has to be cheap, or it would never be acceptable.
      price: if size < 200 { size / 2 } else { u32(300 + rng.below(300)) },
      stock: rng.below(60),
    }
  })

  orders = List.filled_by(rng.below(60), _ => Order {
    id: "order",
    exclusions: List.filled_by(rng.below(8), _ => "tag{rng.below(40)}"),
    items: List.filled_by(rng.below(2 * products.size), _ => Item {
      product: rng.below(products.size),
      allows_substitutes: rng.chance(0.9),
      tie: if rng.chance(0.2) { "set{rng.below(3)}" } else { none },
    }),
  })

  Wave { products, orders }
}

// Puts something in the tote for about half of the items. Many of those are wrong.
pub fn partly_picked(take wave: Wave, seed: Int) -> Wave {
  var rng = random.new(seed ^ 1)
  for edit shopper in wave.orders {
    for edit item in shopper.items {
      if rng.chance(0.5) { continue }
      if rng.chance(0.5) {
        item.picked = one_pack(item.product)
        continue
      }

      for _ in 0..if rng.chance(0.7) { 1 } else { 2 } {
        id = rng.below(wave.products.size)
        enough = Int(wave.products[item.product].size).ceil_div(wave.products[id].size)
        for _ in 0..if rng.chance(0.7) { enough } else { 1 } { item.picked += one_pack(id) }
      }
    }
  }

  wave
}

// Gives priority to some of the orders. The seed decides whether that's few, most or all of them.
pub fn with_priorities(take wave: Wave, seed: Int) -> Wave {
  var rng = random.new(seed ^ 2)
  share = [0.2, 0.4, 0.4, 0.6, 1.0][rng.below(5)]
  for edit shopper in wave.orders { shopper.has_priority = rng.chance(share) }
  wave
}
