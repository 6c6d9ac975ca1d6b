// Builds small waves for the tests.
import ./wave { Item, Order, PackSize, Product, ProductId }

// Every yogurt of a fitting size is an acceptable substitute for every other.
pub fn yogurt(size: PackSize, stock: Size, contains: [Text] = []) -> Product {
  Product {
    sku: "yogurt-{size}",
    category: "yogurt",
    brand: "dale",
    variety: "plain",
    size,
    unit: "g",
    price: size,
    stock,
    labels: Set.of(contains),
  }
}

pub fn order(wanted: [ProductId], excludes: [Text] = []) -> Order {
  Order { id: "order", exclusions: copy excludes, items: wanted.map(product => Item { product }) }
}

pub fn tied(product: ProductId, tie: Str = "set") -> Item { Item { product, tie } }

pub fn order_of(items: [Item]) -> Order { Order { id: "order", exclusions: [], items: copy items } }
