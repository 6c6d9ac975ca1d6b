// Calls the old Go module in legacy/, which legacy.go adapts to this port.
import ./wave { ProductId, Ratings, Wave }

pub data LegacyProduct {
  category: Text,
  brand: Text,
  variety: Text,
  size: Int,
  unit: Text,
  price: Int,
  stock: Int,
  labels: List<Text>,
}

pub port Legacy {
  // Rates the acceptable substitutes for each wanted product.
  rate(products: [LegacyProduct], wanted: [ProductId]) readonly -> Ratings
}

fn catalog(wave: Wave) -> List<LegacyProduct> {
  wave.products.map(product => LegacyProduct {
    category: product.category,
    brand: product.brand,
    variety: product.variety,
    size: product.size,
    unit: product.unit,
    price: product.price,
    stock: product.stock,
    labels: product.labels.keys(),
  })
}

pub fn old_ratings(wave: Wave) -> Ratings {
  wanted = Set.of(wave.orders.flat_map(order => order.items.map(item => item.product)))
  Legacy.rate(catalog(wave), wanted.keys())
}
