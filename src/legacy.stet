// Calls the old Go module in legacy/, which legacy.go adapts to this port.
import ./allocation { Allocation, one_pack }
import ./wave { ProductId, Ratings, Wave }

pub data LegacyProduct {
  category: Text,
  brand: Text,
  variety: Text,
  size: Int,
  unit: Text,
  price: Int,
  stock: Int,
  labels: List<Text>,
}

pub data LegacyItem { product: ProductId, allows_substitutes: Bool }
pub data LegacyOrder { exclusions: List<Text>, items: List<LegacyItem> }

pub port Legacy {
  // Rates the acceptable substitutes for each wanted product.
  rate(products: [LegacyProduct], wanted: [ProductId]) readonly -> Ratings

  // Gives the one pack, if any, that serves each item of each order.
  allocate(products: [LegacyProduct], orders: [LegacyOrder]) readonly -> List<List<ProductId?>>
}

fn catalog(wave: Wave) -> List<LegacyProduct> {
  wave.products.map(product => LegacyProduct {
    category: product.category,
    brand: product.brand,
    variety: product.variety,
    size: product.size,
    unit: product.unit,
    price: product.price,
    stock: product.stock,
    labels: product.labels.keys(),
  })
}

pub fn old_ratings(wave: Wave) -> Ratings {
  wanted = Set.of(wave.orders.flat_map(order => order.items.map(item => item.product)))
  Legacy.rate(catalog(wave), wanted.keys())
}

// The old module knows nothing of ties, so this may supply part of a tied set.
pub fn old_allocation(wave: Wave) -> Allocation {
  orders = wave.orders.map(order => LegacyOrder {
    exclusions: order.exclusions,
    items: order.items.map(item => LegacyItem {
      product: item.product,
      allows_substitutes: item.allows_substitutes,
    }),
  })

  baskets = Legacy.allocate(catalog(wave), orders)
  baskets.map(basket => basket.map(pack => if pack is some(id) { one_pack(id) } else { [] }))
}
