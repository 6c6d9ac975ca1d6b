// Calls the old Go module in legacy/, which legacy.go adapts to this port.
import ./allocation { Allocation, Bundle, one_pack }
import ./wave { Order, Product, ProductId, Ratings, Wave }

pub data LegacyProduct {
  category: Text,
  brand: Text,
  variety: Text,
  size: Int,
  unit: Text,
  price: Int,
  stock: Int,
  labels: List<Text>,
}

pub data LegacyItem { product: ProductId, allows_substitutes: Bool }
pub data LegacyOrder { exclusions: List<Text>, items: List<LegacyItem> }

pub port Legacy {
  // Rates the acceptable substitutes for each wanted product.
  rate(products: [LegacyProduct], wanted: [ProductId]) readonly -> Ratings

  // Gives the one pack, if any, that serves each item of each order.
  allocate(products: [LegacyProduct], orders: [LegacyOrder]) readonly -> List<List<ProductId?>>
}

// The old allocation is the bar that rule 4 sets, so the old module has to be given all that's
// still due as it is, and its answer has to be taken as it is.

spec fn is_same_product(product: Product, sent: LegacyProduct) -> Bool {
  sent.category == product.category
    and sent.brand == product.brand
    and sent.variety == product.variety
    and sent.size == product.size
    and sent.unit == product.unit
    and sent.price == product.price
    and sent.stock == product.stock
    and every word: Text { sent.labels.has(word) == product.labels.has(word) }
}

spec fn is_catalog_of(wave: Wave, sent: [LegacyProduct]) -> Bool {
  sent.size == wave.products.size
    and every id, product in wave.products { is_same_product(product, sent[id]) }
}

spec fn is_same_order(order: Order, sent: LegacyOrder) -> Bool {
  sent.exclusions == order.exclusions
    and sent.items.size == order.items.size
    and every at, item in order.items {
      sent.items[at].product == item.product
        and sent.items[at].allows_substitutes == item.allows_substitutes
    }
}

spec fn is_same_pack(pack: ProductId?, bundle: Bundle) -> Bool {
  match pack {
    some(id) => bundle.size == 1 and bundle[0].product == id and bundle[0].count == 1
    none => bundle.size == 0
  }
}

spec fn is_same_allocation(answer: [List<ProductId?>], allocation: Allocation) -> Bool {
  allocation.size == answer.size and every order, packs in answer {
    allocation[order].size == packs.size
      and every at, pack in packs { is_same_pack(pack, allocation[order][at]) }
  }
}

fn catalog(wave: Wave) -> List<LegacyProduct> {
  claim is_catalog_of(wave, result)

  wave.products.map(product => LegacyProduct {
    category: product.category,
    brand: product.brand,
    variety: product.variety,
    size: product.size,
    unit: product.unit,
    price: product.price,
    stock: product.stock,
    labels: product.labels.keys(),
  })
}

pub fn old_ratings(wave: Wave) -> Ratings {
  claim before Legacy.rate(products, ids) {
    is_catalog_of(wave, products) and every order in wave.orders {
      every item in order.items { ids.has(item.product) }
    }
  }

  claim any Legacy.rate(_, _) returned answer { identical(result, answer) }

  wanted = Set.of(wave.orders.flat_map(order => order.items.map(item => item.product)))
  Legacy.rate(catalog(wave), wanted.keys())
}

// The old module knows nothing of ties, so this may supply part of a tied set.
pub fn old_allocation(wave: Wave) -> Allocation {
  claim before Legacy.allocate(products, sent) {
    is_catalog_of(wave, products)
      and sent.size == wave.orders.size
      and every at, order in wave.orders { is_same_order(order, sent[at]) }
  }

  claim any Legacy.allocate(_, _) returned answer { is_same_allocation(answer, result) }

  orders = wave.orders.map(order => LegacyOrder {
    exclusions: order.exclusions,
    items: order.items.map(item => LegacyItem {
      product: item.product,
      allows_substitutes: item.allows_substitutes,
    }),
  })

  baskets = Legacy.allocate(catalog(wave), orders)
  baskets.map(basket => basket.map(pack => if pack is some(id) { one_pack(id) } else { [] }))
}
