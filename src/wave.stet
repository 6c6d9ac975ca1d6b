// A wave: the store's products, and the orders that compete for them.
import ./allocation { Bundle }

// Products are named by their position in the wave.
pub type ProductId = Size

pub type PackSize = u32 where it > 0, "must be more than 0"

// Category, brand, variety, unit and labels are all in the form that `unicode.name_key` gives.
pub data Product {
  sku: Text,
  category: Text,
  brand: Text,
  variety: Text,
  size: PackSize,
  unit: Text,
  price: u32,
  stock: Size,  // Only what's still on the shelves.

  // What a shopper can exclude this product by: its names, its entries in `contains`, and each of
  // the wave's exclusions that rules it out. exclusions.stet works these out.
  labels: Set<Text>,
}

// One pack that a shopper ordered. An order's line for three packs is three items.
pub data Item {
  product: ProductId,
  allows_substitutes: Bool = true,
  tie: Text? = none,    // An order's items with the same tie are wanted only together.
  picked: Bundle = [],  // What's in the tote for it, if anything, right or wrong.
}

pub data Order { id: Text, has_priority: Bool = false, exclusions: List<Text>, items: List<Item> }

pub fn Order.excludes(self, product: Product) -> Bool {
  @exclusions.any(word => product.labels.has(word))
}

// The orders are in arrival order.
pub data Wave { products: List<Product>, orders: List<Order> }

pub type Score = Int where 0 <= it <= 100

// For each product that was ordered, the substitutes that the old module accepts, and their scores.
pub type Ratings = Map<ProductId, Map<ProductId, Score>>

// Returns the exclusions that rule out no product at all. One may be a slip, such as "nut" for
// "nuts", which would leave its shopper unprotected.
pub fn Wave.unmatched_exclusions(self) -> List<Text> {
  claim every word: Text {
    result.has(word)
      == ((any order in @orders { order.exclusions.has(word) })
        and every product in @products { not product.labels.has(word) })
  }

  var labels = Set<Text>()
  for done, product in @products {
    invariant every word: Text {
      labels.has(word) == any seen in @products[..done] { seen.labels.has(word) }
    }

    labels.add_all(product.labels)
  }

  Set.of(@orders.flat_map(order => order.exclusions)).difference(labels).into_list()
}
