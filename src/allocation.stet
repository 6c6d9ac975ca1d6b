// What each shopper gets.
import ./wave { ProductId }

pub type PackCount = u32 where it > 0

pub data Pick { product: ProductId, count: PackCount }

// The packs that supply one item. If there are none, the item is missing.
pub type Bundle = List<Pick>

// A bundle for each of an order's items.
pub type Basket = List<Bundle>

// A basket for each of a wave's orders.
pub type Allocation = List<Basket>

// The most packs in one bundle, counting all of its products together.
pub const max_packs = 6

pub fn one_pack(product: ProductId) -> Bundle { [Pick { product, count: 1 }] }

pub fn is_within_pack_limit(bundle: Bundle) -> Bool {
  bundle.sum(pick => Int(pick.count)) <= max_packs
}

pub fn is_complete(basket: Basket) -> Bool {
  claim result == every bundle in basket { bundle.size > 0 }

  basket.all(bundle => not bundle.is_empty())
}

pub fn complete_baskets(allocation: Allocation) -> Int {
  claim result == allocation.count(basket => basket.all(bundle => bundle.size > 0))

  allocation.count(basket => is_complete(basket))
}

pub fn missing_items(allocation: Allocation) -> Int {
  claim result == allocation.sum(basket => basket.count(bundle => bundle.size == 0))

  allocation.sum(basket => basket.count(bundle => bundle.is_empty()))
}
