// Rules 1, 2, 5 and 6 of NOTES.md, which say what packs an item may be given. Each is stated in a
// spec function, and has a check that's proved to accept exactly the allocations that keep it.
// Rule 3 is in ties.stet and rule 7 in sound_items.stet, and plan.stet checks all six with rule 4.
import ./allocation { Allocation, Basket, Bundle, is_within_pack_limit, max_packs }
import ./totes { is_sound, may_stay }
import ./wave { Item, Order, Product, ProductId, Ratings, Wave }

// Rule 1: no product is promised beyond its stock. A sound item takes nothing from the shelves, and
// what's put back adds nothing to them.

pub spec fn packs_in(bundle: Bundle, product: Int) -> Int {
  bundle.sum(pick => if pick.product == product { Int(pick.count) } else { 0 })
}

spec fn packs_to_fetch(
  wave: Wave,
  ratings: Ratings,
  order: Order,
  basket: [Bundle],
  product: Int,
) -> Int {
  claim result >= 0

  range_list(0, basket.size).sum(at => {
    if order.items.get(at) is some(item) and is_sound(wave, ratings, order, item) {
      0
    } else {
      packs_in(basket[at], product)
    }
  })
}

pub spec fn promised(wave: Wave, ratings: Ratings, allocation: [Basket], product: Int) -> Int {
  range_list(0, allocation.size).sum(at => {
    if wave.orders.get(at) is some(order) {
      packs_to_fetch(wave, ratings, order, allocation[at], product)
    } else {
      0
    }
  })
}

pub proof fn promised_covers_each_item(
  wave: Wave,
  ratings: Ratings,
  allocation: Allocation,
  at: Size,
  position: Size,
  product: Int,
) {
  require at < wave.orders.size and position < wave.orders[at].items.size
  require at < allocation.size and position < allocation[at].size
  require not is_sound(wave, ratings, wave.orders[at], wave.orders[at].items[position])
  claim packs_in(allocation[at][position], product) <= promised(wave, ratings, allocation, product)

  prove packs_in(allocation[at][position], product)
    <= packs_to_fetch(wave, ratings, wave.orders[at], allocation[at], product)
}

pub spec fn is_within_stock(wave: Wave, ratings: Ratings, allocation: Allocation) -> Bool {
  every id, product in wave.products { promised(wave, ratings, allocation, id) <= product.stock }
}

pub fn check_stock(wave: Wave, ratings: Ratings, allocation: Allocation) -> Bool {
  require allocation.size == wave.orders.size
  claim result == is_within_stock(wave, ratings, allocation)

  totals = count_promised(wave, ratings, allocation)
  every id, product in wave.products { totals[id] <= product.stock }
}

pub fn count_promised(wave: Wave, ratings: Ratings, allocation: Allocation) -> List<Int> {
  require allocation.size == wave.orders.size
  claim result.size == wave.products.size
  claim every id, total in result { total == promised(wave, ratings, allocation, id) }

  var totals = List.filled(wave.products.size, 0)
  for done, basket in allocation {
    invariant every id, total in totals { total == promised(wave, ratings, allocation[..done], id) }

    add_basket(edit totals, wave, ratings, wave.orders[done], basket)
  }

  totals
}

fn add_basket(edit totals: [Int], wave: Wave, ratings: Ratings, order: Order, basket: Basket) {
  require basket.size == order.items.size
  claim every id, total in totals {
    total == (old totals)[id] + packs_to_fetch(wave, ratings, order, basket, id)
  }

  for at, bundle in basket {
    if not may_stay(wave, ratings, order, order.items[at]) { add_bundle(edit totals, bundle) }
  }
}

fn add_bundle(edit totals: [Int], bundle: Bundle) {
  claim every id, total in totals { total == (old totals)[id] + packs_in(bundle, id) }

  for pick in bundle {
    // A product that doesn't exist has no stock to count against. `check_items` refuses it.
    if pick.product < totals.size { totals[pick.product] += pick.count }
  }
}

// Rules 2, 5 and 6: each pack is the product that was ordered or a substitute that its shopper can
// accept, and an item's packs come to at least the amount ordered and aren't too many.

pub spec fn is_acceptable(
  wave: Wave,
  ratings: Ratings,
  order: Order,
  item: Item,
  id: ProductId,
) -> Bool {
  wave.products.get(item.product) is some(wanted)
    and wave.products.get(id) is some(given)
    and (id == item.product
      or (item.allows_substitutes
        and given.unit == wanted.unit
        and (every word in order.exclusions { not given.labels.has(word) })
        and ratings.get(item.product) is some(scores)
        and scores.has(id)))
}

pub spec fn size_of(products: [Product], id: ProductId) -> Int {
  if id < products.size { Int(products[id].size) } else { 0 }
}

pub spec fn amount_in(products: [Product], bundle: Bundle) -> Int {
  bundle.sum(pick => Int(pick.count) * size_of(products, pick.product))
}

spec fn has_few_enough_packs(bundle: Bundle) -> Bool {
  opaque
  bundle.sum(pick => Int(pick.count)) <= max_packs
}

pub spec fn suits(wave: Wave, ratings: Ratings, order: Order, item: Item, bundle: Bundle) -> Bool {
  (every pick in bundle { is_acceptable(wave, ratings, order, item, pick.product) })
    and has_few_enough_packs(bundle)
    and (bundle.size == 0
      or amount_in(wave.products, bundle) >= size_of(wave.products, item.product))
}

pub spec fn suits_order(wave: Wave, ratings: Ratings, order: Order, basket: Basket) -> Bool {
  basket.size == order.items.size
    and every at, item in order.items { suits(wave, ratings, order, item, basket[at]) }
}

pub spec fn suits_shoppers(wave: Wave, ratings: Ratings, allocation: Allocation) -> Bool {
  allocation.size == wave.orders.size
    and every at, order in wave.orders { suits_order(wave, ratings, order, allocation[at]) }
}

pub fn may_pick(wave: Wave, ratings: Ratings, order: Order, item: Item, id: ProductId) -> Bool {
  claim result == is_acceptable(wave, ratings, order, item, id)

  wanted = wave.products.get(item.product) else return false
  given = wave.products.get(id) else return false
  if id == item.product { return true }
  if not item.allows_substitutes or given.unit != wanted.unit { return false }
  if order.excludes(given) { return false }
  ratings.get(item.product) is some(scores) and scores.has(id)
}

fn check_bundle(wave: Wave, ratings: Ratings, order: Order, item: Item, bundle: Bundle) -> Bool {
  claim result == suits(wave, ratings, order, item, bundle)

  if bundle.is_empty() { return true }
  if not is_within_pack_limit(bundle) { return false }
  if not bundle.all(pick => may_pick(wave, ratings, order, item, pick.product)) { return false }
  total_amount(wave, bundle) >= wave.products[item.product].size
}

pub fn total_amount(wave: Wave, bundle: Bundle) -> i128 {
  claim result == amount_in(wave.products, bundle)

  var amount: i128 = 0
  for pick in bundle {
    amount += i128(pick.count) * wave.products[pick.product].size
  }

  amount
}

fn check_basket(wave: Wave, ratings: Ratings, order: Order, basket: Basket) -> Bool {
  claim result == suits_order(wave, ratings, order, basket)

  basket.size == order.items.size
    and every at, item in order.items { check_bundle(wave, ratings, order, item, basket[at]) }
}

pub fn check_items(wave: Wave, ratings: Ratings, allocation: Allocation) -> Bool {
  claim result == suits_shoppers(wave, ratings, allocation)

  allocation.size == wave.orders.size
    and every at, order in wave.orders { check_basket(wave, ratings, order, allocation[at]) }
}
