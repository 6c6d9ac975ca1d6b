// What's already in the totes: which picked items are sound, and which are wrong.
import ./allocation { Allocation, Basket, Bundle, is_within_pack_limit }
import ./rules { amount_in, is_acceptable, may_pick, size_of, total_amount }
import ./wave { Item, Order, Ratings, Wave }

// Why a picked item is wrong.
pub table Fault  | reason: Str {
  excluded       | "excluded"
  not_accepted   | "not accepted"
  too_little     | "too little"
  too_many_packs | "too many packs"
}

spec fn has_excluded_substitute(wave: Wave, order: Order, item: Item) -> Bool {
  any pick in item.picked {
    pick.product != item.product
      and wave.products.get(pick.product) is some(given)
      and any word in order.exclusions { given.labels.has(word) }
  }
}

spec fn surplus_of(wave: Wave, item: Item) -> Int {
  amount_in(wave.products, item.picked) - size_of(wave.products, item.product)
}

spec fn has_too_many_packs(wave: Wave, item: Item) -> Bool {
  item.picked.sum(pick => Int(pick.count)) > 6 or any pick in item.picked {
    size_of(wave.products, pick.product) <= surplus_of(wave, item)
  }
}

spec fn first_fault(wave: Wave, ratings: Ratings, order: Order, item: Item) -> Fault? {
  if item.picked.size == 0 { return none }
  if has_excluded_substitute(wave, order, item) { return :excluded }
  if any pick in item.picked { not is_acceptable(wave, ratings, order, item, pick.product) } {
    return :not_accepted
  }

  if surplus_of(wave, item) < 0 { return :too_little }
  if has_too_many_packs(wave, item) { :too_many_packs } else { none }
}

// Returns none if the item is sound, or isn't picked.
pub fn find_fault(wave: Wave, ratings: Ratings, order: Order, item: Item) -> Fault? {
  claim result == first_fault(wave, ratings, order, item)

  if item.picked.is_empty() { return none }
  if not item.picked.all(pick => may_pick(wave, ratings, order, item, pick.product)) {
    is_excluded = item.picked.any(pick => {
      pick.product != item.product and order.excludes(wave.products[pick.product])
    })

    return if is_excluded { :excluded } else { :not_accepted }
  }

  surplus = total_amount(wave, item.picked) - wave.products[item.product].size
  if surplus < 0 { return :too_little }
  has_spare = item.picked.any(pick => wave.products[pick.product].size <= surplus)
  if has_spare or not is_within_pack_limit(item.picked) { :too_many_packs } else { none }
}

pub spec fn is_sound(wave: Wave, ratings: Ratings, order: Order, item: Item) -> Bool {
  opaque
  item.picked.size > 0 and first_fault(wave, ratings, order, item) is none
}

pub fn may_stay(wave: Wave, ratings: Ratings, order: Order, item: Item) -> Bool {
  claim result == is_sound(wave, ratings, order, item)

  not item.picked.is_empty() and find_fault(wave, ratings, order, item) is none
}

// The harm behind a fault: nobody is made to put back just what was ordered, whatever the
// shopper's exclusions and the ratings say.
pub proof fn what_was_ordered_is_never_wrong(
  wave: Wave,
  ratings: Ratings,
  order: Order,
  item: Item,
) {
  require item.product < wave.products.size
  require item.picked is [pick] and pick.product == item.product and pick.count == 1
  claim is_sound(wave, ratings, order, item)
}

spec fn due_items(wave: Wave, ratings: Ratings, order: Order, items: [Item]) -> [Item] {
  items.filter(item => not is_sound(wave, ratings, order, item))
}

pub spec fn is_still_due(wave: Wave, ratings: Ratings, due: Wave) -> Bool {
  identical(due.products, wave.products)
    and due.orders.size == wave.orders.size
    and every at, order in wave.orders {
      due.orders[at].exclusions == order.exclusions
        and due.orders[at].items == due_items(wave, ratings, order, order.items)
    }
}

// Returns the wave without its sound items.
pub fn still_due(wave: Wave, ratings: Ratings) -> Wave {
  claim is_still_due(wave, ratings, result)

  orders = wave.orders.map(order => Order {
    ..order,
    items: order.items.filter(item => not may_stay(wave, ratings, order, item)),
  })

  Wave { products: wave.products, orders }
}

// Each sound item is as picked, and the others have the served bundles in turn.
spec fn is_joined_basket(
  wave: Wave,
  ratings: Ratings,
  order: Order,
  served: Basket,
  basket: Basket,
) -> Bool {
  basket.size == order.items.size
    and every at in 0..basket.size { is_joined_at(wave, ratings, order, served, basket, at) }
}

spec fn is_joined_at(
  wave: Wave,
  ratings: Ratings,
  order: Order,
  served: Basket,
  basket: Basket,
  at: Int,
) -> Bool {
  order.items.get(at) is some(item)
    and basket.get(at) is some(bundle)
    and if is_sound(wave, ratings, order, item) {
      bundle == item.picked
    } else {
      served.get(due_items(wave, ratings, order, order.items[..at]).size) == bundle
    }
}

pub spec fn is_joined(wave: Wave, ratings: Ratings, served: Allocation, whole: Allocation) -> Bool {
  served.size == wave.orders.size
    and whole.size == wave.orders.size
    and every at, order in wave.orders {
      is_joined_basket(wave, ratings, order, served[at], whole[at])
    }
}

// Turns an allocation of what's still due into one of the whole wave.
pub fn with_sound_items(wave: Wave, ratings: Ratings, served: Allocation) -> Allocation {
  require served.size == wave.orders.size
  claim is_joined(wave, ratings, served, result)

  List.filled_by(served.size, at => join_basket(wave, ratings, wave.orders[at], served[at]))
}

fn join_basket(wave: Wave, ratings: Ratings, order: Order, served: Basket) -> Basket {
  claim is_joined_basket(wave, ratings, order, served, result)

  var basket = List<Bundle>(), next = 0
  for done, item in order.items {
    invariant basket.size == done
      and next == due_items(wave, ratings, order, order.items[..done]).size

    if may_stay(wave, ratings, order, item) {
      basket.push(item.picked)
    } else {
      basket.push(served[next])
      next += 1
    }
  }

  basket
}
