// What's already in the totes: which picked items are sound, and which are wrong.
import ./allocation { is_within_pack_limit }
import ./rules { amount_in, is_acceptable, may_pick, size_of, total_amount }
import ./wave { Item, Order, Ratings, Wave }

// Why a picked item is wrong.
pub table Fault  | reason: Str {
  excluded       | "excluded"
  not_accepted   | "not accepted"
  too_little     | "too little"
  too_many_packs | "too many packs"
}

spec fn has_excluded_substitute(wave: Wave, order: Order, item: Item) -> Bool {
  any pick in item.picked {
    pick.product != item.product
      and wave.products.get(pick.product) is some(given)
      and any word in order.exclusions { given.labels.has(word) }
  }
}

spec fn surplus_of(wave: Wave, item: Item) -> Int {
  amount_in(wave.products, item.picked) - size_of(wave.products, item.product)
}

spec fn has_too_many_packs(wave: Wave, item: Item) -> Bool {
  item.picked.sum(pick => Int(pick.count)) > 6 or any pick in item.picked {
    size_of(wave.products, pick.product) <= surplus_of(wave, item)
  }
}

spec fn first_fault(wave: Wave, ratings: Ratings, order: Order, item: Item) -> Fault? {
  if item.picked.size == 0 { return none }
  if has_excluded_substitute(wave, order, item) { return :excluded }
  if any pick in item.picked { not is_acceptable(wave, ratings, order, item, pick.product) } {
    return :not_accepted
  }

  if surplus_of(wave, item) < 0 { return :too_little }
  if has_too_many_packs(wave, item) { :too_many_packs } else { none }
}

// Returns none if the item is sound, or isn't picked.
pub fn find_fault(wave: Wave, ratings: Ratings, order: Order, item: Item) -> Fault? {
  claim result == first_fault(wave, ratings, order, item)

  if item.picked.is_empty() { return none }
  if not item.picked.all(pick => may_pick(wave, ratings, order, item, pick.product)) {
    is_excluded = item.picked.any(pick => {
      pick.product != item.product and order.excludes(wave.products[pick.product])
    })

    return if is_excluded { :excluded } else { :not_accepted }
  }

  surplus = total_amount(wave, item.picked) - wave.products[item.product].size
  if surplus < 0 { return :too_little }
  has_spare = item.picked.any(pick => wave.products[pick.product].size <= surplus)
  if has_spare or not is_within_pack_limit(item.picked) { :too_many_packs } else { none }
}
