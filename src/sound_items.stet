// Rule 7: a sound item stays as picked, unless its tied set is left out, and that never happens
// while the leftover stock has, as ordered, all that the set lacks.
import ./allocation { Allocation }
import ./rules { count_promised, promised }
import ./totes { is_sound, may_stay }
import ./wave { Item, Order, ProductId, Ratings, Wave }

// How many of one product these items' tied set lacks.
spec fn lacking(
  wave: Wave,
  ratings: Ratings,
  order: Order,
  items: [Item],
  tie: Text,
  product: Int,
) -> Int {
  items.count(item => {
    item.tie == tie and item.product == product and not is_sound(wave, ratings, order, item)
  })
}

spec fn is_short(
  wave: Wave,
  ratings: Ratings,
  allocation: Allocation,
  order: Order,
  tie: Text,
) -> Bool {
  any id, product in wave.products {
    lacking(wave, ratings, order, order.items, tie, id)
      > max(product.stock - promised(wave, ratings, allocation, id), 0)
  }
}

spec fn keeps_tote(wave: Wave, ratings: Ratings, allocation: Allocation, at: Int) -> Bool {
  wave.orders.get(at) is some(order)
    and allocation.get(at) is some(basket)
    and basket.size == order.items.size
    and every position, item in order.items {
      if is_sound(wave, ratings, order, item) and basket[position] != item.picked {
        basket[position].size == 0
          and item.tie is some(tie)
          and is_short(wave, ratings, allocation, order, tie)
      }
    }
}

pub spec fn keeps_sound_items(wave: Wave, ratings: Ratings, allocation: Allocation) -> Bool {
  every at in 0..wave.orders.size { keeps_tote(wave, ratings, allocation, at) }
}

pub fn check_sound_items(wave: Wave, ratings: Ratings, allocation: Allocation) -> Bool {
  require allocation.size == wave.orders.size
  require every at, order in wave.orders { allocation[at].size == order.items.size }
  claim result == keeps_sound_items(wave, ratings, allocation)

  totals = count_promised(wave, ratings, allocation)
  every at in 0..wave.orders.size { check_tote(wave, ratings, allocation, at, totals) }
}

fn check_tote(
  wave: Wave,
  ratings: Ratings,
  allocation: Allocation,
  at: Int,
  totals: [Int],
) -> Bool {
  require 0 <= at < wave.orders.size and allocation.size == wave.orders.size
  require allocation[at].size == wave.orders[at].items.size
  proved require totals.size == wave.products.size
  proved require every id, total in totals { total == promised(wave, ratings, allocation, id) }
  claim result == keeps_tote(wave, ratings, allocation, at)

  order = wave.orders[at]
  basket = allocation[at]
  short = short_ties(wave, ratings, order, totals)
  prove every tie: Text {
    short.has(tie) == is_short(wave, ratings, allocation, order, tie)
  }

  every position, item in order.items {
    basket[position] == item.picked
      or not may_stay(wave, ratings, order, item)
      or (basket[position].is_empty() and item.tie is some(tie) and short.has(tie))
  }
}

// Returns the ties that lack more of some product than these totals leave on the shelves.
fn short_ties(wave: Wave, ratings: Ratings, order: Order, totals: [Int]) -> Set<Text> {
  require totals.size == wave.products.size
  claim every tie: Text {
    result.has(tie) == any id, product in wave.products {
      lacking(wave, ratings, order, order.items, tie, id) > max(product.stock - totals[id], 0)
    }
  }

  var short = Set<Text>()
  for (tie, id), count in count_lacking(wave, ratings, order) {
    if count > wave.products[id].stock - totals[id] { short.add(tie) }
  }

  short
}

fn count_lacking(wave: Wave, ratings: Ratings, order: Order) -> Map<(Text, ProductId), Int> {
  claim every _, count in result { count > 0 }
  claim every tie: Text {
    every id: ProductId {
      (result.get((tie, id)) else 0) == lacking(wave, ratings, order, order.items, tie, id)
    }
  }

  var counts = Map<(Text, ProductId), Int>()
  for item in order.items {
    if item.tie is some(tie) and not may_stay(wave, ratings, order, item) {
      counts.increment((tie, item.product))
    }
  }

  counts
}
