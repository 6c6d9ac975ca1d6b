// Rule 3: items tied together are all supplied or all left out.
import ./allocation { Allocation, Basket, complete_baskets, is_complete }
import ./wave { Item, Wave }

pub spec fn keeps_ties(items: [Item], basket: Basket) -> Bool {
  basket.size == items.size and every i, first in items {
    every j, second in items {
      if first.tie is some(tie) and second.tie == tie {
        (basket[i].size == 0) == (basket[j].size == 0)
      }
    }
  }
}

pub spec fn keeps_all_ties(wave: Wave, allocation: Allocation) -> Bool {
  allocation.size == wave.orders.size
    and every at, order in wave.orders { keeps_ties(order.items, allocation[at]) }
}

// Returns the ties that have an item missing.
fn unmet_ties(items: [Item], basket: Basket) -> Set<Text> {
  require basket.size == items.size
  claim every tie: Text {
    result.has(tie) == any at, item in items { item.tie == tie and basket[at].size == 0 }
  }

  var unmet = Set<Text>()
  for at, item in items {
    if item.tie is some(tie) and basket[at].is_empty() { unmet.add(tie) }
  }

  unmet
}

fn is_in(ties: Set<Text>, item: Item) -> Bool { item.tie is some(tie) and ties.has(tie) }

fn check_basket(items: [Item], basket: Basket) -> Bool {
  claim result == keeps_ties(items, basket)

  if basket.size != items.size { return false }
  unmet = unmet_ties(items, basket)
  every at, item in items { basket[at].is_empty() or not is_in(unmet, item) }
}

pub fn check_ties(wave: Wave, allocation: Allocation) -> Bool {
  claim result == keeps_all_ties(wave, allocation)

  allocation.size == wave.orders.size
    and every at, order in wave.orders { check_basket(order.items, allocation[at]) }
}

fn without_unmet_ties(items: [Item], basket: Basket) -> Basket {
  require basket.size == items.size
  claim keeps_ties(items, result)
  claim is_complete(result) == is_complete(basket)

  unmet = unmet_ties(items, basket)
  List.filled_by(items.size, at => if is_in(unmet, items[at]) { [] } else { basket[at] })
}

// Leaves out every tied set that's only partly supplied. This shows that rules 3 and 4 never
// conflict, and gives the search its starting point.
pub fn without_partial_sets(wave: Wave, allocation: Allocation) -> Allocation {
  require allocation.size == wave.orders.size
  require every at, order in wave.orders { allocation[at].size == order.items.size }
  claim keeps_all_ties(wave, result)
  claim complete_baskets(result) == complete_baskets(allocation)

  var whole = List<Basket>()
  for at, basket in allocation {
    whole.push(without_unmet_ties(wave.orders[at].items, basket))
  }

  whole
}
