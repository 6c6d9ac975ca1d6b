// What the search promises whatever its random moves find, such as "Leftovers" in NOTES.md. These
// tests try that on generated waves, with the search short of steps.
import ../allocation { Allocation, Basket, complete_baskets, is_complete }
import ../legacy { old_allocation, old_ratings }
import ../rules { may_pick }
import ../samples { busy_wave, far_apart_sizes, partly_picked, usual_sizes, with_priorities }
import ../wave { Item, Order, ProductId, Ratings, Wave }
import ./haste { search_in_haste }

// Returns what's still due in a busy wave of each kind, its ratings, and what the search gives it.
fn search_any_busy_wave(seed: Int) -> (Wave, Ratings, Allocation) {
  wave = busy_wave(seed, each(usual_sizes, far_apart_sizes))
  under_way = each(wave, partly_picked(wave, seed))
  whole = each(under_way, with_priorities(under_way, seed))
  ratings = old_ratings(whole)
  (due, after) = search_in_haste(whole, ratings)
  (due, ratings, after)
}

fn left_after(wave: Wave, baskets: [Basket]) -> List<Int> {
  var left = wave.products.map(product => Int(product.stock))
  for bundle in baskets.flat_map(basket => basket) {
    for pick in bundle { left[pick.product] -= pick.count }
  }

  left
}

// The most that a shopper could be given for the item in six of these packs.
fn usable_amount(wave: Wave, ratings: Ratings, shopper: Order, item: Item, packs: [Int]) -> Int {
  var usable = List<Int>()
  for id, product in wave.products {
    if may_pick(wave, ratings, shopper, item, id) { usable.grow_by(packs[id], product.size) }
  }

  usable.sort()
  usable.last_items(6).sum()
}

fn baskets_that_keep_their_packs(wave: Wave, after: Allocation) -> List<Int> {
  List
    .filled_by(after.size, at => at)
    .filter(at => is_complete(after[at]) or wave.orders[at].has_priority)
}

test "a search that's short of steps keeps the rules, and leaves nothing useful behind" (
  seed: Int,
) {
  (wave, ratings, after) = search_any_busy_wave(seed)
  left = left_after(wave, after)
  for at, shopper in wave.orders {
    for position, item in shopper.items {
      bundle = after[at][position]
      expect bundle.sum(pick => Int(pick.count)) <= 6
      if bundle.any(pick => pick.product != item.product) { expect left[item.product] == 0 }
      if bundle.is_empty() and item.tie is none {
        expect usable_amount(wave, ratings, shopper, item, left) < wave.products[item.product].size
      }
    }
  }
}

test "no basket is incomplete for want of packs that no complete or priority basket uses" (
  seed: Int,
) {
  (wave, ratings, after) = search_any_busy_wave(seed)
  kept = baskets_that_keep_their_packs(wave, after)
  for at, shopper in wave.orders {
    var missing = List<Item>()
    for position, item in shopper.items {
      if after[at][position].is_empty() { missing.push(item) }
    }

    if missing.is_empty() { continue }
    spare = left_after(wave, Set.of(kept + [at]).map(holder => after[holder]))
    expect missing.any(item => {
      spare[item.product] < missing.count(other => other.product == item.product)
    })

    if missing is [item] {
      expect usable_amount(wave, ratings, shopper, item, spare) < wave.products[item.product].size
    }
  }
}

test "no untied priority item is missing for want of spare packs" (seed: Int) {
  (wave, ratings, after) = search_any_busy_wave(seed)
  spare = left_after(wave, baskets_that_keep_their_packs(wave, after).map(at => after[at]))
  for at, shopper in wave.orders {
    for position, item in shopper.items {
      if shopper.has_priority and item.tie is none and after[at][position].is_empty() {
        expect usable_amount(wave, ratings, shopper, item, spare) < wave.products[item.product].size
      }
    }
  }
}

test "while a basket can be spared, it keeps no pack that would supply an untied priority item" (
  seed: Int,
) {
  (wave, ratings, after) = search_any_busy_wave(seed)
  if complete_baskets(after) == complete_baskets(old_allocation(wave)) { return }

  var held = Set<ProductId>()
  for at, basket in after {
    if wave.orders[at].has_priority { continue }
    for pick in basket.flat_map(bundle => bundle) { held.add(pick.product) }
  }

  for at, shopper in wave.orders {
    for position, item in shopper.items {
      if shopper.has_priority and item.tie is none and after[at][position].is_empty() {
        expect not held.any(
          id => may_pick(wave, ratings, shopper, item, id)
            and wave.products[id].size >= wave.products[item.product].size
        )
      }
    }
  }
}

test "no shoppers could all get what they ordered by passing their substitutes around" (seed: Int) {
  (wave, _, after) = search_any_busy_wave(seed)
  var substitutions = Set<(Int, Int)>()
  for at, shopper in wave.orders {
    for position, item in shopper.items {
      for pick in after[at][position] {
        if pick.product != item.product { substitutions.add((item.product, pick.product)) }
      }
    }
  }

  // A substitute that nobody is waiting for can't be passed on. Only rings outlast dropping those.
  for _ in wave.products {
    wanted = Set.of(substitutions.map(((ordered, _)) => ordered))
    substitutions.retain(((_, given)) => wanted.has(given))
  }

  expect substitutions.is_empty()
}
