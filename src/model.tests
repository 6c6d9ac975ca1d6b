// Compares the plan with a slow model that tries every allocation of a small wave. The model is
// written from the rules' words, and shares no code with the search or the checks.
import random
import ./allocation { Allocation }
import ./plan { Plan, plan_wave }
import ./samples { yogurt }
import ./wave { Item, Order, Product, Ratings, Wave }

fn small_wave(seed: Int) -> Wave {
  var rng = random.new(seed)
  sizes: List<u32> = [200, 300, 500, 500, 800]
  products = List.filled_by(4, _ => Product {
    ..yogurt(sizes[rng.below(5)], rng.below(4), contains: ["tag{rng.below(4)}"]),
    variety: "variety{rng.below(2)}",
    brand: "brand{rng.below(2)}",
  })

  orders = List.filled_by(2 + rng.below(3), _ => Order {
    id: "order",
    exclusions: List.filled_by(rng.below(3), _ => "tag{rng.below(4)}"),
    items: List.filled_by(1 + rng.below(3), _ => Item {
      product: rng.below(4),
      allows_substitutes: rng.chance(0.9),
      tie: if rng.chance(0.4) { "set" } else { none },
    }),
  })

  Wave { products, orders }
}

// How many packs of each product.
type Counts = List<Int>

// Lists every way to supply an item from this stock that has no pack to spare.
fn ways(wave: Wave, ratings: Ratings, order: Order, item: Item, stock: Counts) -> List<Counts> {
  var all: List<Counts> = [[]]
  for id, product in wave.products {
    is_substitute = item.allows_substitutes
      and ratings[item.product].has(id)
      and not order.exclusions.any(word => product.labels.has(word))
    most = if id == item.product or is_substitute { stock[id] } else { 0 }
    all = all.flat_map(counts => List.filled_by(most + 1, count => counts + [count]))
  }

  all.filter(counts => {
    var surplus = -Int(wave.products[item.product].size)
    for id, count in counts { surplus += count * wave.products[id].size }
    surplus >= 0 and every id, count in counts { count == 0 or wave.products[id].size > surplus }
  })
}

fn minus(stock: Counts, taken: Counts) -> Counts {
  List.filled_by(stock.size, id => stock[id] - taken[id])
}

fn splits_a_set(order: Order, supplied: [Bool]) -> Bool {
  any i, first in order.items {
    any j, second in order.items {
      first.tie is not none and first.tie == second.tie and supplied[i] != supplied[j]
    }
  }
}

fn full_stock(wave: Wave) -> Counts { wave.products.map(product => Int(product.stock)) }

// Returns the fewest incomplete baskets, and then the fewest missing items, of any allocation.
fn best_possible(wave: Wave, ratings: Ratings) -> (Int, Int) {
  // For each stock that the orders so far could leave, the best totals that leave it.
  var best = Map.of_pairs([(full_stock(wave), (0, 0))])
  for order in wave.orders {
    var next = Map<Counts, (Int, Int)>()
    for stock, (incomplete, missing) in best {
      for (left, supplied) in baskets(wave, ratings, order, stock) {
        if splits_a_set(order, supplied) { continue }
        gaps = supplied.count(is_supplied => not is_supplied)
        totals = (incomplete + min(gaps, 1), missing + gaps)
        if next.get(left) is not some(known) or totals < known { next[left] = totals }
      }
    }

    best = next
  }

  best.values().sorted()[0]
}

// Lists each stock that an order could leave, with which of its items were supplied.
fn baskets(
  wave: Wave,
  ratings: Ratings,
  order: Order,
  stock: Counts,
) -> List<(Counts, List<Bool>)> {
  var all: List<(Counts, List<Bool>)> = [(stock, [])]
  for item in order.items {
    var next = Set<(Counts, List<Bool>)>()
    for (left, supplied) in all {
      next.add((left, supplied + [false]))
      for way in ways(wave, ratings, order, item, left) {
        next.add((minus(left, way), supplied + [true]))
      }
    }

    all = next.into_list()
  }

  all
}

fn totals_of(allocation: Allocation) -> (Int, Int) {
  gaps = allocation.map(basket => basket.count(bundle => bundle.is_empty()))
  (gaps.count(count => count > 0), gaps.sum())
}

// Takes the plan's packs from the shelves an item at a time, and returns what's left.
fn pick_by_the_rules(plan: Plan) -> Counts {
  var stock = full_stock(plan.wave)
  for at, order in plan.wave.orders {
    expect not splits_a_set(order, plan.after[at].map(bundle => not bundle.is_empty()))
    for position, bundle in plan.after[at] {
      if bundle.is_empty() { continue }
      var taken = List.filled(stock.size, 0)
      for pick in bundle { taken[pick.product] += pick.count }
      expect ways(plan.wave, plan.ratings, order, order.items[position], stock).has(taken)
      stock = minus(stock, taken)
    }
  }

  stock
}

test "a plan keeps the rules, and wastes nothing that a shopper is waiting for" (seed: Int) {
  plan = plan_wave(small_wave(seed))
  left = pick_by_the_rules(plan)
  expect totals_of(plan.after).0 <= totals_of(plan.before).0
  for at, order in plan.wave.orders {
    for position, item in order.items {
      if plan.after[at][position].is_empty() and item.tie is none {
        expect ways(plan.wave, plan.ratings, order, item, left).is_empty()
      }

      if plan.after[at][position].any(pick => pick.product != item.product) {
        expect left[item.product] == 0
      }
    }
  }
}

// The search doesn't promise the best allocation of every wave, so these seeds are fixed.
test "the search finds the best possible totals for 300 small waves" {
  plan = plan_wave(small_wave(each(0..300)))
  expect totals_of(plan.after) == best_possible(plan.wave, plan.ratings)
}
