// Compares the plan with a slow model that tries every allocation of a small wave. The model is
// written from the rules' words, and shares no code with the search or the checks.
import random
import ./allocation { Allocation, Bundle }
import ./plan { Plan, plan_wave }
import ./samples { partly_picked, with_priorities, yogurt }
import ./wave { Item, Order, Product, Ratings, Wave }

// The waves.

const close_sizes: List<u32> = [200, 300, 500, 500, 800]

// With these, many items would take more than six packs, or can only be made up from a mix.
const sizes_with_tiny_packs: List<u32> = [60, 100, 300, 500, 800]

fn small_wave(seed: Int, sizes: [u32] = close_sizes) -> Wave {
  var rng = random.new(seed)
  products = List.filled_by(4, _ => {
    size = sizes[rng.below(sizes.size)]
    stock = rng.below(if size < 200 { 13 } else { 4 })
    Product {
      ..yogurt(size, stock, contains: ["tag{rng.below(4)}"]),
      variety: "variety{rng.below(2)}",
      brand: "brand{rng.below(2)}",
    }
  })

  orders = List.filled_by(2 + rng.below(3), _ => Order {
    id: "order",
    exclusions: List.filled_by(rng.below(3), _ => "tag{rng.below(4)}"),
    items: List.filled_by(1 + rng.below(3), _ => Item {
      product: rng.below(4),
      allows_substitutes: rng.chance(0.9),
      tie: if rng.chance(0.4) { "set" } else { none },
    }),
  })

  Wave { products, orders }
}

// Most items are tied, so that there's often a choice of which set to put back.
fn small_wave_under_way(seed: Int) -> Wave {
  var wave = small_wave(seed, if seed % 4 == 0 { sizes_with_tiny_packs } else { close_sizes })
  for edit order in wave.orders {
    order.items.push(Item { product: seed.floor_mod(4), tie: "set" })
  }

  partly_picked(wave, seed)
}

// Small orders come first, so the old allocation completes many, and rule 4 often holds back the
// large priority orders that come last.
fn small_wave_with_late_priority(seed: Int) -> Wave {
  var rng = random.new(seed)
  products = List.filled_by(4, _ => {
    Product {
      ..yogurt(close_sizes[rng.below(5)], rng.below(5)),
      category: "category{rng.below(3)}",
    }
  })

  early = 3 + rng.below(4)
  orders = List.filled_by(early + 1 + rng.below(2), at => Order {
    id: "order",
    has_priority: at >= early,
    exclusions: [],
    items: List.filled_by(if at < early { 1 + rng.below(3) } else { 3 + rng.below(3) }, _ => Item {
      product: rng.below(4),
      allows_substitutes: rng.chance(0.7),
      tie: if rng.chance(0.2) { "set" } else { none },
    }),
  })

  Wave { products, orders }
}

// The model.

// How many packs of each product.
type Counts = List<Int>

// Lists every way to supply an item from this stock that has six packs at most, and none to spare.
fn ways(wave: Wave, ratings: Ratings, order: Order, item: Item, stock: Counts) -> List<Counts> {
  var all: List<Counts> = [[]]
  for id, product in wave.products {
    is_substitute = item.allows_substitutes
      and ratings[item.product].has(id)
      and not order.exclusions.any(word => product.labels.has(word))
    most = if id == item.product or is_substitute { stock[id] } else { 0 }
    all = all.flat_map(counts => List.filled_by(most + 1, count => counts + [count]))
    all.retain(counts => counts.sum() <= 6)
  }

  all.filter(counts => {
    var surplus = -Int(wave.products[item.product].size)
    for id, count in counts { surplus += count * wave.products[id].size }
    surplus >= 0 and every id, count in counts { count == 0 or wave.products[id].size > surplus }
  })
}

// A picked item is sound if it's one of the ways to supply it.
fn is_sound(plan: Plan, order: Order, item: Item) -> Bool {
  packs = counts_of(plan.wave, item.picked)
  ways(plan.wave, plan.ratings, order, item, packs).has(packs)
}

// Lists what an item could end up with, apart from nothing, and the stock that each would leave.
fn choices(plan: Plan, order: Order, item: Item, stock: Counts) -> List<(Counts, Counts)> {
  if is_sound(plan, order, item) { return [(counts_of(plan.wave, item.picked), stock)] }
  ways(plan.wave, plan.ratings, order, item, stock).map(way => (way, minus(stock, way)))
}

fn minus(stock: Counts, taken: Counts) -> Counts {
  List.filled_by(stock.size, id => stock[id] - taken[id])
}

fn splits_a_set(order: Order, supplied: [Bool]) -> Bool {
  any i, first in order.items {
    any j, second in order.items {
      first.tie is not none and first.tie == second.tie and supplied[i] != supplied[j]
    }
  }
}

fn full_stock(wave: Wave) -> Counts { wave.products.map(product => Int(product.stock)) }

// The README's six aims, most important first. Less is better in each.
data Totals {
  priority_missing: Int = 0,
  incomplete_baskets: Int = 0,
  missing_items: Int = 0,
  put_back: Int = 0,
  lost_rating: Int = 0,
  changed_items: Int = 0,
}

Totals is Ordered

// Adds an item that's given these packs, where the old allocation gave it `had`.
fn Totals.with_item(
  self,
  plan: Plan,
  order: Order,
  item: Item,
  taken: Counts,
  had: Bundle,
) -> Totals {
  var lost_rating = 0
  for id, count in taken {
    if count > 0 and id != item.product {
      lost_rating = max(lost_rating, 101 - plan.ratings[item.product][id])
    }
  }

  goes_back = not item.picked.is_empty() and (taken.sum() == 0 or not is_sound(plan, order, item))
  Totals {
    ..self,
    priority_missing: @priority_missing
      + if order.has_priority and taken.sum() == 0 { 1 } else { 0 },
    missing_items: @missing_items + if taken.sum() == 0 { 1 } else { 0 },
    put_back: @put_back + if goes_back { 1 } else { 0 },
    lost_rating: @lost_rating + lost_rating,
    changed_items: @changed_items + if taken == counts_of(plan.wave, had) { 0 } else { 1 },
  }
}

fn counts_of(wave: Wave, bundle: Bundle) -> Counts {
  var taken = List.filled(wave.products.size, 0)
  for pick in bundle { taken[pick.product] += pick.count }
  taken
}

fn keep_best<K: Key + Copy>(edit best: Map<K, Totals>, key: K, totals: Totals) {
  from key

  if best.get(key) is not some(known) or totals < known { best[key] = totals }
}

// Returns the best totals of any allocation that completes as many baskets as the old one. It
// doesn't look at the plan's new one.
fn best_possible(plan: Plan) -> Totals {
  most_incomplete = totals_of(plan, plan.before).incomplete_baskets

  // For each count of incomplete baskets among the orders so far, and each stock that they could
  // leave, the best totals that leave it.
  var best = List.filled(most_incomplete + 1, Map<Counts, Totals>())
  best[0][full_stock(plan.wave)] = Totals {}
  for at, order in plan.wave.orders {
    var next = List.filled(best.size, Map<Counts, Totals>())
    for start in best {
      for (left, supplied), totals in baskets(plan, at, start) {
        incomplete_baskets = totals.incomplete_baskets + if supplied.has(false) { 1 } else { 0 }
        if splits_a_set(order, supplied) or incomplete_baskets > most_incomplete { continue }
        keep_best(edit next[incomplete_baskets], left, Totals { ..totals, incomplete_baskets })
      }
    }

    best = next
  }

  best.flat_map(by_stock => by_stock.values()).sorted()[0]
}

// Finds the best totals for each stock that an order could leave, and each choice of items to
// supply.
fn baskets(plan: Plan, at: Int, start: Map<Counts, Totals>) -> Map<(Counts, List<Bool>), Totals> {
  order = plan.wave.orders[at]
  nothing = counts_of(plan.wave, [])
  var best = Map.of_pairs(start.map((stock, totals) => ((stock, List<Bool>()), totals)))
  for position, item in order.items {
    var next = Map<(Counts, List<Bool>), Totals>()
    for (left, supplied), totals in best {
      for (way, rest) in choices(plan, order, item, left) + [(nothing, left)] {
        keep_best(
          edit next,
          (rest, supplied + [way != nothing]),
          totals.with_item(plan, order, item, way, plan.before[at][position]),
        )
      }
    }

    best = next
  }

  best
}

fn totals_of(plan: Plan, allocation: Allocation) -> Totals {
  var totals = Totals {}
  for at, basket in allocation {
    if basket.any(bundle => bundle.is_empty()) { totals.incomplete_baskets += 1 }
    for position, item in plan.wave.orders[at].items {
      taken = counts_of(plan.wave, basket[position])
      totals = totals.with_item(plan, plan.wave.orders[at], item, taken, plan.before[at][position])
    }
  }

  totals
}

// Takes the plan's packs from the shelves an item at a time, and returns what's left.
fn pick_by_the_rules(plan: Plan) -> Counts {
  var stock = full_stock(plan.wave)
  for at, order in plan.wave.orders {
    expect not splits_a_set(order, plan.after[at].map(bundle => not bundle.is_empty()))
    for position, bundle in plan.after[at] {
      if bundle.is_empty() { continue }
      taken = counts_of(plan.wave, bundle)
      options = Map.of_pairs(choices(plan, order, order.items[position], stock))
      expect options.has(taken)
      stock = options[taken]
    }
  }

  stock
}

// Says whether a tied set lacks more of some product than is left.
fn is_short(plan: Plan, order: Order, tie: Text?, left: Counts) -> Bool {
  lacking = order.items.filter(item => item.tie == tie and not is_sound(plan, order, item))
  tie is not none and any id, count in left { lacking.count(item => item.product == id) > count }
}

// The plan keeps the rules.

test "a plan keeps the rules, and wastes nothing that a shopper is waiting for" (seed: Int) {
  wave = small_wave(seed, each(close_sizes, sizes_with_tiny_packs))
  picked = each(wave, partly_picked(wave, seed), small_wave_under_way(seed))
  plan = plan_wave(each(picked, with_priorities(picked, seed)))
  left = pick_by_the_rules(plan)
  expect totals_of(plan, plan.after).incomplete_baskets
    <= totals_of(plan, plan.before).incomplete_baskets
  for at, order in plan.wave.orders {
    for position, item in order.items {
      if is_sound(plan, order, item) {
        expect plan.before[at][position] == item.picked
        if plan.after[at][position].is_empty() { expect is_short(plan, order, item.tie, left) }
        continue
      }

      if plan.after[at][position].is_empty() and item.tie is none {
        expect ways(plan.wave, plan.ratings, order, item, left).is_empty()
      }

      if plan.after[at][position].any(pick => pick.product != item.product) {
        expect left[item.product] == 0
      }
    }
  }
}

// The plan is the best possible. The search doesn't promise that of every wave, so these seeds are
// fixed.

test "the search finds the best possible totals for 300 small waves" {
  plan = plan_wave(small_wave(each(0..300)))
  expect totals_of(plan, plan.after) == best_possible(plan)
}

test "the search finds the best possible totals for 100 small waves with very small packs" {
  plan = plan_wave(small_wave(each(0..100), sizes_with_tiny_packs))
  expect totals_of(plan, plan.after) == best_possible(plan)
}

test "a better rating is found when the way to it starts with a change that gains nothing" {
  plan = plan_wave(small_wave(each(761, 1155, 2616, 2659)))
  expect totals_of(plan, plan.after) == best_possible(plan)
}

test "the search finds the best possible totals for 300 small waves that are partly picked" {
  plan = plan_wave(small_wave_under_way(each(0..300)))
  expect totals_of(plan, plan.after) == best_possible(plan)
}

test "the search finds the best possible totals for 400 small waves, most with priority orders" {
  seed = each(0..200)
  plan = plan_wave(with_priorities(each(small_wave(seed), small_wave_under_way(seed)), seed))
  expect totals_of(plan, plan.after) == best_possible(plan)
}

test "the search finds the best possible totals for 300 small waves with late priority orders" {
  plan = plan_wave(small_wave_with_late_priority(each(0..300)))
  expect totals_of(plan, plan.after) == best_possible(plan)
}
