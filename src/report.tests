import random
import ./plan { plan_wave }
import ./samples {
  order, order_of, partly_picked, picked, tied, with_priorities, with_priority, yogurt,
}
import ./wave { Wave }

fn named(take products: List<Product>, take orders: List<Order>) -> Wave {
  for id, edit product in products { product.sku = "p{id}" }
  for at, edit order in orders { order.id = "o{at}" }
  Wave { products, orders }
}

test "everyone who loses a complete basket is named, in arrival order" {
  // Each of the first shoppers has two tubs, and gives way to two who want one each.
  losers = each(2, 25)
  orders = List.filled(losers, order([0, 0])) + List.filled(2 * losers, order([0]))
  ids = List.filled_by(losers, at => "o{at}")
  expect report(plan_wave(named([yogurt(500, 2 * losers)], orders)))
    .ends_with("\n\nNo longer complete: {ids.join(", ")}\n")
}

test "a name can't put control characters in the list of those who lost out" {
  orders = [Order { ..order([0, 0]), id: "a\n\x1b" }, order([0]), order([0])]
  expect report(plan_wave(Wave { products: [yogurt(500, 2)], orders }))
    .ends_with("\nNo longer complete: a\u{fffd}\u{fffd}\n")
}

test "a name can't put control characters in the list of priority orders" {
  orders = [with_priority(Order { ..order([0]), id: "a\n\x1b" })]
  expect report(plan_wave(Wave { products: [yogurt(500, 0)], orders }))
    .ends_with("\n\nPriority orders not complete: a\u{fffd}\u{fffd}\n")
}

test "a name can't put control characters in the list of what's put back" {
  items = [picked(tied(0, "a\n\x1b"), [0]), tied(0, "a\n\x1b")]
  expect report(plan_wave(named([yogurt(500, 0)], [order_of(items)]))).lines()[2]
    == "o0     p0          1 x p0  tie: a\u{fffd}\u{fffd}"
}

test "an order's rows go by the first of each product's items that doesn't stay" {
  items = [picked(Item { product: 0 }, [0]), Item { product: 1 }, Item { product: 0 }]
  rows = cells(report(plan_wave(named([yogurt(500, 0), yogurt(9, 0)], [order_of(items)]))))
  expect rows[2..4].map(row => row[1]) == ["1 x p1", "1 x p0"]
}

// Orders repeat a product, have several ties, and often need small packs or go without.
fn short_wave(seed: Int) -> Wave {
  var rng = random.new(seed)
  sizes: List<u32> = [100, 200, 300, 500, 500]
  products = List.filled_by(5, _ => yogurt(sizes[rng.below(5)], rng.below(9)))
  orders = List.filled_by(rng.below(9), _ => Order {
    ..order([]),
    items: List.filled_by(rng.below(7), _ => {
      id = rng.below(5)
      if rng.chance(0.4) { tied(id, "t{rng.below(3)}") } else { Item { product: id } }
    }),
  })

  named(products, orders)
}

// The tests' own wording of what a basket has for some of its items.
fn expected_cell(wave: Wave, basket: Basket, positions: [Int]) -> Text {
  var taken = List.filled(wave.products.size, 0), missing = 0
  for at in positions {
    if basket[at].is_empty() { missing += 1 }
    for pick in basket[at] { taken[pick.product] += pick.count }
  }

  var parts = List<Text>()
  for id, count in taken {
    if count > 0 { parts.push("{count} x p{id}") }
  }

  if missing > 0 { parts.push("{missing} missing") }
  parts.join(", ")
}

// The tests' own reading of why a picked item goes back, if it does. Nobody has exclusions here.
fn expected_reason(plan: Plan, item: Item, bundle: Bundle) -> Text? {
  if item.picked.is_empty() { return none }
  ids = item.picked.flat_map(pick => List.filled(pick.count, pick.product))
  sizes = ids.map(id => Int(plan.wave.products[id].size)).sorted()
  wanted = plan.wave.products[item.product].size
  if ids.any(id => id != item.product and not plan.ratings[item.product].has(id)) {
    return "not accepted"
  }

  if sizes.sum() < wanted { return "too little" }
  if sizes.size > 6 or sizes[1..].sum() >= wanted { return "too many packs" }
  if bundle == item.picked { return none }

  expect bundle.is_empty()
  "tie: {item.tie else "none"}"
}

fn expected_put_back(plan: Plan) -> List<List<Text>> {
  var rows = List<List<Text>>()
  for at, order in plan.wave.orders {
    for position, item in order.items {
      reason = expected_reason(plan, item, plan.after[at][position]) else continue
      rows.push([order.id, "p{item.product}", expected_cell(plan.wave, [item.picked], [0]), reason])
    }
  }

  rows
}

fn expected_rows(plan: Plan, at: Int) -> List<List<Text>> {
  order = plan.wave.orders[at]
  due = List.filled_by(order.items.size, position => position).filter(position => {
    item = order.items[position]
    item.picked.is_empty() or expected_reason(plan, item, plan.after[at][position]) is not none
  })

  var rows = List<List<Text>>()
  for wanted in Set.of(due.map(position => order.items[position].product)) {
    positions = due.filter(position => order.items[position].product == wanted)
    var is_changed = false, ties = List<Text>()
    for position in positions {
      item = order.items[position]
      if not item.picked.is_empty() { is_changed = true }
      bundle = plan.after[at][position]
      if bundle != one_pack(wanted) or bundle != plan.before[at][position] { is_changed = true }
      if bundle.is_empty() and item.tie is some(tie) { ties.push_unique(tie) }
    }

    if not is_changed { continue }
    reason = if ties.is_empty() { "" } else { " (tie: {ties.join(", ")})" }
    rows.push([
      order.id,
      "{positions.size} x p{wanted}",
      expected_cell(plan.wave, plan.after[at], positions) + reason,
      expected_cell(plan.wave, plan.before[at], positions),
    ])
  }

  rows
}

fn cells(table: Str) -> List<List<Text>> {
  table.lines().map(line => {
    line.split_text("  ").filter(cell => not cell.is_blank()).map(cell => "{cell.trim()}")
  })
}

test "the report says just what the plan does" (seed: Int) {
  wave = each(short_wave(seed), partly_picked(short_wave(seed), seed))
  plan = plan_wave(each(wave, with_priorities(wave, seed)))
  orders = plan.wave.orders
  text = report(plan).strip_suffix("\n") else panic("the report ends its last line")
  var sections = text.split_text("\n\n").map(section => "{section}")

  returns = expected_put_back(plan)
  if not returns.is_empty() { expect cells(sections.remove(0))[2..] == returns }

  is_under_way = orders.any(order => order.items.any(item => not item.picked.is_empty()))
  (heading, due) = if is_under_way { ("Still due", " still due") } else { ("Ordered", "") }
  rows = List.filled_by(orders.size, at => expected_rows(plan, at)).flat_map(each => each)
  if rows.is_empty() {
    expect sections[0] == "No picking changes: pick everything{due} as ordered."
  } else {
    expect cells(sections[0])[0] == ["Picking changes (pick everything else{due} as ordered)"]
    expect cells(sections[0])[1] == ["Order", heading, "Pick", "Old allocation"]
    expect cells(sections[0])[2..] == rows
  }

  old_gaps = plan.before.map(basket => basket.count(bundle => bundle.is_empty()))
  new_gaps = plan.after.map(basket => basket.count(bundle => bundle.is_empty()))
  expect cells(sections[1]) == [
    ["Old", "New"],
    ["Complete baskets", "{old_gaps.count(n => n == 0)}", "{new_gaps.count(n => n == 0)}"],
    ["Missing items", "{old_gaps.sum()}", "{new_gaps.sum()}"],
  ]

  var losers = List<Text>(), to_ring = List<Text>()
  for at, order in orders {
    if old_gaps[at] == 0 and new_gaps[at] > 0 { losers.push(order.id) }
    if order.has_priority and new_gaps[at] > 0 { to_ring.push(order.id) }
  }

  var endings = List<Text>()
  if not losers.is_empty() { endings.push("No longer complete: {losers.join(", ")}") }
  if not to_ring.is_empty() {
    endings.push("Priority orders not complete: {to_ring.join(", ")}")
  }

  expect sections[2..] == endings
}
