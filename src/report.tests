import random
import ./plan { plan_wave }
import ./samples { order, tied, yogurt }
import ./wave { Wave }

fn named(take products: List<Product>, take orders: List<Order>) -> Wave {
  for id, edit product in products { product.sku = "p{id}" }
  for at, edit order in orders { order.id = "o{at}" }
  Wave { products, orders }
}

test "everyone who loses a complete basket is named, in arrival order" {
  // Each of the first shoppers has two tubs, and gives way to two who want one each.
  losers = each(2, 25)
  orders = List.filled(losers, order([0, 0])) + List.filled(2 * losers, order([0]))
  ids = List.filled_by(losers, at => "o{at}")
  expect report(plan_wave(named([yogurt(500, 2 * losers)], orders)))
    .ends_with("\n\nNo longer complete: {ids.join(", ")}\n")
}

test "a name can't put control characters in the list of those who lost out" {
  orders = [Order { ..order([0, 0]), id: "a\n\x1b" }, order([0]), order([0])]
  expect report(plan_wave(Wave { products: [yogurt(500, 2)], orders }))
    .ends_with("\nNo longer complete: a\u{fffd}\u{fffd}\n")
}

// Orders repeat a product, have several ties, and often need small packs or go without.
fn short_wave(seed: Int) -> Wave {
  var rng = random.new(seed)
  sizes: List<u32> = [100, 200, 300, 500, 500]
  products = List.filled_by(5, _ => yogurt(sizes[rng.below(5)], rng.below(9)))
  orders = List.filled_by(rng.below(9), _ => Order {
    ..order([]),
    items: List.filled_by(rng.below(7), _ => {
      id = rng.below(5)
      if rng.chance(0.4) { tied(id, "t{rng.below(3)}") } else { Item { product: id } }
    }),
  })

  named(products, orders)
}

// The tests' own wording of what a basket has for one product of an order.
fn expected_cell(wave: Wave, order: Order, basket: Basket, wanted: ProductId) -> Text {
  var taken = List.filled(wave.products.size, 0), missing = 0
  for at, item in order.items {
    if item.product != wanted { continue }
    if basket[at].is_empty() { missing += 1 }
    for pick in basket[at] { taken[pick.product] += pick.count }
  }

  var parts = List<Text>()
  for id, count in taken {
    if count > 0 { parts.push("{count} x p{id}") }
  }

  if missing > 0 { parts.push("{missing} missing") }
  parts.join(", ")
}

fn expected_rows(plan: Plan, at: Int) -> List<List<Text>> {
  order = plan.wave.orders[at]
  var rows = List<List<Text>>()
  for wanted in Set.of(order.items.map(item => item.product)) {
    var is_changed = false, ties = List<Text>()
    for position, item in order.items {
      if item.product != wanted { continue }
      bundle = plan.after[at][position]
      if bundle != one_pack(wanted) or bundle != plan.before[at][position] { is_changed = true }
      if bundle.is_empty() and item.tie is some(tie) { ties.push_unique(tie) }
    }

    if not is_changed { continue }
    reason = if ties.is_empty() { "" } else { " (tie: {ties.join(", ")})" }
    rows.push([
      order.id,
      "{order.items.count(item => item.product == wanted)} x p{wanted}",
      expected_cell(plan.wave, order, plan.after[at], wanted) + reason,
      expected_cell(plan.wave, order, plan.before[at], wanted),
    ])
  }

  rows
}

fn cells(table: Str) -> List<List<Text>> {
  table.lines().map(line => {
    line.split_text("  ").filter(cell => not cell.is_blank()).map(cell => "{cell.trim()}")
  })
}

test "the report says just what the plan does" (seed: Int) {
  plan = plan_wave(short_wave(seed))
  orders = plan.wave.orders
  sections = report(plan).split_text("\n\n").map(section => "{section}")

  rows = List.filled_by(orders.size, at => expected_rows(plan, at)).flat_map(each => each)
  if rows.is_empty() {
    expect sections[0] == "No picking changes: pick everything as ordered."
  } else {
    expect cells(sections[0])[2..] == rows
  }

  old_gaps = plan.before.map(basket => basket.count(bundle => bundle.is_empty()))
  new_gaps = plan.after.map(basket => basket.count(bundle => bundle.is_empty()))
  expect cells(sections[1]) == [
    ["Old", "New"],
    ["Complete baskets", "{old_gaps.count(n => n == 0)}", "{new_gaps.count(n => n == 0)}"],
    ["Missing items", "{old_gaps.sum()}", "{new_gaps.sum()}"],
  ]

  var losers = List<Text>()
  for at, order in orders {
    if old_gaps[at] == 0 and new_gaps[at] > 0 { losers.push(order.id) }
  }

  if losers.is_empty() {
    expect sections.size == 2
  } else {
    expect sections[2..] == ["No longer complete: {losers.join(", ")}\n"]
  }
}
