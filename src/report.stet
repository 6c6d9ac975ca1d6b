// Writes a plan out for the pickers.
import printf
import unicode
import ./allocation { Basket, complete_baskets, is_complete, missing_items, one_pack }
import ./plan { Plan }
import ./wave { Order, Product, ProductId }

pub fn report(plan: Plan) -> Text {
  "{picking_changes(plan)}\n{comparison(plan)}{setbacks(plan)}"
}

// Has a row for each product in an order that either allocation doesn't simply supply.
fn picking_changes(plan: Plan) -> Text {
  products = plan.wave.products
  var rows: List<List<Text>> = [["Order", "Ordered", "Pick", "Old allocation"]]
  for at, order in plan.wave.orders {
    before = plan.before[at]
    after = plan.after[at]
    for wanted, items in items_by_product(order) {
      as_ordered = one_pack(wanted)
      if items.all(item => before[item] == as_ordered and after[item] == as_ordered) { continue }

      rows.push([
        order.id,
        packs(items.size, products[wanted]),
        describe(products, after, items) + unmet_ties(order, after, items),
        describe(products, before, items),
      ])
    }
  }

  if rows.size == 1 { return "No picking changes: pick everything as ordered.\n" }
  "Picking changes (pick everything else as ordered)\n{unicode.format_table(rows, [])}"
}

fn items_by_product(order: Order) -> Map<ProductId, List<Int>> {
  var positions = Map<ProductId, List<Int>>()
  for at, item in order.items { positions.get_or_insert(item.product, []).push(at) }
  positions
}

fn packs(count: Int, product: Product) -> Text { "{count} x {product.sku}" }

// Adds up what a basket has for some of its items, as in "2 x small-tub, 1 missing".
fn describe(products: [Product], basket: Basket, items: [Int]) -> Text {
  var counts = Map<ProductId, Int>()
  for item in items {
    for pick in basket[item] { counts.get_or_insert(pick.product, 0) += pick.count }
  }

  var parts = counts.keys().sorted().map(id => packs(counts[id], products[id]))
  missing = items.count(item => basket[item].is_empty())
  if missing > 0 { parts.push("{missing} missing") }
  parts.join(", ")
}

// Tells the picker why an item is left out although it may be on the shelf.
fn unmet_ties(order: Order, basket: Basket, items: [Int]) -> Text {
  missing = items.filter(item => basket[item].is_empty())
  ties = Set.of(missing.filter_map(item => order.items[item].tie))
  if ties.is_empty() { "" } else { " (tie: {ties.keys().join(", ")})" }
}

fn comparison(plan: Plan) -> Text {
  rows: List<List<Text>> = [
    ["", "Old", "New"],
    ["Complete baskets", "{complete_baskets(plan.before)}", "{complete_baskets(plan.after)}"],
    ["Missing items", "{missing_items(plan.before)}", "{missing_items(plan.after)}"],
  ]

  unicode.format_table(rows, [:left, :right, :right])
}

// Names the shoppers who lost out, since the totals alone would hide them.
fn setbacks(plan: Plan) -> Text {
  var ids = List<Text>()
  for at, order in plan.wave.orders {
    if is_complete(plan.before[at]) and not is_complete(plan.after[at]) { ids.push(order.id) }
  }

  if ids.is_empty() { return "" }
  "\nNo longer complete: {printf.replace_control_chars(ids.join(", "))}\n"
}
