// Writes a plan out for the pickers.
import printf
import unicode
import ./allocation { Basket, Bundle, complete_baskets, is_complete, missing_items, one_pack }
import ./plan { Plan }
import ./rules { packs_in }
import ./totes { find_fault, is_sound, may_stay }
import ./wave { Item, Order, Product, ProductId }

pub fn report(plan: Plan) -> Text {
  // The totals alone would hide the shoppers who lost out, and those whom the store has to ring.
  setbacks = name_orders("No longer complete", no_longer_complete(plan))
  to_ring = name_orders("Priority orders not complete", incomplete_priority_orders(plan))
  "{put_back(plan)}{picking_changes(plan)}\n{comparison(plan)}{setbacks}{to_ring}"
}

spec fn stays_as_picked(plan: Plan, at: Int, position: Int) -> Bool {
  plan.wave.orders.get(at) is some(order)
    and order.items.get(position) is some(item)
    and is_sound(plan.wave, plan.ratings, order, item)
    and plan.after[at][position] == item.picked
}

// Says which of an order's items stay in its tote, just as they were picked.
fn staying_items(plan: Plan, at: Size) -> List<Bool> {
  require at < plan.wave.orders.size
  claim result.size == plan.wave.orders[at].items.size
  claim every position, stays in result { stays == stays_as_picked(plan, at, position) }

  order = plan.wave.orders[at]
  List.filled_by(order.items.size, position => {
    not plan.after[at][position].is_empty()
      and may_stay(plan.wave, plan.ratings, order, order.items[position])
  })
}

fn put_back(plan: Plan) -> Text {
  products = plan.wave.products
  var rows: List<List<Text>> = [["Order", "Picked for", "Packs", "Why"]]
  for at, order in plan.wave.orders {
    for position in leaving_items(plan, at) {
      item = order.items[position]
      rows.push([
        order.id,
        products[item.product].sku,
        describe(products, [item.picked], [0]),
        why_put_back(plan, order, item),
      ])
    }
  }

  if rows.size == 1 { "" } else { "Put back\n{unicode.format_table(rows, [])}\n" }
}

// Returns the positions of an order's items that have to leave its tote.
fn leaving_items(plan: Plan, at: Size) -> List<Int> {
  require at < plan.wave.orders.size
  claim result == range_list(0, plan.wave.orders[at].items.size).filter(position => {
    plan.wave.orders[at].items[position].picked.size > 0 and not stays_as_picked(plan, at, position)
  })

  stays = staying_items(plan, at)
  var positions = List<Int>()
  for position, item in plan.wave.orders[at].items {
    if not item.picked.is_empty() and not stays[position] { positions.push(position) }
  }

  positions
}

fn why_put_back(plan: Plan, order: Order, item: Item) -> Text {
  if find_fault(plan.wave, plan.ratings, order, item) is some(fault) { return fault.reason }
  tie = item.tie else panic("a sound item is only put back with its tied set")
  "tie: {tie}"
}

// Has a row for each product in an order that either allocation doesn't simply supply, or that had
// an item put back.
fn picking_changes(plan: Plan) -> Text {
  products = plan.wave.products
  is_under_way = plan.wave.orders.any(order => order.items.any(item => not item.picked.is_empty()))
  (heading, due) = if is_under_way { ("Still due", " still due") } else { ("Ordered", "") }
  var rows: List<List<Text>> = [["Order", heading, "Pick", "Old allocation"]]
  for at, order in plan.wave.orders {
    before = plan.before[at]
    after = plan.after[at]
    for wanted, items in changed_products(order, before, after, staying_items(plan, at)) {
      rows.push([
        order.id,
        packs(items.size, products[wanted]),
        describe(products, after, items) + unmet_ties(order, after, items),
        describe(products, before, items),
      ])
    }
  }

  if rows.size == 1 {
    return "No picking changes: pick everything{due} as ordered.\n"
  }

  "Picking changes (pick everything else{due} as ordered)\n{unicode.format_table(rows, [])}"
}

// Where a product is among an order's first `count` items, apart from those that stay.
spec fn positions_of(order: Order, stays: [Bool], product: Int, count: Int) -> [Int] {
  range_list(0, count)
    .filter(at => order.items.get(at)?.product == product and stays.get(at) == false)
}

spec fn is_as_ordered(item: Item, bundle: Bundle) -> Bool {
  bundle.size == 1 and bundle[0].product == item.product and bundle[0].count == 1
}

// Returns the products that need a row, each with the positions of its items that don't stay. A
// picker takes whatever has no row as ordered, so a row that's left out would overdraw the stock.
fn changed_products(
  order: Order,
  before: Basket,
  after: Basket,
  stays: [Bool],
) -> Map<ProductId, List<Int>> {
  require before.size == order.items.size and after.size == order.items.size
  require stays.size == order.items.size
  claim every id: ProductId {
    result.has(id) == any at, item in order.items {
      item.product == id
        and not stays[at]
        and (item.picked.size > 0
          or not (is_as_ordered(item, before[at]) and is_as_ordered(item, after[at])))
    }
  }

  claim every id, items in result { items == positions_of(order, stays, id, order.items.size) }

  var changed = items_by_product(order, stays)
  changed.retain((wanted, items) => {
    as_ordered = one_pack(wanted)
    items.any(item => {
      not order.items[item].picked.is_empty()
        or before[item] != as_ordered
        or after[item] != as_ordered
    })
  })

  changed
}

fn items_by_product(order: Order, stays: [Bool]) -> Map<ProductId, List<Int>> {
  require stays.size == order.items.size
  claim every id: ProductId {
    result.has(id) == any at, item in order.items { item.product == id and not stays[at] }
  }

  claim every id, items in result { items == positions_of(order, stays, id, order.items.size) }

  var positions = Map<ProductId, List<Int>>()
  for at, item in order.items {
    invariant every id: ProductId {
      match positions.get(id) {
        some(found) => found == positions_of(order, stays, id, at)
        none => positions_of(order, stays, id, at).size == 0
      }
    }

    if not stays[at] { positions.get_or_insert(item.product, []).push(at) }
  }

  positions
}

fn packs(count: Int, product: Product) -> Text { "{count} x {product.sku}" }

// Adds up what a basket has for some of its items, as in "2 x small-tub, 1 missing".
fn describe(products: [Product], basket: Basket, items: [Int]) -> Text {
  counts = count_packs(basket, items)
  var parts = counts.keys().sorted().map(id => packs(counts[id], products[id]))
  missing = items.count(item => basket[item].is_empty())
  if missing > 0 { parts.push("{missing} missing") }
  parts.join(", ")
}

fn count_packs(basket: Basket, items: [Int]) -> Map<ProductId, Int> {
  require every item in items { 0 <= item < basket.size }
  claim every id: ProductId {
    (result.get(id) else 0) == items.sum(item => packs_in(basket[item], id))
  }

  var counts = Map<ProductId, Int>()
  for item in items {
    for pick in basket[item] { counts.get_or_insert(pick.product, 0) += pick.count }
  }

  counts
}

// Tells the picker why an item is left out although it may be on the shelf.
fn unmet_ties(order: Order, basket: Basket, items: [Int]) -> Text {
  missing = items.filter(item => basket[item].is_empty())
  ties = Set.of(missing.filter_map(item => order.items[item].tie))
  if ties.is_empty() { "" } else { " (tie: {ties.keys().join(", ")})" }
}

fn comparison(plan: Plan) -> Text {
  rows: List<List<Text>> = [
    ["", "Old", "New"],
    ["Complete baskets", "{complete_baskets(plan.before)}", "{complete_baskets(plan.after)}"],
    ["Missing items", "{missing_items(plan.before)}", "{missing_items(plan.after)}"],
  ]

  unicode.format_table(rows, [:left, :right, :right])
}

fn name_orders(heading: Str, ids: [Text]) -> Text {
  if ids.is_empty() { return "" }
  "\n{heading}: {printf.replace_control_chars(ids.join(", "))}\n"
}

spec fn has_lost_out(before: Basket, after: Basket) -> Bool {
  (every bundle in before { bundle.size > 0 }) and any bundle in after { bundle.size == 0 }
}

fn no_longer_complete(plan: Plan) -> List<Text> {
  claim result
    == range_list(0, plan.wave.orders.size)
      .filter(at => has_lost_out(plan.before[at], plan.after[at]))
      .map(at => plan.wave.orders[at].id)

  var ids = List<Text>()
  for at, order in plan.wave.orders {
    if is_complete(plan.before[at]) and not is_complete(plan.after[at]) { ids.push(order.id) }
  }

  ids
}

fn incomplete_priority_orders(plan: Plan) -> List<Text> {
  claim result
    == range_list(0, plan.wave.orders.size)
      .filter(
        at => plan.wave.orders[at].has_priority
          and any bundle in plan.after[at] { bundle.size == 0 }
      )
      .map(at => plan.wave.orders[at].id)

  var ids = List<Text>()
  for at, order in plan.wave.orders {
    if order.has_priority and not is_complete(plan.after[at]) { ids.push(order.id) }
  }

  ids
}
