// Supplies baskets and tied sets at one pack an item. Which item should have which pack is a
// maximum flow, so this finds a way whenever there is one, however large the order is.
import graph { Network }
import ../allocation { one_pack }
import ../wave { ProductId }
import ./board { Board, add_packs }
import ./needs { NeedId, Needs }

// A tied set is tried by itself too, in case the rest of its basket can't be supplied.
pub fn match_baskets_and_sets(needs: Needs, edit board: Board) {
  baskets = board.completable_orders(needs).map(order => needs.of_order(order))
  supply_single_packs(needs, edit board, baskets)
  missing = board.missing_groups(needs).map(group => needs.groups[group].needs)
  supply_single_packs(needs, edit board, missing.filter(ids => ids.size > 1))
}

// Supplies each list of items whole or not at all. It may use its own packs and those on the
// shelves, so nobody else is affected.
fn supply_single_packs(needs: Needs, edit board: Board, lists: [List<NeedId>]) {
  var usable = copy board.left
  for ids in lists {
    for id in ids { add_packs(edit usable, board.bundles[id], 1) }
    if match_packs(needs, ids, usable) is some(packs) {
      for (id, product) in packs { board.give(needs.all, id, one_pack(product)) }
    }

    for id in ids { add_packs(edit usable, board.bundles[id], -1) }
  }

  board.keep()
}

// Finds a pack that's large enough for every one of these items.
fn match_packs(needs: Needs, ids: [NeedId], usable: [Int]) -> List<(NeedId, ProductId)>? {
  var kinds = needs.by_kind(ids)
  choices = kinds.map(alike => {
    need = needs.all[alike[0]]
    need.offers.filter(offer => offer.size >= need.size and usable[offer.product] > 0)
  })

  if choices.any(offers => offers.is_empty()) { return none }

  // Items flow from the source to their kind, then to a product, and then to the sink. The kinds
  // are the first nodes, and the products are the last.
  source = kinds.size
  sink = source + 1
  var products = Set<ProductId>(), edges = List<(Int, Int)>(), capacities = List<u32>()
  for kind, offers in choices {
    for offer in offers {
      products.add(offer.product)
      position = products.position(offer.product) else panic("it was just added")
      edges.push((kind, sink + 1 + position))
      capacities.push(u32(kinds[kind].size))
    }
  }

  for kind, alike in kinds {
    edges.push((source, kind))
    capacities.push(u32(alike.size))
  }

  for position, product in products.keys() {
    edges.push((sink + 1 + position, sink))
    capacities.push(u32(usable[product]))
  }

  network = Network.from_edges(sink + 1 + products.size, edges) else panic("all edges join nodes")
  flow = network.max_flow(source, sink, capacities)
  if flow.total < ids.size { return none }

  var packs = List<(NeedId, ProductId)>()
  for edge, (from, to) in edges {
    if from >= source { break }
    for _ in 0..flow.edge_flows[edge] {
      id = kinds[from].pop() else panic("no more flows from a kind than its items")
      packs.push((id, products.key_at(to - sink - 1)))
    }
  }

  packs
}
