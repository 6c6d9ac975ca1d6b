// Completes baskets and supplies priority orders with spare packs: those on the shelves, and those
// in baskets that are incomplete anyway and have no priority. Taking them can't cost anyone a
// complete basket.
import ./board { Board, add_packs }
import ./needs { NeedId, Needs }
import ./offers { make_bundle }

// Priority orders go first, and then those with the fewest items missing. The board must have no
// tentative changes.
pub fn share_out_spare_packs(needs: Needs, edit board: Board) {
  in_turn = board.incomplete_orders().sorted_by(order => board.missing[order])
  ordinary = in_turn.filter(order => not needs.priority_by_order[order])
  var spare = copy board.left
  for id in ordinary.flat_map(order => needs.of_order(order)) {
    add_packs(edit spare, board.bundles[id], 1)
  }

  // A priority order takes what it can, once those that can be completed have been.
  priority = in_turn.filter(order => needs.priority_by_order[order])
  for order in priority {
    _ = try_to_supply(needs, edit board, edit spare, needs.of_order(order))
  }

  for group in priority.flat_map(order => needs.groups_by_order[order]) {
    _ = try_to_supply(needs, edit board, edit spare, needs.groups[group].needs)
  }

  for order in ordinary { try_to_complete(needs, edit board, edit spare, order) }
  cover_overdrafts(needs, edit board, ordinary.filter(order => board.missing[order] > 0))
  board.keep()
}

// Completes a basket whose own packs are among the spare ones, if it can.
fn try_to_complete(needs: Needs, edit board: Board, edit spare: [Int], order: Int) {
  ids = needs.of_order(order)

  // The basket keeps what it has, unless that has just gone to another.
  for id in ids {
    if board.bundles[id].any(pick => spare[pick.product] < pick.count) {
      board.give(needs.all, id, [])
    }

    add_packs(edit spare, board.bundles[id], -1)
  }

  held = ids.flat_map(id => board.bundles[id])
  if not try_to_supply(needs, edit board, edit spare, ids) { add_packs(edit spare, held, 1) }
}

// Supplies all of these items that are missing, or else undoes every tentative change. This
// overdraws the shelves by the packs that other baskets will have to give up.
fn try_to_supply(needs: Needs, edit board: Board, edit spare: [Int], ids: [NeedId]) -> Bool {
  missing = ids.filter(id => not board.is_supplied(id))
  for id in missing {
    bundle = make_bundle(needs.all[id].size, needs.all[id].offers, spare) else {
      for each in missing { add_packs(edit spare, board.bundles[each], 1) }
      board.undo(needs.all)
      return false
    }

    add_packs(edit spare, bundle, -1)
    board.give(needs.all, id, bundle)
  }

  board.keep()
  true
}

// Takes overdrawn products back from these orders: single items before tied sets, sets with less
// to put back before those with more, and later shoppers before earlier ones.
fn cover_overdrafts(needs: Needs, edit board: Board, orders: [Int]) {
  groups = orders.flat_map(order => needs.groups_by_order[order])
  for group in groups.sorted_by(group => (needs.weight_of(group), -group)) {
    ids = needs.groups[group].needs
    if ids.any(id => board.bundles[id].any(pick => board.left[pick.product] < 0)) {
      for id in ids { board.give(needs.all, id, []) }
    }
  }
}
