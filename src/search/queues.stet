// Who is waiting for each product, and which complete baskets are in a priority order's way.
import random { Rng }
import ../wave { ProductId }
import ./board { Board }
import ./moves { Mover, Queues }
import ./needs { GroupId, Needs }

// The waiting lists have an entry for each offer of each missing item. Past about this many,
// they're made from a sample of those items.
const max_waiting_entries = 200_000

// For each product, lists the missing groups that could use it.
pub fn waiting_lists(
  needs: Needs,
  missing: [GroupId],
  edit rng: Rng,
) -> Map<ProductId, List<GroupId>> {
  var ids = missing.flat_map(group => needs.groups[group].needs)
  entries = ids.sum(id => needs.all[id].offers.size)
  if entries > max_waiting_entries {
    rng.shuffle(edit ids)
    ids.truncate((ids.size * max_waiting_entries).ceil_div(entries))
  }

  var waiting = Map<ProductId, List<GroupId>>()
  for id in ids {
    need = needs.all[id]
    for offer in need.offers { waiting.get_or_insert(offer.product, []).push(need.group) }
  }

  waiting
}

// Those who are nearest to a complete basket are served first, and then the earlier shoppers.
pub fn priority_queues(needs: Needs, board: Board, missing: [GroupId], edit rng: Rng) -> Queues {
  var groups = missing.filter(group => needs.has_priority(group))
  groups.sort_by_int(group => board.missing[needs.owner_of(group)])
  waiting_lists(needs, groups.reversed(), edit rng)
}

// For each complete basket without priority, counts its items whose packs are waited for, if any.
pub fn baskets_in_the_way(needs: Needs, board: Board, queues: Queues) -> Map<Int, Int> {
  var counts = Map<Int, Int>()
  if queues.is_empty() { return counts }
  for id, need in needs.all {
    if need.has_priority or board.missing[need.order] > 0 { continue }
    if board.bundles[id].any(pick => queues.has(pick.product)) { counts.increment(need.order) }
  }

  counts
}

// Asks each complete basket without priority to give way. Only so many can, so those with the most
// items that are waited for go first, and then later shoppers before earlier ones. It stops once
// the mover has overrun its steps.
pub fn give_way_in_turn(needs: Needs, edit mover: Mover) {
  missing = mover.board.missing_groups(needs)
  var queues = priority_queues(needs, mover.board, missing, edit mover.rng)
  counts = baskets_in_the_way(needs, mover.board, queues)
  for order in counts.keys().sorted_by(order => (-counts[order], -order)) {
    if mover.steps.left() < 0 { return }
    cost = mover.board.cost
    mover.give_way(needs, order, edit queues)
    helps = mover.board.cost.priority_missing < cost.priority_missing
    if not helps or mover.board.baskets_gained() < 0 { mover.board.undo(needs.all) }
    mover.board.keep()
  }
}
