// Who holds which packs while the search runs. Changes are tentative until they're kept.
import ../allocation { Allocation, Bundle }
import ../ties { without_partial_sets }
import ../wave { ProductId, Wave }
import ./needs { GroupId, Need, NeedId, Needs }
import ./offers { penalty_of }

// What's wrong with an allocation, most important first.
pub data Cost {
  priority_missing: Int = 0,  // Items that are missing from priority orders.
  incomplete_baskets: Int = 0,
  missing_items: Int = 0,
  put_back: Int = 0,  // Only the sound items, since the wrong ones go back in any case.
  penalty: Int = 0,
  changed_items: Int = 0,  // Those that differ from the old allocation.
}

pub Cost is Ordered

pub type Board {
  pub readonly bundles: List<Bundle>,       // By need.
  pub readonly left: List<Int>,             // By product.
  pub readonly holders: List<Set<NeedId>>,  // By product.
  pub readonly missing: List<Int>,          // By order.
  pub readonly cost: Cost,
  incomplete_at_start: Int = 0,
  undo_log: List<(NeedId, Bundle)> = [],
}

pub fn Board.new(wave: Wave, needs: [Need], start: Allocation) -> Board {
  var missing = List.filled(wave.orders.size, 0)
  for need in needs { missing[need.order] += 1 }

  sound_count = needs.sum(need => if need.leads_group { need.sound.count } else { 0 })
  var board = Board {
    bundles: List.filled(needs.size, Bundle()),
    left: wave.products.map(product => Int(product.stock)),
    holders: List.filled(wave.products.size, Set<NeedId>()),
    missing,
    cost: Cost {
      priority_missing: needs.sum(need => if need.has_priority {
        need.items_at_stake()
      } else {
        0
      }),
      incomplete_baskets: missing.count(count => count > 0),
      missing_items: needs.size + sound_count,
      put_back: sound_count,
      changed_items: needs.count(need => not need.old_bundle.is_empty()),
    },
  }

  for id, need in needs {
    _ = board.exchange(need, id, start[need.order][need.position])
  }

  board.incomplete_at_start = board.cost.incomplete_baskets
  board
}

// How many more baskets are complete than at the start. Rule 4 is broken if this is below 0.
pub fn Board.baskets_gained(self) -> Int { @incomplete_at_start - @cost.incomplete_baskets }

pub fn Board.is_supplied(self, id: NeedId) -> Bool { not @bundles[id].is_empty() }

pub fn Board.is_missing(self, needs: Needs, group: GroupId) -> Bool {
  not @is_supplied(needs.leader_of(group))
}

// Returns the groups that are missing but needn't be.
pub fn Board.missing_groups(self, needs: Needs) -> List<GroupId> {
  var missing = List<GroupId>()
  for id, group in needs.groups {
    if not group.is_hopeless and @is_missing(needs, id) { missing.push(id) }
  }

  missing
}

pub fn Board.incomplete_orders(self) -> List<Int> {
  List.filled_by(@missing.size, order => order).filter(order => @missing[order] > 0)
}

// Returns the orders that are incomplete but needn't be.
pub fn Board.completable_orders(self, needs: Needs) -> List<Int> {
  @incomplete_orders().filter(order => {
    not needs.groups_by_order[order].any(group => needs.groups[group].is_hopeless)
  })
}

pub fn Board.packs_held(self, id: NeedId, product: ProductId) -> Int {
  @bundles[id].sum(pick => if pick.product == product { Int(pick.count) } else { 0 })
}

// Puts the item's packs back on the shelves, and takes these in their place.
pub fn Board.give(edit self, needs: [Need], id: NeedId, take bundle: Bundle) {
  previous = @exchange(needs[id], id, bundle)
  @undo_log.push((id, previous))
}

pub fn Board.keep(edit self) { @undo_log.clear() }

// Returns a point in the tentative changes that `undo` can go back to.
pub fn Board.mark(self) -> Int { @undo_log.size }

pub fn Board.undo(edit self, needs: [Need], mark: Int = 0) {
  while @undo_log.size > mark and @undo_log.pop() is some((id, bundle)) {
    _ = @exchange(needs[id], id, bundle)
  }
}

fn Board.exchange(edit self, need: Need, id: NeedId, take bundle: Bundle) -> Bundle {
  @account_for(need, id, -1)
  previous = replace(edit @bundles[id], bundle)
  @account_for(need, id, 1)
  previous
}

// Adds the item's bundle to all the running totals if `sign` is 1, or removes it if that's -1.
fn Board.account_for(edit self, need: Need, id: NeedId, sign: Int) {
  if @bundles[id] != need.old_bundle { @cost.changed_items += sign }
  if @bundles[id].is_empty() { return }

  for pick in @bundles[id] {
    @left[pick.product] -= sign * pick.count
    if sign > 0 { @holders[pick.product].add(id) } else { @holders[pick.product].swap_remove(id) }
  }

  if @missing[need.order] == 0 { @cost.incomplete_baskets += 1 }
  @missing[need.order] -= sign
  if @missing[need.order] == 0 { @cost.incomplete_baskets -= 1 }

  @cost.missing_items -= sign * need.items_at_stake()
  if need.has_priority { @cost.priority_missing -= sign * need.items_at_stake() }
  @cost.penalty += sign * penalty_of(@bundles[id], need.offers)
  if need.leads_group {
    @cost.put_back -= sign * need.sound.count
    @cost.penalty += sign * need.sound.penalty
  }
}

// The sound items stay as picked, unless the rest of their tied set is missing.
pub fn Board.allocation(self, wave: Wave, needs: [Need]) -> Allocation {
  var baskets = wave.orders.map(order => order.items.map(item => item.picked))
  for id, need in needs { baskets[need.order][need.position] = @bundles[id] }
  without_partial_sets(wave, baskets)
}

// Adds the bundle to a count of each product's packs if `sign` is 1, or takes it away if that's -1.
pub fn add_packs(edit counts: [Int], bundle: Bundle, sign: Int) {
  for pick in bundle { counts[pick.product] += sign * pick.count }
}
