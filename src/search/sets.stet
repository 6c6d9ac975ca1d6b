// Brings in tied sets in place of lesser groups. A random move does that only if it picks a good
// holder for every one of the set's items, which for a large set is as good as never.
import ../allocation { Bundle }
import ./board { Board }
import ./needs { GroupId, NeedId, Needs, Weight }
import ./repack { Repacker }
import ./steps { Steps, steps_to_bundle, steps_to_file }

// Before any more groups are left out for a line, repacking gets this many steps, and more for each
// of the line's items.
const steps_per_line = 200

// Each goal also brings steps for its items, so that one huge set doesn't use up all that the
// others have.
const steps_per_goal_item = 20

// Some of an order's groups, which all have to end up supplied.
data Goal { groups: Set<GroupId>, missing: List<NeedId>, weight: Weight }

fn Goal.of(needs: Needs, board: Board, groups: [GroupId]) -> Goal? {
  if groups.any(group => needs.groups[group].is_hopeless) { return none }
  missing = groups.filter(group => board.is_missing(needs, group))
  Goal {
    groups: Set.of(groups),
    missing: missing.flat_map(group => needs.groups[group].needs),
    weight: Weight {
      has_priority: needs.has_priority(try missing.first()),
      items: missing.sum(group => needs.weight_of(group).items),
      put_back: missing.sum(group => needs.weight_of(group).put_back),
    },
  }
}

pub type SetPlacer { steps: Steps }

pub fn SetPlacer.new(steps: Int) -> SetPlacer { SetPlacer { steps: Steps.new(steps) } }

// Tries each tied set among these missing groups, the weightiest first. One that costs a basket may
// only pay if it completes its own, so that's tried too. The board must have no tentative changes.
pub fn SetPlacer.bring_in(edit self, needs: Needs, edit board: Board, missing: [GroupId]) {
  sets = missing.filter(group => needs.weight_of(group).items > 1)
  orders = Set.of(sets.map(set => needs.owner_of(set)))
  baskets = orders.map(order => needs.groups_by_order[order]).filter(groups => groups.size > 1)
  goals = sets.filter_map(set => Goal.of(needs, board, [set]))
    + baskets.filter_map(groups => Goal.of(needs, board, groups))
  for planned in reverse goals.sorted_by(goal => goal.weight) {
    if @steps.left() <= 0 { return }
    goal = Goal.of(needs, board, planned.groups.keys()) else continue
    @steps.allow(steps_per_goal_item * goal.missing.size)
    cost = board.cost
    is_met = @place(needs, edit board, goal)
    if not is_met or board.cost >= cost or board.baskets_gained() < 0 { board.undo(needs.all) }
    board.keep()
  }
}

// Whenever an item doesn't fit, this leaves out one more group, or up to as many items as it has so
// far. Those whose packs weren't needed then get them back.
fn SetPlacer.place(edit self, needs: Needs, edit board: Board, goal: Goal) -> Bool {
  var left_out = List<List<(NeedId, Bundle)>>(), items_left_out = 0
  for alike in needs.by_kind(goal.missing) {
    steps = steps_per_line + steps_per_goal_item * alike.size
    var repacker = Repacker.new(steps, seed: @steps.left())
    for id in alike {
      @steps.spend(steps_to_bundle(needs.all[id].offers.size))
      while not repacker.make_room(needs, edit board, id) {
        @steps.spend(repacker.steps.spent)
        rivals = first_groups(needs, @find_rivals(needs, board, goal, id), items_left_out)
        if rivals.is_empty() { return false }
        for rival in rivals { left_out.push(leave_out(needs, edit board, rival)) }
        items_left_out += rivals.sum(rival => needs.groups[rival].needs.size)
        repacker = Repacker.new(steps, seed: @steps.left())
      }
    }

    @steps.spend(repacker.steps.spent)
  }

  for had in reverse left_out { give_back(needs, edit board, had) }
  true
}

// Returns the first group, and those after it that fit within this many items.
fn first_groups(needs: Needs, groups: [GroupId], items: Int) -> List<GroupId> {
  var total = 0
  for at, group in groups {
    total += needs.groups[group].needs.size
    if at > 0 and total > items { return copy groups[..at] }
  }

  copy groups
}

// Returns what the group's items had.
fn leave_out(needs: Needs, edit board: Board, group: GroupId) -> List<(NeedId, Bundle)> {
  had = needs.groups[group].needs.map(id => (id, board.bundles[id]))
  for (id, _) in had { board.give(needs.all, id, []) }
  had
}

fn give_back(needs: Needs, edit board: Board, had: [(NeedId, Bundle)]) {
  mark = board.mark()
  for (id, bundle) in had { board.give(needs.all, id, bundle) }
  if had.any(((_, bundle)) => bundle.any(pick => board.left[pick.product] < 0)) {
    board.undo(needs.all, mark)
  }
}

// A lesser group that's in an item's way.
data Rival {
  group: GroupId,
  weight: Weight,
  breaks_basket: Bool,
  basket_holds: Int,  // How many items of the basket that it would break are in the way, or else 0.
}

// Lists the rivals of this item, cheapest to leave out first. Complete baskets come last, and among
// those the ones that hold most come first, so that few are broken. Later shoppers give way before
// earlier ones.
fn SetPlacer.find_rivals(
  edit self,
  needs: Needs,
  board: Board,
  goal: Goal,
  id: NeedId,
) -> List<GroupId> {
  // Any holder could be repacked with what its own rivals hold.
  kinds = needs.by_kind([id] + @holders_of_offers(needs, board, [id]))
  var groups = Set<GroupId>(), items_held = Map<Int, Int>()
  for holder in @holders_of_offers(needs, board, kinds.map(alike => alike[0])) {
    groups.add(needs.all[holder].group)
    items_held.increment(needs.all[holder].order)
  }

  var rivals = groups.filter_map(group => {
    weight = needs.weight_of(group)
    if weight >= goal.weight or goal.groups.has(group) { return none }
    order = needs.owner_of(group)
    breaks_basket = board.missing[order] == 0
    basket_holds = if breaks_basket { items_held[order] } else { 0 }
    Rival { group, weight, breaks_basket, basket_holds }
  })

  rivals.sort_by(rival => (rival.breaks_basket, -rival.basket_holds, rival.weight, -rival.group))
  rivals.map(rival => rival.group)
}

fn SetPlacer.holders_of_offers(
  edit self,
  needs: Needs,
  board: Board,
  ids: [NeedId],
) -> List<NeedId> {
  offered = ids.flat_map(id => needs.all[id].offers.map(offer => offer.product))
  holders = Set.of(offered).keys().flat_map(product => board.holders[product].keys())
  @steps.spend(steps_to_file(offered.size + holders.size))
  holders
}
