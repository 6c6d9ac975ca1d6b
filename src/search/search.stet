// Looks for a better allocation, by trying random moves and keeping those that are no worse.
// Finding the best one is NP-hard, so this may miss it. Nothing here is trusted, since plan.stet
// checks the answer.
import random { Rng }
import ../allocation { Allocation, Bundle }
import ../ties { without_partial_sets }
import ../wave { ProductId, Ratings, Wave }
import ./board { Board, Cost }
import ./matching { supply_single_packs }
import ./moves { Mover, Queues }
import ./needs { GroupId, Need, NeedId, Needs }
import ./repack { Repacker }
import ./rings { undo_rings }
import ./sets { SetPlacer }
import ./spare { share_out_spare_packs }

// The early stages ignore the lesser costs, so that those can't block a move that leads on to a
// gain. They also leave changes that gained nothing, which the last stage takes back.
table Stage | steps_per_problem: Int {
  baskets   | 400
  items     | 400
  ratings   | 200
  all_aims  | 200
  changes   | 40
}

// Returns the cost without the parts that this stage ignores.
fn Stage.rank(self, cost: Cost) -> Cost {
  match self {
    :baskets => Cost { ..cost, missing_items: 0, put_back: 0, penalty: 0, changed_items: 0 }
    :items => Cost { ..cost, put_back: 0, penalty: 0, changed_items: 0 }
    :ratings => Cost { ..cost, changed_items: 0 }
    :all_aims | :changes => cost
  }
}

const rounds_per_stage = 20

// A round has steps for at most this many things that could improve. So a large wave gets fewer
// steps for each, and still ends in seconds.
const max_problems = 1000

// A tiny wave gets the steps for this many, since its best plan may hang on one unlikely move.
const min_problems = 16

// A round's waiting lists have an entry for each offer of each missing item. Past about this many,
// they're made from a sample of those items.
const max_waiting_entries = 200_000

// Baskets are asked in turn to give way for this many steps between stages. Only a huge wave with
// hundreds of substitutes needs more, and random moves do the rest.
const max_steps_giving_way = 1_000_000

// Between stages, repacking and bringing in tied sets each have this many steps for every item, up
// to the limit on problems.
const pass_steps_per_item = 300

// What a move sets out to improve.
type Target =
  | basket(order: Int)
  | group(GroupId)
  | give_way(order: Int)
  | upgrade(NeedId)
  | restore(GroupId)

// With no clock and no fresh random numbers, the same wave always gets the same answer.
pub fn reallocate(
  wave: Wave,
  ratings: Ratings,
  before: Allocation,
  problem_limit: Int = max_problems,
) -> Allocation uses nothing {
  needs = Needs.of(wave, ratings, before)
  var mover = Mover.new(Board.new(wave, needs.all, without_partial_sets(wave, before)))
  steps = pass_steps_per_item * min(needs.all.size, problem_limit)
  make_sure_gains(needs, edit mover, steps, repacks: true)
  start = copy mover.board
  for stage in Stage.all {
    run_stage(needs, edit mover, stage, problem_limit)

    // Repacking ignores the lesser costs too, so it needs the later stages to tidy up after it.
    make_sure_gains(needs, edit mover, steps, repacks: stage is :baskets | :items)
  }

  // The early stages may have given up more than the later ones won back.
  (if mover.board.cost < start.cost { mover.board } else { start }).allocation(wave, needs.all)
}

// Makes the gains that take no search, since random moves overlook many in a large wave. Each gain
// may free packs for another, so this repeats until there are none.
fn make_sure_gains(needs: Needs, edit mover: Mover, steps: Int = 0, repacks: Bool = false) {
  mover.steps.set_left(max_steps_giving_way)
  var repacker = Repacker.new(steps, seed: mover.steps.spent), placer = SetPlacer.new(steps)
  loop {
    cost = mover.board.cost
    share_out_spare_packs(needs, edit mover.board)
    match_baskets_and_sets(needs, edit mover.board)
    give_way_in_turn(needs, edit mover)
    undo_rings(needs, edit mover.board)
    for group in 0..needs.groups.size { mover.supply_from_shelves(needs, group) }
    mover.board.keep()
    if repacks {
      repacker.supply(needs, edit mover.board, mover.board.missing_groups(needs))
    }

    placer.bring_in(needs, edit mover.board, mover.board.missing_groups(needs))
    for id in 0..needs.all.size { mover.upgrade_from_shelves(needs, id) }
    mover.board.keep()
    if mover.board.cost == cost { return }
  }
}

fn match_baskets_and_sets(needs: Needs, edit board: Board) {
  baskets = board.completable_orders(needs).map(order => needs.of_order(order))
  supply_single_packs(needs, edit board, baskets)
  missing = board.missing_groups(needs).map(group => needs.groups[group].needs)
  supply_single_packs(needs, edit board, missing.filter(ids => ids.size > 1))
}

// Asks each complete basket without priority to give way. Only so many can, so those with the most
// items that are waited for go first, and then later shoppers before earlier ones.
fn give_way_in_turn(needs: Needs, edit mover: Mover) {
  missing = mover.board.missing_groups(needs)
  var queues = priority_queues(needs, mover.board, missing, edit mover.rng)
  counts = baskets_in_the_way(needs, mover.board, queues)
  for order in counts.keys().sorted_by(order => (-counts[order], -order)) {
    if mover.steps.left() < 0 { return }
    cost = mover.board.cost
    mover.give_way(needs, order, edit queues)
    helps = mover.board.cost.priority_missing < cost.priority_missing
    if not helps or mover.board.baskets_gained() < 0 { mover.board.undo(needs.all) }
    mover.board.keep()
  }
}

// Those who are nearest to a complete basket are served first, and then the earlier shoppers.
fn priority_queues(needs: Needs, board: Board, missing: [GroupId], edit rng: Rng) -> Queues {
  var groups = missing.filter(group => needs.has_priority(group))
  groups.sort_by_int(group => board.missing[needs.owner_of(group)])
  waiting_lists(needs, groups.reversed(), edit rng)
}

// For each complete basket without priority, counts its items whose packs are waited for, if any.
fn baskets_in_the_way(needs: Needs, board: Board, queues: Queues) -> Map<Int, Int> {
  var counts = Map<Int, Int>()
  if queues.is_empty() { return counts }
  for id, need in needs.all {
    if need.has_priority or board.missing[need.order] > 0 { continue }
    if board.bundles[id].any(pick => queues.has(pick.product)) { counts.increment(need.order) }
  }

  counts
}

fn run_stage(needs: Needs, edit mover: Mover, stage: Stage, problem_limit: Int) {
  // One move on a huge order can overrun its round, and the later rounds then make up for that.
  mover.steps.set_left(0)
  for _ in 0..rounds_per_stage {
    missing = mover.board.missing_groups(needs)
    var queues = priority_queues(needs, mover.board, missing, edit mover.rng)
    targets = find_targets(needs, mover.board, stage, missing, queues)
    if targets.is_empty() { return }

    incomplete = mover.board.completable_orders(needs)
    waiting = waiting_lists(needs, missing, edit mover.rng)
    problems = max(max(targets.size, missing.size), min_problems)
    mover.steps.allow(stage.steps_per_problem * min(problems, problem_limit))
    while mover.steps.left() > 0 {
      rank = stage.rank(mover.board.cost)
      match targets[mover.rng.below(targets.size)] {
        :basket(order) => mover.supply(needs, needs.groups_by_order[order])
        :group(group) => mover.supply(needs, [group])
        :give_way(order) => mover.give_way(needs, order, edit queues)
        :upgrade(id) => mover.upgrade(needs, id)
        :restore(group) => mover.restore(needs, group)
      }

      mover.pass_on_freed(needs, waiting)

      // A move that serves priority orders may cost a basket too many, and another may win it back.
      while mover.board.baskets_gained() < 0
          and mover.board.cost.priority_missing < rank.priority_missing
          and not incomplete.is_empty() {
        gained = mover.board.baskets_gained()
        mover.supply(needs, needs.groups_by_order[incomplete[mover.rng.below(incomplete.size)]])
        mover.pass_on_freed(needs, waiting)
        if mover.board.baskets_gained() <= gained { break }
      }

      if mover.board.baskets_gained() < 0 or stage.rank(mover.board.cost) > rank {
        mover.board.undo(needs.all)
      }

      mover.board.keep()
    }
  }
}

fn waiting_lists(needs: Needs, missing: [GroupId], edit rng: Rng) -> Map<ProductId, List<GroupId>> {
  var ids = missing.flat_map(group => needs.groups[group].needs)
  entries = ids.sum(id => needs.all[id].offers.size)
  if entries > max_waiting_entries {
    rng.shuffle(edit ids)
    ids.truncate((ids.size * max_waiting_entries).ceil_div(entries))
  }

  var waiting = Map<ProductId, List<GroupId>>()
  for id in ids {
    need = needs.all[id]
    for offer in need.offers { waiting.get_or_insert(offer.product, []).push(need.group) }
  }

  waiting
}

fn find_targets(
  needs: Needs,
  board: Board,
  stage: Stage,
  missing: [GroupId],
  queues: Queues,
) -> List<Target> {
  var targets = List<Target>()
  if stage is :changes {
    for id, group in needs.groups {
      if group.needs.any(member => board.bundles[member] != needs.all[member].old_bundle) {
        targets.push(:restore(id))
      }
    }

    return targets
  }

  for order in board.completable_orders(needs) { targets.push(:basket(order)) }
  for order, _ in baskets_in_the_way(needs, board, queues) { targets.push(:give_way(order)) }

  for group in missing {
    if needs.has_priority(group) or stage is not :baskets { targets.push(:group(group)) }
  }

  if stage is :baskets | :items { return targets }
  for id, need in needs.all {
    if board.is_supplied(id) and not is_ideal(need, board.bundles[id]) {
      targets.push(:upgrade(id))
    }
  }

  targets
}

// An item can't do better than its best offer, if that's also what the old allocation gave it.
fn is_ideal(need: Need, bundle: Bundle) -> Bool {
  bundle == need.old_bundle and bundle[0].product == need.offers[0].product
}
