// One stage of the search: rounds of random moves, each of which is kept if it's no worse by the
// aims that the stage looks at.
import ../allocation { Bundle }
import ../wave { ProductId }
import ./board { Board, Cost }
import ./moves { Mover, Queues }
import ./needs { GroupId, Need, NeedId, Needs }
import ./queues { baskets_in_the_way, priority_queues, waiting_lists }

// The early stages ignore the lesser costs, so that those can't block a move that leads on to a
// gain. They also leave changes that gained nothing, which the last stage takes back.
pub table Stage | steps_per_problem: Int {
  baskets       | 400
  items         | 400
  ratings       | 200
  all_aims      | 200
  changes       | 40
}

// Returns the cost without the parts that this stage ignores.
fn Stage.rank(self, cost: Cost) -> Cost {
  match self {
    :baskets => Cost { ..cost, missing_items: 0, put_back: 0, penalty: 0, changed_items: 0 }
    :items => Cost { ..cost, put_back: 0, penalty: 0, changed_items: 0 }
    :ratings => Cost { ..cost, changed_items: 0 }
    :all_aims | :changes => cost
  }
}

const rounds_per_stage = 20

// A tiny wave gets the steps for this many, since its best plan may hang on one unlikely move.
const min_problems = 16

// What a move sets out to improve.
type Target =
  | basket(order: Int)
  | group(GroupId)
  | give_way(order: Int)
  | upgrade(NeedId)
  | restore(GroupId)

// What a round's moves choose from. It's worked out at the start, and isn't kept up to date.
data Round {
  targets: List<Target>,
  completable: List<Int>,  // Orders.
  waiting: Map<ProductId, List<GroupId>>,
  queues: Queues,
}

// A round has steps for each thing that could improve, up to `problem_limit` of them.
pub fn run_stage(needs: Needs, edit mover: Mover, stage: Stage, problem_limit: Int) {
  // One move on a huge order can overrun its round, and the later rounds then make up for that.
  mover.steps.set_left(0)
  for _ in 0..rounds_per_stage {
    missing = mover.board.missing_groups(needs)
    queues = priority_queues(needs, mover.board, missing, edit mover.rng)
    targets = find_targets(needs, mover.board, stage, missing, queues)
    if targets.is_empty() { return }

    problems = max(max(targets.size, missing.size), min_problems)
    mover.steps.allow(stage.steps_per_problem * min(problems, problem_limit))
    var round = Round {
      targets,
      completable: mover.board.completable_orders(needs),
      waiting: waiting_lists(needs, missing, edit mover.rng),
      queues,
    }

    while mover.steps.left() > 0 { try_move(needs, edit mover, stage, edit round) }
  }
}

// Makes a move on a random target, and undoes it if it breaks rule 4 or leaves things worse.
fn try_move(needs: Needs, edit mover: Mover, stage: Stage, edit round: Round) {
  before = mover.board.cost
  match round.targets[mover.rng.below(round.targets.size)] {
    :basket(order) => mover.supply(needs, needs.groups_by_order[order])
    :group(group) => mover.supply(needs, [group])
    :give_way(order) => mover.give_way(needs, order, edit round.queues)
    :upgrade(id) => mover.upgrade(needs, id)
    :restore(group) => mover.restore(needs, group)
  }

  mover.pass_on_freed(needs, round.waiting)
  win_back_baskets(needs, edit mover, round, before)
  if mover.board.baskets_gained() < 0 or stage.rank(mover.board.cost) > stage.rank(before) {
    mover.board.undo(needs.all)
  }

  mover.board.keep()
}

// A move that serves priority orders may cost more baskets than rule 4 allows. This tries to make
// up for that by completing others, for as long as each try gains one.
fn win_back_baskets(needs: Needs, edit mover: Mover, round: Round, before: Cost) {
  while mover.board.baskets_gained() < 0
      and mover.board.cost.priority_missing < before.priority_missing
      and not round.completable.is_empty() {
    gained = mover.board.baskets_gained()
    order = round.completable[mover.rng.below(round.completable.size)]
    mover.supply(needs, needs.groups_by_order[order])
    mover.pass_on_freed(needs, round.waiting)
    if mover.board.baskets_gained() <= gained { return }
  }
}

fn find_targets(
  needs: Needs,
  board: Board,
  stage: Stage,
  missing: [GroupId],
  queues: Queues,
) -> List<Target> {
  var targets = List<Target>()
  if stage is :changes {
    for id, group in needs.groups {
      if group.needs.any(member => board.bundles[member] != needs.all[member].old_bundle) {
        targets.push(:restore(id))
      }
    }

    return targets
  }

  for order in board.completable_orders(needs) { targets.push(:basket(order)) }
  for order, _ in baskets_in_the_way(needs, board, queues) { targets.push(:give_way(order)) }

  for group in missing {
    if needs.has_priority(group) or stage is not :baskets { targets.push(:group(group)) }
  }

  if stage is :baskets | :items { return targets }
  for id, need in needs.all {
    if board.is_supplied(id) and not is_ideal(need, board.bundles[id]) {
      targets.push(:upgrade(id))
    }
  }

  targets
}

// An item can't do better than its best offer, if that's also what the old allocation gave it.
fn is_ideal(need: Need, bundle: Bundle) -> Bool {
  bundle == need.old_bundle and bundle[0].product == need.offers[0].product
}
