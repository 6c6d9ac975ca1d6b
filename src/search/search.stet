// Looks for a better allocation than the old one. Finding the best is NP-hard, so this may miss it.
// Nothing here is trusted, since plan.stet checks the answer.
//
// The search starts from the old allocation without its partly supplied tied sets, and takes turns
// at two kinds of work:
// - A stage (stages.stet) tries random moves, which find the gains that take a chain of shoppers.
//   The five stages go after complete baskets, missing items, ratings, all the aims together, and
//   last the changes that weren't needed. Missing priority items come first in all of them.
// - The passes (`run_passes`, below) go through the whole wave for particular kinds of gain, since
//   random moves overlook many in a large wave. They run first, and again after each stage. So they
//   always have the last word, and the promises in NOTES.md rest on them alone.
import ../allocation { Allocation }
import ../ties { without_partial_sets }
import ../wave { Ratings, Wave }
import ./board { Board }
import ./matching { match_baskets_and_sets }
import ./moves { Mover }
import ./needs { Needs }
import ./queues { give_way_in_turn }
import ./repack { Repacker }
import ./rings { undo_rings }
import ./sets { SetPlacer }
import ./spare { share_out_spare_packs }
import ./stages { Stage, run_stage }

// The search has steps for at most this many things that could improve. So a large wave gets fewer
// steps for each, and still ends in seconds.
const max_problems = 1000

// Each time that the passes run, the two that search at random each have this many steps for every
// item, up to the limit on problems.
const pass_steps_per_item = 300

// Each time that the passes run, baskets are asked in turn to give way for this many steps. Only a
// huge wave with hundreds of substitutes needs more, and random moves do the rest.
const max_steps_giving_way = 1_000_000

// With no clock and no fresh random numbers, the same wave always gets the same answer.
pub fn reallocate(
  wave: Wave,
  ratings: Ratings,
  before: Allocation,
  problem_limit: Int = max_problems,
) -> Allocation uses nothing {
  needs = Needs.of(wave, ratings, before)
  var mover = Mover.new(Board.new(wave, needs.all, without_partial_sets(wave, before)))
  steps = pass_steps_per_item * min(needs.all.size, problem_limit)
  run_passes(needs, edit mover, steps, repacks: true)
  start = copy mover.board
  for stage in Stage.all {
    run_stage(needs, edit mover, stage, problem_limit)

    // Repacking ignores the lesser costs too, so it needs the later stages to tidy up after it.
    run_passes(needs, edit mover, steps, repacks: stage is :baskets | :items)
  }

  // The early stages may have given up more than the later ones won back.
  (if mover.board.cost < start.cost { mover.board } else { start }).allocation(wave, needs.all)
}

// Runs the eight passes. Each gain may free packs for another, so they repeat until there are none.
//
// The first five supply whole baskets before single groups, as the aims do. The two that search at
// random come next, so that their steps go only on what those couldn't supply. Upgrades come last,
// or they could take packs that a missing item needs. Each pass that's behind a promise names it:
// a rule in NOTES.md, or a part of "Leftovers" there.
fn run_passes(needs: Needs, edit mover: Mover, steps: Int, repacks: Bool) {
  mover.steps.set_left(max_steps_giving_way)
  var repacker = Repacker.new(steps, seed: mover.steps.spent), placer = SetPlacer.new(steps)
  loop {
    cost = mover.board.cost

    // 1. Serves priority orders, and then completes baskets, with the packs that no complete or
    // priority basket needs. Promise: "Spare packs".
    share_out_spare_packs(needs, edit mover.board)

    // 2. Supplies the baskets and tied sets whose items need just the right pack each, which taking
    // the best-rated first can miss. Promises: rule 9 and "One pack an item".
    match_baskets_and_sets(needs, edit mover.board)

    // 3. Breaks complete baskets for priority orders, as far as rule 4 allows. It can spend the
    // baskets that passes 1 and 2 gained. No promise, since it may run out of steps.
    give_way_in_turn(needs, edit mover)

    // 4. Passes substitutes round to those who ordered them. Promise: "Rings".
    undo_rings(needs, edit mover.board)

    // 5. Supplies each missing group that the shelves have enough for. Promises: "Shelves", for
    // missing items, and rule 7, that no set is put back while the shelves have all that it lacks.
    for group in 0..needs.groups.size { mover.supply_from_shelves(needs, group) }
    mover.board.keep()

    // 6. Makes room for missing items by giving supplied ones other packs, which leaves nobody out.
    // No promise, since it searches at random.
    if repacks {
      repacker.supply(needs, edit mover.board, mover.board.missing_groups(needs))
    }

    // 7. Brings in the tied sets that still don't fit, by leaving out lesser groups. No promise,
    // since it too repacks at random.
    placer.bring_in(needs, edit mover.board, mover.board.missing_groups(needs))

    // 8. Gives each item the best-rated packs that are left. Promise: "Shelves", for substitutes.
    for id in 0..needs.all.size { mover.upgrade_from_shelves(needs, id) }
    mover.board.keep()

    if mover.board.cost == cost { return }
  }
}
