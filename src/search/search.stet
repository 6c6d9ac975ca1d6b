// Looks for a better allocation. Nothing here is trusted, since plan.stet checks the answer.
import ../allocation { Allocation }
import ../ties { without_partial_sets }
import ../wave { Ratings, Wave }
import ./board { Board }
import ./needs { Needs }
import ./offers { make_bundle }

pub fn reallocate(wave: Wave, ratings: Ratings, before: Allocation) -> Allocation {
  needs = Needs.of(wave, ratings, before)
  var board = Board.new(wave, needs.all, without_partial_sets(wave, before))
  hand_out_leftovers(needs, edit board)
  board.allocation(wave, needs.all)
}

// Supplies what's missing from the packs that nobody holds, in arrival order.
fn hand_out_leftovers(needs: Needs, edit board: Board) {
  for group in needs.groups {
    if board.is_supplied(group.needs[0]) { continue }
    for id in group.needs {
      need = needs.all[id]
      bundle = make_bundle(need.size, need.offers, board.left) else {
        board.undo(needs.all)
        break
      }

      board.give(needs.all, id, bundle)
    }

    board.keep()
  }
}
