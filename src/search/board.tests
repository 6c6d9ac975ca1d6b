import ../allocation { Pick, one_pack }
import ../samples { order, order_of, picked, tied, with_priority, yogurt }
import ../wave { Ratings }
import ./needs { Needs }

test "the totals follow each change, and an undo restores what was last kept" {
  wave = Wave { products: [yogurt(500, 1), yogurt(250, 5)], orders: [order([0, 0]), order([0])] }
  ratings: Ratings = Map.of_pairs([(0, Map.of_pairs([(1, 90)]))])
  before: Allocation = [[one_pack(0), []], [[]]]
  halves: Bundle = [Pick { product: 1, count: 2 }]
  needs = Needs.of(wave, ratings, before).all
  var board = Board.new(wave, needs, before)
  expect board.cost == Cost { incomplete_baskets: 2, missing_items: 2 }

  board.give(needs, 1, halves)
  board.keep()
  kept = copy board
  expect board.cost
    == Cost { incomplete_baskets: 1, missing_items: 1, penalty: 11, changed_items: 1 }

  board.give(needs, 0, [])
  board.give(needs, 2, one_pack(0))
  expect board.cost
    == Cost { incomplete_baskets: 1, missing_items: 1, penalty: 11, changed_items: 3 }
  expect board.left == [0, 3] and board.holders == [Set.of([2]), Set.of([1])]
  expect board.allocation(wave, needs) == [[[], halves], [one_pack(0)]]

  board.undo(needs)
  expect board == kept
}

test "a priority order's missing items include the sound ones of a set that's left out" {
  orders = [order([0]), with_priority(order_of([picked(tied(0), [0]), tied(0), tied(0)]))]
  wave = Wave { products: [yogurt(500, 2)], orders }
  before: Allocation = [[one_pack(0)], [[], [], []]]
  needs = Needs.of(wave, Map(), before).all
  var board = Board.new(wave, needs, before)
  expect board.cost.priority_missing == 3 and board.baskets_gained() == 0

  board.give(needs, 0, [])
  expect board.cost.priority_missing == 3 and board.baskets_gained() == -1

  for id in [1, 2] { board.give(needs, id, one_pack(0)) }
  expect board.cost.priority_missing == 0 and board.baskets_gained() == 0
}
