import ../allocation { Allocation, Pick, one_pack }
import ../samples { order, yogurt }
import ../wave { Ratings, Wave }

test "whoever has to hand a tub back takes what its first holder gives up" {
  wave = Wave { products: [yogurt(500, 1), yogurt(250, 2)], orders: [order([0]), order([0])] }
  ratings: Ratings = Map.of_pairs([(0, Map.of_pairs([(1, 90)]))])
  before: Allocation = [[one_pack(0)], [[]]]
  halves: Bundle = [Pick { product: 1, count: 2 }]
  needs = Needs.of(wave, ratings, before)
  var mover = Mover.new(Board.new(wave, needs.all, before))
  mover.board.give(needs.all, 0, halves)
  mover.board.give(needs.all, 1, one_pack(0))

  mover.restore(needs, 0)
  expect mover.board.allocation(wave, needs.all) == [[one_pack(0)], [halves]]
}
