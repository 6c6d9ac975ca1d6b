import ./allocation { one_pack }
import ./legacy { Legacy }
import ./samples { order, order_of, picked, tied, yogurt }
import ./wave { Item }

// The first shopper wants two tubs or none, and the second can't have the nutty substitute.
fn one_tub_each() -> Wave {
  Wave {
    products: [yogurt(500, 1), yogurt(500, 1, contains: ["nuts"])],
    orders: [order_of([tied(0), tied(0)]), order([0], excludes: ["nuts"])],
  }
}

test "a proposal that breaks any one rule isn't a plan" {
  wave = one_tub_each()
  ratings = old_ratings(wave)
  before = old_allocation(wave)
  plain = one_pack(0)
  nutty = one_pack(1)
  expect Plan.checked(wave, ratings, before, [[[], []], [plain]]) is not none
  expect Plan.checked(wave, ratings, before, [[plain, nutty], [plain]]) is none
  expect Plan.checked(wave, ratings, before, [[[], []], [nutty]]) is none
  expect Plan.checked(wave, ratings, before, [[nutty, []], [plain]]) is none
  expect Plan.checked(wave, ratings, before, [[[], []], [[]]]) is none
}

test "a proposal that empties a tote for nothing isn't a plan" {
  wave = Wave { products: [yogurt(500, 0)], orders: [order_of([picked(tied(0), [0])])] }
  expect Plan.checked(wave, Map(), [[[]]], [[one_pack(0)]]) is not none
  expect Plan.checked(wave, Map(), [[[]]], [[[]]]) is none
}

test "half of a tied set is put back" {
  plan = plan_wave(Wave { products: [yogurt(500, 1)], orders: [order_of([tied(0), tied(0)])] })
  expect plan.before == [[one_pack(0), []]] and plan.after == [[[], []]]
}

test "a sound item stays, though its product has turned up and its pack could complete a basket" {
  strict = Item { product: 1, allows_substitutes: false }
  orders = [order_of([picked(Item { product: 0 }, [1])]), order_of([strict])]
  plan = plan_wave(Wave { products: [yogurt(500, 1), yogurt(500, 0)], orders })
  expect plan.before == [[one_pack(1)], [[]]] and plan.after == plan.before
}

test "both allocations serve a wrong item from the shelves, and nobody gets its packs" {
  item = Item { product: 0 }
  orders = [order_of([picked(item, [0]), picked(item, [0, 0]), picked(item, [0]), item])]
  plan = plan_wave(Wave { products: [yogurt(500, 1)], orders })
  tub = one_pack(0)
  expect plan.before == [[tub, tub, tub, []]] and plan.after == plan.before
}

test "only the new allocation puts back the sound items of a set that can't be finished" {
  items = [picked(tied(0, "a"), [0]), picked(tied(0, "b"), [0]), tied(0, "a")]
  plan = plan_wave(Wave { products: [yogurt(500, 0)], orders: [order_of(items)] })
  tub = one_pack(0)
  expect plan.before == [[tub, tub, []]] and plan.after == [[[], tub, []]]
}

test "an answer from the old module that breaks a rule is refused" {
  overdrawn: List<List<Size?>> = [[0, 0], [none]]
  excluded: List<List<Size?>> = [[none, none], [1]]
  unknown: List<List<Size?>> = [[7, none], [none]]
  too_short: List<List<Size?>> = [[0], [none]]
  Legacy.allocate.answer_next(each(overdrawn, excluded, unknown, too_short))
  expect plan_wave(one_tub_each()) fails OldAllocationBreaksRules {}
}
