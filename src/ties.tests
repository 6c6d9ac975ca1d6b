import ./allocation { Bundle, one_pack }
import ./samples { order_of, tied, yogurt }

const full: Bundle = one_pack(0)

// The first order has two tied sets and a loose item. The second reuses a tie's name.
fn two_orders() -> Wave {
  first = order_of([tied(0, "a"), tied(0, "b"), tied(0, "a"), tied(0, "b"), Item { product: 0 }])
  Wave { products: [yogurt(500, 9)], orders: [first, order_of([tied(0, "a")])] }
}

test "each tied set stands or falls by itself" {
  expect check_ties(two_orders(), [[full, full, full, full, []], [[]]])
  expect check_ties(two_orders(), [[[], full, [], full, full], [full]])
  expect not check_ties(two_orders(), [[full, full, [], full, full], [full]])
  expect not check_ties(two_orders(), [[full, [], full, full, full], [full]])
}

test "only the rest of a partial set is left out" {
  expect without_partial_sets(two_orders(), [[full, full, [], full, full], [full]])
    == [[[], full, [], full, full], [full]]
}
