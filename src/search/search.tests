import ../allocation { Pick, one_pack }
import ../plan { plan_wave }
import ../samples { order, order_of, tied, yogurt }
import ../wave { Order, Product }

fn allocate(products: [Product], orders: [Order]) -> Allocation {
  plan_wave(Wave { products: copy products, orders: copy orders }).after
}

test "smaller packs of different sizes make up an item" {
  expect allocate([yogurt(500, 0), yogurt(300, 1), yogurt(100, 5)], [order([0])])
    == [[[Pick { product: 1, count: 1 }, Pick { product: 2, count: 2 }]]]
}

test "what a partial set gives up goes to another shopper" {
  expect allocate([yogurt(500, 1)], [order_of([tied(0), tied(0)]), order([0])])
    == [[[], []], [one_pack(0)]]
}
