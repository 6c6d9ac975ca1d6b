// Who gets what, so that the most baskets are complete.
import server/scenarios
import ./store { product, report_for, yogurt }

test "a shopper who loses a complete basket is named" with scenarios {
  products = [product("egg", "egg", 1, stock: 2, unit: "each")]
  orders = `
    {"id": "ann", "lines": [{"sku": "egg", "quantity": 2}]},
    {"id": "bo", "lines": [{"sku": "egg"}]},
    {"id": "cy", "lines": [{"sku": "egg"}]}
    `

  expect report_for(products, orders) == """
    Picking changes (pick everything else as ordered)
    Order  Ordered  Pick       Old allocation
    ann    2 x egg  2 missing  2 x egg
    bo     1 x egg  1 x egg    1 missing
    cy     1 x egg  1 x egg    1 missing

                      Old  New
    Complete baskets    1    2
    Missing items       2    2

    No longer complete: ann

    """
}

test "a large tied set is supplied, though one line's best substitute is the other's product"
    with scenarios {
  products = [
    product("white", "rolls", 1, stock: 0, unit: "each"),
    product("soft", "rolls", 1, stock: 24, unit: "each"),
    product("seeded", "rolls", 1, stock: 24, unit: "each", variety: "seeded"),
  ]

  orders = `
    {"id": "home", "lines": [
      {"sku": "white", "quantity": 24, "tie": "lunch"},
      {"sku": "soft", "quantity": 24, "tie": "lunch", "substitutes": false}]}
    `

  expect report_for(products, orders) == """
    Picking changes (pick everything else as ordered)
    Order  Ordered     Pick         Old allocation
    home   24 x white  24 x seeded  24 x soft
    home   24 x soft   24 x soft    24 missing

                      Old  New
    Complete baskets    0    1
    Missing items      24    0

    """
}

test "an order with no lines counts as a complete basket" with scenarios {
  products = [yogurt("greek", 500, stock: 1)]
  orders = `
    {"id": "ann", "lines": [{"sku": "greek-500"}]},
    {"id": "bo", "lines": []}
    `

  expect report_for(products, orders) == """
    No picking changes: pick everything as ordered.

                      Old  New
    Complete baskets    2    2
    Missing items       0    0

    """
}
