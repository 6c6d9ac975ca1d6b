// What priority does for an order, and what it doesn't.
import server/scenarios
import ./store { oat_milk, product, report_for, salsa, taco_shells, yogurt }

// Priority orders come first for what's missing.

test "a priority order gets the last tub, though it came later" with scenarios {
  products = [yogurt("greek", 500, stock: 1)]
  orders = `
    {"id": "ann", "lines": [{"sku": "greek-500"}]},
    {"id": "bo", "priority": true, "lines": [{"sku": "greek-500"}]}
    `

  expect report_for(products, orders) == """
    Picking changes (pick everything else as ordered)
    Order  Ordered        Pick           Old allocation
    ann    1 x greek-500  1 missing      1 x greek-500
    bo     1 x greek-500  1 x greek-500  1 missing

                      Old  New
    Complete baskets    1    1
    Missing items       1    1

    No longer complete: ann

    """
}

test "one priority basket doesn't give way to two others" with scenarios {
  products = [yogurt("greek", 500, stock: 1), oat_milk(stock: 1)]
  orders = `
    {"id": "ann", "priority": true, "lines": [{"sku": "greek-500"}, {"sku": "oat-milk"}]},
    {"id": "bo", "lines": [{"sku": "greek-500"}]},
    {"id": "cy", "lines": [{"sku": "oat-milk"}]}
    `

  expect report_for(products, orders) == """
    Picking changes (pick everything else as ordered)
    Order  Ordered        Pick       Old allocation
    bo     1 x greek-500  1 missing  1 missing
    cy     1 x oat-milk   1 missing  1 missing

                      Old  New
    Complete baskets    1    1
    Missing items       2    2

    """
}

test "a priority order that can't be completed still keeps what it can have" with scenarios {
  products = [yogurt("greek", 500, stock: 1), salsa(stock: 0)]
  orders = `
    {"id": "ann", "priority": true, "lines": [{"sku": "greek-500"}, {"sku": "salsa"}]},
    {"id": "bo", "lines": [{"sku": "greek-500"}]}
    `

  expect report_for(products, orders) == """
    Picking changes (pick everything else as ordered)
    Order  Ordered        Pick       Old allocation
    ann    1 x salsa      1 missing  1 missing
    bo     1 x greek-500  1 missing  1 missing

                      Old  New
    Complete baskets    0    0
    Missing items       2    2

    Priority orders not complete: ann

    """
}

test "a partly picked set is put back for a priority order" with scenarios {
  products = [taco_shells(stock: 0), salsa(stock: 1), oat_milk(stock: 0)]
  orders = `
    {"id": "cy", "lines": [
      {"sku": "taco-shells", "tie": "tacos", "picked": [["taco-shells"]]},
      {"sku": "salsa", "tie": "tacos"}]},
    {"id": "di", "priority": true, "lines": [{"sku": "salsa"}]},
    {"id": "ed", "priority": true, "lines": [{"sku": "oat-milk"}]}
    `

  expect report_for(products, orders) == """
    Put back
    Order  Picked for   Packs            Why
    cy     taco-shells  1 x taco-shells  tie: tacos

    Picking changes (pick everything else still due as ordered)
    Order  Still due        Pick                    Old allocation
    cy     1 x taco-shells  1 missing (tie: tacos)  1 x taco-shells
    cy     1 x salsa        1 missing (tie: tacos)  1 x salsa
    di     1 x salsa        1 x salsa               1 missing
    ed     1 x oat-milk     1 missing               1 missing

                      Old  New
    Complete baskets    1    1
    Missing items       2    3

    No longer complete: cy

    Priority orders not complete: ed

    """
}

test "a priority order's tied set takes the rolls from its own smaller line" with scenarios {
  products = [product("white", "rolls", 1, stock: 48, unit: "each")]
  orders = `
    {"id": "home", "priority": true, "lines": [
      {"sku": "white", "quantity": 12},
      {"sku": "white", "quantity": 48, "tie": "lunch"}]}
    `

  expect report_for(products, orders) == """
    Picking changes (pick everything else as ordered)
    Order  Ordered     Pick                    Old allocation
    home   60 x white  48 x white, 12 missing  48 x white, 12 missing

                      Old  New
    Complete baskets    0    0
    Missing items      12   12

    Priority orders not complete: home

    """
}

test "a priority order's tied set takes the rolls from a smaller priority order" with scenarios {
  products = [product("white", "rolls", 1, stock: 48, unit: "each")]
  orders = `
    {"id": "ann", "priority": true, "lines": [{"sku": "white", "quantity": 12}]},
    {"id": "home", "priority": true, "lines": [{"sku": "white", "quantity": 48, "tie": "lunch"}]}
    `

  expect report_for(products, orders) == """
    Picking changes (pick everything else as ordered)
    Order  Ordered     Pick        Old allocation
    ann    12 x white  12 missing  12 x white
    home   48 x white  48 x white  36 x white, 12 missing

                      Old  New
    Complete baskets    1    1
    Missing items      12   12

    No longer complete: ann

    Priority orders not complete: ann

    """
}

// Priority has its limits.

test "a priority order goes without, where two baskets would be lost for its one" with scenarios {
  products = [yogurt("greek", 500, stock: 1), oat_milk(stock: 1)]
  orders = `
    {"id": "ann", "lines": [{"sku": "greek-500"}]},
    {"id": "bo", "lines": [{"sku": "oat-milk"}]},
    {"id": "cy", "priority": true, "lines": [{"sku": "greek-500"}, {"sku": "oat-milk"}]}
    `

  expect report_for(products, orders) == """
    Picking changes (pick everything else as ordered)
    Order  Ordered        Pick       Old allocation
    cy     1 x greek-500  1 missing  1 missing
    cy     1 x oat-milk   1 missing  1 missing

                      Old  New
    Complete baskets    2    2
    Missing items       2    2

    Priority orders not complete: cy

    """
}

test "two baskets give way to a priority order, once another is gained elsewhere" with scenarios {
  products = [
    yogurt("greek", 500, stock: 1),
    oat_milk(stock: 1),
    product("kilo", "rice", 1000, stock: 0),
    product("half", "rice", 500, stock: 2),
  ]

  orders = `
    {"id": "ann", "lines": [{"sku": "greek-500"}]},
    {"id": "bo", "lines": [{"sku": "oat-milk"}]},
    {"id": "cy", "priority": true, "lines": [{"sku": "greek-500"}, {"sku": "oat-milk"}]},
    {"id": "di", "lines": [{"sku": "kilo"}]}
    `

  expect report_for(products, orders) == """
    Picking changes (pick everything else as ordered)
    Order  Ordered        Pick           Old allocation
    ann    1 x greek-500  1 missing      1 x greek-500
    bo     1 x oat-milk   1 missing      1 x oat-milk
    cy     1 x greek-500  1 x greek-500  1 missing
    cy     1 x oat-milk   1 x oat-milk   1 missing
    di     1 x kilo       2 x half       1 missing

                      Old  New
    Complete baskets    2    2
    Missing items       3    2

    No longer complete: ann, bo

    """
}

test "an order whose priority is false gives way like any other" with scenarios {
  products = [yogurt("greek", 500, stock: 1), oat_milk(stock: 1)]
  orders = `
    {"id": "ann", "priority": false, "lines": [{"sku": "greek-500"}, {"sku": "oat-milk"}]},
    {"id": "bo", "lines": [{"sku": "greek-500"}]},
    {"id": "cy", "lines": [{"sku": "oat-milk"}]}
    `

  expect report_for(products, orders) == """
    Picking changes (pick everything else as ordered)
    Order  Ordered        Pick           Old allocation
    ann    1 x greek-500  1 missing      1 x greek-500
    ann    1 x oat-milk   1 missing      1 x oat-milk
    bo     1 x greek-500  1 x greek-500  1 missing
    cy     1 x oat-milk   1 x oat-milk   1 missing

                      Old  New
    Complete baskets    1    2
    Missing items       2    2

    No longer complete: ann

    """
}

test "a priority shopper may get a substitute like anyone else" with scenarios {
  products = [yogurt("greek", 500, stock: 1), yogurt("plain", 500, stock: 1)]
  orders = `
    {"id": "ann", "priority": true, "lines": [{"sku": "greek-500"}]},
    {"id": "bo", "lines": [{"sku": "greek-500", "substitutes": false}]}
    `

  expect report_for(products, orders) == """
    Picking changes (pick everything else as ordered)
    Order  Ordered        Pick           Old allocation
    ann    1 x greek-500  1 x plain-500  1 x greek-500
    bo     1 x greek-500  1 x greek-500  1 missing

                      Old  New
    Complete baskets    1    2
    Missing items       1    0

    """
}

// The report names those that the store has to ring.

test "priority orders that aren't complete are named in the wave's order" with scenarios {
  products = [yogurt("greek", 500, stock: 1), salsa(stock: 0)]
  orders = `
    {"id": "cy", "priority": true, "lines": [{"sku": "greek-500"}, {"sku": "salsa"}]},
    {"id": "bo", "priority": true, "lines": [{"sku": "greek-500"}]},
    {"id": "ann", "priority": true, "lines": [{"sku": "salsa"}]}
    `

  expect report_for(products, orders) == """
    Picking changes (pick everything else as ordered)
    Order  Ordered        Pick           Old allocation
    cy     1 x greek-500  1 missing      1 x greek-500
    cy     1 x salsa      1 missing      1 missing
    bo     1 x greek-500  1 x greek-500  1 missing
    ann    1 x salsa      1 missing      1 missing

                      Old  New
    Complete baskets    0    1
    Missing items       3    3

    Priority orders not complete: cy, ann

    """
}
