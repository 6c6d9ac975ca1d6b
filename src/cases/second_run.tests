// Waves that are partly picked.
import server/scenarios
import ./store { report_for, salsa, taco_shells, yogurt }

// Sound items stay in their totes.

test "a picked substitute isn't taken for a later shopper" with scenarios {
  products = [
    yogurt("greek", 500, stock: 0),
    yogurt("plain", 500, stock: 0),
    yogurt("hazelnut", 500, stock: 1, contains: ["milk", "nuts"]),
    yogurt("greek", 250, stock: 2),
  ]

  orders = `
    {"id": "ann", "lines": [{"sku": "greek-500", "picked": [["plain-500"]]}]},
    {"id": "bo", "exclude": ["nuts"], "lines": [{"sku": "greek-500", "quantity": 2}]}
    `

  expect report_for(products, orders) == """
    Picking changes (pick everything else still due as ordered)
    Order  Still due      Pick                      Old allocation
    bo     2 x greek-500  2 x greek-250, 1 missing  2 missing

                      Old  New
    Complete baskets    1    1
    Missing items       2    1

    """
}

test "what stays in its tote needs no row" with scenarios {
  products = [
    yogurt("greek", 500, stock: 3),
    yogurt("plain", 500, stock: 0),
    yogurt("greek", 250, stock: 0),
  ]

  orders = `
    {"id": "ann", "lines": [
      {"sku": "greek-500", "quantity": 3, "picked": [["greek-250", "greek-250"], ["plain-500"]]}]},
    {"id": "bo", "lines": [{"sku": "greek-500", "picked": []}]},
    {"id": "cy", "lines": [
      {"sku": "greek-500", "quantity": 2, "picked": [["greek-500"], ["greek-500"]]}]}
    `

  expect report_for(products, orders) == """
    No picking changes: pick everything still due as ordered.

                      Old  New
    Complete baskets    3    3
    Missing items       0    0

    """
}

// Wrong items are put back.

test "an excluded substitute is put back, and nobody gets it in this run" with scenarios {
  products = [
    yogurt("greek", 500, stock: 1),
    yogurt("almond", 500, stock: 0, contains: ["milk", "tree nuts"]),
  ]

  orders = `
    {"id": "bo", "exclude": ["nuts"], "lines": [{"sku": "greek-500", "picked": [["almond-500"]]}]},
    {"id": "di", "lines": [{"sku": "almond-500", "substitutes": false}]},
    {"id": "ed", "exclude": ["nuts"], "lines": [{"sku": "almond-500", "picked": [["almond-500"]]}]}
    `

  expect report_for(products, orders) == """
    Put back
    Order  Picked for  Packs           Why
    bo     greek-500   1 x almond-500  excluded

    Picking changes (pick everything else still due as ordered)
    Order  Still due       Pick           Old allocation
    bo     1 x greek-500   1 x greek-500  1 x greek-500
    di     1 x almond-500  1 missing      1 missing

                      Old  New
    Complete baskets    2    2
    Missing items       1    1

    """
}

test "each wrong item is listed with the first reason that applies" with scenarios {
  products = [
    yogurt("greek", 500, stock: 7),
    yogurt("plain", 500, stock: 0),
    yogurt("greek", 250, stock: 0),
    yogurt("greek", 75, stock: 0),
    yogurt("almond", 125, stock: 0, contains: ["milk", "nuts"]),
    salsa(stock: 0),
  ]

  orders = `
    {"id": "ann", "lines": [{"sku": "greek-500", "substitutes": false, "picked": [["plain-500"]]}]},
    {"id": "bo", "lines": [
      {"sku": "greek-500", "quantity": 4, "picked": [
        ["greek-250"],
        ["greek-500"],
        ["greek-500", "greek-500"],
        ["greek-75", "greek-75", "greek-75", "greek-75", "greek-75", "greek-75", "greek-75"]]}]},
    {"id": "cy", "exclude": ["nuts"], "lines": [
      {"sku": "greek-500", "quantity": 2, "picked": [["salsa"], ["salsa", "almond-125"]]}]},
    {"id": "di", "lines": [
      {"sku": "greek-500", "picked": [
        ["greek-75", "greek-250", "greek-75", "greek-75", "greek-75"]]}]}
    `

  expect report_for(products, orders) == """
    Put back
    Order  Picked for  Packs                      Why
    ann    greek-500   1 x plain-500              not accepted
    bo     greek-500   1 x greek-250              too little
    bo     greek-500   2 x greek-500              too many packs
    bo     greek-500   7 x greek-75               too many packs
    cy     greek-500   1 x salsa                  not accepted
    cy     greek-500   1 x almond-125, 1 x salsa  excluded

    Picking changes (pick everything else still due as ordered)
    Order  Still due      Pick           Old allocation
    ann    1 x greek-500  1 x greek-500  1 x greek-500
    bo     3 x greek-500  3 x greek-500  3 x greek-500
    cy     2 x greek-500  2 x greek-500  2 x greek-500

                      Old  New
    Complete baskets    4    4
    Missing items       0    0

    """
}

// A partly picked set stands or falls as one.

test "a tied set that can't be finished is put back" with scenarios {
  products = [taco_shells(stock: 0), salsa(stock: 0), yogurt("greek", 500, stock: 0)]
  orders = `
    {"id": "cy", "lines": [
      {"sku": "taco-shells", "quantity": 2, "tie": "tacos", "picked": [
        ["taco-shells"],
        ["taco-shells"]]},
      {"sku": "salsa", "tie": "tacos"},
      {"sku": "greek-500", "picked": [["greek-500"]]}]},
    {"id": "di", "lines": [{"sku": "taco-shells"}]}
    `

  expect report_for(products, orders) == """
    Put back
    Order  Picked for   Packs            Why
    cy     taco-shells  1 x taco-shells  tie: tacos
    cy     taco-shells  1 x taco-shells  tie: tacos

    Picking changes (pick everything else still due as ordered)
    Order  Still due        Pick                    Old allocation
    cy     2 x taco-shells  2 missing (tie: tacos)  2 x taco-shells
    cy     1 x salsa        1 missing (tie: tacos)  1 missing
    di     1 x taco-shells  1 missing               1 missing

                      Old  New
    Complete baskets    0    0
    Missing items       2    4

    """
}

test "a wrong item in a set that's left out keeps its own reason, however the tie is typed"
    with scenarios {
  products = [taco_shells(stock: 0), salsa(stock: 0)]
  orders = `
    {"id": "cy", "lines": [
      {"sku": "taco-shells", "quantity": 2, "tie": "Tacos", "picked": [
        ["taco-shells"],
        ["taco-shells", "taco-shells"]]},
      {"sku": "salsa", "tie": " tacos "}]}
    `

  expect report_for(products, orders) == """
    Put back
    Order  Picked for   Packs            Why
    cy     taco-shells  1 x taco-shells  tie: tacos
    cy     taco-shells  2 x taco-shells  too many packs

    Picking changes (pick everything else still due as ordered)
    Order  Still due        Pick                    Old allocation
    cy     2 x taco-shells  2 missing (tie: tacos)  1 x taco-shells, 1 missing
    cy     1 x salsa        1 missing (tie: tacos)  1 missing

                      Old  New
    Complete baskets    0    0
    Missing items       2    3

    """
}

test "a partly picked set is put back to complete another basket" with scenarios {
  products = [taco_shells(stock: 0), salsa(stock: 1), yogurt("greek", 500, stock: 0)]
  orders = `
    {"id": "cy", "lines": [
      {"sku": "taco-shells", "tie": "tacos", "picked": [["taco-shells"]]},
      {"sku": "salsa", "tie": "tacos"},
      {"sku": "greek-500"}]},
    {"id": "di", "lines": [{"sku": "greek-500", "picked": [["greek-500"]]}, {"sku": "salsa"}]}
    `

  expect report_for(products, orders) == """
    Put back
    Order  Picked for   Packs            Why
    cy     taco-shells  1 x taco-shells  tie: tacos

    Picking changes (pick everything else still due as ordered)
    Order  Still due        Pick                    Old allocation
    cy     1 x taco-shells  1 missing (tie: tacos)  1 x taco-shells
    cy     1 x salsa        1 missing (tie: tacos)  1 x salsa
    cy     1 x greek-500    1 missing               1 missing
    di     1 x salsa        1 x salsa               1 missing

                      Old  New
    Complete baskets    0    1
    Missing items       2    3

    """
}

test "the last pack goes to the set that's partly picked" with scenarios {
  products = [taco_shells(stock: 1), salsa(stock: 1)]
  orders = `
    {"id": "ann", "lines": [
      {"sku": "taco-shells", "tie": "tacos"},
      {"sku": "salsa", "tie": "tacos"}]},
    {"id": "cy", "lines": [
      {"sku": "taco-shells", "tie": "tacos", "picked": [["taco-shells"]]},
      {"sku": "salsa", "tie": "tacos"}]}
    `

  expect report_for(products, orders) == """
    Picking changes (pick everything else still due as ordered)
    Order  Still due        Pick                    Old allocation
    ann    1 x taco-shells  1 missing (tie: tacos)  1 x taco-shells
    ann    1 x salsa        1 missing (tie: tacos)  1 x salsa
    cy     1 x salsa        1 x salsa               1 missing

                      Old  New
    Complete baskets    1    1
    Missing items       1    2

    No longer complete: ann

    """
}
