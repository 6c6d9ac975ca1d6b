// How smaller packs make up an item.
import server/scenarios
import ./store { product, report_for, yogurt }

test "a bag of sugar isn't replaced by 250 sachets" with scenarios {
  products = [
    product("sugar-1kg", "sugar", 1000, stock: 0),
    product("sachet", "sugar", 4, stock: 300),
  ]

  orders = `{"id": "ed", "lines": [{"sku": "sugar-1kg"}]}`
  expect report_for(products, orders) == """
    Picking changes (pick everything else as ordered)
    Order  Ordered        Pick       Old allocation
    ed     1 x sugar-1kg  1 missing  1 missing

                      Old  New
    Complete baskets    0    0
    Missing items       1    1

    """
}

test "each item of a line may have six packs, and no more" with scenarios {
  products = [
    product("cola-6", "cola", 1980, stock: 0, unit: "ml"),
    product("cola-7", "cola", 2310, stock: 0, unit: "ml"),
    product("can", "cola", 330, stock: 30, unit: "ml"),
  ]

  orders = `
    {"id": "fay", "lines": [{"sku": "cola-6", "quantity": 2}]},
    {"id": "gus", "lines": [{"sku": "cola-7"}]}
    `

  expect report_for(products, orders) == """
    Picking changes (pick everything else as ordered)
    Order  Ordered     Pick       Old allocation
    fay    2 x cola-6  12 x can   2 missing
    gus    1 x cola-7  1 missing  1 missing

                      Old  New
    Complete baskets    0    1
    Missing items       3    1

    """
}

test "a mix of sizes is used where the best-rated packs would be too many" with scenarios {
  products = [
    product("greek-1kg", "yogurt", 1000, stock: 0, variety: "greek"),
    yogurt("greek", 100, stock: 10),
    yogurt("plain", 500, stock: 1),
  ]

  orders = `{"id": "hal", "lines": [{"sku": "greek-1kg"}]}`
  expect report_for(products, orders) == """
    Picking changes (pick everything else as ordered)
    Order  Ordered        Pick                          Old allocation
    hal    1 x greek-1kg  5 x greek-100, 1 x plain-500  1 missing

                      Old  New
    Complete baskets    0    1
    Missing items       1    0

    """
}

test "an item that would take too many packs leaves its tied set out" with scenarios {
  products = [
    product("sugar-1kg", "sugar", 1000, stock: 0),
    product("sachet", "sugar", 4, stock: 300),
    product("pectin", "pectin", 8, stock: 1),
  ]

  orders = `
    {"id": "ivy", "lines": [{"sku": "sugar-1kg", "tie": "jam"}, {"sku": "pectin", "tie": "jam"}]}
    `

  expect report_for(products, orders) == """
    Picking changes (pick everything else as ordered)
    Order  Ordered        Pick                  Old allocation
    ivy    1 x sugar-1kg  1 missing (tie: jam)  1 missing
    ivy    1 x pectin     1 missing (tie: jam)  1 x pectin

                      Old  New
    Complete baskets    0    0
    Missing items       1    2

    """
}

test "two items that each need a large and a small pack are both supplied" with scenarios {
  products = [
    product("kilo", "rice", 1000, stock: 0),
    product("large", "rice", 750, stock: 2),
    product("small", "rice", 250, stock: 2),
  ]

  orders = `{"id": "ann", "lines": [{"sku": "kilo", "quantity": 2}]}`
  expect report_for(products, orders) == """
    Picking changes (pick everything else as ordered)
    Order  Ordered   Pick                  Old allocation
    ann    2 x kilo  2 x large, 2 x small  2 missing

                      Old  New
    Complete baskets    0    1
    Missing items       2    0

    """
}

test "small items leave the larger packs to the item that needs them" with scenarios {
  products = [
    product("kilo", "rice", 1000, stock: 0),
    product("quarter", "rice", 250, stock: 0),
    product("half", "rice", 500, stock: 2),
    product("own", "rice", 250, stock: 2, brand: "own"),
  ]

  orders = `{"id": "ann", "lines": [{"sku": "quarter", "quantity": 2}, {"sku": "kilo"}]}`
  expect report_for(products, orders) == """
    Picking changes (pick everything else as ordered)
    Order  Ordered      Pick      Old allocation
    ann    2 x quarter  2 x own   2 x half
    ann    1 x kilo     2 x half  1 missing

                      Old  New
    Complete baskets    0    1
    Missing items       1    0

    """
}
