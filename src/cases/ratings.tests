// Which substitutes the old module accepts, and who gets the better ones.
import server/scenarios
import ./store { Listing, product, report_for }

test "a substitute is in the same unit, at most twice the size and rated 60 or more"
    with scenarios {
  // Another brand and variety rates 65, and each 5% more on the price costs a point.
  other = product("other", "yogurt", 500, stock: 1, brand: "moor", variety: "lemon")
  products = [
    product("tub", "yogurt", 500, stock: 0),
    product("double", "yogurt", 1000, stock: 1),
    product("over-double", "yogurt", 1001, stock: 1),
    product("drink", "yogurt", 500, stock: 1, unit: "ml"),
    Listing { ..other, sku: "dear", price: 625, category: " Yogurt ", unit: "G" },
    Listing { ..other, sku: "dearer", price: 650 },
  ]

  orders = `{"id": "ann", "lines": [{"sku": "tub", "quantity": 4}]}`
  expect report_for(products, orders) == """
    Picking changes (pick everything else as ordered)
    Order  Ordered  Pick                             Old allocation
    ann    4 x tub  1 x double, 1 x dear, 2 missing  1 x double, 1 x dear, 2 missing

                      Old  New
    Complete baskets    0    0
    Missing items       2    2

    """
}

test "a tub goes to the shopper who ordered it, if another substitute is as good" with scenarios {
  products = [
    product("mango", "yogurt", 500, stock: 0, variety: "mango"),
    product("plain", "yogurt", 500, stock: 1, variety: "plain"),
    product("lemon", "yogurt", 500, stock: 1, variety: "lemon"),
  ]

  orders = `
    {"id": "ann", "lines": [{"sku": "mango"}]},
    {"id": "bo", "lines": [{"sku": "plain"}]}
    `

  expect report_for(products, orders) == """
    Picking changes (pick everything else as ordered)
    Order  Ordered    Pick       Old allocation
    ann    1 x mango  1 x lemon  1 x plain
    bo     1 x plain  1 x plain  1 x lemon

                      Old  New
    Complete baskets    2    2
    Missing items       0    0

    """
}
